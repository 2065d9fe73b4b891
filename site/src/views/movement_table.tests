import test_tabs { BrowserTab, css, open_tab }
import ../fixture { issue, open_gear, revise, weigh }

with test_tabs

// The gear goes from 474.2 kg, balanced at (1047.9, 17.0, 633.5) or folded at z = 2000, to 425.24
// kg. A cause moves that point by its mass times its distance from there, over 425.24. So the
// strut's −44 kg, at z = 1000, takes it 44 × 366.5 / 425.24 = 37.9 mm down.
test "the statement explains the movement since the last issue" {
  tab = open_gear()
  issue(tab)
  tab.click("Changes")
  tab.click("Titanium")
  weigh(tab, "Wheel set", "104")
  tab.click("Statement")

  expect tab.texts(css(".gist"))
    == ["The predicted mass has fallen by 48.96 kg since issue 1 of Jan 8, 2027."]
  expect tab.texts(css(".movement tbody tr")) == [
    "Issue 1 440.00 34.20 474.20",
    "Design changes −44.00",
    "Titanium Ticked in −40.00 −4.00 −44.00 5.0 aft, 1.8 right, 37.9 down 5.0 aft, 1.8 right",
    "Weighings −4.96",
    "Wheel set Weighed whole, at 104 kg +8.00 −12.96 −4.96 1.8 fwd, 0.2 right, 7.4 up 1.8 fwd, 0.2 right",
    "Net movement −32.00 −16.96 −48.96 3.2 aft, 2.0 right, 30.5 down 3.2 aft, 2.0 right",
    "This statement 408.00 17.24 425.24",
  ]
  expect tab.attribute(css(".step:nth-child(3) .lighter"), "style")
    == "margin-left: 10.1%; width: 89.9%;"
  expect tab.attribute(css(".step:nth-child(5) .lighter"), "style")
    == "margin-left: 0%; width: 10.1%;"
}

test "each statement is compared with the one just before it" {
  tab = open_gear()
  issue(tab)
  expect tab.has_text(css(".statement"), "This is the first statement.")
  tab.click("Changes")
  tab.click("Shorter")
  issue(tab)
  expect tab.texts(css(".step th")) == ["Shorter Ticked in"]

  tab.type("Statement to show", "Draft of issue 3")
  expect tab.texts(css(".gist"))
    == ["Neither the mass nor the balance point has moved since issue 2 of Jan 8, 2027."]
}

// The issue has 2 × 80 kg with 10%, and the scale says 2 × 85 kg with 0.5%. That's 5.15 kg off a
// point 52.8 mm ahead of the balance point, 18.7 mm left of it and 404.0 mm above it.
test "a part that's weighed after its change is adopted is told as a weighing" {
  tab = open_gear()
  tab.click("Changes")
  tab.click("Titanium")
  issue(tab)
  tab.click("Changes")
  tab.click("Adopt Titanium")
  tab.click("Adopt")
  revise(tab, "Ti strut", [("Mass of one, kg", "85"), ("Basis", "Weighed")])
  issue(tab)

  tab.reload()
  tab.click("Statement")
  expect tab.has_text(css(".gist"), "Neither the mass nor the balance point has moved")
  tab.type("Statement to show", "Issue 2, Jan 8, 2027")
  expect tab.texts(css(".movement tbody tr")) == [
    "Issue 1 400.00 30.20 430.20",
    "Weighings −5.15",
    "Ti strut Estimated → Weighed; 80 → 85 kg +10.00 −15.15 −5.15 0.6 aft, 0.2 right, 4.9 down 0.6 aft, 0.2 right",
    "Net movement +10.00 −15.15 −5.15 0.6 aft, 0.2 right, 4.9 down 0.6 aft, 0.2 right",
    "This statement 410.00 15.05 425.05",
  ]
}

// The draft's only line: its heading, its words, and its basic and predicted kg.
fn only_line(tab: BrowserTab) -> List<Text> {
  tab.click("Statement")
  figures = tab.texts(css(".step td"))
  tab.texts(css(".chapter th, .step th")) + [figures[0], figures[2]]
}

fn ends_at(tab: BrowserTab) -> Text? { tab.texts(css(".standing td:nth-child(4)")).last() }

test "a new reading's line tells of one that's been cleared inside it" {
  set_time_limit(120s)
  tab = open_tab("/")
  weigh(tab, "Damper", "46")
  weigh(tab, "Shock strut", "480")
  issue(tab)
  weigh(tab, "Damper", "")
  weigh(tab, "Shock strut", "485")
  expect only_line(tab) == [
    "Weighings",
    "Shock strut Weighed again, 480 → 485 kg; “Damper” no longer weighed",
    "+9.47",
    "+9.52",
  ]
  expect ends_at(tab) == "2,190.92"
}

test "a weighed assembly that's unmirrored is a revised figure, with the same reading" {
  set_time_limit(120s)
  tab = open_tab("/")
  issue(tab)
  revise(tab, "Inboard wheel and brake", [], toggled: ["Mirrored: one on each side"])
  expect only_line(tab) == [
    "Revised figures",
    "Inboard wheel and brake Same reading; 5 parts now on one side",
    "−194.20",
    "−195.17",
  ]
  expect ends_at(tab) == "2,105.45"
}

test "a part that no longer swings moves only the folded balance point" {
  set_time_limit(120s)
  tab = open_tab("/")
  issue(tab)
  revise(tab, "Main fitting", [], toggled: ["Swings when the gear folds"])
  expect only_line(tab) == ["Positions", "Main fitting Now fixed", "0.00", "0.00"]
  expect tab.texts(css(".gist"))
    == ["The predicted mass is unchanged since issue 4 of Jan 8, 2027."]
  expect tab.texts(css(".step .drift, .net .drift")) == ["–", "113.9 down", "–", "113.9 down"]
}
