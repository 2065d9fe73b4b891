// Plays the example in README.md, step by step. Change the two together.
import test_tabs { BrowserTab, css, open_tab }
import ./fixture { fill, issue, predicted, revise }

with test_tabs

fn add_to_leg(tab: BrowserTab, name: Str, kg: Str, quantity: Str, basis: Str, z: Str) {
  tab.click("Add part")
  fill(tab, [
    ("Name", name), ("In assembly", "Leg"), ("Mass of one, kg", kg),
    ("Quantity per side", quantity), ("Basis", basis), ("X aft, mm", "0"), ("Y right, mm", "3000"),
    ("Z up, mm", z),
  ])
  tab.click("Save")
}

test "the example in README.md runs as it's shown" {
  set_time_limit(120s)
  tab = open_tab("/")
  for label in ["File", "Start a new gear", "Switch"] { tab.click(label) }

  tab.click("Add assembly")
  tab.type("Name", "Leg")
  tab.click("Mirrored: one on each side")
  tab.click("Save")

  add_to_leg(tab, "Strut", "100", "1", "Estimated", "2000")
  add_to_leg(tab, "Wheel", "25", "2", "Calculated", "1000")
  expect predicted(tab) == "324.0 kg"
  expect tab.texts(css(".footing")) == ["Whole gear 300.00 24.00 324.00"]
  expect tab.texts(css(".balance-table tbody tr"))[3] == "Z up, mm 1,679.0 3,000.0"

  issue(tab)

  for label in ["Changes", "Propose a change"] { tab.click(label) }
  fill(tab, [("Title", "Titanium strut"), ("Parts taken out", "Strut")])
  tab.click(css(".floating-panel [role=option]"))
  tab.type("Mass of one, kg", "80")
  for label in ["Save", "Titanium strut"] { tab.click(label) }
  expect predicted(tab) == "280.0 kg"

  revise(tab, "Wheel", [("Mass of one, kg", "26"), ("Basis", "Weighed")])
  expect predicted(tab) == "280.5 kg"

  issue(tab)
  tab.click("Print")
  tab.set_printing(true)
  expect tab.texts(css("main")) == tab.texts(css(".statement"))
  expect tab.has_text(css(".gist"), "The predicted mass has fallen by 43.48 kg since issue 1")
  expect tab.texts(css(".movement :is(.standing, .step) :is(th, td:nth-child(-n + 4))")) == [
    "Issue 1", "300.00", "24.00", "324.00",
    "Titanium strut Ticked in", "−40.00", "−4.00", "−44.00",
    "Wheel Calculated → Weighed; 25 → 26 kg", "+4.00", "−3.48", "+0.52",
    "This statement", "264.00", "16.52", "280.52",
  ]
}
