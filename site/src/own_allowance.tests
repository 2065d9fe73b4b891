// A part's own allowance, all through the page. The sample is 2,300.6 kg, and its harness is 13.6
// kg before its allowance.
import test_tabs { BrowserTab, css, open_tab }
import ./fixture {
  downloaded, fill, import_rows, issue, kept, open_gear, predicted, revise, rows, select_row,
  update_from, weigh,
}
import ./rules/example_sheets { exported }
import ./rules/sample
import ./rules/sheet

with test_tabs

const own = "Own allowance, %"
const harness = "Electrical harness"

fn with_harness_at_30() -> BrowserTab {
  tab = open_tab("/")
  revise(tab, harness, [(own, "30")])
  tab
}

// The basis and the masses in a part's row.
fn row_of(tab: BrowserTab, name: Str) -> Text {
  row = rows(tab).first_where(it => it.starts_with(name)) else panic("{name} has no row")
  row.cut_text("× 2 ").1 else panic("{name} isn't mirrored")
}

fn set_rate(tab: BrowserTab, label: Str, percentage: Str) {
  tab.click("Settings")
  tab.type(label, percentage)
  tab.click("Save")
}

fn worth_of(tab: BrowserTab, change: Str) -> Text {
  tab.click("Changes")
  tab.click("Edit {change}")
  outcome = tab.texts(css(".outcome"))[0]
  tab.click("Cancel")
  outcome.words().list().first_where(word => word.has('.')) else panic("it has a figure")
}

test "an own allowance counts, shows in its row, is one step for Undo, and is kept" {
  set_time_limit(120s)
  tab = with_harness_at_30()
  expect row_of(tab, harness) == "Estimated 30% 13.60 4.08 17.68"
  expect tab.texts(css(".footing")) == ["Whole gear 2,220.38 82.96 2,303.34"]
  expect tab.texts(css(".balance-table tbody tr"))[..2]
    == ["Mass, kg 2,303.3 2,303.3", "X aft, mm 17,699.0 17,699.0"]

  tab.click("Undo")
  expect predicted(tab) == "2,300.6 kg" and tab.is_disabled("Undo")
  expect row_of(tab, harness) == "Estimated 13.60 1.36 14.96"
  tab.click("Redo")
  tab.reload()
  expect predicted(tab) == "2,303.3 kg"
  tab.click("Parts")
  expect tab.texts(css(".parts-table tbody tr")).filter(row => row.has('%'))
    == ["Electrical harness 32-61-010 Dressings Estimated 30% 13.60 4.08"]
}

test "the statement tells of an own allowance, and an earlier issue stays as it was" {
  set_time_limit(120s)
  tab = with_harness_at_30()
  tab.click("Statement")
  causes = tab.texts(css(".movement tbody tr"))
  revisions =
    causes.find_where(it => it.starts_with("Revised figures")) else panic("there are some")
  expect causes[revisions + 3].starts_with("{harness} Allowance 10% → 30% (own) 0.00 +2.72 +2.72 ")
  expect tab.texts(css(".bases tbody tr"))[0]
    == "Estimated +10.0% 1 part uses its own 321.46 34.87 356.33"
  expect causes[0].starts_with("Issue 3") and causes[0].ends_with(" 2,340.79")

  tab.type("Statement to show", "Issue 3, Nov 27, 2026")
  expect tab.texts(css(".masses .sum td"))[2] == "2,340.79" and tab.count(css(".exceptions")) == 0
}

test "a new Estimated rate leaves an own allowance alone, which an issue keeps" {
  set_time_limit(120s)
  tab = with_harness_at_30()
  issue(tab)
  set_rate(tab, "Estimated, %", "12")
  tab.reload()
  expect predicted(tab) == "2,309.5 kg" and row_of(tab, harness) == "Estimated 30% 13.60 4.08 17.68"
  tab.click("Statement")
  expect tab.texts(css(".step th")) == ["Growth allowances Estimated 10.0% → 12.0%"]
  expect tab.texts(css(".step td"))[..3] == ["0.00", "+6.16", "+6.16"]
}

test "the Estimated row counts only the parts that are on the gear and using their own" {
  set_time_limit(120s)
  tab = open_gear()
  for name in ["Strut", "Brake", "Wheel"] { revise(tab, name, [(own, "20")]) }
  tab.click("Statement")
  expect tab.texts(css(".exceptions")) == ["2 parts use their own"]
  tab.click("Changes")
  tab.click("Titanium")
  tab.click("Statement")
  expect tab.texts(css(".exceptions")) == ["1 part uses its own"]
  weigh(tab, "Wheel set", "100")
  tab.click("Statement")
  expect tab.texts(css(".bases tbody tr"))[0] == "Estimated +10.0% 160.00 16.00 176.00"
}

test "a change is worth the own allowance of the part that it takes out" {
  set_time_limit(120s)
  tab = with_harness_at_30()
  expect worth_of(tab, "Electric retraction") == "+15.40"
  revise(tab, "Retraction actuator", [(own, "6")])
  expect predicted(tab) == "2,300.2 kg" and worth_of(tab, "Electric retraction") == "+18.52"
}

test "an own allowance waits in the form while its part isn't an estimate, and can be cleared" {
  set_time_limit(120s)
  tab = with_harness_at_30()
  revise(tab, harness, [("Basis", "Calculated")])
  expect predicted(tab) == "2,299.8 kg" and row_of(tab, harness) == "Calculated 13.60 0.54 14.14"
  select_row(tab, harness)
  expect tab.value(own) == "30.0" and tab.is_visible("It's only used while the basis is Estimated.")
  tab.type("Basis", "Estimated")
  tab.click("Save")
  expect predicted(tab) == "2,303.3 kg"
  revise(tab, harness, [(own, "")])
  expect predicted(tab) == "2,300.6 kg"
}

test "a change's new parts have their own allowances, and keep them when it's adopted" {
  set_time_limit(120s)
  tab = open_tab("/")
  expect worth_of(tab, "Composite side stay") == "−28.44"
  tab.click("Edit Composite side stay")
  for nth in [1, 2] {
    tab.type(css(".new-part:nth-of-type({nth}) label:has(+ .hint) input"), "20")
  }

  tab.click("Save")
  expect worth_of(tab, "Composite side stay") == "−19.34"
  tab.click("Composite side stay")
  expect predicted(tab) == "2,281.3 kg"

  tab.click("Adopt Composite side stay")
  tab.click("Adopt")
  tab.click("Assemblies")
  expect predicted(tab) == "2,281.3 kg"
  expect row_of(tab, "Upper side stay, composite") == "Estimated 20% 50.00 10.00 60.00"
  expect row_of(tab, "Lower side stay, composite") == "Estimated 20% 41.00 8.20 49.20"
}

test "a sheet lacks an own allowance, and neither an update nor an import disturbs it" {
  set_time_limit(120s)
  tab = with_harness_at_30()
  expect downloaded(tab, "Export a spreadsheet") == sheet.write(sample.main_gear().design.items)
  update_from(tab, exported())
  expect tab.has_text(css(".review"), "There are no differences")
  tab.click("Cancel")

  heavier = exported(swaps: [("32-61-010,1,6.800", "32-61-010,1,7.5")])
  update_from(tab, heavier)
  expect tab.texts(css(".review li"))
    == ["Electrical harness Mass 6.8 → 7.5 kg In Dressings +1.82 kg"]
  tab.click("Apply")
  expect predicted(tab) == "2,305.2 kg" and row_of(tab, harness) == "Estimated 30% 15.00 4.50 19.50"

  tab.click("Undo")
  expect predicted(tab) == "2,303.3 kg"
  import_rows(tab, heavier)
  expect predicted(tab) == "2,305.2 kg" and row_of(tab, harness) == "Estimated 30% 15.00 4.50 19.50"
}

test "an own allowance that isn't a percentage is explained, and nothing is saved" {
  set_time_limit(120s)
  tab = open_tab("/")
  mistake = "Enter a percentage from 0 to 100, with at most one decimal, or leave it blank."
  for typed in ["101", "-1", "abc", "7.25"] {
    select_row(tab, harness)
    expect not tab.is_visible(mistake)
    fill(tab, [(own, typed), ("Mass of one, kg", "9")])
    tab.click("Save")
    expect tab.is_visible(mistake) and tab.value(own) == typed
    tab.click("Cancel")
  }

  expect predicted(tab) == "2,300.6 kg" and tab.is_disabled("Undo") and kept(tab) is none
}

test "an own allowance below the Calculated rate counts as that, for as long as it's below" {
  tab = open_gear()
  select_row(tab, "Brake")
  tab.type(own, "2.5")
  expect tab.has_text(css(".advice"), "This counts as the Calculated rate of 4%")
  expect tab.is_visible("That's 100.00 kg for both sides, and 4.00 kg of growth allowance.")
  tab.click("Save")
  expect row_of(tab, "Brake") == "Estimated 4% 100.00 4.00 104.00"
  set_rate(tab, "Calculated, %", "2")
  expect row_of(tab, "Brake") == "Estimated 2.5% 100.00 2.50 102.50"
}

test "an own allowance goes with a part that's moved, and waits while it's under a reading" {
  tab = open_gear()
  revise(tab, "Brake", [(own, "30")])
  weigh(tab, "Wheel set", "100")
  expect row_of(tab, "Brake") == "Share of reading 100.00 0.50 100.50"
  revise(tab, "Brake", [("In assembly", "Leg")])
  expect row_of(tab, "Brake") == "Estimated 30% 100.00 30.00 130.00"
}
