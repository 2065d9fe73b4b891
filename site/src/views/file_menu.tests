import test_tabs { BrowserTab, css, open_tab }
import ../fixture {
  choose, downloaded, import_rows, kept, open_gear, predicted, revise, rows, small_gear,
  update_from,
}
import ../rules/example_sheets { exported, rows_in }
import ../rules/project { Project }

with test_tabs

test "a project that's saved to a file comes back after a fresh start" {
  tab = open_gear()
  saved = downloaded(tab, "Save to a file")
  tab.click("File")
  tab.click("Start a new gear")
  tab.click("Switch")
  expect predicted(tab) == "0.0 kg"
  choose(tab, :project, saved)
  tab.click("Switch")
  expect kept(tab) == small_gear().to_text()
}

test "a spreadsheet goes out, is edited and comes back, with its changes still attached" {
  tab = open_gear()
  edited = downloaded(tab, "Export a spreadsheet").replace("100.000", "110")
    + "1,Part,Lamp,,2,1,Estimated,0,0,0,No,No"
  choose(tab, :sheet, edited)
  expect tab.has_text(
    css(".toast"),
    "Imported, with 1 new part. The predicted mass moved by +24.20 kg.",
  )
  tab.click("Changes")
  expect tab.texts(css(".worth")) == ["−66.0 kg", "−44.0 kg"]
}

test "a file that's wrong changes nothing" {
  tab = open_gear()
  choose(
    tab,
    :sheet,
    downloaded(tab, "Export a spreadsheet") + "1,Part,Lamp,,2,,Estimated,0,0,0,No,No",
  )
  expect tab.has_text(css(".toasts"), "Nothing was imported: a part needs a mass, on line 8.")
  choose(tab, :project, "[]")
  expect tab.has_text(css(".toasts"), "That isn't a project that this page saved")
  expect tab.is_disabled("Undo")
}

fn pins(masses: [Int]) -> List<Text> {
  masses.map(kg => "1,Part,Pin,,1,{kg},Estimated,0,0,0,No,No")
}

test "a row that could be either of two parts changes nothing" {
  tab = open_gear()
  sheet = downloaded(tab, "Export a spreadsheet")
  choose(tab, :sheet, sheet + pins([1, 2]).join("\n"))
  choose(tab, :sheet, sheet + pins([3])[0])
  expect tab.has_text(
    css(".toasts"),
    "Nothing was imported. Several items in one assembly are called “Pin”.",
  )
  expect predicted(tab) == "477.5 kg"
}

fn has_row(tab: BrowserTab, row: Str) -> Bool {
  rows_in(downloaded(tab, "Export a spreadsheet")).has(row)
}

test "a row that only names an assembly leaves it weighed and mirrored" {
  tab = open_tab("/")
  import_rows(tab, ["1,Assembly,Inboard wheel and brake,,,,,,,,,"])
  expect predicted(tab) == "2,300.6 kg"
  expect has_row(tab, "1,Assembly,Inboard wheel and brake,,,194.200,Weighed,,,,,Yes")
  import_rows(tab, ["1,Assembly,Inboard wheel and brake,,,195,Weighed,,,,,"])
  expect tab.has_text(css(".toasts"), "moved by +1.61 kg") and predicted(tab) == "2,302.2 kg"
}

test "a part that's added to a mirrored assembly counts on both sides" {
  tab = open_tab("/")
  import_rows(tab, [
    "1,Assembly,Side stay,,,,,,,,,",
    "2,Part,Grease nipples,32-12-060,4,0.05,Weighed,17670,3000,2600,Yes,No",
  ])
  expect tab.has_text(css(".toasts"), "with 1 new part. The predicted mass moved by +0.40 kg")
  expect predicted(tab) == "2,301.0 kg"
}

test "a new mass leaves a part's number, quantity and swing as they are" {
  tab = open_tab("/")
  import_rows(tab, [
    "1,Assembly,Dressings,,,,,,,,,Yes",
    "2,Part,Brackets and clamps,,,0.13,Calculated,17680,3820,1900,,",
  ])
  expect tab.has_text(css(".toasts"), "moved by +0.22 kg") and predicted(tab) == "2,300.8 kg"
  expect has_row(
    tab,
    "2,Part,Brackets and clamps,32-13-030,34,0.130,Calculated,17680,3820,1900,Yes,No",
  )
}

test "a No unmirrors an assembly, and a new part's blanks mean one plain piece" {
  tab = open_tab("/")
  import_rows(tab, ["1,Assembly,Side stay,,,,,,,,,No", "1,Part,Placard,,,2,Weighed,17000,0,3000,,"])
  expect tab.has_text(css(".toasts"), "moved by −87.20 kg") and predicted(tab) == "2,213.4 kg"
  expect has_row(tab, "1,Assembly,Side stay,,,,,,,,,No")
  expect has_row(tab, "1,Part,Placard,,1,2.000,Weighed,17000,0,3000,No,No")
}

test "another case or a subtotal is no difference to an update, though it is to an import" {
  set_time_limit(120s)
  (was, now, news, mass) = each(
    ("Main fitting", "MAIN FITTING", "1 new part. The predicted mass moved by +490.88", "2,791.5"),
    ("194.200,Weighed", "210,", "0 new parts. The predicted mass moved by +31.76", "2,332.4"),
  )
  tab = open_tab("/")
  update_from(tab, exported(swaps: [(was, now)]))
  expect tab.has_text(css(".review"), "There are no differences")
  tab.click("Cancel")
  import_rows(tab, exported(swaps: [(was, now)]))
  expect tab.has_text(css(".toasts"), "Imported, with {news} kg.") and predicted(tab) == "{mass} kg"
}

test "a sheet that isn't UTF-8 is neither imported nor reviewed" {
  (picker, done) = each((fixture.Picker.sheet, "imported"), (:cad, "updated"))
  tab = open_tab("/")
  choose(tab, picker, [0xff, 0xfe, 0x4c, 0x00, 0xe4, 0x00])
  expect tab.is_visible("Nothing was {done}. Save the sheet as “CSV UTF-8”, and try again.")
  expect tab.is_disabled("Undo") and tab.count(css(".review")) == 0
}

test "changed namesakes that nothing else tells apart go by their order" {
  tab = open_gear(gear: Project.blank())
  import_rows(tab, pins([1]))
  revise(tab, "Pin", [("Own allowance, %", "30")])
  import_rows(tab, pins([1, 2]))
  expect predicted(tab) == "3.5 kg"
  import_rows(tab, pins([20, 10]))
  expect rows(tab) == ["Pin 1 Estimated 30% 20.00 6.00 26.00", "Pin 1 Estimated 10.00 1.00 11.00"]
  expect predicted(tab) == "37.0 kg"
}
