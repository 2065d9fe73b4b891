import test_tabs { BrowserTab, css, open_tab, role }
import ../fixture { import_rows, kept, open_gear, predicted, rows, set_mass, update_from }
import ../rules/example_sheets {
  controls_with_door, exported, heavier_brake, long_list, renamed_strut, side_stay, titanium_links,
  with_rows,
}
import ../rules/project { Project }
import ../rules/sample

with test_tabs

const whole_gear = "This sheet is the whole gear"

fn lines(tab: BrowserTab, heading: Str) -> List<Text> { tab.texts(css(".review .{heading} li")) }
fn masses(tab: BrowserTab) -> List<Text> { tab.texts(css(".review dd")) }
fn first_box(heading: Str) -> Text { css(".review .{heading} li:first-child input") }

test "the export has no differences, and nothing to apply" {
  set_time_limit(120s)
  tab = open_tab("/")
  update_from(tab, exported(swaps: [("Main fitting", "MAIN FITTING")]))
  for _ in 0..2 {
    expect tab.has_text(css(".review"), "There are no differences") and tab.is_disabled("Apply")
    tab.click(whole_gear)
  }
}

test "each line has its values, its place and its worth, and Cancel changes nothing" {
  set_time_limit(120s)
  tab = open_tab("/")
  update_from(tab, side_stay)
  expect tab.texts(css(".review h3")) == ["Added 1", "Revised 3", "Less certain 1", "Dropped 1"]
  expect tab.texts(css(".review li")) == [
    "Lock stay 32-12-070 · 1 × 8 kg calculated · X 17670, Y 3200, Z 2700 mm In Side stay +16.64 kg",
    "Upper side stay Name Upper side stay → Upper stay · Mass 34.2 → 35 kg In Side stay +1.66 kg",
    "Lower side stay Number 32-12-020 → 32-12-021 In Side stay 0.00 kg",
    "Downlock springs Quantity 2 → 3 In Side stay +3.82 kg",
    "Downlock springs 1.9 kg weighed → 2.1 kg calculated In Side stay +1.10 kg",
    "Lock links 32-12-030 · 2 × 4.4 kg estimated · X 17670, Y 3200, Z 2700 mm In Side stay −19.36 kg",
  ]
  expect masses(tab) == ["2,300.6 kg", "2,322.7 kg"]
  tab.click(first_box("dropped"))
  expect masses(tab) == ["2,300.6 kg", "2,303.4 kg"]
  tab.click(first_box("less_certain"))
  expect masses(tab) == ["2,300.6 kg", "2,305.0 kg"]
  tab.click("Cancel")
  expect predicted(tab) == "2,300.6 kg" and tab.is_disabled("Undo") and kept(tab) is none
}

test "Apply leaves the figures that were shown, keeps a part's identity, and is one step" {
  set_time_limit(120s)
  tab = open_tab("/")
  update_from(tab, side_stay)
  tab.click(first_box("dropped"))
  expect tab.texts(css(".review tbody tr")) == [
    "Extended, now 17,698.8 2.1 1,586.0",
    "Extended, ticked 17,698.7 2.1 1,587.3",
    "Folded, now 17,698.8 2.1 2,892.6",
    "Folded, ticked 17,698.7 2.1 2,893.2",
  ]
  tab.click("Apply")
  expect tab.texts(css(".balance-table tbody tr")) == [
    "Mass, kg 2,303.4 2,303.4",
    "X aft, mm 17,698.7 17,698.7",
    "Y right, mm 2.1 2.1",
    "Z up, mm 1,587.3 2,893.2",
  ]
  expect tab.has_text(css(".toasts"), "Updated. The predicted mass moved by +2.76 kg.")

  tab.click("Statement")
  expect tab.texts(css(".movement tbody th"))[6..15] == [
    "Revised figures",
    "Sliding tube Estimated → Calculated; 118 → 127.5 kg",
    "Leg fairing 16.5 → 19 kg",
    "Downlock springs Quantity 2 → 3",
    "Upper stay 34.2 → 35 kg",
    "Parts added",
    "Lock stay 1 × 8 kg a side",
    "Parts removed",
    "Lock links 2 × 4.4 kg a side",
  ]
  tab.click("Changes")
  expect tab.texts(css(".changes li"))[3].contains("Out Upper stay · Lower side stay")
  tab.click("Edit Composite side stay")
  expect tab.has_text(css(".outcome"), "a difference of −30.11 kg")
  tab.press("escape")

  update_from(tab, side_stay)
  expect tab.texts(css(".review h3")) == ["Less certain 1"]
  expect tab.texts(css(".review .worth")) == ["+1.65 kg"]
  tab.click("Cancel")
  tab.click("Undo")
  expect tab.is_disabled("Undo") and kept(tab) == sample.main_gear().to_text()
}

test "the switch covers everything, and starts the review afresh" {
  set_time_limit(120s)
  tab = open_tab("/")
  update_from(tab, controls_with_door())
  expect tab.texts(css(".review h3")) == ["Added 1"] and not tab.is_checked(whole_gear)
  expect tab.texts(css(".review .worth")) == ["+10.12 kg"]
  tab.click(first_box("added"))
  tab.click(whole_gear)
  expect tab.is_visible("The review has started afresh, since the switch was turned.")
  expect tab.texts(css(".review h3")) == ["Revised 1", "Dropped 30", "Held 7"]
  expect lines(tab, "revised") == [
    "Door actuator Assembly Retraction → Controls, where it isn't mirrored In Controls −10.12 kg",
  ]
  tab.click("Apply")
  expect predicted(tab) == "2,290.5 kg"
}

test "a heading ticks all of its lines or none, and leaves the others" {
  tab = open_gear()
  update_from(tab, ["1,Assembly,Leg,,,,,,,,,", "2,Part,Pin,,1,5,Estimated,0,0,0,,"])
  expect masses(tab) == ["474.2 kg", "485.2 kg"]
  tab.click("Dropped: tick all")
  expect masses(tab) == ["474.2 kg", "271.2 kg"] and tab.is_checked(first_box("dropped"))
  tab.click("Added: tick none")
  expect masses(tab) == ["474.2 kg", "260.2 kg"] and not tab.is_checked(first_box("added"))
  tab.click("Dropped: tick none")
  expect masses(tab) == ["474.2 kg", "474.2 kg"] and tab.count(css(".review .held button")) == 0
}

test "lines under a reading say so, and only the reading's own line moves the mass" {
  set_time_limit(120s)
  (reading, mass) = each(("195,", "2,300.6 kg"), ("195,Weighed", "2,302.2 kg"))
  tab = open_tab("/")
  update_from(tab, heavier_brake(reading))
  expect tab.count(css(".place", text: "In Inboard wheel and brake, under a reading")) == 2
  tab.click(first_box("dropped"))
  tab.click("Apply")
  expect predicted(tab) == mass and not tab.is_visible("Inboard brake fan")
}

test "a renamed assembly's line has both names, and a change's parts stay in it" {
  set_time_limit(120s)
  tab = open_tab("/")
  update_from(tab, renamed_strut())
  expect tab.texts(css(".review li")) == [
    "Shock strut Name Shock strut → Shock strut assy At the top level 0.00 kg",
    "Damper Name Damper → Damper unit In Shock strut 0.00 kg",
  ]
  tab.click("Apply")
  expect predicted(tab) == "2,300.6 kg"
  expect rows(tab)[0].starts_with("Shock strut assy") and rows(tab)[0].ends_with(" 1,074.16")
}

test "a held line names its change, has no worth, and can't be ticked" {
  set_time_limit(120s)
  tab = open_tab("/")
  update_from(tab, titanium_links())
  expect tab.texts(css(".review h3")) == ["Held 4"] and tab.count(css(".review .worth")) == 0
  expect tab.texts(css(".holder")) == List.filled(4, "Held by “Titanium torque links”")
  expect tab.count(css(".review li input:disabled")) == 4
}

test "an edit that would be refused shows why in place of the figures, until it's unticked" {
  tab = open_gear(gear: Project.blank())
  pin = "2,Part,Pin,,1,1,Estimated,0,0,0,,Yes"
  import_rows(tab, ["1,Assembly,Pair,,,2,Weighed,,,,,No", pin])
  update_from(tab, ["1,Assembly,Pair,,,,,,,,,Yes", pin])
  expect tab.has_text(role(:alert), "whether the reading of “Pair” is for one side or both")
  expect masses(tab).is_empty() and tab.is_disabled("Apply")
  tab.click(first_box("revised"))
  expect masses(tab) == ["2.0 kg", "2.0 kg"] and tab.is_enabled("Apply")
}

test "one bad row stops the review from opening" {
  (row, message) = each(
    ("1,Part,Pin,,1,,Estimated,0,0,0,,", "Nothing was updated: a part needs a mass, on line 2."),
    ("1,Assembly,Leg,,,,Weighed,,,,,", "with the basis Weighed, or neither, on line 2."),
  )
  tab = open_gear()
  update_from(tab, [row])
  expect tab.has_text(css(".toasts"), message) and tab.count(css(".review")) == 0
}

test "the review starts afresh each time that another tab changes the project" {
  set_time_limit(120s)
  (first, second) = (open_tab("/"), open_tab("/"))
  update_from(first, side_stay)
  for (axle, now, later) in [
    ("55", "2,302.7 kg", "2,324.8 kg"), ("56", "2,304.8 kg", "2,326.9 kg"),
  ] {
    first.click(first_box("dropped"))
    expect not first.has_text(css(".review"), "started afresh")
    set_mass(second, "Axle", axle)
    expect first.is_visible("The review has started afresh, since another tab changed the project.")
    expect not first.is_checked(first_box("dropped")) and masses(first) == [now, later]
  }

  first.click("Apply")
  expect predicted(first) == "2,326.9 kg" and predicted(second) == "2,326.9 kg"
}

test "a sheet is refused if another tab clears a reading that it relied on" {
  set_time_limit(120s)
  (first, second) = (open_tab("/"), open_tab("/"))
  update_from(first, heavier_brake(",Weighed"))
  expect first.is_enabled("Apply")
  for label in ["File", "Start a new gear", "Switch"] { second.click(label) }
  expect first.has_text(role(:alert), "or neither, on line 19.") and first.is_disabled("Apply")
}

test "on any screen, the figures and the buttons stay in view at the end of a long review" {
  set_time_limit(120s)
  (width, height) = each((1280, 800), (360, 640), (740, 360))
  tab = open_tab("/")
  tab.resize(width, height)
  update_from(tab, ["A complaint about this sheet stays on the screen."])
  update_from(tab, controls_with_door())
  tab.press_in(whole_gear, "space")
  tab.scroll_by(css(".differences"), 0.0, 9000.0)
  buttons = tab.bounding_box("Apply")
  expect buttons.y + buttons.height <= F64(height) and not tab.overflows_horizontally(css("dialog"))
  for target in [".review .masses", ".review table", ".review .held li:last-child .holder"] {
    box = tab.bounding_box(css(target))
    expect box.y >= 0.0 and box.y + box.height <= buttons.y and box.x + box.width <= F64(width)
  }

  toast = tab.bounding_box(css(".toast"))
  expect not toast.overlaps(buttons) and not toast.overlaps(tab.bounding_box(css(".review table")))
}

// Each part goes from 3.3 kg with its allowance to 3.52 kg.
test "a review of 800 lines can be ticked and applied" {
  set_time_limit(120s)
  tab = open_gear(gear: with_rows(Project.blank(), long_list(40, 20)))
  update_from(tab, long_list(40, 20, kg: "1.6"))
  expect tab.count(css(".review .worth", text: "+0.22 kg")) == 800
  expect masses(tab) == ["2,640.0 kg", "2,816.0 kg"]
  tab.click("Revised: tick none")
  tab.click(css(".review section li:last-child input"))
  expect masses(tab) == ["2,640.0 kg", "2,640.2 kg"]
  tab.click("Apply")
  expect predicted(tab) == "2,640.2 kg"
}
