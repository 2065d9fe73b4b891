import test_tabs { css, open_tab, role }
import ../fixture { fill, open_gear, predicted, revise, rows, select_row, set_mass, weigh }
import ../rules/examples { group, part, project_of }
import ../rules/parts { Part }

with test_tabs

test "a reading replaces an assembly's parts, until it's cleared" {
  tab = open_gear()
  weigh(tab, "Wheel set", "104")
  expect rows(tab)[2..5] == [
    "Wheel set Weighed whole 208.00 1.04 209.04",
    "Wheel 2 × 2 Share of reading 104.00 0.52 104.52",
    "Brake 1 × 2 Share of reading 104.00 0.52 104.52",
  ]
  expect predicted(tab) == "469.2 kg"

  select_row(tab, "Wheel set")
  expect tab.has_text(css(".outcome"), "come to 100.00 kg")
    and tab.has_text(css(".outcome"), "of +4.00 kg")
  tab.click("Cancel")
  weigh(tab, "Wheel set", "")
  expect predicted(tab) == "474.2 kg"
}

test "no edit to a part in a weighed assembly changes the total" {
  tab = open_gear()
  weigh(tab, "Wheel set", "104")
  set_mass(tab, "Brake", "150")
  expect predicted(tab) == "469.2 kg"
}

test "marking a part as mirrored and moving it into a mirrored assembly counts it twice" {
  tab = open_gear()
  revise(tab, "Valve", [("In assembly", "Leg")], toggled: ["Mirrored: one on each side"])
  expect rows(tab)[5] == "Valve 1 × 2 Weighed 80.00 0.40 80.40"
}

test "a move across the edge of a reading comes with a warning" {
  tab = open_gear()
  weigh(tab, "Wheel set", "104")
  select_row(tab, "Brake")
  tab.type("In assembly", "Leg")
  expect tab.is_visible("This counts apart from “Wheel set”, whose reading stays as it is.")
  tab.click("Cancel")

  tab.drag(css(".words", text: "Valve"), css(".words", text: "Wheel set"))
  expect tab.has_text(css(".toast"), "The reading of “Wheel set” is taken to include this.")
  expect predicted(tab) == "429.0 kg"
}

test "a new assembly is empty, and can't be weighed yet" {
  tab = open_gear()
  tab.click("Add assembly")
  fill(tab, [("Name", "Doors")])
  expect tab.is_disabled("Scale reading, kg")
  tab.click("Save")
  expect rows(tab).last() == "Doors No parts 0.00 0.00 0.00"
}

test "an assembly isn't offered a place inside itself, and is deleted with its parts" {
  tab = open_gear()
  select_row(tab, "Wheel set")
  expect tab.texts(css("dialog option")) == ["None (top level)", "Leg"]
  tab.click("Delete")
  expect predicted(tab) == "260.2 kg"
}

test "weighing an assembly that has a ticked change warns against counting that twice" {
  tab = open_gear()
  tab.click("Changes")
  tab.click("Titanium")
  tab.click("Assemblies")
  for (name, warnings) in [("Wheel set", 0), ("Leg", 1)] {
    select_row(tab, name)
    tab.type("Scale reading for one side, kg", "180")
    expect tab.count(css(".alert.warning"), showing: "“Titanium” is ticked") == warnings
    tab.click("Cancel")
  }
}

test "a reading of mirrored parts is for both sides, and a mark further out doesn't double it" {
  pair = Part { ..part(1, 10), is_mirrored: true }
  tab = open_gear(gear: project_of([group(9, [group(8, [:part(pair)], reading: 21)])]))
  revise(tab, "Assembly 9", [], toggled: ["Mirrored: one on each side"])
  expect predicted(tab) == "21.0 kg"
  expect tab.has_text(role(:alert), "the reading of “Assembly 8” is for one side or both")
  tab.click("Cancel")

  select_row(tab, "Assembly 8")
  expect tab.value("Scale reading for both sides, kg") == "21.000"
}

test "the forms under a reading say so, and an adoption warns before it clears it" {
  set_time_limit(120s)
  tab = open_tab("/")
  weigh(tab, "Shock strut", "480")
  expect predicted(tab) == "2,181.4 kg"
  for (name, outcome) in [
    ("Damper", "A reading here only sets this assembly's share of that."),
    ("Main fitting", "This part's mass only sets its share of that reading."),
  ] {
    select_row(tab, name)
    expect tab.texts(css(".outcome")) == ["“Shock strut” has been weighed whole. {outcome}"]
    tab.click("Cancel")
  }

  tab.click("Changes")
  tab.click("Adopt Titanium torque links")
  expect tab.has_text(
    css("dialog"),
    "“Shock strut” loses its scale reading, and needs weighing again.",
  )
  tab.click("Adopt")
  expect predicted(tab) == "2,300.6 kg"
}
