import test_tabs { BrowserTab, css, open_tab, role }
import ../fixture { fill, open_gear, predicted, revise, rows, select_row }

with test_tabs

fn enter_pin(tab: BrowserTab) {
  tab.click("Add part")
  fill(tab, [("Name", "Pin"), ("Mass of one, kg", "1.25"), ("Quantity per side", "4")])
  fill(tab, [("X aft, mm", "1000"), ("Y right, mm", "-300"), ("Z up, mm", "0")])
}

test "a new part counts on both sides of a mirrored assembly, and is there after a reload" {
  tab = open_gear()
  enter_pin(tab)
  expect tab.is_visible("That's 5.00 kg, and 0.50 kg of growth allowance.")
  tab.type("In assembly", "Leg › Wheel set")
  expect tab.is_visible("That's 10.00 kg for both sides, and 1.00 kg of growth allowance.")
  tab.click("Save")
  tab.reload()
  expect rows(tab)[5] == "Pin 4 × 2 Estimated 10.00 1.00 11.00"
  expect predicted(tab) == "485.2 kg"
}

test "weighing a part shrinks its allowance, and Undo and Redo take that back and forth" {
  tab = open_gear()
  revise(tab, "Strut", [("Basis", "Weighed")])
  expect predicted(tab) == "455.2 kg"
  tab.click("Undo")
  expect predicted(tab) == "474.2 kg" and tab.is_disabled("Undo")
  tab.press("ctrl+shift+z")
  expect predicted(tab) == "455.2 kg"

  select_row(tab, "Strut")
  expect tab.value("Basis") == "weighed"
}

test "a part with a missing or impossible entry isn't saved" {
  tab = open_gear()
  for mistake in [
    ("Name", "  "), ("Mass of one, kg", "0"), ("Quantity per side", "1.5"), ("Z up, mm", ""),
  ] {
    revise(tab, "Valve", [mistake])
    expect tab.is_visible("Edit part")
    tab.click("Cancel")
  }

  expect tab.is_disabled("Undo")
}

test "Escape asks before it throws away a half-filled form" {
  tab = open_gear()
  enter_pin(tab)
  tab.press("escape")
  tab.click("Keep editing")
  expect tab.value("Name") == "Pin"
  tab.press("escape")
  tab.click("Discard")
  tab.click("Add part")
  expect tab.value("Name") == ""
}

test "a part can be deleted, unless a change refers to it" {
  tab = open_gear()
  select_row(tab, "Valve")
  tab.click("Delete")
  expect predicted(tab) == "434.0 kg"
  select_row(tab, "Strut")
  tab.click("Delete")
  expect tab.has_text(role(:alert), "The change “Titanium” refers to this.")
}

test "a circle in the drawing opens its part" {
  tab = open_gear()
  tab.click(css(".behind .lump[data-tone=weighed]"))
  expect tab.value("Name") == "Valve"
}

test "two tabs keep each other's edits, and a part that one deletes stays deleted" {
  first = open_gear()
  second = open_tab("/")
  enter_pin(first)
  first.click("Save")
  select_row(first, "Valve")
  select_row(second, "Valve")
  second.click("Delete")
  first.click("Save")
  expect first.has_text(role(:alert), "has been deleted")
  first.click("Cancel")
  expect predicted(first) == "439.5 kg" and predicted(second) == "439.5 kg"
  expect first.is_disabled("Undo")
}
