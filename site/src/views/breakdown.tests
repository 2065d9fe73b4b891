import test_tabs { css }
import ../fixture { open_gear }
import ../rules/project { Project }

with test_tabs

test "each part and assembly has its figures" {
  tab = open_gear()
  expect tab.texts(css(".cells.item")) == [
    "Leg both sides 400.00 34.00 434.00",
    "Strut 1 × 2 Estimated 200.00 20.00 220.00",
    "Wheel set 200.00 14.00 214.00",
    "Wheel 2 × 2 Calculated 100.00 4.00 104.00",
    "Brake 1 × 2 Estimated 100.00 10.00 110.00",
    "Valve 1 Weighed 40.00 0.20 40.20",
  ]
  expect tab.texts(css(".footing")) == ["Whole gear 440.00 34.20 474.20"]
  expect tab.count(css(".sign")) == 3
}

test "pointing at an assembly lights its parts on both sides" {
  tab = open_gear()
  tab.hover(css(".words", text: "Wheel set"))
  expect tab.count(css(".behind .lit")) == 4
  tab.hover(css("h1"))
  expect tab.count(css(".behind .lit")) == 0
}

test "the row that the keys are on is lit, until the focus leaves the list" {
  tab = open_gear()
  tab.focus(css("[role=tree]"))
  for circles in [2, 4] {
    tab.press("down")
    expect tab.count(css(".behind .lit")) == circles
  }

  tab.press("shift+tab")
  expect tab.count(css(".behind .lit")) == 0
}

test "an empty list says how to begin" {
  expect open_gear(gear: Project.blank()).has_text(css(".empty"), "There are no parts yet.")
}

test "dragging a part into a mirrored assembly says what that did to the mass" {
  tab = open_gear()
  tab.drag(css(".words", text: "Valve"), css(".words", text: "Wheel set"))
  expect tab.has_text(css(".toast"), "That moved the predicted mass by +40.20 kg.")
}

test "an assembly's bar shows how much of its mass is of each basis" {
  tab = open_gear()
  leg = ".cells.group:has(.badge) .mix"
  expect tab.attribute(css("{leg} [data-tone=estimated]"), "style") == "flex-grow: 300000;"
  expect tab.attribute(css("{leg} [data-tone=calculated]"), "style") == "flex-grow: 100000;"
}
