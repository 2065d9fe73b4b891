import test_tabs { css }
import ../fixture { open_gear, predicted }
import ../rules/project { Project }

with test_tabs

test "the summary splits the predicted mass by how well it's known" {
  tab = open_gear()
  expect predicted(tab) == "474.2 kg"
  expect tab.texts(css(".margin.over")) == ["4.2 kg over target"]
  expect tab.texts(css(".make-up dl > div")) == [
    "Weighed 40.0 kg 8%",
    "Calculated 100.0 kg 21%",
    "Estimated 300.0 kg 63%",
    "Growth allowance 34.2 kg 7%",
  ]
  expect tab.attribute(css(".bar [data-tone=estimated]"), "style") == "width: 63.26%;"
  expect tab.attribute(css(".target"), "style") == "left: 99.11%;"
}

test "an empty gear is under its target" {
  tab = open_gear(gear: Project.blank())
  expect predicted(tab) == "0.0 kg"
  expect tab.texts(css(".margin:not(.over)")) == ["1,000.0 kg under target"]
}
