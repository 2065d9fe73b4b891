import test_tabs { css }
import ../fixture { issue, open_gear }
import ../rules/examples
import ../rules/sample

with test_tabs

// The masses run from 400 to 474.2 kg, over the 122 units from y = 146 up to y = 24.
test "the chart follows the mass from issue to issue" {
  tab = open_gear()
  issue(tab)
  expect tab.count(css(".trend")) == 0
  tab.click("Changes")
  tab.click("Titanium")
  tab.click("Statement")
  expect tab.texts(css(".trend text")) == ["Issue 1", "474.2", "440.0", "Issue 2", "430.2", "400.0"]
  expect tab.attribute(css("polyline.upper"), "points") == "40,24 820,96.3"
  expect tab.attribute(css("polyline.lower"), "points") == "40,80.2 820,146"
  expect tab.attribute(css("polyline.goal"), "points") == "40,30.9 820,30.9"
}

test "the chart has the last twelve statements, up to the one that's shown" {
  set_time_limit(120s)
  var gear = sample.main_gear()
  for _ in 0..10 { examples.issue(edit gear) }
  tab = open_gear(gear: gear)
  tab.click("Statement")
  for (shown, first) in [("Draft of issue 14", 3), ("Issue 12, Jan 8, 2027", 1)] {
    tab.type("Statement to show", shown)
    expect tab.texts(css(".trend text:not([class])"))
      == List.filled_by(12, at => "Issue {first + at}")
  }
}
