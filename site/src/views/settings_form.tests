import test_tabs { css, role }
import ../fixture { fill, issue, open_gear, predicted }

with test_tabs

test "new settings take effect, and the next statement explains them" {
  tab = open_gear()
  issue(tab)
  tab.click("Settings")
  fill(tab, [
    ("Name", "Nose gear"), ("Target, kg", "500"), ("Estimated, %", "20"),
    ("The leg swings", "Forward"),
  ])
  tab.click("Save")
  expect predicted(tab) == "504.2 kg" and tab.texts(css(".margin")) == ["4.2 kg over target"]
  expect tab.texts(css(".statement h2")) == ["Test gear"]

  tab.type("Statement to show", "Draft of issue 2")
  expect tab.texts(css(".statement h2")) == ["Nose gear"]
  expect tab.has_text(css(".gist"), "risen by 30.00 kg")
    and tab.has_text(css(".gist"), "The target then was 470 kg.")
  expect tab.texts(css(".step th"))
    == ["Hinge Its place or its swing changed", "Growth allowances Estimated 10.0% → 20.0%"]

  // The 240 kg of struts swing to x = 0, and the 224 kg of wheels and brakes to x = -1000.
  expect tab.texts(css(".balance-table tbody tr"))[..2]
    == ["Mass, kg 504.2 504.2", "X aft, mm 1,049.0 −404.4"]
}

test "an allowance can't be larger for a mass that's better known" {
  tab = open_gear()
  tab.click("Settings")
  tab.type("Weighed, %", "5")
  tab.click("Save")
  expect tab.has_text(role(:alert), "An allowance can't grow as a mass becomes better known.")
  expect predicted(tab) == "474.2 kg"
}
