import test_tabs { css, wait }
import ../fixture { open_gear, predicted }

with test_tabs

test "the parts that count are listed, with the largest allowance first" {
  tab = open_gear()
  tab.click("Changes")
  tab.click("Titanium")
  tab.click("Parts")
  expect tab.texts(css(".parts-table tbody tr")) == [
    "Ti strut Leg Estimated 160.00 16.00",
    "Brake Leg › Wheel set Estimated 100.00 10.00",
    "Wheel W-17 Leg › Wheel set Calculated 100.00 4.00",
    "Valve Weighed 40.00 0.20",
  ]
}

test "a part is found by its number, and edited from there" {
  tab = open_gear()
  tab.click("Parts")
  tab.type("Search", "w-17")
  wait(1s)
  expect tab.texts(css(".parts-table .link")) == ["Wheel"]
  tab.click("Wheel")
  tab.type("Quantity per side", "1")
  tab.click("Save")
  expect predicted(tab) == "422.2 kg"
}
