import test_tabs { css, open_tab }
import ../fixture { open_gear, predicted, rows }

with test_tabs

test "a change saves what its card says while it's ticked" {
  tab = open_gear()
  tab.click("Changes")
  expect tab.texts(css(".worth")) == ["−44.0 kg", "−22.0 kg"]
  tab.click("Titanium")
  expect predicted(tab) == "430.2 kg"
  expect tab.texts(css(".tally")) == ["1 of 2 ticked in, for −44.0 kg with allowances."]

  tab.click("Assemblies")
  expect tab.texts(css(".cells.replaced")) == ["Strut replaced 1 × 2 Estimated 200.00 20.00 220.00"]
  expect rows(tab)[0] == "Leg both sides 360.00 30.00 390.00"
  expect rows(tab)[5] == "Ti strut change 1 × 2 Estimated 160.00 16.00 176.00"

  tab.click("Changes")
  tab.click("Titanium")
  expect predicted(tab) == "474.2 kg"
}

test "a rival can't be ticked too, but can be used instead" {
  tab = open_gear()
  tab.click("Changes")
  tab.click("Titanium")
  expect tab.is_disabled("Shorter")
  expect tab.has_text(css(".clash"), "Can't be ticked along with “Titanium”")
  tab.click("Use Shorter instead")
  expect tab.is_checked("Shorter") and not tab.is_checked("Titanium")
  expect predicted(tab) == "452.2 kg"
}

test "two tabs can't tick one rival each" {
  first = open_gear()
  second = open_tab("/")
  first.click("Changes")
  second.click("Changes")
  first.click("Titanium")
  expect second.is_disabled("Shorter") and second.is_checked("Titanium")
}

test "a change's parts stay lit as it's ticked" {
  tab = open_gear()
  tab.click("Changes")
  tab.click("Titanium")
  expect tab.count(css(".behind .lit")) == 2
}

test "adopting a change says what will go, and then makes it part of the list" {
  tab = open_gear()
  tab.click("Changes")
  tab.click("Titanium")
  tab.click("Adopt Titanium")
  expect tab.has_text(css("dialog"), "The alternative “Shorter” is deleted.")
  tab.click("Adopt")
  expect tab.is_visible("Adopted so far: Titanium") and tab.count(css(".changes li")) == 0
  expect predicted(tab) == "430.2 kg"
  tab.click("Assemblies")
  expect rows(tab)[4] == "Ti strut 1 × 2 Estimated 160.00 16.00 176.00"
}
