import test_tabs { open_tab }
import ./fixture { open_gear, predicted, select_row }

with test_tabs

test "renaming an assembly doesn't erase a reading that another tab has entered meanwhile" {
  (first, second) = (open_gear(), open_tab("/"))
  select_row(first, "Wheel set")
  select_row(second, "Wheel set")
  second.type("Scale reading for one side, kg", "104")
  second.click("Save")
  first.type("Name", "Wheels")
  first.click("Save")
  expect predicted(first) == "469.2 kg"
}
