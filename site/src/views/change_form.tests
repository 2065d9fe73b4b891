import test_tabs { BrowserTab, css, open_tab, role }
import ../fixture { fill, open_gear, predicted, revise, select_row }
import ../rules/example_sheets { cad_sheet }
import ../rules/project { Project }

with test_tabs

fn take_out(tab: BrowserTab, name: Str) {
  tab.type("Parts taken out", name)
  tab.click(css(".floating-panel [role=option]"))
}

fn begin_change(title: Str) -> BrowserTab {
  tab = open_gear()
  tab.click("Changes")
  tab.click("Propose a change")
  tab.type("Title", title)
  tab
}

test "a part that's taken out is copied, to be edited into its replacement" {
  tab = begin_change("Carbon brakes")
  take_out(tab, "brake")
  expect tab.value("Name") == "Brake, new"
  tab.type("Mass of one, kg", "40")
  expect tab.has_text(css(".outcome"), "a difference of −22.00 kg")
  tab.click("Save")
  expect predicted(tab) == "474.2 kg"
  tab.click("Carbon brakes")
  expect predicted(tab) == "452.2 kg"
}

test "a replacement doesn't start with the own allowance of the part that it's copied from" {
  tab = open_gear()
  revise(tab, "Brake", [("Own allowance, %", "30")])
  tab.click("Changes")
  tab.click("Propose a change")
  take_out(tab, "brake")
  expect tab.value("Own allowance, %") == ""
  expect tab.has_text(css(".outcome"), "a difference of −20.00 kg")
}

test "a change may only take a part out, or only put one in, but has to do something" {
  tab = begin_change("No valve")
  tab.click("Save")
  expect tab.has_text(role(:alert), "A change has to take a part out or put one in.")
  take_out(tab, "valve")
  tab.click("Remove Valve, new")
  tab.click("Save")

  tab.click("Propose a change")
  tab.click("Put in another part")
  fill(tab, [("Title", "A lamp"), ("Name", "Lamp"), ("Mass of one, kg", "3")])
  fill(tab, [("X aft, mm", "0"), ("Y right, mm", "0"), ("Z up, mm", "0")])
  tab.click("Save")
  expect tab.texts(css(".worth"))[2..] == ["−40.2 kg", "+3.3 kg"]
}

test "a part that's put back takes its untouched copy with it" {
  tab = begin_change("Second thoughts")
  take_out(tab, "brake")
  expect tab.count(css(".new-part")) == 1
  tab.click(css(".chip-remove"))
  expect tab.count(css(".new-part")) == 0
}

test "putting back one of two like parts leaves the other's copy" {
  var gear = Project.blank()
  gear.merge(cad_sheet([
    "1,Part,Pin,P-1,1,10,Estimated,1000,0,0,Yes,No",
    "1,Part,Pin,P-2,1,10,Estimated,1000,0,0,Yes,No",
  ]))

  tab = open_gear(gear: gear)
  tab.click("Changes")
  tab.click("Propose a change")
  for option in ["first", "last"] {
    tab.type("Parts taken out", "pin")
    tab.click(css(".floating-panel [role=option]:{option}-child"))
  }

  expect tab.count(css(".new-part")) == 2
  tab.click(css(":nth-child(1 of :has(> .chip-remove)) > .chip-remove"))
  expect tab.count(css(".new-part")) == 1 and tab.value("Name") == "Pin, new"
  expect tab.has_text(css(".outcome"), "a difference of 0.00 kg")
}

test "a ticked change that's edited into a clash is unticked, and says so" {
  tab = begin_change("Carbon brakes")
  take_out(tab, "brake")
  tab.click("Save")
  tab.click("Carbon brakes")
  tab.click("Titanium")
  tab.click("Edit Carbon brakes")
  take_out(tab, "strut")
  tab.click("Save")
  expect tab.has_text(css(".toast"), "“Carbon brakes” is no longer ticked")
  expect tab.is_checked("Titanium") and not tab.is_checked("Carbon brakes")
}

test "a change's part in the list opens that change, which can be edited or deleted" {
  tab = open_gear()
  tab.click("Changes")
  tab.click("Titanium")
  revise(tab, "Ti strut", [("Basis", "Calculated")])
  expect predicted(tab) == "420.6 kg"
  select_row(tab, "Ti strut")
  tab.click("Delete")
  expect predicted(tab) == "474.2 kg"
}

test "a form that's saved after another tab has undone its new part doesn't lose the project" {
  first = open_gear()
  first.click("Changes")
  first.click("Edit Titanium")
  take_out(first, "brake")
  first.click("Save")

  second = open_tab("/")
  second.click("Changes")
  second.click("Edit Titanium")
  first.click("Undo")
  second.type("Title", "Titanium and brake")
  second.click("Save")
  expect second.has_text(role(:alert), "Another tab has changed this")
  second.click("Save")

  second.reload()
  expect second.texts(css("h1")) == ["Test gear"]
  second.click("Changes")
  expect second.texts(css(".parts span"))[..2] == ["Strut · Brake", "Ti strut · Brake, new"]
}
