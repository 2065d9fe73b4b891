import test_tabs { BrowserTab, css, open_tab }
import ./fixture { kept, open_gear, predicted, select_row, weigh }

with test_tabs

test "renaming an assembly doesn't erase a reading that another tab has entered meanwhile" {
  (first, second) = (open_gear(), open_tab("/"))
  select_row(first, "Wheel set")
  weigh(second, "Wheel set", "104")
  first.type("Name", "Wheels")
  first.click("Save")
  expect predicted(first) == "469.2 kg"
}

// Each thing that has a form, with one of that form's fields.
table Thing | field: Str {
  part      | "Mass of one, kg"
  assembly  | "Scale reading for one side, kg"
  change    | "Mass of one, kg"
  settings  | "Target, kg"
}

fn open_form(tab: BrowserTab, thing: Thing) {
  tab.click(if thing == :change { "Changes" } else { "Assemblies" })
  match thing {
    :part => select_row(tab, "Valve")
    :assembly => select_row(tab, "Wheel set")
    :change => tab.click("Edit Titanium")
    :settings => tab.click("Settings")
  }
}

fn save_in_form(tab: BrowserTab, thing: Thing, kg: Int) {
  open_form(tab, thing)
  tab.type(thing.field, "{kg}")
  tab.click("Save")
}

// Whether pressing a button saves anything. If it doesn't, the page has to say why.
fn is_saved_by(tab: BrowserTab, button: Str) -> Bool {
  before = kept(tab)
  tab.click(button)
  is_saved = kept(tab) != before
  expect is_saved != tab.has_text(css("body"), "Another tab has changed this")
  is_saved
}

test "any form warns once before it goes over what another tab did to the same thing" {
  set_time_limit(120s)
  (first, second) = (open_gear(), open_tab("/"))
  for turn, button in ["Save", "Delete"] {
    for thing in Thing.all.filter(it => it != :settings or button == "Save") {
      open_form(first, thing)
      save_in_form(second, thing, 70 + turn)
      first.type(thing.field, "99")
      expect not is_saved_by(first, button)
      expect is_saved_by(first, button)
    }
  }
}

test "no form warns of what another tab did to something else" {
  set_time_limit(120s)
  (first, second) = (open_gear(), open_tab("/"))
  for turn, thing in Thing.all {
    open_form(first, thing)
    for other in Thing.all.filter(it => it != thing) { save_in_form(second, other, 70 + turn) }
    first.type(thing.field, "99")
    expect is_saved_by(first, "Save")
  }
}

test "a change is only adopted as it was when the page asked" {
  set_time_limit(120s)
  (first, second) = (open_gear(), open_tab("/"))
  for label in ["Changes", "Titanium", "Adopt Titanium"] { first.click(label) }
  if each(true, false) {
    for label in ["Changes", "Use Shorter instead"] { second.click(label) }
  } else {
    weigh(second, "Leg", "180")
  }

  expect not is_saved_by(first, "Adopt")
}
