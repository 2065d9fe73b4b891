import test_tabs { BrowserTab, css, open_tab, role }
import ./fixture { open_gear, predicted, select_row, set_mass }
import ./rules/example_sheets { long_list, with_rows }
import ./rules/examples
import ./rules/project { Project }

with test_tabs

test "a first visit shows the sample gear" {
  tab = open_tab("/")
  expect tab.texts(css("h1")) == ["Sample main gear"]
  expect tab.texts(css(".margin")) == ["20.6 kg over target"]
}

test "every tab fits a phone" {
  tab = open_tab("/")
  tab.resize(360, 740)
  for label in ["Assemblies", "Parts", "Changes", "Statement"] {
    tab.click(label)
    expect not tab.overflows_horizontally(css("html"))
  }
}

test "in every list, the focus lights the same circles as the pointer" {
  tab = open_gear()
  for (label, hovered, focused, circles) in [
    ("Assemblies", css(".words", text: "Leg"), css("[role=tree]"), 6),
    ("Parts", css(".link", text: "Valve"), css(".link", text: "Valve"), 1),
    ("Changes", css(".changes li:first-child"), css(".changes li:first-child input"), 2),
  ] {
    tab.click(label)
    tab.hover(hovered)
    expect tab.count(css(".behind .lit")) == circles
    tab.hover(css("h1"))
    tab.focus(focused)
    expect tab.count(css(".behind .lit")) == circles
    tab.focus("Gear up")
    expect tab.count(css(".behind .lit")) == 0
  }
}

test "a damaged project is reported, and isn't passed off as the sample" {
  tab = open_gear()
  tab.store(:local, "project", "[1, 2")
  tab.reload()
  expect tab.has_text(role(:alert), "can't be read, so this is the sample")
}

test "work that the browser can't keep stays on the screen, with a warning" {
  tab = open_gear()
  tab.set_storage_full(true)
  tab.click("Changes")
  tab.click("Titanium")
  expect tab.has_text(role(:alert), "couldn't keep your latest work")
  expect predicted(tab) == "430.2 kg"
}

fn is_in_view(tab: BrowserTab, target: Str, height: Int) -> Bool {
  box = tab.bounding_box(target)
  box.y >= 0.0 and box.y + box.height <= F64(height)
}

test "both notices about unsaved work can be seen from the foot of the list" {
  set_time_limit(120s)
  (width, height) = each((1280, 800), (360, 740))
  tab = open_tab("/")
  tab.resize(width, height)
  tab.set_storage_full(true)
  set_mass(tab, "Selector valve", "7.3")
  expect not is_in_view(tab, css("h1"), height)
  expect tab.has_text(role(:alert), "couldn't keep") and is_in_view(tab, role(:alert), height)

  tab.set_storage_full(false)
  set_mass(open_tab("/"), "Axle", "55")
  expect not is_in_view(tab, css("h1"), height)
  expect tab.has_text(role(:alert), "Another tab") and is_in_view(tab, role(:alert), height)
  expect not tab.bounding_box(role(:alert)).overlaps(tab.bounding_box("Gear up"))
}

test "the browser asks before a reload only if that would lose work" {
  (is_full, is_saved) = (each(false, true), each(false, true))
  tab = open_gear()
  tab.set_storage_full(is_full)
  select_row(tab, "Valve")
  tab.type("Mass of one, kg", "41")
  if is_saved { tab.click("Save") }
  tab.reload()
  expect tab.browser_messages().has("Leave site?") == (is_full or not is_saved)
}

test "a statement is printed with nothing else, even while the page has a warning" {
  tab = open_gear()
  tab.set_storage_full(true)
  for label in ["Changes", "Titanium", "Statement"] { tab.click(label) }
  tab.set_printing(true)
  expect tab.texts(css("main")) == tab.texts(css(".statement"))
}

test "random use doesn't break the page" {
  set_time_limit(120s)
  open_gear().run_random_steps(60)
}

test "a gear of 800 parts can be edited, issued and explained" {
  set_time_limit(120s)
  var gear = with_rows(Project.blank(), long_list(20, 40))
  for _ in 0..5 { examples.issue(edit gear) }

  tab = open_gear(gear: gear)
  expect predicted(tab) == "2,640.0 kg"
  set_mass(tab, "Part 0.1", "2.5")
  tab.click("Statement")
  expect tab.texts(css(".step th")) == ["Part 0.1 1.5 → 2.5 kg"]
  expect tab.has_text(css(".gist"), "risen by 2.20 kg")
}
