import random
import test_tabs { BrowserTab, css, open_tab, role }
import time
import ./fixture { choose, downloaded, issue, long_sheet, open_gear, predicted, set_mass }
import ./rules/examples { xyz }
import ./rules/parts { Assembly, Item, Kg, Maturity, Part }
import ./rules/sheet

with test_tabs

fn issue_now(edit gear: Project) {
  gear.issue(time.Date.read("2027-01-08") else panic("that's a date"), "")
}

fn open_file(tab: BrowserTab, gear: Project) {
  choose(tab, "gear.json", gear.to_text())
  tab.click("Switch")
}

fn has_warning(tab: BrowserTab) -> Bool { tab.count(css(".app > .alert")) > 0 }

// The first sentence of an issue, which has its mass.
fn lead_of(tab: BrowserTab, number: Int) -> Text {
  tab.type("Statement to show", "{number}")
  tab.texts(css(".lead")).join("")
}

test "a gear of 800 parts keeps its 60 issues through a reload" {
  set_time_limit(300s)
  var gear = Project.blank()
  for number in 1..=60 {
    gear.merge(sheet.read(long_sheet(40, 20, kg: "1.{number.zero_pad(3)}")))
    issue_now(edit gear)
  }

  gear.merge(sheet.read(long_sheet(40, 20)))
  tab = open_tab("/")
  open_file(tab, gear)
  expect predicted(tab) == "2,640.0 kg"
  set_mass(tab, "Part 0.1", "2.5")
  tab.reload()
  expect not has_warning(tab) and predicted(tab) == "2,642.2 kg"
  tab.click("Statement")
  expect tab.count(css(".toolbar option")) == 61
  expect lead_of(tab, 60).contains("is 1,865.6 kg")
  expect lead_of(tab, 1).contains("is 1,761.6 kg")
  expect Project.from_text(downloaded(tab, "Save to a file"))?.issues == gear.issues
}

test "a project that the earlier page kept opens with its issues, and keeps them after an edit" {
  gear = Project { ..sample.main_gear(), name: "Kept gear" }
  tab = open_gear(gear: gear)
  expect predicted(tab) == "2,300.6 kg"
  expect Project.from_text(downloaded(tab, "Save to a file")) == gear
  set_mass(tab, "Axle", "55")
  tab.reload()
  expect not has_warning(tab) and predicted(tab) == "2,302.7 kg"
  expect Project.from_text(downloaded(tab, "Save to a file"))?.issues == gear.issues
}

test "text that can't be read is set aside before it's saved over" {
  tab = open_tab("/")
  if each(true, false) {
    tab.store_file("project", "[1, 2")
  } else {
    tab.store(:local, "project", "[1, 2")
  }

  tab.reload()
  expect tab.has_text(role(:alert), "can't be read, so this is the sample")
  set_mass(tab, "Axle", "55")
  expect not has_warning(tab) and tab.stored_file("project.unread")?.text() == "[1, 2"
}

// Gives the gear 800 new parts, which have nothing in common with any earlier ones.
fn redesign(edit gear: Project, seed: u64) {
  var rng = random.new(seed)
  gear.design.items = []
  for _ in 0..40 {
    var items = List<Item>()
    for _ in 0..20 {
      items.push(:part(Part {
        id: gear.new_id(),
        name: "Träger “{rng.below(1_000_000_000_000)}”",
        number: "{rng.below(1_000_000_000_000)}",
        quantity: 1 + rng.below(9),
        mass: Kg.units(1 + rng.below(9999)),
        maturity: Maturity.all[rng.below(3)],
        at: xyz(rng.below(20_000), rng.below(4000), rng.below(4000)),
        swings: rng.below(2) == 0,
      }))
    }

    gear.design.items.push(:assembly(Assembly { id: gear.new_id(), name: "Assembly", items }))
  }
}

fn comes_back(tab: BrowserTab) -> Bool {
  shown = downloaded(tab, "Save to a file")
  tab.reload()
  not has_warning(tab) and downloaded(tab, "Save to a file") == shown
}

test "whatever is shown comes back after a reload, though its 60 issues share nothing" {
  set_time_limit(300s)
  var gear = Project.blank()
  for seed in 0..60 {
    redesign(edit gear, u64(seed))
    issue_now(edit gear)
  }

  tab = open_tab("/")
  open_file(tab, gear)
  expect comes_back(tab)
  issue(tab)
  expect comes_back(tab)
  issue(tab)
  tab.click("Undo")
  expect comes_back(tab)
  expect Project.from_text(downloaded(tab, "Save to a file"))?.issues.size == 61
}
