import random
import test_tabs { BrowserTab, css, open_tab, role }
import time
import ./fixture { choose, downloaded, issue, kept, long_sheet, open_gear, predicted, set_mass }
import ./rules/examples { xyz }
import ./rules/parts { Assembly, Item, Kg, Maturity, Part }
import ./rules/sheet

with test_tabs

fn issue_now(edit gear: Project) {
  gear.issue(time.Date.read("2027-01-08") else panic("that's a date"), "")
}

fn open_file(tab: BrowserTab, gear: Project) {
  choose(tab, "gear.json", gear.to_text())
  tab.click("Switch")
}

fn has_warning(tab: BrowserTab) -> Bool { tab.count(css(".app > .alert")) > 0 }

// The first sentence of an issue, which has its mass.
fn lead_of(tab: BrowserTab, number: Int) -> Text {
  tab.type("Statement to show", "{number}")
  tab.texts(css(".lead")).join("")
}

test "a gear of 800 parts keeps its 60 issues through a reload" {
  set_time_limit(300s)
  var gear = Project.blank()
  for number in 1..=60 {
    gear.merge(sheet.read(long_sheet(40, 20, kg: "1.{number.zero_pad(3)}")))
    issue_now(edit gear)
  }

  gear.merge(sheet.read(long_sheet(40, 20)))
  tab = open_tab("/")
  open_file(tab, gear)
  expect predicted(tab) == "2,640.0 kg"
  set_mass(tab, "Part 0.1", "2.5")
  tab.reload()
  expect not has_warning(tab) and predicted(tab) == "2,642.2 kg"
  tab.click("Statement")
  expect tab.count(css(".toolbar option")) == 61
  expect lead_of(tab, 60).contains("is 1,865.6 kg")
  expect lead_of(tab, 1).contains("is 1,761.6 kg")
  expect Project.from_text(downloaded(tab, "Save to a file"))?.issues == gear.issues
}

test "a project that the earlier page kept opens with its issues, and keeps them after an edit" {
  gear = Project { ..sample.main_gear(), name: "Kept gear" }
  tab = open_gear(gear: gear)
  expect predicted(tab) == "2,300.6 kg"
  expect Project.from_text(downloaded(tab, "Save to a file")) == gear
  set_mass(tab, "Axle", "55")
  tab.reload()
  expect not has_warning(tab) and predicted(tab) == "2,302.7 kg"
  expect Project.from_text(downloaded(tab, "Save to a file"))?.issues == gear.issues
}

test "text that can't be read is set aside before it's saved over" {
  tab = open_tab("/")
  if each(true, false) {
    tab.store_file("project", "[1, 2")
  } else {
    tab.store(:local, "project", "[1, 2")
  }

  tab.reload()
  expect tab.has_text(role(:alert), "can't be read, so this is the sample")
  set_mass(tab, "Axle", "55")
  expect not has_warning(tab) and tab.stored_file("project.unread")?.text() == "[1, 2"
}

// Gives the gear 800 new parts, which have nothing in common with any earlier ones.
fn redesign(edit gear: Project, seed: u64) {
  var rng = random.new(seed)
  gear.design.items = []
  for _ in 0..40 {
    var items = List<Item>()
    for _ in 0..20 {
      items.push(:part(Part {
        id: gear.new_id(),
        name: "Träger “{rng.below(1_000_000_000_000)}”",
        number: "{rng.below(1_000_000_000_000)}",
        quantity: 1 + rng.below(9),
        mass: Kg.units(1 + rng.below(9999)),
        maturity: Maturity.all[rng.below(3)],
        at: xyz(rng.below(20_000), rng.below(4000), rng.below(4000)),
        swings: rng.below(2) == 0,
      }))
    }

    gear.design.items.push(:assembly(Assembly { id: gear.new_id(), name: "Assembly", items }))
  }
}

fn comes_back(tab: BrowserTab) -> Bool {
  shown = downloaded(tab, "Save to a file")
  tab.reload()
  not has_warning(tab) and downloaded(tab, "Save to a file") == shown
}

test "whatever is shown comes back after a reload, though its 60 issues share nothing" {
  set_time_limit(300s)
  var gear = Project.blank()
  for seed in 0..60 {
    redesign(edit gear, u64(seed))
    issue_now(edit gear)
  }

  tab = open_tab("/")
  open_file(tab, gear)
  expect comes_back(tab)
  issue(tab)
  expect comes_back(tab)
  issue(tab)
  tab.click("Undo")
  expect comes_back(tab)
  expect Project.from_text(downloaded(tab, "Save to a file"))?.issues.size == 61
}

const keep_own = "Keep this tab's project"
const take_other = "Take the other tab's"

fn offers_choice(tab: BrowserTab) -> Bool { tab.count(css(".app > .alert button")) == 2 }

// The first tab's save fails, the second's works, and then the first edits again.
fn tabs_at_odds() -> (BrowserTab, BrowserTab) {
  (first, second) = (open_tab("/"), open_tab("/"))
  first.set_storage_full(true)
  set_mass(first, "Axle", "55")
  expect predicted(first) == "2,302.7 kg"
  first.set_storage_full(false)
  set_mass(second, "Door actuator", "14.2")
  set_mass(first, "Selector valve", "7.3")
  (first, second)
}

test "a tab that once couldn't save asks before it goes over another tab's work" {
  set_time_limit(120s)
  (first, second) = tabs_at_odds()
  expect predicted(first) == "2,303.7 kg" and predicted(second) == "2,311.6 kg"
  expect first.has_text(role(:alert), "Another tab has saved since") and offers_choice(first)
  second.reload()
  expect predicted(second) == "2,311.6 kg" and not has_warning(second)

  (choice, mass) = each((keep_own, "2,303.7 kg"), (take_other, "2,311.6 kg"))
  first.click(choice)
  expect first.is_disabled("Undo") == (choice == take_other)
  for tab in [first, second] {
    expect predicted(tab) == mass and not has_warning(tab)
    tab.reload()
    expect predicted(tab) == mass and tab.browser_messages().is_empty()
  }
}

test "until it has chosen, a tab stores nothing, can save to a file, and asks before it's left" {
  set_time_limit(120s)
  (first, _) = tabs_at_odds()
  before = kept(first)
  expect offers_choice(first)
  first.click("Undo")
  issue(first)
  saved = Project.from_text(downloaded(first, "Save to a file")) else panic("it opens")
  expect saved.issues.size == 4 and predicted(first) == "2,302.7 kg"
  expect kept(first) == before and offers_choice(first)
  first.reload()
  expect first.browser_messages() == ["Leave site?"]
}

test "the choice is never printed, and fits a phone" {
  set_time_limit(120s)
  (first, _) = tabs_at_odds()
  first.resize(360, 740)
  for label in ["Assemblies", "Parts", "Changes", "Statement"] {
    first.click(label)
    expect first.is_visible(keep_own) and not first.overflows_horizontally(css("html"))
    first.set_printing(true)
    expect not first.has_text(css("main"), "Another tab") and not first.is_visible(keep_own)
    first.set_printing(false)
  }
}
