import random
import test_tabs { BrowserTab, css, open_tab, role }
import ./fixture { choose, downloaded, issue, kept, open_gear, predicted, set_mass, small_gear }
import ./rules/example_sheets { long_list, with_rows }
import ./rules/examples { xyz }
import ./rules/figures
import ./rules/parts { Assembly, Item, Kg, Maturity, Part }

with test_tabs

fn open_file(tab: BrowserTab, gear: Project) {
  choose(tab, :project, gear.to_text())
  tab.click("Switch")
}

fn has_warning(tab: BrowserTab) -> Bool { tab.count(css(".app > .alert")) > 0 }

// The first sentence of an issue, which has its mass.
fn lead_of(tab: BrowserTab, number: Int) -> Text {
  tab.type("Statement to show", "{number}")
  tab.texts(css(".lead")).join("")
}

test "a gear of 800 parts keeps its 60 issues through a reload" {
  set_time_limit(300s)
  var gear = Project.blank()
  for number in 1..=60 {
    gear = with_rows(gear, long_list(40, 20, kg: "1.{number.zero_pad(3)}"))
    examples.issue(edit gear)
  }

  gear = with_rows(gear, long_list(40, 20))
  tab = open_tab("/")
  open_file(tab, gear)
  expect predicted(tab) == "2,640.0 kg"
  set_mass(tab, "Part 0.1", "2.5")
  tab.reload()
  expect not has_warning(tab) and predicted(tab) == "2,642.2 kg"
  tab.click("Statement")
  expect tab.count(css(".toolbar option")) == 61
  expect lead_of(tab, 60).contains("is 1,865.6 kg")
  expect lead_of(tab, 1).contains("is 1,761.6 kg")
  expect Project.from_text(downloaded(tab, "Save to a file"))?.issues == gear.issues
}

test "a project that the earlier page kept opens with its issues, and keeps them after an edit" {
  set_time_limit(120s)
  gear = Project { ..sample.main_gear(), name: "Kept gear" }
  tab = open_gear(gear: gear)
  expect predicted(tab) == "2,300.6 kg"
  expect Project.from_text(downloaded(tab, "Save to a file")) == gear
  set_mass(tab, "Axle", "55")
  tab.reload()
  expect not has_warning(tab) and predicted(tab) == "2,302.7 kg"
  expect Project.from_text(downloaded(tab, "Save to a file"))?.issues == gear.issues
}

test "text that can't be read is set aside before it's saved over" {
  set_time_limit(120s)
  tab = open_tab("/")
  if each(true, false) {
    tab.store_file("project", "[1, 2")
  } else {
    tab.store(:local, "project", "[1, 2")
  }

  tab.reload()
  expect tab.has_text(role(:alert), "can't be read, so this is the sample")
  set_mass(tab, "Axle", "55")
  expect not has_warning(tab) and tab.stored_file("unread-project")?.text() == "[1, 2"
}

// Gives the gear 800 new parts, which have nothing in common with any earlier ones.
fn redesign(edit gear: Project, seed: u64) {
  var rng = random.new(seed)
  gear.design.items = []
  for _ in 0..40 {
    var items = List<Item>()
    for _ in 0..20 {
      items.push(:part(Part {
        id: gear.new_id(),
        name: "Träger “{rng.below(1_000_000_000_000)}”",
        number: "{rng.below(1_000_000_000_000)}",
        quantity: 1 + rng.below(9),
        mass: Kg.units(1 + rng.below(9999)),
        maturity: Maturity.all[rng.below(3)],
        at: xyz(rng.below(20_000), rng.below(4000), rng.below(4000)),
        swings: rng.below(2) == 0,
      }))
    }

    gear.design.items.push(:assembly(Assembly { id: gear.new_id(), name: "Assembly", items }))
  }
}

fn comes_back(tab: BrowserTab) -> Bool {
  shown = downloaded(tab, "Save to a file")
  tab.reload()
  not has_warning(tab) and downloaded(tab, "Save to a file") == shown
}

test "whatever is shown comes back after a reload, though its 60 issues share nothing" {
  set_time_limit(300s)
  var gear = Project.blank()
  for seed in 0..60 {
    redesign(edit gear, u64(seed))
    examples.issue(edit gear)
  }

  tab = open_tab("/")
  open_file(tab, gear)
  expect comes_back(tab)
  issue(tab)
  expect comes_back(tab)
  issue(tab)
  tab.click("Undo")
  expect comes_back(tab)
  expect Project.from_text(downloaded(tab, "Save to a file"))?.issues.size == 61
}

const keep_label = "Keep this tab's project"
const take_label = "Take the other tab's"

fn offers_choice(tab: BrowserTab) -> Bool { tab.count(css(".app > .alert button")) == 2 }

// The first tab's save fails, the second's works, and then the first edits again.
fn tabs_at_odds() -> (BrowserTab, BrowserTab) {
  (first, second) = (open_tab("/"), open_tab("/"))
  first.set_storage_full(true)
  set_mass(first, "Axle", "55")
  expect predicted(first) == "2,302.7 kg"
  first.set_storage_full(false)
  set_mass(second, "Door actuator", "14.2")
  set_mass(first, "Selector valve", "7.3")
  (first, second)
}

test "a tab that once couldn't save asks before it goes over another tab's work" {
  set_time_limit(120s)
  (first, second) = tabs_at_odds()
  expect predicted(first) == "2,303.7 kg" and predicted(second) == "2,311.6 kg"
  expect first.has_text(role(:alert), "Another tab has saved since") and offers_choice(first)
  second.reload()
  expect predicted(second) == "2,311.6 kg" and not has_warning(second)

  (choice, mass) = each((keep_label, "2,303.7 kg"), (take_label, "2,311.6 kg"))
  first.click(choice)
  expect first.is_disabled("Undo") == (choice == take_label)
  for tab in [first, second] {
    expect predicted(tab) == mass and not has_warning(tab)
    tab.reload()
    expect predicted(tab) == mass and tab.browser_messages().is_empty()
  }
}

test "until it has chosen, a tab stores nothing, can save to a file, and asks before it's left" {
  set_time_limit(120s)
  (first, _) = tabs_at_odds()
  before = kept(first)
  expect offers_choice(first)
  first.click("Undo")
  issue(first)
  saved = Project.from_text(downloaded(first, "Save to a file")) else panic("it opens")
  expect saved.issues.size == 4 and predicted(first) == "2,302.7 kg"
  expect kept(first) == before and offers_choice(first)
  first.reload()
  expect first.browser_messages() == ["Leave site?"]
}

test "the choice is never printed, and fits a phone" {
  set_time_limit(120s)
  (first, _) = tabs_at_odds()
  first.resize(360, 740)
  for label in ["Assemblies", "Parts", "Changes", "Statement"] {
    first.click(label)
    expect first.is_visible(keep_label) and not first.overflows_horizontally(css("html"))
    first.set_printing(true)
    expect not first.has_text(css("main"), "Another tab") and not first.is_visible(keep_label)
    first.set_printing(false)
  }
}

// What one tab should show. `valve` is that part's mass in kg, and `seen` counts the saves up to
// the last one that the tab showed or made.
data Expected { valve: Int = 40, seen: Int = 0, is_unsaved: Bool = false }

// A plain model of several tabs, and of what the browser keeps for them.
data Browser { tabs: List<Expected>, valve: Int = 40, saves: Int = 0, is_full: Bool = false }

fn Browser.is_behind(self, at: Int) -> Bool { @tabs[at].seen != @saves }

fn Browser.load(edit self, at: Int) { @tabs[at] = Expected { valve: @valve, seen: @saves } }

fn Browser.save(edit self, at: Int) {
  @tabs[at].is_unsaved = true
  if @is_full or @is_behind(at) { return }
  (@valve, @saves) = (@tabs[at].valve, @saves + 1)
  for other in 0..@tabs.size {
    if other == at or not @tabs[other].is_unsaved { @load(other) }
  }
}

// The small gear is 434 kg without its valve, which has an allowance of 0.5%.
fn shows(tab: BrowserTab, valve: Int) -> Bool {
  predicted(tab) == "{figures.kg(434_000 + valve * 1005, places: 1)} kg"
}

test "whatever three tabs do, none saves over work that it hasn't shown unless it's told to" {
  set_time_limit(300s)
  var rng = random.new(each<u64>(1, 2))
  tabs = [open_gear(), open_tab("/"), open_tab("/")]
  var model = Browser { tabs: List.filled(3, Expected {}) }
  for turn in 1..=30 {
    (at, step) = (rng.below(3), rng.below(6))
    model.is_full = rng.below(3) == 0
    tabs[at].set_storage_full(model.is_full)
    match step {
      0 if model.is_behind(at) => {
        tabs[at].click(take_label)
        model.load(at)
      }
      1 | 2 if model.is_behind(at) => {
        tabs[at].click(keep_label)
        model.tabs[at].seen = model.saves
        model.save(at)
      }
      3 => {
        tabs[at].reload()
        model.load(at)
      }
      else => {
        set_mass(tabs[at], "Valve", "{40 + turn}")
        model.tabs[at].valve = 40 + turn
        model.save(at)
      }
    }

    for other, tab in tabs {
      expect shows(tab, model.tabs[other].valve)
      expect offers_choice(tab) == model.is_behind(other)
      expect has_warning(tab) == model.tabs[other].is_unsaved
    }
  }
}

test "of two tabs that both have work to save, one is kept and the other asks" {
  set_time_limit(120s)
  (first, second) = (open_gear(), open_tab("/"))
  first.set_storage_full(true)
  set_mass(first, "Valve", "41")
  set_mass(second, "Valve", "42")
  first.set_storage_full(false)

  // Both hear of this, and try again.
  first.store_file("project.other", "")
  expect offers_choice(first) != offers_choice(second)
  expect shows(first, 41) and shows(second, 42)
  expect shows(open_tab("/"), if offers_choice(first) { 42 } else { 41 })
}

fn save_in_earlier_page(tab: BrowserTab, name: Str, is_heard: Bool) {
  tab.store(:local, "project", Project { ..small_gear(), name }.to_text(), is_heard: is_heard)
}

test "nor is the work of a tab that still has the earlier page saved over" {
  set_time_limit(120s)
  tab = open_gear()
  if each(true, false) { set_mass(tab, "Valve", "41") }
  save_in_earlier_page(tab, "Theirs", false)
  set_mass(tab, "Valve", "42")
  expect shows(tab, 42) and offers_choice(tab)

  (choice, name, valve) = each((keep_label, "Test gear", 42), (take_label, "Theirs", 40))
  tab.click(choice)
  tab.reload()
  expect tab.texts(css("h1")) == [name] and shows(tab, valve) and not has_warning(tab)
}

test "once the project has moved, a save by the earlier page is offered and not just taken" {
  set_time_limit(120s)
  tab = open_gear()
  set_mass(tab, "Valve", "41")
  is_heard = each(true, false)
  save_in_earlier_page(tab, "Theirs", is_heard)
  if not is_heard { tab.reload() }
  expect shows(tab, 41) and offers_choice(tab)
}

test "a tab's own work isn't given up for a project that can't be read" {
  set_time_limit(120s)
  tab = open_gear()
  tab.set_storage_full(true)
  set_mass(tab, "Valve", "41")
  tab.set_storage_full(false)
  tab.store_file("project", "[1, 2")
  tab.click(take_label)
  expect tab.has_text(css(".toasts"), "can't be read") and shows(tab, 41) and offers_choice(tab)
}
