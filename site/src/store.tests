import test_tabs { BrowserTab, css, open_tab, role }
import time
import ./fixture { choose, downloaded, long_sheet, open_gear, predicted, set_mass }
import ./rules/sheet

with test_tabs

fn issue_now(edit gear: Project) {
  gear.issue(time.Date.read("2027-01-08") else panic("that's a date"), "")
}

fn open_file(tab: BrowserTab, gear: Project) {
  choose(tab, "gear.json", gear.to_text())
  tab.click("Switch")
}

fn has_warning(tab: BrowserTab) -> Bool { tab.count(css(".app > .alert")) > 0 }

// The first sentence of an issue, which has its mass.
fn lead_of(tab: BrowserTab, number: Int) -> Text {
  tab.type("Statement to show", "{number}")
  tab.texts(css(".lead")).join("")
}

test "a gear of 800 parts keeps its 60 issues through a reload" {
  set_time_limit(300s)
  var gear = Project.blank()
  for number in 1..=60 {
    gear.merge(sheet.read(long_sheet(40, 20, kg: "1.{number.zero_pad(3)}")))
    issue_now(edit gear)
  }

  gear.merge(sheet.read(long_sheet(40, 20)))
  tab = open_tab("/")
  open_file(tab, gear)
  expect predicted(tab) == "2,640.0 kg"
  set_mass(tab, "Part 0.1", "2.5")
  tab.reload()
  expect not has_warning(tab) and predicted(tab) == "2,642.2 kg"
  tab.click("Statement")
  expect tab.count(css(".toolbar option")) == 61
  expect lead_of(tab, 60).contains("is 1,865.6 kg")
  expect lead_of(tab, 1).contains("is 1,761.6 kg")
  expect Project.from_text(downloaded(tab, "Save to a file"))?.issues == gear.issues
}

test "a project that the earlier page kept opens with its issues, and keeps them after an edit" {
  gear = Project { ..sample.main_gear(), name: "Kept gear" }
  tab = open_gear(gear: gear)
  expect predicted(tab) == "2,300.6 kg"
  expect Project.from_text(downloaded(tab, "Save to a file")) == gear
  set_mass(tab, "Axle", "55")
  tab.reload()
  expect not has_warning(tab) and predicted(tab) == "2,302.7 kg"
  expect Project.from_text(downloaded(tab, "Save to a file"))?.issues == gear.issues
}
