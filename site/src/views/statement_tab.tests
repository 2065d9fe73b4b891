import random
import test_tabs { BrowserTab, css, open_tab, role }

with test_tabs

fn open_issue_form(tab: BrowserTab) {
  tab.click("Changes")
  tab.click("Statement")
  tab.click("Issue this statement")
}

// Presses Issue with this date, and returns whether that issued a statement.
fn is_issued_on(tab: BrowserTab, date: Str) -> Bool {
  before = tab.count(css(".toolbar option"))
  tab.type("Date", date)
  tab.click("Issue")
  tab.count(css(".toolbar option")) > before
}

test "a date before the last issue's is issued at the second press" {
  tab = open_tab("/")
  open_issue_form(tab)
  expect not is_issued_on(tab, "2026-01-01")
  expect tab.has_text(role(:alert), "Issue 3 is dated Nov 27, 2026")
  tab.click("Issue")
  expect tab.texts(css(".stamp")) == ["Issue 4 Jan 1, 2026"]
}

test "the same day needs no warning" {
  tab = open_tab("/")
  open_issue_form(tab)
  expect is_issued_on(tab, "2026-11-27")
}

test "any date goes ahead unless it's before the last issue's, and hasn't just been warned of" {
  set_time_limit(120s)
  dates = ["2025-12-31", "2026-11-26", "2026-11-27", "2026-11-28", "9999-01-01"]
  (tab, other) = (open_tab("/"), open_tab("/"))
  var rng = random.new(1), last = "2026-11-27", warned: Text? = none
  open_issue_form(tab)
  for _ in 0..30 {
    date = dates[rng.below(dates.size)]

    // A warning about one issue doesn't stand for the next, which another tab may add.
    if rng.below(6) == 0 {
      open_issue_form(other)
      if not is_issued_on(other, date) { other.click("Issue") }
      (last, warned) = (date, none)
    } else if date < last and warned != date {
      expect not is_issued_on(tab, date) and tab.has_text(role(:alert), "is dated")
      warned = date
    } else {
      expect is_issued_on(tab, date)
      (last, warned) = (date, none)
      open_issue_form(tab)
    }
  }
}

test "a warning names the issue that's last now, and goes when the date is put right" {
  set_time_limit(120s)
  (tab, other) = (open_tab("/"), open_tab("/"))
  open_issue_form(tab)
  expect not is_issued_on(tab, "2026-01-01")
  open_issue_form(other)
  expect is_issued_on(other, "2026-12-24")
  expect not is_issued_on(tab, "2026-01-01")
  expect tab.has_text(role(:alert), "Issue 4 is dated Dec 24, 2026")
  tab.type("Date", "2027-01-01")
  expect tab.count(role(:alert)) == 0
}
