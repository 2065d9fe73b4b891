import test_tabs { BrowserTab, css, open_tab, role }

with test_tabs

fn open_issue_form(tab: BrowserTab) {
  tab.click("Statement")
  tab.click("Issue this statement")
}

// Presses Issue with this date, and returns whether that issued a statement.
fn is_issued_on(tab: BrowserTab, date: Str) -> Bool {
  before = tab.count(css(".toolbar option"))
  tab.type("Date", date)
  tab.click("Issue")
  tab.count(css(".toolbar option")) > before
}

test "a date before the last issue's is issued at the second press" {
  tab = open_tab("/")
  open_issue_form(tab)
  expect not is_issued_on(tab, "2026-01-01")
  expect tab.has_text(role(:alert), "Issue 3 is dated Nov 27, 2026")
  tab.click("Issue")
  expect tab.texts(css(".stamp")) == ["Issue 4 Jan 1, 2026"]
}

test "the same day needs no warning" {
  tab = open_tab("/")
  open_issue_form(tab)
  expect is_issued_on(tab, "2026-11-27")
}
