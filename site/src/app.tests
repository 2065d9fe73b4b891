import test_tabs { css, open_tab }

with test_tabs

test "a first visit shows the sample gear" {
  tab = open_tab("/")
  expect tab.texts(css("h1")) == ["Sample main gear"]
  expect tab.texts(css(".margin")) == ["20.6 kg over target"]
}

test "every tab fits a phone" {
  tab = open_tab("/")
  tab.resize(360, 740)
  for label in ["Assemblies", "Parts", "Changes", "Statement"] {
    tab.click(label)
    expect not tab.overflows_horizontally(css("html"))
  }
}
