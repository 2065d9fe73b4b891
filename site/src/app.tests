import test_tabs { css, open_tab }

with test_tabs

test "a first visit shows the sample gear" {
  tab = open_tab("/")
  expect tab.texts(css("h1")) == ["Single-aisle main gear"]
  expect tab.texts(css(".margin")) == ["20.6 kg over target"]
}
