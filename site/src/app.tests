import test_tabs { css, open_tab, role }
import ./fixture { open_gear, predicted }

with test_tabs

test "a first visit shows the sample gear" {
  tab = open_tab("/")
  expect tab.texts(css("h1")) == ["Sample main gear"]
  expect tab.texts(css(".margin")) == ["20.6 kg over target"]
}

test "every tab fits a phone" {
  tab = open_tab("/")
  tab.resize(360, 740)
  for label in ["Assemblies", "Parts", "Changes", "Statement"] {
    tab.click(label)
    expect not tab.overflows_horizontally(css("html"))
  }
}

test "a damaged project is reported, and isn't passed off as the sample" {
  tab = open_gear()
  tab.store(:local, "project", "[1, 2")
  tab.reload()
  expect tab.has_text(role(:alert), "can't be read, so this is the sample")
}

test "work that the browser can't keep stays on the screen, with a warning" {
  tab = open_gear()
  tab.set_storage_full(true)
  tab.click("Changes")
  tab.click("Titanium")
  expect tab.has_text(role(:alert), "couldn't keep your latest work")
  expect predicted(tab) == "430.2 kg"
}

test "random use doesn't break the page" {
  set_time_limit(120s)
  open_gear().run_random_steps(120)
}
