import test_tabs { BrowserTab, css }
import ../fixture { open_gear, predicted, small_gear }

with test_tabs

fn choose(tab: BrowserTab, name: Str, text: Str) {
  tab.click("File")
  tab.add_file(name, "text/plain", text.bytes)
  tab.type(
    css(if name.ends_with(".json") { `input[accept=".json"]` } else { `input[accept^=".csv"]` }),
    name,
  )
}

fn downloaded(tab: BrowserTab, button: Str) -> Text {
  tab.click("File")
  tab.click(button)
  (tab.downloads().last() else panic("a file was downloaded")).text()
}

test "a project that's saved to a file comes back after a fresh start" {
  tab = open_gear()
  saved = downloaded(tab, "Save to a file")
  tab.click("File")
  tab.click("Start a new gear")
  tab.click("Switch")
  expect predicted(tab) == "0.0 kg"
  choose(tab, "gear.json", saved)
  tab.click("Switch")
  expect tab.stored(:local, "project") == small_gear().to_text()
}

test "a spreadsheet goes out, is edited and comes back, with its changes still attached" {
  tab = open_gear()
  edited = downloaded(tab, "Export a spreadsheet").replace("100.000", "110")
    + "1,Part,Lamp,,2,1,Estimated,0,0,0,No,No"
  choose(tab, "parts.csv", edited)
  expect tab.has_text(
    css(".toast"),
    "Imported, with 1 new part. The predicted mass moved by +24.20 kg.",
  )
  tab.click("Changes")
  expect tab.texts(css(".worth")) == ["−66.0 kg", "−44.0 kg"]
}

test "a file that's wrong changes nothing" {
  tab = open_gear()
  choose(
    tab,
    "parts.csv",
    downloaded(tab, "Export a spreadsheet") + "1,Part,Lamp,,2,,Estimated,0,0,0,No,No",
  )
  expect tab.has_text(css(".toasts"), "Nothing was imported: a part needs a mass, on line 8.")
  choose(tab, "gear.json", "[]")
  expect tab.has_text(css(".toasts"), "That isn't a project that this page saved")
  expect tab.is_disabled("Undo")
}

test "a row that could be either of two parts changes nothing" {
  tab = open_gear()
  sheet = downloaded(tab, "Export a spreadsheet")
  pins = [1, 2, 3].map(kg => "1,Part,Pin,,1,{kg},Estimated,0,0,0,No,No\n")
  choose(tab, "both.csv", sheet + pins[0] + pins[1])
  choose(tab, "one.csv", sheet + pins[2])
  expect tab.has_text(
    css(".toasts"),
    "Nothing was imported. Several items in one assembly are called “Pin”.",
  )
  expect predicted(tab) == "477.5 kg"
}
