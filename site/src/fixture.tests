// A small gear for the page tests, whose figures can be worked out by hand.
//
//   Leg (mirrored)    sides × pieces × kg   allowance      x      y      z
//     Strut           2 × 1 × 100 = 200     10% = 20     1000   3000   1000   swings
//     Wheel set
//       Wheel         2 × 2 ×  25 = 100      4% =  4     1200   3000      0   swings
//       Brake         2 × 1 ×  50 = 100     10% = 10     1200   3000      0   swings
//   Valve             1 × 1 ×  40 =  40    0.5% =  0.2    500    200   2000
//
// That's 440 kg and 34.2 kg of allowance, against a target of 470 kg. The hinge is at
// (1000, 3000, 2000), and the leg swings 90° inboard.
import test_tabs { BrowserTab, css, open_blank_tab }
import ./rules/changes { Addition, Change }
import ./rules/example_sheets { sheet_of }
import ./rules/examples { design_of, xyz }
import ./rules/growth
import ./rules/parts { Assembly, Part }
import ./rules/project { Project }

const strut = Part { id: 2, name: "Strut", mass: 100, at: xyz(1000, 3000, 1000), swings: true }
const brake = Part { id: 5, name: "Brake", mass: 50, at: xyz(1200, 3000, 0), swings: true }

const wheel = Part {
  ..brake,
  id: 4,
  name: "Wheel",
  number: "W-17",
  quantity: 2,
  mass: 25,
  maturity: :calculated,
}

const valve = Part { id: 6, name: "Valve", mass: 40, maturity: :weighed, at: xyz(500, 200, 2000) }

// Two rival changes to the strut, neither of them included. They'd save 44 kg and 22 kg.
fn proposals() -> List<Change> {
  titanium = Addition { assembly: 1, part: Part { ..strut, id: 8, name: "Ti strut", mass: 80 } }
  short = Addition { assembly: 1, part: Part { ..strut, id: 10, name: "Short strut", mass: 90 } }
  [
    Change { id: 7, title: "Titanium", replaces: [2], adds: [titanium] },
    Change { id: 9, title: "Shorter", replaces: [2], adds: [short] },
  ]
}

pub fn small_gear() -> Project {
  wheel_set = Assembly { id: 3, name: "Wheel set", items: [:part(wheel), :part(brake)] }
  leg = Assembly {
    id: 1,
    name: "Leg",
    is_mirrored: true,
    items: [:part(strut), :assembly(wheel_set)],
  }

  var design =
    design_of([:assembly(leg), :part(valve)], proposals: proposals(), rates: growth.usual_rates)
  design.target = 470
  Project { name: "Test gear", design, next_id: 11 }
}

// Starts from a project that an earlier version of the page kept.
pub fn open_gear(gear: Project = small_gear()) -> BrowserTab {
  tab = open_blank_tab()
  tab.visit("/")
  tab.store(:local, "project", gear.to_text())
  tab.reload()
  tab
}

// The text of the project that the page last saved in the browser.
pub fn kept(tab: BrowserTab) -> Text? { tab.stored_file("project")?.text() }

pub fn predicted(tab: BrowserTab) -> Text { tab.texts(css(".predicted")).join("") }

pub fn select_row(tab: BrowserTab, name: Str) { tab.click(css(".words", text: name)) }

pub fn rows(tab: BrowserTab) -> List<Text> { tab.texts(css(".cells.item")) }

// Types each text into the field with that label.
pub fn fill(tab: BrowserTab, entries: [(Str, Str)]) {
  for (label, text) in entries { tab.type(label, text) }
}

// Issues a statement, and stays on it.
pub fn issue(tab: BrowserTab, note: Str = "") {
  tab.click("Statement")
  tab.click("Issue this statement")
  fill(tab, [("Note", note), ("Date", "2027-01-08")])
  tab.click("Issue")
}

// The File menu's buttons that take a file.
pub table Picker | file: Str   | selector: Str {
  project        | "gear.json" | `input[accept=".json"]`
  sheet          | "parts.csv" | `input[accept^=".csv"]`
  cad            | "cad.csv"   | `input[accept^="text/csv"]`
}

pub fn choose(tab: BrowserTab, picker: Picker, contents: [u8]) {
  tab.click("File")
  tab.add_file(picker.file, "text/plain", contents)
  tab.type(css(picker.selector), picker.file)
}

pub fn import_rows(tab: BrowserTab, rows: List<Text>) { choose(tab, :sheet, sheet_of(rows)) }

// Opens the review of a sheet that has these rows.
pub fn update_from(tab: BrowserTab, rows: List<Text>) { choose(tab, :cad, sheet_of(rows)) }

pub fn downloaded(tab: BrowserTab, button: Str) -> Text {
  tab.click("File")
  tab.click(button)
  (tab.downloads().last() else panic("a file was downloaded")).text()
}

// Edits a part or an assembly through its form. The `toggled` boxes are clicked first.
pub fn revise(tab: BrowserTab, name: Str, entries: [(Str, Str)], toggled: [Str] = []) {
  tab.click("Assemblies")
  select_row(tab, name)
  for box in toggled { tab.click(box) }
  fill(tab, entries)
  tab.click("Save")
}

pub fn set_mass(tab: BrowserTab, name: Str, kg: Str) {
  revise(tab, name, [("Mass of one, kg", kg)])
}

// This is for an assembly that's mirrored. An empty reading clears the one that it has.
pub fn weigh(tab: BrowserTab, name: Str, reading: Str) {
  revise(tab, name, [("Scale reading for one side, kg", reading)])
}
