// Short ways to write and read sheets in tests, and the sheets that several tests share.
import ./entries { Entry }
import ./parts { Item }
import ./project { Project }
import ./sample
import ./sheet

// This is typed apart from the code's, so that a change to the columns can't go unnoticed.
const header = "Level,Kind,Name,Part number,Quantity,Mass kg,Basis,X mm,Y mm,Z mm,Swings,Mirrored"

test "an export begins with the header that the tests' sheets have" {
  expect sheet.write([]) == "\u{feff}{header}\r\n"
}

// The text of a sheet with these rows.
pub fn sheet_of(rows: [Text]) -> Text { "{header}\n{rows.join("\n")}" }

// An export's rows, without its quotes, or the mark before a number that might be taken for a date.
pub fn rows_in(export: Str) -> List<Text> {
  export.replace(`"`, "").replace("'", "").lines()[1..].map(line => copy line)
}

// These items as an exported sheet gives them.
pub fn rows_for(items: [Item]) -> List<Entry> {
  if items.is_empty() { return [] }
  sheet.read(sheet.write(items)) catch _ { panic("an exported sheet can be read") }
}

// A sheet from CAD with these rows.
pub fn cad_sheet(rows: [Text]) -> List<Entry> {
  sheet.read(sheet_of(rows), intake: :updating) catch problem {
    panic("the test's sheet is wrong: {problem.message}")
  }
}

// The rows of the sample's export, with these words replaced.
pub fn exported(swaps: List<(Str, Str)> = []) -> List<Text> {
  var text = rows_in(sheet.write(sample.main_gear().design.items)).join("\n")
  for (was, now) in swaps {
    if not text.contains(was) { panic("the export has no “{was}”") }
    text = text.replace(was, now)
  }

  text.lines().map(line => copy line)
}

pub const side_stay: List<Text> = [
  "1,Assembly,SIDE STAY,,,90.5,Calculated,,,,,",
  "2,Part,Upper stay,32-12-010,1,35,Calculated,1.766E+04,2620,2830,,",
  "2,Part,Lower side stay,32-12-021,1,27.6000000000000014,Calculated,17680,3280,2200,,",
  "2,Part,Downlock springs,32-12-040,3,2.1,Calculated,17670,3050,2620,,",
  "2,Part,Cardan joints,32-12-050,2,5.2,Estimated,17670,2950,2520,,",
  "2,Part,Lock stay,32-12-070,1,8,Calculated,17670,3200,2700,Yes,",
]

pub fn controls_with_door() -> List<Text> {
  rows = exported()
  rows[rows.size - 5..] + ["2,Part,Door actuator,32-31-040,1,9.2,Estimated,17050,760,2450,No,No"]
}

pub fn heavier_brake(assembly: Str) -> List<Text> {
  exported(swaps: [("32-42-130,1,64.000", "32-42-130,1,70"), ("194.200,Weighed", assembly)])
    .filter(row => not row.contains("Inboard brake fan"))
}

pub fn titanium_links() -> List<Text> {
  exported(swaps: [
    ("Upper torque link,32-11-210,1,13.600", `"Upper torque link, titanium",32-11-211,1,9.3`),
    ("Lower torque link,32-11-220,1,13.100", `"Lower torque link, titanium",32-11-221,1,9`),
  ])
}

pub fn renamed_strut() -> List<Text> {
  exported(swaps: [
    ("Assembly,Shock strut", "Assembly,Shock strut assy"),
    ("Assembly,Damper", "Assembly,Damper unit"),
  ])
}

// Each part is estimated and mirrored, so one of 1.5 kg is 3.3 kg with its allowance.
pub fn long_list(assemblies: Int, parts_each: Int, kg: Str = "1.5") -> List<Text> {
  var rows = List<Text>()
  for assembly in 0..assemblies {
    rows.push("1,Assembly,Assembly {assembly},,,,,,,,,Yes")
    for part in 0..parts_each {
      position = "{part * 30},{2500 + part * 20},{assembly * 100}"
      rows.push("2,Part,Part {assembly}.{part},,1,{kg},Estimated,{position},Yes,No")
    }
  }

  rows
}

// The gear with a sheet of these rows imported.
pub fn with_rows(take gear: Project, rows: [Text]) -> Project {
  gear.merge(sheet.read(sheet_of(rows)))
  gear
}
