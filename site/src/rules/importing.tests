// What a sheet does to a project, from its text on.
import ./differences
import ./drawn { Edits }
import ./example_sheets { rows_in, sheet_of, with_rows }
import ./examples { group, part, project_of }
import ./figures
import ./movement { Version }
import ./outline
import ./parts { Assembly, Item, Mass, Part }
import ./project { Project }
import ./refusals { Refusal }
import ./sheet

type Cells = List<List<Text>>

// The exported rows. No cell in these tests has a comma or a quote.
fn cells_of(gear: Project) -> Cells {
  rows_in(sheet.write(gear.design.items)).map(row => row.split(',').list().map(cell => copy cell))
}

fn import_cells(edit gear: Project, cells: Cells) {
  gear.merge(sheet.read(sheet_of(cells.map(row => row.join(",")))))
}

// An assembly with a part in it, inside another assembly.
data Values { part: Part, has_number: Bool, reading: Mass?, is_mirrored: Bool }

fn gear_with(values: Values, number: Str) -> Project {
  pin = Part {
    ..values.part,
    id: 3,
    name: "Pin",
    number: if values.has_number { number } else { "" },
  }

  (reading, is_mirrored) = (values.reading, values.is_mirrored)
  axle = Assembly { id: 2, name: "Axle", reading, is_mirrored, items: [:part(pin)] }

  // The outer one is mirrored, so no mark inside it can alter which sides the reading is for.
  project_of([group(1, [:assembly(axle)], is_mirrored: true)])
}

// The cells that a row may leave blank.
table Optional      | row: Int | column: Int {
  assembly_mass     | 1        | 5
  assembly_basis    | 1        | 6
  assembly_mirrored | 1        | 11
  number            | 2        | 3
  quantity          | 2        | 4
  swings            | 2        | 10
  mirrored          | 2        | 11
}

test "each filled cell sets its value, and each blank one leaves it" (
  listed: Values,
  sent: Values,
  blanks: List<Optional>,
) {
  var gear = gear_with(listed, "A1"), cells = cells_of(gear_with(sent, "B2"))
  for blank in blanks { cells[blank.row][blank.column] = "" }

  var wanted = cells_of(gear)
  for row, filled in cells {
    for column, cell in filled {
      if not cell.is_empty() { wanted[row][column] = cell }
    }
  }

  // A mass with no basis may be a subtotal, and a basis with no mass is no reading.
  if wanted[1][5].is_empty() != wanted[1][6].is_empty() {
    expect import_cells(edit gear, cells) fails _
    expect gear == gear_with(listed, "A1")
    return
  }

  import_cells(edit gear, cells)
  expect cells_of(gear) == wanted
}

fn reading_after(reading: Mass?, row: Str) -> Mass? {
  listed = project_of([group(1, [], reading: reading)])
  gear = with_rows(listed, ["1,Assembly,Assembly 1,,,{row},,,,,"])
  :assembly(assembly) = gear.design.items[0] else panic("it's still an assembly")
  assembly.reading
}

test "a mass or a basis alone is only taken for an assembly that has a reading" {
  expect reading_after(7, "200,") == 200
  expect reading_after(7, ",Weighed") == 7 and reading_after(7, ",Estimated") == 7
  expect reading_after(none, each("200,", ",Weighed")) fails Refusal.half_a_reading(2)
}

test "a new assembly's subtotal isn't taken for a reading" {
  expect with_rows(project_of([]), ["1,Assembly,Leg,,,200,,,,,,"]) fails Refusal.half_a_reading(2)
}

fn imported_again(take gear: Project) -> Project {
  gear.merge(sheet.read(sheet.write(gear.design.items)))
  gear
}

test "importing the sheet that was just exported changes nothing, after any edits" (edits: Edits) {
  gear = drawn.gear_after(edits)
  expect gear.design.items.is_empty() or imported_again(gear) == gear
}

test "an empty list's sheet is refused" {
  expect imported_again(project_of([])) fails sheet.Problem { message: "it has no rows" }
}

// A saved file can have any text here, though a form would trim it.
table Piece  | text: Str {
  letter     | "a"
  digit      | "0"
  space      | " "
  tab        | "\t"
  newline    | "\n"
  hard_space | "\u{a0}"
  equals     | "="
  minus      | "-"
  comma      | ","
  semicolon  | ";"
  quote      | `"`
  apostrophe | "'"
}

type Spelling = List<Piece> where it.size <= 3
data Label { before: Spelling, after: Spelling, number: Spelling, is_assembly: Bool }

fn spelled(pieces: [Piece]) -> Text { pieces.map(piece => piece.text).join("") }

test "importing the sheet that was just exported changes nothing, however things are spelled" (
  first: Label,
  others: List<Label>,
) {
  var items = List<Item>()
  for at, label in [first] + others {
    (id, name) = (at + 1, "{spelled(label.before)}Pin{spelled(label.after)}")
    items.push(
      if label.is_assembly {
        :assembly(Assembly { id, name })
      } else {
        :part(Part { ..part(id, 1), name, number: spelled(label.number) })
      }
    )
  }

  gear = Project { ..project_of(items), next_id: items.size + 1 }
  expect imported_again(gear) == gear
  exported = sheet.read(sheet.write(items), intake: :updating)
  expect differences.find(outline.Outline(items, exported, true), []).is_empty()
}

fn predicted(gear: Project) -> Text {
  figures.kg(Version(gear.design).whole().predicted, places: 1)
}

fn two_pins(number: Str) -> Project {
  with_rows(Project.blank(), [
    "1,Part,Pin,{number},10,0.5,Estimated,1000,0,0,Yes,No",
    "1,Part,Pin,,1,20,Estimated,2000,0,0,Yes,No",
  ])
}

test "unchanged pins with blank cells stay as they are, in either order" {
  gear = two_pins(each("P-1", ""))
  (light, heavy) = ("1,Part,Pin,,,0.5,Estimated,1000,0,0,,", "1,Part,Pin,,,20,Estimated,2000,0,0,,")
  expect predicted(gear) == "27.5"
  expect with_rows(gear, [light, heavy]) == gear and with_rows(gear, [heavy, light]) == gear
}

test "a changed row that could be either pin is refused, unless it has a number" {
  gear = two_pins("P-1")
  expect with_rows(gear, ["1,Part,Pin,,,0.6,Estimated,1000,0,0,,"]) fails Refusal.ambiguous("Pin")
  expect predicted(with_rows(gear, ["1,Part,Pin,P-1,,0.6,Estimated,1000,0,0,,"])) == "28.6"
}

test "of two like harnesses, the one in the changed row's place is revised" {
  [light, heavy] = [10, 20].map(kg => "1,Part,Harness,,1,{kg},Estimated,1000,0,0,Yes,No")
    else panic("there are two")
  var gear = with_rows(Project.blank(), [light, light])
  if edit gear.design.items[0] is :part(first) { first.own_allowance = 30 }
  expect predicted(with_rows(gear, [heavy, light])) == "37.0"
  expect predicted(with_rows(gear, [light, heavy])) == "35.0"
}
