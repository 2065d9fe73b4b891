// The parts list as a spreadsheet. Each row has a level, as in an indented bill of materials.
import csv
import ./entries { AssemblyEntry, Entry, PartEntry }
import ./intakes { Intake }
import ./numerals { Numeral }
import ./parts {
  Assembly, Item, Kg, Mass, Maturity, Millimeters, Part, Position, Quantity, max_levels,
}
import ./refusals

const header = "Level,Kind,Name,Part number,Quantity,Mass kg,Basis,X mm,Y mm,Z mm,Swings,Mirrored"

// Text is trimmed, since a cell that began with a tab would be marked, and read back with its mark.
pub fn write(items: [Item]) -> Text {
  var writer = csv.Writer.for_people(',', [:general, :general, :words, :words])
  write_level(edit writer, items, 1)

  // Without the first character, Excel misreads any letter that isn't ASCII.
  "\u{feff}{header}\r\n{writer.take_text()}"
}

fn write_level(edit writer: csv.Writer, items: [Item], level: Int) {
  for item in items {
    writer.write_cell("{level}")
    match item {
      :part(part) => write_part(edit writer, part)
      :assembly(assembly) => write_assembly(edit writer, assembly)
    }

    writer.write_cell(yes_or_no(item.is_mirrored()))
    writer.end_row()
    if item is :assembly(assembly) { write_level(edit writer, assembly.items, level + 1) }
  }
}

fn write_part(edit writer: csv.Writer, part: Part) {
  names: List<Text> = ["Part", part.name.trim(), part.number.trim()]
  masses: List<Text> = ["{part.quantity}", "{part.mass}", part.maturity.label]
  places: List<Text> = ["{part.at.x}", "{part.at.y}", "{part.at.z}", yes_or_no(part.swings)]
  for cell in names + masses + places { writer.write_cell(cell) }
}

fn write_assembly(edit writer: csv.Writer, assembly: Assembly) {
  (mass, basis) = if assembly.reading is some(kg) { ("{kg}", "Weighed") } else { ("", "") }
  cells: List<Text> = ["Assembly", assembly.name.trim(), "", "", mass, basis, "", "", "", ""]
  for cell in cells { writer.write_cell(cell) }
}

pub fn yes_or_no(is_so: Bool) -> Text {
  if is_so { "Yes" } else { "No" }
}

// What's wrong with a sheet, for the person who made it.
pub data Problem { message: Text }

data Cells {
  level: Text,
  kind: Text,
  name: Text,
  number: Text,
  quantity: Text,
  mass: Text,
  basis: Text,
  x: Text,
  y: Text,
  z: Text,
  swings: Text,
  mirrored: Text,
}

Cells is csv.Csv {
  number as "part number"
  mass as "mass kg"
  x as "x mm"
  y as "y mm"
  z as "z mm"
}

// A row's cells, with the numbers among them read.
data SheetRow {
  cells: Cells,
  level: Int,
  quantity: Int?,
  mass: Numeral?,
  x: Numeral?,
  y: Numeral?,
  z: Numeral?,
}

pub fn read(text: Str, intake: Intake = :importing) -> List<Entry> fails Problem {
  rows = read_by_guess(text) catch e {
    refuse(if e is Problem(problem) { problem.message } else { "{e}" })
  }

  if rows.is_empty() { refuse("it has no rows") }

  var found = List<Entry>()
  for (line, row) in rows {
    add_at_level(edit found, row.entry(line, intake), row.level) catch e {
      refuse("{e.message}, on line {line}")
    }
  }

  found
}

// Names with semicolons and line breaks can mislead the guess, and an export has to read back.
fn read_by_guess(text: Str) -> List<(Int, SheetRow)> {
  separator = csv.guess_separator(text)
  read_rows(text, separator) catch e {
    if separator == ',' { fail e }
    read_rows(text, ',') catch _ { fail e }
  }
}

fn read_rows(text: Str, separator: csv.Separator) -> List<(Int, SheetRow)> {
  // A spreadsheet that puts semicolons between its cells writes its fractions with commas.
  mark: csv.DecimalMark = if separator == ';' { :comma } else { :point }
  options = csv.RecordOptions { trim_cells: true, unescape_formulas: true }

  var reader = csv.named_reader(text, separator)
  reader.rename_columns(name => name.trim().lower_ascii())
  var rows = List<(Int, SheetRow)>()
  while reader.next() {
    if reader.row.all(cell => cell.is_blank()) { continue }
    cells = reader.decode<Cells>(options)
    row = SheetRow(cells, mark) catch e { refuse("{e.message}, on line {reader.line}") }
    rows.push((reader.line, row))
  }

  rows
}

fn SheetRow.new(cells: Cells, mark: csv.DecimalMark) -> SheetRow fails Problem {
  SheetRow {
    cells,
    level: read_whole("level", cells.level, mark)
      else refuse("level: is empty, but must be a whole number"),
    quantity: read_whole("quantity", cells.quantity, mark),
    mass: read_number("mass kg", cells.mass, mark),
    x: read_number("x mm", cells.x, mark),
    y: read_number("y mm", cells.y, mark),
    z: read_number("z mm", cells.z, mark),
  }
}

// These two return none for an empty cell.
fn read_whole(column: Str, cell: Str, mark: csv.DecimalMark) -> Int? fails Problem {
  // In any sheet 2.0 can only mean two, though 2.000 may mean two thousand.
  own: csv.DecimalMark = if cell.cut('.').1 is some(rest) and rest.size != 3 {
    :point
  } else {
    mark
  }

  number = try read_number(column, cell, own, wanted: "a whole number")
  number.whole() else refuse("{column}: must be a whole number")
}

fn read_number(column: Str, cell: Str, mark: csv.DecimalMark, wanted: Str = "a number") -> Numeral?
    fails Problem {
  if cell.is_empty() { return none }
  if mark == :comma and cell.has('.') {
    refuse("{column}: has a point, but its decimal mark should be a comma")
  }

  Numeral.read(if mark == :comma { cell.replace(",", ".") } else { cell })
    else refuse("{column}: must be {wanted}")
}

fn add_at_level(edit found: List<Entry>, take entry: Entry, level: Int) fails Problem {
  if not 1 <= level <= max_levels { refuse("the level has to be from 1 to {max_levels}") }

  if level == 1 { return found.push(entry) }
  some(:assembly(assembly)) =
    edit found.last() else refuse("there's no assembly one level above it")
  add_at_level(edit assembly.entries, entry, level - 1)
}

fn refuse(message: Str) -> never fails Problem { fail Problem { message } }

fn SheetRow.entry(self, line: Int, intake: Intake) -> Entry {
  if @cells.name.is_blank() { refuse("it has no name") }
  match @cells.kind.lower_ascii() {
    "part" => :part(@part())
    "assembly" => :assembly(@assembly(line, intake))
    else => refuse("the kind has to be Part or Assembly")
  }
}

fn SheetRow.part(self) -> PartEntry {
  PartEntry {
    name: @cells.name,
    number: if @cells.number.is_blank() { none } else { @cells.number },
    quantity: @quantity.map(count => read_quantity(count)),
    mass: read_mass(@mass else refuse("a part needs a mass")),
    maturity: Maturity.from_name(@cells.basis.lower_ascii())
      else refuse("the basis has to be Estimated, Calculated or Weighed"),
    at: Position { x: read_length(@x), y: read_length(@y), z: read_length(@z) },
    swings: read_flag(@cells.swings),
    is_mirrored: read_flag(@cells.mirrored),
  }
}

fn SheetRow.assembly(self, line: Int, intake: Intake) -> AssemblyEntry {
  if (@quantity else 1) != 1 {
    refuse("only parts have quantities, so multiply this assembly's into theirs")
  }

  // A subtotal that was taken for a reading would wipe out its parts' allowances. A mass with some
  // other basis can only be a subtotal, while one with no basis is left to `check_reading`.
  says_weighed = @cells.basis.lower_ascii() == "weighed"
  mass = if intake.ignores_subtotals and not says_weighed { none } else { @mass }
  if mass is not none and not says_weighed and not @cells.basis.is_blank() {
    refuse("an assembly has {refusals.whole_reading}")
  }

  reading: Mass? = if mass is some(kg) { read_mass(kg) } else { none }
  AssemblyEntry {
    name: @cells.name,
    reading,
    says_weighed,
    is_mirrored: read_flag(@cells.mirrored),
    line,
  }
}

fn read_quantity(count: Int) -> Quantity {
  Quantity.of(count) else refuse("the quantity has to be from 1 to 9,999")
}

fn read_mass(kg: Numeral) -> Mass {
  if kg.rounded(3) is some(grams) and Mass.of(Kg.units(grams)) is some(mass) { return mass }
  refuse("the mass has to be from 0.001 to 100,000 kg")
}

fn read_length(cell: Numeral?) -> Millimeters {
  written = cell else refuse("a part needs an X, a Y and a Z")
  if written.rounded(0) is some(whole) and Millimeters.of(whole) is some(length) { return length }
  refuse("a position has to be within 100,000 mm of the origin")
}

fn read_flag(cell: Str) -> Bool? {
  match cell.lower_ascii() {
    "yes" | "y" | "true" | "1" => true
    "no" | "n" | "false" | "0" => false
    "" => none
    else => refuse("Swings and Mirrored have to be Yes or No")
  }
}
