// The parts list as a spreadsheet. Each row has a level, as in an indented bill of materials.
import csv
import ./entries { AssemblyEntry, Entry, PartEntry }
import ./parts { Assembly, Item, Kg, Mass, Maturity, Millimeters, Part, Position, Quantity }
import ./project

const header = "Level,Kind,Name,Part number,Quantity,Mass kg,Basis,X mm,Y mm,Z mm,Swings,Mirrored"

// Text is trimmed, since a cell that began with a tab would be marked, and read back with its mark.
pub fn write(items: [Item]) -> Text {
  var writer = csv.Writer.for_people(',', [:general, :general, :words, :words])
  write_level(edit writer, items, 1)

  // Without the first character, Excel misreads any letter that isn't ASCII.
  "\u{feff}{header}\r\n{writer.take_text()}"
}

fn write_level(edit writer: csv.Writer, items: [Item], level: Int) {
  for item in items {
    writer.write_cell("{level}")
    match item {
      :part(part) => write_part(edit writer, part)
      :assembly(assembly) => write_assembly(edit writer, assembly)
    }

    writer.write_cell(yes_or_no(item.is_mirrored()))
    writer.end_row()
    if item is :assembly(assembly) { write_level(edit writer, assembly.items, level + 1) }
  }
}

fn write_part(edit writer: csv.Writer, part: Part) {
  names: List<Text> = ["Part", part.name.trim(), part.number.trim()]
  masses: List<Text> = ["{part.quantity}", "{part.mass}", part.maturity.label]
  places: List<Text> = ["{part.at.x}", "{part.at.y}", "{part.at.z}", yes_or_no(part.swings)]
  for cell in names + masses + places { writer.write_cell(cell) }
}

fn write_assembly(edit writer: csv.Writer, assembly: Assembly) {
  (mass, basis) = if assembly.reading is some(kg) { ("{kg}", "Weighed") } else { ("", "") }
  cells: List<Text> = ["Assembly", assembly.name.trim(), "", "", mass, basis, "", "", "", ""]
  for cell in cells { writer.write_cell(cell) }
}

fn yes_or_no(is_so: Bool) -> Text {
  if is_so { "Yes" } else { "No" }
}

// What's wrong with a sheet, for the person who made it.
pub data Problem { message: Text }

// A CAD system writes more decimal places than are kept.
type Precise = Decimal(12)

data Row {
  level: Int,
  kind: Text,
  name: Text,
  number: Text,
  quantity: Int?,
  mass: Precise?,
  basis: Text,
  x: Precise?,
  y: Precise?,
  z: Precise?,
  swings: Text,
  mirrored: Text,
}

Row is csv.Csv {
  number as "part number"
  mass as "mass kg"
  x as "x mm"
  y as "y mm"
  z as "z mm"
}

pub fn read(text: Str) -> List<Entry> fails Problem {
  rows = read_rows(text) catch e { fail Problem { message: "{e}" } }
  if rows.is_empty() { refuse("it has no rows") }

  var found = List<Entry>()
  for (line, row) in rows {
    add_at_level(edit found, row.entry(line), row.level) catch e {
      refuse("{e.message}, on line {line}")
    }
  }

  found
}

fn read_rows(text: Str) -> List<(Int, Row)> {
  // A spreadsheet that puts semicolons between its cells writes its fractions with commas.
  separator = csv.guess_separator(text)
  decimal_mark: csv.DecimalMark = if separator == ';' { :comma } else { :point }
  options = csv.RecordOptions { trim_cells: true, unescape_formulas: true, decimal_mark }

  var reader = csv.named_reader(text, separator)
  reader.rename_columns(name => name.trim().lower_ascii())
  var rows = List<(Int, Row)>()
  while reader.next() {
    if reader.row.all(cell => cell.is_blank()) { continue }
    rows.push((reader.line, reader.decode<Row>(options)))
  }

  rows
}

fn add_at_level(edit found: List<Entry>, take entry: Entry, level: Int) fails Problem {
  if not 1 <= level <= project.max_levels {
    refuse("the level has to be from 1 to {project.max_levels}")
  }

  if level == 1 { return found.push(entry) }
  some(:assembly(assembly)) =
    edit found.last() else refuse("there's no assembly one level above it")
  add_at_level(edit assembly.entries, entry, level - 1)
}

fn refuse(message: Str) -> never fails Problem { fail Problem { message } }

fn Row.entry(self, line: Int) -> Entry {
  if @name.is_blank() { refuse("it has no name") }
  match @kind.lower_ascii() {
    "part" => :part(@part())
    "assembly" => :assembly(@assembly(line))
    else => refuse("the kind has to be Part or Assembly")
  }
}

fn Row.part(self) -> PartEntry {
  PartEntry {
    name: @name,
    number: if @number.is_blank() { none } else { @number },
    quantity: @quantity.map(count => read_quantity(count)),
    mass: read_mass(@mass else refuse("a part needs a mass")),
    maturity: Maturity.from_name(@basis.lower_ascii())
      else refuse("the basis has to be Estimated, Calculated or Weighed"),
    at: Position { x: read_length(@x), y: read_length(@y), z: read_length(@z) },
    swings: read_flag(@swings),
    is_mirrored: read_flag(@mirrored),
  }
}

fn Row.assembly(self, line: Int) -> AssemblyEntry {
  if (@quantity else 1) != 1 {
    refuse("only parts have quantities, so multiply this assembly's into theirs")
  }

  // A subtotal that was taken for a reading would wipe out its parts' allowances.
  says_weighed = @basis.lower_ascii() == "weighed"
  if @mass is not none and not says_weighed and not @basis.is_blank() {
    refuse("an assembly has either a mass with the basis Weighed, or neither")
  }

  reading: Mass? = if @mass is some(kg) { read_mass(kg) } else { none }
  AssemblyEntry { name: @name, reading, says_weighed, is_mirrored: read_flag(@mirrored), line }
}

fn read_quantity(count: Int) -> Quantity {
  Quantity.of(count) else refuse("the quantity has to be from 1 to 9,999")
}

fn read_mass(kg: Precise) -> Mass {
  if Kg.from_decimal(kg, :half_even) is some(rounded) and Mass.of(rounded) is some(mass) {
    return mass
  }

  refuse("the mass has to be from 0.001 to 100,000 kg")
}

fn read_length(cell: Precise?) -> Millimeters {
  millimeters = cell else refuse("a part needs an X, a Y and a Z")
  Millimeters.of(millimeters.to_int(:half_even))
    else refuse("a position has to be within 100,000 mm of the origin")
}

fn read_flag(cell: Str) -> Bool? {
  match cell.lower_ascii() {
    "yes" | "y" | "true" | "1" => true
    "no" | "n" | "false" | "0" => false
    "" => none
    else => refuse("Swings and Mirrored have to be Yes or No")
  }
}
