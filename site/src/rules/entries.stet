// What a sheet's row says about an item, and what that makes of a listed item or a new one. A blank
// cell says nothing, so it's none here.
import ./intakes { Intake }
import ./parts { Assembly, Id, Item, Mass, Maturity, Part, Position, Quantity, unsaved }
import ./refusals { Refusal }

pub data PartEntry {
  name: Text,
  number: Text?,
  quantity: Quantity?,
  mass: Mass,
  maturity: Maturity,
  at: Position,
  swings: Bool?,
  is_mirrored: Bool?,
}

// `says_weighed` is for the basis Weighed, and `line` is where the row is in the sheet.
pub data AssemblyEntry {
  name: Text,
  reading: Mass?,
  says_weighed: Bool,
  is_mirrored: Bool?,
  line: Int,
  entries: List<Entry> = [],
}

pub type Entry = part(PartEntry) | assembly(AssemblyEntry)

pub fn Entry.name(self) -> Str {
  match self {
    :part(row) => row.name
    :assembly(row) => row.name
  }
}

// The listed part as this row would leave it. A blank cell leaves a value as it is, and a sheet has
// no cell for an own allowance.
pub fn PartEntry.over(self, listed: Part, intake: Intake) -> Part {
  Part {
    ..listed,
    name: text_over(@name, listed.name, intake),
    number: if @number is some(number) {
      text_over(number, listed.number, intake)
    } else {
      listed.number
    },
    quantity: @quantity else listed.quantity,
    mass: @mass,
    maturity: @maturity,
    at: @at,
    swings: @swings else listed.swings,
    is_mirrored: @is_mirrored else listed.is_mirrored,
  }
}

// The same for an assembly, but without its items, which have rows of their own.
pub fn AssemblyEntry.over(self, listed: Assembly, intake: Intake) -> Assembly {
  Assembly {
    id: listed.id,
    name: text_over(@name, listed.name, intake),
    reading: if @reading is none { listed.reading } else { @reading },
    is_mirrored: @is_mirrored else listed.is_mirrored,
  }
}

// Text that's only spelled another way stays as it's listed.
fn text_over(cell: Str, listed: Str, intake: Intake) -> Text {
  if intake.is_alike(cell, listed) { listed } else { cell }
}

// A reading needs both a mass and the basis Weighed, since a mass alone may be a subtotal. Only one
// that's already `listed` can supply the cell that a row lacks.
pub fn AssemblyEntry.is_half_a_reading(self, listed: Mass?) -> Bool {
  listed is none and (@reading is not none) != @says_weighed
}

pub fn AssemblyEntry.check_reading(self, listed: Mass?) fails Refusal {
  if @is_half_a_reading(listed) { fail Refusal.half_a_reading(@line) }
}

// The item that this would be if it were new, with all that's in it and no ids.
pub fn Entry.as_new(self) -> Item {
  claim result.is_assembly() == (self is :assembly(_)) and result.name() == @name()

  match self {
    :part(row) => :part(row.as_new(unsaved))
    :assembly(row) =>
      :assembly(Assembly { ..row.as_new(unsaved), items: row.entries.map(inner => inner.as_new()) })
  }
}

// For a new part, blanks mean one piece with no number, which doesn't swing and isn't mirrored.
pub fn PartEntry.as_new(self, id: Id) -> Part {
  claim result.own_allowance is none

  Part {
    id,
    name: @name,
    number: @number else "",
    quantity: @quantity else 1,
    mass: @mass,
    maturity: @maturity,
    at: @at,
    swings: @swings else false,
    is_mirrored: @is_mirrored else false,
  }
}

// A new assembly, before anything is put in it.
pub fn AssemblyEntry.as_new(self, id: Id) -> Assembly {
  Assembly { id, name: @name, reading: @reading, is_mirrored: @is_mirrored else false }
}
