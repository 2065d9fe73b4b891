// What a spreadsheet says about an item. A blank cell says nothing, so it's none here.
import ./parts { Assembly, Item, Mass, Maturity, Part, Position, Quantity, unsaved }

pub data PartEntry {
  name: Text,
  number: Text?,
  quantity: Quantity?,
  mass: Mass,
  maturity: Maturity,
  at: Position,
  swings: Bool?,
  is_mirrored: Bool?,
}

// `says_weighed` is for the basis Weighed, and `line` is where the row is in the sheet.
pub data AssemblyEntry {
  name: Text,
  reading: Mass?,
  says_weighed: Bool,
  is_mirrored: Bool?,
  line: Int,
  entries: List<Entry> = [],
}

pub type Entry = part(PartEntry) | assembly(AssemblyEntry)

pub fn Entry.name(self) -> Str {
  match self {
    :part(row) => row.name
    :assembly(row) => row.name
  }
}

// The item that this would be if it were new, with no ids.
pub fn Entry.as_new(self) -> Item {
  claim result.is_assembly() == (self is :assembly(_)) and result.name() == @name()

  match self {
    :part(row) => :part(row.as_new())
    :assembly(row) => :assembly(Assembly {
      id: unsaved,
      name: row.name,
      reading: row.reading,
      is_mirrored: row.is_mirrored else false,
      items: row.entries.map(inner => inner.as_new()),
    })
  }
}

pub fn PartEntry.as_new(self) -> Part {
  claim result.own_allowance is none

  Part {
    id: unsaved,
    name: @name,
    number: @number else "",
    quantity: @quantity else 1,
    mass: @mass,
    maturity: @maturity,
    at: @at,
    swings: @swings else false,
    is_mirrored: @is_mirrored else false,
  }
}
