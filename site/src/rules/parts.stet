// The parts list, which is a tree of assemblies and parts.

pub type Kg = Decimal(3)

// The upper limits are far beyond any airliner. They catch a slipped key, and keep sums in range.
pub type Mass = Kg where 0.001 <= it <= 100_000, "Enter a mass from 0.001 to 100,000 kg."
pub type Quantity = Int where 1 <= it <= 9999, "Enter a whole number from 1 to 9,999."
pub type Millimeters = Int where -100_000 <= it <= 100_000, "Enter whole millimeters, within 100 m."

pub type Tenths = Decimal(1)
pub type Percent = Tenths where 0 <= it <= 100, "Enter a percentage from 0 to 100."

// Parts, assemblies and changes all take their ids from one series.
pub type Id = Int

// Stands for the id of a part, an assembly or a change that hasn't been saved yet.
pub const unsaved: Id = 0

// A deeper list would have no room on the screen for its names.
pub const max_levels = 10

// x runs aft, y runs to the right of the centerline, and z runs up.
pub data Position { x: Millimeters, y: Millimeters, z: Millimeters }

// How well a mass is known.
pub table Maturity | label: Str {
  estimated        | "Estimated"
  calculated       | "Calculated"
  weighed          | "Weighed"
}

// `mass` is that of one piece, and `quantity` is the number on one side. `at` is where the pieces
// balance together while the gear is extended. `own_allowance` is kept whatever the maturity,
// though only an estimate uses it.
pub data Part {
  id: Id,
  name: Text,
  number: Text = "",
  quantity: Quantity = 1,
  mass: Mass,
  maturity: Maturity = :estimated,
  own_allowance: Percent? = none,
  at: Position,
  swings: Bool = false,
  is_mirrored: Bool = false,
}

// `reading` is what the scale showed for all that's in it, or for one side if it's mirrored.
pub data Assembly {
  id: Id,
  name: Text,
  is_mirrored: Bool = false,
  reading: Mass? = none,
  items: List<Item> = [],
}

pub type Item = part(Part) | assembly(Assembly)

pub fn Item.id(self) -> Id {
  match self {
    :part(part) => part.id
    :assembly(assembly) => assembly.id
  }
}

pub fn Item.name(self) -> Str {
  match self {
    :part(part) => part.name
    :assembly(assembly) => assembly.name
  }
}

pub fn Item.is_assembly(self) -> Bool { self is :assembly(_) }

pub fn Item.is_mirrored(self) -> Bool {
  match self {
    :part(part) => part.is_mirrored
    :assembly(assembly) => assembly.is_mirrored
  }
}

pub fn Item.contents(self) -> List<Item> {
  if self is :assembly(assembly) { assembly.items } else { [] }
}
