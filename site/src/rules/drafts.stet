// What a form holds while a part is being entered.
import ./parts { Id, Mass, Maturity, Millimeters, Part, Position, Quantity }
import ./project { unsaved }

pub data PositionDraft { x: Millimeters? = none, y: Millimeters? = none, z: Millimeters? = none }

pub fn PositionDraft.from(at: Position) -> PositionDraft {
  PositionDraft { x: at.x, y: at.y, z: at.z }
}

pub fn PositionDraft.position(self) -> Position? { Position { x: try @x, y: try @y, z: try @z } }

pub data PartDraft {
  id: Id = unsaved,
  assembly: Id? = none,
  name: Text = "",
  number: Text = "",
  quantity: Quantity? = 1,
  mass: Mass? = none,
  maturity: Maturity = :estimated,
  at: PositionDraft = PositionDraft {},
  swings: Bool = true,
  is_mirrored: Bool = false,
}

pub fn PartDraft.from(part: Part, assembly: Id?) -> PartDraft {
  PartDraft {
    id: part.id,
    assembly,
    name: part.name,
    number: part.number,
    quantity: part.quantity,
    mass: part.mass,
    maturity: part.maturity,
    at: PositionDraft.from(part.at),
    swings: part.swings,
    is_mirrored: part.is_mirrored,
  }
}

// Returns none while a number is missing.
pub fn PartDraft.part(self) -> Part? {
  Part {
    id: @id,
    name: @name.trim(),
    number: @number.trim(),
    quantity: try @quantity,
    mass: try @mass,
    maturity: @maturity,
    at: try @at.position(),
    swings: @swings,
    is_mirrored: @is_mirrored,
  }
}

test "a part comes through a draft unchanged" (part: Part) {
  trimmed = Part { ..part, name: part.name.trim(), number: part.number.trim() }
  expect PartDraft.from(part, none).part() == trimmed
}
