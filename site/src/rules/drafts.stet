// What a form holds while a part or a change is being entered.
import ./changes { Addition, Change }
import ./counting { Line }
import ./design { Ledger }
import ./parts { Id, Mass, Maturity, Millimeters, Part, Percent, Position, Quantity, unsaved }

pub data PositionDraft { x: Millimeters? = none, y: Millimeters? = none, z: Millimeters? = none }

pub fn PositionDraft.from(at: Position) -> PositionDraft {
  PositionDraft { x: at.x, y: at.y, z: at.z }
}

pub fn PositionDraft.position(self) -> Position? { Position { x: try @x, y: try @y, z: try @z } }

pub data PartDraft {
  id: Id = unsaved,
  assembly: Id? = none,
  name: Text = "",
  number: Text = "",
  quantity: Quantity? = 1,
  mass: Mass? = none,
  maturity: Maturity = :estimated,
  own_allowance: Percent? = none,
  at: PositionDraft = PositionDraft {},
  swings: Bool = true,
  is_mirrored: Bool = false,
}

pub fn PartDraft.from(part: Part, assembly: Id?) -> PartDraft {
  PartDraft {
    id: part.id,
    assembly,
    name: part.name,
    number: part.number,
    quantity: part.quantity,
    mass: part.mass,
    maturity: part.maturity,
    own_allowance: part.own_allowance,
    at: PositionDraft.from(part.at),
    swings: part.swings,
    is_mirrored: part.is_mirrored,
  }
}

// Returns none while a number is missing.
pub fn PartDraft.part(self) -> Part? {
  Part {
    id: @id,
    name: @name.trim(),
    number: @number.trim(),
    quantity: try @quantity,
    mass: try @mass,
    maturity: @maturity,
    own_allowance: @own_allowance,
    at: try @at.position(),
    swings: @swings,
    is_mirrored: @is_mirrored,
  }
}

// New parts have no ids yet, so `slot` tells their rows apart.
pub data NewPart { key slot: Int, part: PartDraft }

pub data ChangeDraft {
  id: Id = unsaved,
  title: Text = "",
  reason: Text = "",
  replaces: List<Id> = [],
  adds: List<NewPart> = [],
  slots_used: Int = 0,
}

pub fn ChangeDraft.from(change: Change) -> ChangeDraft {
  var draft = ChangeDraft {
    id: change.id,
    title: change.title,
    reason: change.reason,
    replaces: change.replaces,
  }

  for addition in change.adds { draft.add(PartDraft.from(addition.part, addition.assembly)) }
  draft
}

pub fn ChangeDraft.add(edit self, take part: PartDraft) {
  @slots_used += 1
  @adds.push(NewPart { slot: @slots_used, part })
}

// A part that's newly taken out gets a copy to edit into its replacement. If the part is put back
// before that has been touched, the copy goes too, but not that of another part like it.
pub fn ChangeDraft.set_replaced(edit self, ids: List<Id>, ledger: Ledger) {
  for line in ledger.listed {
    (was_out, is_out) = (@replaces.has(line.part.id), ids.has(line.part.id))
    if is_out and not was_out { @add(replacement_for(line, ledger)) }
    if was_out and not is_out {
      untouched = replacement_for(line, ledger)
      if @adds.find_last_where(new => new.part == untouched) is some(at) { @adds.remove(at) }
    }
  }

  @replaces = ids
}

// Nobody has weighed a part that's only proposed, so it starts as an estimate. An own allowance was
// for the listed part's estimate, and not for this one.
fn replacement_for(line: Line, ledger: Ledger) -> PartDraft {
  listed = PartDraft.from(line.part, ledger.spots.get(line.part.id)?.parent())
  PartDraft {
    ..listed,
    id: unsaved,
    name: "{listed.name}, new",
    number: "",
    maturity: :estimated,
    own_allowance: none,
  }
}

// Returns none while a number is missing.
pub fn ChangeDraft.change(self, is_included: Bool) -> Change? {
  var adds = List<Addition>()
  for new in @adds {
    adds.push(Addition { assembly: new.part.assembly, part: try new.part.part() })
  }

  Change {
    id: @id,
    title: @title.trim(),
    reason: @reason.trim(),
    replaces: @replaces,
    adds,
    is_included,
  }
}

test "a part comes through a draft unchanged" (part: Part) {
  trimmed = Part { ..part, name: part.name.trim(), number: part.number.trim() }
  expect PartDraft.from(part, none).part() == trimmed
}
