// What each cause of a movement is due, between two designs with no adoption between them. Only
// claims use this.
import ./changes { Change }
import ./counting { Line }
import ./design { Design, Ledger, holds_together }
import ./growth { Rates }
import ./movement { Cause, Shift, Version }
import ./parts { Id }

pub type Column = basic | predicted

pub spec fn amount(shift: Shift, column: Column) -> Int {
  if column == :basic { shift.basic } else { shift.predicted }
}

pub spec fn mass(line: Line, rates: Rates, column: Column) -> Int {
  if column == :basic { line.grams } else { growth.with_growth(line, rates) }
}

pub spec fn mass_in(lines: [Line], rates: Rates, column: Column) -> Int {
  lines.sum(line => mass(line, rates, column))
}

// Both designs hold together, nothing has been adopted in between, and no new part has passed from
// one change to another.
pub spec fn are_comparable(before: Design, after: Design) -> Bool {
  holds_together(before)
    and holds_together(after)
    and (every record in after.adoptions {
      any earlier in before.adoptions { earlier.change == record.change }
    })
    and (every was in before.changes.all {
      every done in after.adopted { done.id != was.id }
    })
    and every was in before.changes.all {
      every now in after.changes.all {
        was.id == now.id or every addition in was.adds { not brings(now, addition.part.id) }
      }
    }
}

pub spec fn brings(change: Change, part: Id) -> Bool {
  any addition in change.adds { addition.part.id == part }
}

// New rates are charged on the earlier parts, and everything else is reckoned at the new rates.
pub spec fn due(cause: Cause, column: Column, before: Version, after: Version) -> Int {
  match cause {
    :hinge => 0
    :rates => mass_in(before.ledger.lines, after.design.rates, column)
      - mass_in(before.ledger.lines, before.design.rates, column)
    else => held(cause, column, after, before, after) - held(cause, column, before, before, after)
  }
}

// A cause holds the listed parts that it answers for. A ticked change also holds what it puts in,
// less what it takes out.
pub spec fn held(
  cause: Cause,
  column: Column,
  version: Version,
  before: Version,
  after: Version,
) -> Int {
  answered(cause, column, version.ledger, before, after)
    + version.design.changes.all.filter(change => change.is_included).sum(change => {
      if cause == :change(change.id) {
        worth(change, version.design, after.design.rates, column)
      } else {
        0
      }
    })
}

pub spec fn answered(
  cause: Cause,
  column: Column,
  ledger: Ledger,
  before: Version,
  after: Version,
) -> Int {
  ledger.listed.sum(line => {
    around = ledger.spots.get(line.part.id)?.within else []
    if answering(line.part.id, around, before, after) == cause {
      mass(line, after.design.rates, column)
    } else {
      0
    }
  })
}

pub spec fn worth(change: Change, gear: Design, rates: Rates, column: Column) -> Int {
  mass_in(design.lines_in(change, gear.items), rates, column)
    - mass_in(design.lines_out(change, gear.items), rates, column)
}

// A part answers for itself, unless a change keeps it out in both designs, or it's within an
// assembly whose reading it counts under in either.
pub spec fn answering(part: Id, around: [Id], before: Version, after: Version) -> Cause {
  if keeper(part, before.design, after.design) is some(change) { return :change(change) }
  outermost = around.first_where(id => is_under(part, id, before) or is_under(part, id, after))
  if outermost is some(assembly) { :reading(assembly) } else { :part(part) }
}

pub spec fn keeper(part: Id, before: Design, after: Design) -> Id? {
  after.changes.all.first_where(now => keeps_out(now, part, before))?.id
}

pub spec fn keeps_out(now: Change, part: Id, before: Design) -> Bool {
  now.is_included and now.replaces.has(part) and any was in before.changes.all {
    was.id == now.id and was.is_included and was.replaces.has(part)
  }
}

pub spec fn is_loose(part: Id, version: Version) -> Bool {
  any line in version.ledger.listed { line.part.id == part and line.weighed_in is none }
}

pub spec fn is_under(part: Id, assembly: Id, version: Version) -> Bool {
  any line in version.ledger.listed { line.part.id == part and line.weighed_in == assembly }
}

// Wherever a part is, a reading that it counts under in neither design has none of its grams.
pub proof fn a_reading_answers_for_no_other_part(
  assembly: Id,
  part: Id,
  around: [Id],
  before: Version,
  after: Version,
) {
  require not is_under(part, assembly, before), not is_under(part, assembly, after)

  claim answering(part, around, before, after) != :reading(assembly)
}

// Whatever else has happened, a part that no reading covers gets just its own difference.
pub proof fn a_part_is_due_its_difference(
  was: Line,
  now: Line,
  before: Version,
  after: Version,
  column: Column,
) {
  require holds_together(before.design), holds_together(after.design)
  require before.ledger.listed.has(was), after.ledger.listed.has(now), was.part.id == now.part.id
  require was.weighed_in is none,
    now.weighed_in is none,
    keeper(now.part.id, before.design, after.design) is none

  spec rates = after.design.rates
  claim due(:part(now.part.id), column, before, after)
    == mass(now, rates, column) - mass(was, rates, column)

  // In the earlier design, the part holds its own line and no other.
  holds_its_own_line(was, before, before, after, column)

  // The same goes for the later one.
  holds_its_own_line(now, after, before, after, column)
}

// A change that's been ticked in since is due what its card says, whatever else has happened.
pub proof fn a_new_tick_is_due_its_worth(
  change: Change,
  before: Version,
  after: Version,
  column: Column,
) {
  require after.design.changes.all.has(change), change.is_included
  require every was in before.design.changes.all { was.id != change.id or not was.is_included }

  claim due(:change(change.id), column, before, after)
    == worth(change, after.design, after.design.rates, column)

  prove every part: Id { keeper(part, before.design, after.design) != change.id }
  prove answered(:change(change.id), column, before.ledger, before, after) == 0
  prove answered(:change(change.id), column, after.ledger, before, after) == 0
}

proof fn holds_its_own_line(
  own: Line,
  version: Version,
  before: Version,
  after: Version,
  column: Column,
) {
  require holds_together(before.design), holds_together(after.design)
  require holds_together(version.design), version.ledger.listed.has(own)
  require is_loose(own.part.id, before),
    is_loose(own.part.id, after),
    keeper(own.part.id, before.design, after.design) is none
  claim held(:part(own.part.id), column, version, before, after)
    == mass(own, after.design.rates, column)

  is_under_no_reading(own.part.id, before)
  is_under_no_reading(own.part.id, after)
  design.lines_are_counted(version.design.items, false, own.part.id)
  prove design.times_used(version.design, own.part.id) <= 1
  prove version.ledger.listed.count(line => line.part.id == own.part.id) <= 1
  prove answered(:part(own.part.id), column, version.ledger, before, after)
    == version.ledger.listed.sum(line => if line.part.id == own.part.id {
      mass(line, after.design.rates, column)
    } else {
      0
    })
}

proof fn is_under_no_reading(part: Id, version: Version) {
  require holds_together(version.design), is_loose(part, version)
  claim every assembly: Id { not is_under(part, assembly, version) }

  design.has_its_ids(version.design)
  design.lines_are_counted(version.design.items, false, part)
}
