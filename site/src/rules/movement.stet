// Splits the movement between two designs among its causes, so that the pieces add up to the whole.
import ./balance { Hinge, Point }
import ./counting { Line }
import ./design { Design, Ledger }
import ./growth { Rates, with_growth }
import ./parts { Id }

pub type Cause = change(Id) | reading(Id) | part(Id) | rates | hinge

// A difference in basic and predicted grams, and in the moment with the gear extended and folded.
pub data Shift {
  basic: Int = 0,
  grams: Int = 0,
  extended: Point = Point {},
  folded: Point = Point {},
}

pub fn Shift.plus(self, other: Shift) -> Shift {
  Shift {
    basic: @basic + other.basic,
    grams: @grams + other.grams,
    extended: @extended.plus(other.extended),
    folded: @folded.plus(other.folded),
  }
}

fn Shift.reversed(self) -> Shift {
  Shift {
    basic: -@basic,
    grams: -@grams,
    extended: @extended.times(-1.0),
    folded: @folded.times(-1.0),
  }
}

// What these lines would add to an empty gear.
pub fn shift_of(lines: [Line], rates: Rates, hinge: Hinge) -> Shift {
  claim result.grams == lines.sum(line => with_growth(line, rates))

  down = balance.load_of(balance.place(lines, rates, hinge, balance.extended))
  up = balance.load_of(balance.place(lines, rates, hinge, balance.folded))
  Shift {
    basic: lines.sum(line => line.grams),
    grams: down.grams,
    extended: down.moment,
    folded: up.moment,
  }
}

// A design, with its ledger worked out.
pub data Version { design: Design, ledger: Ledger }

pub fn Version.new(take design: Design) -> Version { Version { ledger: design.ledger(), design } }

pub spec fn predicted(version: Version) -> Int {
  version.ledger.lines.sum(line => with_growth(line, version.design.rates))
}

pub spec fn explained(causes: Map<Cause, Shift>) -> Int {
  causes.values().sum(shift => shift.grams)
}

// The rates and the hinge are changed first, on the earlier parts. Then every earlier line is taken
// off and every later one is put on, each under its cause, so that what's unchanged cancels.
pub fn by_cause(before: Version, after: Version) -> Map<Cause, Shift> {
  claim explained(result) == predicted(after) - predicted(before)

  (rates, hinge) = (after.design.rates, after.design.hinge)
  as_issued = shift_of(before.ledger.lines, before.design.rates, before.design.hinge)
  repriced = shift_of(before.ledger.lines, rates, before.design.hinge)
  rehinged = shift_of(before.ledger.lines, rates, hinge)

  blame = Blame(before, after)
  add_up(
    [
      Entry { cause: :rates, shift: repriced.plus(as_issued.reversed()) },
      Entry { cause: :hinge, shift: rehinged.plus(repriced.reversed()) },
    ]
      + reversed(entries_for(before.ledger, blame, rates, hinge))
      + entries_for(after.ledger, blame, rates, hinge)
  )
}

data Entry { cause: Cause, shift: Shift }

spec fn entered(entries: [Entry]) -> Int { entries.sum(entry => entry.shift.grams) }

fn add_up(entries: [Entry]) -> Map<Cause, Shift> {
  claim explained(result) == entered(entries)

  var causes = Map<Cause, Shift>()
  for entry in entries {
    causes[entry.cause] = entry.shift.plus(causes.get(entry.cause) else Shift {})
  }

  causes
}

fn reversed(entries: [Entry]) -> List<Entry> {
  claim entered(result) == -entered(entries)

  entries.map(entry => Entry { ..entry, shift: entry.shift.reversed() })
}

// Splits one ledger's total among the causes.
fn entries_for(ledger: Ledger, blame: Blame, rates: Rates, hinge: Hinge) -> List<Entry> {
  claim entered(result) == ledger.lines.sum(line => with_growth(line, rates))

  var entries = List<Entry>()
  for line in ledger.lines {
    entries.push(Entry {
      cause: blame.cause_of(line.part.id, ledger),
      shift: shift_of([line], rates, hinge),
    })
  }

  // A replaced part is still on the list, and it's the change that gets the credit for its going.
  for effect in ledger.effects {
    if not effect.change.is_included { continue }
    for line in effect.taken_out {
      shift = shift_of([line], rates, hinge)
      entries.push(Entry { cause: blame.cause_of(line.part.id, ledger), shift })
      entries.push(Entry { cause: :change(effect.change.id), shift: shift.reversed() })
    }
  }

  entries
}

// `changes` gives the change that answers for a part. `weighed` has the assemblies whose readings
// count in either design, and `loose` the parts that are in both designs and in no reading.
type Blame { changes: Map<Id, Id>, weighed: Set<Id>, loose: Set<Id> }

fn Blame.new(before: Version, after: Version) -> Blame {
  (earlier, later) = (before.ledger.listed, after.ledger.listed)
  was_loose = Set.of(loose_parts(earlier))
  Blame {
    changes: changes_by_part(before, after),
    weighed: Set.of(readings(earlier) + readings(later)),
    loose: Set.of(loose_parts(later).filter(part => was_loose.has(part))),
  }
}

fn readings(lines: [Line]) -> List<Id> { lines.filter_map(line => line.weighed_in) }

fn loose_parts(lines: [Line]) -> List<Id> {
  lines.filter(line => line.weighed_in is none).map(line => line.part.id)
}

fn changes_by_part(before: Version, after: Version) -> Map<Id, Id> {
  var changes = Map<Id, Id>()
  (earlier, later) = (before.ledger.included(), after.ledger.included())
  for change in earlier + later {
    for addition in change.adds { changes[addition.part.id] = change.id }
  }

  // A new figure for a part that's replaced in both designs moves nothing, and shouldn't be listed.
  for change in later {
    was = earlier.first_where(other => other.id == change.id) else continue
    for part in change.replaces.filter(id => was.replaces.has(id)) { changes[part] = change.id }
  }

  for change in after.design.adopted.filter(it => not before.design.adopted.has(it)) {
    for part in change.replaces + change.adds.map(addition => addition.part.id) {
      changes[part] = change.id
    }
  }

  changes
}

fn Blame.cause_of(self, part: Id, ledger: Ledger) -> Cause {
  if @changes.get(part) is some(change) { return :change(change) }
  if @loose.has(part) { return :part(part) }
  spot = ledger.spots.get(part) else return :part(part)
  if spot.within.first_where(id => @weighed.has(id)) is some(assembly) { return :reading(assembly) }
  :part(part)
}

// How far a shift takes the balance point, in millimeters.
pub data Drift { extended: Point, folded: Point }

// This is a shift's moment about the earlier balance point, over the later mass, so the causes'
// drifts add up to the whole. It's none if either design has no mass.
pub fn Shift.drift(self, before: Shift, after: Shift) -> Drift? {
  if before.grams <= 0 or after.grams <= 0 { return none }
  (share, scale) = (F64(@grams) / F64(before.grams), 1.0 / F64(after.grams))
  Drift {
    extended: @extended.minus(before.extended.times(share)).times(scale),
    folded: @folded.minus(before.folded.times(share)).times(scale),
  }
}

pub fn Version.whole(self) -> Shift { shift_of(@ledger.lines, @design.rates, @design.hinge) }

// How far the balance point went in all. Working this out afresh keeps the causes' rounding out.
pub fn whole_drift(before: Version, after: Version) -> Drift? {
  after.whole().drift(before.whole(), after.whole())
}
