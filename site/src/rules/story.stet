// Puts the movement between two designs into words, a line for each cause.
import ./balance { Point }
import ./counting { Line }
import ./design { Design }
import ./dues { Column, amount, due }
import ./figures { as_typed, old_and_new, rate }
import ./growth { Rates }
import ./movement { Cause, Drift, Shift, Span, Version }
import ./parts { Assembly, Id, Maturity }
import ./reading_words
import ./tree

// The headings that the lines go under, in their order.
pub table Kind | label: Str {
  changes      | "Design changes"
  weighings    | "Weighings"
  revisions    | "Revised figures"
  added        | "Parts added"
  removed      | "Parts removed"
  positions    | "Positions"
  rates        | "Allowance rates"
}

pub data Reason { kind: Kind, subject: Text, detail: Text }
pub data Step { key cause: Cause, reason: Reason, shift: Shift, drift: Drift? }

// Returns a step for each cause that moved the mass or the balance point, the largest first.
pub fn steps(before: Version, after: Version) -> List<Step> {
  claim result.sum(step => step.shift.predicted)
    == movement.predicted(after) - movement.predicted(before)

  // Each step has what its cause is due, and a cause that's due anything has a step.
  claim if dues.are_comparable(before.design, after.design) {
    every column: Column {
      (every step in result {
        amount(step.shift, column) == due(step.cause, column, before, after)
      })
        and every cause: Cause {
          due(cause, column, before, after) == 0 or any step in result { step.cause == cause }
        }
    }
  }

  (from, to) = (before.whole(), after.whole())
  span = Span(before, after)
  causes = movement.by_cause(before, after)
  largest_first(causes).map(((cause, shift)) => Step {
    cause,
    reason: reason_for(cause, before, after, span, causes),
    shift,
    drift: shift.drift(from, to),
  })
}

fn largest_first(causes: Map<Cause, Shift>) -> List<(Cause, Shift)> {
  claim result.sum(entry => entry.1.predicted) == movement.explained(causes)
  claim every entry in result { identical(causes.get(entry.0), some(entry.1)) }
  claim every cause, shift in causes {
    (shift.basic == 0 and shift.predicted == 0) or any entry in result { entry.0 == cause }
  }

  var found = List<(Cause, Shift)>()
  for cause, shift in causes {
    is_still = is_noise(shift.extended) and is_noise(shift.folded)
    if shift.predicted != 0 or shift.basic != 0 or not is_still { found.push((cause, shift)) }
  }

  found.sort_by(entry => -entry.1.predicted.abs())
  found
}

pub fn sum_of(steps: [Step]) -> Shift {
  claim result.predicted == steps.sum(step => step.shift.predicted)

  var sum = Shift {}
  for step in steps { sum = sum.plus(step.shift) }
  sum
}

// Anything less than half a gram-millimeter is left over from rounding.
fn is_noise(moment: Point) -> Bool { moment.x.abs() + moment.y.abs() + moment.z.abs() < 0.5 }

fn reason_for(
  cause: Cause,
  before: Version,
  after: Version,
  span: Span,
  causes: Map<Cause, Shift>,
) -> Reason {
  match cause {
    :change(id) => change_reason(id, before, after)
    :reading(id) => assembly_reason(id, before, after, span, causes)
    :part(id) => part_reason(span.first.get(id), span.last.get(id), after.design.rates)
    :rates => rates_reason(before.design, after.design)
    :hinge => Reason {
      kind: :positions,
      subject: "Hinge",
      detail: "Its place or its swing changed",
    }
  }
}

fn change_reason(id: Id, before: Version, after: Version) -> Reason {
  if after.design.adopted.first_where(change => change.id == id) is some(adopted) {
    return Reason { kind: :changes, subject: adopted.title, detail: "Adopted" }
  }

  (was, now) = (before.design.changes.get(id), after.design.changes.get(id))
  detail: Text = match (was?.is_included else false, now?.is_included) {
    (_, none) => "Deleted"
    (_, some(false)) => "Ticked out"
    (false, some(true)) => "Ticked in"
    (true, some(true)) if was?.replaces == now?.replaces and was?.adds == now?.adds =>
      "Its parts' mirroring changed"
    (true, some(true)) => (["Revised"] + revised_allowances(id, before, after)).join("; ")
  }

  Reason {
    kind: :changes,
    subject: now?.title else was?.title else panic("one of them has it"),
    detail,
  }
}

fn revised_allowances(change: Id, before: Version, after: Version) -> List<Text> {
  earlier = put_in_by(change, before)
  put_in_by(change, after).filter_map(now => {
    was = try earlier.first_where(line => line.part.id == now.part.id)
    "“{now.part.name}”: {try allowance_difference(was, now, after.design.rates)}"
  })
}

fn put_in_by(change: Id, version: Version) -> List<Line> {
  version.ledger.effects.filter(it => it.change.id == change).flat_map(it => it.put_in)
}

// A reading's line is one of four: its assembly has gone, it has crossed the edge of another
// reading, its own reading has changed, or only its parts have.
fn assembly_reason(
  id: Id,
  before: Version,
  after: Version,
  span: Span,
  causes: Map<Cause, Shift>,
) -> Reason {
  was = tree.find_assembly(before.design.items, id)
  now = tree.find_assembly(after.design.items, id)
  cleared = cleared_in(span, id)
  subject = now?.name else was?.name else cleared?.name else panic("one of them has it")

  // A reading that was taken since the issue and cleared by an adoption outlasts its assembly.
  was_brief = was?.reading is none and cleared is not none
  if now is none and not was_brief {
    return Reason { kind: :removed, subject, detail: "Removed whole" }
  }

  weighing = reading_words.of_weighing(was?.reading, now?.reading, cleared?.reading)
  if crossing_of(id, before, after) is some(way) { return crossing_reason(subject, way, weighing) }

  inside = reading_words.of_parts(id, before, after, span, causes)
  if not weighing.is_empty() {
    return Reason { kind: :weighings, subject, detail: (weighing + inside).join("; ") }
  }

  news = if inside.is_empty() { "its parts' shares changed" } else { inside.join("; ") }
  Reason { kind: :revisions, subject, detail: "Same reading; {news}" }
}

// The assembly as it was when an adoption last cleared its reading.
fn cleared_in(span: Span, id: Id) -> Assembly? {
  span.adoptions.flat_map(adoption => adoption.cleared).last_where(assembly => assembly.id == id)
}

// Which way an item has moved across the edge of a weighed assembly.
table Crossing | words: Str {
  inward       | "Moved into a weighed assembly"
  outward      | "Moved out of a weighed assembly"
}

// An assembly that stays put hasn't crossed a reading that's taken or withdrawn around it.
fn crossing_of(id: Id, before: Version, after: Version) -> Crossing? {
  outer = [counted_around(id, before), counted_around(id, after)].filter_map(it => it)
  match (is_inside(id, before, outer), is_inside(id, after, outer)) {
    (false, true) => :inward
    (true, false) => :outward
    else => none
  }
}

// The assembly around this one whose reading is shared among parts. Unlike `Design.reading_over`,
// this passes over a weighed assembly that has no parts, since that counts for nothing.
fn counted_around(id: Id, version: Version) -> Id? {
  around = (try version.ledger.spots.get(id)).within
  around.first_where(outer => version.ledger.listed.any(line => line.weighed_in == outer))
}

fn is_inside(id: Id, version: Version, assemblies: [Id]) -> Bool {
  version.ledger.spots.get(id) is some(spot) and spot.within.any(outer => assemblies.has(outer))
}

fn crossing_reason(subject: Str, way: Crossing, others: [Text]) -> Reason {
  moved: Text = way.words
  Reason { kind: :weighings, subject, detail: ([moved] + others).join("; ") }
}

fn part_reason(was: Line?, now: Line?, rates: Rates) -> Reason {
  match (was, now) {
    (some(earlier), some(later)) => revised_part_reason(earlier, later, rates)
    (none, some(line)) => Reason { kind: :added, subject: line.part.name, detail: count_of(line) }
    (some(line), none) => Reason { kind: :removed, subject: line.part.name, detail: count_of(line) }
    (none, none) => panic("one of them has it")
  }
}

fn count_of(line: Line) -> Text {
  "{line.part.quantity} × {as_typed(line.part.mass)} kg{if line.sides == 2 { " a side" } else { "" }}"
}

fn revised_part_reason(was: Line, now: Line, rates: Rates) -> Reason {
  subject = now.part.name
  (of_mass, of_place) = (mass_differences(was, now, rates), place_differences(was, now))
  if was.weighed_in != now.weighed_in {
    way: Crossing = if now.weighed_in is none { :outward } else { :inward }
    return crossing_reason(subject, way, of_mass + of_place)
  }

  is_new_weighing = now.part.maturity == :weighed
    and (was.part.maturity, was.part.mass) != (now.part.maturity, now.part.mass)
  kind: Kind = if is_new_weighing {
    :weighings
  } else if of_mass.is_empty() {
    :positions
  } else {
    :revisions
  }

  Reason { kind, subject, detail: (of_mass + of_place).join("; ") }
}

fn mass_differences(was: Line, now: Line, rates: Rates) -> List<Text> {
  [
    old_and_new(was.part.maturity.label, now.part.maturity.label),
    old_and_new(as_typed(was.part.mass), as_typed(now.part.mass), unit: " kg"),
    old_and_new("{was.part.quantity}", "{now.part.quantity}", label: "Quantity"),
    old_and_new(sides_of(was), sides_of(now)),
    allowance_difference(was, now, rates),
  ].filter_map(words => words)
}

// Both sides go by the later `rates`, as the line's grams do.
fn allowance_difference(was: Line, now: Line, rates: Rates) -> Text? {
  if was.own_allowance() == now.own_allowance() { return none }
  "Allowance {rate_of(was, rates)} → {rate_of(now, rates)}"
}

fn rate_of(line: Line, rates: Rates) -> Text {
  used = rates.of_line(line)
  own = line.own_allowance() else return rate(used)
  if own == used { "{rate(used)} (own)" } else { "{rate(used)} (raised from its own {rate(own)})" }
}

fn place_differences(was: Line, now: Line) -> List<Text> {
  var found = List<Text>()
  moved = figures.directions(Point.at(now.part.at).minus(Point.at(was.part.at)))
  if not moved.is_empty() { found.push("Moved (mm) {moved}") }
  if was.part.swings != now.part.swings {
    found.push(if now.part.swings { "Now swings" } else { "Now fixed" })
  }

  found
}

fn sides_of(line: Line) -> Text {
  if line.sides == 2 { "Both sides" } else { "One side" }
}

fn rates_reason(before: Design, after: Design) -> Reason {
  differences = Maturity.all.filter_map(maturity => {
    (was, now) = (before.rates.of_maturity(maturity), after.rates.of_maturity(maturity))
    old_and_new("{was}%", "{now}%", label: maturity.label)
  })

  detail = if differences.is_empty() {
    "Changed, and changed back after an adoption"
  } else {
    differences.join("; ")
  }

  Reason { kind: :rates, subject: "Growth allowances", detail }
}
