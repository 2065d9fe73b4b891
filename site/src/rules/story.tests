import ./drawn { Edit, Edits, Pick, make }
import ./figures { kg, signed_kg }
import ./examples { addition, change, design_of, group, leaf, part, with_own, xyz }
import ./growth { usual_rates }
import ./parts { Item, Mass, Part, Percent }
import ./plain
import ./project { Project }
import ./sample { named, weigh }

fn told(before: Design, after: Design) -> List<Text> {
  steps(Version(before), Version(after)).map(step => {
    "{step.reason.kind.label} | {step.reason.subject} | {step.reason.detail} | {step.shift.predicted}"
  })
}

fn told_of(before: List<Item>, after: List<Item>) -> List<Text> {
  told(design_of(before), design_of(after))
}

fn revised(to: Part) -> List<Text> { told_of([leaf(1, 10)], [:part(to)]) }

test "a design that's only renamed or regrouped hasn't moved" {
  expect told_of([leaf(1, 10)], [group(9, [:part(Part { ..part(1, 10), name: "Pin" })])]) == []
}

test "a revised part says all that changed" {
  pin = part(1, 10)
  expect revised(Part { ..pin, mass: 9.5, maturity: :weighed })
    == ["Weighings | Part 1 | Estimated → Weighed; 10 → 9.5 kg | -500"]
  expect revised(Part { ..pin, quantity: 3, is_mirrored: true })
    == ["Revised figures | Part 1 | Quantity 1 → 3; One side → Both sides | 50000"]
  expect revised(Part { ..pin, at: xyz(-5, 0, 20), swings: true })
    == ["Positions | Part 1 | Moved (mm) 5.0 fwd, 20.0 up; Now swings | 0"]
}

test "parts that come and go are listed, the largest first" {
  expect told_of([leaf(1, 2)], [group(9, [leaf(2, 3)], is_mirrored: true)]) == [
    "Parts added | Part 2 | 1 × 3 kg a side | 6000",
    "Parts removed | Part 1 | 1 × 2 kg | -2000",
  ]
}

test "a reading can be taken, repeated, withdrawn or removed with its assembly" {
  inside: List<Item> = [leaf(1, 10)]
  (plain, first, second) =
    (group(9, inside), group(9, inside, reading: 11), group(9, inside, reading: 13))
  expect told_of([plain], [first]) == ["Weighings | Assembly 9 | Weighed whole, at 11 kg | 1000"]
  expect told_of([first], [second]) == ["Weighings | Assembly 9 | Weighed again, 11 → 13 kg | 2000"]
  expect told_of([second], [plain])
    == ["Weighings | Assembly 9 | Reading of 13 kg withdrawn | -3000"]
  expect told_of([second], []) == ["Parts removed | Assembly 9 | Removed whole | -13000"]
}

test "a part that leaves a weighed assembly answers for the gain" {
  before = group(9, [leaf(1, 10), leaf(2, 2)], reading: 12)
  expect told_of([before], [group(9, [leaf(1, 10)], reading: 12), leaf(2, 2)])
    == ["Weighings | Part 2 | Moved out of a weighed assembly | 2000"]
}

test "a part that's moved into an assembly whose reading is withdrawn isn't a cause" {
  expect told_of(
    [group(9, [leaf(1, 10)], reading: 11), leaf(2, 2)],
    [group(9, [leaf(1, 10), leaf(2, 2)])],
  ) == ["Weighings | Assembly 9 | Reading of 11 kg withdrawn | -1000"]
}

test "a change is ticked in, ticked out, revised or deleted" {
  items: List<Item> = [leaf(1, 10), leaf(2, 1)]
  off = design_of(items, proposals: [change(20, [1], is_included: false)])
  on = design_of(items, proposals: [change(20, [1])])
  expect told(off, on) == ["Design changes | Change 20 | Ticked in | -10000"]
  expect told(on, off) == ["Design changes | Change 20 | Ticked out | 10000"]
  expect told(on, design_of(items)) == ["Design changes | Change 20 | Deleted | 10000"]
  expect told(on, design_of(items, proposals: [change(20, [1, 2])]))
    == ["Design changes | Change 20 | Revised | -1000"]
}

test "new rates are named" {
  rates = Rates { estimated: 8, calculated: 0, weighed: 0 }
  expect told(design_of([leaf(1, 10)]), design_of([leaf(1, 10)], rates: rates))
    == ["Allowance rates | Growth allowances | Estimated 0.0% → 8.0% | 800"]
}

fn told_at_usual_rates(before: Item, after: Item) -> List<Text> {
  told(design_of([before], rates: usual_rates), design_of([after], rates: usual_rates))
}

fn own_revised(was: Percent?, now: Percent?) -> List<Text> {
  told_at_usual_rates(with_own(1, 10, was), with_own(1, 10, now))
}

test "an own allowance is entered, changed or cleared, with the old and new rates" {
  expect own_revised(none, 30) == ["Revised figures | Part 1 | Allowance 10% → 30% (own) | 2000"]
  expect own_revised(30, 7.5)
    == ["Revised figures | Part 1 | Allowance 30% (own) → 7.5% (own) | -2250"]
  expect own_revised(6, none) == ["Revised figures | Part 1 | Allowance 6% (own) → 10% | 400"]
  expect own_revised(none, 2)
    == ["Revised figures | Part 1 | Allowance 10% → 4% (raised from its own 2%) | -600"]
  expect own_revised(none, 10) == [] and own_revised(1, 2) == []
}

test "an own allowance is only told while it's used" {
  calculated = Part { ..part(1, 10), maturity: :calculated, own_allowance: 30 }
  expect told_at_usual_rates(with_own(1, 10, 30), :part(calculated))
    == ["Revised figures | Part 1 | Estimated → Calculated; Allowance 30% (own) → 4% | -2600"]
  expect told_at_usual_rates(
    :part(calculated),
    :part(Part { ..calculated, own_allowance: 20, at: xyz(5, 0, 0) }),
  ) == ["Positions | Part 1 | Moved (mm) 5.0 aft | 0"]
}

test "an own allowance that's entered along with new rates starts from those" {
  rates = Rates { ..usual_rates, estimated: 12 }
  expect told(
    design_of([leaf(1, 10)], rates: usual_rates),
    design_of([with_own(1, 10, 9)], rates: rates),
  )
    == [
      "Revised figures | Part 1 | Allowance 12% → 9% (own) | -300",
      "Allowance rates | Growth allowances | Estimated 10.0% → 12.0% | 200",
    ]
}

test "a ticked change gives the old and new rates of its parts' own allowances" {
  lamps = change(20, [], adds: [addition(none, 5, 7), addition(none, 6, 10)])
  var padded = lamps
  padded.adds[1].part.own_allowance = 20
  expect told(
    design_of([], proposals: [lamps], rates: usual_rates),
    design_of([], proposals: [padded], rates: usual_rates),
  ) == ["Design changes | Change 20 | Revised; “Part 6”: Allowance 10% → 20% (own) | 1000"]
}

const weighed = group(8, [leaf(1, 10)], reading: 11)

test "a reading's line says what else happened to its parts" {
  larger = group(8, [leaf(1, 10), leaf(2, 50)], reading: 60)
  expect told_of([weighed], [larger])
    == ["Weighings | Assembly 8 | Weighed again, 11 → 60 kg; 1 part added | 49000"]
  expect told_of([larger], [weighed])
    == ["Weighings | Assembly 8 | Weighed again, 60 → 11 kg; 1 part removed | -49000"]
  expect told_of([weighed], [group(8, [leaf(1, 30)])])
    == ["Weighings | Assembly 8 | Reading of 11 kg withdrawn; 1 part revised | 19000"]
  expect told_of([weighed], [group(8, [leaf(1, 10)], reading: 12, is_mirrored: true)])
    == ["Weighings | Assembly 8 | Weighed again, 11 → 12 kg; 1 part now on both sides | 13000"]
}

test "a part that goes before a reading counts, or comes after, has a line of its own" {
  larger = group(8, [leaf(1, 10), leaf(2, 50)])
  expect told_of([weighed], [larger]) == [
    "Parts added | Part 2 | 1 × 50 kg | 50000",
    "Weighings | Assembly 8 | Reading of 11 kg withdrawn | -1000",
  ]
  expect told_of([larger], [weighed]) == [
    "Parts removed | Part 2 | 1 × 50 kg | -50000",
    "Weighings | Assembly 8 | Weighed whole, at 11 kg | 1000",
  ]
}

test "an assembly that's weighed again and moved isn't mixed up with a reading that it missed" {
  again = group(8, [leaf(1, 10)], reading: 14)
  expect told_of([group(9, [leaf(2, 5), weighed])], [group(9, [leaf(2, 5)], reading: 6), again])
    == [
      "Weighings | Assembly 8 | Weighed again, 11 → 14 kg | 3000",
      "Weighings | Assembly 9 | Weighed whole, at 6 kg | 1000",
    ]
  expect told_of([group(9, [leaf(2, 5)], reading: 6), weighed], [group(9, [leaf(2, 5), again])])
    == [
      "Weighings | Assembly 8 | Weighed again, 11 → 14 kg | 3000",
      "Weighings | Assembly 9 | Reading of 6 kg withdrawn | -1000",
    ]
}

test "an assembly that stays put hasn't left a reading that's withdrawn around it" {
  grown = group(8, [leaf(1, 10), leaf(2, 1)], reading: 11)
  expect told_of([group(9, [weighed], reading: 14)], [group(9, [grown])]) == [
    "Weighings | Assembly 9 | Reading of 14 kg withdrawn | -4000",
    "Revised figures | Assembly 8 | Same reading; 1 part added | 1000",
  ]
}

test "a reading's line names one that's been taken inside it" {
  expect told_of([group(9, [group(8, [leaf(1, 10)])], reading: 14)], [group(9, [weighed])]) == [
    "Weighings | Assembly 9 | Reading of 14 kg withdrawn; “Assembly 8” weighed at 11 kg | -3000",
  ]
}

test "a weighed assembly that's moved into or out of another says so" {
  apart: List<Item> = [group(9, [leaf(2, 5)], reading: 16), weighed]
  together: List<Item> = [group(9, [leaf(2, 5), weighed], reading: 16)]
  expect told_of(apart, together)
    == ["Weighings | Assembly 8 | Moved into a weighed assembly | -11000"]
  expect told_of(together, apart)
    == ["Weighings | Assembly 8 | Moved out of a weighed assembly | 11000"]
}

test "a part that's revised as it leaves a reading says both" {
  expect told_of([group(8, [leaf(1, 10), leaf(2, 2)], reading: 11)], [weighed, leaf(2, 30)])
    == ["Weighings | Part 2 | Moved out of a weighed assembly; 2 → 30 kg | 30000"]
}

test "a change isn't called revised because its assembly has been mirrored" {
  lamp = change(20, [], adds: [addition(8, 5, 7)])
  expect told(
    design_of([group(8, [])], proposals: [lamp]),
    design_of([group(8, [], is_mirrored: true)], proposals: [lamp]),
  ) == ["Design changes | Change 20 | Its parts' mirroring changed | 7000"]
}

test "a reading that's the same says what has changed under it" {
  (light, heavy) = (leaf(1, 1), Item.part(Part { ..part(2, 2), at: xyz(100, 0, 0) }))
  before = group(8, [light, heavy], reading: 10)
  expect told_of([before], [group(8, [heavy], reading: 10)])
    == ["Revised figures | Assembly 8 | Same reading; 1 part removed | 0"]
  expect told_of([before], [group(8, [heavy, light], reading: 10)])
    == ["Revised figures | Assembly 8 | Same reading; its parts' shares changed | 0"]
}

fn move_into(edit gear: Project, name: Str, parent: Str) {
  (id, to) = (named(gear, name).0, named(gear, parent).0)
  gear.move(id, to, none)
}

// Each line, with its basic and predicted kg.
fn told_since(issued: Version, gear: Project) -> List<Text> {
  steps(issued, Version(gear.design)).map(step => {
    figures = "{signed_kg(step.shift.basic)} {signed_kg(step.shift.predicted)}"
    "{step.reason.subject} | {step.reason.detail} | {figures}"
  })
}

test "a new reading isn't charged with a weighed assembly that has left it" {
  var gear = sample.main_gear()
  weigh(edit gear, "Damper", 46)
  (issued, is_moved_first) = (Version(gear.design), each(true, false))
  if is_moved_first { move_into(edit gear, "Damper", "Dressings") }
  weigh(edit gear, "Shock strut", 480)
  if not is_moved_first { move_into(edit gear, "Damper", "Dressings") }
  expect told_since(issued, gear) == ["Shock strut | Weighed whole, at 480 kg | +5.38 −26.82"]
  expect kg(Version(gear.design).whole().predicted) == "2,269.11"
}

test "an assembly that leaves a reading of the last issue is still a gain" {
  var gear = sample.main_gear()
  weigh(edit gear, "Damper", 46)
  weigh(edit gear, "Shock strut", 480)
  issued = Version(gear.design)
  move_into(edit gear, "Damper", "Dressings")
  expect told_since(issued, gear) == [
    "Damper | Moved out of a weighed assembly | +92.00 +92.46",
    "Shock strut | Same reading; 5 parts removed | −4.72 −4.75",
  ]
}

test "a withdrawn reading isn't charged with a weighed assembly that has come in" {
  var gear = sample.main_gear()
  issued = Version(gear.design)
  weigh(edit gear, "Inboard wheel and brake", none)
  move_into(edit gear, "Outboard wheel and brake", "Inboard wheel and brake")
  expect told_since(issued, gear)
    == ["Inboard wheel and brake | Reading of 194.2 kg withdrawn | +1.76 +17.96"]
}

// Each has an item and its new parent.
type Moves = List<(Pick, Pick)> where it.size <= 16

fn wording(issued: Version, now: Version) -> List<Text> {
  steps(issued, now).map(step => "{step.reason.subject}: {step.reason.detail}").sorted()
}

// A replaced part has no line, and a reading's can't name one that it covers in neither statement.
fn moves_only_replaced_strangers(issued: Version, reweighed: Version, now: Version) -> Bool {
  moved = now.ledger.listed.map(line => line.part.id).filter(id => {
    reweighed.ledger.spots.get(id) is some(spot) and spot.within != now.ledger.spots[id].within
  })

  (span, told) = (Span(issued, now), steps(issued, now))
  not moved.is_empty() and moved.all(id => {
    now.ledger.lines.all(line => line.part.id != id)
      and not told.any(step => step.cause is :reading(assembly) and span.counts_under(id, assembly))
  })
}

test "whatever moves the mass after a reading is taken or withdrawn shows in the words" (
  before_issue: Edits,
  assembly: Pick,
  readings: (Mass?, Mass?),
  edits: Edits,
  moves: Moves,
) {
  set_time_limit(120s)
  var gear = drawn.gear_after(before_issue)
  make(edit gear, :weigh(assembly, readings.0))
  (at_issue, issued) = (copy gear, Version(gear.design))
  make(edit gear, :weigh(assembly, readings.1))
  reweighed = Version(gear.design)
  for further in edits.filter(step => step.is_in_place()) + moves.map(it => Edit.move(it.0, it.1)) {
    var later = copy gear
    make(edit later, further)
    now = Version(later.design)
    if wording(issued, now) != wording(issued, reweighed) { continue }

    // Regrouping loose parts is no movement, and nor is ticking out a change that's worth nothing.
    // Either may have come first, and then the reading is the whole cause.
    if readings.0 is none or later.design.items == gear.design.items {
      var sooner = copy at_issue
      make(edit sooner, further)
      if wording(issued, Version(sooner.design)).is_empty() { continue }
    }

    if moves_only_replaced_strangers(issued, reweighed, now) { continue }

    // In another order, a reading's shares are rounded differently, but come to the same.
    if further is :move(_, _) and now.ledger.spots == reweighed.ledger.spots {
      expect now.ledger.listed.sum(it => it.grams) == reweighed.ledger.listed.sum(it => it.grams)
    } else {
      expect now.whole().predicted == reweighed.whole().predicted
    }
  }
}

// Any round may have a reading and a move besides its other edit, so that those two often meet.
data Round { weighing: (Pick, Mass?)?, move: (Pick, Pick)?, other: Edit }
type Rounds = List<Round> where it.size <= 10

fn play(edit gear: Project, rounds: Rounds) {
  for round in rounds {
    if round.weighing is some((assembly, reading)) { make(edit gear, :weigh(assembly, reading)) }
    if round.move is some((item, parent)) { make(edit gear, :move(item, parent)) }
    if round.other is not :adopt(_) { make(edit gear, round.other) }
  }
}

// The gear with all but these parts put at one point.
fn with_others_at(gear: Design, kept: [Id], at: parts.Position) -> Version {
  Version(Design { ..gear, items: others_at(gear.items, kept, at) })
}

fn others_at(items: [Item], kept: [Id], at: parts.Position) -> List<Item> {
  items.map(item => match item {
    :part(own) => if kept.has(own.id) { item } else { :part(Part { ..own, at }) }
    :assembly(group) => :assembly(Assembly { ..group, items: others_at(group.items, kept, at) })
  })
}

fn assemblies_around(id: Id, gear: Design) -> List<Assembly> {
  plain.flattened(gear.items).filter(it => it.0.id() == id).flat_map(it => it.1)
}

// Whether a weighed assembly is around this one in `gear`, and isn't around it in `other`.
fn is_covered_only_in(gear: Design, other: Design, id: Id) -> Bool {
  assemblies_around(id, gear).any(outer => {
    outer.reading is not none and assemblies_around(id, other).all(it => it.id != outer.id)
  })
}

fn tally_in(detail: Str, what: Str) -> Int {
  words = detail.split(';').list().first_where(it => it.ends_with(what)) else return 0
  words.trim().cut(' ').0.to_int() else panic("a tally starts with its number")
}

test "no part shows in a reading's figures or words unless it counts under it, now or at the issue" (
  before_issue: Rounds,
  since_issue: Rounds,
) {
  set_time_limit(120s)
  var gear = drawn.starting_gear()
  play(edit gear, before_issue)
  issued = copy gear.design
  play(edit gear, since_issue)
  for step in steps(Version(issued), Version(gear.design)) {
    :reading(id) = step.cause else continue
    [was, now] = [issued, gear.design].map(it => {
      plain.listed(it).filter(piece => piece.reading == id).map(piece => piece.part.id)
    }) else panic("there are two")

    // Any gram of another part would show in the moments, and any word in the parts revised.
    again = steps(
      with_others_at(issued, was + now, xyz(77, 0, 0)),
      with_others_at(gear.design, was + now, xyz(0, 0, 99)),
    )

    expect again.any(it => (it.cause, it.reason, it.shift) == (step.cause, step.reason, step.shift))
    detail = step.reason.detail
    expect tally_in(detail, " added") <= now.count(it => not was.has(it))
    expect tally_in(detail, " removed") <= was.count(it => not now.has(it))
    expect not detail.contains("Moved out") or is_covered_only_in(issued, gear.design, id)
    expect not detail.contains("Moved into") or is_covered_only_in(gear.design, issued, id)
  }
}
