import ./examples { addition, change, design_of, group, hinge, leaf, part, rounded, xyz }
import ./parts { Item, Part }

fn moved(before: Design, after: Design) -> List<(Cause, Int)> {
  causes = by_cause(Version(before), Version(after))
  causes.map((cause, shift) => (cause, shift.predicted)).filter(((_, grams)) => grams != 0)
}

test "parts that are added, removed or revised each have a line" {
  before = design_of([leaf(1, 10), leaf(2, 5), leaf(3, 1)])
  after = design_of([leaf(1, 12), leaf(3, 1), leaf(4, 7)])
  expect moved(before, after) == [(:part(1), 2000), (:part(2), -5000), (:part(4), 7000)]
}

test "weighing an assembly is one cause, even over an earlier reading inside it" {
  inner = group(8, [leaf(1, 5)], reading: 6)
  before = design_of([group(9, [inner, leaf(2, 10)])])
  after = design_of([group(9, [inner, leaf(2, 10)], reading: 19)])
  expect moved(before, after) == [(:reading(9), 3000)]
}

test "swapping one change for its rival shows what each is worth" {
  (first, second) =
    (change(20, [1], adds: [addition(none, 2, 90)]), change(21, [1], adds: [addition(none, 3, 70)]))
  before = design_of([leaf(1, 100)], proposals: [first, second])
  after = design_of([leaf(1, 100)], proposals: [second, first])
  expect moved(before, after) == [(:change(20), 10_000), (:change(21), -30_000)]
}

test "a new figure for a part that stays replaced isn't a movement" {
  lighter = change(20, [1], adds: [addition(none, 2, 90)])
  expect moved(
    design_of([leaf(1, 100)], proposals: [lighter]),
    design_of([leaf(1, 120)], proposals: [lighter]),
  ) == []
}

test "new rates are charged on the earlier parts, and new parts at the new rates" {
  before = design_of([leaf(1, 100)])
  after = design_of([leaf(1, 100), leaf(2, 10)], rates: growth.usual_rates)
  expect moved(before, after) == [(:rates, 10_000), (:part(2), 11_000)]
}

test "a new hinge moves the folded balance point alone" {
  wheel = Item.part(Part { ..part(1, 100), at: xyz(1000, 3000, 0), swings: true })
  before = Version(design_of([wheel]))
  after = Version(Design { ..before.design, hinge: Hinge { ..hinge, degrees: 60 } })
  shift = by_cause(before, after).get(:hinge) else panic("the hinge is always a cause")
  drift = shift.drift(before.whole(), after.whole()) else panic("both have mass")
  expect rounded(drift.extended) == (0.0, 0.0, 0.0)
    and rounded(drift.folded) == (0.0, 268.0, -1000.0)
}

// A gear of three parts in two assemblies, with two rival changes.
data Sketch {
  pieces: [Part; 3],
  reading: parts.Mass?,
  is_mirrored: Bool,
  ticks: (Bool, Bool),
  rates: Rates,
  hinge: Hinge,
}

fn Sketch.version(self) -> Version {
  pieces = [0, 1, 2].map(id => Item.part(Part { ..@pieces[id], id }))
  inner = group(8, [pieces[0], pieces[1]], reading: @reading)
  proposals = [
    change(20, [1], adds: [addition(8, 5, 3)], is_included: @ticks.0),
    change(21, [1, 2], adds: [addition(none, 6, 4)], is_included: @ticks.1),
  ]
  items = [group(9, [inner], is_mirrored: @is_mirrored), pieces[2]]
  Version(Design { ..design_of(items, proposals: proposals, rates: @rates), hinge: @hinge })
}

test "the causes' drifts add up to how far the balance point went" (first: Sketch, second: Sketch) {
  (before, after) = (first.version(), second.version())
  drifts =
    by_cause(before, after).values().filter_map(shift => shift.drift(before.whole(), after.whole()))

  // A float has 16 digits, so taking thousands of tonnes off a gear of a few grams leaves a trace.
  heaviest =
    (before.ledger.listed + before.ledger.lines + after.ledger.listed).sum(line => line.grams)
  tolerance = 0.001 + 1.0e-9 * F64(heaviest) / F64(after.whole().predicted)
  for travel in [balance.extended, balance.folded] {
    var point = before.design.load(before.ledger.lines, travel).center() else panic("it has mass")
    for drift in drifts {
      point = point.plus(if travel == balance.folded { drift.folded } else { drift.extended })
    }

    gap = point.minus(
      after.design.load(after.ledger.lines, travel).center() else panic("it has mass")
    )
    expect [gap.x, gap.y, gap.z].all(millimeters => millimeters.abs() < tolerance)
  }
}

test "the whole drift is exact, even when nearly all of the mass has gone" {
  huge = Item.part(Part { ..part(2, 46_825.565), quantity: 949, at: xyz(0, 0, -12_075) })
  speck = Item.part(Part { ..part(1, 0.001), at: xyz(0, 0, 1) })
  drift = whole_drift(Version(design_of([speck, huge])), Version(design_of([speck])))
  expect (drift?.extended.z else 0.0).round_to(3) == 12_076.0
}
