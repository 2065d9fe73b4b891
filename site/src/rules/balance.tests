import ./drawn { Edits }
import ./design
import ./plain
import ./examples { hinge, no_growth, part, rounded, xyz }

// It hangs 2 m below the hinge, 100 mm aft of it and 200 mm outboard.
const wheel = Part { ..part(1, 100), at: xyz(1100, 3200, 0), swings: true }

fn center(listed: [Part], travel: F64, rates: Rates = no_growth) -> (F64, F64, F64)? {
  lines = counting.count(listed.map(it => parts.Item.part(it)))
  load_of(place(lines, rates, hinge, travel)).center().map(rounded)
}

test "a leg swings the way that its hinge says" {
  ends = Swing.all.map(swing => rounded(Hinge { ..hinge, swing }.position_of(wheel, folded)))
  expect ends == [
    (1100.0, 1000.0, 1800.0), (1100.0, 5000.0, 2200.0), (-1000.0, 3200.0, 1900.0),
    (3000.0, 3200.0, 2100.0),
  ]
}

test "only the parts that swing move" {
  bracket = Part { ..part(2, 300), at: xyz(700, 3000, 2000) }
  expect center([wheel, bracket], extended) == (800.0, 3050.0, 1500.0)
  expect center([wheel, bracket], folded) == (800.0, 2500.0, 1950.0)
}

test "a mirrored pair balances on the centerline in both positions" {
  pair = Part { ..wheel, is_mirrored: true }
  expect center([pair], extended) == (1100.0, 0.0, 0.0)
  expect center([pair], folded) == (1100.0, 0.0, 1800.0)
}

test "a pair of 5 g washers, which come to 11 g, balances on the centerline" {
  washers = Part { ..wheel, mass: 0.005, is_mirrored: true }
  expect center([washers], extended, rates: growth.usual_rates) == (1100.0, 0.0, 0.0)
}

test "a part on the left leg swings about the left hinge, whichever hinge was entered" {
  left = Part { ..wheel, at: xyz(1100, -3200, 0) }
  for entered in [hinge, Hinge { ..hinge, at: xyz(1000, -3000, 2000) }] {
    expect rounded(entered.position_of(left, folded)) == (1100.0, -1000.0, 1800.0)
  }
}

test "a single leg on the centerline swings as one piece" {
  single = Hinge { ..hinge, at: xyz(0, 0, 2000) }
  expect rounded(single.turn(Point { y: -200.0 }, folded)) == (0.0, -2000.0, 2200.0)
  expect rounded(single.turn(Point { y: 200.0 }, folded)) == (0.0, -2000.0, 1800.0)
}

test "a single leg's mirrored wheels go with it as it folds sideways" {
  single = Hinge { ..hinge, at: xyz(0, 0, 2000) }
  wheels = counting.count([:part(Part { ..wheel, at: xyz(0, 200, 0), is_mirrored: true })])
  expect place(wheels, no_growth, single, folded).map(lump => rounded(lump.at))
    == [(0.0, -2000.0, 1800.0), (0.0, -2000.0, 2200.0)]
}

test "allowances count toward the balance point" {
  known = Part { ..part(2, 100), maturity: :weighed, at: xyz(3000, 0, 0) }
  expect center([part(1, 100), known], extended, rates: Rates { ..no_growth, estimated: 100 })
    == (1000.0, 0.0, 0.0)
}

test "with no parts there's no balance point" { expect center([], extended) is none }

test "a swinging part keeps its distance from the hinge" (any_hinge: Hinge, at: Position) {
  point = Point { ..Point.at(at), y: F64(at.y.abs()) }
  lengths = [extended, 0.3, folded].map(travel => {
    arm = any_hinge.turn(point, travel).minus(any_hinge.pivot())
    (arm.x * arm.x + arm.y * arm.y + arm.z * arm.z).sqrt()
  })

  expect lengths.all(length => (length - lengths[0]).abs() < 0.001)
}

test "any part is where a plain model puts it, at any point in any hinge's travel" (
  any_hinge: Hinge,
  any_part: Part,
  step: u8,
) {
  for swing in Swing.all {
    for travel in [extended, F64(step) / 255.0, folded] {
      swung = Hinge { ..any_hinge, swing }
      (x, y, z) = plain.position(any_part, swung, travel)
      gap = swung.position_of(any_part, travel).minus(Point { x, y, z })
      expect [gap.x, gap.y, gap.z].all(millimeters => millimeters.abs() < 0.000_001)
    }
  }
}

test "any gear has a plain model's mass and balance point, extended and folded" (
  edits: Edits,
  rates: Rates,
  any_hinge: Hinge,
) {
  gear = design.Design { ..drawn.gear_after(edits).design, rates, hinge: any_hinge }
  wanted = plain.figures_of(plain.fitted(gear), gear)
  for at, travel in [extended, folded] {
    load = gear.load(gear.ledger().lines, travel)
    expect load.predicted() == wanted.predicted
      and (load.center() is none) == (wanted.predicted == 0)
    found = load.center() else continue
    for axis, millimeters in [found.x, found.y, found.z] {
      expect (millimeters - wanted.moments[3 * at + axis] / F64(wanted.predicted)).abs() < 0.000_001
    }
  }
}

// This needs no model, so it can't share a mistake with one.
test "a mirrored part goes where two that are entered by hand do, on one leg or two" (
  any_part: Part,
  any_hinge: Hinge,
  step: u8,
) {
  // Entered by hand, a part on the centerline can't say which leg it's on.
  at = Position { ..any_part.at, y: if any_part.at.y == 0 { 1 } else { any_part.at.y } }
  one = Part { ..any_part, at, is_mirrored: false }
  marked = counting.count([:part(Part { ..one, is_mirrored: true })])
  by_hand = counting.count([:part(one), :part(Part { ..one, at: Position { ..at, y: -at.y } })])
  for y in [0, any_hinge.at.y] {
    for swing in Swing.all {
      leg = Hinge { ..any_hinge, swing, at: Position { ..any_hinge.at, y } }
      wanted = place(by_hand, no_growth, leg, F64(step) / 255.0)
      for side, lump in place(marked, no_growth, leg, F64(step) / 255.0) {
        gap = lump.at.minus(wanted[side].at)
        expect [gap.x, gap.y, gap.z].all(millimeters => millimeters.abs() < 0.000_001)
      }
    }
  }
}
