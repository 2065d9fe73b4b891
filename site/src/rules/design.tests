import ./examples { addition, change, design_of, group, leaf }

fn counted(design: Design) -> List<(Id, Int)> {
  design.ledger().lines.map(line => (line.part.id, line.grams))
}

test "a change counts only while it's included" {
  items = [leaf(1, 10), leaf(2, 5)]
  lighter = change(20, [1], adds: [addition(none, 3, 7)])
  expect counted(design_of(items, proposals: [lighter])) == [(2, 5000), (3, 7000)]
  expect counted(design_of(items, proposals: [Change { ..lighter, is_included: false }]))
    == [(1, 10_000), (2, 5000)]
}

test "a part that's added to a mirrored assembly counts on both sides" {
  items = [group(9, [group(8, [leaf(1, 10)])], is_mirrored: true)]
  expect counted(design_of(items, proposals: [change(20, [1], adds: [addition(8, 3, 7)])]))
    == [(3, 14_000)]
}

test "a part that's replaced in a weighed assembly takes its share of the reading with it" {
  items = [group(9, [leaf(1, 30), leaf(2, 10)], reading: 44)]
  design = design_of(
    items,
    proposals: [change(20, [2], adds: [addition(9, 3, 7)])],
    rates: growth.usual_rates,
  )
  expect counted(design) == [(1, 33_000), (3, 7000)]

  // The new part hasn't been on the scale, so it has an estimate's allowance.
  expect design.ledger().effects[0].worth(design.rates) == 7700 - 11_055
}

type Few = Int where 1 <= it <= 4

test "the included changes' effects add up to the difference that they make" (
  proposals: List<(List<Few>, Mass, Bool)>,
  rates: Rates,
) {
  items = [
    group(9, [leaf(1, 30), leaf(2, 10)], reading: 44, is_mirrored: true),
    leaf(3, 7),
    leaf(4, 1),
  ]
  var changes = List<Change>()
  for at, (replaced, mass, is_included) in proposals {
    changes.push(
      change(
        100 + at,
        replaced.map(id => Int(id)),
        adds: [addition(9, -at, mass)],
        is_included: is_included,
      )
    )
  }

  ledger = design_of(items, proposals: changes).ledger()
  effects =
    ledger.effects.filter(effect => effect.change.is_included).sum(effect => effect.worth(rates))
  expect growth.total(ledger.lines, rates).predicted()
    == growth.total(ledger.listed, rates).predicted() + effects
}
