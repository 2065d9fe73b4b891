import ./examples { group, leaf, part, with_own }
import ./parts { Item }

fn total_of(items: [Item]) -> Totals { total(counting.count(items), usual_rates) }

test "the allowance shrinks as a part goes from estimated to weighed" {
  allowances = Maturity.all.map(maturity => total_of([:part(Part { ..part(1, 200), maturity })]))
  expect allowances.map(totals => totals.allowance) == [20_000, 8000, 1000]
}

test "estimated parts in a weighed assembly get the allowance for weighed ones" {
  expect total_of([group(9, [leaf(1, 30), leaf(2, 10)], reading: 44)])
    == Totals { basic: 44_000, allowance: 220 }
}

test "an allowance is rounded to the nearest gram" {
  expect total_of([leaf(1, 0.014)]).allowance == 1
  expect total_of([leaf(1, 0.015)]).allowance == 2
}

test "the totals by maturity make up the whole" {
  lines = counting.count([group(9, [leaf(1, 30)], reading: 40), leaf(2, 10)])
  expect Maturity.all.map(maturity => total_of_maturity(lines, usual_rates, maturity).predicted())
    == [11_000, 0, 40_200]
}

// The allowances on 200 kg, as it goes from estimated to weighed.
fn allowances_with(own_allowance: Percent) -> List<Int> {
  pin = Part { ..part(1, 200), own_allowance }
  Maturity.all.map(maturity => total_of([:part(Part { ..pin, maturity })]).allowance)
}

test "an own allowance takes the place of the Estimated rate, and of no other" {
  expect allowances_with(30) == [60_000, 8000, 1000]
  expect allowances_with(4.1) == [8200, 8000, 1000]
  expect allowances_with(100) == [200_000, 8000, 1000]
}

test "an own allowance below the Calculated rate doesn't grow when its part is calculated" {
  expect allowances_with(each(0, 3.9, 4)) == [8000, 8000, 1000]
}

test "an own allowance isn't used under a reading" {
  expect total_of([group(9, [with_own(1, 30, 50), leaf(2, 10)], reading: 44)])
    == Totals { basic: 44_000, allowance: 220 }
}
