import ./examples { group, leaf, part }
import ./parts { Item, Part }

fn total_of(items: [Item]) -> Totals { total(counting.count(items), usual_rates) }

test "the allowance shrinks as a part goes from estimated to weighed" {
  allowances = Maturity.all.map(maturity => total_of([:part(Part { ..part(1, 200), maturity })]))
  expect allowances.map(totals => totals.allowance) == [20_000, 8000, 1000]
}

test "estimated parts in a weighed assembly get the allowance for weighed ones" {
  expect total_of([group(9, [leaf(1, 30), leaf(2, 10)], reading: 44)])
    == Totals { basic: 44_000, allowance: 220 }
}

test "an allowance is rounded to the nearest gram" {
  expect usual_rates.allowance(14, :estimated) == 1
  expect usual_rates.allowance(15, :estimated) == 2
}

test "the totals by maturity make up the whole" {
  lines = counting.count([group(9, [leaf(1, 30)], reading: 40), leaf(2, 10)])
  expect Maturity.all.map(maturity => total_of_maturity(lines, usual_rates, maturity).predicted())
    == [11_000, 0, 40_200]
}
