import ./examples { group, leaf, part }

fn grams(items: [Item]) -> List<Int> { count(items).map(line => line.grams) }

test "a part counts for its quantity, and again on the other side if it's mirrored" {
  bolts = Part { ..part(1, 0.25), quantity: 6 }
  expect grams([:part(bolts)]) == [1500]
  expect grams([:part(Part { ..bolts, is_mirrored: true })]) == [3000]
}

test "a mirrored part in a mirrored assembly counts twice, and not four times" {
  marked = Item.part(Part { ..part(1, 10), is_mirrored: true })
  lines = count([group(9, [group(8, [marked], is_mirrored: true), leaf(2, 1)], is_mirrored: true)])
  expect lines.map(line => (line.grams, line.sides)) == [(20_000, 2), (2000, 2)]
}

test "a reading replaces the sum of the parts, and is shared in proportion" {
  lines = count([group(9, [leaf(1, 30), leaf(2, 10)], reading: 44), leaf(3, 5)])
  expect lines.map(line => line.grams) == [33_000, 11_000, 5000]
  expect lines.map(line => line.maturity()) == [:weighed, :weighed, :estimated]
}

test "the outer reading wins over one inside it" {
  lines = count([group(9, [group(8, [leaf(1, 5)], reading: 30), leaf(2, 10)], reading: 20)])
  expect lines.map(line => (line.grams, line.weighed_in)) == [(15_000, some(9)), (5000, some(9))]
}

test "a mirrored assembly is weighed on one side, and any other as a whole" {
  pair = Item.part(Part { ..part(1, 10), is_mirrored: true })
  expect grams([group(9, [pair], reading: 11, is_mirrored: true)]) == [22_000]
  expect grams([group(9, [pair, leaf(2, 20)], reading: 44)]) == [22_000, 22_000]
}

test "no gram of a reading is lost to rounding" {
  expect grams([group(9, [leaf(1, 1), leaf(2, 1), leaf(3, 1)], reading: 1)]) == [333, 333, 334]
}

test "the largest masses can be shared" {
  heaviest = Item.part(Part { ..part(1, 100_000), quantity: 9999, is_mirrored: true })
  expect grams([group(9, [heaviest, heaviest], reading: 100_000)]) == [50_000_000, 50_000_000]
}

test "an empty assembly counts for nothing" { expect count([group(9, [], reading: 5)]).is_empty() }
