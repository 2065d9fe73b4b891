import ./examples { addition, change, design_of, group, leaf }
import ./sample

test "subtotals leave out replaced parts, and take in new ones" {
  items = [group(9, [group(8, [leaf(1, 10), leaf(2, 5)]), leaf(3, 1)], is_mirrored: true)]
  proposal = change(20, [1], adds: [addition(8, 4, 7), addition(none, 5, 2)])
  listed = rows(Version(design_of(items, proposals: [proposal])))
  expect listed.map(row => (row.id, row.totals.basic))
    == [(9, 26_000), (8, 24_000), (1, 20_000), (2, 10_000), (4, 14_000), (3, 2000), (5, 2000)]
  expect listed[0].counted == [2, 4, 3]
}

test "the top rows add up to the whole of the sample" {
  version = Version(sample.main_gear().design)
  top = rows(version).filter(row => row.parent is none)
  expect top.sum(row => row.totals.predicted()) == version.whole().grams
}
