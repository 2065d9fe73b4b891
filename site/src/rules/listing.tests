import ./examples { addition, change, design_of, group, leaf }
import ./drawn { Edits }
import ./plain
import ./sample

test "subtotals leave out replaced parts, and take in new ones" {
  items = [group(9, [group(8, [leaf(1, 10), leaf(2, 5)]), leaf(3, 1)], is_mirrored: true)]
  proposal = change(20, [1], adds: [addition(8, 4, 7), addition(none, 5, 2)])
  listed = rows(Version(design_of(items, proposals: [proposal])))
  expect listed.map(row => (row.id, row.totals.basic))
    == [(9, 26_000), (8, 24_000), (1, 20_000), (2, 10_000), (4, 14_000), (3, 2000), (5, 2000)]
  expect listed[0].counted == [2, 4, 3]
}

test "the top rows add up to the whole of the sample" {
  version = Version(sample.main_gear().design)
  top = rows(version).filter(row => row.parent is none)
  expect top.sum(row => row.totals.predicted()) == version.whole().predicted
}

test "every row of any gear has the figures of a plain model" (edits: Edits) {
  gear = drawn.gear_after(edits).design
  (fitted, items) = (plain.fitted(gear), plain.flattened(gear.items))
  shown = rows(Version(gear))
  expect shown.map(row => row.id).sorted()
    == Set.of(items.map(it => it.0.id()) + fitted.map(it => it.part.id)).keys().sorted()

  for row in shown {
    counted = fitted.filter(piece => piece.part.id == row.id or piece.around.has(row.id))
    expect row.counted.sorted() == counted.map(piece => piece.part.id).sorted()
    match row.subject {
      :part(_, standing) => {
        // A replaced part shows what it would count for.
        own = (fitted + plain.listed(gear)).filter(piece => piece.part.id == row.id)[..1]
        wanted = plain.figures_of(own, gear)
        expect (row.totals.basic, row.totals.predicted()) == (wanted.basic, wanted.predicted)
        expect (row.parent, row.depth) == (own[0].around.last(), own[0].around.size)
        expect (standing is :replaced_by(_)) == counted.is_empty()
      }
      :assembly(summary) => {
        wanted = plain.figures_of(counted, gear)
        expect (row.totals.basic, row.totals.predicted()) == (wanted.basic, wanted.predicted)
        for (maturity, grams) in summary.mix {
          expect grams
            == counted
              .filter(
                it => maturity
                  == if it.reading is none { it.part.maturity } else { Maturity.weighed }
              )
              .sum(it => it.grams)
        }

        around = items.filter(it => it.0.id() == row.id)[0].1
        expect (row.parent, row.depth) == (around.last()?.id, around.size)
        expect summary.is_covered == around.any(outer => outer.reading is not none)
      }
    }
  }
}
