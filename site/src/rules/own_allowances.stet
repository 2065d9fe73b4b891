// Shows that a part's own allowance touches nothing else. Only claims use this.
import ./changes { Addition }
import ./counting { Line, Sides, grams_in, lines_for, lines_of, shared }
import ./design
import ./growth { Rates, with_growth }
import ./parts { Assembly, Id, Item, Mass, Part, Percent }

// One part's own allowance is entered, changed or cleared.
pub data Revision { part: Id, own_allowance: Percent? }

spec fn revised_part(part: Part, revision: Revision) -> Part {
  if part.id == revision.part {
    Part { ..part, own_allowance: revision.own_allowance }
  } else {
    part
  }
}

// Whether the later items are the earlier ones with the revision made, at whatever level.
spec fn are_revised(later: [Item], items: [Item], revision: Revision) -> Bool {
  later.size == items.size and every at, item in items {
    match (later[at], item) {
      (:part(now), :part(was)) => now == revised_part(was, revision)
      (:assembly(now), :assembly(was)) =>
        now == Assembly { ..was, items: now.items } and are_revised(now.items, was.items, revision)
      else => false
    }
  }
}

// Every listed part keeps its basic mass, even as a share of a reading, and every other part keeps
// its allowance.
pub proof fn a_listed_one_touches_nothing_else(
  later: [Item],
  items: [Item],
  revision: Revision,
  rates: Rates,
) {
  require are_revised(later, items, revision)

  spec (now, was) = (lines_for(later, false), lines_for(items, false))
  claim now.size == was.size and every at, line in was {
    now[at].grams == line.grams
      and (line.part.id == revision.part or with_growth(now[at], rates) == with_growth(line, rates))
  }

  each_follows(later, items, revision, false)
}

// A change's new part has a line of its own, which nothing else goes into.
pub proof fn a_proposed_one_keeps_the_basic_mass(
  addition: Addition,
  own_allowance: Percent?,
  is_paired: Bool,
) {
  spec revised = Addition { ..addition, part: Part { ..addition.part, own_allowance } }
  claim design.new_line(revised, is_paired).grams == design.new_line(addition, is_paired).grams
}

spec fn follow(later: [Line], lines: [Line], revision: Revision) -> Bool {
  later == lines.map(line => Line { ..line, part: revised_part(line.part, revision) })
}

proof fn each_follows(later: [Item], items: [Item], revision: Revision, is_in_mirror: Bool) {
  require are_revised(later, items, revision)
  claim follow(lines_for(later, is_in_mirror), lines_for(items, is_in_mirror), revision)

  if items.last() is some(last) {
    spec rest = items.size - 1
    each_follows(later[..rest], items[..rest], revision, is_in_mirror)
    if (later[rest], last) is (:assembly(now), :assembly(was)) {
      spec is_paired = is_in_mirror or was.is_mirrored
      each_follows(now.items, was.items, revision, is_paired)
      if was.reading is some(reading) {
        shares_follow(
          reading,
          if is_paired { 2 } else { 1 },
          lines_for(now.items, is_paired),
          lines_for(was.items, is_paired),
          was.id,
          revision,
        )
      }
    }
  }
}

proof fn shares_follow(
  reading: Mass,
  sides: Sides,
  later: [Line],
  lines: [Line],
  assembly: Id,
  revision: Revision,
) {
  require follow(later, lines, revision)
  claim follow(
    shared(reading, sides, later, assembly),
    shared(reading, sides, lines, assembly),
    revision,
  )

  prove every at in 0..=lines.size { grams_in(later[..at]) == grams_in(lines[..at]) }
  prove grams_in(later) == grams_in(lines)
}
