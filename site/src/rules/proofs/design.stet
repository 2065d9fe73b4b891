part of design

proof fn mirrors_alike(spots: Map<Id, Spot>, items: [Item]) {
  require tree.are_spots_of(spots, places_in(items, false))
  claim every assembly: Id? {
    tree.is_paired(spots, assembly) == is_mirrored_in(assembly, items)
  }
}

pub proof fn puts_in_alike(effects: [Effect], items: [Item]) {
  require every effect in effects { effect.put_in == lines_in(effect.change, items) }
  claim effects.filter(effect => effect.change.is_included).flat_map(effect => effect.put_in)
    == new_lines(effects.map(effect => effect.change), items)

  if not effects.is_empty() { puts_in_alike(effects[..effects.size - 1], items) }
}

pub proof fn lines_are_counted(items: [Item], is_in_mirror: Bool, id: Id) {
  claim lines_for(items, is_in_mirror).count(line => line.part.id == id) <= tree.times_in(items, id)

  counting.each_part_has_one_line(items, is_in_mirror)
  parts_are_counted(items, id)
}

proof fn parts_are_counted(items: [Item], id: Id) {
  claim items.flat_map(item => counting.parts_of(item)).count(part => part.id == id)
    <= tree.times_in(items, id)

  if items.last() is some(last) {
    parts_are_counted(items[..items.size - 1], id)
    if last is :assembly(assembly) { parts_are_counted(assembly.items, id) }
  }
}

pub proof fn new_lines_are_counted(changes: [Change], items: [Item], id: Id) {
  claim new_lines(changes, items).count(line => line.part.id == id)
    <= changes.sum(change => times_proposed(change, id))

  if changes.last() is some(last) {
    spec earlier = changes[..changes.size - 1]
    new_lines_are_counted(earlier, items, id)
    prove lines_in(last, items).count(line => line.part.id == id) <= times_proposed(last, id)
    prove new_lines(changes, items)
      == new_lines(earlier, items) + if last.is_included { lines_in(last, items) } else { [] }
  }
}

pub spec fn have_no_clash(proposals: [Change]) -> Bool {
  every i, one in proposals {
    every j, other in proposals {
      i == j or not (one.is_included and other.is_included and changes.share_a_part(one, other))
    }
  }
}

// No two ticked changes take out the same line, so any sum over the lines moves by each in turn.
pub proof fn changes_add_up(proposals: [Change], items: [Item], weight: fn(Line) -> Int) {
  require have_no_clash(proposals)
  claim (kept_lines(proposals, items) + new_lines(proposals, items)).sum(weight)
    == lines_for(items, false).sum(weight) + proposals
      .filter(change => change.is_included)
      .sum(change => lines_in(change, items).sum(weight) - lines_out(change, items).sum(weight))

  if proposals.last() is some(last) {
    spec earlier = proposals[..proposals.size - 1]
    changes_add_up(earlier, items, weight)
    one_more_is_taken_out(earlier, last, lines_for(items, false), weight)
    prove proposals == earlier + [last]
    prove new_lines(proposals, items).sum(weight)
      == new_lines(earlier, items).sum(weight)
        + if last.is_included { lines_in(last, items).sum(weight) } else { 0 }
    sum_join(kept_lines(proposals, items), new_lines(proposals, items), weight)
    sum_join(kept_lines(earlier, items), new_lines(earlier, items), weight)
  }
}

proof fn one_more_is_taken_out(
  earlier: [Change],
  last: Change,
  lines: [Line],
  weight: fn(Line) -> Int,
) {
  require every part in last.replaces { not last.is_included or not is_replaced(part, earlier) }
  claim lines.filter(line => not is_replaced(line.part.id, earlier + [last])).sum(weight)
    == lines.filter(line => not is_replaced(line.part.id, earlier)).sum(weight)
      - if last.is_included {
        lines.filter(line => last.replaces.has(line.part.id)).sum(weight)
      } else {
        0
      }
}

pub proof fn has_its_ids(gear: Design) {
  require holds_together(gear)
  claim tree.has_distinct_ids(gear.items)
}
