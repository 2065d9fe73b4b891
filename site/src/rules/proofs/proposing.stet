part of proposing

proof fn leaves_the_untouched(later: [Item], items: [Item], change: Change) {
  require are_left_of(later, items, change)
  claim if items.count(item => is_touched(item, change)) == 0 { later == items }

  if items.last() is some(last) and items.count(item => is_touched(item, change)) == 0 {
    leaves_the_untouched(later[..later.size - 1], items[..items.size - 1], change)
    if (later[later.size - 1], last) is (:assembly(new), :assembly(was)) {
      leaves_the_untouched(new.items, was.items, change)
    }
  }
}

// Adds up `worth` over the parts that a change puts in `parent`.
spec fn added_to(
  change: Change,
  parent: Id?,
  is_paired: Bool,
  worth: fn(Addition, Bool) -> Int,
) -> Int {
  change.adds.sum(addition => if addition.assembly == parent {
    worth(addition, is_paired)
  } else {
    0
  })
}

spec fn added_among(change: Change, places: [Place], worth: fn(Addition, Bool) -> Int) -> Int {
  places.sum(place => if place.is_assembly {
    added_to(change, place.id, place.is_paired, worth)
  } else {
    0
  })
}

// Every new part goes to just one place.
proof fn adds_each_once(change: Change, items: [Item], worth: fn(Addition, Bool) -> Int) {
  require tree.has_distinct_ids(items), refers_to_listed(change, items)
  claim added_to(change, none, false, worth) + added_among(change, places_in(items, false), worth)
    == change.adds.sum(addition => worth(addition, design.is_mirrored_in(addition.assembly, items)))

  spec places = places_in(items, false)
  prove every addition in change.adds {
    places.sum(place => if place.is_assembly and addition.assembly == place.id {
      worth(addition, place.is_paired)
    } else {
      0
    })
      == if addition.assembly is none {
        0
      } else {
        worth(addition, design.is_mirrored_in(addition.assembly, items))
      }
  } by {
    if addition.assembly is some(id) {
      tree.places_are_counted(items, false, id)
      goes_to_one_place(addition, id, places, worth)
    }
  }

  sum_by_rows_or_columns(
    places,
    change.adds,
    (place, addition) => if place.is_assembly and addition.assembly == place.id {
      worth(addition, place.is_paired)
    } else {
      0
    },
    place => if place.is_assembly { added_to(change, place.id, place.is_paired, worth) } else { 0 },
    addition => if addition.assembly is none {
      0
    } else {
      worth(addition, design.is_mirrored_in(addition.assembly, items))
    },
  )
}

proof fn goes_to_one_place(
  addition: Addition,
  id: Id,
  places: [Place],
  worth: fn(Addition, Bool) -> Int,
) {
  require addition.assembly == id, places.count(place => place.id == id) <= 1
  claim places.sum(place => if place.is_assembly and addition.assembly == place.id {
    worth(addition, place.is_paired)
  } else {
    0
  })
    == if places.count(place => place.id == id and place.is_assembly) == 0 {
      0
    } else {
      worth(addition, any place in places { place.id == id and place.is_paired })
    }

  if not places.is_empty() {
    goes_to_one_place(addition, id, places[..places.size - 1], worth)
  }
}

// 1 if a new part has this id.
spec fn naming(addition: Addition, id: Id) -> Int { Int(addition.part.id == id) }

// The replaced parts lose their ids, and each assembly gains those of the parts that are put in it.
proof fn moves_the_ids(later: [Item], items: [Item], change: Change, is_in_mirror: Bool, id: Id) {
  require are_left_of(later, items, change)
  claim tree.times_as(later, id, true) == tree.times_as(items, id, true)
  claim tree.times_as(later, id, false)
    == (if change.replaces.has(id) { 0 } else { tree.times_as(items, id, false) })
      + added_among(change, places_in(items, is_in_mirror), (addition, _) => naming(addition, id))

  if items.last() is some(last) {
    spec rest = items[..items.size - 1]
    if last is :part(part) and change.replaces.has(part.id) {
      moves_the_ids(later, rest, change, is_in_mirror, id)
    } else {
      moves_the_ids(later[..later.size - 1], rest, change, is_in_mirror, id)
      if (later[later.size - 1], last) is (:assembly(new), :assembly(was)) {
        spec is_paired = is_in_mirror or was.is_mirrored
        moves_the_ids(left_in(new.items, was.id, change), was.items, change, is_paired, id)
        new_items_have_ids(change, was.id, is_paired, id)
      }
    }
  }
}

proof fn new_items_have_ids(change: Change, parent: Id?, is_paired: Bool, id: Id) {
  claim tree.times_as(new_items(change, parent), id, true) == 0
  claim tree.times_as(new_items(change, parent), id, false)
    == added_to(change, parent, is_paired, (addition, _) => naming(addition, id))
}

proof fn ids_after_adoption(change: Change, items: [Item], later: [Item], id: Id) {
  require tree.has_distinct_ids(items), refers_to_listed(change, items)
  require has_taken_in(later, items, none, change)
  claim tree.times_as(later, id, true) == tree.times_as(items, id, true)
  claim tree.times_as(later, id, false)
    == (if change.replaces.has(id) { 0 } else { tree.times_as(items, id, false) })
      + change.adds.count(addition => addition.part.id == id)

  moves_the_ids(left_in(later, none, change), items, change, false, id)
  new_items_have_ids(change, none, false, id)
  adds_each_once(change, items, (addition, _) => naming(addition, id))
}

proof fn adopting_keeps_ids_apart(change: Change, before: Design, after: Design) {
  require holds_together(before), before.changes.all.has(change), is_adoption(change, before, after)
  claim every id: Id {
    design.times_used(after, id) <= design.times_used(before, id)
  }

  claim every other in after.changes.all { refers_to_listed(other, after.items) }

  design.has_its_ids(before)
  prove every id: Id {
    design.times_used(after, id) <= design.times_used(before, id)
      and tree.times_as(after.items, id, true) == tree.times_as(before.items, id, true)
      and (change.replaces.has(id)
        or tree.times_as(after.items, id, false) >= tree.times_as(before.items, id, false))
  } by {
    ids_after_adoption(change, before.items, after.items, id)
    prove after.changes.all.sum(other => times_proposed(other, id)) + times_proposed(change, id)
      <= before.changes.all.sum(other => times_proposed(other, id))
  }
}

// What the change put in is now listed, and what it took out isn't, so the same lines count.
proof fn keeps_the_total(
  change: Change,
  before: Design,
  after: Design,
  rates: Rates,
  column: Column,
) {
  require holds_together(before), before.changes.all.has(change), change.is_included
  require is_adoption(change, before, after), outdated_in(before.items, change).is_empty()
  claim mass_in(counted(after), rates, column) == mass_in(counted(before), rates, column)

  spec (proposals, others) = (before.changes.all, after.changes.all)
  adopting_keeps_ids_apart(change, before, after)
  prove tree.has_distinct_ids(before.items) and tree.has_distinct_ids(after.items) by {
    prove every id: Id {
      tree.times_in(before.items, id) <= design.times_used(before, id) <= 1
    }

    prove every id: Id {
      tree.times_in(after.items, id) <= design.times_used(after, id) <= 1
    }
  }

  // The other changes put in what they did.
  prove every other in others {
    design.lines_in(other, after.items) == design.lines_in(other, before.items)
  } by {
    prove every addition in other.adds {
      design.is_mirrored_in(addition.assembly, after.items)
        == design.is_mirrored_in(addition.assembly, before.items)
    } by {
      if addition.assembly is some(id) {
        keeps_its_mirroring(change, before.items, after.items, id)
      }
    }
  }

  prove every other in proposals {
    other.id == change.id or not (other.is_included and changes.share_a_part(other, change))
  }

  the_others_put_in_the_rest(change, proposals, before.items, after.items, rates, column)

  // They take out what they did, and none of the adopted parts.
  prove every addition in change.adds { not design.is_replaced(addition.part.id, others) } by {
    prove times_proposed(change, addition.part.id) > 0
    prove design.times_used(before, addition.part.id) <= 1
    prove tree.times_in(before.items, addition.part.id) == 0
  }

  prove every id: Id {
    design.is_replaced(id, proposals) == (change.replaces.has(id) or design.is_replaced(id, others))
  }

  spec left = left_in(after.items, none, change)
  moves_the_mass(left, before.items, change, false, others, rates, column)
  new_items_have_mass(change, none, false, others, rates, column)
  adds_each_once(
    change,
    before.items,
    (addition, is_paired) => mass_of(addition, is_paired, rates, column),
  )
  flat_map_join(left, new_items(change, none), item => counting.lines_of(item, false))
  prove mass_in(design.kept_lines(others, after.items), rates, column)
    == unreplaced(lines_for(after.items, false), others, rates, column)
  prove mass_in(design.kept_lines(proposals, before.items), rates, column)
    == surviving(lines_for(before.items, false), change, others, rates, column)
  prove mass_in(design.lines_in(change, before.items), rates, column) == change.adds.sum(
    addition => mass_of(
      addition,
      design.is_mirrored_in(addition.assembly, before.items),
      rates,
      column,
    )
  )
}

spec fn mass_of(addition: Addition, is_paired: Bool, rates: Rates, column: Column) -> Int {
  mass(design.new_line(addition, is_paired), rates, column)
}

spec fn unreplaced(lines: [Line], others: [Change], rates: Rates, column: Column) -> Int {
  lines.sum(line => if design.is_replaced(line.part.id, others) {
    0
  } else {
    mass(line, rates, column)
  })
}

spec fn surviving(
  lines: [Line],
  change: Change,
  others: [Change],
  rates: Rates,
  column: Column,
) -> Int {
  lines.sum(
    line => if change.replaces.has(line.part.id) or design.is_replaced(line.part.id, others) {
      0
    } else {
      mass(line, rates, column)
    }
  )
}

proof fn the_others_put_in_the_rest(
  change: Change,
  proposals: [Change],
  items: [Item],
  later: [Item],
  rates: Rates,
  column: Column,
) {
  require change.is_included, proposals.all_distinct(other => other.id)
  require every other in proposals {
    if other.id == change.id {
      other == change
    } else {
      not (other.is_included and changes.share_a_part(other, change))
    }
  }

  require every other in changes.outliving(change, proposals) {
    design.lines_in(other, later) == design.lines_in(other, items)
  }

  claim mass_in(design.new_lines(proposals, items), rates, column)
    == mass_in(design.new_lines(changes.outliving(change, proposals), later), rates, column)
      + if proposals.has(change) {
        mass_in(design.lines_in(change, items), rates, column)
      } else {
        0
      }

  if not proposals.is_empty() {
    the_others_put_in_the_rest(change, proposals[..proposals.size - 1], items, later, rates, column)
  }
}

proof fn keeps_its_mirroring(change: Change, items: [Item], later: [Item], assembly: Id) {
  require has_taken_in(later, items, none, change)
  require tree.times_as(items, assembly, false) == 0, tree.times_as(later, assembly, false) == 0
  claim design.is_mirrored_in(assembly, later) == design.is_mirrored_in(assembly, items)

  keeps_the_assemblies(left_in(later, none, change), items, change, false)
  new_items_are_parts(change, none, false)
  prove assemblies_in(later, false) == assemblies_in(items, false)
  tree.places_are_counted(items, false, assembly)
  tree.places_are_counted(later, false, assembly)
  prove every place in places_in(items, false) {
    place.id != assembly or assemblies_in(items, false).has(place)
  }

  prove every place in places_in(later, false) {
    place.id != assembly or assemblies_in(later, false).has(place)
  }
}

spec fn assemblies_in(items: [Item], is_in_mirror: Bool) -> [Place] {
  places_in(items, is_in_mirror).filter(place => place.is_assembly)
}

proof fn new_items_are_parts(change: Change, parent: Id?, is_paired: Bool) {
  claim assemblies_in(new_items(change, parent), is_paired).is_empty()
}

proof fn keeps_the_assemblies(later: [Item], items: [Item], change: Change, is_in_mirror: Bool) {
  require are_left_of(later, items, change)
  claim assemblies_in(later, is_in_mirror) == assemblies_in(items, is_in_mirror)

  if items.last() is some(last) {
    spec rest = items[..items.size - 1]
    if last is :part(part) and change.replaces.has(part.id) {
      keeps_the_assemblies(later, rest, change, is_in_mirror)
    } else {
      keeps_the_assemblies(later[..later.size - 1], rest, change, is_in_mirror)
      if (later[later.size - 1], last) is (:assembly(new), :assembly(was)) {
        spec is_paired = is_in_mirror or was.is_mirrored
        keeps_the_assemblies(left_in(new.items, was.id, change), was.items, change, is_paired)
        new_items_are_parts(change, was.id, is_paired)
        prove assemblies_in(new.items, is_paired) == assemblies_in(was.items, is_paired)
      }
    }
  }
}

proof fn new_items_have_mass(
  change: Change,
  parent: Id?,
  is_paired: Bool,
  others: [Change],
  rates: Rates,
  column: Column,
) {
  require every addition in change.adds { not design.is_replaced(addition.part.id, others) }
  claim unreplaced(lines_for(new_items(change, parent), is_paired), others, rates, column)
    == added_to(
      change,
      parent,
      is_paired,
      (addition, is_both) => mass_of(addition, is_both, rates, column),
    )

  additions_have_mass(change.adds, parent, is_paired, others, rates, column)
}

proof fn additions_have_mass(
  adds: [Addition],
  parent: Id?,
  is_paired: Bool,
  others: [Change],
  rates: Rates,
  column: Column,
) {
  require every addition in adds { not design.is_replaced(addition.part.id, others) }
  claim unreplaced(
    lines_for(adds.filter(it => it.assembly == parent).map(it => Item.part(it.part)), is_paired),
    others,
    rates,
    column,
  ) == adds.sum(it => if it.assembly == parent { mass_of(it, is_paired, rates, column) } else { 0 })

  if adds.last() is some(last) {
    additions_have_mass(adds[..adds.size - 1], parent, is_paired, others, rates, column)
    prove unreplaced(lines_for([:part(last.part)], is_paired), others, rates, column)
      == mass_of(last, is_paired, rates, column)
  }
}

proof fn the_untouched_keep_their_mass(
  items: [Item],
  change: Change,
  is_in_mirror: Bool,
  worth: fn(Addition, Bool) -> Int,
) {
  require items.count(item => is_touched(item, change)) == 0
  claim every part in items.flat_map(item => counting.parts_of(item)) {
    not change.replaces.has(part.id)
  }

  claim added_among(change, places_in(items, is_in_mirror), worth) == 0

  if items.last() is some(last) {
    the_untouched_keep_their_mass(items[..items.size - 1], change, is_in_mirror, worth)
    if last is :assembly(assembly) {
      the_untouched_keep_their_mass(
        assembly.items,
        change,
        is_in_mirror or assembly.is_mirrored,
        worth,
      )
    }
  }
}

// An assembly with a reading is untouched here, so no share moves, and the rest is a plain sum.
proof fn moves_the_mass(
  later: [Item],
  items: [Item],
  change: Change,
  is_in_mirror: Bool,
  others: [Change],
  rates: Rates,
  column: Column,
) {
  require are_left_of(later, items, change), outdated_in(items, change).is_empty()
  require every addition in change.adds { not design.is_replaced(addition.part.id, others) }
  claim unreplaced(lines_for(later, is_in_mirror), others, rates, column)
    == surviving(lines_for(items, is_in_mirror), change, others, rates, column) + added_among(
      change,
      places_in(items, is_in_mirror),
      (addition, is_paired) => mass_of(addition, is_paired, rates, column),
    )

  if items.last() is some(last) {
    spec rest = items[..items.size - 1]
    if last is :part(part) and change.replaces.has(part.id) {
      moves_the_mass(later, rest, change, is_in_mirror, others, rates, column)
    } else {
      moves_the_mass(later[..later.size - 1], rest, change, is_in_mirror, others, rates, column)
      if (later[later.size - 1], last) is (:assembly(new), :assembly(was)) {
        moves_an_assembly(new, was, change, is_in_mirror, others, rates, column)
      }
    }
  }
}

proof fn moves_an_assembly(
  new: Assembly,
  was: Assembly,
  change: Change,
  is_in_mirror: Bool,
  others: [Change],
  rates: Rates,
  column: Column,
) {
  require are_left_of([:assembly(new)], [:assembly(was)], change)
  require outdated_within(:assembly(was), change).is_empty()
  require every addition in change.adds { not design.is_replaced(addition.part.id, others) }
  claim unreplaced(counting.lines_of(:assembly(new), is_in_mirror), others, rates, column)
    == surviving(counting.lines_of(:assembly(was), is_in_mirror), change, others, rates, column)
      + added_among(
        change,
        tree.places_of(:assembly(was), is_in_mirror),
        (addition, is_paired) => mass_of(addition, is_paired, rates, column),
      )

  if was.reading is none {
    spec is_paired = is_in_mirror or was.is_mirrored
    spec left = left_in(new.items, was.id, change)
    moves_the_mass(left, was.items, change, is_paired, others, rates, column)
    new_items_have_mass(change, was.id, is_paired, others, rates, column)
    prove lines_for(new.items, is_paired)
      == lines_for(left, is_paired) + lines_for(new_items(change, was.id), is_paired)
  } else {
    leaves_the_untouched([:assembly(new)], [:assembly(was)], change)
    the_untouched_keep_their_mass(
      [:assembly(was)],
      change,
      is_in_mirror,
      (addition, is_paired) => mass_of(addition, is_paired, rates, column),
    )
    counting.each_part_has_one_line([:assembly(was)], is_in_mirror)
    prove every line in counting.lines_of(:assembly(was), is_in_mirror) {
      not change.replaces.has(line.part.id)
    }
  }
}
