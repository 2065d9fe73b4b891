part of listing

// Whether what the lister looks up is true of this design.
spec fn knows(lister: Lister, gear: Design) -> Bool {
  lister.rates == gear.rates
    and (every parent: Id? {
      (lister.additions.get(parent) else []) == added_to(parent, gear.changes.all)
    })
    and every id, line in lister.lines {
      lines_named(id, gear)
        == if lister.standings.get(id) is some(:replaced_by(_)) { [] } else { [line] }
    }
}

// Whether the lister has done nothing but add right rows for these items.
spec fn has_listed(now: Lister, earlier: Lister, items: [Item], gear: Design) -> Bool {
  identical(now, Lister { ..earlier, rows: now.rows })
    and if knows(earlier, gear) {
      every row in now.rows { earlier.rows.has(row) or is_right(row, items, gear) }
    }
}

spec fn are_additions(found: Map<Id?, List<Item>>, adds: [Addition]) -> Bool {
  every parent: Id? {
    (found.get(parent) else [])
      == adds.filter(it => it.assembly == parent).map(it => Item.part(it.part))
  }
}

spec fn takes_out(effects: [Effect], id: Id) -> Bool {
  any effect in effects {
    any line in effect.taken_out { line.part.id == id }
  }
}

spec fn puts_in(effects: [Effect], id: Id) -> Bool {
  any effect in effects {
    any line in effect.put_in { line.part.id == id }
  }
}

spec fn are_standings(found: Map<Id, Standing>, effects: [Effect]) -> Bool {
  every id: Id {
    if found.get(id) is some(:replaced_by(_)) {
      takes_out(effects, id)
    } else {
      not takes_out(effects, id) or puts_in(effects, id)
    }
  }
}

proof fn added_are_parts(parent: Id?, gear: Design) {
  spec added = added_to(parent, gear.changes.all)
  claim every new in added { new is :part(_) }
  claim added.flat_map(new => counted_for(new, gear))
    == added.flat_map(new => lines_named(new.id(), gear))
}

proof fn starts_out_knowing(lister: Lister, version: Version, ticked: [Effect]) {
  require holds_together(version.design), lister.rates == version.design.rates
  require ticked == version.ledger.effects.filter(effect => effect.change.is_included)
  require are_standings(lister.standings, ticked),
    are_additions(lister.additions, ticked.flat_map(effect => effect.change.adds))
  require every id, line in lister.lines {
    line.part.id == id and (version.ledger.listed + ticked.flat_map(it => it.put_in)).has(line)
  }

  claim knows(lister, version.design)

  spec gear = version.design
  prove every parent: Id? {
    (lister.additions.get(parent) else []) == added_to(parent, gear.changes.all)
  } by {
    adds_alike(version.ledger.effects, parent)
  }

  design.puts_in_alike(version.ledger.effects, gear.items)
  prove every id, line in lister.lines {
    lines_named(id, gear)
      == if lister.standings.get(id) is some(:replaced_by(_)) { [] } else { [line] }
  } by {
    stands_rightly(line, version, ticked)
  }
}

proof fn adds_alike(effects: [Effect], parent: Id?) {
  claim effects
      .filter(effect => effect.change.is_included)
      .flat_map(effect => effect.change.adds)
      .filter(it => it.assembly == parent)
      .map(it => Item.part(it.part))
    == added_to(parent, effects.map(effect => effect.change))

  if not effects.is_empty() { adds_alike(effects[..effects.size - 1], parent) }
}

proof fn stands_rightly(line: Line, version: Version, ticked: [Effect]) {
  require holds_together(version.design)
  require ticked == version.ledger.effects.filter(effect => effect.change.is_included)
  require version.ledger.listed.has(line)
    or design.new_lines(version.design.changes.all, version.design.items).has(line)
  claim not (takes_out(ticked, line.part.id) and puts_in(ticked, line.part.id))
  claim lines_named(line.part.id, version.design)
    == if takes_out(ticked, line.part.id) { [] } else { [line] }

  spec (gear, id) = (version.design, line.part.id)
  spec new = design.new_lines(gear.changes.all, gear.items)
  design.puts_in_alike(version.ledger.effects, gear.items)
  design.no_part_counts_twice(gear, id)

  // The part has one line, which is either listed or new.
  prove version.ledger.listed.count(it => it.part.id == id) + new.count(it => it.part.id == id)
      <= 1 by {
    design.lines_are_counted(gear.items, false, id)
    design.new_lines_are_counted(gear.changes.all, gear.items, id)
  }

  prove puts_in(ticked, id) == any it in new { it.part.id == id }
  takes_out_the_replaced(version.ledger.effects, gear.items, id)
  prove lines_named(id, gear).size <= 1
}

proof fn takes_out_the_replaced(effects: [Effect], items: [Item], id: Id) {
  require every effect in effects { effect.taken_out == design.lines_out(effect.change, items) }
  claim takes_out(effects.filter(effect => effect.change.is_included), id)
    == (design.is_replaced(id, effects.map(effect => effect.change))
      and any line in counting.lines_for(items, false) { line.part.id == id })

  prove every effect in effects {
    (any line in effect.taken_out { line.part.id == id })
      == (effect.change.replaces.has(id)
        and any line in counting.lines_for(items, false) { line.part.id == id })
  }
}
