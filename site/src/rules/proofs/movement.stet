part of movement

spec fn indexes(by_id: Map<Id, Line>, lines: [Line]) -> Bool {
  (every line in lines { by_id.has(line.part.id) })
    and every id, line in by_id { line.part.id == id and lines.has(line) }
}

spec fn replaces_again(change: Change, part: Id, earlier: [Change]) -> Bool {
  change.replaces.has(part)
    and earlier.first_where(other => other.id == change.id) is some(was)
    and was.replaces.has(part)
}

// What `Blame.new` finds out, where nothing has been adopted.
spec fn is_fair(blame: Blame, before: Version, after: Version) -> Bool {
  blame.span.adoptions.is_empty()
    and indexes(blame.span.first, before.ledger.listed)
    and indexes(blame.span.last, after.ledger.listed)
    and (every id: Id {
      blame.replaced.get(id) == dues.keeper(id, before.design, after.design)
    })
    and knows_bringers(blame.proposed, before.design)
    and knows_bringers(blame.proposed, after.design)
}

spec fn knows_bringers(proposed: Map<Id, Id>, gear: Design) -> Bool {
  every change in gear.changes.all {
    not change.is_included
      or every addition in change.adds { proposed.get(addition.part.id) == change.id }
  }
}

spec fn cause_for(part: Id, ledger: Ledger, blame: Blame) -> Cause {
  if ledger.spots.get(part) is some(spot) { return blame.cause_of(part, spot.within) }
  :change(blame.proposed.get(part) else 0)
}

spec fn share_of(line: Line, ledger: Ledger, blame: Blame, cause: Cause, column: Column) -> Int {
  if cause_for(line.part.id, ledger, blame) == cause { mass(line, blame.rates, column) } else { 0 }
}

spec fn blamed(lines: [Line], ledger: Ledger, blame: Blame, cause: Cause, column: Column) -> Int {
  lines.sum(line => share_of(line, ledger, blame, cause, column))
}

spec fn given_back(
  lines: [Line],
  change: Id,
  ledger: Ledger,
  blame: Blame,
  cause: Cause,
  column: Column,
) -> Int {
  blamed(lines, ledger, blame, cause, column)
    - if cause == :change(change) { mass_in(lines, blame.rates, column) } else { 0 }
}

spec fn credited(
  effects: [design.Effect],
  ledger: Ledger,
  blame: Blame,
  cause: Cause,
  column: Column,
) -> Int {
  effects.sum(effect => if effect.change.is_included {
    given_back(effect.taken_out, effect.change.id, ledger, blame, cause, column)
  } else {
    0
  })
}

// What `postings_for` posts under one cause.
spec fn split(ledger: Ledger, blame: Blame, cause: Cause, column: Column) -> Int {
  blamed(ledger.lines, ledger, blame, cause, column)
    + credited(ledger.effects, ledger, blame, cause, column)
}

proof fn both_split_fairly(before: Version, after: Version, blame: Blame) {
  require design.holds_together(before.design), design.holds_together(after.design)
  require is_fair(blame, before, after), blame.rates == after.design.rates
  claim every cause: Cause {
    every column: Column {
      split(after.ledger, blame, cause, column) - split(before.ledger, blame, cause, column)
        == if cause == :rates { 0 } else { dues.due(cause, column, before, after) }
    }
  } by {
    splits_fairly(before, before, after, blame, cause, column)
    splits_fairly(after, before, after, blame, cause, column)
    settings_hold_no_part(before, before, after, cause, column)

    // Nor do the rates or the hinge hold a part of the later design.
    settings_hold_no_part(after, before, after, cause, column)
  }
}

proof fn settings_hold_no_part(
  version: Version,
  before: Version,
  after: Version,
  cause: Cause,
  column: Column,
) {
  claim if cause is :rates | :hinge { dues.held(cause, column, version, before, after) == 0 }
}

// `postings_for` starts from the lines that count, and `held` from the list. They meet because the
// replaced lines are given back.
proof fn splits_fairly(
  version: Version,
  before: Version,
  after: Version,
  blame: Blame,
  cause: Cause,
  column: Column,
) {
  require design.holds_together(before.design),
    design.holds_together(after.design),
    design.holds_together(version.design)
  require is_fair(blame, before, after),
    blame.rates == after.design.rates,
    knows_bringers(blame.proposed, version.design)
  claim split(version.ledger, blame, cause, column)
    == dues.held(cause, column, version, before, after)

  spec (gear, ledger) = (version.design, version.ledger)
  design.has_its_ids(gear)
  design.changes_add_up(
    gear.changes.all,
    gear.items,
    line => share_of(line, ledger, blame, cause, column),
  )

  prove every change in gear.changes.all {
    not change.is_included or has_its_new_parts(change, gear, ledger, blame, cause, column)
  } by {
    if change.is_included {
      new_parts_are_their_changes(change, gear, ledger, blame, cause, column)
    }
  }

  credits_add_up(ledger.effects, gear, ledger, blame, cause, column)
  listed_parts_answer(gear.items, ledger, before, after, blame, cause, column)
  prove ledger.effects.map(effect => effect.change) == gear.changes.all
  prove ledger.lines == design.counted(gear)
}

spec fn has_its_new_parts(
  change: Change,
  gear: Design,
  ledger: Ledger,
  blame: Blame,
  cause: Cause,
  column: Column,
) -> Bool {
  blamed(design.lines_in(change, gear.items), ledger, blame, cause, column)
    == if cause == :change(change.id) {
      mass_in(design.lines_in(change, gear.items), blame.rates, column)
    } else {
      0
    }
}

// A change's new parts aren't listed, so they go under that change.
proof fn new_parts_are_their_changes(
  change: Change,
  gear: Design,
  ledger: Ledger,
  blame: Blame,
  cause: Cause,
  column: Column,
) {
  require design.holds_together(gear), gear.changes.all.has(change)
  require tree.are_spots_of(ledger.spots, tree.places_in(gear.items, false))
  require every addition in change.adds { blame.proposed.get(addition.part.id) == change.id }
  claim has_its_new_parts(change, gear, ledger, blame, cause, column)

  prove every addition in change.adds { not ledger.spots.has(addition.part.id) } by {
    prove changes.times_proposed(change, addition.part.id) > 0
    tree.the_listed_have_spots(ledger.spots, gear.items, addition.part.id)
  }

  prove every line in design.lines_in(change, gear.items) {
    cause_for(line.part.id, ledger, blame) == :change(change.id)
  }
}

proof fn listed_parts_answer(
  items: [parts.Item],
  ledger: Ledger,
  before: Version,
  after: Version,
  blame: Blame,
  cause: Cause,
  column: Column,
) {
  require design.holds_together(before.design), design.holds_together(after.design)
  require is_fair(blame, before, after), blame.rates == after.design.rates
  require ledger.listed == counting.lines_for(items, false)
  require tree.are_spots_of(ledger.spots, tree.places_in(items, false))
  claim blamed(ledger.listed, ledger, blame, cause, column)
    == dues.answered(cause, column, ledger, before, after)

  prove every line in ledger.listed {
    cause_for(line.part.id, ledger, blame)
      == dues.answering(line.part.id, ledger.spots.get(line.part.id)?.within else [], before, after)
  } by {
    design.lines_are_counted(items, false, line.part.id)
    tree.the_listed_have_spots(ledger.spots, items, line.part.id)
    answers_alike(line.part.id, ledger.spots[line.part.id].within, before, after, blame)
  }
}

proof fn finds_the_keepers(replaced: Map<Id, Id>, before: Design, after: Design, part: Id) {
  require every was in before.changes.all {
    every done in after.adopted { done.id != was.id }
  }

  require are_keepers(replaced, ticked(before), ticked(after) + after.adopted)
  claim replaced.get(part) == dues.keeper(part, before, after)

  prove every now in after.changes.all {
    (now.is_included and replaces_again(now, part, ticked(before)))
      == dues.keeps_out(now, part, before)
  }

  if after.changes.all.first_where(now => dues.keeps_out(now, part, before)) is some(found) {
    prove (ticked(after) + after.adopted).has(found)
  }
}

proof fn finds_the_bringers(proposed: Map<Id, Id>, before: Design, after: Design) {
  require dues.are_comparable(before, after), are_bringers(proposed, ticked(before) + ticked(after))
  claim knows_bringers(proposed, before) and knows_bringers(proposed, after)

  prove every change in ticked(before) + ticked(after) {
    every addition in change.adds { proposed.get(addition.part.id) == change.id }
  } by {
    prove every other in ticked(before) + ticked(after) {
      other.id == change.id or not dues.brings(other, addition.part.id)
    } by {
      has_one_bringer(before, change, other, addition.part.id)
      has_one_bringer(after, change, other, addition.part.id)
    }
  }
}

proof fn has_one_bringer(gear: Design, one: Change, other: Change, part: Id) {
  require design.holds_together(gear)
  claim if gear.changes.all.has(one)
      and gear.changes.all.has(other)
      and dues.brings(one, part)
      and dues.brings(other, part) {
    one == other
  }

  prove design.times_used(gear, part) <= 1
  prove every change in gear.changes.all {
    not dues.brings(change, part) or changes.times_proposed(change, part) > 0
  }

  prove gear.changes.all.count(change => dues.brings(change, part))
    <= gear.changes.all.sum(change => changes.times_proposed(change, part))
}

spec fn ticked(gear: Design) -> [Change] { gear.changes.all.filter(change => change.is_included) }

spec fn are_bringers(found: Map<Id, Id>, proposals: [Change]) -> Bool {
  (every part, id in found {
    any change in proposals { change.id == id and dues.brings(change, part) }
  })
    and every change in proposals {
      every addition in change.adds { found.has(addition.part.id) }
    }
}

spec fn are_keepers(found: Map<Id, Id>, earlier: [Change], later: [Change]) -> Bool {
  (every part, id in found {
    any change in later { change.id == id and replaces_again(change, part, earlier) }
  })
    and every change in later {
      every part in change.replaces { found.has(part) or not replaces_again(change, part, earlier) }
    }
}

proof fn credits_add_up(
  effects: [design.Effect],
  gear: Design,
  ledger: Ledger,
  blame: Blame,
  cause: Cause,
  column: Column,
) {
  require every effect in effects {
    effect.taken_out == design.lines_out(effect.change, gear.items)
  }

  require every effect in effects {
    not effect.change.is_included
      or has_its_new_parts(effect.change, gear, ledger, blame, cause, column)
  }

  spec in_force = effects.map(effect => effect.change).filter(change => change.is_included)
  claim credited(effects, ledger, blame, cause, column) + in_force.sum(
    change => blamed(design.lines_in(change, gear.items), ledger, blame, cause, column)
      - blamed(design.lines_out(change, gear.items), ledger, blame, cause, column)
  )
    == in_force.sum(change => if cause == :change(change.id) {
      dues.worth(change, gear, blame.rates, column)
    } else {
      0
    })

  if not effects.is_empty() {
    credits_add_up(effects[..effects.size - 1], gear, ledger, blame, cause, column)
  }
}

proof fn answers_alike(part: Id, around: [Id], before: Version, after: Version, blame: Blame) {
  require design.holds_together(before.design), design.holds_together(after.design)
  require is_fair(blame, before, after)
  claim blame.cause_of(part, around) == dues.answering(part, around, before, after)

  design.has_its_ids(before.design)
  design.has_its_ids(after.design)
  design.lines_are_counted(before.design.items, false, part)
  design.lines_are_counted(after.design.items, false, part)
  prove every id: Id {
    (blame.span.first.get(part)?.weighed_in == id) == dues.is_under(part, id, before)
  }

  prove every id: Id {
    (blame.span.last.get(part)?.weighed_in == id) == dues.is_under(part, id, after)
  }
}
