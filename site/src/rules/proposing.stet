// The edits that people make to a project's design changes.
import ./adoption { Adoption }
import ./changes { Addition, Change, Changes, times_proposed }
import ./counting { Line, grams_in, lines_for }
import ./design { Design, counted, holds_together, refers_to_listed }
import ./dues { Column, mass, mass_in }
import ./growth { Rates, predicted_in }
import ./parts { Assembly, Id, Item, unsaved }
import ./project { Project, is_in_order }
import ./refusals { Refusal }
import ./tree { Place, places_in }

part proofs/proposing

// Returns false if the change asked to be included, and was left out because of a rival.
pub fn save(edit current: Project, change: Change) -> ignorable Bool {
  claim if is_in_order(old current) { is_in_order(current) }
  claim if is_in_order(old current) {
    succeeds
      == (refers_to_listed(change, old current.design.items)
        and (change.id == unsaved
          or any known in old current.design.changes.all { known.id == change.id }))
  }

  earlier = copy current.design.changes.get(change.id)
  spots = tree.spots(current.design.items)
  proof project.fitting_is_being_listed(change, current.design.items, spots)
  if (change.id != unsaved and earlier is none) or not project.fits(change, spots) {
    fail Refusal.gone
  }

  var saved = change
  if saved.id == unsaved { saved.id = current.new_id() }
  give_ids(edit saved.adds, earlier?.adds else [], edit current)
  prove if is_in_order(old current) { refers_to_listed(saved, current.design.items) }
  prove if is_in_order(old current) {
    every id: Id {
      times_proposed(saved, id)
        <= (if earlier is some(known) { times_proposed(known, id) } else { 0 })
          + Int(old current.next_id <= id < current.next_id)
    }
  }

  current.design.changes.put(saved)
}

// A part keeps its id only if the change already had it. If another tab has gone back a step, a
// form may hold an id that's free again, or is now something else's.
fn give_ids(edit adds: List<Addition>, earlier: [Addition], edit current: Project) {
  claim identical(current, Project { ..old current, next_id: current.next_id })
  claim adds.map(it => it.assembly) == (old adds).map(it => it.assembly)
  claim old current.next_id <= current.next_id and every id: Id {
    adds.count(it => it.part.id == id)
      <= earlier.count(it => it.part.id == id) + Int(old current.next_id <= id < current.next_id)
  }

  var own_ids = earlier.map(it => it.part.id)
  for at, edit addition in adds {
    invariant old current.next_id <= current.next_id and every id: Id {
      adds[..at].count(it => it.part.id == id) + own_ids.count_of(id)
        <= earlier.count(it => it.part.id == id) + Int(old current.next_id <= id < current.next_id)
    }

    if own_ids.find(addition.part.id) is some(own) {
      own_ids.remove(own)
    } else {
      addition.part.id = current.new_id()
    }
  }
}

// Ticking changes in or out, or deleting one, leaves a project in order too.
pub proof fn ticks_and_deletions_keep_order(current: Project, later: Changes, deleted: Id) {
  require is_in_order(current)
  require changes.differ_only_in_ticks(later.all, current.design.changes.all)
    or later.all == current.design.changes.all.filter(change => change.id != deleted)

  claim is_in_order(Project { ..current, design: Design { ..current.design, changes: later } })

  prove every id: Id {
    later.all.sum(change => times_proposed(change, id))
      <= current.design.changes.all.sum(change => times_proposed(change, id))
  }
}

// Makes a change part of the list for good. Its rivals go, having nothing left to replace, and so
// do the readings of assemblies that are no longer what was on the scale.
pub fn adopt(edit current: Project, id: Id) {
  spec before = old current.design
  claim if fails { identical(current, old current) }
  claim if is_in_order(old current) { is_in_order(current) }
  claim if succeeds {
    any change in before.changes.all {
      change.id == id and is_adoption(change, before, current.design)
    }
  }

  claim current.issues == old current.issues

  // An open change is only ever refused for making the list too deep.
  claim if is_in_order(old current) and any change in before.changes.all { change.id == id } {
    succeeds or fails Refusal.too_deep
  }

  change = copy (current.design.changes.get(id) else fail Refusal.gone)
  spots = tree.spots(current.design.items)
  proof project.fitting_is_being_listed(change, current.design.items, spots)
  if not project.fits(change, spots) { fail Refusal.gone }

  items = with_change(current.design.items, none, change)
  if project.is_too_deep(items) { fail Refusal.too_deep }

  record = Adoption(change, current.design)
  edit gear = current.design
  gear.items = items
  gear.changes.settle(change)
  gear.adoptions.push(record)
  gear.adopted.push(copy change)
  proof if is_in_order(old current) { adopting_keeps_ids_apart(change, old current.design, gear) }
}

// The change has joined the list, its rivals have gone, and every other change is as it was.
pub spec fn is_adoption(change: Change, before: Design, after: Design) -> Bool {
  has_taken_in(after.items, before.items, none, change)
    and after.changes.all == changes.outliving(change, before.changes.all)
    and after.adopted == before.adopted + [change]
    and (after.rates, after.hinge, after.target) == (before.rates, before.hinge, before.target)
}

// Unless it clears a reading, adopting a ticked change doesn't move a total by a gram.
pub proof fn adopting_keeps_the_totals(change: Change, before: Design, after: Design) {
  require holds_together(before), before.changes.all.has(change), change.is_included
  require is_adoption(change, before, after), outdated_in(before.items, change).is_empty()

  claim grams_in(counted(after)) == grams_in(counted(before))
  claim predicted_in(counted(after), after.rates) == predicted_in(counted(before), before.rates)

  keeps_the_total(change, before, after, before.rates, :basic)
  keeps_the_total(change, before, after, before.rates, :predicted)
}

// An assembly that still has a reading is just what was weighed, and one that the change has
// nothing to do with loses nothing.
pub proof fn adopting_leaves_no_stale_reading(later: Assembly, earlier: Assembly, change: Change) {
  require are_left_of([:assembly(later)], [:assembly(earlier)], change)

  claim later.reading is none or later == earlier
  claim is_touched(:assembly(earlier), change) or later == earlier

  leaves_the_untouched([:assembly(later)], [:assembly(earlier)], change)
}

// Whether `later` is what's left of an assembly's `items`, followed by the parts that the change
// puts there.
pub spec fn has_taken_in(later: [Item], items: [Item], parent: Id?, change: Change) -> Bool {
  later == left_in(later, parent, change) + new_items(change, parent)
    and are_left_of(left_in(later, parent, change), items, change)
}

// The replaced parts have gone, and each assembly has taken in the change.
pub spec fn are_left_of(later: [Item], items: [Item], change: Change) -> Bool {
  last = items.last() else return later.is_empty()
  if last is :part(part) and change.replaces.has(part.id) {
    return are_left_of(later, items[..items.size - 1], change)
  }

  now = later.last() else return false
  are_left_of(later[..later.size - 1], items[..items.size - 1], change) and match (now, last) {
    (:assembly(new), :assembly(was)) => {
      reading = if is_touched(last, change) { none } else { was.reading }
      left = left_in(new.items, was.id, change)
      new == Assembly { ..was, reading, items: new.items }
        and new.items == left + new_items(change, was.id)
        and are_left_of(left, was.items, change)
    }
    else => now == last
  }
}

// An assembly's items, without the parts that the change has put there.
spec fn left_in(later: [Item], parent: Id?, change: Change) -> [Item] {
  later[..max(later.size - new_items(change, parent).size, 0)]
}

pub spec fn new_items(change: Change, parent: Id?) -> [Item] {
  change.adds.filter(it => it.assembly == parent).map(it => Item.part(it.part))
}

// The items of the assembly `parent`, or of the top for none, once the change is part of the list.
fn with_change(items: [Item], parent: Id?, change: Change) -> List<Item> {
  claim has_taken_in(result, items, parent, change)

  var kept = List<Item>()
  for at, item in items {
    invariant are_left_of(kept, items[..at], change)

    match item {
      :part(part) => if not change.replaces.has(part.id) { kept.push(item) }
      :assembly(assembly) => kept.push(:assembly(Assembly {
        ..assembly,
        reading: if touches(change, item) { none } else { assembly.reading },
        items: with_change(assembly.items, assembly.id, change),
      }))
    }
  }

  kept + change.adds.filter(it => it.assembly == parent).map(it => Item.part(it.part))
}

// The weighed assemblies that a change takes a part out of or puts one into.
pub fn outdated_readings(items: [Item], change: Change) -> List<Assembly> {
  claim result == outdated_in(items, change)

  var found = List<Assembly>()
  for item in items {
    :assembly(assembly) = item else continue
    if assembly.reading is not none and touches(change, item) { found.push(assembly) }
    found.append(outdated_readings(assembly.items, change))
  }

  found
}

fn touches(change: Change, item: Item) -> Bool {
  claim result == is_touched(item, change)

  match item {
    :part(part) => change.replaces.has(part.id)
    :assembly(assembly) => change.adds.any(it => it.assembly == assembly.id)
      or assembly.items.any(inner => touches(change, inner))
  }
}

pub spec fn is_touched(item: Item, change: Change) -> Bool {
  match item {
    :part(part) => change.replaces.has(part.id)
    :assembly(assembly) => (any addition in change.adds { addition.assembly == assembly.id })
      or assembly.items.count(inner => is_touched(inner, change)) > 0
  }
}

pub spec fn outdated_in(items: [Item], change: Change) -> [Assembly] {
  items.flat_map(item => outdated_within(item, change))
}

spec fn outdated_within(item: Item, change: Change) -> [Assembly] {
  :assembly(assembly) = item else return []
  own: [Assembly] = if assembly.reading is not none and is_touched(item, change) {
    [assembly]
  } else {
    []
  }

  own + assembly.items.flat_map(inner => outdated_within(inner, change))
}
