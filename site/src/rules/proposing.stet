// The edits that people make to a project's design changes.
import ./adoption { Adoption }
import ./changes { Addition, Change, Changes, times_proposed }
import ./design { Design, refers_to_listed }
import ./parts { Assembly, Id }
import ./project { Project, Refusal, is_in_order, unsaved }
import ./tree

// Returns false if the change asked to be included, and was left out because of a rival.
pub fn save(edit current: Project, change: Change) -> ignorable Bool {
  claim if is_in_order(old current) { is_in_order(current) }
  claim if is_in_order(old current) {
    succeeds
      == (refers_to_listed(change, old current.design.items)
        and (change.id == unsaved
          or any known in old current.design.changes.all { known.id == change.id }))
  }

  earlier = copy current.design.changes.get(change.id)
  spots = tree.spots(current.design.items)
  proof project.fitting_is_being_listed(change, current.design.items, spots)
  if (change.id != unsaved and earlier is none) or not project.fits(change, spots) {
    fail Refusal.gone
  }

  var saved = change
  if saved.id == unsaved { saved.id = current.new_id() }
  give_ids(edit saved.adds, earlier?.adds else [], edit current)
  prove if is_in_order(old current) { refers_to_listed(saved, current.design.items) }
  prove if is_in_order(old current) {
    every id: Id {
      times_proposed(saved, id)
        <= (if earlier is some(known) { times_proposed(known, id) } else { 0 })
          + Int(old current.next_id <= id < current.next_id)
    }
  }

  current.design.changes.put(saved)
}

// A part keeps its id only if the change already had it. If another tab has gone back a step, a
// form may hold an id that's free again, or is now something else's.
fn give_ids(edit adds: List<Addition>, earlier: [Addition], edit current: Project) {
  claim identical(current, Project { ..old current, next_id: current.next_id })
  claim adds.map(it => it.assembly) == (old adds).map(it => it.assembly)
  claim old current.next_id <= current.next_id and every id: Id {
    adds.count(it => it.part.id == id)
      <= earlier.count(it => it.part.id == id) + Int(old current.next_id <= id < current.next_id)
  }

  var own_ids = earlier.map(it => it.part.id)
  for at, edit addition in adds {
    invariant identical(current, Project { ..old current, next_id: current.next_id })
    invariant adds.map(it => it.assembly) == (old adds).map(it => it.assembly)
    invariant old current.next_id <= current.next_id and every id: Id {
      adds[..at].count(it => it.part.id == id) + own_ids.count_of(id)
        <= earlier.count(it => it.part.id == id) + Int(old current.next_id <= id < current.next_id)
    }

    if own_ids.find(addition.part.id) is some(own) {
      own_ids.remove(own)
    } else {
      addition.part.id = current.new_id()
    }
  }
}

// Ticking changes in or out, or deleting one, leaves a project in order too.
pub proof fn ticks_and_deletions_keep_order(current: Project, later: Changes, deleted: Id) {
  require is_in_order(current)
  require changes.differ_only_in_ticks(later.all, current.design.changes.all)
    or later.all == current.design.changes.all.filter(change => change.id != deleted)

  claim is_in_order(Project { ..current, design: Design { ..current.design, changes: later } })

  prove every id: Id {
    later.all.sum(change => times_proposed(change, id))
      <= current.design.changes.all.sum(change => times_proposed(change, id))
  }
}

// Makes a change part of the list for good. Its rivals go, having nothing left to replace, and so
// do the readings of assemblies that are no longer what was on the scale.
pub fn adopt(edit current: Project, id: Id) {
  change = copy (current.design.changes.get(id) else fail Refusal.gone)
  var design = copy current.design
  for weighed in outdated_readings(design, change) {
    tree.change_assembly(edit design.items, weighed.id, assembly => assembly.reading = none)
  }

  for addition in change.adds {
    if not tree.insert(edit design.items, :part(addition.part), addition.assembly) {
      fail Refusal.gone
    }
  }

  for part in change.replaces { _ = tree.take_out(edit design.items, part) }
  if project.is_too_deep(design.items) { fail Refusal.too_deep }

  for settled in design.changes.rivals(change) + [change] { design.changes.remove(settled.id) }
  design.adoptions.push(Adoption(change, current.design))
  design.adopted.push(change)
  current.design = design
}

// The weighed assemblies that a change takes a part out of or puts one into.
pub fn outdated_readings(design: Design, change: Change) -> List<Assembly> {
  touched = change.refers_to()
  tree.ids(design.items).filter_map(id => {
    some(:assembly(assembly)) = tree.find(design.items, id) else return none
    is_touched = tree.ids([:assembly(assembly)]).any(inner => touched.has(inner))
    if is_touched and assembly.reading is not none { some(assembly) } else { none }
  })
}
