// The edits that people make to a project's design changes.
import ./adoption { Adoption }
import ./changes { Change }
import ./design { Design }
import ./parts { Assembly, Id }
import ./project { Project, Refusal, unsaved }
import ./tree

// Returns false if the change asked to be included, and was left out because of a rival.
pub fn save(edit current: Project, change: Change) -> ignorable Bool {
  is_known = change.id == unsaved or current.design.changes.get(change.id) is not none
  if not is_known or not project.fits(change, tree.spots(current.design.items)) {
    fail Refusal.gone
  }

  var saved = change
  if saved.id == unsaved { saved.id = current.new_id() }

  // If another tab has gone back a step, a form may hold an id that's no longer this change's.
  var own_ids = (current.design.changes.get(change.id)?.adds else []).map(it => it.part.id)
  for edit addition in saved.adds {
    if own_ids.find(addition.part.id) is some(at) {
      own_ids.remove(at)
    } else {
      addition.part.id = current.new_id()
    }
  }

  current.design.changes.put(saved)
}

// Makes a change part of the list for good. Its rivals go, having nothing left to replace, and so
// do the readings of assemblies that are no longer what was on the scale.
pub fn adopt(edit current: Project, id: Id) {
  change = copy (current.design.changes.get(id) else fail Refusal.gone)
  var design = copy current.design
  for weighed in outdated_readings(design, change) {
    tree.change_assembly(edit design.items, weighed.id, assembly => assembly.reading = none)
  }

  for addition in change.adds {
    if not tree.insert(edit design.items, :part(addition.part), addition.assembly) {
      fail Refusal.gone
    }
  }

  for part in change.replaces { _ = tree.take_out(edit design.items, part) }
  if project.is_too_deep(design.items) { fail Refusal.too_deep }

  for settled in design.changes.rivals(change) + [change] { design.changes.remove(settled.id) }
  design.adoptions.push(Adoption(change, current.design))
  design.adopted.push(change)
  current.design = design
}

// The weighed assemblies that a change takes a part out of or puts one into.
pub fn outdated_readings(design: Design, change: Change) -> List<Assembly> {
  touched = change.refers_to()
  tree.ids(design.items).filter_map(id => {
    some(:assembly(assembly)) = tree.find(design.items, id) else return none
    is_touched = tree.ids([:assembly(assembly)]).any(inner => touched.has(inner))
    if is_touched and assembly.reading is not none { some(assembly) } else { none }
  })
}
