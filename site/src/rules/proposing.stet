// The edits that people make to a project's design changes.
import ./changes { Addition, Change }
import ./project { Project, Refusal, unsaved }
import ./tree

// Returns false if the change asked to be included, and was left out because of a rival.
pub fn save(edit current: Project, change: Change) -> ignorable Bool {
  is_known = change.id == unsaved or current.design.changes.get(change.id) is not none
  if not is_known or not project.fits(change, tree.spots(current.design.items)) {
    fail Refusal.gone
  }

  var saved = change
  if saved.id == unsaved { saved.id = current.new_id() }
  for edit addition in saved.adds {
    if addition.part.id == unsaved { addition.part.id = current.new_id() }
  }

  current.design.changes.put(saved)
}
