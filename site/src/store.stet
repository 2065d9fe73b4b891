// The open project, which is saved in the browser, and what follows from it.
import storage
import extra/undo { History }
import ./rules/growth
import ./rules/listing
import ./rules/movement { Version }
import ./rules/project { Project }
import ./rules/sample

var history = History<Project>.new(max_steps: 100)

// Undo would erase another tab's work, so its history ends when that tab saves.
live slot = storage.slot(
  "project",
  sample.main_gear(),
  from_text: Project.from_text,
  to_text: Project.to_text,
  shows_notice: false,
  on.outside_change: @history.clear(),
)

pub live current = @slot.value
pub live design = @current.design
pub live version = Version(@design)
pub live ledger = @version.ledger
pub live totals = growth.total(@ledger.lines, @design.rates)
pub live rows = listing.rows(@version)
pub live is_unreadable = @slot.is_unreadable
pub live has_save_failed = @slot.has_failed
pub live can_undo = @history.can_undo()
pub live can_redo = @history.can_redo()

// Makes an edit as one step for Undo. If it's refused, nothing changes.
pub fn change<E>(make_change: fn(edit Project) fails E) fails E {
  var next = copy @current
  make_change(edit next)
  if next == @current { return }
  @history.record(@current)
  @slot.set(next)
}

pub fn step_back() {
  var earlier = copy @current
  if @history.undo(edit earlier) { @slot.set(earlier) }
}

pub fn step_forward() {
  var later = copy @current
  if @history.redo(edit later) { @slot.set(later) }
}
