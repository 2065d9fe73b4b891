// The open project, which is saved in the browser, and what follows from it.
import storage
import extra/undo { History }
import ./keeping { Stamp }
import ./rules/growth
import ./rules/listing
import ./rules/movement { Version }
import ./rules/project { Project }
import ./rules/sample

pub var current = sample.main_gear()
pub var is_loading = true
pub var is_unreadable = false
pub var has_save_failed = false
var history = History<Project>.new(max_steps: 100)

// The save that this tab last showed or made, and its text if that couldn't be read.
var seen = Stamp {}
var unread: Text? = none

// How many edits this tab has made, and how many of those the browser has kept.
var edits = 0, kept_edits = 0

pub live design = @current.design
pub live version = Version(@design)
pub live ledger = @version.ledger
pub live totals = growth.total(@ledger.lines, @design.rates)
pub live rows = listing.rows(@version)
pub live has_unsaved_work = @edits != @kept_edits
pub live can_undo = @history.can_undo()
pub live can_redo = @history.can_redo()

// The issues are nearly all of a project's text, so they're only written out when they change.
live issues = @current.issues
live issues_text = project.issues_to_text(@issues)

// Makes an edit as one step for Undo. If it's refused, nothing changes.
pub fn change<E>(make_change: fn(edit Project) fails E) fails E {
  var next = copy @current
  make_change(edit next)
  if next == @current { return }
  @history.record(@current)
  set(next)
}

pub fn step_back() {
  var earlier = copy @current
  if @history.undo(edit earlier) { set(earlier) }
}

pub fn step_forward() {
  var later = copy @current
  if @history.redo(edit later) { set(later) }
}

fn set(take gear: Project) {
  @current = gear
  @edits += 1
  catch_up()
}

live other_tabs =
  storage.watch(keeping.key, on.outside_change: if not @has_unsaved_work { catch_up() })

task open_kept_project { catch_up() }

// Brings the browser up to date with this tab, or else this tab with the browser.
action catch_up() {
  queue if running

  if @has_unsaved_work { await save() } else { await take_in() }
  @is_loading = false
}

fn save() {
  made = @edits
  stamp = await keeping.save(@current.to_text_with(@issues_text), @unread)
  @has_save_failed = stamp is none
  (@seen, @kept_edits, @unread, @is_unreadable) = (stamp else return, made, none, false)
}

fn take_in() {
  made = @edits
  held = await keeping.look()
  stamp = held.stamp()
  if held.is_refused and not @is_loading { return }
  if stamp == @seen {
    if held.is_refused { @is_unreadable = true }
    return
  }

  text = if held.file is some(file) { await Files.read_text(file) } else { held.older }
  if made != @edits { return }
  gear = Project.from_text(text else "")
  (@seen, @is_unreadable, @unread) = (stamp, gear is none, if gear is none { text } else { none })
  @current = gear else sample.main_gear()

  // Undo would erase another tab's work, so its history ends when that tab saves.
  @history.clear()
}
