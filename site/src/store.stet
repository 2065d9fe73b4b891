// The open project, which is saved in the browser, and what follows from it.
import storage
import extra/undo { History }
import widgets/toasts
import ./keeping { Stamp }
import ./rules/growth
import ./rules/listing
import ./rules/movement { Version }
import ./rules/project { Project }
import ./rules/sample

pub var current = sample.main_gear()
pub var is_loading = true
pub var is_unreadable = false
pub var has_save_failed = false
var history = History<Project>.new(max_steps: 100)

// The save that this tab last showed or made, and its text if that couldn't be read.
var seen = Stamp {}
var unread: Text? = none

// What the browser held when this tab last looked.
var latest = Stamp {}

// How many edits this tab has made, and how many of those the browser has kept.
var edits = 0, kept_edits = 0

pub live design = @current.design
pub live version = Version(@design)
pub live ledger = @version.ledger
pub live totals = growth.total(@ledger.lines, @design.rates)
pub live rows = listing.rows(@version)
pub live has_unsaved_work = @edits != @kept_edits
pub live is_overtaken = not @seen.covers(@latest)
pub live can_undo = @history.can_undo()
pub live can_redo = @history.can_redo()

// The issues are nearly all of a project's text, so they're only written out when they change.
live issues = @current.issues
live issues_text = project.issues_to_text(@issues)

// Makes an edit as one step for Undo. If it's refused, nothing changes.
pub fn change<E>(make_change: fn(edit Project) fails E) fails E {
  var next = copy @current
  make_change(edit next)
  if next == @current { return }
  @history.record(@current)
  set(next)
}

pub fn step_back() {
  var earlier = copy @current
  if @history.undo(edit earlier) { set(earlier) }
}

pub fn step_forward() {
  var later = copy @current
  if @history.redo(edit later) { set(later) }
}

// These two settle which project stands, once this tab is overtaken by another's save.
pub fn keep_own() {
  (@seen, @has_save_failed) = (@latest, false)
  set(@current)
}

pub fn take_other() { catch_up(is_chosen: true) }

fn set(take gear: Project) {
  @current = gear
  @edits += 1
  catch_up()
}

live other_tabs = storage.watch(keeping.key, on.outside_change: catch_up())

task open_kept_project { catch_up() }

// Brings the browser up to date with this tab, or else this tab with the browser.
action catch_up(is_chosen: Bool = false) {
  queue if running

  if is_chosen or not @has_unsaved_work {
    await take_in(is_chosen)
  } else if not await keeping.with_lock(() => await save()) {
    @has_save_failed = true
  }

  @is_loading = false
}

fn save() {
  made = @edits
  outcome = await keeping.save(@current.to_text_with(@issues_text), @seen, @unread)
  @has_save_failed = outcome is not :saved(_)
  match outcome {
    :saved(stamp) => {
      (@seen, @latest, @kept_edits) = (stamp, stamp, made)
      (@unread, @is_unreadable) = (none, false)
    }
    :overtaken(stamp) => @latest = stamp
    :refused => {}
  }
}

fn take_in(is_chosen: Bool) {
  made = @edits
  held = await keeping.look()
  news = await keeping.news(held, @seen, is_chosen)

  // An edit that was made meanwhile isn't thrown away. Its save will find that it's overtaken.
  if made != @edits { return }
  match news {
    :nothing => {}
    :unreadable => return fail_to_read(is_chosen)
    :found(text, stamp) => {
      gear = Project.from_text(text)
      if gear is none and is_chosen { return fail_to_read(is_chosen) }
      (@is_unreadable, @unread) = (gear is none, if gear is none { text } else { none })
      (@seen, @kept_edits, @has_save_failed) = (stamp, made, false)
      @current = gear else sample.main_gear()

      // Undo would erase another tab's work, so its history ends when that tab saves.
      @history.clear()
    }
  }

  @latest = held.stamp

  // What was chosen from local storage has yet to take the file's place.
  if is_chosen and held.stamp.older is not none { set(@current) }
}

fn fail_to_read(is_chosen: Bool) {
  if @is_loading { @is_unreadable = true }
  if is_chosen {
    toasts.show("The other tab's project can't be read.", kind: :error)
  }
}
