// Which form is open, and what it began with.
import ./rules/balance { Hinge }
import ./rules/drafts { ChangeDraft, PartDraft }
import ./rules/entries { Entry }
import ./rules/growth { Rates }
import ./rules/parts { Assembly, Id, Item, Mass }
import ./rules/project { Project }
import ./rules/refusals { Refusal }
import ./rules/review { Review }
import ./rules/tree
import ./store

pub type Form =
  | part(PartDraft)
  | assembly(assembly: Assembly, parent: Id?)
  | change(ChangeDraft)
  | review(file_name: Text, sheet: List<Entry>, initial: Review)
  | issue
  | settings

pub var form: Form? = none

// All that a form would save over or delete.
type Subject =
  | item(item: Item, parent: Id?)
  | change(ChangeDraft)
  | settings(name: Text, target: Mass, rates: Rates, hinge: Hinge)

// The open form's subject, as it was when the form opened or last warned about it.
var known: Subject? = none

// Returns none for something that's new, or has been deleted.
fn subject_of(opened: Form) -> Subject? {
  gear = store.design
  match opened {
    :part(draft) => listed(draft.id)
    :assembly(assembly, _) => listed(assembly.id)
    :change(draft) => :change(ChangeDraft.from(try gear.changes.get(draft.id)))
    :settings => :settings(store.current.name, gear.target, gear.rates, gear.hinge)
    :review(_, _, _) | :issue => none
  }
}

fn listed(id: Id) -> Subject? {
  :item(try tree.find(store.design.items, id), store.ledger.spots.get(id)?.parent())
}

pub fn open(take wanted: Form) {
  @known = subject_of(wanted)
  @form = wanted
}

pub fn close() { @form = none }

// Makes a form's edit and closes the form, or else returns why the edit was refused.
pub fn finish(make_change: fn(edit Project) fails Refusal) -> Text? {
  if @form is some(opened) and subject_of(opened) is some(latest) and latest != @known {
    @known = latest
    return "Another tab has changed this since you opened it. Cancel to see how, or try again to go ahead, which may erase that work."
  }

  store.change(make_change) catch refusal { return refusal.message() }
  close()
  none
}

// Opens the form that edits a row of the parts list.
pub fn open_item(id: Id) {
  row = store.rows.first_where(it => it.id == id) else return
  match row.subject {
    :part(_, :added_by(change)) => open(:change(ChangeDraft.from(change)))
    :part(line, _) => open(:part(PartDraft.from(line.part, row.parent)))
    :assembly(_) => if tree.find_assembly(store.design.items, id) is some(found) {
      open(:assembly(found, row.parent))
    }
  }
}
