// Which form is open, and what it began with.
import ./rules/drafts { ChangeDraft, PartDraft }
import ./rules/parts { Assembly, Id }
import ./rules/project { Project, Refusal }
import ./rules/tree
import ./store

pub type Form =
  | part(PartDraft)
  | assembly(assembly: Assembly, parent: Id?)
  | change(ChangeDraft)
  | issue
  | settings

pub var form: Form? = none

pub fn open(take wanted: Form) { @form = wanted }

pub fn close() { @form = none }

// Makes a form's edit and closes the form, or else returns why the edit was refused.
pub fn finish(make_change: fn(edit Project) fails Refusal) -> Text? {
  store.change(make_change) catch refusal { return refusal.message() }
  close()
  none
}

// Opens the form that edits a row of the parts list.
pub fn open_item(id: Id) {
  row = store.rows.first_where(it => it.id == id) else return
  match row.subject {
    :part(_, :added_by(change)) => open(:change(ChangeDraft.from(change)))
    :part(line, _) => open(:part(PartDraft.from(line.part, row.parent)))
    :assembly(_) => if tree.find(store.design.items, id) is some(:assembly(found)) {
      open(:assembly(found, row.parent))
    }
  }
}
