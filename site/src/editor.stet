// Which form is open, and what it began with.
import ./rules/drafts { PartDraft }
import ./rules/parts { Id }
import ./store

pub type Form = part(PartDraft)

pub var form: Form? = none

pub fn open(take wanted: Form) { @form = wanted }

pub fn close() { @form = none }

// Opens the form that edits a row of the parts list.
pub fn open_item(id: Id) {
  row = store.rows.first_where(it => it.id == id) else return
  if row.subject is :part(line, _) { open(:part(PartDraft.from(line.part, row.parent))) }
}
