// The form that adds, edits or deletes a part.
import ../editor
import ../rules/changes { Addition }
import ../rules/design
import ../rules/drafts { PartDraft }
import ../rules/figures { kg }
import ../rules/growth
import ../rules/parts { unsaved }
import ../store
import ./fields { FormDialog, MoveWarning, PartFields }

pub view PartForm(initial: PartDraft) {
  var draft = initial
  var problem: Text? = none
  live is_new = initial.id == unsaved

  fn save() {
    part = @draft.part() else return
    assembly = @draft.assembly
    @problem = editor.finish(it => it.save_part(part, assembly))
  }

  fn delete() { @problem = editor.finish(it => it.delete(initial.id)) }

  <FormDialog
    title={if @is_new { "New part" } else { "Edit part" }}
    is_changed={@draft != initial}
    problem={@problem}
    on.submit={save()}
  >
    <PartFields draft={edit @draft}/>
    <p class="outcome">{outcome(@draft)}</p>
    if not @is_new {
      <MoveWarning from={initial.assembly} to={@draft.assembly}/>
    }
    view extras() {
      if not @is_new {
        <button type="button" class="ghost danger" on.click={delete()}>"Delete"</button>
      }
    }
  </FormDialog>
}

// Says what the part will count for, before it's saved.
fn outcome(draft: PartDraft) -> Text {
  if store.design.reading_over(draft.assembly) is some(weighed) {
    return "“{weighed.name}” has been weighed whole. This part's mass only sets its share of that reading."
  }

  part = draft.part()
    else return "Give the position of its center with the gear extended, on one side only."
  lines = design.count_addition(Addition { assembly: draft.assembly, part }, store.ledger.spots)
  totals = growth.total(lines, store.design.rates)
  sides = if lines.any(line => line.sides == 2) { " for both sides" } else { "" }
  "That's {kg(totals.basic)} kg{sides}, and {kg(totals.allowance)} kg of growth allowance."
}
