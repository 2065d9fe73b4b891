// The form that proposes, edits or deletes a design change.
import text_search
import widgets/combobox { MultiSelect, Option }
import widgets/toasts
import ../editor
import ../rules/design
import ../rules/drafts { ChangeDraft, PartDraft }
import ../rules/figures { signed_kg }
import ../rules/parts { Id, unsaved }
import ../rules/proposing
import ../rules/tree
import ../store
import ./fields { FormDialog, NameField, PartFields }

pub view ChangeForm(initial: ChangeDraft) {
  var draft = initial
  var problem: Text? = none
  live is_new = initial.id == unsaved

  fn save() {
    change = @draft.change(is_included(initial.id)) else return
    if change.replaces.is_empty() and change.adds.is_empty() {
      @problem = "A change has to take a part out or put one in."
      return
    }

    @problem = editor.finish(it => proposing.save(edit it, change))
    if @problem is none and change.is_included and not is_included(change.id) {
      toasts.show(
        "“{change.title}” is no longer ticked, since another ticked change replaces the same part.",
        kind: :warning,
        duration: 10s,
      )
    }
  }

  fn delete() {
    @problem = editor.finish(it => it.design.changes.remove(initial.id))
  }

  <FormDialog
    title={if @is_new { "New change" } else { "Edit change" }}
    is_changed={@draft != initial}
    problem={@problem}
    on.submit={save()}
  >
    <NameField label="Title" name={edit @draft.title}/>
    <label>"Reason" <input value={edit @draft.reason} autocomplete="off"/></label>
    <PartPicker chosen={@draft.replaces} on.change={@draft.set_replaced(value, store.ledger)}/>
    for at, new in @draft.adds {
      <fieldset class="new-part">
        <legend>"Part put in"</legend>
        <PartFields draft={edit @draft.adds[at].part} has_focus={false}/>
        <button
          type="button"
          class="small ghost danger"
          aria-label="Remove {new.part.name}"
          on.click={@draft.adds.retain(other => other.slot != new.slot)}
        >
          "Remove"
        </button>
      </fieldset>
    }
    <div>
      <button type="button" on.click={@draft.add(PartDraft {})}>"Put in another part"</button>
    </div>
    <p class="outcome">{outcome(@draft)}</p>
    view extras() {
      if not @is_new {
        <button type="button" class="ghost danger" on.click={delete()}>"Delete"</button>
      }
    }
  </FormDialog>
}

fn is_included(id: Id) -> Bool { store.design.changes.get(id)?.is_included == true }

view PartPicker(chosen: List<Id>, on.change: List<Id>) {
  var typed = ""
  live options = store.ledger.listed.map(line => option_for(line.part.id))

  <div class="picker">
    <label for="taken-out">"Parts taken out"</label>
    <MultiSelect
      id="taken-out"
      placeholder="Search the parts list"
      no_options="No part matches."
      chosen={chosen.map(id => option_for(id))}
      options={@options.filter(option => text_search.contains(option.label, @typed))}
      on.search={@typed = value}
      on.change={on.change(value.filter_map(option => option.value.to_int()))}
    />
  </div>
}

fn option_for(id: Id) -> Option {
  Option { value: "{id}", label: tree.path(store.ledger.spots, id) }
}

fn outcome(draft: ChangeDraft) -> Text {
  change = draft.change(false) else return "Fill in each new part to see what this change is worth."
  effect = design.effect_of(change, store.ledger.listed, store.ledger.spots)
  "While it's ticked, this makes a difference of {signed_kg(effect.worth(store.design.rates))} kg, with allowances."
}
