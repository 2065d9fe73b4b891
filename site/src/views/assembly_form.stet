// The form that adds, edits or deletes an assembly, and takes its scale reading.
import widgets/toasts
import ../editor
import ../rules/changes { Change }
import ../rules/counting
import ../rules/figures { kg, signed_kg }
import ../rules/parts { Assembly, Id, unsaved }
import ../rules/tree
import ../store
import ./fields { AssemblyField, FormDialog, MirrorField, MoveWarning, NameField }

pub view AssemblyForm(initial: Assembly, initial_parent: Id?) {
  var draft = initial
  var parent = initial_parent
  var problem: Text? = none
  live is_new = initial.id == unsaved
  live is_paired = @draft.is_mirrored or tree.is_paired(store.ledger.spots, @parent)
  live sum = counting.sum_of_parts(@draft, @is_paired)

  fn save() {
    (assembly, place) = (Assembly { ..@draft, name: @draft.name.trim() }, @parent)
    @problem = editor.finish(it => it.save_assembly(assembly, place))
  }

  fn delete() {
    @problem = editor.finish(it => it.delete(initial.id))
    if @problem is none {
      toasts.show("Deleted “{initial.name}” and all that was in it. Undo brings it back.")
    }
  }

  <FormDialog
    title={if @is_new { "New assembly" } else { "Edit assembly" }}
    is_changed={@draft != initial or @parent != initial_parent}
    problem={@problem}
    on.submit={save()}
  >
    <div class="fields">
      <NameField label="Name" name={edit @draft.name}/>
      <AssemblyField assembly={edit @parent} except={initial.id}/>
      <MirrorField is_mirrored={edit @draft.is_mirrored} assembly={@parent}/>
      <label class="span-3">
        if @is_paired {
          "Scale reading for one side, kg"
        } else if counting.holds_a_pair(@draft) {
          "Scale reading for both sides, kg"
        } else {
          "Scale reading, kg"
        }
        <input
          inputmode="decimal"
          placeholder="Not weighed"
          value={edit @draft.reading}
          disabled={@sum == 0 and initial.reading is none}
        />
      </label>
    </div>
    <p class="outcome">{outcome(@draft, @parent, @sum)}</p>
    if @draft.reading is not none and @draft.reading != initial.reading {
      for change in ticked_within(initial) {
        <p class="alert warning">
          "“{change.title}” is ticked, and is applied after this reading. If its parts were on the scale, adopt it first, or it will count twice."
        </p>
      }
    }
    if not @is_new { <MoveWarning from={initial_parent} to={@parent}/> }
    view extras() {
      if not @is_new {
        <button type="button" class="ghost danger" on.click={delete()}>"Delete"</button>
      }
    }
  </FormDialog>
}

fn ticked_within(assembly: Assembly) -> List<Change> {
  inside = tree.ids([:assembly(assembly)])
  store.ledger.included().filter(change => change.refers_to().any(id => inside.has(id)))
}

fn outcome(draft: Assembly, parent: Id?, sum: Int) -> Text {
  if sum == 0 {
    return "It can be weighed once it has parts, which say where its mass lies."
  }

  if store.design.reading_over(parent) is some(outer) {
    return "“{outer.name}” has been weighed whole. A reading here only sets this assembly's share of that."
  }

  listed = "Its parts come to {kg(sum)} kg as they're listed, without any proposed change."
  reading = draft.reading else return "{listed} A scale reading takes the place of that sum."
  "{listed} The reading takes the place of that sum, a difference of {signed_kg(reading.units - sum)} kg."
}
