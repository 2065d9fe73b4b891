// The frame and the fields that several forms share.
import router
import widgets/dialog
import ../editor
import ../rules/drafts { PartDraft, PositionDraft }
import ../rules/figures { rate }
import ../rules/parts { Id, Maturity }
import ../rules/tree
import ../store

// `problem` says why the last attempt was refused, and `extras` has any buttons besides the two
// that every form has.
pub view FormDialog(
  title: Str,
  is_changed: Bool,
  on.submit,
  children: view(),
  extras: view(),
  accept: Str = "Save",
  problem: Text? = none,
  can_accept: Bool = true,
  is_wide: Bool = false,
) {
  // A stray click or Escape shouldn't cost someone what they've typed.
  action dismiss() {
    skip if running

    if is_changed
        and not await dialog.confirm(
          "Discard what you've entered?",
          accept: "Discard",
          decline: "Keep editing",
        ) {
      return
    }

    editor.close()
  }

  task guard_entries {
    run while is_changed

    await router.ask_before_leaving("Discard what you've entered?")
  }

  <dialog.Dialog class="editor" class.roomy={is_wide} aria-label={title} on.close={dismiss()}>
    <form on.submit={on.submit()}>
      <h2>{title}</h2>
      children()
      if problem is some(message) { <p class="alert danger" role="alert">{message}</p> }
      <footer>
        <div class="extras">extras()</div>
        <button type="button" on.click={editor.close()}>"Cancel"</button>
        <button class="primary" disabled={not can_accept}>{accept}</button>
      </footer>
    </form>
  </dialog.Dialog>
}

pub view NameField(label: Str, edit name: Text, has_focus: Bool = true) {
  <label class="span-4">
    {label}
    <input
      value={edit @name}
      required
      pattern=".*\\S.*"
      title="It can't be only spaces."
      autocomplete="off"
      autofocus={has_focus}
    />
  </label>
}

// `except` is an assembly that's being moved, which isn't offered, and nor are those inside it.
pub view AssemblyField(edit assembly: Id?, except: Id? = none) {
  live spots = store.ledger.spots

  <label class="span-6">
    "In assembly"
    <select value={edit @assembly}>
      <option value="">"None (top level)"</option>
      for id, spot in @spots {
        if spot.is_assembly and not (spot.within + [id]).any(it => it == except) {
          <option value="{id}">{tree.path(@spots, id)}</option>
        }
      }
    </select>
  </label>
}

pub view MoveWarning(from: Id?, to: Id?) {
  if store.design.warning_for_move(from, to) is some(warning) {
    <p class="alert warning">{warning}</p>
  }
}

// There's no `inputmode`, since a phone's keypad for numbers may have no minus sign.
pub view PositionFields(edit at: PositionDraft) {
  <label class="span-2">"X aft, mm" <input value={edit @at.x} required/></label>
  <label class="span-2">"Y right, mm" <input value={edit @at.y} required/></label>
  <label class="span-2">"Z up, mm" <input value={edit @at.z} required/></label>
}

pub view MirrorField(edit is_mirrored: Bool, assembly: Id?) {
  if tree.is_paired(store.ledger.spots, assembly) {
    <label class="span-3">
      <input type="checkbox" checked disabled/>"Mirrored with its assembly"
    </label>
  } else {
    <label class="span-3">
      <input type="checkbox" checked={edit @is_mirrored}/>"Mirrored: one on each side"
    </label>
  }
}

pub view PartFields(edit draft: PartDraft, has_focus: Bool = true) {
  <div class="fields">
    <NameField label="Name" name={edit @draft.name} has_focus={has_focus}/>
    <label class="span-2">
      "Part number" <input value={edit @draft.number} autocomplete="off"/>
    </label>
    <AssemblyField assembly={edit @draft.assembly}/>
    <label class="span-2">
      "Mass of one, kg" <input inputmode="decimal" value={edit @draft.mass} required/>
    </label>
    <label class="span-2">
      "Quantity per side" <input inputmode="numeric" value={edit @draft.quantity} required/>
    </label>
    <label class="span-2">
      "Basis"
      <select value={edit @draft.maturity}>
        for maturity in Maturity.all { <option value={maturity.name}>{maturity.label}</option> }
      </select>
    </label>
    <label class="span-2">
      "Own allowance, %" <input inputmode="decimal" value={edit @draft.own_allowance}/>
    </label>
    <p class="span-4 hint" role="status">
      <span class="advice">{allowance_hint(@draft)}</span>
      <span class="mistake">
        "Enter a percentage from 0 to 100, with at most one decimal, or leave it blank."
      </span>
    </p>
    <PositionFields at={edit @draft.at}/>
    <label class="span-3">
      <input type="checkbox" checked={edit @draft.swings}/>"Swings when the gear folds"
    </label>
    <MirrorField is_mirrored={edit @draft.is_mirrored} assembly={@draft.assembly}/>
  </div>
}

fn allowance_hint(draft: PartDraft) -> Text {
  rates = store.design.rates
  if draft.maturity != :estimated { return "It's only used while the basis is Estimated." }
  if draft.own_allowance is some(own) and own < rates.calculated {
    return "This counts as the Calculated rate of {rate(rates.calculated)}, since an allowance can't grow as a mass becomes better known."
  }

  "Leave it blank for the Estimated rate of {rate(rates.estimated)}."
}
