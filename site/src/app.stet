// A weight statement for an airliner's landing gear.
import icons { Icon }
import widgets/dialog
import widgets/shortcuts { Command }
import widgets/tooltips
import ./editor
import ./rules/drafts { PartDraft }
import ./store
import ./views/balance_panel { BalancePanel }
import ./views/breakdown { Breakdown }
import ./views/part_form { PartForm }
import ./views/summary { Summary }

type Step = back | forward

const commands = [
  Command { id: Step.back, label: "Undo", keys: "mod+z" },
  Command { id: Step.forward, label: "Redo", keys: "mod+shift+z" },
]

view Page() {
  var listener = shortcuts.Listener()

  <main
    class="app"
    on.keydown={match @listener.press(event, commands) else return {
      :back => store.step_back()
      :forward => store.step_forward()
    }}
  >
    <Masthead/>
    <Summary/>
    <div class="workspace">
      <div>
        <div class="toolbar">
          <p>"Select a row to edit it."</p>
          <button class="primary" on.click={editor.open(:part(PartDraft {}))}>"Add part"</button>
        </div>
        <Breakdown/>
      </div>
      <BalancePanel/>
    </div>
    <OpenForm/>
    <dialog.ConfirmDialog/>
    <tooltips.Tooltips/>
  </main>
}

view Masthead() {
  <header class="masthead">
    <hgroup><h1>{store.current.name}</h1><p>"Landing gear weight statement"</p></hgroup>
    <button
      class="ghost icon"
      aria-label="Undo"
      data-tip="Undo"
      disabled={not store.can_undo}
      on.click={store.step_back()}
    >
      <Icon name={icons.undo_2}/>
    </button>
    <button
      class="ghost icon"
      aria-label="Redo"
      data-tip="Redo"
      disabled={not store.can_redo}
      on.click={store.step_forward()}
    >
      <Icon name={icons.redo_2}/>
    </button>
  </header>
}

view OpenForm() {
  form = editor.form else return

  match form {
    :part(draft) => <PartForm initial={draft}/>
  }
}
