// A weight statement for an airliner's landing gear.
import icons { Icon }
import router
import widgets/dialog
import widgets/shortcuts { Command }
import widgets/tabs
import widgets/toasts
import widgets/tooltips
import ./editor
import ./keeping
import ./pointing
import ./store
import ./views/assembly_form { AssemblyForm }
import ./views/balance_panel { BalancePanel }
import ./views/breakdown { Breakdown }
import ./views/change_form { ChangeForm }
import ./views/change_list { ChangeList }
import ./views/file_menu { FileMenu }
import ./views/part_form { PartForm }
import ./views/parts_table { PartsTable }
import ./views/review_form { ReviewForm }
import ./views/settings_form { SettingsForm }
import ./views/statement_tab { IssueForm, StatementTab }
import ./views/summary { Summary }

table Tab   | label: Str {
  breakdown | "Assemblies"
  parts     | "Parts"
  changes   | "Changes"
  statement | "Statement"
}

// Only `write_over` stores anything, so its rule covers every save. A lock counts as storage too.
claim never uses Storage.set except [keeping.write_over, keeping.with_lock]

type Step = back | forward

const commands = [
  Command { id: Step.back, label: "Undo", keys: "mod+z" },
  Command { id: Step.forward, label: "Redo", keys: "mod+shift+z" },
]

view Page() {
  var listener = shortcuts.Listener()

  // Until then there's only the sample, which isn't to be taken for the project.
  if store.is_loading {
    <p class="empty" role="status">"Opening the project…"</p>
    return
  }

  <main
    class="app"
    on.keydown={match @listener.press(event, commands) else return {
      :back => store.step_back()
      :forward => store.step_forward()
    }}
  >
    <Masthead/>
    <StorageTrouble/>
    <Summary/>
    <Workspace/>
    <OpenForm/>
    <dialog.ConfirmDialog/>
    <toasts.ToastList/>
    <tooltips.Tooltips/>
  </main>
}

view Workspace() {
  var tab = Tab.breakdown

  fn show(chosen: Tab) {
    @tab = chosen
    statement_tab.show_draft()

    // A list that goes while the pointer is on it never hears the pointer leave.
    pointing.point_at([])
  }

  <div class="workspace" class.reading={@tab == :statement}>
    <div class="work" on.focusout={pointing.point_at([])}>
      <tabs.Tabs
        id="work"
        aria-label="Views"
        items={Tab.all}
        selected={@tab}
        on.select={show(value)}
      >
        view label(item) { {item.label} }
      </tabs.Tabs>
      <tabs.Panel id="work">
        match @tab {
          :breakdown => <Breakdown/>
          :parts => <PartsTable/>
          :changes => <ChangeList/>
          :statement => <StatementTab/>
        }
      </tabs.Panel>
    </div>
    if @tab != :statement { <BalancePanel/> }
  </div>
}

view Masthead() {
  <header class="masthead">
    <hgroup>
      <h1>{store.current.name}</h1><p class="wide-only">"Landing gear weight statement"</p>
    </hgroup>
    <button
      class="ghost icon"
      aria-label="Undo"
      data-tip="Undo"
      disabled={not store.can_undo}
      on.click={store.step_back()}
    >
      <Icon name={icons.undo_2}/>
    </button>
    <button
      class="ghost icon"
      aria-label="Redo"
      data-tip="Redo"
      disabled={not store.can_redo}
      on.click={store.step_forward()}
    >
      <Icon name={icons.redo_2}/>
    </button>
    <button class="ghost" aria-label="Settings" on.click={editor.open(:settings)}>
      <Icon name={icons.sliders_horizontal}/><span class="wide-only">"Settings"</span>
    </button>
    <FileMenu/>
  </header>
}

view StorageTrouble() {
  task guard_unsaved_work {
    run while store.has_unsaved_work

    await router.ask_before_leaving("Leave without saving your latest work?")
  }

  if store.is_overtaken {
    <div class="alert danger unsaved overtaken" role="alert">
      <p>
        "Another tab has saved since this one was last up to date. Nothing here is kept until you choose. The project that you don't choose is lost, unless you first save it to a file."
      </p>
      <button on.click={store.keep_own()}>"Keep this tab's project"</button>
      <button on.click={store.take_other()}>"Take the other tab's"</button>
    </div>
  } else if store.has_save_failed {
    <p class="alert danger unsaved" role="alert">
      "This browser couldn't keep your latest work. Save it to a file, from the File menu."
    </p>
  } else if store.is_unreadable {
    <p class="alert warning" role="alert">
      "The project that this browser had kept can't be read, so this is the sample. You can open a saved file from the File menu."
    </p>
  }
}

view OpenForm() {
  form = editor.form else return

  match form {
    :change(draft) => <ChangeForm initial={draft}/>
    :review(file_name, sheet, initial) => <ReviewForm
      file_name={file_name}
      sheet={sheet}
      initial={initial}
    />
    :issue => <IssueForm/>
    :settings => <SettingsForm gear={store.current}/>
    :part(draft) => <PartForm initial={draft}/>
    :assembly(assembly, parent) => <AssemblyForm initial={assembly} initial_parent={parent}/>
  }
}
