// Saves and opens project files and spreadsheets, and starts afresh.
import browser
import icons { Icon }
import uploads { FileButton }
import widgets/dialog
import widgets/floating
import widgets/menus
import widgets/toasts
import ../editor
import ../rules/entries { Entry }
import ../rules/figures { signed_kg }
import ../rules/intakes { Intake }
import ../rules/project { Project }
import ../rules/refusals { Refusal }
import ../rules/review { Review }
import ../rules/sample
import ../rules/sheet
import ../store

pub view FileMenu() {
  <menus.Popover
    class="ghost"
    aria-label="File"
    popup_label="File"
    placement={floating.Placement { align: :end }}
  >
    view label() {
      <Icon name={icons.folder_open}/> <span class="wide-only">"File"</span>
    }
    <div class="choices">
      <small>"The whole project"</small>
      <button class="ghost" on.click={download(store.current.to_text(), "json")}>
        "Save to a file"
      </button>
      <FileButton
        class="ghost"
        accept=".json"
        multiple={false}
        on.files={for file in value { open_project(file) }}
      >
        "Open a file"
      </FileButton>
      <button class="ghost" on.click={replace_with(Project.blank())}>"Start a new gear"</button>
      <button class="ghost" on.click={replace_with(sample.main_gear())}>"Load the sample"</button>
      <hr/>
      <small>"The parts list, as CSV"</small>
      <button class="ghost" on.click={download(sheet.write(store.design.items), "csv")}>
        "Export a spreadsheet"
      </button>
      <FileButton
        class="ghost"
        accept=".csv,.tsv,.txt"
        multiple={false}
        on.files={for file in value { import_sheet(file) }}
      >
        "Import a spreadsheet"
      </FileButton>
      <FileButton
        class="ghost"
        accept="text/csv,.csv,.tsv,.txt"
        multiple={false}
        on.files={for file in value { review_sheet(file) }}
      >
        "Update from CAD"
      </FileButton>
    </div>
  </menus.Popover>
}

fn download(text: Str, extension: Str) {
  menus.close_popover()
  Files.download(File([text], "{store.current.name}.{extension}"))
}

action replace_with(gear: Project) {
  skip if running

  menus.close_popover()
  detail = "“{store.current.name}” will be closed. If you want to keep it, save it to a file first."
  if await dialog.confirm("Switch to “{gear.name}”?", detail: detail, accept: "Switch") {
    store.change(it => it = copy gear)
  }
}

action open_project(file: File) {
  queue if running

  menus.close_popover()
  text = await Files.read_text(file) else ""
  gear = Project.from_text(text)
    else return complain("That isn't a project that this page saved, or it has been damaged.")
  replace_with(gear)
}

action import_sheet(file: File) {
  queue if running

  entries = await read_sheet(file, :importing) else return
  (parts_before, grams_before) = (store.ledger.listed.size, store.totals.predicted())
  store.change(it => it.merge(entries)) catch refusal { return refuse(:importing, refusal) }

  added = (store.ledger.listed.size - parts_before).with_noun("new part")
  moved = signed_kg(store.totals.predicted() - grams_before)
  toasts.show(
    "Imported, with {added}. The predicted mass moved by {moved} kg.",
    kind: :success,
    duration: 10s,
  )
}

action review_sheet(file: File) {
  queue if running

  entries = await read_sheet(file, :updating) else return
  review = Review(store.current, entries, false) catch refusal { return refuse(:updating, refusal) }
  editor.open(:review(Files.name(file), entries, review))
}

// Returns none, and says why, if the file isn't text or has a bad row.
fn read_sheet(file: File, intake: Intake) -> List<Entry>? {
  menus.close_popover()
  text = await Files.read_text(file) else {
    complain("Nothing was {intake.done}. Save the sheet as “CSV UTF-8”, and try again.")
    return none
  }

  sheet.read(text, intake: intake) catch problem {
    complain("Nothing was {intake.done}: {problem.message}.")
    none
  }
}

fn refuse(intake: Intake, refusal: Refusal) {
  complain("Nothing was {intake.done}. {refusal.message()}")
}

fn complain(message: Str) { toasts.show(message, kind: :error, duration: 0s) }
