// Chooses a statement to read or print, and issues the next one.
import icons { Icon }
import locale
import time
import ../editor
import ../rules/project { Issue }
import ../store
import ./fields { FormDialog }
import ./statement { Statement }

// The number of the issue that's shown, or none for the draft of the next.
var chosen: Int? = none

pub fn show_draft() { @chosen = none }

pub view StatementTab() {
  var has_every_part = false
  live issues = store.current.issues

  // Undo may have taken back the one that was chosen.
  live issue = @issues.first_where(it => it.number == @chosen)

  <div class="toolbar">
    <select aria-label="Statement to show" value={@issue?.number} on.change={@chosen = value}>
      <option value="">"Draft of issue {@issues.size + 1}"</option>
      for past in @issues.reversed() {
        <option value="{past.number}">"Issue {past.number}, {locale.date(past.date)}"</option>
      }
    </select>
    <label class="grow">
      <input type="checkbox" checked={edit @has_every_part}/>"List every part"
    </label>
    <button on.click={Window.print()}><Icon name={icons.printer}/>"Print"</button>
    if @issue is none {
      <button class="primary" on.click={editor.open(:issue)}>"Issue this statement"</button>
    }
  </div>
  <Statement
    name={@issue?.name else store.current.name}
    design={@issue?.design else store.design}
    issue={@issue}
    earlier={@issues.filter(it => it.number < (@issue?.number else @issues.size + 1))}
    has_every_part={@has_every_part}
  />
}

pub view IssueForm() {
  var date: time.Date? = locale.local_date(Clock.now())
  var note = ""
  var warned: Text? = none
  live warning = date_warning(@date, store.current.issues)

  fn issue() {
    (day, words) = (@date else return, @note.trim())

    // It only warns once, since it may be the last issue's date that was mistyped.
    if @warning is not none and @warning != @warned {
      @warned = @warning
      return
    }

    _ = editor.finish(it => it.issue(day, words))
    @chosen = store.current.issues.size
  }

  <FormDialog
    title="Issue statement {store.current.issues.size + 1}"
    accept="Issue"
    is_changed={not @note.is_empty()}
    problem={if @warned == @warning { @warning } else { none }}
    on.submit={issue()}
  >
    <div class="fields">
      <label class="span-4">"Note" <input value={edit @note} autocomplete="off" autofocus/></label>
      <label class="span-2">"Date" <input type="date" value={edit @date} required/></label>
    </div>
    <p class="outcome">
      "Its figures will stay as they are today, and the next statement will explain the movement since this one."
    </p>
  </FormDialog>
}

// It names both dates, so a change to either is a new warning.
fn date_warning(date: time.Date?, issues: [Issue]) -> Text? {
  (day, last) = (try date, try issues.last())
  if day >= last.date { return none }
  "Issue {last.number} is dated {locale.date(last.date)}, which is after {locale.date(day)}. Change the date, or press Issue again to go ahead."
}
