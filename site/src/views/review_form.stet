// The review of a sheet from CAD: its lines to tick, and what they'd do to the gear.
import widgets/toasts
import ../editor
import ../rules/balance { Load, Point, extended, folded }
import ../rules/design { Design }
import ../rules/differences { Heading }
import ../rules/entries { Entry }
import ../rules/figures { kg, mm, signed_kg }
import ../rules/refusals { Refusal }
import ../rules/review { Review, ReviewLine }
import ../rules/review_words { Index }
import ../store
import ./fields { FormDialog }

// A sheet that could be reviewed at first may not be once another tab has cleared a reading.
type Finding = ready(Review) | refused(Refusal)

fn finding_for(sheet: [Entry], is_whole: Bool) -> Finding {
  :ready(Review(store.current, sheet, is_whole)) catch refusal { :refused(refusal) }
}

data Loads { extended: Load, folded: Load }

fn loads_of(gear: Design) -> Loads {
  lines = gear.ledger().lines
  Loads { extended: gear.load(lines, extended), folded: gear.load(lines, folded) }
}

type Outcome = loads(Loads) | refused(Refusal)

fn outcome_of(finding: Finding, ticks: Set<Int>) -> Outcome {
  match finding {
    :ready(review) => :loads(loads_of(review.preview(ticks))) catch refusal { :refused(refusal) }
    :refused(refusal) => :refused(refusal)
  }
}

fn first_ticks(finding: Finding) -> Set<Int> {
  if finding is :ready(review) { review.first_ticks() } else { Set() }
}

// `initial` is the sheet's review while the switch for the whole gear is off.
pub view ReviewForm(file_name: Str, sheet: List<Entry>, initial: Review) {
  var is_whole = false
  var compared = store.current
  var finding = Finding.ready(initial)
  var ticks = first_ticks(@finding)
  var news: Text? = none
  live now = loads_of(store.design)
  live outcome = outcome_of(@finding, @ticks)
  live has_lines = @finding is :ready(review) and not review.lines.is_empty()

  fn start_afresh(reason: Str) {
    @compared = store.current
    @finding = finding_for(sheet, @is_whole)
    @ticks = first_ticks(@finding)
    @news = "The review has started afresh, since {reason}."
  }

  task follow_other_tabs {
    run while store.current != @compared

    start_afresh("another tab changed the project")
  }

  fn tick(numbers: [Int], is_ticked: Bool) {
    for number in numbers {
      if is_ticked { @ticks.add(number) } else { @ticks.swap_remove(number) }
    }

    // So that it's noticed if it comes again.
    @news = none
  }

  fn apply() {
    :ready(review) = @finding else return
    before = store.totals.predicted()
    if editor.finish(it => review.apply(edit it, @ticks)) is not none { return }
    moved = signed_kg(store.totals.predicted() - before)
    toasts.show("Updated. The predicted mass moved by {moved} kg.", kind: :success, duration: 10s)
  }

  <FormDialog
    title="Update from CAD"
    accept="Apply"
    is_wide={true}
    is_changed={@ticks != first_ticks(@finding)}
    can_accept={@has_lines and @outcome is :loads(_)}
    on.submit={apply()}
  >
    <div class="review">
      <div class="differences">
        <p class="source muted">{file_name}</p>
        <label>
          <input
            type="checkbox"
            role="switch"
            checked={@is_whole}
            on.change={
              @is_whole = checked
              start_afresh("the switch was turned")
            }
          />
          "This sheet is the whole gear"
        </label>
        if @finding is :ready(review) {
          <Lines review={review} ticks={@ticks} on.tick={tick(value.0, value.1)}/>
        }
      </div>
      <div class="outlook">
        <div role="status">
          if @news is some(news) { <p class="alert warning">{news}</p> }
        </div>
        match @outcome {
          :loads(later) => <Figures now={@now} later={later}/>
          :refused(refusal) => <p class="alert danger" role="alert">{refusal.message()}</p>
        }
      </div>
    </div>
    view extras() {}
  </FormDialog>
}

view Lines(review: Review, ticks: Set<Int>, on.tick: (List<Int>, Bool)) {
  live index = Index(review.before.design.items)

  if review.lines.is_empty() {
    <p class="empty">"There are no differences between this sheet and the gear."</p>
  }
  for heading in Heading.all {
    lines = review.lines.filter(line => line.heading == heading)
    if lines.is_empty() { continue }
    <section class={heading.name} aria-label={heading.label}>
      <header>
        <h3>{heading.label} " " <span class="badge">"{lines.size}"</span></h3>
        if heading != :held {
          for (word, is_ticked) in [("All", true), ("None", false)] key word {
            <button
              type="button"
              class="small ghost"
              aria-label="{heading.label}: tick {word.lower_ascii()}"
              on.click={on.tick((lines.map(line => line.number), is_ticked))}
            >
              {word}
            </button>
          }
        }
      </header>
      <ul>
        for line in lines {
          <LineItem
            line={line}
            index={@index}
            is_ticked={ticks.has(line.number)}
            on.tick={on.tick(([line.number], value))}
          />
        }
      </ul>
    </section>
  }
}

view LineItem(line: ReviewLine, index: Index, is_ticked: Bool, on.tick: Bool) {
  live words = index.words(line.update)

  <li>
    <label>
      <input
        type="checkbox"
        checked={is_ticked}
        disabled={line.heading == :held}
        on.change={on.tick(checked)}
      />
      <span class="about">
        <b>{@words.name}</b>
        <span class="details">{@words.details.join(" · ")}</span>
        <span class="place muted">{@words.place}</span>
        if line.offer is :held_by(changes) {
          <span class="holder">"Held by {changes.map(title => "“{title}”").join(" and ")}"</span>
        }
      </span>
      if line.offer is :worth(grams) {
        <span class="worth" class.heavier={grams >= 5} class.lighter={grams <= -5}>
          "{signed_kg(grams)} kg"
        </span>
      }
    </label>
  </li>
}

view Figures(now: Loads, later: Loads) {
  <dl class="masses" aria-live="polite">
    <div><dt>"Predicted mass now"</dt><dd>"{kg(now.extended.predicted(), places: 1)} kg"</dd></div>
    <div>
      <dt>"With the ticked lines"</dt><dd>"{kg(later.extended.predicted(), places: 1)} kg"</dd>
    </div>
  </dl>
  <table class="figures" aria-label="Balance points">
    <thead><tr><th>"Balance, mm"</th><th>"X aft"</th><th>"Y right"</th><th>"Z up"</th></tr></thead>
    <tbody>
      <Center label="Extended, now" at={now.extended.center()}/>
      <Center label="Extended, ticked" at={later.extended.center()}/>
      <Center label="Folded, now" at={now.folded.center()}/>
      <Center label="Folded, ticked" at={later.folded.center()}/>
    </tbody>
  </table>
}

view Center(label: Str, at: Point?) {
  <tr>
    <th scope="row">{label}</th>
    for axis, value in [at?.x, at?.y, at?.z] key axis { <td>{value.map(mm) else "–"}</td> }
  </tr>
}
