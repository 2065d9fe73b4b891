// The proposed design changes, to tick in or out.
import widgets/dialog
import widgets/toasts
import ../editor
import ../pointing
import ../rules/changes { Change }
import ../rules/counting { Line }
import ../rules/design { Effect }
import ../rules/drafts { ChangeDraft }
import ../rules/figures { signed_kg }
import ../rules/proposing
import ../store

pub view ChangeList() {
  live effects = store.ledger.effects
  live included = @effects.filter(effect => effect.change.is_included)
  live net = @included.sum(effect => effect.worth(store.design.rates))

  <div class="toolbar">
    <p class="tally">
      "{@included.size} of {@effects.size} ticked in, for {signed_kg(@net, places: 1)} kg with allowances."
    </p>
    <button class="primary" on.click={editor.open(:change(ChangeDraft {}))}>
      "Propose a change"
    </button>
  </div>
  if @effects.is_empty() {
    <p class="empty">
      "No changes have been proposed. A change takes parts out and puts others in, and only counts while it's ticked."
    </p>
  }
  <ul class="changes" on.pointerleave={pointing.point_at([])}>
    for effect in @effects key effect.change.id { <ChangeCard effect={effect}/> }
  </ul>
  if not store.design.adopted.is_empty() {
    <p class="adopted">
      "Adopted so far: {store.design.adopted.map(change => change.title).join(" · ")}"
    </p>
  }
}

action adopt(change: Change) {
  skip if running

  (id, detail) = (change.id, consequences(change))
  if not await dialog.confirm("Adopt “{change.title}”?", detail: detail, accept: "Adopt") { return }
  if store.design.changes.get(id) != change or consequences(change) != detail {
    return toasts.show("Another tab has changed this, so it wasn't adopted.", kind: :error)
  }

  store.change(it => proposing.adopt(edit it, id)) catch refusal {
    toasts.show(refusal.message(), kind: :error)
  }
}

fn consequences(change: Change) -> Text {
  var sentences: List<Text> = ["Its new parts join the list, and those that it replaces leave it."]
  for rival in store.design.changes.rivals(change) {
    sentences.push("The alternative “{rival.title}” is deleted.")
  }

  for assembly in proposing.outdated_readings(store.design.items, change) {
    sentences.push("“{assembly.name}” loses its scale reading, and needs weighing again.")
  }

  sentences.join(" ")
}

view ChangeCard(effect: Effect) {
  live change = effect.change
  live grams = effect.worth(store.design.rates)
  live rivals = store.design.changes.rivals(@change)
  live blockers = @rivals.filter(rival => rival.is_included)
  live touched = (effect.taken_out + effect.put_in).map(line => line.part.id)

  fn tick(is_included: Bool) {
    id = @change.id
    store.change(it => it.design.changes.set_included(id, is_included))
  }

  fn include_instead() {
    id = @change.id
    store.change(it => it.design.changes.include_instead(id))
  }

  <li
    class.included={@change.is_included}
    on.pointerenter={pointing.point_at(@touched)}
    on.focusin={pointing.point_at(@touched)}
  >
    <label>
      <input
        type="checkbox"
        checked={@change.is_included}
        disabled={not @blockers.is_empty()}
        on.change={tick(checked)}
      />
      {@change.title}
    </label>
    <p class="worth" class.heavier={@grams > 0} class.lighter={@grams < 0}>
      "{signed_kg(@grams, places: 1)} kg"
    </p>
    <div class="details">
      if not @change.reason.is_empty() { <p>{@change.reason}</p> }
      <PartNames label="Out" lines={effect.taken_out}/>
      <PartNames label="In" lines={effect.put_in}/>
      if not @blockers.is_empty() {
        <p class="clash">
          "Can't be ticked along with {titles(@blockers)}, as they replace the same part. "
          <button
            class="link"
            aria-label="Use {@change.title} instead"
            on.click={include_instead()}
          >
            "Use this instead"
          </button>
        </p>
      } else if not @rivals.is_empty() {
        <p class="rivals">"An alternative to {titles(@rivals)}."</p>
      }
    </div>
    <div class="buttons">
      if @change.is_included {
        <button
          class="small ghost"
          aria-label="Adopt {@change.title}"
          data-tip="Make it part of the list for good"
          on.click={adopt(@change)}
        >
          "Adopt"
        </button>
      }
      <button
        class="small ghost"
        aria-label="Edit {@change.title}"
        on.click={editor.open(:change(ChangeDraft.from(@change)))}
      >
        "Edit"
      </button>
    </div>
  </li>
}

view PartNames(label: Str, lines: List<Line>) {
  if not lines.is_empty() {
    <p class="parts"><b>{label}</b> <span>{lines.map(line => line.part.name).join(" · ")}</span></p>
  }
}

fn titles(changes: [Change]) -> Text { changes.map(change => "“{change.title}”").join(" or ") }
