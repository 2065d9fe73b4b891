// The part of a statement that explains the movement since the one before.
import locale
import ../rules/figures { directions, kg, signed_kg }
import ../rules/movement { Drift, Shift, Version }
import ../rules/project { Issue }
import ../rules/story
import ../rules/waterfall { Bar }

pub view Movement(previous: Issue, version: Version) {
  live before = Version(previous.design)
  live steps = story.steps(@before, version)
  live net = story.sum_of(@steps)

  <p class="gist">"{gist(@net, @steps.is_empty(), previous)}{target_news(@before, version)}"</p>
  if @steps.is_empty() { return }

  <table class="figures movement">
    <thead>
      <tr>
        <th>"Cause"</th>
        <th>"Basic"</th>
        <th>"Allowance"</th>
        <th>"Predicted"</th>
        <td class="chart"></td>
        <th class="drift">"Balance extended, mm"</th>
        <th class="drift">"Balance folded, mm"</th>
      </tr>
    </thead>
    <tbody>
      <Standing label="Issue {previous.number}" whole={@before.whole()}/>
      for chapter in waterfall.chapters(@steps) {
        <tr class="chapter">
          <th colspan="3">{chapter.kind.label}</th>
          <td>{signed_kg(chapter.predicted)}</td>
          <td class="chart"></td>
          <td class="drift" colspan="2"></td>
        </tr>
        for bar in chapter.bars key bar.step.cause { <StepRow bar={bar}/> }
      }
      <tr class="sum net">
        <th scope="row">"Net movement"</th>
        <Differences shift={@net}/>
        <td class="chart"></td>
        <Drifts drift={movement.whole_drift(@before, version)}/>
      </tr>
      <Standing label="This statement" whole={version.whole()}/>
    </tbody>
  </table>
}

fn gist(net: Shift, is_still: Bool, previous: Issue) -> Text {
  since = "since issue {previous.number} of {locale.date(previous.date)}"
  if is_still {
    return "Neither the mass nor the balance point has moved {since}."
  }

  if net.predicted == 0 { return "The predicted mass is unchanged {since}." }
  "The predicted mass has {if net.predicted > 0 { "risen" } else { "fallen" }} by {kg(net.predicted.abs())} kg {since}."
}

fn target_news(before: Version, after: Version) -> Text {
  if before.design.target == after.design.target { return "" }
  " The target then was {figures.as_typed(before.design.target)} kg."
}

view Standing(label: Str, whole: Shift) {
  <tr class="standing">
    <th scope="row">{label}</th>
    <td>{kg(whole.basic)}</td>
    <td>{kg(whole.predicted - whole.basic)}</td>
    <td>{kg(whole.predicted)}</td>
    <td class="chart"></td>
    <td class="drift" colspan="2"></td>
  </tr>
}

view StepRow(bar: Bar) {
  live step = bar.step

  <tr class="step">
    <th scope="row">{@step.reason.subject} <small>{@step.reason.detail}</small></th>
    <Differences shift={@step.shift}/>
    <td class="chart">
      <i
        class={if @step.shift.predicted > 0 { "heavier" } else { "lighter" }}
        style.margin-left="{bar.left}%"
        style.width="{bar.width}%"
      ></i>
    </td>
    <Drifts drift={@step.drift}/>
  </tr>
}

view Differences(shift: Shift) {
  <td>{signed_kg(shift.basic)}</td>
  <td>{signed_kg(shift.predicted - shift.basic)}</td>
  <td>{signed_kg(shift.predicted)}</td>
}

view Drifts(drift: Drift?) {
  for at, words in [
    drift.map(it => directions(it.extended)),
    drift.map(it => directions(it.folded)),
  ]
      key at {
    <td class="drift">
      if words is some(text) and not text.is_empty() { {text} } else { "–" }
    </td>
  }
}
