// The predicted mass against its target, and how much of it is certain.
import ../rules/figures { kg, percent }
import ../rules/growth
import ../rules/parts { Maturity }
import ../store

// One stretch of the bar. Its `name` picks its color.
data Share { key name: Text, label: Text, grams: Int }

live shares = Maturity.all.reversed().map(maturity => Share {
  name: maturity.name,
  label: maturity.label,
  grams: growth.total_of_maturity(store.ledger.lines, store.design.rates, maturity).basic,
}) + [Share { name: "allowance", label: "Growth allowance", grams: store.totals.allowance }]

pub view Summary() {
  live predicted = store.totals.predicted()
  live target = store.design.target
  live scale = max(@predicted, @target.units)

  <section class="summary" aria-label="Summary">
    <div class="headline">
      <h2>"Predicted mass"</h2>
      <p class="predicted">{kg(@predicted, places: 1)} <small>" kg"</small></p>
      <p class="margin" class.over={@predicted > @target.units} role="status">
        {figures.margin(@predicted, @target)}
      </p>
    </div>
    <div class="make-up">
      <div class="bar">
        for share in @shares {
          <span
            data-tone={share.name}
            style.width="{percent(share.grams, @scale).round_to(2)}%"
          ></span>
        }
        <div
          class="target"
          class.early={@target.units * 2 < @scale}
          style.left="{percent(@target.units, @scale).round_to(2)}%"
        >
          <b>"Target {figures.as_typed(@target)} kg"</b>
        </div>
      </div>
      <dl>
        for share in @shares {
          <div>
            <dt><i class="swatch" data-tone={share.name}></i>{share.label}</dt>
            <dd>
              "{kg(share.grams, places: 1)} kg "
              <small>"{percent(share.grams, @predicted).to_fixed(0)}%"</small>
            </dd>
          </div>
        }
      </dl>
    </div>
  </section>
}
