// The drawings of the gear, with a control that folds it, and the balance point in figures.
import ../editor
import ../pointing
import ../rules/balance { extended, folded }
import ../rules/figures { kg, mm }
import ../rules/movement { Version }
import ../store
import ./drawing { Drawing }

const full_travel_ms = 1400.0

pub view BalancePanel() {
  var percent_folded = 0.0
  var is_folding = false
  live travel = @percent_folded / 100.0

  action swing() {
    restart if running

    @is_folding = not @is_folding
    goal = if @is_folding { 100.0 } else { 0.0 }
    if Window.matches_media("(prefers-reduced-motion: reduce)") { @percent_folded = goal }
    var last_frame = await Window.next_frame()
    while @percent_folded != goal {
      now = await Window.next_frame()
      step = 100.0 * max(now - last_frame, 0.0) / full_travel_ms
      last_frame = now
      @percent_folded = goal.clamp(@percent_folded - step, @percent_folded + step)
    }
  }

  fn take_over() {
    swing.stop()
    @is_folding = @percent_folded > 50.0
  }

  <aside class="balance dark" aria-label="Balance">
    <header>
      <h2>"Balance point"</h2>
      <input
        type="range"
        aria-label="How far the gear is folded"
        min="0"
        max="100"
        step="any"
        value={edit @percent_folded}
        on.input={take_over()}
      />
      <button on.click={swing()}>
        if @is_folding { "Gear down" } else { "Gear up" }
      </button>
    </header>
    <Drawing
      version={store.version}
      viewpoint={:behind}
      width={540.0}
      travel={@travel}
      lit={pointing.lit}
      on.pick={editor.open_item(value)}
    />
    <div class="beside">
      <Drawing
        version={store.version}
        viewpoint={:left}
        width={250.0}
        travel={@travel}
        lit={pointing.lit}
        on.pick={editor.open_item(value)}
      />
      <div>
        <BalanceTable version={store.version}/>
        <p>
          "Each circle is a part, and its area is its mass. The balance point includes the allowances."
        </p>
      </div>
    </div>
  </aside>
}

pub view BalanceTable(version: Version) {
  live loads = [extended, folded].map(travel => version.design.load(version.ledger.lines, travel))

  <table class="figures balance-table" aria-label="Mass and balance point">
    <thead><tr><td></td><th>"Extended"</th><th>"Folded"</th></tr></thead>
    <tbody>
      <tr>
        <th scope="row">"Mass, kg"</th>
        for at, load in @loads key at { <td>{kg(load.predicted(), places: 1)}</td> }
      </tr>
      <Coordinate label="X aft, mm" values={@loads.map(load => load.center()?.x)}/>
      <Coordinate label="Y right, mm" values={@loads.map(load => load.center()?.y)}/>
      <Coordinate label="Z up, mm" values={@loads.map(load => load.center()?.z)}/>
    </tbody>
  </table>
}

view Coordinate(label: Str, values: List<F64?>) {
  <tr>
    <th scope="row">{label}</th>
    for at, value in values key at { <td>{value.map(mm) else "–"}</td> }
  </tr>
}
