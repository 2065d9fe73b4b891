// The weight statement, as a sheet of paper.
import locale
import ../rules/balance
import ../rules/design { Design }
import ../rules/figures { kg, signed_kg }
import ../rules/growth { Totals }
import ../rules/listing { Row }
import ../rules/movement { Version }
import ../rules/parts { Maturity }
import ../rules/project { Issue }
import ./balance_panel { BalanceTable }
import ./drawing { Drawing }
import ./movement_table { Movement }
import ./trend_chart { TrendChart }

// `issue` is none for a draft, and `earlier` has the issues that came before this statement.
pub view Statement(
  name: Str,
  design: Design,
  issue: Issue?,
  earlier: List<Issue>,
  has_every_part: Bool,
) {
  live version = Version(design)
  live totals = growth.total(@version.ledger.lines, design.rates)

  <article class="statement light">
    <header>
      <hgroup><p>"Weight statement"</p><h2>{name}</h2></hgroup>
      <p class="stamp" class.draft={issue is none}>
        <b>"Issue {earlier.size + 1}"</b>
        if issue is some(issued) { {locale.date(issued.date)} } else { "Draft" }
      </p>
    </header>
    <p class="lead">
      "The predicted mass is "
      <b>"{kg(@totals.predicted(), places: 1)} kg"</b>
      ", which is {figures.margin(@totals.predicted(), design.target).lower_ascii()} ({figures.as_typed(design.target)} kg)."
    </p>
    if issue is some(issued) and not issued.note.is_empty() { <p class="note">{issued.note}</p> }
    if not earlier.is_empty() {
      <section class="whole">
        <h3>"History"</h3>
        <TrendChart designs={earlier.map(past => past.design) + [design]}/>
      </section>
    }
    <section>
      <h3>"Movement"</h3>
      if earlier.last() is some(previous) {
        <Movement previous={previous} version={@version}/>
      } else {
        <p>"This is the first statement. The next one will explain the movement since it."</p>
      }
    </section>
    <section class="whole">
      <h3>"Balance point"</h3>
      <div class="pair">
        <Drawing
          version={@version}
          viewpoint={if design.hinge.swing.is_sideways { :behind } else { :left }}
          width={540.0}
          travel={balance.extended}
        />
        <div>
          <BalanceTable version={@version}/>
          <p class="note">
            "The gear folds {design.hinge.degrees}° {design.hinge.swing.name}. The balance point includes the allowances."
          </p>
        </div>
      </div>
    </section>
    <section>
      <h3>"Mass by assembly"</h3>
      <MassTable
        rows={listing.rows(@version)
          .filter(row => has_every_part or row.parent is none)
          .filter(row => row.subject is not :part(_, :replaced_by(_)))}
        totals={@totals}
      />
    </section>
    <div class="pair even whole">
      <section><h3>"Mass by basis"</h3><BasisTable version={@version}/></section>
      <section><h3>"Design changes"</h3><ChangeTable version={@version}/></section>
    </div>
    <footer class="whole">
      <p class="note">
        "Masses are in kg, for the whole gear. Each figure is rounded by itself, so a total may differ from its lines in the last digit."
      </p>
      <div class="signatures">
        <span>"Prepared"</span><span>"Checked"</span><span>"Approved"</span>
      </div>
    </footer>
  </article>
}

view MassTable(rows: List<Row>, totals: Totals) {
  <table class="figures masses">
    <thead><tr><th>"Item"</th><MassHeadings/></tr></thead>
    <tbody>
      for row in rows {
        <tr
          class.group={row.subject is :assembly(_) and rows.any(other => other.parent is not none)}
        >
          <th scope="row" style.padding-left="{row.depth}rem">
            {row.name} <small>" {remarks(row)}"</small>
          </th>
          <MassCells totals={row.totals}/>
        </tr>
      }
      <tr class="sum"><th scope="row">"Whole gear"</th><MassCells totals={totals}/></tr>
    </tbody>
  </table>
}

fn remarks(row: Row) -> Text {
  match row.subject {
    :assembly(group) => if group.is_weighed and not group.is_covered { "weighed whole" } else { "" }
    :part(line, _) => {
      basis = if line.weighed_in is none { line.part.maturity.name } else { "share of reading" }
      pieces = "{(line.part.quantity * line.sides).with_noun("piece")}, {basis}"
      if line.part.number.is_blank() { pieces } else { "{line.part.number.trim()} · {pieces}" }
    }
  }
}

view BasisTable(version: Version) {
  live exceptions = version.ledger.lines.count(line => line.own_allowance() is not none)

  <table class="figures bases">
    <thead><tr><th>"Basis"</th><MassHeadings/></tr></thead>
    <tbody>
      for maturity in Maturity.all {
        <tr>
          <th scope="row">
            <i class="swatch" data-tone={maturity.name}></i>
            {maturity.label} <small>" +{version.design.rates.of_maturity(maturity)}%"</small>
            if maturity == :estimated and @exceptions > 0 {
              <small class="exceptions">
                " {@exceptions.with_noun("part uses its own", "parts use their own")}"
              </small>
            }
          </th>
          <MassCells
            totals={growth.total_of_maturity(version.ledger.lines, version.design.rates, maturity)}
          />
        </tr>
      }
    </tbody>
  </table>
}

view ChangeTable(version: Version) {
  if version.ledger.effects.is_empty() {
    <p class="note">"None is open."</p>
    return
  }

  <table class="figures proposals">
    <thead><tr><th>"Change"</th><th>"Included"</th><th>"Worth"</th></tr></thead>
    <tbody>
      for effect in version.ledger.effects key effect.change.id {
        <tr>
          <th scope="row">{effect.change.title}</th>
          <td>
            if effect.change.is_included { <b>"Yes"</b> } else { "No" }
          </td>
          <td>{signed_kg(effect.worth(version.design.rates))}</td>
        </tr>
      }
    </tbody>
  </table>
}

view MassHeadings() {
  <th>"Basic"</th>
  <th>"Allowance"</th>
  <th>"Predicted"</th>
}

view MassCells(totals: Totals) {
  <td>{kg(totals.basic)}</td>
  <td>{kg(totals.allowance)}</td>
  <td>{kg(totals.predicted())}</td>
}
