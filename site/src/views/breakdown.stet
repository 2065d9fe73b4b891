// The parts list as a tree of assemblies, with subtotals.
import icons { Icon }
import extra/tree_view
import extra/tree_view/movable
import extra/viewers/trees
import widgets/toasts
import ../editor
import ../pointing
import ../rules/counting { Line }
import ../rules/drafts { PartDraft }
import ../rules/figures { kg, signed_kg }
import ../rules/growth { Totals }
import ../rules/listing { Group, Row, Standing }
import ../rules/parts { Assembly, Id, unsaved }
import ../store

fn tree_item(row: Row) -> trees.Item {
  is_branch = row.subject is :assembly(_)
  trees.Item { id: "{row.id}", label: row.name, is_branch, starts_open: is_branch }
}

fn id_of(tree_id: Str) -> Id {
  tree_id.to_int() else panic("the tree is given only numbers")
}

fn move(drop: movable.Move) {
  (id, parent, before) = (id_of(drop.id), drop.parent.map(id_of), drop.before.map(id_of))
  warning = store.design.warning_for_move(store.ledger.spots.get(id)?.parent(), parent)
  earlier = store.totals.predicted()
  store.change(it => it.move(id, parent, before)) catch refusal {
    return toasts.show(refusal.message(), kind: :error)
  }

  // Crossing the edge of a weighed or a mirrored assembly changes what an item counts for.
  gain = store.totals.predicted() - earlier
  if gain != 0 {
    news = "That moved the predicted mass by {signed_kg(gain)} kg. {warning else ""}"
    toasts.show(news.trim(), kind: :warning, duration: 10s)
  }
}

pub view Breakdown() {
  var has_focus = false

  // A change's new parts are moved by editing that change.
  live proposed =
    store.rows.filter(row => row.subject is :part(_, :added_by(_))).map(row => "{row.id}")
  live by_id = Map.of(store.rows, row => ("{row.id}", row))
  live outline = trees.from_records(store.rows, tree_item, row => row.parent.map(id => "{id}"))
  live tree =
    tree_view.tree(@outline, selects_branches: true, on.select: editor.open_item(id_of(value)))

  <div class="toolbar">
    <p>"Select a row to edit it, or drag it to move it."</p>
    <button on.click={editor.open(:assembly(Assembly { id: unsaved, name: "" }, none))}>
      "Add assembly"
    </button>
    <button class="primary" on.click={editor.open(:part(PartDraft {}))}>"Add part"</button>
  </div>
  if store.rows.is_empty() {
    <p class="empty">
      "There are no parts yet. Give the target and the hinge in Settings. Then add a part, or import a spreadsheet from the File menu."
    </p>
    return
  }

  <div
    class="breakdown"
    on.pointerleave={pointing.point_at([])}
    on.focusin={@has_focus = true}
    on.focusout={@has_focus = false}
  >
    <div class="cells heading" aria-hidden="true">
      <span class="name">"Item"</span>
      <span class="count">"Qty"</span>
      <span class="basis">"Basis"</span>
      <span class="basic">"Basic kg"</span>
      <span class="allowance">"Allowance"</span>
      <span class="total">"Predicted"</span>
    </div>
    <movable.Movable tree={@tree} label="Parts list" locked={@proposed} on.move={move(value)}>
      view text(shown) {
        if @by_id.get(shown.id) is some(row) {
          <Cells row={row} has_keys={@has_focus and shown.is_current}/>
        }
      }
    </movable.Movable>
    <div class="cells footing">
      <span class="name">"Whole gear"</span><Masses totals={store.totals}/>
    </div>
  </div>
}

view Cells(row: Row, has_keys: Bool) {
  // The focus stays on the tree, so a row hears no event when the keys reach it.
  task light {
    run while has_keys

    pointing.point_at(row.counted)
  }

  <span
    class="cells item"
    class.group={row.subject is :assembly(_)}
    class.replaced={row.subject is :part(_, :replaced_by(_))}
    class.shared={is_share_of_reading(row)}
    on.pointerenter={pointing.point_at(row.counted)}
  >
    match row.subject {
      :part(line, standing) => <PartCells line={line} standing={standing}/>
      :assembly(group) => <AssemblyCells row={row} group={group}/>
    }
    <Masses totals={row.totals}/>
  </span>
}

fn is_share_of_reading(row: Row) -> Bool {
  match row.subject {
    :part(line, _) => line.weighed_in is not none
    :assembly(group) => group.is_covered
  }
}

view PartCells(line: Line, standing: Standing) {
  <span class="name">
    <span class="words">{line.part.name}</span>
    if line.part.swings {
      <span class="sign" role="img" aria-label="swings" data-tip="Swings when the gear folds">
        <Icon name={icons.redo}/>
      </span>
    }
    match standing {
      :listed => {}
      :replaced_by(change) => <span class="badge" data-tip={change.title}>"replaced"</span>
      :added_by(change) => <span class="badge primary" data-tip={change.title}>"change"</span>
    }
  </span>
  <span class="count">
    "{line.part.quantity}" if line.sides == 2 { <small>" × 2"</small> }
  </span>
  <span class="basis">
    if line.weighed_in is none {
      <i class="swatch" data-tone={line.part.maturity.name}></i>
      {line.part.maturity.label}
      if line.own_allowance() is not none {
        " " <b data-tip="Its own allowance">{figures.rate(store.design.rates.of_line(line))}</b>
      }
    } else {
      "Share of reading"
    }
  </span>
}

view AssemblyCells(row: Row, group: Group) {
  <span class="name">
    <span class="words">{row.name}</span>
    if group.is_mirrored { <span class="badge">"both sides"</span> }
  </span>
  <span class="count"></span>
  <span class="basis">
    if row.counted.is_empty() {
      "No parts"
    } else if group.is_covered {
      "Share of reading"
    } else if group.is_weighed {
      <i class="swatch" data-tone="weighed"></i>
      "Weighed whole"
    } else {
      <span class="mix">
        for (maturity, grams) in group.mix key maturity {
          <i data-tone={maturity.name} style.flex-grow={grams}></i>
        }
      </span>
    }
  </span>
}

view Masses(totals: Totals) {
  <span class="basic">{kg(totals.basic)}</span>
  <span class="allowance">{kg(totals.allowance)}</span>
  <span class="total">{kg(totals.predicted())}</span>
}
