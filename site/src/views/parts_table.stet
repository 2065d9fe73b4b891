// Every part that counts, in a table to search, filter and sort.
import fields
import extra/data_table
import ../editor
import ../pointing
import ../rules/figures { kg }
import ../rules/listing { Row }
import ../rules/parts { Id }
import ../rules/tree
import ../store

// The masses are in grams, and `own_rate` is empty unless the part is using its own allowance.
data PartRecord {
  id: Id,
  name: Text,
  number: Text,
  assembly: Text,
  basis: Text,
  own_rate: Text,
  basic: Int,
  allowance: Int,
}

PartRecord is fields.Fields

fn record_for(row: Row) -> PartRecord? {
  :part(line, standing) = row.subject else return none
  if standing is :replaced_by(_) { return none }
  PartRecord {
    id: row.id,
    name: row.name,
    number: line.part.number,
    assembly: row.parent.map(id => tree.path(store.ledger.spots, id)) else "",
    basis: line.maturity().label,
    own_rate: if line.own_allowance() is none {
      ""
    } else {
      figures.rate(store.design.rates.of_line(line))
    },
    basic: row.totals.basic,
    allowance: row.totals.allowance,
  }
}

pub view PartsTable() {
  live columns = [
    data_table.column("name", "Part", cell_class: "wrap", also_shows: ["number"]),
    data_table.column("assembly", "Assembly", filter: true, cell_class: "wrap"),
    data_table.column("basis", "Basis", filter: true, also_shows: ["own_rate"]),
    data_table.column("basic", "Basic kg", searchable: false),
    data_table.column("allowance", "Allowance", searchable: false),
  ]
  live records = store.rows.filter_map(row => record_for(row))
  live table =
    data_table.table(@records, record => "{record.id}", @columns, default_sort: "-allowance")

  <div class="parts-table stack" on.pointerleave={pointing.point_at([])}>
    <data_table.Toolbar table={@table}/>
    <data_table.Table table={@table} label="Parts" empty="There are no parts yet.">
      view row(index, row) {
        <data_table.TableRow
          table={@table}
          index={index}
          row={row}
          cell={Cell}
          on.pointerenter={pointing.point_at([row.record.id])}
          on.focusin={pointing.point_at([row.record.id])}
        />
      }
    </data_table.Table>
    <data_table.Footer table={@table}/>
    <p class="muted">
      "The parts with the largest allowances are the ones most worth calculating or weighing next."
    </p>
  </div>
}

view Cell(record: PartRecord, field: Text) {
  match field {
    "name" => {
      <button class="link" on.click={editor.open_item(record.id)}>{record.name}</button>
      <small class="muted">" {record.number}"</small>
    }
    "assembly" => "{record.assembly}"
    "basis" => {
      <i class="swatch" data-tone={record.basis.lower_ascii()}></i>
      {record.basis}
      if not record.own_rate.is_empty() {
        " " <b data-tip="Its own allowance">{record.own_rate}</b>
      }
    }
    "basic" => "{kg(record.basic)}"
    else => "{kg(record.allowance)}"
  }
}
