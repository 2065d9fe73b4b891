// The rows of the parts list as it's shown, each with its figures or its subtotals.
import ./changes { Change }
import ./counting { Line }
import ./growth { Rates, Totals }
import ./movement { Version }
import ./parts { Assembly, Id, Item, Maturity }

// How an included change bears on a part.
pub type Standing = listed | replaced_by(Change) | added_by(Change)

// `mix` has the basic grams of each maturity, and `is_covered` says that an assembly further out
// has been weighed.
pub type Subject = part(line: Line, standing: Standing) | assembly(Group)
pub data Group { is_mirrored: Bool, is_weighed: Bool, is_covered: Bool, mix: List<(Maturity, Int)> }

// `counted` has the parts that are in `totals`. A part that's replaced shows what it would count
// for.
pub data Row {
  key id: Id,
  parent: Id?,
  depth: Int,
  name: Text,
  subject: Subject,
  totals: Totals,
  counted: List<Id>,
}

// Returns the rows in the list's order. A change's new parts come last in their assembly.
pub fn rows(version: Version) -> List<Row> {
  var lister = Lister {
    rates: version.design.rates,
    lines: Map.of(version.ledger.listed, line => (line.part.id, line)),
  }

  for effect in version.ledger.effects.filter(effect => effect.change.is_included) {
    for line in effect.taken_out { lister.standings[line.part.id] = :replaced_by(effect.change) }
    for line in effect.put_in {
      lister.lines[line.part.id] = line
      lister.standings[line.part.id] = :added_by(effect.change)
    }

    for addition in effect.change.adds {
      lister.additions.get_or_insert(addition.assembly, []).push(:part(addition.part))
    }
  }

  _ = lister.list(version.design.items, none, is_covered: false)
  lister.rows
}

type Lister {
  rates: Rates,
  lines: Map<Id, Line>,
  standings: Map<Id, Standing> = Map(),
  additions: Map<Id?, List<Item>> = Map(),
  rows: List<Row> = [],
  depth: Int = 0,
}

// Adds the rows for one assembly's items, and returns the lines that count among them.
fn Lister.list(edit self, items: [Item], parent: Id?, is_covered: Bool = false) -> List<Line> {
  var counted = List<Line>()
  for item in items + copy (@additions.get(parent) else []) {
    counted.append(match item {
      :part(part) => @list_part(part.id, parent)
      :assembly(assembly) => @list_assembly(assembly, parent, is_covered)
    })
  }

  counted
}

fn Lister.list_part(edit self, id: Id, parent: Id?) -> List<Line> {
  line = copy (@lines.get(id) else panic("every part has a line"))
  standing = copy (@standings.get(id) else Standing.listed)
  counted: List<Line> = if standing is :replaced_by(_) { [] } else { [line] }
  @rows.push(Row {
    id,
    parent,
    depth: @depth,
    name: line.part.name,
    subject: :part(line, standing),
    totals: growth.total([line], @rates),
    counted: counted.map(it => it.part.id),
  })

  counted
}

fn Lister.list_assembly(
  edit self,
  assembly: Assembly,
  parent: Id?,
  is_covered: Bool,
) -> List<Line> {
  at = @rows.size
  is_weighed = assembly.reading is not none
  @depth += 1
  counted = @list(assembly.items, assembly.id, is_covered: is_covered or is_weighed)
  @depth -= 1

  mix = Maturity.all.reversed().map(it => (it, growth.total_of_maturity(counted, @rates, it).basic))
  @rows.insert(at, Row {
    id: assembly.id,
    parent,
    depth: @depth,
    name: assembly.name,
    subject: :assembly(Group { is_mirrored: assembly.is_mirrored, is_weighed, is_covered, mix }),
    totals: growth.total(counted, @rates),
    counted: counted.map(line => line.part.id),
  })

  counted
}
