// The rows of the parts list as it's shown, each with its figures or its subtotals.
import ./changes { Addition, Change }
import ./counting { Line }
import ./design { Design, Effect, holds_together }
import ./growth { Rates, Totals }
import ./movement { Version }
import ./parts { Assembly, Id, Item, Maturity }
import ./proposing
import ./tree

part proofs/listing

// How an included change bears on a part.
pub type Standing = listed | replaced_by(Change) | added_by(Change)

// `mix` has the basic grams of each maturity, and `is_covered` says that an assembly further out
// has been weighed.
pub type Subject = part(line: Line, standing: Standing) | assembly(Group)
pub data Group { is_mirrored: Bool, is_weighed: Bool, is_covered: Bool, mix: List<(Maturity, Int)> }

// `counted` has the parts that are in `totals`. A part that's replaced shows what it would count
// for.
pub data Row {
  key id: Id,
  parent: Id?,
  depth: Int,
  name: Text,
  subject: Subject,
  totals: Totals,
  counted: List<Id>,
}

// The lines that count for a part, or for all that's in an assembly, with the ticked changes made.
pub spec fn counted_for(item: Item, gear: Design) -> [Line] {
  match item {
    :part(part) => lines_named(part.id, gear)
    :assembly(assembly) => assembly.items.flat_map(inner => counted_for(inner, gear))
      + added_to(assembly.id, gear.changes.all).flat_map(new => lines_named(new.id(), gear))
  }
}

pub spec fn lines_named(part: Id, gear: Design) -> [Line] {
  design.counted(gear).filter(line => line.part.id == part)
}

pub spec fn added_to(parent: Id?, proposals: [Change]) -> [Item] {
  proposals
    .filter(change => change.is_included)
    .flat_map(change => proposing.new_items(change, parent))
}

// A part's row has its line, and an assembly's row has the subtotal of all that counts inside it.
pub spec fn is_right(row: Row, items: [Item], gear: Design) -> Bool {
  match row.subject {
    :part(line, standing) => adds_up(row.totals, [line], gear.rates)
      and lines_named(row.id, gear) == if standing is :replaced_by(_) { [] } else { [line] }
    :assembly(_) => any item in tree.all_named(items, row.id) {
      adds_up(row.totals, counted_for(item, gear), gear.rates)
    }
  }
}

pub spec fn adds_up(totals: Totals, lines: [Line], rates: Rates) -> Bool {
  totals.basic == counting.grams_in(lines)
    and totals.basic + totals.allowance == growth.predicted_in(lines, rates)
}

// Returns the rows in the list's order. A change's new parts come last in their assembly.
pub fn rows(version: Version) -> List<Row> {
  claim if holds_together(version.design) {
    every row in result { is_right(row, version.design.items, version.design) }
  }

  ticked = version.ledger.effects.filter(effect => effect.change.is_included)
  var lister = Lister {
    rates: version.design.rates,
    lines: lines_from(version.ledger.listed, ticked.flat_map(effect => effect.put_in)),
    standings: standings_from(ticked),
    additions: additions_from(ticked),
  }

  proof if holds_together(version.design) { starts_out_knowing(lister, version, ticked) }
  _ = lister.list(version.design.items, none, proof_only(version.design), is_covered: false)
  lister.rows
}

fn lines_from(listed: [Line], added: [Line]) -> Map<Id, Line> {
  claim every id, line in result { line.part.id == id and (listed + added).has(line) }

  var found = Map.of(listed, line => (line.part.id, line))
  for line in added { found[line.part.id] = line }
  found
}

fn standings_from(ticked: [Effect]) -> Map<Id, Standing> {
  claim are_standings(result, ticked)

  var found = Map<Id, Standing>()
  for effect in ticked {
    mark(edit found, effect.put_in, :added_by(effect.change))
    mark(edit found, effect.taken_out, :replaced_by(effect.change))
  }

  found
}

fn mark(edit standings: Map<Id, Standing>, lines: [Line], standing: Standing) {
  claim every id: Id {
    standings.get(id)
      == if any line in lines { line.part.id == id } {
        some(standing)
      } else {
        (old standings).get(id)
      }
  }

  for line in lines { standings[line.part.id] = standing }
}

fn additions_from(ticked: [Effect]) -> Map<Id?, List<Item>> {
  claim are_additions(result, ticked.flat_map(effect => effect.change.adds))

  var found = Map<Id?, List<Item>>()
  adds = ticked.flat_map(effect => effect.change.adds)
  for at, addition in adds {
    invariant are_additions(found, adds[..at])

    found.get_or_insert(addition.assembly, []).push(:part(addition.part))
  }

  found
}

type Lister {
  rates: Rates,
  lines: Map<Id, Line>,
  standings: Map<Id, Standing>,
  additions: Map<Id?, List<Item>>,
  rows: List<Row> = [],
  depth: Int = 0,
}

// Adds the rows for one assembly's items, and returns the lines that count among them. `gear` is
// only there for the claims.
fn Lister.list(
  edit self,
  items: [Item],
  parent: Id?,
  gear: ProofOnly<Design>,
  is_covered: Bool = false,
) -> List<Line> {
  claim has_listed(self, old self, items, gear)
  claim if knows(old self, gear) {
    result
      == items.flat_map(item => counted_for(item, gear))
        + added_to(parent, gear.changes.all).flat_map(new => lines_named(new.id(), gear))
  }

  var counted = List<Line>()
  all = items + copy (@additions.get(parent) else [])
  prove if knows(self, gear) { all == items + added_to(parent, gear.changes.all) }
  proof added_are_parts(parent, gear)
  for at, item in all {
    invariant has_listed(self, old self, items, gear)
    invariant if knows(old self, gear) {
      counted == all[..at].flat_map(done => counted_for(done, gear))
    }

    counted.append(match item {
      :part(part) => @list_part(part.id, parent, gear)
      :assembly(assembly) => @list_assembly(assembly, parent, gear, is_covered)
    })
  }

  proof flat_map_join(items, added_to(parent, gear.changes.all), item => counted_for(item, gear))
  counted
}

fn Lister.list_part(edit self, id: Id, parent: Id?, gear: ProofOnly<Design>) -> List<Line> {
  claim has_listed(self, old self, [], gear)
  claim if knows(old self, gear) { result == lines_named(id, gear) }

  line = copy (@lines.get(id) else panic("every part has a line"))
  standing = copy (@standings.get(id) else Standing.listed)
  counted: List<Line> = if standing is :replaced_by(_) { [] } else { [line] }
  @rows.push(Row {
    id,
    parent,
    depth: @depth,
    name: line.part.name,
    subject: :part(line, standing),
    totals: growth.total([line], @rates),
    counted: counted.map(it => it.part.id),
  })

  counted
}

fn Lister.list_assembly(
  edit self,
  assembly: Assembly,
  parent: Id?,
  gear: ProofOnly<Design>,
  is_covered: Bool,
) -> List<Line> {
  claim has_listed(self, old self, [:assembly(assembly)], gear)
  claim if knows(old self, gear) { result == counted_for(:assembly(assembly), gear) }

  at = @rows.size
  is_weighed = assembly.reading is not none
  @depth += 1
  counted = @list(assembly.items, assembly.id, gear, is_covered: is_covered or is_weighed)
  @depth -= 1

  mix = Maturity.all.reversed().map(it => (it, growth.total_of_maturity(counted, @rates, it).basic))
  @rows.insert(at, Row {
    id: assembly.id,
    parent,
    depth: @depth,
    name: assembly.name,
    subject: :assembly(Group { is_mirrored: assembly.is_mirrored, is_weighed, is_covered, mix }),
    totals: growth.total(counted, @rates),
    counted: counted.map(line => line.part.id),
  })

  counted
}
