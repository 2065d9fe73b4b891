// A slow, plain model of an update from CAD, written from the rules in README.md, and its
// comparison with the review on random gears and sheets. It calls none of the review's code.
import random
import ./changes { Change }
import ./design { Design }
import ./differences { Heading }
import ./drawn { Edits }
import ./entries { AssemblyEntry, Entry, PartEntry }
import ./examples { xyz }
import ./parts { Assembly, Id, Item, Kg, Mass, Maturity, Part }
import ./plain
import ./project { Project }
import ./review { Review }

// An assembly is known by the names that lead to it, each with its turn among its namesakes.
type Address = List<(Text, Int)>

// A part is at its assembly's address, and an assembly at its own.
data Node { at: Address, item: Item }
data ModelRow { at: Address, entry: Entry }

fn plainly(text: Str) -> Text { text.trim().lower_ascii() }

fn next_in(parent: Address, name: Str, edit seen: List<Text>) -> Address {
  seen.push(plainly(name))
  parent + [(plainly(name), seen.count(it => it == plainly(name)))]
}

fn nodes_of(items: [Item], parent: Address) -> List<Node> {
  var nodes = List<Node>(), seen = List<Text>()
  for item in items {
    at = if item.is_assembly() { next_in(parent, item.name(), edit seen) } else { copy parent }
    nodes += [Node { at, item }] + nodes_of(item.contents(), at)
  }

  nodes
}

// A renamed assembly's row has the address of the listed one.
fn rows_of(sheet: [Entry], parent: Address, nodes: [Node]) -> List<ModelRow> {
  var rows = List<ModelRow>(), seen = List<Text>()
  var addresses = sheet.map(entry => {
    if entry is :assembly(_) { next_in(parent, entry.name(), edit seen) } else { copy parent }
  })

  listed = nodes.filter(node => node.item.is_assembly() and node.parent() == parent)
  for r, entry in sheet {
    :assembly(assembly) = entry else {
      rows.push(ModelRow { at: copy parent, entry })
      continue
    }

    for node in listed {
      if listed.any(it => it.at == addresses[r]) or addresses.has(node.at) { continue }
      if has_most_of(node.item, entry.as_new()) and has_most_of(entry.as_new(), node.item) {
        addresses[r] = node.at
      }
    }

    rows += [ModelRow { at: addresses[r], entry }] + rows_of(assembly.entries, addresses[r], nodes)
  }

  rows
}

fn has_most_of(one: Item, other: Item) -> Bool {
  (own, wanted) = (numbers_in(one), numbers_in(other))
  wanted.count(number => own.has(number)) > wanted.count(number => not own.has(number))
}

fn numbers_in(item: Item) -> List<Text> {
  var found = List<Text>()
  for (inner, _) in plain.flattened([item]) {
    :part(part) = inner else continue
    number = plainly(part.number)
    if number != "" and not found.has(number) { found.push(number) }
  }

  found
}

fn Node.parent(self) -> Address { copy @at[..@at.size - Int(@item.is_assembly())] }

fn tree_of(nodes: [Node], parent: Address) -> List<Item> {
  nodes.filter(node => node.parent() == parent).map(node => match node.item {
    :part(_) => node.item
    :assembly(assembly) => :assembly(Assembly { ..assembly, items: tree_of(nodes, node.at) })
  })
}

// `row` and `node` are positions in the two tables.
data ModelLine { heading: Heading, row: Int?, node: Int? }

data Model { gear: Design, nodes: List<Node>, rows: List<ModelRow>, is_whole: Bool }

fn Model.covers(self, node: Node) -> Bool {
  @is_whole or @rows.any(row => row.at.first() == node.at.first())
}

// The best pair of a row and a part that's left for this round.
fn Model.best(self, round: Int, pairs: Map<Int, Int>) -> (Int, Int)? {
  var ranks = List<(Bool, Int, Int, Int)>()
  for r, row in @rows {
    for n, node in @nodes {
      (:part(entry), :part(part)) = (row.entry, node.item) else continue
      if pairs.has(r) or pairs.values().has(n) or not @covers(node) { continue }
      by_name = plainly(entry.name) == plainly(part.name)
      by_number = entry.number is some(number) and plainly(number) == plainly(part.number)
      is_here = row.at == node.at
      gaps = [entry.at.x - part.at.x, entry.at.y - part.at.y, entry.at.z - part.at.z]
      if [by_number and is_here, by_number, by_name and is_here][round] {
        ranks.push((not by_name, gaps.sum(gap => gap * gap), r, n))
      }
    }
  }

  ranks.min().map(rank => (rank.2, rank.3))
}

fn Model.lines(self) -> List<ModelLine> {
  var pairs = Map<Int, Int>(), lines = List<ModelLine>()
  for round in 0..3 {
    while @best(round, pairs) is some((r, n)) { pairs[r] = n }
  }

  for r, row in @rows {
    if row.entry is :assembly(_) and @assembly_at(row.at) is some(n) {
      if revised(@nodes[n].item, row.entry) != @nodes[n].item {
        lines.push(ModelLine { heading: :revised, row: r, node: n })
      }
    }
  }

  for r, row in @rows {
    :part(entry) = row.entry else continue
    n = pairs.get(r) else {
      is_held = @gear.changes.all.any(change => @brings(change, row))
      lines.push(ModelLine { heading: if is_held { :held } else { :added }, row: r, node: none })
      continue
    }

    node = @nodes[n]
    if revised(node.item, row.entry) != node.item or node.at != row.at {
      lines.push(ModelLine { heading: :revised, row: r, node: n })
    }

    if node.item is :part(part) and is_less_certain(entry, part) {
      lines.push(ModelLine { heading: :less_certain, row: r, node: n })
    }
  }

  for n, node in @nodes {
    if node.item.is_assembly() or not @covers(node) or pairs.values().has(n) { continue }
    is_held = @gear.changes.all.any(change => change.replaces.has(node.item.id()))
    lines.push(ModelLine { heading: if is_held { :held } else { :dropped }, row: none, node: n })
  }

  lines
}

fn Model.assembly_at(self, at: Address) -> Int? {
  @nodes.find_where(node => node.item.is_assembly() and node.at == at)
}

fn Model.brings(self, change: Change, row: ModelRow) -> Bool {
  change.adds.any(addition => {
    at = @nodes.first_where(node => node.item.id() == addition.assembly)?.at else []
    at == row.at and plainly(addition.part.name) == plainly(row.entry.name())
  })
}

fn is_less_certain(entry: PartEntry, part: Part) -> Bool {
  (part.maturity, entry.maturity) is (:weighed, :estimated | :calculated)
    | (:calculated, :estimated)
}

fn revised(item: Item, entry: Entry) -> Item {
  var now = item
  if edit now is :assembly(assembly) and entry is :assembly(row) {
    if plainly(row.name) != plainly(assembly.name) { assembly.name = row.name }
    if row.says_weighed { assembly.reading = row.reading }
    if row.is_mirrored is some(flag) { assembly.is_mirrored = flag }
  }

  if edit now is :part(part) and entry is :part(row) {
    if plainly(row.name) != plainly(part.name) { part.name = row.name }
    if row.number is some(number) and plainly(number) != plainly(part.number) {
      part.number = number
    }

    if not is_less_certain(row, part) { (part.mass, part.maturity) = (row.mass, row.maturity) }
    if row.quantity is some(count) { part.quantity = count }
    if row.swings is some(flag) { part.swings = flag }
    if row.is_mirrored is some(flag) { part.is_mirrored = flag }
    part.at = row.at
  }

  now
}

// The design with these lines made. What's new has the id 0.
fn Model.with_lines(self, lines: [ModelLine]) -> Design {
  var nodes = copy @nodes
  for line in lines {
    id = line.node.map(n => @nodes[n].item.id())
    found = nodes.find_where(node => node.item.id() == id)
    match (line.heading, line.row.map(r => @rows[r]), found) {
      (:added, some(row), none) => @put(edit nodes, Node { at: row.at, item: row.entry.as_new() })
      (:revised, some(row), some(n)) => {
        now = Node { at: row.at, item: revised(nodes[n].item, row.entry) }
        if now.at == nodes[n].at {
          nodes[n] = now
        } else {
          nodes.remove(n)
          @put(edit nodes, now)
        }
      }
      (:less_certain, some(ModelRow { entry: :part(row), .. }), some(n)) => if edit nodes[n].item
          is :part(part) {
        (part.mass, part.maturity) = (row.mass, row.maturity)
      }
      (:dropped, none, some(n)) => _ = nodes.remove(n)
      else => panic("no other line can be ticked")
    }
  }

  gone = @nodes.filter(node => node.item.is_assembly() and @is_emptied(node.at, nodes))
  nodes.retain(node => not gone.any(it => it.item.id() == node.item.id()))
  Design { ..@gear, items: tree_of(nodes, []) }
}

fn Model.put(self, edit nodes: List<Node>, part: Node) {
  for row in @rows {
    if row.entry is :assembly(_) and is_within(part.at, row.at) {
      if not nodes.any(node => node.at == row.at) {
        nodes.push(Node { at: row.at, item: row.entry.as_new() })
      }
    }
  }

  nodes.push(part)
}

fn is_within(inner: Address, outer: Address) -> Bool {
  inner.size >= outer.size and inner[..outer.size] == outer
}

fn Model.is_emptied(self, at: Address, later: [Node]) -> Bool {
  needed = @gear.changes.all.flat_map(change => change.adds.map(it => it.assembly))
  not @rows.any(row => row.at == at)
    and @nodes.any(node => is_within(node.at, at) and not node.item.is_assembly())
    and later
      .filter(node => is_within(node.at, at))
      .all(node => node.item.is_assembly() and not needed.has(node.item.id()))
}

// There are few names, numbers and places, so that namesakes and ties are common. The changes in a
// drawn gear bring a "Part 0" and a "Part 21".
const names: List<Text> = ["Pin", "PIN ", "Nut", "Bolt", "Part 0", "part 21"]
const numbers: List<Text> = ["", "", "A", " a", "B", "C"]

fn any_of(edit rng: random.Rng, choices: [Text]) -> Text { choices[rng.below(choices.size)] }
fn any_mass(edit rng: random.Rng) -> Mass { Kg.units(1 + rng.below(90_000)) }

fn scrambled(edit rng: random.Rng, items: [Item]) -> List<Item> {
  items.map(item => match item {
    :part(part) => :part(Part {
      ..part,
      name: any_of(edit rng, names),
      number: any_of(edit rng, numbers),
      at: xyz(100 * rng.below(3), 3000, 100 * rng.below(2)),
    })
    :assembly(assembly) => :assembly(Assembly {
      ..assembly,
      name: any_of(edit rng, names[..4]),
      items: scrambled(edit rng, assembly.items),
    })
  })
}

// Mostly a cell has the listed value, but it may be blank or have the other.
fn cell<T: Copy>(edit rng: random.Rng, listed: T?, other: T) -> T? {
  match rng.below(8) {
    0 => none
    1 => other
    else => listed
  }
}

// Each item has no row, or one or two that are much like it, in any order.
fn sheet_like(edit rng: random.Rng, items: [Item], edit line: Int) -> List<Entry> {
  var sheet = List<Entry>()
  for item in items {
    for _ in 0..[0, 1, 1, 1, 2][rng.below(5)] {
      line += 1
      name: Text = if rng.below(4) == 0 { any_of(edit rng, names) } else { item.name() }
      is_mirrored = cell(edit rng, item.is_mirrored(), not item.is_mirrored())
      sheet.push(match item {
        :part(part) => {
          number = cell(edit rng, part.number, any_of(edit rng, numbers)) else ""
          :part(PartEntry {
            name,
            number: if number.is_empty() { none } else { number },
            quantity: cell(edit rng, part.quantity, 7),
            mass: cell(edit rng, part.mass, any_mass(edit rng)) else part.mass,
            maturity: cell(edit rng, part.maturity, :calculated) else :estimated,
            at: cell(edit rng, part.at, xyz(100, 3000, 0)) else xyz(50, 2900, 50),
            swings: cell(edit rng, part.swings, not part.swings),
            is_mirrored,
          })
        }
        :assembly(assembly) => {
          reading = cell(edit rng, assembly.reading, any_mass(edit rng))
          row = AssemblyEntry {
            name,
            reading,
            says_weighed: reading is not none,
            is_mirrored,
            line,
          }

          :assembly(AssemblyEntry {
            ..row,
            entries: sheet_like(edit rng, assembly.items, edit line),
          })
        }
      })
    }
  }

  rng.shuffle(edit sheet)
  sheet
}

fn without_new_ids(items: [Item], first_new: Id) -> List<Item> {
  items.map(item => {
    id = if item.id() < first_new { item.id() } else { 0 }
    match item {
      :part(part) => :part(Part { ..part, id })
      :assembly(assembly) =>
        :assembly(Assembly { ..assembly, id, items: without_new_ids(assembly.items, first_new) })
    }
  })
}

// The plain gear needs ids to tell its new assemblies apart.
fn numbered(items: [Item], edit next_id: Id) -> List<Item> {
  items.map(item => {
    :assembly(assembly) = item else return item
    next_id += 1
    id = if assembly.id == 0 { next_id } else { assembly.id }
    :assembly(Assembly { ..assembly, id, items: numbered(assembly.items, edit next_id) })
  })
}

fn predicted(gear: Design) -> Int {
  var next_id = 1000
  whole = Design { ..gear, items: numbered(gear.items, edit next_id) }
  plain.figures_of(plain.fitted(whole), whole).predicted
}

// Whether an assembly keeps its reading, though it's mirrored in only one of the designs.
fn has_turned_reading(before: Design, after: Design) -> Bool {
  plain.flattened(before.items).any(((was, around)) => {
    plain.flattened(after.items).any(((now, later)) => {
      (was, now) is (:assembly(one), :assembly(other))
        and (one.id, one.reading) == (other.id, other.reading)
        and one.reading is not none
        and (around + [one]).any(it => it.is_mirrored)
          != (later + [other]).any(it => it.is_mirrored)
    })
  })
}

test "a review has the plain model's lines and worths, and makes just the ticked ones" (
  edits: Edits,
  seed: u64,
  is_whole: Bool,
) {
  var rng = random.new(seed), gear = drawn.gear_after(edits), line = 1
  gear.design.items = scrambled(edit rng, gear.design.items)
  sheet = sheet_like(edit rng, gear.design.items, edit line)
  nodes = nodes_of(gear.design.items, [])
  model = Model { gear: gear.design, nodes, rows: rows_of(sheet, [], nodes), is_whole }

  (review, wanted) = (Review(gear, sheet, is_whole), model.lines())
  expect review.lines.map(it => (it.heading, it.update.subject()))
    == wanted.map(it => (it.heading, it.node.map(n => model.nodes[n].item.id())))
  for at, it in review.lines {
    if it.heading == :held { continue }
    expect it.offer == :worth(predicted(model.with_lines([wanted[at]])) - predicted(gear.design))
  }

  ticks = review.lines.map(it => it.number).filter(_ => rng.below(4) > 0)
  later = model.with_lines(ticks.map(at => wanted[at]).filter(it => it.heading != :held))
  var updated = copy gear
  review.apply(edit updated, Set.of(ticks)) catch :alters_reading(_) {
    expect has_turned_reading(gear.design, later) and updated == gear
    return
  }

  expect Design { ..updated.design, items: without_new_ids(updated.design.items, gear.next_id) }
    == later
  expect review.preview(Set.of(ticks)) == updated.design
  expect Project.from_text(updated.to_text()) == updated
}
