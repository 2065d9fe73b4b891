import ./entries { AssemblyEntry, PartEntry }
import ./example_sheets { rows_for }
import ./examples { group, leaf, part }
import ./parts { Mass, Part }

fn bolt(id: Id, mass: Mass) -> Item { :part(Part { ..part(id, mass), name: "Bolt" }) }

test "known items are updated, new ones are added, and the rest stay" {
  var items: List<Item> = [group(9, [leaf(1, 1), leaf(2, 1)])], next_id = 100
  merge(
    edit items,
    rows_for([group(9, [leaf(2, 5), bolt(0, 3)], reading: 7), leaf(1, 4)]),
    edit next_id,
  )
  expect items == [
    group(9, [leaf(1, 1), leaf(2, 5), bolt(100, 3)], reading: 7),
    :part(Part { ..part(101, 4), name: "Part 1" }),
  ]
}

test "rows with one name stay apart, and importing them again adds nothing" {
  var items = List<Item>(), next_id = 100
  for _ in 0..2 {
    merge(edit items, rows_for([bolt(0, 1), bolt(0, 2)]), edit next_id)
  }

  expect items == [bolt(100, 1), bolt(101, 2)]
}

fn numbered(id: Id, mass: Mass, number: Str) -> Item {
  :part(Part { ..part(id, mass), name: "Bolt", number })
}

test "a row updates the part with its number, and not the first with its name" {
  var items: List<Item> = [numbered(1, 1, "B-1"), numbered(2, 20, "B-2")], next_id = 100
  merge(edit items, rows_for([numbered(0, 21, "B-2")]), edit next_id)
  expect items == [numbered(1, 1, "B-1"), numbered(2, 21, "B-2")]
}

// One of several items with the same name. `place` sorts the sheet, and none leaves it out.
data Namesake { is_edited: Bool, place: u8? }
type Namesakes = List<Namesake> where it.size <= 5
type Sort = numbered | unnumbered | assembly

fn namesake(sort: Sort, at: Int, is_edited: Bool) -> Item {
  mass: Mass = parts.Kg.units(at + if is_edited { 100 } else { 1 })
  match sort {
    :numbered => numbered(0, mass, "B-{at}")
    :unnumbered => bolt(0, mass)
    :assembly => group(0, [bolt(0, mass)])
  }
}

fn merged(take items: List<Item>, incoming: [Item]) -> List<Item> fails Refusal {
  var next_id = tree.ids(items).size + 1
  merge(edit items, rows_for(incoming), edit next_id)
  items
}

test "any of a list's rows, in any order, update their own items and no others" (
  sort: Sort,
  all: Namesakes,
) {
  positions = List.filled_by(all.size, at => at)
  sent = positions.filter(at => all[at].place is not none).sorted_by(at => all[at].place else 0)
  edited = sent.filter(at => all[at].is_edited)
  listed = merged([], positions.map(at => namesake(sort, at, false)))
  sheet = sent.map(at => namesake(sort, at, edited.has(at)))

  // With no numbers, an edited row could be that of an item which the sheet leaves out.
  if sort != :numbered and not edited.is_empty() and sent.size < all.size {
    expect merged(listed, sheet) fails _
    return
  }

  // Or its place in the sheet could be one item's, while its turn among the edited is another's.
  is_torn = edited.any(at => {
    sent.find(at) is some(place)
      and edited.has(place)
      and edited.sorted().find(place) != edited.find(at)
  })

  if sort != :numbered and is_torn {
    expect merged(listed, sheet) fails :ambiguous(_)
    return
  }

  // Edited rows that nothing tells apart can only go by their order.
  var wanted = positions.map(at => namesake(sort, at, false))
  for turn, at in if sort == :numbered { edited } else { edited.sorted() } {
    wanted[at] = namesake(sort, edited[turn], true)
  }

  expect merged(listed, sheet) == merged([], wanted)
}

test "changed rows go by their order, unless their places in a full sheet say otherwise" {
  listed: List<Item> = [bolt(1, 1), bolt(2, 2), bolt(3, 3)]
  expect merged(listed, [bolt(0, 1), bolt(0, 20), bolt(0, 30)])
    == [bolt(1, 1), bolt(2, 20), bolt(3, 30)]
  expect merged(listed, [bolt(0, 30), bolt(0, 20), bolt(0, 1)]) fails :ambiguous("Bolt")
}

// Pins have so few values that a row often fits several. `blanks` are the cells that a pin's row
// leaves empty, and `place` sorts a sheet, or leaves the row out.
type Number = blank | first | second

data Pin {
  number: Number,
  is_heavy: Bool,
  has_two: Bool,
  swings: Bool,
  is_mirrored: Bool,
  blanks: [Bool; 4],
  is_edited: Bool,
  place: u8?,
}

type Pins = List<Pin> where it.size <= 5

fn Pin.listed(self, id: Id, new_mass: Mass? = none) -> Part {
  Part {
    ..part(id, new_mass else if @is_heavy { 2 } else { 1 }),
    name: "Pin",
    number: if @number == :blank { "" } else { @number.name },
    quantity: if @has_two { 2 } else { 1 },
    swings: @swings,
    is_mirrored: @is_mirrored,
  }
}

fn Pin.row(self, new_mass: Mass? = none) -> PartEntry {
  pin = @listed(0, new_mass: new_mass)
  PartEntry {
    name: pin.name,
    number: if @blanks[0] or @number == :blank { none } else { pin.number },
    quantity: if @blanks[1] { none } else { pin.quantity },
    mass: pin.mass,
    maturity: pin.maturity,
    at: pin.at,
    swings: if @blanks[2] { none } else { pin.swings },
    is_mirrored: if @blanks[3] { none } else { pin.is_mirrored },
  }
}

fn list_of(pins: [Pin]) -> List<Item> {
  List.filled_by(pins.size, at => :part(pins[at].listed(at)))
}

fn imported(take items: List<Item>, sheet: [Entry]) -> List<Item> fails Refusal {
  var next_id = 100
  merge(edit items, sheet, edit next_id)
  items
}

fn sent(pins: [Pin]) -> List<Pin> {
  pins.filter(pin => pin.place is not none).sorted_by(pin => pin.place else 0)
}

test "unchanged rows change nothing, whichever are sent, in any order and with any blanks" (
  pins: Pins,
) {
  for rows in [copy pins, sent(pins)] {
    expect imported(list_of(pins), rows.map(pin => :part(pin.row()))) == list_of(pins)
  }
}

type Kits = List<(Pins, Mass?)> where it.size <= 3

test "blank cells don't muddle namesake assemblies either" (kits: Kits, is_reversed: Bool) {
  listed = kits.map(((pins, reading)) => group(0, list_of(pins), reading: reading))
  var sheet: List<Entry> = kits.map(((pins, reading)) => :assembly(AssemblyEntry {
    name: "Assembly 0",
    reading,
    says_weighed: reading is not none,
    is_mirrored: none,
    line: 0,
    entries: pins.map(pin => :part(pin.row())),
  }))

  if is_reversed { sheet.reverse() }
  expect imported(listed, sheet) == listed
}

test "in a sheet with every row in the list's order, a new mass goes to its own part" (pins: Pins) {
  var sheet = List<Entry>(), wanted = List<Item>()
  for at, pin in pins {
    new_mass: Mass? = if pin.is_edited { parts.Kg.units(1 + at) } else { none }
    sheet.push(:part(pin.row(new_mass: new_mass)))
    wanted.push(:part(pin.listed(at, new_mass: new_mass)))
  }

  expect imported(list_of(pins), sheet) == wanted
}

// Every way of giving each row a pin of its own that it could have been written from.
fn sources(rows: [PartEntry], pins: [Pin]) -> List<List<Int>> {
  row = rows.last() else return [[]]
  var ways = List<List<Int>>()
  for way in sources(rows[..rows.size - 1], pins) {
    for at, pin in pins {
      blanks = [
        row.number is none,
        row.quantity is none,
        row.swings is none,
        row.is_mirrored is none,
      ]
      own = Pin { ..pin, blanks }.row()
      is_source = if row.mass == 9 { own.number == row.number } else { own == row }
      if is_source and not way.has(at) { ways.push(way + [at]) }
    }
  }

  ways
}

test "a changed row goes to the only part that it could be, and is never guessed" (
  pins: Pins,
  pick: u8,
) {
  var rows = sent(pins).map(pin => pin.row())
  if rows.is_empty() { return }
  changed = Int(pick) % rows.size
  rows[changed].mass = 9
  ways = sources(rows, pins)
  has_choice = ways.any(way => way[changed] != ways[0][changed])
  later = imported(list_of(pins), rows.map(row => :part(row))) catch refusal {
    expect refusal == :ambiguous("Pin") and has_choice
    return
  }

  // Only a row that's in its own place can settle a choice.
  [revised] = later.filter(item => not list_of(pins).has(item)) else panic("one part is revised")
  expect ways.any(way => {
    way[changed] == revised.id() and (not has_choice or way.any(at => way.get(at) == at))
  })
}

test "namesakes with own allowances are still told apart by being unchanged, and keep them" {
  first = Part { ..part(1, 1), name: "Bolt", own_allowance: 30 }
  second = Part { ..part(2, 2), name: "Bolt", own_allowance: 6 }
  listed: List<Item> = [:part(first), :part(second)]
  expect merged(listed, [bolt(0, 2)]) == listed
  expect merged(listed, [bolt(0, 5), bolt(0, 1)])
    == [:part(first), :part(Part { ..second, mass: 5 })]
}

test "an exported part comes into another list with no own allowance" {
  expect merged([], [examples.with_own(1, 5, 30)]) == [leaf(1, 5)]
}
