import ./examples { group, leaf, part, rows_for }
import ./parts { Mass }
import ./project

fn bolt(id: Id, mass: Mass) -> Item { :part(Part { ..part(id, mass), name: "Bolt" }) }

test "known items are updated, new ones are added, and the rest stay" {
  var items: List<Item> = [group(9, [leaf(1, 1), leaf(2, 1)])], next_id = 100
  merge(
    edit items,
    rows_for([group(9, [leaf(2, 5), bolt(0, 3)], reading: 7), leaf(1, 4)]),
    edit next_id,
  )
  expect items == [
    group(9, [leaf(1, 1), leaf(2, 5), bolt(100, 3)], reading: 7),
    :part(Part { ..part(101, 4), name: "Part 1" }),
  ]
}

test "rows with one name stay apart, and importing them again adds nothing" {
  var items = List<Item>(), next_id = 100
  for _ in 0..2 {
    merge(edit items, rows_for([bolt(0, 1), bolt(0, 2)]), edit next_id)
  }

  expect items == [bolt(100, 1), bolt(101, 2)]
}

fn numbered(id: Id, mass: Mass, number: Str) -> Item {
  :part(Part { ..part(id, mass), name: "Bolt", number })
}

test "a row updates the part with its number, and not the first with its name" {
  var items: List<Item> = [numbered(1, 1, "B-1"), numbered(2, 20, "B-2")], next_id = 100
  merge(edit items, rows_for([numbered(0, 21, "B-2")]), edit next_id)
  expect items == [numbered(1, 1, "B-1"), numbered(2, 21, "B-2")]
}

// One of several items with the same name. `place` sorts the sheet, and none leaves it out.
data Namesake { is_edited: Bool, place: u8? }
type Namesakes = List<Namesake> where it.size <= 5
type Sort = numbered | unnumbered | assembly

fn namesake(sort: Sort, at: Int, is_edited: Bool) -> Item {
  mass: Mass = parts.Kg.units(at + if is_edited { 100 } else { 1 })
  match sort {
    :numbered => numbered(0, mass, "B-{at}")
    :unnumbered => bolt(0, mass)
    :assembly => group(0, [bolt(0, mass)])
  }
}

fn merged(take items: List<Item>, incoming: [Item]) -> List<Item> fails project.Refusal {
  var next_id = tree.ids(items).size + 1
  merge(edit items, rows_for(incoming), edit next_id)
  items
}

test "any of a list's rows, in any order, update their own items and no others" (
  sort: Sort,
  all: Namesakes,
) {
  positions = List.filled_by(all.size, at => at)
  sent = positions.filter(at => all[at].place is not none).sorted_by(at => all[at].place else 0)
  edited = sent.filter(at => all[at].is_edited)
  listed = merged([], positions.map(at => namesake(sort, at, false)))
  sheet = sent.map(at => namesake(sort, at, edited.has(at)))

  // With no numbers, an edited row could be that of an item which the sheet leaves out.
  if sort != :numbered and not edited.is_empty() and sent.size < all.size {
    expect merged(listed, sheet) fails _
    return
  }

  // Edited rows that nothing tells apart can only go by their order.
  var wanted = positions.map(at => namesake(sort, at, false))
  for turn, at in if sort == :numbered { edited } else { edited.sorted() } {
    wanted[at] = namesake(sort, edited[turn], true)
  }

  expect merged(listed, sheet) == merged([], wanted)
}

test "namesakes with own allowances are still told apart by being unchanged, and keep them" {
  first = Part { ..part(1, 1), name: "Bolt", own_allowance: 30 }
  second = Part { ..part(2, 2), name: "Bolt", own_allowance: 6 }
  listed: List<Item> = [:part(first), :part(second)]
  expect merged(listed, [bolt(0, 2)]) == listed
  expect merged(listed, [bolt(0, 5), bolt(0, 1)])
    == [:part(first), :part(Part { ..second, mass: 5 })]
}

test "an exported part comes into another list with no own allowance" {
  expect merged([], [examples.with_own(1, 5, 30)]) == [leaf(1, 5)]
}
