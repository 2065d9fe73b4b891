import ./examples { group, leaf, part }
import ./parts { Mass }

fn bolt(id: Id, mass: Mass) -> Item { :part(Part { ..part(id, mass), name: "Bolt" }) }

test "known items are updated, new ones are added, and the rest stay" {
  var items: List<Item> = [group(9, [leaf(1, 1), leaf(2, 1)])], next_id = 100
  merge(edit items, [group(9, [leaf(2, 5), bolt(0, 3)], reading: 7), leaf(1, 4)], edit next_id)
  expect items == [
    group(9, [leaf(1, 1), leaf(2, 5), bolt(100, 3)], reading: 7),
    :part(Part { ..part(101, 4), name: "Part 1" }),
  ]
}

test "rows with one name stay apart, and importing them again adds nothing" {
  var items = List<Item>(), next_id = 100
  for _ in 0..2 { merge(edit items, [bolt(0, 1), bolt(0, 2)], edit next_id) }
  expect items == [bolt(100, 1), bolt(101, 2)]
}

fn numbered(id: Id, mass: Mass, number: Str) -> Item {
  :part(Part { ..part(id, mass), name: "Bolt", number })
}

test "a row updates the part with its number, and not the first with its name" {
  var items: List<Item> = [numbered(1, 1, "B-1"), numbered(2, 20, "B-2")], next_id = 100
  merge(edit items, [numbered(0, 21, "B-2")], edit next_id)
  expect items == [numbered(1, 1, "B-1"), numbered(2, 21, "B-2")]
}
