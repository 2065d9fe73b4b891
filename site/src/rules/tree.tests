import ./examples { group, leaf }

fn gear() -> List<Item> {
  [group(9, [leaf(1, 1), group(8, [leaf(2, 1), leaf(3, 1)])], is_mirrored: true), leaf(4, 1)]
}

test "each item knows the assemblies around it, and whether one is mirrored" {
  found = spots(gear())
  expect found.keys() == [9, 1, 8, 2, 3, 4]
  expect found.get(2)
    == Spot { name: "Part 2", is_assembly: false, within: [9, 8], is_paired: true }
  expect found.get(4) == Spot { name: "Part 4", is_assembly: false, within: [], is_paired: false }
}

test "an assembly is found at any depth, but not by a part's id" {
  expect [9, 8, 2, 77].map(id => find_assembly(gear(), id)?.id) == [9, 8, none, none]
}

test "an assembly is taken out with all that's in it" {
  var items = gear()
  expect take_out(edit items, 8) == find(gear(), 8)
  expect ids(items) == [9, 1, 4]
  expect take_out(edit items, 2) is none
}

test "an item goes before the one that's named, or else last" {
  var items = gear()
  expect insert(edit items, leaf(5, 1), 8, before: 3)
  expect insert(edit items, leaf(6, 1), 8)
  expect insert(edit items, leaf(7, 1), none)
  expect ids(items) == [9, 1, 8, 2, 5, 3, 6, 4, 7]
}

test "nothing goes into a part, or into an assembly that has gone" {
  var items = gear()
  expect not insert(edit items, leaf(5, 1), 4) and not insert(edit items, leaf(5, 1), 77)
  expect items == gear()
}

test "the last item in an assembly has no next sibling" {
  expect [9, 1, 2, 3, 8, 4].map(id => next_sibling(gear(), id) else 0) == [4, 8, 3, 0, 0, 0]
}
