import ./examples { change }

fn included(changes: Changes) -> List<Id> {
  changes.all.filter(it => it.is_included).map(it => it.id)
}

test "a change stays out while an included one replaces the same part" {
  var changes = Changes()
  expect changes.put(change(20, [1, 2]))
  expect not changes.put(change(21, [2, 3]))
  expect changes.put(change(22, [3]))
  expect included(changes) == [20, 22] and changes.all.size == 3
}

test "an included change drops out if it's edited into a clash, and keeps its place" {
  var changes = Changes()
  changes.put(change(20, [1]))
  changes.put(change(21, [2]))
  expect changes.put(change(20, [1, 3]))
  expect not changes.put(change(20, [1, 2]))
  expect included(changes) == [21] and changes.all.map(it => it.id) == [20, 21]
}

test "a change can be included in place of all of its rivals" {
  var changes = Changes()
  for proposal in [change(20, [1]), change(21, [2]), change(22, [3]), change(23, [1, 2])] {
    changes.put(proposal)
  }

  changes.include_instead(23)
  expect included(changes) == [22, 23]
}
