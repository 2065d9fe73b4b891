import ./examples { addition, change, group, leaf, project_of }
import ./movement { Version }

test "a new change and its new parts get ids of their own" {
  var gear = project_of([group(9, [leaf(1, 1)])])
  save(edit gear, change(unsaved, [1], adds: [addition(9, unsaved, 1), addition(none, unsaved, 2)]))
  expect gear.design.changes.all.map(it => (it.id, it.adds.map(new => new.part.id)))
    == [(100, [101, 102])]
}

test "a change isn't saved if it, or what it refers to, has been deleted" {
  var gear = project_of([leaf(1, 1)])
  expect save(edit gear, change(20, [1])) fails :gone
  expect save(edit gear, change(unsaved, [2])) fails :gone
  expect save(edit gear, change(unsaved, [], adds: [addition(9, unsaved, 1)])) fails :gone
}

test "adopting a change keeps the total, and drops its rivals" {
  proposals = [change(20, [1], adds: [addition(9, 5, 7)]), change(21, [1]), change(22, [2])]
  var gear =
    project_of([group(9, [leaf(1, 10), leaf(2, 1)], is_mirrored: true)], proposals: proposals)
  before = Version(gear.design)
  adopt(edit gear, 20)
  expect tree.ids(gear.design.items) == [9, 2, 5]
  expect gear.design.changes.all.map(it => it.id) == [22]
  expect movement.by_cause(before, Version(gear.design)).all((_, shift) => shift.grams == 0)
  expect Project.from_text(gear.to_text()) == gear
}

test "adopting a change clears the readings around it, and no others" {
  items = [
    group(
      9,
      [group(8, [leaf(1, 10)], reading: 11), group(7, [leaf(2, 1)], reading: 2)],
      reading: 14,
    ),
  ]
  var gear = project_of(items, proposals: [change(20, [1], adds: [addition(8, 5, 7)])])
  adopt(edit gear, 20)
  expect gear.design.items
    == [group(9, [group(8, [leaf(5, 7)]), group(7, [leaf(2, 1)], reading: 2)])]
}

test "a change that's ticked and adopted between two issues is still the cause" {
  var gear = project_of([leaf(1, 10)])
  before = Version(gear.design)
  save(edit gear, change(unsaved, [1], adds: [addition(none, unsaved, 7)]))
  adopt(edit gear, 100)
  expect movement.by_cause(before, Version(gear.design)).get(:change(100))?.grams == -3000
}
