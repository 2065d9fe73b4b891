import ./examples { addition, change, group, leaf, project_of }

test "a new change and its new parts get ids of their own" {
  var gear = project_of([group(9, [leaf(1, 1)])])
  save(edit gear, change(unsaved, [1], adds: [addition(9, unsaved, 1), addition(none, unsaved, 2)]))
  expect gear.design.changes.all.map(it => (it.id, it.adds.map(new => new.part.id)))
    == [(100, [101, 102])]
}

test "a change isn't saved if it, or what it refers to, has been deleted" {
  var gear = project_of([leaf(1, 1)])
  expect save(edit gear, change(20, [1])) fails :gone
  expect save(edit gear, change(unsaved, [2])) fails :gone
  expect save(edit gear, change(unsaved, [], adds: [addition(9, unsaved, 1)])) fails :gone
}
