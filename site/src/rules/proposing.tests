import ./examples { addition, change, group, leaf, part, project_of }
import ./listing
import ./movement { Version }
import ./parts { Mass }
import ./story

test "a new change and its new parts get ids of their own" {
  var gear = project_of([group(9, [leaf(1, 1)])])
  save(edit gear, change(unsaved, [1], adds: [addition(9, unsaved, 1), addition(none, unsaved, 2)]))
  expect gear.design.changes.all.map(it => (it.id, it.adds.map(new => new.part.id)))
    == [(100, [101, 102])]
}

test "a change isn't saved if it, or what it refers to, has been deleted" {
  var gear = project_of([leaf(1, 1)])
  expect save(edit gear, change(20, [1])) fails :gone
  expect save(edit gear, change(unsaved, [2])) fails :gone
  expect save(edit gear, change(unsaved, [], adds: [addition(9, unsaved, 1)])) fails :gone
}

test "adopting a change keeps the total, and drops its rivals" {
  proposals = [change(20, [1], adds: [addition(9, 5, 7)]), change(21, [1]), change(22, [2])]
  var gear =
    project_of([group(9, [leaf(1, 10), leaf(2, 1)], is_mirrored: true)], proposals: proposals)
  before = Version(gear.design)
  adopt(edit gear, 20)
  expect tree.ids(gear.design.items) == [9, 2, 5]
  expect gear.design.changes.all.map(it => it.id) == [22]
  expect movement.by_cause(before, Version(gear.design)).all((_, shift) => shift.grams == 0)
  expect Project.from_text(gear.to_text()) == gear
}

test "adopting a change clears the readings around it, and no others" {
  items = [
    group(
      9,
      [group(8, [leaf(1, 10)], reading: 11), group(7, [leaf(2, 1)], reading: 2)],
      reading: 14,
    ),
  ]
  var gear = project_of(items, proposals: [change(20, [1], adds: [addition(8, 5, 7)])])
  adopt(edit gear, 20)
  expect gear.design.items
    == [group(9, [group(8, [leaf(5, 7)]), group(7, [leaf(2, 1)], reading: 2)])]
}

test "a change that's ticked and adopted between two issues is still the cause" {
  var gear = project_of([leaf(1, 10)])
  before = Version(gear.design)
  save(edit gear, change(unsaved, [1], adds: [addition(none, unsaved, 7)]))
  adopt(edit gear, 100)
  expect movement.by_cause(before, Version(gear.design)).get(:change(100))?.grams == -3000
}

// With so few ids, the edits often name the same thing, or one that has gone.
type Few = Int where 1 <= it <= 9

type Edit =
  | new_part(mass: Mass, parent: Few?)
  | set_assembly(id: Few, reading: Mass?, is_mirrored: Bool, parent: Few?)
  | move(id: Few, parent: Few?)
  | delete(Few)
  | propose(replaced: Few, parent: Few?, is_included: Bool)
  | use_instead(Few)
  | adopt_change(Few)

fn make(edit gear: Project, step: Edit) {
  match step {
    :new_part(mass, parent) => gear.save_part(part(unsaved, mass), parent.map(id => Int(id)))
    :set_assembly(id, reading, is_mirrored, parent) => {
      gear.save_assembly(
        Assembly { id, name: "Set", reading, is_mirrored },
        parent.map(it => Int(it)),
      )
    }
    :move(id, parent) => gear.move(id, parent.map(it => Int(it)), none)
    :delete(id) => gear.delete(id)
    :propose(replaced, parent, is_included) => {
      adds: List<changes.Addition> = [addition(parent.map(it => Int(it)), unsaved, 3)]
      save(edit gear, change(unsaved, [replaced], adds: adds, is_included: is_included))
    }
    :use_instead(id) => gear.design.changes.include_instead(id)
    :adopt_change(id) => adopt(edit gear, id)
  }
}

test "after any edits, the project reads back, its rows add up, and its movement is explained" (
  steps: List<Edit>,
) {
  items = [group(1, [leaf(2, 10), group(3, [leaf(4, 5)], reading: 6)], is_mirrored: true)]
  var gear = Project {
    ..project_of(items, proposals: [change(5, [4], adds: [addition(3, 6, 2)])]),
    next_id: 7,
  }

  first = Version(gear.design)
  for step in steps {
    earlier = Version(gear.design)
    _ = make(edit gear, step) catch _ { expect gear.design == earlier.design }
    now = Version(gear.design)
    expect Project.from_text(gear.to_text()) == gear

    // A replaced part keeps its row, struck through.
    top = listing.rows(now)
      .filter(row => row.parent is none and row.subject is not :part(_, :replaced_by(_)))
    expect top.sum(row => row.totals.predicted()) == now.whole().grams
    for before in [first, earlier] {
      expect story.steps(before, now).all(told => not told.reason.detail.is_empty())
    }
  }
}
