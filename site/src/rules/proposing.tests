import ./drawn { Edit, attempt }
import ./examples { addition, change, group, leaf, project_of }
import ./listing
import ./movement { Shift, Version }
import ./parts { Mass }
import ./story

test "a new change and its new parts get ids of their own" {
  var gear = project_of([group(9, [leaf(1, 1)])])
  save(edit gear, change(unsaved, [1], adds: [addition(9, unsaved, 1), addition(none, unsaved, 2)]))
  expect gear.design.changes.all.map(it => (it.id, it.adds.map(new => new.part.id)))
    == [(100, [101, 102])]
}

test "a new part keeps its id only if the change already has it" {
  var gear = project_of([leaf(1, 1)], proposals: [change(20, [], adds: [addition(none, 5, 1)])])
  save(edit gear, change(20, [], adds: [1, 5, 5, 100].map(id => addition(none, id, 1))))
  expect gear.design.changes.all[0].adds.map(new => new.part.id) == [100, 5, 101, 102]
}

test "a change isn't saved if it, or what it refers to, has been deleted" {
  var gear = project_of([leaf(1, 1)])
  expect save(edit gear, change(20, [1])) fails :gone
  expect save(edit gear, change(unsaved, [2])) fails :gone
  expect save(edit gear, change(unsaved, [], adds: [addition(9, unsaved, 1)])) fails :gone
}

test "adopting a change keeps the total, and drops its rivals" {
  proposals = [change(20, [1], adds: [addition(9, 5, 7)]), change(21, [1]), change(22, [2])]
  var gear =
    project_of([group(9, [leaf(1, 10), leaf(2, 1)], is_mirrored: true)], proposals: proposals)
  before = Version(gear.design)
  adopt(edit gear, 20)
  expect tree.ids(gear.design.items) == [9, 2, 5]
  expect gear.design.changes.all.map(it => it.id) == [22]
  expect movement.by_cause(before, Version(gear.design)).all((_, shift) => shift.predicted == 0)
  expect Project.from_text(gear.to_text()) == gear
}

test "adopting a change clears the readings around it, and no others" {
  items = [
    group(
      9,
      [group(8, [leaf(1, 10)], reading: 11), group(7, [leaf(2, 1)], reading: 2)],
      reading: 14,
    ),
  ]
  var gear = project_of(items, proposals: [change(20, [1], adds: [addition(8, 5, 7)])])
  adopt(edit gear, 20)
  expect gear.design.items
    == [group(9, [group(8, [leaf(5, 7)]), group(7, [leaf(2, 1)], reading: 2)])]
}

test "a change that's ticked and adopted between two issues is still the cause" {
  var gear = project_of([leaf(1, 10)])
  before = Version(gear.design)
  save(edit gear, change(unsaved, [1], adds: [addition(none, unsaved, 7)]))
  adopt(edit gear, 100)
  expect movement.by_cause(before, Version(gear.design)).get(:change(100))?.predicted == -3000
}

test "after any edits, the project reads back, its rows add up, and its movement is explained" (
  steps: List<Edit>,
) {
  items = [group(1, [leaf(2, 10), group(3, [leaf(4, 5)], reading: 6)], is_mirrored: true)]
  var gear = Project {
    ..project_of(items, proposals: [change(5, [4], adds: [addition(3, 6, 2)])]),
    next_id: 7,
  }

  first = Version(gear.design)
  for step in steps {
    earlier = Version(gear.design)
    if not attempt(edit gear, step) { expect gear.design == earlier.design }
    now = Version(gear.design)
    expect Project.from_text(gear.to_text()) == gear

    // A replaced part keeps its row, struck through.
    top = listing.rows(now)
      .filter(row => row.parent is none and row.subject is not :part(_, :replaced_by(_)))
    expect top.sum(row => row.totals.predicted()) == now.whole().predicted
    for before in [first, earlier] {
      expect story.steps(before, now).all(told => not told.reason.detail.is_empty())
    }
  }
}

// Adopts a change as a person would by hand, a part at a time.
fn adopted_by_hand(gear: Design, change: Change) -> List<Item> {
  var items = copy gear.items
  spots = tree.spots(items)
  parents = change.adds.map(it => it.assembly) + change.replaces.map(id => spots[id].parent())
  for id in parents.flat_map(parent => tree.around(spots, parent)) {
    tree.change_assembly(edit items, id, assembly => assembly.reading = none)
  }

  for new in change.adds { _ = tree.insert(edit items, :part(new.part), new.assembly) }
  for id in change.replaces { _ = tree.take_out(edit items, id) }
  items
}

test "adopting a change leaves the list as editing it by hand would" (
  reading: Mass?,
  steps: List<Edit>,
) {
  var gear = gear_with_change(reading, true)
  for step in steps { attempt(edit gear, step) }
  for proposal in gear.design.changes.all {
    var later = copy gear
    adopt(edit later, proposal.id)
    expect later.design.items == adopted_by_hand(gear.design, proposal)
  }
}

test "a change whose new part would be too deep isn't adopted" {
  var deepest = group(10, [])
  for id in reverse 1..10 { deepest = group(id, [deepest]) }
  var gear = project_of([deepest], proposals: [change(20, [], adds: [addition(10, 21, 1)])])
  expect adopt(edit gear, 20) fails :too_deep
}

// Change 5 swaps part 4 for part 6 in assembly 3, which is in assembly 1.
fn gear_with_change(reading: Mass?, is_included: Bool) -> Project {
  items = [group(1, [leaf(2, 10), group(3, [leaf(4, 5)])], reading: reading, is_mirrored: true)]
  lighter = change(5, [4], adds: [addition(3, 6, 2)], is_included: is_included)
  var gear = Project { ..project_of(items, proposals: [lighter]), next_id: 7 }
  gear.design.rates = growth.usual_rates
  gear
}

// The moments are in floating point, so they're compared to the gram-millimeter.
fn is_same(one: Shift, other: Shift) -> Bool {
  (down, up) = (one.extended.minus(other.extended), one.folded.minus(other.folded))
  (one.basic, one.predicted) == (other.basic, other.predicted)
    and [down.x, down.y, down.z, up.x, up.y, up.z].all(gap => gap.abs() < 1.0)
}

fn credit(change: Id, issued: Version, gear: Project) -> Shift {
  movement.by_cause(issued, Version(gear.design)).get(:change(change)) else Shift {}
}

// Each round of edits ends by adopting the oldest open change.
test "an adopted change keeps the line that it had when it was adopted, whatever follows" (
  reading: Mass?,
  is_included: Bool,
  rounds: [List<Edit>; 3],
) {
  set_time_limit(120s)
  var gear = gear_with_change(reading, is_included), credits = Map<Id, Shift>()
  issued = Version(gear.design)
  for round in rounds {
    for step in round {
      attempt(edit gear, step)
      for id, shift in credits { expect is_same(credit(id, issued, gear), shift) }
      expect story.steps(issued, Version(gear.design)).all(it => not it.reason.detail.is_empty())
    }

    id = gear.design.changes.all.first()?.id else continue
    gear.design.changes.include_instead(id)
    credits[id] = credit(id, issued, gear)
    adopt(edit gear, id)
    for adopted, shift in credits { expect is_same(credit(adopted, issued, gear), shift) }
  }
}

test "an adopted part is told just as it would be if the last issue had listed it" (
  steps: List<Edit>,
) {
  set_time_limit(120s)
  var gear = gear_with_change(none, true)
  proposed = Version(gear.design)
  adopt(edit gear, 5)
  listed = Version(gear.design)
  for step in steps {
    attempt(edit gear, step)
    now = Version(gear.design)
    (told, usual) = (story.steps(proposed, now), story.steps(listed, now))
    expect told.size == usual.size
    expect usual.all(line => {
      told.any(it => it.reason == line.reason and is_same(it.shift, line.shift))
    })
  }
}
