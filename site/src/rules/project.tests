import ./drawn { Edits }
import ./example_sheets { rows_for }
import ./examples { addition, change, group, issue, leaf, part, project_of }
import ./parts { Mass }
import ./plain

fn gear() -> Project {
  project_of([group(9, [leaf(1, 1), group(8, [leaf(2, 1)])]), leaf(3, 1)])
}

fn order(project: Project) -> List<Id> { tree.ids(project.design.items) }

test "a new part gets a new id, and an edited one keeps its place" {
  var project = gear()
  expect project.save_part(part(unsaved, 4), 8) == 100
  project.save_part(part(1, 7), 9)
  expect order(project) == [9, 1, 8, 2, 100, 3]
  expect tree.find(project.design.items, 1) == leaf(1, 7)
}

test "an edited assembly keeps its parts, and takes them along to a new parent" {
  var project = gear()
  project.save_assembly(Assembly { id: 8, name: "Axle", reading: 3 }, none)
  expect order(project) == [9, 1, 3, 8, 2]
}

test "an assembly can't be moved into itself, or into one that's inside it" {
  var project = gear()
  expect project.move(9, 9, none) fails :inside_itself
  expect project.move(9, 8, none) fails :inside_itself
  project.move(3, 8, 2)
  expect order(project) == [9, 1, 8, 3, 2]
}

test "saving doesn't bring back a part that has been deleted" {
  var project = gear()
  project.delete(8)
  expect project.save_part(part(2, 1), none) fails :gone
  expect project.save_part(part(1, 1), 8) fails :gone
  expect order(project) == [9, 1, 3]
}

test "a part is never saved over an assembly" {
  var project = gear()
  expect project.save_part(part(9, 1), none) fails :gone
}

test "what a change refers to can't be deleted, even with its assembly" {
  proposals = [change(20, [1], is_included: false), change(21, [], adds: [addition(8, 5, 1)])]
  var project = project_of([group(9, [leaf(1, 1)]), group(8, [])], proposals: proposals)
  expect project.delete(9) fails :needed_by("Change 20")
  expect project.delete(8) fails :needed_by("Change 21")
}

test "the deepest list that's allowed can be saved and read back" {
  var project = Project.blank(), parent: Id? = none
  for _ in 0..max_levels {
    parent = project.save_assembly(Assembly { id: unsaved, name: "Level" }, parent)
  }

  expect project.save_part(part(unsaved, 1), parent) fails :too_deep
  issue(edit project)
  expect Project.from_text(project.to_text()) == project
}

test "saved text in which two rivals are both included isn't read" {
  text = project_of([leaf(1, 1)], proposals: [change(20, [1]), change(21, [1])]).to_text()
  expect Project.from_text(text) is not none
  expect Project.from_text(text.replace(`"is_included":false`, `"is_included":true`)) is none
}

test "saved text with muddled ids isn't read" {
  muddled = [
    project_of([leaf(1, 1), leaf(1, 2)]),
    project_of([leaf(100, 1)]),
    project_of([leaf(1, 1)], proposals: [change(20, [2])]),
    project_of([leaf(1, 1)], proposals: [change(20, [], adds: [addition(1, 5, 1)])]),
  ]
  expect muddled.all(project => Project.from_text(project.to_text()) is none)
}

test "saved text in which two changes have one id isn't read" {
  text = project_of([], proposals: [change(20, []), change(21, [])]).to_text()
  expect Project.from_text(text) is not none
  expect Project.from_text(text.replace(`"id":21`, `"id":20`)) is none
}

test "saved text whose next id would stand for an unsaved part isn't read" {
  expect Project.from_text(Project { ..Project.blank(), next_id: unsaved }.to_text()) is none
}

test "a project opens again after any edits on either side of an issue" (
  earlier: Edits,
  later: Edits,
) {
  var project = drawn.gear_after(earlier)
  issue(edit project)
  issued = copy project.issues
  for step in later { drawn.make(edit project, step) }
  expect project.issues == issued
  expect Project.from_text(project.to_text()) == project
}

test "a project's text is the same when its issues are written apart" (edits: Edits, name: Text) {
  var project = Project { ..drawn.gear_after(edits), name: name + `"issues":[]` }
  for _ in 0..each(0, 2) { issue(edit project, note: name) }

  expect project.to_text_with(issues_to_text(project.issues)) == project.to_text()
}

type Way = marking | moving | importing

fn on_one_side(project: Project) -> List<F64> {
  plain.listed(project.design).map(piece => F64(piece.grams) / F64(piece.sides))
}

// Whether a part is mirrored only by marks that are further in than a reading.
fn has_reading_of_a_pair(items: [Item]) -> Bool {
  plain.flattened(items).any(((item, around)) => {
    marks = around.map(it => it.is_mirrored) + [item.is_mirrored()]
    not item.is_assembly()
      and marks.find(true) is some(first)
      and around[..first].any(it => it.reading is not none)
  })
}

test "however a gear is mirrored or unmirrored, each part weighs the same on one side" (
  edits: Edits,
  reading: Mass?,
  was_mirrored: Bool,
  way: Way,
) {
  whole = group(900, drawn.gear_after(edits).design.items, reading: reading)
  homes = [
    group(901, [whole], is_mirrored: was_mirrored),
    group(902, [], is_mirrored: not was_mirrored),
  ]
  var project = Project { ..project_of(homes), next_id: 903 }, is_refused = false
  before = on_one_side(project)
  marked = Assembly { id: 901, name: "Assembly 901", is_mirrored: not was_mirrored }
  {
    match way {
      :marking => project.save_assembly(marked, none)
      :moving => project.move(900, 902, none)
      :importing => project.merge(rows_for([:assembly(marked)]))
    }
  } catch _ {
    is_refused = true
  }

  expect on_one_side(project) == before
  expect is_refused == has_reading_of_a_pair([whole])
}
