import ./entries { AssemblyEntry }
import ./examples { addition, change, group, leaf, part, project_of }
import ./parts { unsaved }

fn gear() -> Project {
  project_of([group(1, [leaf(2, 1), group(3, [leaf(4, 1)]), group(5, [])]), leaf(6, 1)])
}

fn after(take current: Project, updates: [Update], lacking: List<Id> = []) -> List<Item> {
  apply(edit current, updates, Set.of(lacking))
  current.design.items
}

fn row(line: Int, reading: Mass? = none) -> AssemblyEntry {
  says_weighed = reading is not none
  AssemblyEntry { name: "Assembly {line}", reading, says_weighed, is_mirrored: none, line }
}

test "an item is revised where it is, and a mass is taken apart from the rest" {
  renamed = Part { ..part(2, 1), name: "Pin" }
  expect after(gear(), [
    :revise(renamed, none),
    :set_mass(2, 7, :calculated),
    :revise_assembly(3, "Assembly 3", 9, true),
    :drop(6),
  ])
    == [
      group(1, [
        :part(Part { ..renamed, mass: 7, maturity: :calculated }),
        group(3, [leaf(4, 1)], reading: 9, is_mirrored: true),
        group(5, []),
      ]),
    ]
}

test "added and moved parts go last, and each new assembly is made once" {
  outer = Home { within: [1], new: [row(100)] }
  inner = Home { within: [1], new: [row(100), row(101, reading: 8)] }
  expect after(gear(), [
    :revise(part(6, 2), inner),
    :add(Part { ..part(102, 3), id: unsaved }, Home { within: [1] }),
    :revise(part(2, 1), outer),
  ])
    == [
      group(1, [
        group(3, [leaf(4, 1)]),
        group(5, []),
        group(100, [group(101, [leaf(6, 2)], reading: 8), leaf(2, 1)]),
        leaf(102, 3),
      ]),
    ]
}

test "an assembly that the sheet lacks goes with its last part, and no sooner" {
  expect tree.ids(after(gear(), [:drop(4)], lacking: [1, 3])) == [1, 2, 5, 6]
  expect tree.ids(after(gear(), [:drop(2)], lacking: [1, 3])) == [1, 3, 4, 5, 6]
  expect tree.ids(after(gear(), [:drop(2), :revise(part(4, 1), Home {})], lacking: [1, 3]))
    == [6, 4]
  expect tree.ids(after(gear(), [:drop(2), :drop(4)])) == [1, 3, 5, 6]
}

test "what a change refers to stays, with the assemblies around it" {
  current =
    project_of(gear().design.items, proposals: [change(20, [6], adds: [addition(5, 21, 1)])])
  expect tree.ids(after(current, [:drop(2), :drop(4)], lacking: [1, 3])) == [1, 5, 6]
  expect after(current, [:drop(6)]) fails :needed_by("Change 20")
}

test "a reading of both sides isn't turned into one for each" {
  current = project_of([group(1, [:part(Part { ..part(2, 1), is_mirrored: true })], reading: 2)])
  expect after(current, [:revise_assembly(1, "Assembly 1", 2, true)]) fails :alters_reading(
    "Assembly 1"
  )
}
