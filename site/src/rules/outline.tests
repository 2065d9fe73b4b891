import ./example_sheets { cad_sheet, rows_for }
import ./examples { group, leaf, part }

fn called(name: Str, id: Id, take items: List<Item>) -> Item {
  :assembly(Assembly { id, name, items })
}

fn gear() -> List<Item> {
  leg = called("Träger", 1, [leaf(2, 1), called("Kit", 3, [leaf(4, 1)]), called("Kit", 5, [])])
  [leg, leaf(6, 1), called("Door", 7, [leaf(8, 1)]), called("Door", 9, [leaf(10, 1)])]
}

fn assembly(level: Int, name: Str) -> Text { "{level},Assembly,{name},,,,,,,,," }
fn pin(level: Int) -> Text { "{level},Part,Pin,,1,1,Estimated,0,0,0,," }

fn outline_of(rows: List<Text>, is_whole: Bool = false) -> Outline {
  Outline(gear(), cad_sheet(rows), is_whole)
}

fn covered(rows: List<Text>, is_whole: Bool = false) -> List<Id> {
  outline_of(rows, is_whole: is_whole).covered.map(listed => listed.part.id)
}

test "an assembly matches by name within its parent, with namesakes in order" {
  kits = [assembly(2, "kit"), pin(3), assembly(2, "KIT"), pin(3), assembly(2, "Kit"), pin(3)]
  outline = outline_of([assembly(1, "\u{a0}TRÄGER ")] + kits + [assembly(1, "Kit"), pin(2)])
  expect outline.named.map(it => it.assembly.id) == [1, 3, 5]
  expect outline.rows.map(row => row.home.within) == [[1, 3], [1, 5], [1], []]
  expect outline.rows.map(row => row.home.new.map(it => it.line)) == [[], [], [7], [9]]
}

test "a sheet covers the top-level assemblies that it names, and the top-level parts if it has any" {
  expect covered([assembly(1, "Träger")]) == [2, 4]
  expect covered([assembly(1, "Door"), pin(2)]) == [8]
  expect covered([assembly(1, "Door"), assembly(1, "Door"), pin(1)]) == [6, 8, 10]
  expect covered([assembly(1, "Part 6"), assembly(2, "Door")]).is_empty()
  expect covered([assembly(1, "Other")], is_whole: true) == [2, 4, 6, 8, 10]
}

// An assembly that has a part with each of these numbers.
fn holding(name: Str, id: Id, numbers: Str) -> Item {
  called(name, id, numbers.split(',').list().map(number => :part(Part { ..part(0, 1), number })))
}

fn matched(items: List<Item>, sheet: List<Item>) -> List<(Id, Text)> {
  Outline(items, rows_for(sheet), false).named.map(it => (it.assembly.id, it.entry.name))
}

test "a renamed assembly's numbers count once each, at any depth, and blanks don't count" {
  listed = called("Old", 1, [holding("Kit", 2, "A,B,C,C,C,,,")])
  expect matched([listed], [holding("New", 0, each("a, B,,,", "A,B,D,D,D"))]) == [(1, "New")]
  expect matched([listed], [holding("New", 0, each("C,C,C", "A,B,D,E", ",,,"))]).is_empty()
  expect matched([holding("Old", 1, ",")], [holding("New", 0, ",")]).is_empty()
}

test "names go first, and then the earliest row takes the earliest assembly" {
  listed: List<Item> = [
    holding("Kit", 1, "A,B"), holding("Kit", 2, "A,B"), holding("Box", 3, "A,B,C"),
  ]
  sheet = ["First", "Second", "Third", "Kit"].map(name => holding(name, 0, "A,B,C"))
  expect matched(listed, sheet) == [(2, "First"), (3, "Second"), (1, "Kit")]
}

test "only a covered assembly with a part in it counts as lacking" {
  expect outline_of([assembly(1, "Träger")]).lacking() == Set.of([3])
  expect outline_of([assembly(1, "Door")], is_whole: true).lacking() == Set.of([1, 3, 9])
}

test "the basis Weighed needs a mass, unless the assembly has a reading" {
  sheet = cad_sheet(["1,Assembly,Assembly 1,,,,Weighed,,,,,"])
  expect Outline([group(1, [], reading: 7)], sheet, false).named.size == 1
  expect Outline([group(each(1, 2), [])], sheet, false) fails Refusal.half_a_reading(2)
}
