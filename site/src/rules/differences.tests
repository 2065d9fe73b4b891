import ./design { Design }
import ./drawn { Edits }
import ./entries { Entry }
import ./example_sheets { cad_sheet, rows_for }
import ./examples { addition, change, design_of, group, leaf, part }
import ./parts { Maturity, Part }

fn found_in(gear: Design, sheet: [Entry], is_whole: Bool = false) -> List<Difference> {
  find(Outline(gear.items, sheet, is_whole), gear.changes.all)
}

fn updates_for(listed: Part, row: Str) -> List<Update> {
  found_in(design_of([:part(listed)]), cad_sheet([row])).map(it => it.update)
}

test "the sheet that was just exported shows no differences, after any edits" (
  edits: Edits,
  is_whole: Bool,
) {
  gear = drawn.gear_after(edits).design
  expect found_in(gear, rows_for(gear.items), is_whole: is_whole).is_empty()
}

test "blank cells, case and outer spaces are no difference, and stay as they're listed" {
  listed = Part { ..part(1, 2), number: " p-1", quantity: 3, swings: true, is_mirrored: true }
  expect updates_for(listed, "1,Part,PART 1,{each("", "P-1")},,2,Estimated,0,0,0,,").is_empty()
  expect updates_for(listed, "1,Part,PART 1,P-1,,5,Estimated,0,0,0,,")
    == [:revise(Part { ..listed, mass: 5 }, none)]
}

test "a mass that's less certain is a line of its own, even if it's the same" {
  (was, now) = each<(Maturity, Maturity)>(
    (:weighed, :calculated),
    (:weighed, :estimated),
    (:calculated, :estimated),
  )
  listed = Part { ..part(1, 2), maturity: was }
  expect updates_for(listed, "1,Part,Part 1,,,2,{now.label},0,0,0,,") == [:set_mass(1, 2, now)]
  expect updates_for(listed, "1,Part,Part 1,,4,3,{now.label},0,0,0,,")
    == [:revise(Part { ..listed, quantity: 4 }, none), :set_mass(1, 3, now)]
  expect updates_for(Part { ..listed, maturity: now }, "1,Part,Part 1,,,3,{was.label},0,0,0,,")
    == [:revise(Part { ..listed, mass: 3 }, none)]
}

test "every change that replaces a dropped part, or brings an added one there, holds its line" {
  gear = design_of([group(1, [leaf(2, 1), leaf(3, 1)])], proposals: [
    change(20, [2], adds: [addition(1, 21, 1)]),
    change(22, [2], adds: [addition(none, 23, 1)], is_included: false),
  ])
  new = [leaf(21, 1), leaf(23, 1)]
  expect found_in(gear, rows_for([group(1, new + [group(9, new)])] + new)).map(it => it.held_by)
    == [["Change 20"], [], [], [], [], ["Change 22"], ["Change 20", "Change 22"], []]
}
