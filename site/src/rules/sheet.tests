import ./examples { group, part, xyz }
import ./project { unsaved }

fn items_in(text: Str) -> List<Item> { read(text).map(entry => entry.as_new()) }

fn problem(rows: Str) -> Text {
  _ = read("{header}\n{rows}") catch e { return e.message }
  "none"
}

test "what's written reads back" (any_part: Part, reading: Mass?, is_mirrored: Bool) {
  listed = Item.part(Part { ..any_part, id: unsaved, name: "=Bolt, \"M8\" × 40", number: "0032-1" })
  items = [
    group(unsaved, [group(unsaved, [listed]), listed], reading: reading, is_mirrored: is_mirrored),
    listed,
  ]
  expect items_in(write(items)) == items
}

test "a sheet with semicolons and decimal commas is read, and rounded" {
  text = header.replace(",", ";").upper_ascii()
    + "\n1;part;Part 0;;;1,23456;calculated;10,6;-2;3;y;\n;;;;;;;;;;;\n"
  expect items_in(text)
    == [:part(Part { ..part(0, 1.235), maturity: :calculated, at: xyz(11, -2, 3), swings: true })]
}

test "a row that's wrong is named, with what to do about it" {
  expect problem("2,Part,Pin,,1,2,Weighed,0,0,0,,")
    == "there's no assembly one level above it, on line 2"
  expect problem("0,Part,Pin,,1,2,Weighed,0,0,0,,") == "the level has to be from 1 to 10, on line 2"
  expect problem("1,Part,Pin,,1,0,Weighed,0,0,0,,")
    == "the mass has to be from 0.001 to 100,000 kg, on line 2"
  expect problem("1,Part,Pin,,1,2,Weighed,0,,0,,") == "a part needs an X, a Y and a Z, on line 2"
  expect problem("1,Part,Pin,,1,2,Weighed,0,0,0,maybe,")
    == "Swings and Mirrored have to be Yes or No, on line 2"
  expect problem("1,Part,Pin,,1,2,Guessed,0,0,0,,")
    == "the basis has to be Estimated, Calculated or Weighed, on line 2"
  expect problem("") == "it has no rows"
  expect problem("1,Part,Pin,,1,heavy,Weighed,0,0,0,,")
    == "mass kg: must be a number with at most 12 decimal places, on line 2"
}

test "an assembly's subtotal or quantity isn't taken for something else" {
  expect problem("1,Assembly,Leg,,,200,Calculated,,,,,")
    == "an assembly has either a mass with the basis Weighed, or neither, on line 2"
  expect problem("1,Assembly,Leg,,2,,,,,,,")
    == "only parts have quantities, so multiply this assembly's into theirs, on line 2"
}

test "a sheet that lacks a column is refused" {
  expect read("Level,Kind,Name\n1,Part,Pin") fails Problem {
    message: "part number: there's no column with this name, on line 2",
  }
}
