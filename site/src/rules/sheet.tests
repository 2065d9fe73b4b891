import ./examples { group, part, xyz }
import ./parts { unsaved }

fn items_in(text: Str) -> List<Item> { read(text).map(entry => entry.as_new()) }

fn problem(rows: Str) -> Text {
  _ = read("{header}\n{rows}") catch e { return e.message }
  "none"
}

test "what's written reads back, but for an own allowance" (
  any_part: Part,
  reading: Mass?,
  is_mirrored: Bool,
) {
  bolt = Part { ..any_part, id: unsaved, name: "=Bolt, \"M8\" × 40", number: "0032-1" }
  lists = [Item.part(bolt), :part(Part { ..bolt, own_allowance: none })].map(listed => [
    group(unsaved, [group(unsaved, [listed]), listed], reading: reading, is_mirrored: is_mirrored),
    listed,
  ])
  expect items_in(write(lists[0])) == lists[1]
}

test "an export reads back even if its names make it look as if semicolons separate it" {
  items = ["Pin", ";Pin\n\"", ";Pin\n\""].map(name => {
    Item.part(Part { ..part(unsaved, 1), name, number: ";" })
  })

  expect csv.guess_separator(write(items)) == ';' and items_in(write(items)) == items
}

test "a sheet with semicolons and decimal commas is read, and rounded" {
  text = header.replace(",", ";").upper_ascii()
    + "\n1;part;Part 0;;;1,23456;calculated;10,6;-2;3;y;\n;;;;;;;;;;;\n"
  expect items_in(text)
    == [:part(Part { ..part(0, 1.235), maturity: :calculated, at: xyz(11, -2, 3), swings: true })]
}

test "every number may have an exponent, and any number of decimals" {
  row = "1.0E+00,Part,Part 0,,3.0E+00,27.6000000000000014,Estimated,1.766E+04,-1.2E-13,5e2,,"
  text = "{header}\n{row}"
  expect items_in(each(text, text.replace(",", ";").replace(".", ",")))
    == [:part(Part { ..part(0, 27.6), quantity: 3, at: xyz(17_660, 0, 500) })]
}

fn with_quantity(cell: Str) -> List<Item> {
  items_in("{header.replace(",", ";")}\n1;Part;Part 0;;{cell};1;Estimated;0;0;0;;")
}

test "between semicolons, a whole number may have a point unless that could mark thousands" {
  expect with_quantity(each("2.0", "2,0", "2,000")) == [:part(Part { ..part(0, 1), quantity: 2 })]
  expect with_quantity("2.000") fails _
}

test "a number that's too large, or isn't one, is still refused" {
  expect problem("1,Part,Pin,,1,1E+400,Weighed,0,0,0,,")
    == "the mass has to be from 0.001 to 100,000 kg, on line 2"
  expect problem("1,Part,Pin,,1,2,Weighed,1.1E+05,0,0,,")
    == "a position has to be within 100,000 mm of the origin, on line 2"
  expect problem("1,Part,Pin,,2.5,2,Weighed,0,0,0,,")
    == "quantity: must be a whole number, on line 2"
  expect problem(",Part,Pin,,1,2,Weighed,0,0,0,,")
    == "level: is empty, but must be a whole number, on line 2"
  expect read("{header.replace(",", ";")}\n1;Part;Pin;;1;1.500;Weighed;0;0;0;;") fails Problem {
    message: "mass kg: has a point, but its decimal mark should be a comma, on line 2",
  }
}

test "a row that's wrong is named, with what to do about it" {
  expect problem("2,Part,Pin,,1,2,Weighed,0,0,0,,")
    == "there's no assembly one level above it, on line 2"
  expect problem("0,Part,Pin,,1,2,Weighed,0,0,0,,") == "the level has to be from 1 to 10, on line 2"
  expect problem("1,Part,Pin,,1,0,Weighed,0,0,0,,")
    == "the mass has to be from 0.001 to 100,000 kg, on line 2"
  expect problem("1,Part,Pin,,1,2,Weighed,0,,0,,") == "a part needs an X, a Y and a Z, on line 2"
  expect problem("1,Part,Pin,,1,2,Weighed,0,0,0,maybe,")
    == "Swings and Mirrored have to be Yes or No, on line 2"
  expect problem("1,Part,Pin,,1,2,Guessed,0,0,0,,")
    == "the basis has to be Estimated, Calculated or Weighed, on line 2"
  expect problem("") == "it has no rows"
  expect problem("1,Part,Pin,,1,heavy,Weighed,0,0,0,,") == "mass kg: must be a number, on line 2"
}

test "an assembly's subtotal or quantity isn't taken for something else" {
  expect problem("1,Assembly,Leg,,,200,Calculated,,,,,")
    == "an assembly has either a mass with the basis Weighed, or neither, on line 2"
  expect problem("1,Assembly,Leg,,2,,,,,,,")
    == "only parts have quantities, so multiply this assembly's into theirs, on line 2"
}

test "a sheet from CAD may have any subtotal, and only a weighed mass is a reading" {
  (cells, reading) = each<(Str, Mass?)>(
    ("200,Calculated", none),
    ("200,", none),
    ("0,Estimated", none),
    ("1E+09,Mixed", none),
    ("200,WEIGHED", 200),
  )
  entries = read("{header}\n1,Assembly,Assembly 0,,,{cells},,,,,", intake: :updating)
  expect entries.map(entry => entry.as_new()) == [group(0, [], reading: reading)]
}

test "a sheet that lacks a column is refused" {
  expect read("Level,Kind,Name\n1,Part,Pin") fails Problem {
    message: "part number: there's no column with this name, on line 2",
  }
}
