import ./entries { PartEntry }
import ./examples { xyz }
import ./outline { Home }
import ./parts { Millimeters, Part }

// A row or a part, by its name, its number, its assembly and its X.
type Short = (Str, Str, Id, Millimeters)

fn paired(rows: [Short], parts: [Short]) -> List<Int?> {
  pair_off(
    rows.map(((name, number, assembly, x)) => Sent {
      entry: PartEntry {
        name,
        number: if number.is_empty() { none } else { number },
        quantity: none,
        mass: 1,
        maturity: :estimated,
        at: xyz(x, 0, 0),
        swings: none,
        is_mirrored: none,
      },
      home: Home { within: [assembly] },
    }),
    parts.map(((name, number, assembly, x)) => Listed {
      part: Part { id: 1, name, number, mass: 1, at: xyz(x, 0, 0) },
      within: [assembly],
    }),
  )
}

test "a number in the same assembly comes first, then one anywhere, and then a name" {
  parts: List<Short> = [("Pin", "X", 1, 0), ("Pin", "P-1", 2, 0), ("Nut", "P-1", 1, 900)]
  row: Short = (" PIN", "p-1 ", 1, 0)
  expect paired([row, row, row, row], parts) == [2, 1, 0, none]
}

test "a whole round is over before the next begins" {
  expect paired([("Pin", "", 1, 0), ("Nut", "P-1", 2, 900)], [("Pin", "P-1", 1, 0)]) == [none, 0]
}

test "a blank number matches nothing, and nor does a name in another assembly" {
  expect paired([("Nut", "", 1, 0), ("Pin", "", 2, 0)], [("Pin", " ", 1, 0)]) == [none, none]
}

test "namesakes pair first, then the nearest, and then the earliest" {
  expect paired([("Pin", "B", 1, 0)], [("Nut", "B", 1, 0), ("Pin", "B", 1, 900)]) == [1]
  expect paired([("Pin", "B", 1, 890)], [("Pin", "B", 1, 100), ("Pin", "B", 1, 900)]) == [1]
  expect paired([("Pin", "B", 1, 5)], [("Pin", "B", 1, 10), ("Pin", "B", 1, 0)]) == [0]
  expect paired([("Pin", "B", 1, 10), ("Pin", "B", 1, 0)], [("Pin", "B", 1, 5)]) == [0, none]
}

test "an early row doesn't take the part that a later one is nearer to" {
  rows: List<Short> = [("Pin", "", 1, 600), ("Pin", "", 1, 890)]
  expect paired(rows, [("Pin", "", 1, 100), ("Pin", "", 1, 900)]) == [0, 1]
}

test "800 bolts with one name and one number each find their own" {
  parts = List.filled_by(800, at => bolt(10 * at))
  rows = List.filled_by(800, at => bolt(10 * (799 - at) + 1))
  expect paired(rows, parts) == List.filled_by(800, at => some(799 - at))
}

fn bolt(x: Int) -> Short {
  ("Bolt", "B-1", 1, Millimeters.of(x) else panic("it's in range"))
}
