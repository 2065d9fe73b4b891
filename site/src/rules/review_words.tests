import ./differences
import ./example_sheets { cad_sheet }
import ./examples { group, leaf }
import ./outline { Outline }

fn told(rows: [Text]) -> List<Text> {
  items = [group(1, [group(2, [leaf(3, 1)])], reading: 9, is_mirrored: true), leaf(4, 1)]
  differences.find(Outline(items, cad_sheet(rows), false), []).map(difference => {
    words = Index(items).words(difference.update)
    "{words.name} | {words.place} | {words.details.join("; ")}"
  })
}

test "a revised part has each old and new value" {
  expect told(["1,Part,Part 4,P-4,2,1.5,Weighed,1,-2,3,Yes,Yes"]) == [
    "Part 4 | At the top level | Number none → P-4; Quantity 1 → 2; Mass 1 → 1.5 kg; Basis Estimated → Weighed; X 0 → 1 mm; Y 0 → -2 mm; Z 0 → 3 mm; Swings No → Yes; Mirrored No → Yes",
  ]
}

test "an assembly is under the readings around it, and not under its own" {
  expect told([
    "1,Assembly,Assembly 1,,,10,Weighed,,,,,No",
    "2,Assembly,Assembly 2,,,4,Weighed,,,,,",
  ])
    == [
      "Assembly 1 | At the top level | Reading 9 kg → 10 kg; Mirrored Yes → No",
      "Assembly 2 | In Assembly 1, under a reading | Reading none → 4 kg",
      "Part 3 | In Assembly 1 › Assembly 2, under a reading | 1 × 1 kg estimated; X 0, Y 0, Z 0 mm",
    ]
}

test "a part in a new assembly is under the reading of that one's row" {
  expect told(["1,Assembly,Kit,,,4,Weighed,,,,,", "2,Part,Pin,P-1,2,1,Calculated,1,2,3,,"])
    == ["Pin | In Kit (new), under a reading | P-1; 2 × 1 kg calculated; X 1, Y 2, Z 3 mm"]
}

test "a move says what it does to a part's mirroring, and to its place under a reading" {
  items = [group(1, [leaf(2, 1)], reading: 9, is_mirrored: true), leaf(3, 1)]
  index = Index(items)
  expect index.words(:revise(examples.part(2, 1), Home {})) == Words {
    name: "Part 2",
    place: "At the top level, moving out from under a reading",
    details: ["Assembly Assembly 1 → top level, where it isn't mirrored"],
  }

  expect index.words(:revise(examples.part(3, 1), Home { within: [1] })) == Words {
    name: "Part 3",
    place: "In Assembly 1, moving under a reading",
    details: ["Assembly top level → Assembly 1, where it's mirrored"],
  }
}
