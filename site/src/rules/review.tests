// The sample gear, updated from sheets whose figures were worked out by hand, and random gears
// updated from their own.
import ./counting
import ./drawn { Edits }
import ./example_sheets {
  cad_sheet, controls_with_door, exported, heavier_brake, renamed_strut, rows_for, side_stay,
  titanium_links,
}
import ./figures { kg, signed_kg }
import ./parts { Part }
import ./proposing
import ./sample

fn review_of(
  rows: List<Text>,
  gear: Project = sample.main_gear(),
  is_whole: Bool = false,
) -> Review {
  Review(gear, cad_sheet(rows), is_whole)
}

fn offers(review: Review) -> List<Text> {
  review.lines.map(line => match line.offer {
    :worth(grams) => "{line.heading.label} {signed_kg(grams)}"
    :held_by(changes) => "{line.heading.label} by {changes.join(", ")}"
  })
}

fn mass_with(review: Review, ticks: Set<Int>) -> Text {
  gear = review.preview(ticks)
  kg(predicted(gear, gear.items), places: 1)
}

fn mass(review: Review) -> Text { mass_with(review, review.first_ticks()) }

fn names_in(gear: Design, assembly: Str) -> List<Text> {
  spots = tree.spots(gear.items)
  spots.values()
    .filter(spot => spot.parent() is some(id) and spots[id].name == assembly)
    .map(spot => spot.name)
}

test "the export has no differences, even in capitals" {
  rows = exported(swaps: [("Main fitting", each("Main fitting", "MAIN FITTING"))])
  expect review_of(rows, is_whole: each(false, true)).lines.is_empty()
}

test "a new side stay has six lines, of which four are ticked at first" {
  review = review_of(side_stay)
  expect offers(review) == [
    "Revised +1.66",
    "Revised 0.00",
    "Revised +3.82",
    "Less certain +1.10",
    "Added +16.64",
    "Dropped −19.36",
  ]
  expect mass(review) == "2,322.7"
  expect mass_with(review, Set.of([0, 1, 2, 4, 5])) == "2,303.4"
  expect mass_with(review, Set.of([0, 1, 2, 3, 4, 5])) == "2,305.0"

  var gear = sample.main_gear()
  review.apply(edit gear, Set.of([0, 1, 2, 4, 5]))
  expect offers(review_of(side_stay, gear: gear)) == ["Less certain +1.65"]
}

test "a part only moves from an assembly that's covered" {
  expect offers(review_of(controls_with_door())) == ["Added +10.12"]
  whole = review_of(controls_with_door(), is_whole: true)
  expect offers(whole)[0] == "Revised −10.12" and mass(whole) == "2,290.5"
  expect Heading.all.map(it => whole.lines.count(line => line.heading == it)) == [0, 1, 0, 30, 7]
  expect offers(whole).has("Held by Titanium sliding tube, One-piece tube and axle")
}

test "parts under a reading are worth nothing, and only a weighed mass changes the reading" {
  same = review_of(heavier_brake(each("194.200,Weighed", "195,")))
  expect offers(same) == ["Revised 0.00", "Dropped 0.00"]
  expect mass_with(same, Set.of([0, 1])) == "2,300.6"
  weighed = review_of(heavier_brake("195,Weighed"))
  expect offers(weighed) == ["Revised +1.61", "Revised 0.00", "Dropped 0.00"]
  expect mass_with(weighed, Set.of([0, 1, 2])) == "2,302.2"
}

test "a change holds the lines that would do its work, until it's adopted" {
  held = review_of(titanium_links())
  expect offers(held) == List.filled(4, "Held by Titanium torque links")
  expect held.preview(Set.of([0, 1, 2, 3])) == sample.main_gear().design

  var gear = sample.main_gear()
  proposing.adopt(edit gear, gear.design.changes.all[0].id)
  review = review_of(titanium_links(), gear: gear)
  expect offers(review) == ["Revised −0.68", "Revised −0.64"] and mass(review) == "2,299.3"
}

test "a renamed assembly is revised where it is, and its parts stay in it" {
  review = review_of(renamed_strut())
  expect offers(review) == ["Revised 0.00", "Revised 0.00"] and mass(review) == "2,300.6"

  var gear = sample.main_gear()
  review.apply(edit gear, review.first_ticks())
  expect tree.ids(gear.design.items) == tree.ids(review.before.design.items)
  expect names_in(gear.design, "Shock strut assy")[3] == "Damper unit"
  expect review_of(renamed_strut(), gear: gear).lines.is_empty()
  expect names_in(review.preview(Set.of([0])), "Damper").size == 5
}

test "a weighed assembly that's renamed and loses a part counts its reading once" {
  rows = exported(swaps: [("Inboard wheel and brake", "Inboard wheel unit")])
    .filter(row => not row.contains("Inboard brake fan"))
  review = review_of(rows, is_whole: each(false, true))
  expect offers(review) == ["Revised 0.00", "Dropped 0.00"] and mass(review) == "2,300.6"
}

test "a renamed assembly keeps a reading that its row leaves blank" {
  var gear = sample.main_gear()
  gear.merge(cad_sheet(["1,Assembly,Shock strut,,,,,,,,,", "2,Assembly,Damper,,,60,Weighed,,,,,"]))
  review = review_of(exported(swaps: [("Assembly,Damper", "Assembly,Damper assy")]), gear: gear)
  expect offers(review) == ["Revised 0.00"] and mass(review) == "2,324.1"
}

// A row for an assembly called Systems, and those of the first few parts in Controls.
fn systems(parts: Int) -> List<Text> {
  rows = exported()
  ["1,Assembly,Systems,,,,,,,,,No"] + rows[rows.size - 4..][..parts]
}

test "it takes more than half of an assembly's numbers to rename it, and no row with its name" {
  expect offers(review_of(systems(3))) == ["Revised 0.00", "Dropped −10.78"]

  (half, second) = (review_of(systems(2)), review_of(exported() + systems(4)))
  expect half.lines.map(line => line.heading) == [:added, :added] and mass(half) == "2,315.6"
  expect second.lines.map(line => line.heading) == List.filled(4, Heading.added)
  expect mass(second) == "2,341.2"
}

test "a moved assembly is a new one, and the old one goes with its last part" {
  rows = exported()
  damper = rows[4..10].map(row => "{Int(row[0] - '1')}{row[1..]}")
  review = review_of(rows[..4] + rows[10..] + damper)
  expect offers(review).size == 5 and mass(review) == "2,252.0"
  expect not names_in(review.preview(review.first_ticks()), "Shock strut").has("Damper")
  expect names_in(review.preview(Set.of([0, 2, 3, 4])), "Shock strut").has("Damper")
}

// Gives each item a name of its own, and each part a number. `renamed` has a bit for each id, and
// picks the assemblies that get another name, if they hold a part.
fn labeled(items: [Item], renamed: u64 = 0, has_readings: Bool = true) -> List<Item> {
  items.map(item => match item {
    :part(part) => :part(Part { ..part, number: "P-{part.id}" })
    :assembly(assembly) => {
      is_renamed =
        (renamed >> (assembly.id % 64)) & 1 == 1 and not counting.count([item]).is_empty()
      :assembly(Assembly {
        ..assembly,
        name: "{if is_renamed { "Unit" } else { "Assembly" }} {assembly.id}",
        reading: if has_readings { assembly.reading } else { none },
        items: labeled(assembly.items, renamed: renamed, has_readings: has_readings),
      })
    }
  })
}

test "whichever assemblies a sheet renames, Apply changes their names and nothing else" (
  edits: Edits,
  renamed: u64,
  has_readings: Bool,
  is_whole: Bool,
) {
  var gear = drawn.gear_after(edits)
  gear.design.items = labeled(gear.design.items)
  sheet = rows_for(labeled(gear.design.items, renamed: renamed, has_readings: has_readings))
  review = Review(gear, sheet, is_whole)
  expect review.lines.all(line => (line.heading, line.offer) == (:revised, :worth(0)))
  expect review.preview(review.first_ticks())
    == Design { ..gear.design, items: labeled(gear.design.items, renamed: renamed) }
}

test "of two bolts, the nearer is revised and the other dropped" {
  var gear = Project.blank()
  bolts = [100, 900, 890].map(x => "1,Part,Bolt,B-1,1,1,Estimated,{x},0,0,,")
  gear.merge(cad_sheet([bolts[0], bolts[1]]))
  expect review_of([bolts[2]], gear: gear).lines.map(line => (line.heading, line.update.subject()))
    == [(:revised, 2), (:dropped, 1)]
}
