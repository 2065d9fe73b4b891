// Counts the parts list into lines, one for each part. Every total on the page is a sum of lines,
// so this is the only place that deals with scale readings and mirroring.
import ./parts { Assembly, Id, Item, Mass, Maturity, Part }

pub type Sides = Int where 1 <= it <= 2

// What one part counts for, over all of its pieces and sides. If it's in a weighed assembly,
// `weighed_in` is the outermost of those, and `grams` is its share of the reading.
pub data Line { part: Part, grams: Int, sides: Sides = 1, weighed_in: Id? = none } where grams >= 0

pub fn Line.maturity(self) -> Maturity {
  if @weighed_in is none { @part.maturity } else { :weighed }
}

pub spec fn grams_in(lines: [Line]) -> Int { lines.sum(line => line.grams) }

// The mass of one side of an item. This never looks at what's marked as mirrored.
pub spec fn one_side(item: Item) -> Int {
  match item {
    :part(part) => part.quantity * part.mass.units
    :assembly(assembly) => as_weighed(assembly, assembly.items.sum(inner => one_side(inner)))
  }
}

// The mass of an item on the aircraft. The outermost mark doubles it, and marks further in don't.
pub spec fn on_aircraft(item: Item) -> Int {
  if item.is_mirrored() { return 2 * one_side(item) }
  match item {
    :part(_) => one_side(item)
    :assembly(assembly) => as_weighed(assembly, assembly.items.sum(inner => on_aircraft(inner)))
  }
}

// A reading takes the place of the sum. With no parts it has no position, so it can't be counted.
spec fn as_weighed(assembly: Assembly, sum: Int) -> Int {
  if assembly.reading is some(reading) and sum > 0 { reading.units } else { sum }
}

// Whatever is in a weighed assembly, it comes to its reading for each side, and not a gram more.
pub proof fn nothing_is_added_to_a_reading(assembly: Assembly, reading: Mass) {
  require assembly.reading == some(reading)

  spec sides = if assembly.is_mirrored { 2 } else { 1 }
  claim grams_in(count([:assembly(assembly)])) <= sides * reading.units
}

// A part in a mirrored assembly counts once for each side, even if it's marked as mirrored too.
pub proof fn no_part_counts_four_times(part: Part, id: Id) {
  spec marked = Assembly { id, name: "", is_mirrored: true, items: [:part(part)] }
  claim grams_in(count([:assembly(marked)])) == 2 * part.quantity * part.mass.units
}

pub fn count(items: [Item]) -> List<Line> {
  claim grams_in(result) == items.sum(item => on_aircraft(item))

  count_each(items, is_one_side: false)
}

// What an assembly's scale reading would take the place of.
pub fn sum_of_parts(assembly: Assembly, is_paired: Bool) -> Int {
  count_each(assembly.items, is_one_side: is_paired).sum(line => line.grams)
}

// `is_one_side` says that an assembly further out is mirrored, and will do the doubling.
fn count_each(items: [Item], is_one_side: Bool = false) -> List<Line> {
  claim if is_one_side { grams_in(result) == items.sum(item => one_side(item)) }
  claim if not is_one_side { grams_in(result) == items.sum(item => on_aircraft(item)) }

  var lines = List<Line>()
  for at, item in items {
    invariant if is_one_side { grams_in(lines) == items[..at].sum(done => one_side(done)) }
    invariant if not is_one_side {
      grams_in(lines) == items[..at].sum(done => on_aircraft(done))
    }

    lines.append(count_item(item, is_one_side))
  }

  lines
}

fn count_item(item: Item, is_one_side: Bool) -> List<Line> {
  claim grams_in(result) == if is_one_side { one_side(item) } else { on_aircraft(item) }

  lines: List<Line> = match item {
    :part(part) => [Line { part, grams: part.quantity * part.mass.units }]
    :assembly(assembly) => {
      inside = count_each(assembly.items, is_one_side: is_one_side or assembly.is_mirrored)
      if assembly.reading is some(reading) {
        share(reading.units, inside, assembly.id)
      } else {
        inside
      }
    }
  }

  if item.is_mirrored() and not is_one_side { on_both_sides(lines) } else { lines }
}

fn on_both_sides(lines: [Line]) -> List<Line> {
  claim grams_in(result) == 2 * grams_in(lines)

  lines.map(line => Line { ..line, grams: 2 * line.grams, sides: 2 })
}

// Shares a reading among the parts in proportion to their masses. The scale says how heavy the
// assembly is, and its parts still say where that mass lies and how much of it swings.
fn share(reading: Int, lines: [Line], assembly: Id) -> List<Line> {
  require reading > 0
  claim grams_in(result) == if grams_in(lines) > 0 { reading } else { 0 }

  whole = lines.sum(line => line.grams)
  if whole == 0 { return [] }

  // What rounding leaves over is carried to the next part, so that no gram is lost.
  var shares = List<Line>(), carry: i128 = 0
  for at, line in lines {
    invariant 0 <= carry < whole
    invariant grams_in(shares) * whole + carry == reading * grams_in(lines[..at])

    due = i128(reading) * line.grams + carry
    shares.push(Line { ..line, grams: Int(due / whole), weighed_in: assembly })
    carry = due % whole
  }

  shares
}
