// Counts the parts list into lines, one for each part. Every total on the page is a sum of lines,
// so this is the only place that deals with scale readings and mirroring.
import ./parts { Assembly, Id, Item, Mass, Maturity, Part, Percent }

part proofs/counting

pub type Sides = Int where 1 <= it <= 2

// What one part counts for, over all of its pieces and sides. `grams` is its basic mass, before any
// allowance, and saved projects have it under that name. If it's in a weighed assembly,
// `weighed_in` is the outermost of those, and `grams` is its share of the reading.
pub data Line { part: Part, grams: Int, sides: Sides = 1, weighed_in: Id? = none } where grams >= 0

pub fn Line.maturity(self) -> Maturity {
  if @weighed_in is none { @part.maturity } else { :weighed }
}

// The part's own allowance, if it's using one.
pub fn Line.own_allowance(self) -> Percent? {
  if @maturity() == :estimated { @part.own_allowance } else { none }
}

pub spec fn grams_in(lines: [Line]) -> Int { lines.sum(line => line.grams) }

// The mass of one side of an item. This never looks at what's marked as mirrored.
pub spec fn one_side(item: Item) -> Int {
  match item {
    :part(part) => part.quantity * part.mass.units
    :assembly(assembly) => as_weighed(assembly, assembly.items.sum(inner => one_side(inner)))
  }
}

// The mass of an item on the aircraft. The outermost mark doubles it, and marks further in don't.
pub spec fn on_aircraft(item: Item) -> Int {
  if item.is_mirrored() { return 2 * one_side(item) }
  match item {
    :part(_) => one_side(item)
    :assembly(assembly) => as_weighed(assembly, assembly.items.sum(inner => on_aircraft(inner)))
  }
}

// A reading takes the place of the sum. With no parts it has no position, so it can't be counted.
spec fn as_weighed(assembly: Assembly, sum: Int) -> Int {
  if assembly.reading is some(reading) and sum > 0 { reading.units } else { sum }
}

// The line that each part should have, in the order of the list. `is_in_mirror` says that an
// assembly around these items is mirrored.
pub spec fn lines_for(items: [Item], is_in_mirror: Bool) -> [Line] {
  items.flat_map(item => lines_of(item, is_in_mirror))
}

pub spec fn lines_of(item: Item, is_in_mirror: Bool) -> [Line] {
  match item {
    :part(part) => [loose_line(part, is_in_mirror or part.is_mirrored)]
    :assembly(assembly) => {
      is_paired = is_in_mirror or assembly.is_mirrored
      inside = assembly.items.flat_map(inner => lines_of(inner, is_paired))
      reading = assembly.reading else return inside
      shared(reading, if is_paired { 2 } else { 1 }, inside, assembly.id)
    }
  }
}

pub spec fn loose_line(part: Part, is_paired: Bool) -> Line {
  sides: Sides = if is_paired { 2 } else { 1 }
  Line { part, sides, grams: sides * part.quantity * part.mass.units }
}

// Each line gets its proportion of the reading. It's the running total that's rounded down, so
// that no gram is lost.
pub spec fn shared(reading: Mass, sides: Sides, lines: [Line], assembly: Id) -> [Line] {
  if grams_in(lines) <= 0 { return [] }
  range_list(0, lines.size).map(at => Line {
    ..lines[at],
    grams: sides * share_at(reading, lines, at),
    weighed_in: assembly,
  })
}

spec fn share_at(reading: Mass, lines: [Line], at: Int) -> Int {
  require 0 <= at < lines.size, grams_in(lines) > 0
  claim 0 <= result <= reading.units

  reading.units * grams_in(lines[..at + 1]) / grams_in(lines)
    - reading.units * grams_in(lines[..at]) / grams_in(lines)
}

pub spec fn parts_of(item: Item) -> [Part] {
  match item {
    :part(part) => [part]
    :assembly(assembly) => assembly.items.flat_map(inner => parts_of(inner))
  }
}

// No part is left out or counted twice, and one that's under no reading counts as it was entered.
pub proof fn each_part_has_one_line(items: [Item], is_in_mirror: Bool) {
  spec lines = lines_for(items, is_in_mirror)
  claim lines.map(line => line.part) == items.flat_map(item => parts_of(item))
  claim every line in lines { is_as_entered(line) }

  each_has_its_lines(items, is_in_mirror)
}

pub spec fn is_as_entered(line: Line) -> Bool {
  line.weighed_in is not none
    or line.grams == line.sides * line.part.quantity * line.part.mass.units
}

// Whatever is in a weighed assembly, it comes to its reading for each side, and not a gram more.
pub proof fn nothing_is_added_to_a_reading(assembly: Assembly, reading: Mass) {
  require assembly.reading == some(reading)

  spec sides = if assembly.is_mirrored { 2 } else { 1 }
  claim grams_in(count([:assembly(assembly)])) <= sides * reading.units
}

// A part in a mirrored assembly counts once for each side, even if it's marked as mirrored too.
pub proof fn no_part_counts_four_times(part: Part, id: Id) {
  spec marked = Assembly { id, name: "", is_mirrored: true, items: [:part(part)] }
  claim grams_in(count([:assembly(marked)])) == 2 * part.quantity * part.mass.units
}

pub fn count(items: [Item]) -> List<Line> {
  claim grams_in(result) == items.sum(item => on_aircraft(item))
  claim result == lines_for(items, false)

  count_each(items, is_one_side: false)
}

// What an assembly's scale reading would take the place of.
pub fn sum_of_parts(assembly: Assembly, is_paired: Bool) -> Int {
  claim if is_paired { result == assembly.items.sum(item => one_side(item)) }
  claim if not is_paired { result == assembly.items.sum(item => on_aircraft(item)) }

  count_each(assembly.items, is_one_side: is_paired).sum(line => line.grams)
}

// Whether any of an assembly's parts is mirrored by a mark inside it.
pub fn holds_a_pair(assembly: Assembly) -> Bool {
  count(assembly.items).any(line => line.sides == 2)
}

// `is_one_side` says that an assembly further out is mirrored, and will do the doubling.
fn count_each(items: [Item], is_one_side: Bool = false) -> List<Line> {
  claim if is_one_side { grams_in(result) == items.sum(item => one_side(item)) }
  claim if not is_one_side { grams_in(result) == items.sum(item => on_aircraft(item)) }
  claim are_lines(result, lines_for(items, is_one_side), is_one_side)

  var lines = List<Line>()
  for at, item in items {
    invariant if is_one_side { grams_in(lines) == items[..at].sum(done => one_side(done)) }
    invariant if not is_one_side {
      grams_in(lines) == items[..at].sum(done => on_aircraft(done))
    }

    invariant are_lines(lines, lines_for(items[..at], is_one_side), is_one_side)

    lines.append(count_item(item, is_one_side))
  }

  lines
}

fn count_item(item: Item, is_one_side: Bool) -> List<Line> {
  claim grams_in(result) == if is_one_side { one_side(item) } else { on_aircraft(item) }
  claim are_lines(result, lines_of(item, is_one_side), is_one_side)

  lines: List<Line> = match item {
    :part(part) => [Line { part, grams: part.quantity * part.mass.units }]
    :assembly(assembly) => {
      inside = count_each(assembly.items, is_one_side: is_one_side or assembly.is_mirrored)
      if assembly.reading is some(reading) {
        prove if is_one_side or assembly.is_mirrored {
          are_lines(shared(reading, 1, inside, assembly.id), lines_of(item, is_one_side), true)
        } by {
          halves_share_alike(reading, inside, lines_for(assembly.items, true), assembly.id)
        }

        share(reading, inside, assembly.id)
      } else {
        inside
      }
    }
  }

  if item.is_mirrored() and not is_one_side { on_both_sides(lines) } else { lines }
}

// Whether these are the wanted lines, or will be once they've been doubled.
spec fn are_lines(lines: [Line], wanted: [Line], is_one_side: Bool) -> Bool {
  if not is_one_side { return lines == wanted }
  lines.size == wanted.size and every at in 0..lines.size { is_half_of(lines[at], wanted[at]) }
}

spec fn is_half_of(half: Line, whole: Line) -> Bool {
  2 * half.grams == whole.grams and whole == Line { ..half, grams: whole.grams, sides: 2 }
}

fn on_both_sides(lines: [Line]) -> List<Line> {
  claim are_lines(lines, result, true)
  claim grams_in(result) == 2 * grams_in(lines)

  lines.map(line => Line { ..line, grams: 2 * line.grams, sides: 2 })
}

// Shares a reading among the parts in proportion to their masses. The scale says how heavy the
// assembly is, and its parts still say where that mass lies and how much of it swings.
fn share(reading: Mass, lines: [Line], assembly: Id) -> List<Line> {
  claim grams_in(result) == if grams_in(lines) > 0 { reading.units } else { 0 }
  claim result == shared(reading, 1, lines, assembly)

  // No share is as much as a gram from its exact proportion.
  claim every at, own in result {
    (own.grams * grams_in(lines) - reading.units * lines[at].grams).abs() < grams_in(lines)
  }

  whole = lines.sum(line => line.grams)
  if whole == 0 { return [] }

  // What rounding leaves over is carried to the next part, so that no gram is lost.
  var shares = List<Line>(), carry: i128 = 0
  for at, line in lines {
    invariant 0 <= carry < whole
    invariant grams_in(shares) * whole + carry == reading.units * grams_in(lines[..at])
    invariant shares.size == at and every done in 0..at {
      shares[done]
        == Line { ..lines[done], grams: share_at(reading, lines, done), weighed_in: assembly }
    }

    due = i128(reading.units) * line.grams + carry
    prove grams_in(shares) == reading.units * grams_in(lines[..at]) / whole
    prove grams_in(shares) + due / whole == reading.units * grams_in(lines[..at + 1]) / whole
    shares.push(Line { ..line, grams: Int(due / whole), weighed_in: assembly })
    carry = due % whole
  }

  shares
}
