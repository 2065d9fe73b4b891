part of counting

// Sharing a reading on one side and then doubling is the same as sharing it among the pairs.
proof fn halves_share_alike(reading: Mass, halves: [Line], wholes: [Line], assembly: Id) {
  require are_lines(halves, wholes, true)
  claim are_lines(shared(reading, 1, halves, assembly), shared(reading, 2, wholes, assembly), true)

  prove every at in 0..=halves.size { grams_in(wholes[..at]) == 2 * grams_in(halves[..at]) }
  prove grams_in(wholes) == 2 * grams_in(halves)

  if grams_in(halves) > 0 {
    prove every at in 0..halves.size {
      share_at(reading, wholes, at) == share_at(reading, halves, at)
    }
  }
}

proof fn each_has_its_lines(items: [Item], is_in_mirror: Bool) {
  spec lines = lines_for(items, is_in_mirror)
  claim lines.map(line => line.part) == items.flat_map(item => parts_of(item))
  claim every line in lines { is_as_entered(line) }
  claim lines.is_empty() or grams_in(lines) > 0

  if items.last() is some(last) {
    each_has_its_lines(items[..items.size - 1], is_in_mirror)
    has_its_lines(last, is_in_mirror)
  }
}

proof fn has_its_lines(item: Item, is_in_mirror: Bool) {
  spec lines = lines_of(item, is_in_mirror)
  claim lines.map(line => line.part) == parts_of(item)
  claim every line in lines { is_as_entered(line) }
  claim lines.is_empty() or grams_in(lines) > 0

  if item is :assembly(assembly) {
    spec is_paired = is_in_mirror or assembly.is_mirrored
    each_has_its_lines(assembly.items, is_paired)
    if assembly.reading is some(reading) {
      shares_add_up(
        reading,
        if is_paired { 2 } else { 1 },
        lines_for(assembly.items, is_paired),
        assembly.id,
      )
    }
  }
}

proof fn shares_add_up(reading: Mass, sides: Sides, lines: [Line], assembly: Id) {
  spec shares = shared(reading, sides, lines, assembly)
  claim if grams_in(lines) > 0 { grams_in(shares) == sides * reading.units }

  if grams_in(lines) > 0 {
    prove every at in 0..=lines.size {
      grams_in(shares[..at]) == sides * (reading.units * grams_in(lines[..at]) / grams_in(lines))
    }
  }
}

pub proof fn lines_add_up(items: [Item], is_in_mirror: Bool) {
  spec grams = grams_in(lines_for(items, is_in_mirror))
  claim if is_in_mirror { grams == 2 * items.sum(item => one_side(item)) }
  claim if not is_in_mirror { grams == items.sum(item => on_aircraft(item)) }

  if items.last() is some(last) {
    lines_add_up(items[..items.size - 1], is_in_mirror)
    its_lines_add_up(last, is_in_mirror)
  }
}

proof fn its_lines_add_up(item: Item, is_in_mirror: Bool) {
  claim grams_in(lines_of(item, is_in_mirror))
    == if is_in_mirror { 2 * one_side(item) } else { on_aircraft(item) }

  if item is :assembly(assembly) {
    spec is_paired = is_in_mirror or assembly.is_mirrored
    lines_add_up(assembly.items, is_paired)
    if assembly.reading is some(reading) {
      shares_add_up(
        reading,
        if is_paired { 2 } else { 1 },
        lines_for(assembly.items, is_paired),
        assembly.id,
      )
    }
  }
}
