part of counting

// Sharing a reading on one side and then doubling is the same as sharing it among the pairs.
proof fn halves_share_alike(reading: Mass, halves: [Line], wholes: [Line], assembly: Id) {
  require are_lines(halves, wholes, true)
  claim are_lines(shared(reading, 1, halves, assembly), shared(reading, 2, wholes, assembly), true)

  prove every at in 0..=halves.size { grams_in(wholes[..at]) == 2 * grams_in(halves[..at]) }
  prove grams_in(wholes) == 2 * grams_in(halves)

  if grams_in(halves) > 0 {
    prove every at in 0..halves.size {
      share_at(reading, wholes, at) == share_at(reading, halves, at)
    }
  }
}

proof fn each_has_its_lines(items: [Item], is_in_mirror: Bool) {
  spec lines = lines_for(items, is_in_mirror)
  claim lines.map(line => line.part) == items.flat_map(item => parts_of(item))
  claim every line in lines { is_as_entered(line) }
  claim lines.is_empty() or grams_in(lines) > 0

  if items.last() is some(last) {
    each_has_its_lines(items[..items.size - 1], is_in_mirror)
    has_its_lines(last, is_in_mirror)
  }
}

proof fn has_its_lines(item: Item, is_in_mirror: Bool) {
  spec lines = lines_of(item, is_in_mirror)
  claim lines.map(line => line.part) == parts_of(item)
  claim every line in lines { is_as_entered(line) }
  claim lines.is_empty() or grams_in(lines) > 0

  if item is :assembly(assembly) {
    spec is_paired = is_in_mirror or assembly.is_mirrored
    each_has_its_lines(assembly.items, is_paired)
    if assembly.reading is some(reading) {
      shares_add_up(
        reading,
        if is_paired { 2 } else { 1 },
        lines_for(assembly.items, is_paired),
        assembly.id,
      )
    }
  }
}

proof fn shares_add_up(reading: Mass, sides: Sides, lines: [Line], assembly: Id) {
  spec shares = shared(reading, sides, lines, assembly)
  claim if grams_in(lines) > 0 { grams_in(shares) == sides * reading.units }

  if grams_in(lines) > 0 {
    prove every at in 0..=lines.size {
      grams_in(shares[..at]) == sides * (reading.units * grams_in(lines[..at]) / grams_in(lines))
    }
  }
}
