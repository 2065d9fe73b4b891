part of tree

pub proof fn places_are_counted(items: [Item], is_in_mirror: Bool, id: Id) {
  claim places_in(items, is_in_mirror).count(place => place.id == id) == times_in(items, id)
  claim places_in(items, is_in_mirror).count(place => place.id == id and place.is_assembly)
    == times_as(items, id, true)

  if items.last() is some(last) {
    places_are_counted(items[..items.size - 1], is_in_mirror, id)
    if last is :assembly(assembly) {
      places_are_counted(assembly.items, is_in_mirror or assembly.is_mirrored, id)
    }
  }
}

pub proof fn the_named_are_counted(items: [Item], id: Id) {
  claim all_named(items, id).size == times_in(items, id)

  if items.last() is some(last) {
    the_named_are_counted(items[..items.size - 1], id)
    if last is :assembly(assembly) { the_named_are_counted(assembly.items, id) }
  }
}

pub proof fn the_listed_have_spots(spots: Map<Id, Spot>, items: [Item], id: Id) {
  require are_spots_of(spots, places_in(items, false))
  claim spots.has(id) == (times_in(items, id) > 0)

  places_are_counted(items, false, id)
}
