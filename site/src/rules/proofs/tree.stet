part of tree

pub proof fn places_are_counted(items: [Item], is_in_mirror: Bool, id: Id) {
  claim places_in(items, is_in_mirror).count(place => place.id == id) == times_in(items, id)

  if items.last() is some(last) {
    places_are_counted(items[..items.size - 1], is_in_mirror, id)
    if last is :assembly(assembly) {
      places_are_counted(assembly.items, is_in_mirror or assembly.is_mirrored, id)
    }
  }
}
