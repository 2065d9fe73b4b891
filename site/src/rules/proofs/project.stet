part of project

pub proof fn fitting_is_being_listed(change: Change, items: [Item], spots: Map<Id, tree.Spot>) {
  claim if tree.has_distinct_ids(items) and tree.are_spots_of(spots, tree.places_in(items, false)) {
    fits(change, spots) == refers_to_listed(change, items)
  }

  if tree.has_distinct_ids(items) and tree.are_spots_of(spots, tree.places_in(items, false)) {
    prove every id: Id {
      (spots.get(id)?.is_assembly == true) == (tree.times_as(items, id, true) > 0)
        and (spots.get(id)?.is_assembly == false) == (tree.times_as(items, id, false) > 0)
    } by {
      tree.places_are_counted(items, false, id)
    }
  }
}
