// Brings a spreadsheet's items into the parts list.
import ./parts { Assembly, Id, Item, Part }
import ./project { Refusal, unsaved }
import ./tree { times_as, times_in }

// An item with the name of one in the same assembly updates that one, which keeps its id. The rest
// are added, and nothing is deleted.
pub fn merge(edit items: List<Item>, incoming: [Item], edit next_id: Id) fails Refusal {
  claim if succeeds { has_grown(items, old items, old next_id, next_id) }

  places = places_for(incoming, items)
  for row, item in incoming {
    invariant has_grown(items, old items, old next_id, next_id)
    invariant are_of_their_kind(places, incoming, items)

    if places[row] is some(at) {
      items[at] = rebuilt(item, items[at].id(), items[at].contents(), edit next_id)
    } else {
      id = next_id
      next_id += 1
      items.push(rebuilt(item, id, [], edit next_id))
    }
  }
}

// Whether every earlier item is still there, and the new ones have the ids in `from..to`, one each.
pub spec fn has_grown(items: [Item], earlier: [Item], from: Id, to: Id) -> Bool {
  from <= to and every id: Id {
    times_in(items, id) == times_in(earlier, id) + Int(from <= id < to)
      and times_as(items, id, false) >= times_as(earlier, id, false)
      and times_as(items, id, true) >= times_as(earlier, id, true)
  }
}

// How closely a row matches an item, from the best match down.
type Likeness = same | number | name

// The position of the item that each row updates, or none for a new one. Rows that match equally
// well go in their order, but only if there's a row for each item that they match.
fn places_for(incoming: [Item], items: [Item]) -> List<Int?> fails Refusal {
  claim if succeeds { are_of_their_kind(result, incoming, items) }

  var places: List<Int?> = incoming.map(_ => none), free = List.filled_by(items.size, at => at)
  for likeness in Likeness.all {
    for row, item in incoming {
      if places[row] is not none { continue }
      matches = free.filter(at => is_alike(items[at], item, likeness))
      first = matches.first() else continue
      if likeness != :same
          and matches.size > 1
          and matches.size
            > waiting(incoming, places).count(other => is_alike(other, item, likeness)) {
        fail Refusal.ambiguous(item.name())
      }

      places[row] = first
      free.retain(at => at != first)
    }
  }

  places
}

// No part's row is given an assembly's place, or the other way round.
spec fn are_of_their_kind(places: [Int?], incoming: [Item], items: [Item]) -> Bool {
  places.size == incoming.size and every row, place in places {
    if place is some(at) {
      0 <= at < items.size and items[at].is_assembly() == incoming[row].is_assembly()
    }
  }
}

fn waiting(incoming: [Item], places: [Int?]) -> List<Item> {
  var found = List<Item>()
  for row, item in incoming {
    if places[row] is none { found.push(item) }
  }

  found
}

fn is_alike(one: Item, other: Item, likeness: Likeness) -> Bool {
  is_namesake(one, other) and match likeness {
    :same => without_ids(one) == without_ids(other)
    :number => (one, other) is (:part(listed), :part(row)) and listed.number == row.number
    :name => true
  }
}

fn without_ids(item: Item) -> Item {
  match item {
    :part(part) => :part(Part { ..part, id: unsaved })
    :assembly(assembly) => :assembly(Assembly {
      ..assembly,
      id: unsaved,
      items: assembly.items.map(inner => without_ids(inner)),
    })
  }
}

fn is_namesake(one: Item, other: Item) -> Bool {
  one.name() == other.name() and one.is_assembly() == other.is_assembly()
}

// Returns the item under this id. An assembly's items are merged into `contents`.
fn rebuilt(item: Item, id: Id, take contents: List<Item>, edit next_id: Id) -> Item fails Refusal {
  claim if succeeds {
    result.id() == id and result.is_assembly() == item.is_assembly()
  }

  claim if succeeds {
    if result is :assembly(assembly) {
      has_grown(assembly.items, old contents, old next_id, next_id)
    } else {
      next_id == old next_id
    }
  }

  match item {
    :part(part) => :part(Part { ..part, id })
    :assembly(assembly) => {
      merge(edit contents, assembly.items, edit next_id)
      :assembly(Assembly { ..assembly, id, items: contents })
    }
  }
}
