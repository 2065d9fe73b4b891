// Brings a spreadsheet's items into the parts list.
import ./entries { Entry }
import ./parts { Assembly, Id, Item, Part }
import ./project { Refusal, unsaved }
import ./tree { times_as, times_in }

// An item with the name of one in the same assembly updates that one, which keeps its id. The rest
// are added, and nothing is deleted.
pub fn merge(edit items: List<Item>, incoming: [Entry], edit next_id: Id) fails Refusal {
  claim if succeeds { has_grown(items, old items, old next_id, next_id) }
  claim if succeeds { follows_sheet(items, old items, incoming) }

  as_new = incoming.map(entry => entry.as_new())
  places = places_for(as_new, items)
  for row, entry in incoming {
    invariant has_grown(items, old items, old next_id, next_id)

    // No item is updated twice, so each row finds its item as it was listed.
    invariant every later in row..places.size {
      if places[later] is some(at) { identical(items[at], (old items)[at]) }
    }

    if places[row] is some(at) {
      items[at] = updated(items[at], entry, edit next_id)
    } else {
      id = next_id
      next_id += 1
      items.push(updated(fresh(as_new[row], id), entry, edit next_id))
    }
  }
}

// Whether each earlier item, at any level, is either as it was or as a row with its name leaves it.
pub spec fn follows_sheet(items: [Item], earlier: [Item], incoming: [Entry]) -> Bool {
  items.size >= earlier.size and every at, listed in earlier {
    items[at] == listed or any entry in incoming { follows_row(items[at], listed, entry) }
  }
}

// What a row leaves blank is as it was listed, and the rest is as the row says.
spec fn follows_row(item: Item, listed: Item, entry: Entry) -> Bool {
  item.id() == listed.id()
    and item.name() == listed.name()
    and listed.name().trim() == entry.name().trim()
    and match (item, listed, entry) {
      (:part(now), :part(was), :part(row)) => (now.mass, now.maturity, now.at)
          == (row.mass, row.maturity, row.at)
        and (if row.number is some(number) {
          now.number.trim() == number.trim()
        } else {
          now.number == was.number
        })
        and now.quantity == (row.quantity else was.quantity)
        and now.own_allowance == was.own_allowance
        and now.swings == (row.swings else was.swings)
        and now.is_mirrored == (row.is_mirrored else was.is_mirrored)
      (:assembly(now), :assembly(was), :assembly(row)) => now.reading
          == (if row.reading is none { was.reading } else { row.reading })
        and now.is_mirrored == (row.is_mirrored else was.is_mirrored)
        and follows_sheet(now.items, was.items, row.entries)
      else => false
    }
}

// Whether every earlier item is still there, and the new ones have the ids in `from..to`, one each.
pub spec fn has_grown(items: [Item], earlier: [Item], from: Id, to: Id) -> Bool {
  from <= to and every id: Id {
    times_in(items, id) == times_in(earlier, id) + Int(from <= id < to)
      and times_as(items, id, false) >= times_as(earlier, id, false)
      and times_as(items, id, true) >= times_as(earlier, id, true)
  }
}

// How closely a row matches an item, from the best match down.
type Likeness = same | number | name

// The position of the item that each row updates, or none for a new one. Rows that match equally
// well go in their order, but only if there's a row for each item that they match.
fn places_for(incoming: [Item], items: [Item]) -> List<Int?> fails Refusal {
  claim if succeeds { are_namesakes(result, incoming, items) }

  var places: List<Int?> = incoming.map(_ => none), free = List.filled_by(items.size, at => at)
  for likeness in Likeness.all {
    invariant are_namesakes(places, incoming, items) and are_free(free, places, items)

    for row, item in incoming {
      if places[row] is not none { continue }
      matches = free.filter(at => is_alike(items[at], item, likeness))
      first = matches.first() else continue
      if likeness != :same
          and matches.size > 1
          and matches.size
            > waiting(incoming, places).count(other => is_alike(other, item, likeness)) {
        fail Refusal.ambiguous(item.name())
      }

      places[row] = first
      free.retain(at => at != first)
    }
  }

  places
}

// A row is only given the place of an item with its name and kind, and no two get the same place.
spec fn are_namesakes(places: [Int?], incoming: [Item], items: [Item]) -> Bool {
  places.size == incoming.size and every row, place in places {
    if place is some(at) {
      0 <= at < items.size
        and is_namesake(items[at], incoming[row])
        and every earlier in 0..row { places[earlier] != at }
    }
  }
}

spec fn are_free(free: [Int], places: [Int?], items: [Item]) -> Bool {
  every at in free {
    0 <= at < items.size and every place in places { place != at }
  }
}

fn waiting(incoming: [Item], places: [Int?]) -> List<Item> {
  var found = List<Item>()
  for row, item in incoming {
    if places[row] is none { found.push(item) }
  }

  found
}

fn is_alike(one: Item, other: Item, likeness: Likeness) -> Bool {
  is_namesake(one, other) and match likeness {
    :same => as_in_a_sheet(one) == as_in_a_sheet(other)
    :number =>
      (one, other) is (:part(listed), :part(row)) and is_same_text(listed.number, row.number)
    :name => true
  }
}

// A sheet has no ids or own allowances, and loses the spaces around a cell, which a saved file may
// have.
fn as_in_a_sheet(item: Item) -> Item {
  match item {
    :part(part) => :part(Part {
      ..part,
      id: unsaved,
      name: part.name.trim(),
      number: if part.number.is_blank() { "" } else { part.number.trim() },
      own_allowance: none,
    })
    :assembly(assembly) => :assembly(Assembly {
      ..assembly,
      id: unsaved,
      name: assembly.name.trim(),
      items: assembly.items.map(inner => as_in_a_sheet(inner)),
    })
  }
}

fn is_namesake(one: Item, other: Item) -> Bool {
  is_same_text(one.name(), other.name()) and one.is_assembly() == other.is_assembly()
}

fn is_same_text(one: Str, other: Str) -> Bool { one.trim() == other.trim() }

// A new item under this id, before anything is put in it.
fn fresh(item: Item, id: Id) -> Item {
  match item {
    :part(part) => :part(Part { ..part, id })
    :assembly(assembly) => :assembly(Assembly { id, name: assembly.name })
  }
}

fn updated(listed: Item, entry: Entry, edit next_id: Id) -> Item fails Refusal {
  claim if succeeds {
    result.id() == listed.id() and result.is_assembly() == listed.is_assembly()
  }

  claim if succeeds and is_same_text(listed.name(), entry.name()) {
    follows_row(result, listed, entry)
  }

  claim if succeeds {
    if result is :assembly(assembly) {
      has_grown(assembly.items, listed.contents(), old next_id, next_id)
    } else {
      next_id == old next_id
    }
  }

  match (listed, entry) {
    (:part(part), :part(row)) => :part(Part {
      ..part,
      number: if row.number is some(number) and not is_same_text(number, part.number) {
        number
      } else {
        part.number
      },
      quantity: row.quantity else part.quantity,
      mass: row.mass,
      maturity: row.maturity,
      at: row.at,
      swings: row.swings else part.swings,
      is_mirrored: row.is_mirrored else part.is_mirrored,
    })
    (:assembly(assembly), :assembly(row)) => {
      // Only a reading that's already there can supply the mass or the basis that a row lacks.
      if assembly.reading is none and (row.reading is not none) != row.says_weighed {
        fail Refusal.half_a_reading(row.line)
      }

      var items = copy assembly.items
      merge(edit items, row.entries, edit next_id)
      :assembly(Assembly {
        ..assembly,
        reading: if row.reading is none { assembly.reading } else { row.reading },
        is_mirrored: row.is_mirrored else assembly.is_mirrored,
        items,
      })
    }
    else => panic("a row is only matched to an item of its kind")
  }
}
