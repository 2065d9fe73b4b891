// Imports a sheet's items into the parts list.
import ./entries { Entry }
import ./intakes { Intake }
import ./namesakes { Likeness, positions }
import ./parts { Assembly, Id, Item }
import ./refusals { Refusal }
import ./tree { times_as, times_in }

const intake = Intake.importing

// An item with the name of one in the same assembly updates that one, which keeps its id. The rest
// are added, and nothing is deleted.
pub fn merge(edit items: List<Item>, incoming: [Entry], edit next_id: Id) fails Refusal {
  claim if succeeds { has_grown(items, old items, old next_id, next_id) }
  claim if succeeds { follows_sheet(items, old items, incoming) }

  places = items_to_update(incoming, items)
  for row, entry in incoming {
    invariant has_grown(items, old items, old next_id, next_id)

    // No item is updated twice, so each row finds its item as it was listed.
    invariant every later in row..places.size {
      if places[later] is some(at) { identical(items[at], (old items)[at]) }
    }

    if places[row] is some(at) {
      items[at] = updated(items[at], entry, edit next_id)
    } else {
      items.push(added(entry, edit next_id))
    }
  }
}

// Whether each earlier item, at any level, is either as it was or as a row with its name leaves it.
pub spec fn follows_sheet(items: [Item], earlier: [Item], incoming: [Entry]) -> Bool {
  items.size >= earlier.size and every at, listed in earlier {
    items[at] == listed or any entry in incoming { follows_row(items[at], listed, entry) }
  }
}

// What a row leaves blank is as it was listed, and the rest is as the row says.
spec fn follows_row(item: Item, listed: Item, entry: Entry) -> Bool {
  item.id() == listed.id()
    and item.name() == listed.name()
    and listed.name().trim() == entry.name().trim()
    and match (item, listed, entry) {
      (:part(now), :part(was), :part(row)) => (now.mass, now.maturity, now.at)
          == (row.mass, row.maturity, row.at)
        and (if row.number is some(number) {
          now.number.trim() == number.trim()
        } else {
          now.number == was.number
        })
        and now.quantity == (row.quantity else was.quantity)
        and now.own_allowance == was.own_allowance
        and now.swings == (row.swings else was.swings)
        and now.is_mirrored == (row.is_mirrored else was.is_mirrored)
      (:assembly(now), :assembly(was), :assembly(row)) => now.reading
          == (if row.reading is none { was.reading } else { row.reading })
        and now.is_mirrored == (row.is_mirrored else was.is_mirrored)
        and follows_sheet(now.items, was.items, row.entries)
      else => false
    }
}

// Whether every earlier item is still there, and the new ones have the ids in `from..to`, one each.
pub spec fn has_grown(items: [Item], earlier: [Item], from: Id, to: Id) -> Bool {
  from <= to and every id: Id {
    times_in(items, id) == times_in(earlier, id) + Int(from <= id < to)
      and times_as(items, id, false) >= times_as(earlier, id, false)
      and times_as(items, id, true) >= times_as(earlier, id, true)
  }
}

// The position of the item that each row updates, or none for a new one.
fn items_to_update(incoming: [Entry], items: [Item]) -> List<Int?> fails Refusal {
  claim if succeeds { are_namesakes(result, incoming, items) }

  sent = positions(incoming.size).group_by(row => label_of_row(incoming[row]))
  listed = positions(items.size).group_by(at => label_of(items[at]))
  var holders: List<Int?> = items.map(_ => none)
  for label, rows in sent {
    invariant are_held_by_namesakes(holders, incoming, items)

    places = listed.get(label) else continue
    likenesses = rows.map(row => places.map(at => likeness(incoming[row], items[at])))
    found = namesakes.tell_apart(likenesses, places.size) else fail Refusal.ambiguous(label.name)
    for turn, holder in found {
      if holder is some(own) { holders[places[turn]] = rows[own] }
    }
  }

  List.filled_by(incoming.size, row => holders.find(row))
}

// A row is only given the place of an item with its name and kind, and no two get the same place.
spec fn are_namesakes(places: [Int?], incoming: [Entry], items: [Item]) -> Bool {
  places.size == incoming.size and every row, place in places {
    if place is some(at) {
      0 <= at < items.size
        and label_of(items[at]) == label_of_row(incoming[row])
        and every earlier in 0..row { places[earlier] != at }
    }
  }
}

spec fn are_held_by_namesakes(holders: [Int?], incoming: [Entry], items: [Item]) -> Bool {
  holders.size == items.size and every at, holder in holders {
    if holder is some(row) {
      0 <= row < incoming.size and label_of(items[at]) == label_of_row(incoming[row])
    }
  }
}

// What namesakes share.
data Label { name: Text, is_assembly: Bool }

fn label_of(item: Item) -> Label {
  Label { name: intake.key(item.name()), is_assembly: item.is_assembly() }
}

fn label_of_row(entry: Entry) -> Label {
  Label { name: intake.key(entry.name()), is_assembly: entry is :assembly(_) }
}

fn likeness(entry: Entry, item: Item) -> Likeness {
  if agrees(entry, item) { return :same }
  (:part(row), :part(part)) = (entry, item) else return :name
  if row.number is some(number) and intake.is_alike(number, part.number) { :number } else { :name }
}

// Whether a row would leave an item as it is. An assembly needs a row for each of its items, in
// their order.
fn agrees(entry: Entry, item: Item) -> Bool {
  match (entry, item) {
    // Each row meets every namesake, so the mass goes first to spare building most of the parts.
    (:part(row), :part(part)) => row.mass == part.mass and row.over(part, intake) == part
    (:assembly(row), :assembly(assembly)) => not row.is_half_a_reading(assembly.reading)
      and row.over(assembly, intake) == Assembly { ..assembly, items: [] }
      and row.entries.size == assembly.items.size
      and positions(row.entries.size).all(at => agrees(row.entries[at], assembly.items[at]))
    else => false
  }
}

fn added(entry: Entry, edit next_id: Id) -> Item fails Refusal {
  claim if succeeds { has_grown([result], [], old next_id, next_id) }

  id = next_id
  next_id += 1
  match entry {
    :part(row) => :part(row.as_new(id))
    :assembly(row) => {
      row.check_reading(none)
      var assembly = row.as_new(id)
      merge(edit assembly.items, row.entries, edit next_id)
      :assembly(assembly)
    }
  }
}

fn updated(listed: Item, entry: Entry, edit next_id: Id) -> Item fails Refusal {
  claim if succeeds {
    result.id() == listed.id() and result.is_assembly() == listed.is_assembly()
  }

  claim if succeeds and listed.name().trim() == entry.name().trim() {
    follows_row(result, listed, entry)
  }

  claim if succeeds {
    if result is :assembly(assembly) {
      has_grown(assembly.items, listed.contents(), old next_id, next_id)
    } else {
      next_id == old next_id
    }
  }

  match (listed, entry) {
    (:part(part), :part(row)) => :part(row.over(part, intake))
    (:assembly(assembly), :assembly(row)) => {
      row.check_reading(assembly.reading)
      var items = copy assembly.items
      merge(edit items, row.entries, edit next_id)
      :assembly(Assembly { ..row.over(assembly, intake), items })
    }
    else => panic("a row is only matched to an item of its kind")
  }
}
