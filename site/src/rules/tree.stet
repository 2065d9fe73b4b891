// Finds, adds and removes items in the tree of assemblies.
import ./parts { Assembly, Id, Item, Part }

part proofs/tree

// Where an item is. `within` has the assemblies around it, from the outermost in, and `is_paired`
// says that it or one of those is mirrored.
pub data Spot { name: Text, is_assembly: Bool, within: List<Id>, is_paired: Bool }

pub fn Spot.parent(self) -> Id? { @within.last() }

// An item as the claims see it. `is_paired` says that it or an assembly around it is mirrored.
pub data Place { id: Id, is_assembly: Bool, is_paired: Bool }

pub spec fn places_in(items: [Item], is_in_mirror: Bool) -> [Place] {
  items.flat_map(item => places_of(item, is_in_mirror))
}

pub spec fn places_of(item: Item, is_in_mirror: Bool) -> [Place] {
  is_paired = is_in_mirror or item.is_mirrored()
  match item {
    :part(part) => [Place { id: part.id, is_assembly: false, is_paired }]
    :assembly(assembly) => [Place { id: assembly.id, is_assembly: true, is_paired }]
      + assembly.items.flat_map(inner => places_of(inner, is_paired))
  }
}

// How many of these items, and of all that's inside them, have this id.
pub spec fn times_in(items: [Item], id: Id) -> Int {
  times_as(items, id, false) + times_as(items, id, true)
}

// The same, for just the assemblies or just the parts.
pub spec fn times_as(items: [Item], id: Id, is_assembly: Bool) -> Int {
  claim result >= 0

  items.sum(item => times_of(item, id, is_assembly))
}

pub spec fn times_of(item: Item, id: Id, is_assembly: Bool) -> Int {
  claim result >= 0

  match item {
    :part(part) => Int(part.id == id and not is_assembly)
    :assembly(assembly) => Int(assembly.id == id and is_assembly)
      + assembly.items.sum(inner => times_of(inner, id, is_assembly))
  }
}

// Whether `more` has the parts and assemblies that `fewer` has, and those of `extra` as well.
pub spec fn differ_by(more: [Item], fewer: [Item], extra: [Item]) -> Bool {
  every id: Id {
    times_as(more, id, false) == times_as(fewer, id, false) + times_as(extra, id, false)
      and times_as(more, id, true) == times_as(fewer, id, true) + times_as(extra, id, true)
  }
}

// How many parts are just like this one, and directly in the assembly `parent`. The items are
// directly in `top`.
pub spec fn times_at(items: [Item], top: Id?, part: Part, parent: Id?) -> Int {
  items.sum(item => times_within(item, top, part, parent))
}

pub spec fn times_within(item: Item, top: Id?, part: Part, parent: Id?) -> Int {
  match item {
    :part(own) => Int(own == part and top == parent)
    :assembly(assembly) =>
      assembly.items.sum(inner => times_within(inner, assembly.id, part, parent))
  }
}

// Whether the part with this id, if there is one, has the same values and assembly in both lists.
pub spec fn leaves_part(later: [Item], earlier: [Item], id: Id) -> Bool {
  every part: Part {
    every top: Id? {
      every parent: Id? {
        part.id != id or times_at(later, top, part, parent) == times_at(earlier, top, part, parent)
      }
    }
  }
}

// Every item that has this id, at any level.
pub spec fn all_named(items: [Item], id: Id) -> [Item] {
  items.flat_map(item => named_within(item, id))
}

pub spec fn named_within(item: Item, id: Id) -> [Item] {
  own: [Item] = if item.id() == id { [item] } else { [] }
  match item {
    :part(_) => own
    :assembly(assembly) => own + assembly.items.flat_map(inner => named_within(inner, id))
  }
}

pub spec fn has_distinct_ids(items: [Item]) -> Bool {
  every id: Id { times_in(items, id) <= 1 }
}

// Whether the spots are those of these places, and of no others.
pub spec fn are_spots_of(spots: Map<Id, Spot>, places: [Place]) -> Bool {
  (every place in places {
    spots.has(place.id) and place_at(place.id, spots[place.id]) == place
  }) and every id, spot in spots { places.has(place_at(id, spot)) }
}

pub spec fn place_at(id: Id, spot: Spot) -> Place {
  Place { id, is_assembly: spot.is_assembly, is_paired: spot.is_paired }
}

// Whether going into each of these assemblies in turn leads to the item.
pub spec fn leads_to(id: Id, around: [Id], items: [Item]) -> Bool {
  decreases around.size

  outermost = around.first() else return any item in items { item.id() == id }
  any item in items {
    item is :assembly(assembly)
      and assembly.id == outermost
      and leads_to(id, around[1..], assembly.items)
  }
}

// Returns every item's spot, in the order of the list.
pub fn spots(items: [Item]) -> Map<Id, Spot> {
  claim if has_distinct_ids(items) { are_spots_of(result, places_in(items, false)) }
  claim every id, spot in result { leads_to(id, spot.within, items) }

  prove if has_distinct_ids(items) {
    every one in places_in(items, false) {
      every other in places_in(items, false) { one.id != other.id or one == other }
    }
  } by {
    prove every one in places_in(items, false) {
      places_in(items, false).count(place => place.id == one.id) <= 1
    } by {
      places_are_counted(items, false, one.id)
    }
  }

  var found = Map<Id, Spot>()
  add_spots(edit found, items, [], is_in_mirror: false)
  found
}

fn add_spots(edit found: Map<Id, Spot>, items: [Item], within: [Id], is_in_mirror: Bool = false) {
  claim has_gained(found, old found, places_in(items, is_in_mirror))
  claim are_reached(found, old found, within, items)

  for at, item in items {
    invariant has_gained(found, old found, places_in(items[..at], is_in_mirror))
    invariant are_reached(found, old found, within, items)

    is_mirrored = is_in_mirror or item.is_mirrored()
    found[item.id()] = Spot {
      name: item.name(),
      is_assembly: item.is_assembly(),
      within: copy within,
      is_paired: is_mirrored,
    }

    if item is :assembly(assembly) {
      inside = within + [assembly.id]
      add_spots(edit found, assembly.items, inside, is_in_mirror: is_mirrored)
    }
  }
}

spec fn has_gained(found: Map<Id, Spot>, before: Map<Id, Spot>, places: [Place]) -> Bool {
  (every place in places { found.has(place.id) })
    and (every id, _ in before { found.has(id) })
    and every id, spot in found { before.get(id) == spot or places.has(place_at(id, spot)) }
}

spec fn are_reached(
  found: Map<Id, Spot>,
  before: Map<Id, Spot>,
  within: [Id],
  items: [Item],
) -> Bool {
  every id, spot in found {
    before.get(id) == spot
      or (spot.within.size >= within.size
        and spot.within[..within.size] == within
        and leads_to(id, spot.within[within.size..], items))
  }
}

// Whether what's put in this assembly is mirrored with it.
pub fn is_paired(spots: Map<Id, Spot>, assembly: Id?) -> Bool {
  assembly is some(id) and spots.get(id)?.is_paired == true
}

// The assemblies around whatever is put in this one, from the outermost in.
pub fn around(spots: Map<Id, Spot>, assembly: Id?) -> List<Id> {
  id = assembly else return []
  (spots.get(id)?.within else []) + [id]
}

// An item's name after those of the assemblies around it, as in "Leg › Axle › Nut".
pub fn path(spots: Map<Id, Spot>, id: Id) -> Text {
  around(spots, id).filter_map(step => spots.get(step)?.name).join(" › ")
}

// The ids of these items, and of all that's inside them.
pub fn ids(items: [Item]) -> List<Id> {
  claim every id: Id { result.count_of(id) == times_in(items, id) }

  var found = List<Id>()
  for at, item in items {
    invariant every id: Id { found.count_of(id) == times_in(items[..at], id) }

    found.push(item.id())
    if item is :assembly(assembly) { found.append(ids(assembly.items)) }
  }

  found
}

pub fn find(items: [Item], id: Id) -> Item? {
  claim if result is some(found) { found.id() == id and all_named(items, id).has(found) }
  claim (result is none) == (times_in(items, id) == 0)

  for at, item in items {
    invariant times_in(items[..at], id) == 0

    if item.id() == id { return item }
    if item is :assembly(assembly) and find(assembly.items, id) is some(found) { return found }
  }

  none
}

pub fn find_assembly(items: [Item], id: Id) -> Assembly? {
  some(:assembly(assembly)) = find(items, id) else return none
  assembly
}

pub fn take_out(edit items: List<Item>, id: Id) -> Item? {
  claim (result is none) == (times_in(old items, id) == 0)
  claim if result is some(found) {
    found.id() == id
      and all_named(old items, id).has(found)
      and differ_by(old items, items, [found])
  } else {
    identical(items, old items)
  }

  claim if result is some(:part(_)) {
    every other: Id { other == id or leaves_part(items, old items, other) }
  }

  if items.find_where(item => item.id() == id) is some(at) { return items.remove(at) }
  for at, edit item in items {
    invariant identical(items, old items) and times_in(items[..at], id) == 0

    :assembly(assembly) = edit item else continue
    if take_out(edit assembly.items, id) is some(found) { return found }
  }

  none
}

// Returns false if there's no such assembly.
pub fn change_assembly(
  edit items: List<Item>,
  id: Id,
  change: fn(edit Assembly),
) -> ignorable Bool {
  for edit item in items {
    :assembly(assembly) = edit item else continue
    if assembly.id == id {
      change(edit assembly)
      return true
    }

    if change_assembly(edit assembly.items, id, change) { return true }
  }

  false
}

// Puts an item into an assembly, or at the top for none. It goes in front of the item `before`, or
// else last. Returns false if there's no such assembly.
pub fn insert(edit items: List<Item>, item: Item, parent: Id?, before: Id? = none) -> Bool {
  claim if result { differ_by(items, old items, [item]) } else { identical(items, old items) }
  claim result == (parent is none or parent is some(id) and times_as(old items, id, true) > 0)
  claim if item.contents().is_empty() {
    every other: Id { other == item.id() or leaves_part(items, old items, other) }
  }

  id = parent else {
    insert_among(edit items, item, before)
    return true
  }

  for at, edit other in items {
    invariant identical(items, old items) and times_as(items[..at], id, true) == 0

    :assembly(assembly) = edit other else continue
    if insert(
      edit assembly.items,
      item,
      if assembly.id == id { none } else { parent },
      before: before,
    ) {
      return true
    }
  }

  false
}

fn insert_among(edit siblings: List<Item>, item: Item, before: Id?) {
  siblings.insert(siblings.find_where(sibling => sibling.id() == before) else siblings.size, item)
}

// Returns the id of the item that comes after this one in the same assembly.
pub fn next_sibling(items: [Item], id: Id) -> Id? {
  for at, item in items {
    if item.id() == id { return items.get(at + 1)?.id() }
    if item is :assembly(assembly) and next_sibling(assembly.items, id) is some(next) {
      return next
    }
  }

  none
}
