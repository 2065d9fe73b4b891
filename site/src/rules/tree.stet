// Finds, adds and removes items in the tree of assemblies.
import ./parts { Assembly, Id, Item }

// Where an item is. `within` has the assemblies around it, from the outermost in, and `is_paired`
// says that it or one of those is mirrored.
pub data Spot { name: Text, is_assembly: Bool, within: List<Id>, is_paired: Bool }

pub fn Spot.parent(self) -> Id? { @within.last() }

// Returns every item's spot, in the order of the list.
pub fn spots(items: [Item]) -> Map<Id, Spot> {
  var found = Map<Id, Spot>()
  add_spots(edit found, items, [], is_in_mirror: false)
  found
}

fn add_spots(edit found: Map<Id, Spot>, items: [Item], within: [Id], is_in_mirror: Bool = false) {
  for item in items {
    is_mirrored = is_in_mirror or item.is_mirrored()
    found[item.id()] = Spot {
      name: item.name(),
      is_assembly: item.is_assembly(),
      within: copy within,
      is_paired: is_mirrored,
    }

    if item is :assembly(assembly) {
      inside = within + [assembly.id]
      add_spots(edit found, assembly.items, inside, is_in_mirror: is_mirrored)
    }
  }
}

// Whether what's put in this assembly is mirrored with it.
pub fn is_paired(spots: Map<Id, Spot>, assembly: Id?) -> Bool {
  assembly is some(id) and spots.get(id)?.is_paired == true
}

// The assemblies around whatever is put in this one, from the outermost in.
pub fn around(spots: Map<Id, Spot>, assembly: Id?) -> List<Id> {
  id = assembly else return []
  (spots.get(id)?.within else []) + [id]
}

// An item's name after those of the assemblies around it, as in "Leg › Axle › Nut".
pub fn path(spots: Map<Id, Spot>, id: Id) -> Text {
  around(spots, id).filter_map(step => spots.get(step)?.name).join(" › ")
}

// The ids of these items, and of all that's inside them.
pub fn ids(items: [Item]) -> List<Id> {
  var found = List<Id>()
  for item in items {
    found.push(item.id())
    if item is :assembly(assembly) { found.append(ids(assembly.items)) }
  }

  found
}

pub fn find(items: [Item], id: Id) -> Item? {
  for item in items {
    if item.id() == id { return item }
    if item is :assembly(assembly) and find(assembly.items, id) is some(found) { return found }
  }

  none
}

pub fn take_out(edit items: List<Item>, id: Id) -> Item? {
  if items.find_where(item => item.id() == id) is some(at) { return items.remove(at) }
  for edit item in items {
    :assembly(assembly) = edit item else continue
    if take_out(edit assembly.items, id) is some(found) { return found }
  }

  none
}

// Returns false if there's no such assembly.
pub fn change_assembly(
  edit items: List<Item>,
  id: Id,
  change: fn(edit Assembly),
) -> ignorable Bool {
  for edit item in items {
    :assembly(assembly) = edit item else continue
    if assembly.id == id {
      change(edit assembly)
      return true
    }

    if change_assembly(edit assembly.items, id, change) { return true }
  }

  false
}

// Puts an item into an assembly, or at the top for none. It goes in front of the item `before`, or
// else last. Returns false if there's no such assembly.
pub fn insert(edit items: List<Item>, item: Item, parent: Id?, before: Id? = none) -> Bool {
  if parent is some(id) {
    return change_assembly(
      edit items,
      id,
      assembly => insert_among(edit assembly.items, item, before),
    )
  }

  insert_among(edit items, item, before)
  true
}

fn insert_among(edit siblings: List<Item>, item: Item, before: Id?) {
  siblings.insert(siblings.find_where(sibling => sibling.id() == before) else siblings.size, item)
}

// Returns the id of the item that comes after this one in the same assembly.
pub fn next_sibling(items: [Item], id: Id) -> Id? {
  for at, item in items {
    if item.id() == id { return items.get(at + 1)?.id() }
    if item is :assembly(assembly) and next_sibling(assembly.items, id) is some(next) {
      return next
    }
  }

  none
}
