// Brings a spreadsheet's items into the parts list.
import ./parts { Assembly, Id, Item, Part }
import ./tree { times_as, times_in }

// An item with the name of one in the same assembly updates that one, which keeps its id. The rest
// are added, and nothing is deleted.
pub fn merge(edit items: List<Item>, incoming: [Item], edit next_id: Id) {
  claim has_grown(items, old items, old next_id, next_id)

  // Two rows may have the same name, and then they update two items.
  var done = Set<Id>()
  for item in incoming {
    invariant has_grown(items, old items, old next_id, next_id)

    if items.find_where(other => is_namesake(other, item) and not done.has(other.id()))
        is some(at) {
      done.add(items[at].id())
      items[at] = rebuilt(item, items[at].id(), items[at].contents(), edit next_id)
    } else {
      id = next_id
      next_id += 1
      done.add(id)
      items.push(rebuilt(item, id, [], edit next_id))
    }
  }
}

// Whether every earlier item is still there, and the new ones have the ids in `from..to`, one each.
pub spec fn has_grown(items: [Item], earlier: [Item], from: Id, to: Id) -> Bool {
  from <= to and every id: Id {
    times_in(items, id) == times_in(earlier, id) + Int(from <= id < to)
      and times_as(items, id, false) >= times_as(earlier, id, false)
      and times_as(items, id, true) >= times_as(earlier, id, true)
  }
}

fn is_namesake(one: Item, other: Item) -> Bool {
  one.name() == other.name() and one.is_assembly() == other.is_assembly()
}

// Returns the item under this id. An assembly's items are merged into `contents`.
fn rebuilt(item: Item, id: Id, take contents: List<Item>, edit next_id: Id) -> Item {
  claim result.id() == id and result.is_assembly() == item.is_assembly()
  claim if result is :assembly(assembly) {
    has_grown(assembly.items, old contents, old next_id, next_id)
  } else {
    next_id == old next_id
  }

  match item {
    :part(part) => :part(Part { ..part, id })
    :assembly(assembly) => {
      merge(edit contents, assembly.items, edit next_id)
      :assembly(Assembly { ..assembly, id, items: contents })
    }
  }
}
