// Makes the differences that were ticked in the review of a sheet.
import ./design { Design }
import ./merging { has_grown }
import ./outline { Home }
import ./parts { Assembly, Id, Item, Mass, Maturity, Part }
import ./project { Project, is_in_order }
import ./refusals { Refusal }
import ./tree { leaves_part, times_as, times_in, times_of }

// A revised part has `moves_to` if it changes assembly. Its mass and basis can be taken apart from
// the rest, by `set_mass`, which then has to come after.
pub type Update =
  | add(part: Part, home: Home)
  | revise(part: Part, moves_to: Home?)
  | set_mass(part: Id, mass: Mass, maturity: Maturity)
  | drop(part: Id)
  | revise_assembly(assembly: Id, name: Text, reading: Mass?, is_mirrored: Bool)

// The listed item that it changes.
pub fn Update.subject(self) -> Id? {
  match self {
    :add(_, _) => none
    :revise(part, _) => part.id
    :set_mass(id, _, _) | :drop(id) | :revise_assembly(id, _, _, _) => id
  }
}

spec fn Update.is_for_assembly(self) -> Bool { self is :revise_assembly(_, _, _, _) }

pub spec fn is_about_part(update: Update, id: Id) -> Bool {
  update.subject() == id and not update.is_for_assembly()
}

// Whether each part that's older than `first_new` is as it was, unless an update is about it.
pub spec fn leaves_the_rest(
  later: [Item],
  earlier: [Item],
  updates: [Update],
  first_new: Id,
) -> Bool {
  every id: Id {
    id >= first_new
      or (any update in updates { is_about_part(update, id) })
      or leaves_part(later, earlier, id)
  }
}

// An assembly in `lacking` goes too if it's left with no part, unless a change needs it.
pub fn apply(edit current: Project, updates: [Update], lacking: Set<Id>) fails Refusal {
  claim if is_in_order(old current) { is_in_order(current) }
  claim if fails { identical(current, old current) }
  claim leaves_the_rest(
    current.design.items,
    old current.design.items,
    updates,
    old current.next_id,
  )
  claim identical(current, Project {
    ..old current,
    design: Design { ..old current.design, items: current.design.items },
    next_id: current.next_id,
  })

  proposals = current.design.changes.all
  for change in proposals {
    if change.refers_to().any(id => updates.has(:drop(id))) { fail Refusal.needed_by(change.title) }
  }

  var next_id = current.next_id
  changed = updated(current.design.items, updates, edit next_id)
  items = without_emptied(changed, lacking, proposals.flat_map(change => change.refers_to()))
  project.check_readings(current.design.items, items)

  // What a change refers to is neither dropped nor deleted with its last part.
  prove if is_in_order(old current) {
    every change in proposals { design.refers_to_listed(change, items) }
  }

  (current.design.items, current.next_id) = (items, next_id)
}

// Added and moved parts go last in their assemblies, in the order of their updates.
pub fn updated(items: [Item], updates: [Update], edit next_id: Id) -> List<Item> fails Refusal {
  claim if succeeds {
    has_grown_but_for(result, items, updates, old next_id, next_id)
  }

  claim if succeeds { leaves_the_rest(result, items, updates, old next_id) }

  var later = revised(items, by_subject(updates)), made = Map<Int, Id>()
  for update in updates {
    invariant has_grown_but_for(later, items, updates, old next_id, next_id)
    invariant leaves_the_rest(later, items, updates, old next_id)

    match update {
      :add(part, home) => {
        parent = make_home(edit later, home, edit made, edit next_id)
        put_last(edit later, :part(Part { ..part, id: next_id }), parent)
        next_id += 1
      }
      :revise(part, some(home)) => {
        parent = make_home(edit later, home, edit made, edit next_id)
        some(:part(moved)) = tree.take_out(edit later, part.id) else fail Refusal.gone
        put_last(edit later, :part(moved), parent)
      }
      else => {}
    }
  }

  later
}

// Whether every earlier item is still there unless it's dropped, and each new one has its own id in
// `from..to`.
spec fn has_grown_but_for(
  items: [Item],
  earlier: [Item],
  updates: [Update],
  from: Id,
  to: Id,
) -> Bool {
  from <= to and every id: Id {
    times_in(items, id) <= times_in(earlier, id) + Int(from <= id < to)
      and times_as(items, id, true) >= times_as(earlier, id, true)
      and (updates.has(:drop(id)) or times_as(items, id, false) >= times_as(earlier, id, false))
  }
}

fn by_subject(updates: [Update]) -> Map<Id, List<Update>> {
  claim every id, own in result {
    every update in own { updates.has(update) and update.subject() == id }
  }

  var found = Map<Id, List<Update>>()
  for update in updates {
    if update.subject() is some(id) { found.get_or_insert(id, []).push(update) }
  }

  found
}

// Revises and drops items where they are.
fn revised(items: [Item], updates: Map<Id, List<Update>>) -> List<Item> {
  claim has_kept(result, items, updates) and leaves_the_unnamed(result, items, updates)

  var kept = List<Item>()
  for at, item in items {
    invariant has_kept(kept, items[..at], updates)
    invariant leaves_the_unnamed(kept, items[..at], updates)

    own = updates.get(item.id()) else []
    match item {
      :part(part) => if not own.has(:drop(part.id)) { kept.push(:part(revised_part(part, own))) }
      :assembly(assembly) => {
        var now = Assembly { ..assembly, items: revised(assembly.items, updates) }
        if own.last() is some(:revise_assembly(_, name, reading, is_mirrored)) {
          (now.name, now.reading, now.is_mirrored) = (name, reading, is_mirrored)
        }

        kept.push(:assembly(now))
      }
    }
  }

  kept
}

spec fn has_kept(items: [Item], earlier: [Item], updates: Map<Id, List<Update>>) -> Bool {
  every id: Id {
    is_dropped = updates.get(id) is some(own) and own.has(:drop(id))
    times_as(items, id, true) == times_as(earlier, id, true)
      and times_as(items, id, false) == if is_dropped { 0 } else { times_as(earlier, id, false) }
  }
}

spec fn leaves_the_unnamed(items: [Item], earlier: [Item], updates: Map<Id, List<Update>>) -> Bool {
  every id: Id {
    (updates.get(id) is some(own) and any update in own { not update.is_for_assembly() })
      or leaves_part(items, earlier, id)
  }
}

fn revised_part(listed: Part, updates: [Update]) -> Part {
  claim result.id == listed.id
  claim result == listed or any update in updates { not update.is_for_assembly() }

  var now = listed
  for update in updates {
    match update {
      :revise(part, _) => now = Part { ..part, id: listed.id }
      :set_mass(_, mass, maturity) => (now.mass, now.maturity) = (mass, maturity)
      else => {}
    }
  }

  now
}

// Returns the assembly that a row's part goes in. `made` has the new ones by their rows' lines.
fn make_home(edit items: List<Item>, home: Home, edit made: Map<Int, Id>, edit next_id: Id) -> Id?
    fails Refusal {
  claim if succeeds { has_grown(items, old items, old next_id, next_id) }
  claim if succeeds { leaves_the_rest(items, old items, [], old next_id) }

  var parent = home.within.last()
  for entry in home.new {
    invariant leaves_the_rest(items, old items, [], old next_id)

    if not made.has(entry.line) {
      put_last(edit items, :assembly(entry.as_new(next_id)), parent)
      made[entry.line] = next_id
      next_id += 1
    }

    parent = made[entry.line]
  }

  parent
}

fn put_last(edit items: List<Item>, item: Item, parent: Id?) fails Refusal {
  if not tree.insert(edit items, item, parent) { fail Refusal.gone }
}

fn without_emptied(items: [Item], lacking: Set<Id>, needed: [Id]) -> List<Item> {
  claim lacks_only_spares(result, items, needed)
  claim every id: Id { leaves_part(result, items, id) }

  var kept = List<Item>()
  for at, item in items {
    invariant lacks_only_spares(kept, items[..at], needed)
    invariant every id: Id { leaves_part(kept, items[..at], id) }

    match item {
      :part(_) => kept.push(item)
      :assembly(assembly) => if not (lacking.has(assembly.id) and is_spare(item, needed)) {
        inside = without_emptied(assembly.items, lacking, needed)
        kept.push(:assembly(Assembly { ..assembly, items: inside }))
      }
    }
  }

  kept
}

spec fn lacks_only_spares(items: [Item], earlier: [Item], needed: [Id]) -> Bool {
  every id: Id {
    times_as(items, id, false) == times_as(earlier, id, false)
      and times_as(items, id, true) <= times_as(earlier, id, true)
      and if needed.has(id) { times_as(items, id, true) == times_as(earlier, id, true) }
  }
}

// Whether it's an assembly that holds no part, and that neither is nor holds a needed assembly.
fn is_spare(item: Item, needed: [Id]) -> Bool {
  claim if result {
    every id: Id {
      times_of(item, id, false) == 0 and if needed.has(id) { times_of(item, id, true) == 0 }
    }
  }

  claim if result {
    every id: Id { leaves_part([], [item], id) }
  }

  :assembly(assembly) = item else return false
  not needed.has(assembly.id) and assembly.items.all(inner => is_spare(inner, needed))
}
