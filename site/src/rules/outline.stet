// Lays a sheet over the parts list, to find which assemblies it matches and which parts it covers.
import ./entries { AssemblyEntry, Entry, PartEntry }
import ./intakes { Intake }
import ./parts { Assembly, Id, Item, Part }
import ./refusals { Refusal }
import ./tree { times_as, times_of }

// An update compares every name and number by this.
pub fn key_of(text: Str) -> Text { Intake.updating.key(text) }

// Where a row puts its part. `within` has the listed assemblies around it, and `new` has the rows
// of any inside those that are yet to be made. Both go from the outermost in.
pub data Home { within: List<Id> = [], new: List<AssemblyEntry> = [] }

pub fn Home.is_at(self, within: [Id]) -> Bool { @new.is_empty() and @within == within }

fn Home.in_listed(self, assembly: Id) -> Home { Home { within: @within + [assembly] } }
fn Home.in_new(self, entry: AssemblyEntry) -> Home { Home { ..self, new: @new + [entry] } }

// A part's row in the sheet.
pub data Sent { entry: PartEntry, home: Home }

// A listed part, with the assemblies around it.
pub data Listed { part: Part, within: List<Id> }

// A listed assembly and the row that matches it, each without what's inside it.
pub data Named { assembly: Assembly, within: List<Id>, entry: AssemblyEntry }

// `rows` and `named` are in the sheet's order, and `covered` is in the list's.
pub data Outline { rows: List<Sent>, named: List<Named>, covered: List<Listed> }

// Whether this part is at the top of the list while the sheet has a part at its top too, or is in a
// top-level assembly that has the name of one of the sheet's, or shares most of its numbers with
// it.
pub spec fn is_covered(part: Id, items: [Item], sheet: [Entry], is_whole: Bool) -> Bool {
  any item in items {
    times_of(item, part, false) > 0 and (is_whole or may_match(item, sheet))
  }
}

spec fn may_match(item: Item, sheet: [Entry]) -> Bool {
  any entry in sheet {
    match (item, entry) {
      (:part(_), :part(_)) => true
      (:assembly(assembly), :assembly(row)) => key_of(assembly.name) == key_of(row.name)
        or share_most(numbers_in(item), numbers_in(entry.as_new()))
      else => false
    }
  }
}

pub fn Outline.new(items: [Item], sheet: [Entry], is_whole: Bool) -> Outline fails Refusal {
  claim if succeeds {
    every listed in result.covered { is_covered(listed.part.id, items, sheet, is_whole) }
  }

  var rows = List<Sent>(), named = List<Named>()
  lay_over(items, sheet, Home {}, edit rows, edit named)
  Outline { rows, named, covered: listed_parts(cover(items, sheet, is_whole), []) }
}

// The covered assemblies that have a part in them, and that the sheet lacks.
pub fn Outline.lacking(self) -> Set<Id> {
  kept = Set.of(@named.map(it => it.assembly.id))
  Set.of(@covered.flat_map(listed => listed.within.filter(id => not kept.has(id))))
}

fn lay_over(
  items: [Item],
  sheet: [Entry],
  home: Home,
  edit rows: List<Sent>,
  edit named: List<Named>,
) fails Refusal {
  for at, place in matching_assemblies(sheet, items) {
    match sheet[at] {
      :part(entry) => rows.push(Sent { entry, home })
      :assembly(whole) => {
        entry = AssemblyEntry { ..whole, entries: [] }
        if place is some(found) and items[found] is :assembly(listed) {
          entry.check_reading(listed.reading)
          named.push(Named {
            assembly: Assembly { ..listed, items: [] },
            within: copy home.within,
            entry,
          })

          lay_over(listed.items, whole.entries, home.in_listed(listed.id), edit rows, edit named)
        } else {
          entry.check_reading(none)
          lay_over([], whole.entries, home.in_new(entry), edit rows, edit named)
        }
      }
    }
  }
}

// For each row, the position of the assembly that it matches. One that no row names has been
// renamed if a row that's left over shares most of its numbers.
fn matching_assemblies(sheet: [Entry], items: [Item]) -> List<Int?> {
  claim may_be_places(result, items, sheet)

  var places = matching_by_name(sheet, items), unnamed = List<(Int, Set<Text>)>()
  for at, item in items {
    if item.is_assembly() and not places.has(at) { unnamed.push((at, numbers_in(item))) }
  }

  for row, entry in sheet {
    invariant may_be_places(places, items, sheet) and are_numbers_of(unnamed, items)

    if entry is :part(_) or places[row] is not none { continue }
    numbers = numbers_in(entry.as_new())
    found = unnamed.find_where(it => share_most(it.1, numbers)) else continue
    places[row] = unnamed.remove(found).0
  }

  places
}

spec fn are_numbers_of(found: [(Int, Set<Text>)], items: [Item]) -> Bool {
  every it in found {
    0 <= it.0 < items.size
      and items[it.0].is_assembly()
      and identical(it.1, numbers_in(items[it.0]))
  }
}

// The part numbers at any depth in an assembly.
fn numbers_in(assembly: Item) -> Set<Text> {
  numbers = listed_parts([assembly], []).map(listed => key_of(listed.part.number))
  Set.of(numbers.filter(number => not number.is_empty()))
}

fn share_most(one: Set<Text>, other: Set<Text>) -> Bool {
  2 * one.count(number => other.has(number)) > max(one.size, other.size)
}

// Namesakes go in their order.
fn matching_by_name(sheet: [Entry], items: [Item]) -> List<Int?> {
  claim may_be_places(result, items, sheet)

  var free: List<Text?> =
    items.map(item => if item.is_assembly() { key_of(item.name()) } else { none })
  var places = List<Int?>()
  for entry in sheet {
    invariant every at, name in free {
      name is none or (items[at].is_assembly() and name == key_of(items[at].name()))
    }

    place = if entry is :assembly(row) { free.find(key_of(row.name)) } else { none }
    if place is some(at) { free[at] = none }
    places.push(place)
  }

  places
}

spec fn may_be_places(places: [Int?], items: [Item], sheet: [Entry]) -> Bool {
  every place in places {
    if place is some(at) { 0 <= at < items.size and may_match(items[at], sheet) }
  }
}

// The top-level items that the sheet covers.
fn cover(items: [Item], sheet: [Entry], is_whole: Bool) -> List<Item> {
  claim every item in result { items.has(item) and (is_whole or may_match(item, sheet)) }

  places = matching_assemblies(sheet, items)
  has_parts = sheet.any(entry => entry is :part(_))
  var covered = List<Item>()
  for at, item in items {
    if is_whole or places.has(at) or (has_parts and not item.is_assembly()) { covered.push(item) }
  }

  covered
}

fn listed_parts(items: [Item], within: [Id]) -> List<Listed> {
  claim every listed in result { times_as(items, listed.part.id, false) > 0 }

  var found = List<Listed>()
  for item in items {
    match item {
      :part(part) => found.push(Listed { part, within: copy within })
      :assembly(assembly) => found.append(listed_parts(assembly.items, within + [assembly.id]))
    }
  }

  found
}
