// Lays a sheet over the parts list, to find which assemblies it names and which parts it covers.
import unicode
import ./entries { AssemblyEntry, Entry, PartEntry }
import ./parts { Assembly, Id, Item, Part }
import ./project { Refusal }
import ./tree { times_as, times_of }

// Names and numbers are compared by this, so case and outer spaces aren't differences.
pub fn key_of(text: Str) -> Text { unicode.name_key(text) }

// Where a row puts its part. `within` has the listed assemblies around it, and `new` has the rows
// of any inside those that are yet to be made. Both go from the outermost in.
pub data Home { within: List<Id> = [], new: List<AssemblyEntry> = [] }

pub fn Home.is_at(self, within: [Id]) -> Bool { @new.is_empty() and @within == within }

fn Home.in_listed(self, assembly: Id) -> Home { Home { within: @within + [assembly] } }
fn Home.in_new(self, entry: AssemblyEntry) -> Home { Home { ..self, new: @new + [entry] } }

pub data Row { entry: PartEntry, home: Home }

// A listed part, with the assemblies around it.
pub data Listed { part: Part, within: List<Id> }

// A listed assembly and the row that matches it, each without what's inside it.
pub data Named { assembly: Assembly, within: List<Id>, entry: AssemblyEntry }

// `rows` and `named` are in the sheet's order, and `covered` is in the list's.
pub data Outline { rows: List<Row>, named: List<Named>, covered: List<Listed> }

// Whether this part is at the top of the list while the sheet has a part at its top too, or is in a
// top-level assembly with the name of one of the sheet's.
pub spec fn is_covered(part: Id, items: [Item], sheet: [Entry], is_whole: Bool) -> Bool {
  any item in items {
    times_of(item, part, false) > 0 and (is_whole or is_named(item, sheet))
  }
}

spec fn is_named(item: Item, sheet: [Entry]) -> Bool {
  any entry in sheet {
    match (item, entry) {
      (:part(_), :part(_)) => true
      (:assembly(assembly), :assembly(row)) => key_of(assembly.name) == key_of(row.name)
      else => false
    }
  }
}

pub fn Outline.new(items: [Item], sheet: [Entry], is_whole: Bool) -> Outline fails Refusal {
  claim if succeeds {
    every listed in result.covered { is_covered(listed.part.id, items, sheet, is_whole) }
  }

  var rows = List<Row>(), named = List<Named>()
  lay_over(items, sheet, Home {}, edit rows, edit named)
  Outline { rows, named, covered: parts_in(cover(items, sheet, is_whole), []) }
}

// The covered assemblies that have a part in them, and that the sheet lacks.
pub fn Outline.lacking(self) -> Set<Id> {
  kept = Set.of(@named.map(it => it.assembly.id))
  Set.of(@covered.flat_map(listed => listed.within.filter(id => not kept.has(id))))
}

fn lay_over(
  items: [Item],
  sheet: [Entry],
  home: Home,
  edit rows: List<Row>,
  edit named: List<Named>,
) fails Refusal {
  for at, place in places_for(sheet, items) {
    match sheet[at] {
      :part(entry) => rows.push(Row { entry, home })
      :assembly(whole) => {
        entry = AssemblyEntry { ..whole, entries: [] }
        if place is some(found) and items[found] is :assembly(listed) {
          if listed.reading is none { check_first_reading(entry) }
          named.push(Named {
            assembly: Assembly { ..listed, items: [] },
            within: copy home.within,
            entry,
          })

          lay_over(listed.items, whole.entries, home.in_listed(listed.id), edit rows, edit named)
        } else {
          check_first_reading(entry)
          lay_over([], whole.entries, home.in_new(entry), edit rows, edit named)
        }
      }
    }
  }
}

fn check_first_reading(entry: AssemblyEntry) fails Refusal {
  if entry.says_weighed and entry.reading is none { fail Refusal.half_a_reading(entry.line) }
}

// For each row, the position of the assembly that it matches. Namesakes go in their order.
fn places_for(sheet: [Entry], items: [Item]) -> List<Int?> {
  claim are_named(result, items, sheet)

  var free: List<Text?> =
    items.map(item => if item.is_assembly() { key_of(item.name()) } else { none })
  var places = List<Int?>()
  for entry in sheet {
    invariant every at, name in free {
      name is none or (items[at].is_assembly() and name == key_of(items[at].name()))
    }

    place = if entry is :assembly(row) { free.find(key_of(row.name)) } else { none }
    if place is some(at) { free[at] = none }
    places.push(place)
  }

  places
}

spec fn are_named(places: [Int?], items: [Item], sheet: [Entry]) -> Bool {
  every place in places {
    if place is some(at) { 0 <= at < items.size and is_named(items[at], sheet) }
  }
}

// The top-level items that the sheet covers.
fn cover(items: [Item], sheet: [Entry], is_whole: Bool) -> List<Item> {
  claim every item in result { items.has(item) and (is_whole or is_named(item, sheet)) }

  places = places_for(sheet, items)
  has_parts = sheet.any(entry => entry is :part(_))
  var covered = List<Item>()
  for at, item in items {
    if is_whole or places.has(at) or (has_parts and not item.is_assembly()) { covered.push(item) }
  }

  covered
}

fn parts_in(items: [Item], within: [Id]) -> List<Listed> {
  claim every listed in result { times_as(items, listed.part.id, false) > 0 }

  var found = List<Listed>()
  for item in items {
    match item {
      :part(part) => found.push(Listed { part, within: copy within })
      :assembly(assembly) => found.append(parts_in(assembly.items, within + [assembly.id]))
    }
  }

  found
}
