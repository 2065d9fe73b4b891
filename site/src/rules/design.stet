// The gear as it stands: its parts list with the ticked changes applied.
import ./adoption { Adoption }
import ./balance { Hinge, Load }
import ./changes { Addition, Change, Changes, times_proposed }
import ./counting { Line, grams_in, lines_for }
import ./growth { Rates, predicted_in }
import ./parts { Assembly, Id, Item, Mass, Part }
import ./tree { Spot, has_distinct_ids, places_in }

part proofs/design

// Everything that a statement depends on. `adopted` has the changes that are now part of the list,
// and `adoptions` how things stood as each was adopted.
pub data Design {
  items: List<Item> = [],
  changes: Changes = Changes(),
  adopted: List<Change> = [],
  adoptions: List<Adoption> = [],
  rates: Rates,
  hinge: Hinge,
  target: Mass,
}

pub fn Design.has_adoption(self, change: Id) -> Bool {
  @adoptions.any(adoption => adoption.change == change)
}

// What a change does, or would do if it were included.
pub data Effect { change: Change, taken_out: List<Line>, put_in: List<Line> }

// In predicted grams.
pub fn Effect.worth(self, rates: Rates) -> Int {
  claim result == predicted_in(@put_in, rates) - predicted_in(@taken_out, rates)

  growth.total(@put_in, rates).predicted() - growth.total(@taken_out, rates).predicted()
}

// `listed` is the parts list alone, and `lines` is what counts once the changes are applied.
pub data Ledger {
  listed: List<Line>,
  effects: List<Effect>,
  lines: List<Line>,
  spots: Map<Id, Spot>,
}

pub fn Ledger.included(self) -> List<Change> {
  @effects.map(effect => effect.change).filter(change => change.is_included)
}

// The lines that count, and so make up every total on the page.
pub spec fn counted(gear: Design) -> [Line] {
  kept_lines(gear.changes.all, gear.items) + new_lines(gear.changes.all, gear.items)
}

pub spec fn kept_lines(proposals: [Change], items: [Item]) -> [Line] {
  lines_for(items, false).filter(line => not is_replaced(line.part.id, proposals))
}

pub spec fn new_lines(proposals: [Change], items: [Item]) -> [Line] {
  proposals.filter(change => change.is_included).flat_map(change => lines_in(change, items))
}

pub spec fn is_replaced(part: Id, changes: [Change]) -> Bool {
  any change in changes { change.is_included and change.replaces.has(part) }
}

// A change takes out the whole of each part that it names, as that's listed.
pub spec fn lines_out(change: Change, items: [Item]) -> [Line] {
  lines_for(items, false).filter(line => change.replaces.has(line.part.id))
}

pub spec fn lines_in(change: Change, items: [Item]) -> [Line] {
  change.adds.map(addition => new_line(addition, is_mirrored_in(addition.assembly, items)))
}

pub spec fn is_mirrored_in(assembly: Id?, items: [Item]) -> Bool {
  any place in places_in(items, false) { place.id == assembly and place.is_paired }
}

// A new part counts once per side, and no reading covers it.
pub spec fn new_line(addition: Addition, is_paired: Bool) -> Line {
  is_mirrored = addition.part.is_mirrored or is_paired
  counting.loose_line(Part { ..addition.part, is_mirrored }, is_mirrored)
}

// How many items, changes and new parts have this id.
pub spec fn times_used(gear: Design, id: Id) -> Int {
  tree.times_in(gear.items, id) + gear.changes.all.sum(change => times_proposed(change, id))
}

// Whether the parts and assemblies that a change refers to are among these items.
pub spec fn refers_to_listed(change: Change, items: [Item]) -> Bool {
  (every id in change.replaces { tree.times_as(items, id, false) > 0 })
    and every addition in change.adds {
      if addition.assembly is some(id) { tree.times_as(items, id, true) > 0 }
    }
}

// No id is used twice, and no change refers to something that isn't there.
pub spec fn holds_together(gear: Design) -> Bool {
  (every id: Id { times_used(gear, id) <= 1 })
    and every change in gear.changes.all { refers_to_listed(change, gear.items) }
}

// Whatever is ticked, no part counts twice, and one that's been replaced doesn't count at all.
pub proof fn no_part_counts_twice(gear: Design, id: Id) {
  require times_used(gear, id) <= 1

  spec times = counted(gear).count(line => line.part.id == id)
  claim times <= 1
  claim if tree.times_in(gear.items, id) == 1 and is_replaced(id, gear.changes.all) { times == 0 }
  claim every line in counted(gear) { counting.is_as_entered(line) }

  counting.each_part_has_one_line(gear.items, false)
  lines_are_counted(gear.items, false, id)
  new_lines_are_counted(gear.changes.all, gear.items, id)
}

// Each ticked change moves the totals by just what it puts in less what it takes out, so no saving
// is counted twice.
pub proof fn savings_add_up(gear: Design) {
  spec listed = lines_for(gear.items, false)
  spec ticked = gear.changes.all.filter(change => change.is_included)
  claim grams_in(counted(gear))
    == gear.items.sum(item => counting.on_aircraft(item)) + ticked.sum(
      change => grams_in(lines_in(change, gear.items)) - grams_in(lines_out(change, gear.items))
    )
  claim predicted_in(counted(gear), gear.rates)
    == predicted_in(listed, gear.rates) + ticked.sum(
      change => predicted_in(lines_in(change, gear.items), gear.rates)
        - predicted_in(lines_out(change, gear.items), gear.rates)
    )

  counting.lines_add_up(gear.items, false)
  changes_add_up(gear.changes.all, gear.items, line => line.grams)
  changes_add_up(gear.changes.all, gear.items, line => growth.with_growth(line, gear.rates))
}

pub spec fn is_ledger_of(ledger: Ledger, gear: Design) -> Bool {
  ledger.listed == lines_for(gear.items, false)
    and ledger.effects.map(effect => effect.change) == gear.changes.all
    and (every effect in ledger.effects {
      effect.taken_out == lines_out(effect.change, gear.items)
    })
    and (every id, spot in ledger.spots { tree.leads_to(id, spot.within, gear.items) })
    and if has_distinct_ids(gear.items) {
      ledger.lines == counted(gear)
        and tree.are_spots_of(ledger.spots, places_in(gear.items, false))
        and every effect in ledger.effects { effect.put_in == lines_in(effect.change, gear.items) }
    }
}

pub fn Design.ledger(self) -> Ledger {
  claim grams_in(result.listed) == @items.sum(item => counting.on_aircraft(item))
  claim is_ledger_of(result, self)

  listed = counting.count(@items)
  spots = tree.spots(@items)
  effects = @changes.all.map(change => effect_of(change, listed, spots))
  proof if has_distinct_ids(@items) {
    mirrors_alike(spots, @items)
    puts_in_alike(effects, @items)
  }

  Ledger { listed, effects, lines: apply(effects, listed), spots }
}

// A part in a weighed assembly takes its share of the reading with it when it's replaced.
pub fn effect_of(change: Change, listed: [Line], spots: Map<Id, Spot>) -> Effect {
  claim result.change == change
  claim result.taken_out == listed.filter(line => change.replaces.has(line.part.id))
  claim result.put_in
    == change.adds.map(addition => new_line(addition, tree.is_paired(spots, addition.assembly)))

  Effect {
    change,
    taken_out: listed.filter(line => change.replaces.has(line.part.id)),
    put_in: change.adds.flat_map(addition => count_addition(addition, spots)),
  }
}

pub fn count_addition(addition: Addition, spots: Map<Id, Spot>) -> List<Line> {
  claim result == [new_line(addition, tree.is_paired(spots, addition.assembly))]

  is_in_mirror = tree.is_paired(spots, addition.assembly)
  counting.count([
    :part(Part { ..addition.part, is_mirrored: addition.part.is_mirrored or is_in_mirror }),
  ])
}

fn apply(effects: [Effect], listed: [Line]) -> List<Line> {
  // A listed part counts unless an included change replaces it, and only those changes add any.
  spec in_force = effects.filter(effect => effect.change.is_included)
  claim result
    == listed.filter(line => not is_replaced(line.part.id, effects.map(effect => effect.change)))
      + in_force.flat_map(effect => effect.put_in)

  included = effects.filter(effect => effect.change.is_included)
  kept = listed.filter(line => not included.any(effect => effect.change.replaces.has(line.part.id)))
  kept + included.flat_map(effect => effect.put_in)
}

// The outermost weighed assembly whose reading covers whatever is put in `parent`.
pub fn Design.reading_over(self, parent: Id?) -> Assembly? {
  for around in tree.around(tree.spots(@items), parent) {
    if tree.find_assembly(@items, around) is some(assembly) and assembly.reading is not none {
      return assembly
    }
  }

  none
}

// A scale reading stays as it is when something is moved into or out of its assembly. That changes
// the total, which nobody expects of a move, so this says why.
pub fn Design.warning_for_move(self, from: Id?, to: Id?) -> Text? {
  (left, entered) = (@reading_over(from), @reading_over(to))
  if left?.id == entered?.id { return none }
  if entered is some(assembly) {
    return "The reading of “{assembly.name}” is taken to include this."
  }

  "This counts apart from “{try left?.name}”, whose reading stays as it is."
}

pub fn Design.load(self, lines: [Line], travel: F64) -> Load {
  claim result.predicted() == predicted_in(lines, @rates)

  balance.load_of(balance.place(lines, @rates, @hinge, travel))
}
