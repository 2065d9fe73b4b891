// The gear as it stands: its parts list with the ticked changes applied.
import ./adoption { Adoption }
import ./balance { Hinge, Load }
import ./changes { Addition, Change, Changes }
import ./counting { Line, grams_in }
import ./growth { Rates }
import ./parts { Assembly, Id, Item, Mass, Part }
import ./tree { Spot }

// Everything that a statement depends on. `adopted` has the changes that are now part of the list,
// and `adoptions` how things stood as each was adopted.
pub data Design {
  items: List<Item> = [],
  changes: Changes = Changes(),
  adopted: List<Change> = [],
  adoptions: List<Adoption> = [],
  rates: Rates,
  hinge: Hinge,
  target: Mass,
}

pub fn Design.has_adoption(self, change: Id) -> Bool {
  @adoptions.any(adoption => adoption.change == change)
}

// What a change does, or would do if it were included.
pub data Effect { change: Change, taken_out: List<Line>, put_in: List<Line> }

pub fn Effect.grams(self, rates: Rates) -> Int {
  growth.total(@put_in, rates).predicted() - growth.total(@taken_out, rates).predicted()
}

// `listed` is the parts list alone, and `lines` is what counts once the changes are applied.
pub data Ledger {
  listed: List<Line>,
  effects: List<Effect>,
  lines: List<Line>,
  spots: Map<Id, Spot>,
}

pub fn Ledger.included(self) -> List<Change> {
  @effects.map(effect => effect.change).filter(change => change.is_included)
}

pub fn Design.ledger(self) -> Ledger {
  claim grams_in(result.listed) == @items.sum(item => counting.on_aircraft(item))

  listed = counting.count(@items)
  spots = tree.spots(@items)
  effects = @changes.all.map(change => effect_of(change, listed, spots))
  Ledger { listed, effects, lines: apply(effects, listed), spots }
}

// A part in a weighed assembly takes its share of the reading with it when it's replaced.
pub fn effect_of(change: Change, listed: [Line], spots: Map<Id, Spot>) -> Effect {
  Effect {
    change,
    taken_out: listed.filter(line => change.replaces.has(line.part.id)),
    put_in: change.adds.flat_map(addition => count_addition(addition, spots)),
  }
}

pub fn count_addition(addition: Addition, spots: Map<Id, Spot>) -> List<Line> {
  is_in_mirror = tree.is_paired(spots, addition.assembly)
  counting.count([
    :part(Part { ..addition.part, is_mirrored: addition.part.is_mirrored or is_in_mirror }),
  ])
}

fn apply(effects: [Effect], listed: [Line]) -> List<Line> {
  // A listed part counts unless an included change replaces it, and only those changes add any.
  spec in_force = effects.filter(effect => effect.change.is_included)
  claim every line in listed {
    result.has(line) or any effect in in_force { effect.change.replaces.has(line.part.id) }
  }

  claim every line in result {
    (any effect in in_force { effect.put_in.has(line) })
      or (listed.has(line)
        and every effect in in_force { not effect.change.replaces.has(line.part.id) })
  }

  claim every effect in in_force {
    every line in effect.put_in { result.has(line) }
  }

  included = effects.filter(effect => effect.change.is_included)
  kept = listed.filter(line => not included.any(effect => effect.change.replaces.has(line.part.id)))
  kept + included.flat_map(effect => effect.put_in)
}

// The outermost weighed assembly whose reading covers whatever is put in `parent`.
pub fn Design.reading_over(self, parent: Id?) -> Assembly? {
  for around in tree.around(tree.spots(@items), parent) {
    if tree.find(@items, around) is some(:assembly(assembly)) and assembly.reading is not none {
      return assembly
    }
  }

  none
}

// A scale reading stays as it is when something is moved into or out of its assembly. That changes
// the total, which nobody expects of a move, so this says why.
pub fn Design.warning_for_move(self, from: Id?, to: Id?) -> Text? {
  (left, entered) = (@reading_over(from), @reading_over(to))
  if left?.id == entered?.id { return none }
  if entered is some(assembly) {
    return "The reading of “{assembly.name}” is taken to include this."
  }

  "This counts apart from “{try left?.name}”, whose reading stays as it is."
}

pub fn Design.load(self, lines: [Line], travel: F64) -> Load {
  balance.load_of(balance.place(lines, @rates, @hinge, travel))
}
