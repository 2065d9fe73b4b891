// The edits that random tests draw. A test that can't take some kinds skips them, since a `where`
// on Edit would make its runs much shorter.
import ./balance { Hinge }
import ./changes { Addition, Change }
import ./examples { addition, change, group, part, project_of, xyz }
import ./growth { Rates }
import ./parts { Assembly, Id, Item, Kg, Mass, Maturity, Part, Percent, Position, unsaved }
import ./plain
import ./project { Project }
import ./proposing
import ./refusals { Refusal }
import ./tree

// Which of the gear's parts, assemblies or changes an edit is about.
pub type Pick = Int where 0 <= it <= 15

pub type Several = Int where 1 <= it <= 9

pub data Figure {
  mass: Mass,
  quantity: Several,
  maturity: Maturity,
  own_allowance: Percent?,
  at: Position,
  swings: Bool,
  is_mirrored: Bool,
}

pub type Edit =
  | add_part(figure: Figure, parent: Pick)
  | add_assembly(parent: Pick)
  | revise(part: Pick, figure: Figure)
  | weigh(assembly: Pick, reading: Mass?)
  | mirror(assembly: Pick)
  | delete(item: Pick)
  | propose(replaced: List<Pick>, figure: Figure, parent: Pick, is_included: Bool)
  | revise_change(change: Pick, figure: Figure)
  | tick(change: Pick)
  | use_instead(change: Pick)
  | drop(change: Pick)
  | adopt(change: Pick)
  | move(item: Pick, parent: Pick)
  | set_assembly(assembly: Pick, reading: Mass?, is_mirrored: Bool, parent: Pick)
  | set_rates(Rates)
  | set_hinge(Hinge)

pub type Edits = List<Edit> where it.size <= 24

// Whether it leaves every item in its assembly, and the settings as they are.
pub fn Edit.is_in_place(self) -> Bool {
  self is not :move(_, _) | :set_assembly(_, _, _, _) | :set_rates(_) | :set_hinge(_)
}

// A careful hand only picks what's there, so nearly every edit does something. Its masses keep a
// moment small enough for a float to hold it to the gram-millimeter. A careless one also picks ids
// from 1 up, which may have gone or be another kind of thing, so many of its edits are refused.
table Hand | stray_ids: Size | heaviest: Mass | most_pieces: Several {
  careful  | 0               | 500            | 4
  careless | 9               | 100_000        | 9
}

// Three levels of assemblies, one of them mirrored and one weighed, and three changes of which the
// first two are rivals.
pub fn starting_gear() -> Project {
  brake = group(10, [sample(5, 70.007), sample(11, 6.3)])
  wheel = group(3, [sample(4, 45.101), brake], reading: 120.001)
  leg = group(1, [sample(2, 230), wheel], is_mirrored: true)
  door = group(6, [sample(7, 19), sample(8, 2.503)])
  var gear = project_of([leg, door, sample(9, 40)], proposals: [
    change(20, [2], adds: [addition(1, 21, 200)]),
    change(22, [2, 5], adds: [addition(3, 23, 65), addition(none, 24, 3)]),
    change(25, [7], adds: [addition(6, 26, 15)], is_included: false),
  ])
  gear.design.rates = growth.usual_rates
  gear
}

fn sample(id: Id, mass: Mass) -> Item {
  at = xyz(900 + 20 * id, 2800 + 50 * id, 100 * id)
  :part(Part {
    ..part(id, mass),
    at,
    swings: id < 8,
    maturity: Maturity.all[id % 3],
    own_allowance: if id > 7 { 25 } else { none },
  })
}

pub fn gear_after(edits: Edits) -> Project {
  var gear = starting_gear()
  for step in edits { make(edit gear, step) }
  gear
}

// Makes an edit carefully. The test fails at any refusal that a careful person couldn't meet.
pub fn make(edit gear: Project, step: Edit) {
  Hand.careful.make(edit gear, step) catch refusal {
    expect (step, refusal) is (:delete(_), :needed_by(_))
      | (:mirror(_), :alters_reading(_))
      | (:move(_, _) | :set_assembly(_, _, _, _), :inside_itself | :too_deep | :alters_reading(_))
  }
}

// Makes an edit carelessly, and returns false if it's refused.
pub fn attempt(edit gear: Project, step: Edit) -> ignorable Bool {
  Hand.careless.make(edit gear, step) catch _ { return false }
  true
}

// What an edit can pick from. `homes` has the assemblies that things can go in, and none for the
// top.
data Choices {
  items: List<Id>,
  parts: List<Part>,
  assemblies: List<Assembly>,
  homes: List<Id?>,
  proposals: List<Change>,
}

fn Hand.choices(self, gear: Project) -> Choices {
  strays = List.filled_by(@stray_ids, at => at + 1)
  listed = plain.flattened(gear.design.items).map(it => it.0)
  assemblies = strays.map(id => Assembly { id, name: "Stray" })
    + listed.filter_map(item => if item is :assembly(found) { found } else { none })
  Choices {
    items: strays + listed.map(item => item.id()),
    parts: strays.map(id => part(id, 1))
      + listed.filter_map(item => if item is :part(found) { found } else { none }),
    assemblies,
    homes: assemblies.map(it => some(it.id)) + [none],
    proposals: strays.map(id => change(id, [])) + gear.design.changes.all,
  }
}

fn Choices.home(self, pick: Pick) -> Id? { @homes[pick % @homes.size] }

fn chosen<T: Copy>(choices: [T], pick: Pick) -> T? {
  if choices.is_empty() { none } else { choices[pick % choices.size] }
}

fn Hand.make(self, edit gear: Project, step: Edit) fails Refusal {
  (choices, spots) = (@choices(gear), tree.spots(gear.design.items))
  match step {
    :add_part(figure, parent) =>
      gear.save_part(@part(figure, part(unsaved, 1)), choices.home(parent))
    :add_assembly(parent) => {
      // It goes no deeper than the fifth level, to stay clear of the list's limit.
      shallow = spots.keys().filter(id => spots[id].is_assembly and spots[id].within.size < 4)
      gear.save_assembly(Assembly { id: unsaved, name: "New" }, chosen(shallow, parent))
    }
    :revise(pick, figure) => if chosen(choices.parts, pick) is some(found) {
      gear.save_part(@part(figure, found), spots.get(found.id)?.parent())
    }
    :weigh(pick, kg) => if chosen(choices.assemblies, pick) is some(found) {
      reading = kg.map(it => @mass(it))
      gear.save_assembly(Assembly { ..found, reading }, spots.get(found.id)?.parent())
    }
    :mirror(pick) => if chosen(choices.assemblies, pick) is some(found) {
      is_mirrored = not found.is_mirrored
      gear.save_assembly(Assembly { ..found, is_mirrored }, spots.get(found.id)?.parent())
    }
    :delete(pick) => if chosen(choices.items, pick) is some(id) { gear.delete(id) }
    :propose(picks, figure, parent, is_included) => {
      new = Addition { assembly: choices.home(parent), part: @part(figure, part(unsaved, 1)) }
      replaced = picks.filter_map(pick => chosen(choices.parts, pick)?.id)
      proposing.save(edit gear, change(unsaved, replaced, adds: [new], is_included: is_included))
    }
    :revise_change(pick, figure) => if chosen(choices.proposals, pick) is some(found) {
      adds = found.adds.map(it => Addition { ..it, part: @part(figure, it.part) })
      proposing.save(edit gear, Change { ..found, adds })
    }
    :tick(pick) => if chosen(choices.proposals, pick) is some(found) {
      if not gear.design.changes.set_included(found.id, not found.is_included) {
        gear.design.changes.include_instead(found.id)
      }
    }
    :use_instead(pick) => if chosen(choices.proposals, pick) is some(found) {
      gear.design.changes.include_instead(found.id)
    }
    :drop(pick) => if chosen(choices.proposals, pick) is some(found) {
      gear.design.changes.remove(found.id)
    }
    :adopt(pick) => if chosen(choices.proposals.filter(it => it.is_included), pick) is some(found) {
      proposing.adopt(edit gear, found.id)
    }
    :move(pick, parent) => if chosen(choices.items, pick) is some(id) {
      gear.move(id, choices.home(parent), none)
    }
    :set_assembly(pick, kg, is_mirrored, parent) => if chosen(choices.assemblies, pick)
        is some(found) {
      reading = kg.map(it => @mass(it))
      gear.save_assembly(Assembly { ..found, reading, is_mirrored }, choices.home(parent))
    }
    :set_rates(rates) => gear.design.rates = rates
    :set_hinge(hinge) => gear.design.hinge = hinge
  }
}

// A mass or a count that's beyond this hand's limit wraps around.
fn Hand.mass(self, drawn: Mass) -> Mass { Kg.units(1 + (drawn.units - 1) % @heaviest.units) }

fn Hand.part(self, figure: Figure, earlier: Part) -> Part {
  Part {
    ..earlier,
    mass: @mass(figure.mass),
    quantity: 1 + (figure.quantity - 1) % @most_pieces,
    maturity: figure.maturity,
    own_allowance: figure.own_allowance,
    at: figure.at,
    swings: figure.swings,
    is_mirrored: figure.is_mirrored,
  }
}
