// Runs of edits for drawn tests. A step picks from what the gear has, so nearly every one does
// something.
import ./changes { Addition, Change }
import ./examples { addition, change, group, part, project_of, xyz }
import ./growth
import ./parts { Assembly, Id, Item, Kg, Maturity, Part, Percent, Position, unsaved }
import ./plain
import ./project { Project }
import ./proposing

pub type Pick = Int where 0 <= it <= 15

// These keep a moment small enough for a float to hold it to the gram-millimeter.
pub type Light = Kg where 0.001 <= it <= 500
pub type Several = Int where 1 <= it <= 4

pub data Figure {
  mass: Light,
  quantity: Several,
  maturity: Maturity,
  own_allowance: Percent?,
  at: Position,
  swings: Bool,
  is_mirrored: Bool,
}

pub type Edit =
  | add_part(figure: Figure, parent: Pick)
  | add_assembly(parent: Pick)
  | revise(part: Pick, figure: Figure)
  | weigh(assembly: Pick, reading: Light?)
  | mirror(assembly: Pick)
  | delete(item: Pick)
  | propose(replaced: List<Pick>, figure: Figure, parent: Pick)
  | revise_change(change: Pick, figure: Figure)
  | tick(change: Pick)
  | drop(change: Pick)
  | adopt(change: Pick)

pub type Edits = List<Edit> where it.size <= 16

// Three levels of assemblies, one of them mirrored and one weighed, and three changes of which the
// first two are rivals.
pub fn starting_gear() -> Project {
  brake = group(10, [sample(5, 70.007), sample(11, 6.3)])
  wheel = group(3, [sample(4, 45.101), brake], reading: 120.001)
  leg = group(1, [sample(2, 230), wheel], is_mirrored: true)
  door = group(6, [sample(7, 19), sample(8, 2.503)])
  var gear = project_of([leg, door, sample(9, 40)], proposals: [
    change(20, [2], adds: [addition(1, 21, 200)]),
    change(22, [2, 5], adds: [addition(3, 23, 65), addition(none, 24, 3)]),
    change(25, [7], adds: [addition(6, 26, 15)], is_included: false),
  ])
  gear.design.rates = growth.usual_rates
  gear
}

fn sample(id: Id, mass: Light) -> Item {
  at = xyz(900 + 20 * id, 2800 + 50 * id, 100 * id)
  :part(Part {
    ..part(id, mass),
    at,
    swings: id < 8,
    maturity: Maturity.all[id % 3],
    own_allowance: if id > 7 { 25 } else { none },
  })
}

pub fn gear_after(edits: [Edit]) -> Project {
  var gear = starting_gear()
  for step in edits { make(edit gear, step) }
  gear
}

pub fn make(edit gear: Project, step: Edit) {
  var parts = List<(Part, Id?)>(), assemblies = List<(Assembly, Id?)>()
  for (item, around) in plain.flattened(gear.design.items) {
    match item {
      :part(found) => parts.push((found, around.last()?.id))
      :assembly(found) => assemblies.push((found, around.last()?.id))
    }
  }

  homes = assemblies.map(it => some(it.0.id)) + [none]
  proposals = copy gear.design.changes.all
  match step {
    :add_part(figure, parent) =>
      gear.save_part(figure.of(part(unsaved, 1)), homes[parent % homes.size])
    :add_assembly(parent) => {
      // It goes no deeper than the fifth level, to stay clear of the list's limit.
      shallow =
        plain.flattened(gear.design.items).filter(it => it.0.is_assembly() and it.1.size < 4)
      gear.save_assembly(Assembly { id: unsaved, name: "New" }, chosen(shallow, parent)?.0.id())
    }
    :revise(pick, figure) => if chosen(parts, pick) is some((found, parent)) {
      gear.save_part(figure.of(found), parent)
    }
    :weigh(pick, reading) => if chosen(assemblies, pick) is some((found, parent)) {
      gear.save_assembly(Assembly { ..found, reading: reading.map(kg => parts_mass(kg)) }, parent)
    }
    :mirror(pick) => if chosen(assemblies, pick) is some((found, parent)) {
      _ = gear.save_assembly(
        Assembly { ..found, is_mirrored: not found.is_mirrored },
        parent,
      ) catch :alters_reading(_) {}
    }
    :delete(pick) => if chosen(plain.flattened(gear.design.items), pick) is some((item, _)) {
      gear.delete(item.id()) catch :needed_by(_) {}
    }
    :propose(picks, figure, parent) => {
      new = Addition { assembly: homes[parent % homes.size], part: figure.of(part(unsaved, 1)) }
      replaced = picks.filter_map(pick => chosen(parts, pick)?.0.id)
      proposing.save(edit gear, change(unsaved, replaced, adds: [new]))
    }
    :revise_change(pick, figure) => if chosen(proposals, pick) is some(found) {
      adds = found.adds.map(it => Addition { ..it, part: figure.of(it.part) })
      proposing.save(edit gear, Change { ..found, adds })
    }
    :tick(pick) => if chosen(proposals, pick) is some(found) {
      if not gear.design.changes.set_included(found.id, not found.is_included) {
        gear.design.changes.include_instead(found.id)
      }
    }
    :drop(pick) => if chosen(proposals, pick) is some(found) {
      gear.design.changes.remove(found.id)
    }
    :adopt(pick) => if chosen(proposals.filter(it => it.is_included), pick) is some(found) {
      proposing.adopt(edit gear, found.id)
    }
  }
}

pub fn move(edit gear: Project, item: Pick, parent: Pick) {
  items = plain.flattened(gear.design.items).map(it => it.0)
  homes = items.filter(it => it.is_assembly()).map(it => some(it.id())) + [none]
  id = chosen(items, item)?.id() else return
  gear.move(id, homes[parent % homes.size], none) catch :inside_itself
    | :too_deep
    | :alters_reading(_) {}
}

pub fn parts_mass(kg: Light) -> parts.Mass { kg }

fn chosen<T: Copy>(choices: [T], pick: Pick) -> T? {
  if choices.is_empty() { none } else { choices[pick % choices.size] }
}

fn Figure.of(self, earlier: Part) -> Part {
  Part {
    ..earlier,
    mass: @mass,
    quantity: @quantity,
    maturity: @maturity,
    own_allowance: @own_allowance,
    at: @at,
    swings: @swings,
    is_mirrored: @is_mirrored,
  }
}
