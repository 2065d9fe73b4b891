// Short ways to write parts, assemblies and projects in tests.
import time
import ./balance { Hinge, Point }
import ./changes { Addition, Change, Changes }
import ./design { Design }
import ./growth { Rates }
import ./parts { Assembly, Id, Item, Mass, Millimeters, Part, Percent, Position }
import ./project { Project }

pub fn part(id: Id, mass: Mass) -> Part {
  Part { id, name: "Part {id}", mass, at: Position { x: 0, y: 0, z: 0 } }
}

pub fn leaf(id: Id, mass: Mass) -> Item { :part(part(id, mass)) }

pub fn with_own(id: Id, mass: Mass, own_allowance: Percent?) -> Item {
  :part(Part { ..part(id, mass), own_allowance })
}

pub fn group(
  id: Id,
  take items: List<Item>,
  reading: Mass? = none,
  is_mirrored: Bool = false,
) -> Item {
  :assembly(Assembly { id, name: "Assembly {id}", items, reading, is_mirrored })
}

pub fn xyz(x: Millimeters, y: Millimeters, z: Millimeters) -> Position { Position { x, y, z } }

pub const no_growth = Rates { estimated: 0, calculated: 0, weighed: 0 }
pub const hinge = Hinge { at: xyz(1000, 3000, 2000), swing: :inboard, degrees: 90 }

// A point to the nearest millimeter, so that it can be compared.
pub fn rounded(point: Point) -> (F64, F64, F64) {
  (point.x.round(), point.y.round(), point.z.round())
}

pub fn change(
  id: Id,
  take replaces: List<Id>,
  take adds: List<Addition> = [],
  is_included: Bool = true,
) -> Change {
  Change { id, title: "Change {id}", replaces, adds, is_included }
}

pub fn design_of(
  take items: List<Item>,
  proposals: [Change] = [],
  rates: Rates = no_growth,
) -> Design {
  var changes = Changes()
  for proposal in proposals { changes.put(proposal) }
  Design { items, changes, rates, hinge, target: 1000 }
}

pub fn addition(assembly: Id?, id: Id, mass: Mass) -> Addition {
  Addition { assembly, part: part(id, mass) }
}

pub fn project_of(take items: List<Item>, proposals: [Change] = []) -> Project {
  Project { name: "Test gear", design: design_of(items, proposals: proposals), next_id: 100 }
}

pub fn issue(edit gear: Project, note: Str = "") {
  gear.issue(time.Date.read("2027-01-08") else panic("that's a date"), note)
}
