// Short ways to write parts and assemblies in tests.
import ./parts { Assembly, Id, Item, Mass, Part, Position }

pub fn part(id: Id, mass: Mass) -> Part {
  Part { id, name: "Part {id}", mass, at: Position { x: 0, y: 0, z: 0 } }
}

pub fn leaf(id: Id, mass: Mass) -> Item { :part(part(id, mass)) }

pub fn group(
  id: Id,
  take items: List<Item>,
  reading: Mass? = none,
  is_mirrored: Bool = false,
) -> Item {
  :assembly(Assembly { id, name: "Assembly {id}", items, reading, is_mirrored })
}
