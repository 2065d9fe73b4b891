// The parts that the pointer is over in a list, which the drawings light up.
import ./rules/parts { Id }

pub var lit = List<Id>()

pub fn point_at(take ids: List<Id>) { @lit = ids }
