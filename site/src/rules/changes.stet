// Proposed design changes, and which of them are ticked in.
import json { Json }
import ./parts { Id, Part }

// A part that a change brings, and the assembly that it goes in.
pub data Addition { assembly: Id?, part: Part }

// `replaces` has the listed parts that the change takes out.
pub data Change {
  key id: Id,
  title: Text,
  reason: Text = "",
  replaces: List<Id> = [],
  adds: List<Addition> = [],
  is_included: Bool = false,
}

pub fn Change.clashes_with(self, other: Change) -> Bool {
  @replaces.any(part => other.replaces.has(part))
}

// The parts that a change takes out, and the assemblies that it adds to.
pub fn Change.refers_to(self) -> List<Id> {
  @replaces + @adds.filter_map(addition => addition.assembly)
}

// Other files can't write `all`, so no handler can get two rivals in.
pub type Changes { pub readonly all: List<Change> = [] }
  // No part is replaced by two changes that are both included.
  // allow(slow-guard): changes are written by hand, so there are tens of them.
  claim every i, one in @all {
    every j, other in @all {
      i == j
        or not (one.is_included and other.is_included)
        or every part in one.replaces { not other.replaces.has(part) }
    }
  }

pub Changes is Json

pub fn Changes.new() -> Changes { Changes {} }

pub fn Changes.get(self, id: Id) -> Change? { @all.first_where(change => change.id == id) }

// The other changes that replace a part which this one does.
pub fn Changes.rivals(self, change: Change) -> List<Change> {
  @all.filter(other => other.id != change.id and other.clashes_with(change))
}

// Adds a change, or replaces the one with its id. One that asks to be included is left out if an
// included change clashes with it, and then this returns false.
pub fn Changes.put(edit self, change: Change) -> ignorable Bool {
  spec is_free = every other in old @all {
    other.id == change.id or not other.is_included or not other.clashes_with(change)
  }

  claim if not change.is_included { result }
  claim if result { @all.has(change) } else { @all.has(Change { ..change, is_included: false }) }
  claim if change.is_included { result == is_free }
  claim every other in old @all { other.id == change.id or @all.has(other) }

  is_blocked = change.is_included
    and @all.any(
      other => other.id != change.id and other.is_included and other.clashes_with(change)
    )
  kept = Change { ..change, is_included: change.is_included and not is_blocked }
  at = @all.find_where(other => other.id == change.id) else @all.size
  @all.retain(other => other.id != change.id)
  @all.insert(min(at, @all.size), kept)
  not is_blocked
}

// Returns false if an included rival keeps the change out.
pub fn Changes.set_included(edit self, id: Id, is_included: Bool) -> ignorable Bool {
  @put(Change { ..(@get(id) else return false), is_included })
}

// Includes a change, and leaves out whichever ones stood in its way.
pub fn Changes.include_instead(edit self, id: Id) {
  change = copy (@get(id) else return)
  for rival in @rivals(change) { @put(Change { ..rival, is_included: false }) }
  @put(Change { ..change, is_included: true })
}

pub fn Changes.remove(edit self, id: Id) { @all.retain(change => change.id != id) }
