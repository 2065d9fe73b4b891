// Proposed design changes, and which of them are ticked in.
import json { Json }
import ./parts { Id, Part }

// A part that a change brings, and the assembly that it goes in.
pub data Addition { assembly: Id?, part: Part }

// `replaces` has the listed parts that the change takes out.
pub data Change {
  key id: Id,
  title: Text,
  reason: Text = "",
  replaces: List<Id> = [],
  adds: List<Addition> = [],
  is_included: Bool = false,
}

pub spec fn share_a_part(one: Change, other: Change) -> Bool {
  any part in one.replaces { other.replaces.has(part) }
}

pub fn Change.clashes_with(self, other: Change) -> Bool {
  claim result == share_a_part(self, other)

  @replaces.any(part => other.replaces.has(part))
}

// How many of a change and its new parts have this id.
pub spec fn times_proposed(change: Change, id: Id) -> Int {
  claim result >= 0

  Int(change.id == id) + change.adds.count(addition => addition.part.id == id)
}

// The parts that a change takes out, and the assemblies that it adds to.
pub spec fn is_about(change: Change, id: Id) -> Bool {
  change.replaces.has(id) or any addition in change.adds { addition.assembly == id }
}

pub fn Change.refers_to(self) -> List<Id> {
  claim every id: Id { result.has(id) == is_about(self, id) }

  @replaces + @adds.filter_map(addition => addition.assembly)
}

// Other files can't write `all`, so no handler can get two rivals in.
pub type Changes { pub readonly all: List<Change> = [] }
  // An id names one change.
  // allow(slow-guard): changes are written by hand, so there are tens of them.
  claim every i, one in @all {
    every j, other in @all { i == j or one.id != other.id }
  }
  // No part is replaced by two changes that are both included.
  // allow(slow-guard): changes are written by hand, so there are tens of them.
  claim every i, one in @all {
    every j, other in @all {
      i == j
        or not (one.is_included and other.is_included)
        or every part in one.replaces { not other.replaces.has(part) }
    }
  }

pub Changes is Json

pub fn Changes.new() -> Changes { Changes {} }

pub fn Changes.get(self, id: Id) -> Change? {
  claim if result is some(found) { found.id == id and @all.has(found) }
  claim every change in @all { change.id != id or result == change }

  @all.first_where(change => change.id == id)
}

// The other changes that replace a part which this one does.
pub fn Changes.rivals(self, change: Change) -> List<Change> {
  claim result == @all.filter(other => is_rival(other, change))

  @all.filter(other => other.id != change.id and other.clashes_with(change))
}

pub spec fn is_rival(other: Change, change: Change) -> Bool {
  other.id != change.id and share_a_part(other, change)
}

spec fn is_free(change: Change, changes: Changes) -> Bool {
  every other in changes.all { not (other.is_included and is_rival(other, change)) }
}

// Adds a change, or replaces the one with its id. One that asks to be included is left out if an
// included change clashes with it, and then this returns false.
pub fn Changes.put(edit self, change: Change) -> ignorable Bool {
  claim if not change.is_included { result }
  claim if result { @all.has(change) } else { @all.has(Change { ..change, is_included: false }) }
  claim if change.is_included { result == is_free(change, old self) }
  claim every other in old @all { other.id == change.id or @all.has(other) }
  claim every other in @all { other.id == change.id or (old @all).has(other) }
  claim if (old self).get(change.id) is none {
    @all == old @all + [Change { ..change, is_included: change.is_included and result }]
  }

  claim every at, other in old @all {
    other.id != change.id
      or @all == (old @all).with_item_at(at, Change {
        ..change,
        is_included: change.is_included and result,
      })
  }

  is_blocked = change.is_included
    and @all.any(
      other => other.id != change.id and other.is_included and other.clashes_with(change)
    )
  kept = Change { ..change, is_included: change.is_included and not is_blocked }
  if @all.find_where(other => other.id == change.id) is some(at) {
    @all[at] = kept
  } else {
    @all.push(kept)
  }

  not is_blocked
}

pub spec fn differ_only_in_ticks(one: [Change], other: [Change]) -> Bool {
  one.size == other.size and every at in 0..one.size {
    one[at] == Change { ..other[at], is_included: one[at].is_included }
  }
}

// Returns false if an included rival keeps the change out.
pub fn Changes.set_included(edit self, id: Id, is_included: Bool) -> ignorable Bool {
  // A change can always be ticked out, and can be ticked in unless a ticked rival is in its way.
  claim every change in old @all {
    if change.id == id {
      result == (not is_included or is_free(change, old self))
        and @all.has(if result { Change { ..change, is_included } } else { change })
    } else {
      @all.has(change)
    }
  }

  claim differ_only_in_ticks(@all, old @all)

  @put(Change { ..(@get(id) else return false), is_included })
}

// Includes a change, and leaves out whichever ones stood in its way.
pub fn Changes.include_instead(edit self, id: Id) {
  // The change is always ticked in, its rivals are ticked out, and the rest stay as they were.
  claim every chosen in old @all {
    if chosen.id == id {
      @all.has(Change { ..chosen, is_included: true })
        and every other in old @all { other.id == id or @all.has(giving_way(other, chosen)) }
    }
  }

  claim differ_only_in_ticks(@all, old @all)

  change = copy (@get(id) else return)
  rivals = @rivals(change)
  for at, rival in rivals {
    invariant every other in old @all {
      @all.has(if rivals[..at].has(other) { Change { ..other, is_included: false } } else { other })
    }

    invariant differ_only_in_ticks(@all, old @all)

    @put(Change { ..rival, is_included: false })
  }

  @put(Change { ..change, is_included: true })
}

spec fn giving_way(other: Change, chosen: Change) -> Change {
  if is_rival(other, chosen) { Change { ..other, is_included: false } } else { other }
}

pub fn Changes.remove(edit self, id: Id) {
  claim @all == (old @all).filter(change => change.id != id)

  @all.retain(change => change.id != id)
}

// Removes a change that's being adopted, and its rivals.
pub fn Changes.settle(edit self, change: Change) {
  claim @all == outliving(change, old @all)

  @all.retain(other => other.id != change.id and not other.clashes_with(change))
}

pub spec fn outliving(change: Change, proposals: [Change]) -> [Change] {
  proposals.filter(other => other.id != change.id and not share_a_part(other, change))
}
