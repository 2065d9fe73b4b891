// How things stood when a change was adopted. The change answers for nothing after that, and its
// new parts start from these figures.
import ./balance { Hinge }
import ./changes { Change }
import ./counting { Line }
import ./design { Design }
import ./growth { Rates }
import ./parts { Assembly, Id }
import ./proposing
import ./tree { Spot }

// `within` has the assemblies that were around the line's part, from the outermost in.
pub data Placed { line: Line, within: List<Id> }

// `cleared` has the assemblies that lost their readings, as they were but without their items.
pub data Adoption {
  change: Id,
  taken_out: List<Placed>,
  put_in: List<Placed>,
  cleared: List<Assembly>,
  rates: Rates,
  hinge: Hinge,
}

// `before` is the design that the change is about to be adopted into.
pub fn Adoption.new(change: Change, before: Design) -> Adoption {
  // The record has just what the change was taking out and putting in while it was ticked.
  claim result.change == change.id and result.rates == before.rates and result.hinge == before.hinge
  claim result.taken_out.map(placed => placed.line) == design.lines_out(change, before.items)
  claim if tree.has_distinct_ids(before.items) {
    result.put_in.map(placed => placed.line) == design.lines_in(change, before.items)
  }

  record(change, before, placed_parts(before), tree.spots(before.items))
}

fn record(change: Change, before: Design, listed: [Placed], spots: Map<Id, Spot>) -> Adoption {
  claim result.taken_out.map(placed => placed.line)
    == listed.map(placed => placed.line).filter(line => change.replaces.has(line.part.id))
  claim result.put_in.map(placed => placed.line) == change.adds.map(
    addition => design.new_line(addition, tree.is_paired(spots, addition.assembly))
  )

  Adoption {
    change: change.id,
    taken_out: listed.filter(placed => change.replaces.has(placed.line.part.id)),
    put_in: change.adds.flat_map(addition => {
      within = tree.around(spots, addition.assembly)
      design.count_addition(addition, spots).map(line => Placed { line, within })
    }),
    cleared: proposing.outdated_readings(before.items, change)
      .map(assembly => Assembly { ..assembly, items: [] }),
    rates: before.rates,
    hinge: before.hinge,
  }
}

fn placed_parts(gear: Design) -> List<Placed> {
  claim result.map(placed => placed.line) == counting.lines_for(gear.items, false)

  spots = tree.spots(gear.items)
  counting.count(gear.items).map(line => Placed {
    line,
    within: spots.get(line.part.id)?.within else panic("every part has a spot"),
  })
}

pub fn between(before: Design, after: Design) -> List<Adoption> {
  after.adoptions.filter(adoption => not before.has_adoption(adoption.change))
}

// Older projects have adopted changes with no record. Each is taken to have been adopted straight
// after `issued`, the issue before it. An assembly that's newer than that is taken as it's found.
pub fn fill_in(edit gear: Design, issued: Design) {
  missing = gear.adopted.filter(change => not gear.has_adoption(change.id))
  if missing.is_empty() { return }

  var listed = placed_parts(issued), spots = tree.spots(gear.items)
  for id, spot in tree.spots(issued.items) { spots[id] = spot }
  for change in missing {
    if issued.adoptions.first_where(it => it.change == change.id) is some(earlier) {
      gear.adoptions.push(earlier)
    } else {
      assumed = record(change, issued, listed, spots)
      listed.extend(assumed.put_in)
      gear.adoptions.push(assumed)
    }
  }
}

// Whether adopting one of this design's changes could have left this record.
pub fn Adoption.is_sound(self, gear: Design) -> Bool {
  gear.adopted.any(change => change.id == @change)
    and @cleared.all(assembly => assembly.reading is not none)
    and (@taken_out + @put_in).all(placed => placed.line.grams <= heaviest_line)
    and @put_in.all(placed => placed.line.weighed_in is none)
    and @taken_out
      .filter_map(placed => placed.line.weighed_in)
      .all(id => @cleared.any(assembly => assembly.id == id))
}

// In grams, for the most pieces of the heaviest part on both sides.
const heaviest_line = 2 * 9999 * 100_000_000
