// Puts into words what has happened to a reading and its parts between two designs.
import ./adoption { Placed }
import ./figures { as_typed }
import ./movement { Cause, Shift, Span, Version }
import ./parts { Id, Mass, Part }
import ./tree

// What became of the reading itself, which is nothing if it's the same one. `cleared` is the last
// that an adoption cleared in between.
pub fn of_weighing(was: Mass?, now: Mass?, cleared: Mass?) -> List<Text> {
  match (was, now, cleared) {
    (none, none, some(brief)) => [
      "Weighed whole, at {as_typed(brief)} kg, until a change was adopted",
    ]
    (none, some(new), _) => ["Weighed whole, at {as_typed(new)} kg"]
    (some(earlier), none, _) => ["Reading of {as_typed(earlier)} kg withdrawn"]
    (some(earlier), some(new), _) if earlier != new or cleared is not none => [
      "Weighed again, {as_typed(earlier)} → {as_typed(new)} kg",
    ]
    else => []
  }
}

// A few words for each kind of difference in its parts. The reading's line has the grams for all of
// them, since nothing records whether they came before the reading or after. A part that's a cause
// of its own is left out.
pub fn of_parts(
  assembly: Id,
  before: Version,
  after: Version,
  span: Span,
  causes: Map<Cause, Shift>,
) -> List<Text> {
  var first = placed_within(assembly, before, span.adoptions.flat_map(it => it.put_in))
  var last = placed_within(assembly, after, span.adoptions.flat_map(it => it.taken_out))
  first.retain((id, _) => span.counts_under(id, assembly) and not causes.has(:part(id)))
  last.retain((id, _) => span.counts_under(id, assembly) and not causes.has(:part(id)))
  inner = Set.of((first.values() + last.values()).flat_map(placed => placed.within))
  stayed = first.values().filter_map(was => (was, copy (try last.get(was.line.part.id))))
  [
    tally(last.size - stayed.size, "added"),
    tally(first.size - stayed.size, "removed"),
    tally(stayed.count(((was, now)) => is_revised(was.line.part, now.line.part)), "revised"),
    tally(stayed.count(((was, now)) => was.within != now.within), "regrouped"),
    tally(stayed.count(((was, now)) => was.line.sides < now.line.sides), "now on both sides"),
    tally(stayed.count(((was, now)) => was.line.sides > now.line.sides), "now on one side"),
  ].filter_map(words => words) + inner_weighings(assembly, inner, before, after)
}

fn tally(count: Int, what: Str) -> Text? {
  if count == 0 { none } else { "{count.with_noun("part")} {what}" }
}

// A version's parts in an assembly, and those of `adopted`, each with the assemblies in between.
fn placed_within(assembly: Id, version: Version, adopted: [Placed]) -> Map<Id, Placed> {
  var found = Map<Id, Placed>()
  for line in version.ledger.listed {
    within = below(assembly, version.ledger.spots[line.part.id].within) else continue
    found[line.part.id] = Placed { line, within }
  }

  for placed in adopted {
    within = below(assembly, placed.within) else continue
    found[placed.line.part.id] = Placed { ..placed, within }
  }

  found
}

fn below(assembly: Id, within: [Id]) -> List<Id>? { copy within[(try within.find(assembly)) + 1..] }

// `inner` has the assemblies that hold any of the reading's parts, or did.
fn inner_weighings(assembly: Id, inner: Set<Id>, before: Version, after: Version) -> List<Text> {
  var found = List<Text>()
  for id, spot in after.ledger.spots {
    if not inner.has(id) or not spot.within.has(assembly) { continue }
    reading = reading_of(id, after)
    if reading == reading_of(id, before) { continue }
    news = reading.map(kg => "weighed at {as_typed(kg)} kg") else "no longer weighed"
    found.push("“{spot.name}” {news}")
  }

  found
}

fn reading_of(id: Id, version: Version) -> Mass? {
  tree.find_assembly(version.design.items, id)?.reading
}

fn is_revised(was: Part, now: Part) -> Bool {
  Part { ..was, name: now.name, number: now.number, is_mirrored: now.is_mirrored } != now
}
