// Finds the differences between a sheet and the parts list, and the heading that each goes under.
import ./changes { Change }
import ./outline { Listed, Named, Outline, Sent, key_of }
import ./pairing
import ./parts { Id, unsaved }
import ./updating { Update }

pub table Heading | label: Str     | starts_ticked: Bool {
  added           | "Added"        | true
  revised         | "Revised"      | true
  less_certain    | "Less certain" | false
  dropped         | "Dropped"      | false
  held            | "Held"         | false
}

// `held_by` has the titles of the changes that keep it from being ticked.
pub data Difference { update: Update, held_by: List<Text> = [] }

pub fn Difference.heading(self) -> Heading {
  if not @held_by.is_empty() { return :held }
  match @update {
    :add(_, _) => :added
    :revise(_, _) | :revise_assembly(_, _, _, _) => :revised
    :set_mass(_, _, _) => :less_certain
    :drop(_) => :dropped
  }
}

// Those of the assemblies, then of the part rows in the sheet's order, and then the dropped parts.
pub fn find(outline: Outline, proposals: [Change]) -> List<Difference> {
  claim every difference in result { is_within(difference.update, outline.covered) }

  var found = outline.named.filter_map(named => of_assembly(named))
  places = pairing.pair_off(outline.rows, outline.covered)
  for at, row in outline.rows {
    if places[at] is some(place) {
      found.append(of_pair(row, outline.covered[place]))
    } else {
      found.push(of_new_row(row, proposals))
    }
  }

  paired = Set.of(places)
  for at, listed in outline.covered {
    if not paired.has(at) { found.push(of_dropped(listed.part.id, proposals)) }
  }

  found
}

spec fn is_within(update: Update, covered: [Listed]) -> Bool {
  every id: Id {
    if updating.is_about_part(update, id) {
      any listed in covered { listed.part.id == id }
    }
  }
}

fn of_assembly(named: Named) -> Difference? {
  now = named.entry.over(named.assembly, :updating)
  if now == named.assembly { return none }
  Difference { update: :revise_assembly(now.id, now.name, now.reading, now.is_mirrored) }
}

fn of_pair(row: Sent, listed: Listed) -> List<Difference> {
  // A line that starts ticked never writes over a mass with one that's less well known.
  claim every difference in result {
    if difference.update is :revise(part, _) {
      (part.mass, part.maturity) == (listed.part.mass, listed.part.maturity)
        or ((part.mass, part.maturity) == (row.entry.mass, row.entry.maturity)
          and (listed.part.maturity == :estimated
            or part.maturity == :weighed
            or part.maturity == listed.part.maturity))
    } else {
      not difference.heading().starts_ticked
    }
  }

  // A sheet has no own allowances, so the listed one stays.
  claim every difference in result {
    if difference.update is :revise(part, _) { part.own_allowance == listed.part.own_allowance }
  }

  (entry, was) = (row.entry, listed.part)
  is_less_certain = Int(entry.maturity) < Int(was.maturity)
  var now = entry.over(was, :updating)
  if is_less_certain { (now.mass, now.maturity) = (was.mass, was.maturity) }

  var found = List<Difference>()
  stays = row.home.is_at(listed.within)
  if now != was or not stays {
    found.push(Difference { update: :revise(now, if stays { none } else { row.home }) })
  }

  if is_less_certain {
    found.push(Difference { update: :set_mass(was.id, entry.mass, entry.maturity) })
  }

  found
}

fn of_new_row(row: Sent, proposals: [Change]) -> Difference {
  name = key_of(row.entry.name)
  bringers = proposals.filter(change => change.adds.any(addition => {
    row.home.new.is_empty()
      and addition.assembly == row.home.within.last()
      and key_of(addition.part.name) == name
  }))

  Difference {
    update: :add(row.entry.as_new(unsaved), row.home),
    held_by: bringers.map(change => change.title),
  }
}

fn of_dropped(part: Id, proposals: [Change]) -> Difference {
  replacers = proposals.filter(change => change.replaces.has(part))
  Difference { update: :drop(part), held_by: replacers.map(change => change.title) }
}
