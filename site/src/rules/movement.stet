// Splits the movement between two designs among its causes, so that the pieces add up to the whole.
import ./adoption { Adoption }
import ./balance { Hinge, Point }
import ./changes { Change }
import ./counting { Line }
import ./design { Design, Ledger }
import ./dues { Column, amount, mass, mass_in }
import ./growth { Rates, with_growth }
import ./parts { Id }
import ./tree

part proofs/movement

pub type Cause = change(Id) | reading(Id) | part(Id) | rates | hinge

// A difference in basic and predicted grams, and in the moment with the gear extended and folded.
pub data Shift {
  basic: Int = 0,
  predicted: Int = 0,
  extended: Point = Point {},
  folded: Point = Point {},
}

pub fn Shift.plus(self, other: Shift) -> Shift {
  Shift {
    basic: @basic + other.basic,
    predicted: @predicted + other.predicted,
    extended: @extended.plus(other.extended),
    folded: @folded.plus(other.folded),
  }
}

fn Shift.reversed(self) -> Shift {
  Shift {
    basic: -@basic,
    predicted: -@predicted,
    extended: @extended.times(-1.0),
    folded: @folded.times(-1.0),
  }
}

// What these lines would add to an empty gear.
pub fn shift_of(lines: [Line], rates: Rates, hinge: Hinge) -> Shift {
  claim every column: Column { amount(result, column) == mass_in(lines, rates, column) }

  down = balance.load_of(balance.place(lines, rates, hinge, balance.extended))
  up = balance.load_of(balance.place(lines, rates, hinge, balance.folded))
  Shift {
    basic: lines.sum(line => line.grams),
    predicted: down.predicted(),
    extended: down.moment,
    folded: up.moment,
  }
}

// A design, with its ledger worked out.
pub type Version { pub readonly design: Design, pub readonly ledger: Ledger }
  claim design.is_ledger_of(@ledger, @design)

pub fn Version.new(take design: Design) -> Version { Version { ledger: design.ledger(), design } }

pub spec fn predicted(version: Version) -> Int {
  version.ledger.lines.sum(line => with_growth(line, version.design.rates))
}

pub spec fn explained(causes: Map<Cause, Shift>) -> Int {
  causes.values().sum(shift => shift.predicted)
}

pub spec fn told(causes: Map<Cause, Shift>, cause: Cause, column: Column) -> Int {
  if causes.get(cause) is some(shift) { amount(shift, column) } else { 0 }
}

// The rates and the hinge are changed first, on the earlier parts. Then every earlier line is taken
// off and every later one is put on, each under its cause, so that what's unchanged cancels. An
// adoption hands its parts over between the change and the list, at their figures of that moment.
pub fn by_cause(before: Version, after: Version) -> Map<Cause, Shift> {
  claim explained(result) == predicted(after) - predicted(before)
  claim if dues.are_comparable(before.design, after.design) {
    every cause: Cause {
      every column: Column {
        told(result, cause, column) == dues.due(cause, column, before, after)
      }
    }
  }

  blame = Blame(before, after)
  proof if dues.are_comparable(before.design, after.design) {
    both_split_fairly(before, after, blame)
  }

  add_up(
    repricing(before.ledger.lines, before.design.rates, before.design.hinge, blame)
      + reversed(postings_for(before.ledger, blame))
      + postings_for(after.ledger, blame)
      + handovers(blame)
  )
}

// A shift that one cause answers for.
data Posting { cause: Cause, shift: Shift }

spec fn posted(postings: [Posting]) -> Int { postings.sum(posting => posting.shift.predicted) }

spec fn under(postings: [Posting], cause: Cause, column: Column) -> Int {
  postings.sum(posting => if posting.cause == cause { amount(posting.shift, column) } else { 0 })
}

fn add_up(postings: [Posting]) -> Map<Cause, Shift> {
  claim explained(result) == posted(postings)
  claim every cause: Cause {
    every column: Column {
      told(result, cause, column) == under(postings, cause, column)
    }
  }

  var causes = Map<Cause, Shift>()
  for at, posting in postings {
    invariant every cause: Cause {
      every column: Column {
        told(causes, cause, column) == under(postings[..at], cause, column)
      }
    }

    causes[posting.cause] = posting.shift.plus(causes.get(posting.cause) else Shift {})
  }

  causes
}

fn reversed(postings: [Posting]) -> List<Posting> {
  claim posted(result) == -posted(postings)
  claim every cause: Cause {
    every column: Column {
      under(result, cause, column) == -under(postings, cause, column)
    }
  }

  postings.map(posting => Posting { ..posting, shift: posting.shift.reversed() })
}

// What these lines gain in going from these rates and this hinge to the later design's.
fn repricing(lines: [Line], rates: Rates, hinge: Hinge, blame: Blame) -> List<Posting> {
  claim posted(result)
    == lines.sum(line => with_growth(line, blame.rates))
      - lines.sum(line => with_growth(line, rates))
  claim every cause: Cause {
    every column: Column {
      under(result, cause, column)
        == if cause == :rates {
          mass_in(lines, blame.rates, column) - mass_in(lines, rates, column)
        } else {
          0
        }
    }
  }

  as_it_was = shift_of(lines, rates, hinge)
  repriced = shift_of(lines, blame.rates, hinge)
  rehinged = shift_of(lines, blame.rates, blame.hinge)
  [
    Posting { cause: :rates, shift: repriced.plus(as_it_was.reversed()) },
    Posting { cause: :hinge, shift: rehinged.plus(repriced.reversed()) },
  ]
}

// Posts a line under a cause. An adopted change doesn't answer for later rates or a later hinge.
fn post(line: Line, cause: Cause, blame: Blame) -> List<Posting> {
  claim posted(result) == with_growth(line, blame.rates)
  claim if blame.span.adoptions.is_empty() {
    every other: Cause {
      every column: Column {
        under(result, other, column)
          == if other == cause { mass(line, blame.rates, column) } else { 0 }
      }
    }
  }

  if blame.span.adoptions.first_where(it => cause == :change(it.change)) is some(adopted) {
    return [Posting { cause, shift: shift_of([line], adopted.rates, adopted.hinge) }]
      + repricing([line], adopted.rates, adopted.hinge, blame)
  }

  [Posting { cause, shift: shift_of([line], blame.rates, blame.hinge) }]
}

fn transfer(line: Line, from: Cause, to: Cause, blame: Blame) -> List<Posting> {
  claim posted(result) == 0

  post(line, to, blame) + reversed(post(line, from, blame))
}

// Splits one ledger's total among the causes.
fn postings_for(ledger: Ledger, blame: Blame) -> List<Posting> {
  claim posted(result) == ledger.lines.sum(line => with_growth(line, blame.rates))

  claim if blame.span.adoptions.is_empty() {
    every cause: Cause {
      every column: Column {
        under(result, cause, column) == split(ledger, blame, cause, column)
      }
    }
  }

  var postings = List<Posting>()
  for at, line in ledger.lines {
    invariant if blame.span.adoptions.is_empty() {
      every cause: Cause {
        every column: Column {
          under(postings, cause, column) == blamed(ledger.lines[..at], ledger, blame, cause, column)
        }
      }
    }

    postings.append(post(line, blame.cause_in(ledger, line), blame))
  }

  // A replaced part is still on the list, and it's the change that gets the credit for its going.
  for at, effect in ledger.effects {
    invariant if blame.span.adoptions.is_empty() {
      every cause: Cause {
        every column: Column {
          under(postings, cause, column)
            == blamed(ledger.lines, ledger, blame, cause, column)
              + credited(ledger.effects[..at], ledger, blame, cause, column)
        }
      }
    }

    if not effect.change.is_included { continue }
    spec earlier = postings
    for done, line in effect.taken_out {
      invariant if blame.span.adoptions.is_empty() {
        every cause: Cause {
          every column: Column {
            under(postings, cause, column)
              == under(earlier, cause, column) + given_back(
                effect.taken_out[..done],
                effect.change.id,
                ledger,
                blame,
                cause,
                column,
              )
          }
        }
      }

      postings.append(
        transfer(line, :change(effect.change.id), blame.cause_in(ledger, line), blame)
      )
    }
  }

  postings
}

// What an adoption takes out ends its time on the list there, and what it puts in begins.
fn handovers(blame: Blame) -> List<Posting> {
  claim posted(result) == 0
  claim if blame.span.adoptions.is_empty() { result.is_empty() }

  var postings = List<Posting>()
  for adopted in blame.span.adoptions {
    change = Cause.change(adopted.change)
    for gone in adopted.taken_out {
      postings.append(
        transfer(gone.line, change, blame.cause_of(gone.line.part.id, gone.within), blame)
      )
    }

    for new in adopted.put_in {
      postings.append(
        transfer(new.line, blame.cause_of(new.line.part.id, new.within), change, blame)
      )
    }
  }

  postings
}

// Each part that was on the list at any time between two designs, as it was `first` and `last`. A
// part that was added by hand has no first line, and one that was deleted has no last.
pub data Span { adoptions: List<Adoption>, first: Map<Id, Line>, last: Map<Id, Line> }

pub fn Span.new(before: Version, after: Version) -> Span {
  claim if dues.are_comparable(before.design, after.design) {
    result.adoptions.is_empty()
      and indexes(result.first, before.ledger.listed)
      and indexes(result.last, after.ledger.listed)
  }

  adoptions = adoption.between(before.design, after.design)
  put_in = adoptions.flat_map(it => it.put_in).map(placed => placed.line)
  taken_out = adoptions.flat_map(it => it.taken_out).map(placed => placed.line)
  Span {
    adoptions,
    first: Map.of(before.ledger.listed + put_in, line => (line.part.id, line)),
    last: Map.of(after.ledger.listed + taken_out, line => (line.part.id, line)),
  }
}

// Whether a part had a share of this assembly's reading, at first or at last.
pub fn Span.counts_under(self, part: Id, assembly: Id) -> Bool {
  @first.get(part)?.weighed_in == assembly or @last.get(part)?.weighed_in == assembly
}

// `proposed` gives the change that brings a part, and `replaced` the one that keeps a part out all
// along. The rates and the hinge are the later design's.
type Blame { span: Span, proposed: Map<Id, Id>, replaced: Map<Id, Id>, rates: Rates, hinge: Hinge }

fn Blame.new(before: Version, after: Version) -> Blame {
  claim result.rates == after.design.rates
  claim if dues.are_comparable(before.design, after.design) { is_fair(result, before, after) }

  (earlier, later) = (before.ledger.included(), after.ledger.included())
  (proposed, replaced) = (bringers(earlier + later), keepers(earlier, later + after.design.adopted))
  proof if dues.are_comparable(before.design, after.design) {
    finds_the_bringers(proposed, before.design, after.design)
    prove every part: Id {
      replaced.get(part) == dues.keeper(part, before.design, after.design)
    } by {
      finds_the_keepers(replaced, before.design, after.design, part)
    }
  }

  Blame {
    span: Span(before, after),
    proposed,
    replaced,
    rates: after.design.rates,
    hinge: after.design.hinge,
  }
}

fn bringers(proposals: [Change]) -> Map<Id, Id> {
  claim are_bringers(result, proposals)

  var found = Map<Id, Id>()
  for change in proposals {
    for addition in change.adds { found[addition.part.id] = change.id }
  }

  found
}

// A new figure for a part that's replaced in both designs moves nothing, and shouldn't be listed.
fn keepers(earlier: [Change], later: [Change]) -> Map<Id, Id> {
  claim are_keepers(result, earlier, later)

  var found = Map<Id, Id>()
  for at, change in later {
    invariant are_keepers(found, earlier, later[..at])

    was = earlier.first_where(other => other.id == change.id) else continue
    again = change.replaces.filter(id => was.replaces.has(id))
    spec so_far = found
    for done, part in again {
      invariant every id: Id {
        found.get(id) == if again[..done].has(id) { some(change.id) } else { so_far.get(id) }
      }

      found[part] = change.id
    }
  }

  found
}

fn Blame.cause_in(self, ledger: Ledger, line: Line) -> Cause {
  claim result == cause_for(line.part.id, ledger, self)

  if ledger.spots.get(line.part.id) is some(spot) { return @cause_of(line.part.id, spot.within) }
  :change(@proposed.get(line.part.id) else panic("a part that isn't listed is a change's"))
}

// The cause that answers for a listed part, while it's within these assemblies.
fn Blame.cause_of(self, part: Id, within: [Id]) -> Cause {
  if @replaced.get(part) is some(change) { return :change(change) }
  assembly = within.first_where(id => @span.counts_under(part, id)) else return :part(part)
  :reading(assembly)
}

// How far a shift takes the balance point, in millimeters.
pub data Drift { extended: Point, folded: Point }

// This is a shift's moment about the earlier balance point, over the later mass, so the causes'
// drifts add up to the whole. It's none if either design has no mass.
pub fn Shift.drift(self, before: Shift, after: Shift) -> Drift? {
  if before.predicted <= 0 or after.predicted <= 0 { return none }
  (share, scale) = (F64(@predicted) / F64(before.predicted), 1.0 / F64(after.predicted))
  Drift {
    extended: @extended.minus(before.extended.times(share)).times(scale),
    folded: @folded.minus(before.folded.times(share)).times(scale),
  }
}

pub fn Version.whole(self) -> Shift { shift_of(@ledger.lines, @design.rates, @design.hinge) }

// How far the balance point went in all. Working this out afresh keeps the causes' rounding out.
pub fn whole_drift(before: Version, after: Version) -> Drift? {
  after.whole().drift(before.whole(), after.whole())
}
