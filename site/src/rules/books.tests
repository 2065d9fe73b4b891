// Keeps books by hand as a gear is edited, and holds the statement to them. A statement sees only
// the two ends and the records of adoptions, so the two have no way of working in common.
import ./balance { Hinge }
import ./design { Design }
import ./drawn { Edits }
import ./growth { Rates }
import ./movement { Cause, Version }
import ./parts { Id }
import ./plain { Figures, Piece }
import ./story { Step }

// `first` and `last` have each part as its time on the list began and ended, and `moved` has what
// each part and change has gained since the issue.
type Books {
  issued: Design,
  first: Map<Id, Piece>,
  last: Map<Id, Piece> = Map(),
  moved: Map<Cause, Figures> = Map(),
}

fn Books.new(issued: Design) -> Books {
  Books { issued, first: Map.of(plain.listed(issued), piece => (piece.part.id, piece)) }
}

// What each listed part and each ticked change counts for.
fn accounts(gear: Design) -> Map<Cause, Figures> {
  listed = plain.listed(gear)
  var found = Map.of(listed, piece => (Cause.part(piece.part.id), plain.figures_of([piece], gear)))
  for change in gear.changes.all.filter(it => it.is_included) {
    replaced = listed.filter(piece => change.replaces.has(piece.part.id))
    found[:change(change.id)] =
      plain.figures_of(plain.brought_by(change, gear), gear).minus(plain.figures_of(replaced, gear))
  }

  found
}

fn book(edit moved: Map<Cause, Figures>, cause: Cause, figures: Figures, sign: Int = 1) {
  moved[cause] = (moved.get(cause) else Figures {}).plus(figures, sign: sign)
}

// New rates or a new hinge are charged on the whole gear as it stands.
fn Books.charge(edit self, cause: Cause, before: Design, after: Design) {
  book(edit @moved, cause, plain.figures_of(plain.fitted(before), after))
  book(edit @moved, cause, plain.figures_of(plain.fitted(before), before), sign: -1)
}

// Adopting a change moves nothing for it, or for the parts that it takes out and puts in.
fn Books.enter(edit self, before: Design, after: Design) {
  var closed = List<Cause>()
  for change in after.adopted[before.adopted.size..] {
    closed.push(:change(change.id))
    for piece in plain.listed(before).filter(it => change.replaces.has(it.part.id)) {
      closed.push(:part(piece.part.id))
      @last[piece.part.id] = piece
    }

    for piece in plain.brought_by(change, before) {
      closed.push(:part(piece.part.id))
      @first[piece.part.id] = piece
    }
  }

  for (gear, sign) in [(before, -1), (after, 1)] {
    for cause, figures in accounts(gear) {
      if not closed.has(cause) { book(edit @moved, cause, figures, sign: sign) }
    }
  }
}

// The line that each cause should have. `places` has the assemblies around every part there's been.
fn Books.lines(self, now: Design, places: Map<Id, List<Id>>) -> Map<Cause, Figures> {
  var lines = Map<Cause, Figures>()
  for account, figures in @moved {
    cause = if account is :part(id) { @answering_for(id, places[id], now) } else { account }
    book(edit lines, cause, figures)
  }

  lines
}

fn Books.answering_for(self, part: Id, around: [Id], now: Design) -> Cause {
  // A part that one change has kept out all along has moved nothing.
  for change in now.changes.all.filter(it => it.is_included) + now.adopted {
    was = @issued.changes.get(change.id) else continue
    if was.is_included and was.replaces.has(part) and change.replaces.has(part) {
      return :change(change.id)
    }
  }

  first = @first.get(part)
  last = plain.listed(now).first_where(piece => piece.part.id == part) else @last.get(part)

  // A reading is only for the parts that count under it now, or did at the issue.
  readings = [first?.reading, last?.reading]
  if around.first_where(id => readings.has(id)) is some(id) { :reading(id) } else { :part(part) }
}

fn figures_in(step: Step) -> Figures {
  (down, up) = (step.shift.extended, step.shift.folded)
  moments = [down.x, down.y, down.z, up.x, up.y, up.z]
  Figures { basic: step.shift.basic, predicted: step.shift.predicted, moments }
}

// The moments are in floating point, so they're compared to the gram-millimeter.
fn expect_same(cause: Cause, told: Figures, booked: Figures) {
  expect (cause, told.basic, told.predicted) == (cause, booked.basic, booked.predicted)
  expect told.minus(booked).moments.all(gap => gap.abs() < 1.0)
}

fn whole_of(gear: Design) -> Figures { plain.figures_of(plain.fitted(gear), gear) }

// A cause's drift is the lever arm that would give the whole of the later gear the cause's moment
// about the earlier balance point.
fn expect_drift(step: Step, before: Figures, after: Figures) {
  expect (step.drift is none) == (before.predicted == 0 or after.predicted == 0)
  drift = step.drift else return
  (down, up) = (drift.extended, drift.folded)
  for at, arm in [down.x, down.y, down.z, up.x, up.y, up.z] {
    center = before.moments[at] / F64(before.predicted)
    moment = figures_in(step).moments[at] - F64(step.shift.predicted) * center
    expect (arm * F64(after.predicted) - moment).abs() < 1.0
  }
}

test "every line of a statement is what books kept by hand say, in mass and in balance" (
  before_issue: Edits,
  settings: (Rates, Hinge)?,
  since_issue: Edits,
) {
  set_time_limit(120s)
  var gear = drawn.gear_after(before_issue), books = Books(gear.design)
  issued = Version(gear.design)
  if settings is some((rates, hinge)) {
    gear.design.rates = rates
    books.charge(:rates, issued.design, gear.design)
    repriced = copy gear.design
    gear.design.hinge = hinge
    books.charge(:hinge, repriced, gear.design)
  }

  var places = Map.of(plain.listed(gear.design), piece => (piece.part.id, piece.around))

  // The books can't follow a move, or new settings after an adoption.
  for step in since_issue.filter(it => it.is_in_place()) {
    earlier = copy gear.design
    drawn.make(edit gear, step)
    books.enter(earlier, gear.design)
    for piece in plain.listed(gear.design) { places[piece.part.id] = piece.around }

    booked = books.lines(gear.design, places)
    steps = story.steps(issued, Version(gear.design))
    told = Map.of(steps, it => (it.cause, figures_in(it)))
    expect told.size == steps.size
    for line in steps {
      expect_drift(line, whole_of(issued.design), whole_of(gear.design))
    }

    for cause in booked.keys() + told.keys() {
      expect_same(cause, told.get(cause) else Figures {}, booked.get(cause) else Figures {})
    }
  }
}
