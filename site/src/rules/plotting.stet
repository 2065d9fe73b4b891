// The geometry of the drawings: what each one looks along, and how the gear is fitted into it.
import ./balance { Lump, Point, extended }
import ./design { Design }
import ./counting { Line }

pub table Viewpoint | title: Str      | across: Str {
  behind            | "From behind"   | "Y"
  left              | "From the left" | "X"
}

fn Viewpoint.across_of(self, point: Point) -> F64 {
  if self is :behind { point.y } else { point.x }
}

// A drawing's size in its own units, the point of the gear in its middle, and its units to a mm.
pub data Frame { viewpoint: Viewpoint, width: F64, height: F64, across: F64, up: F64, scale: F64 }

// The room for the largest circle, and for the grid's numbers.
const border = 38.0

// Returns the frame that shows all of these points as large as it can.
pub fn fit(points: [Point], viewpoint: Viewpoint, width: F64, height: F64) -> Frame {
  (across, wide) = middle_and_span(points.map(point => viewpoint.across_of(point)))
  (up, high) = middle_and_span(points.map(point => point.z))
  scale = min((width - 2.0 * border) / wide, (height - 2.0 * border) / high)
  Frame { viewpoint, width, height, across, up, scale }
}

// A span is at least a meter, so that a single part still has a scale.
fn middle_and_span(values: [F64]) -> (F64, F64) {
  var low = values.first() else 0.0
  var high = low
  for value in values { (low, high) = (min(low, value), max(high, value)) }
  ((low + high) / 2.0, max(high - low, 1000.0))
}

pub fn Frame.x(self, point: Point) -> F64 {
  (@width / 2.0 + (@viewpoint.across_of(point) - @across) * @scale).round_to(1)
}

pub fn Frame.y(self, point: Point) -> F64 { (@height / 2.0 - (point.z - @up) * @scale).round_to(1) }

// The points as an SVG polyline takes them.
pub fn Frame.trace(self, points: [Point]) -> Text {
  points.map(point => "{@x(point)},{@y(point)}").join(" ")
}

// The whole meters at which to draw the grid across a length of the drawing.
pub fn Frame.meters(self, middle: F64, length: F64) -> List<Int> {
  step = [1, 2, 5, 10, 20].first_where(meters => F64(meters) * 1000.0 * @scale >= 32.0) else 50
  reach = (length / 2.0 - 14.0) / @scale
  first = ((middle - reach) / 1000.0).ceil().to_int_clamped(-10_000, 10_000)
  last = ((middle + reach) / 1000.0).floor().to_int_clamped(-10_000, 10_000)
  List.filled_by(max(last - first + 1, 0), at => first + at).filter(meters => meters % step == 0)
}

// A circle's area follows its mass, down to the smallest that can be seen. `heaviest` is in half
// grams.
pub fn radius(lump: Lump, heaviest: Int) -> F64 {
  max(21.0 * (F64(lump.half_grams) / F64(max(heaviest, 1))).sqrt(), 2.0).round_to(1)
}

// The stops along the gear's travel at which a path is drawn.
pub fn stops() -> List<F64> { List.filled_by(13, at => F64(at) / 12.0) }

// Every place that a part or a hinge reaches, so that a frame stays still while the gear folds.
pub fn reach(design: Design, lines: [Line]) -> List<Point> {
  lumps = stops().flat_map(travel => balance.place(lines, design.rates, design.hinge, travel))
  lumps.map(lump => lump.at) + legs(design, lines).map(leg => leg.pivot)
}

// A stick that stands for a leg. It runs from the hinge, through the middle of the mass that
// swings, for as far as that goes.
pub data Leg { pivot: Point, foot: Point }

pub fn legs(design: Design, lines: [Line]) -> List<Leg> {
  hinge = design.hinge
  swinging = balance.place(lines.filter(line => line.part.swings), design.rates, hinge, extended)
  right = leg_of(swinging.filter(lump => not hinge.is_on_left(lump.at)), hinge.pivot())
  left = leg_of(swinging.filter(lump => hinge.is_on_left(lump.at)), hinge.pivot().mirrored())
  [right, left].filter_map(leg => leg)
}

fn leg_of(lumps: [Lump], pivot: Point) -> Leg? {
  arm = (try balance.load_of(lumps).center()).minus(pivot)
  if dot(arm, arm) < 1.0 { return Leg { pivot, foot: pivot } }

  var length = 1.0
  for lump in lumps {
    length = max(length, dot(lump.at.minus(pivot), arm) / dot(arm, arm))
  }

  Leg { pivot, foot: pivot.plus(arm.times(length)) }
}

fn dot(one: Point, other: Point) -> F64 { one.x * other.x + one.y * other.y + one.z * other.z }
