// The geometry of the drawings: what each one looks along, and how the gear is fitted into it.
import ./balance { Lump, Point, extended, folded }
import ./design { Design }
import ./counting { Line }

pub table Viewpoint | title: Str      | across: Str {
  behind            | "From behind"   | "Y"
  left              | "From the left" | "X"
}

fn Viewpoint.across_of(self, point: Point) -> F64 {
  if self is :behind { point.y } else { point.x }
}

// A drawing's size in its own units, the point of the gear in its middle, and its units to a mm.
pub data Frame { viewpoint: Viewpoint, width: F64, height: F64, across: F64, up: F64, scale: F64 }

// The room for the largest circle, and for the grid's numbers.
const border = 38.0

// Returns the frame that shows all of these points as large as it can.
pub fn fit(points: [Point], viewpoint: Viewpoint, width: F64, height: F64) -> Frame {
  (across, wide) = middle_and_span(points.map(point => viewpoint.across_of(point)))
  (up, high) = middle_and_span(points.map(point => point.z))
  scale = min((width - 2.0 * border) / wide, (height - 2.0 * border) / high)
  Frame { viewpoint, width, height, across, up, scale }
}

// A span is at least a meter, so that a single part still has a scale.
fn middle_and_span(values: [F64]) -> (F64, F64) {
  var low = values.first() else 0.0
  var high = low
  for value in values { (low, high) = (min(low, value), max(high, value)) }
  ((low + high) / 2.0, max(high - low, 1000.0))
}

pub fn Frame.x(self, point: Point) -> F64 {
  (@width / 2.0 + (@viewpoint.across_of(point) - @across) * @scale).round_to(1)
}

pub fn Frame.y(self, point: Point) -> F64 { (@height / 2.0 - (point.z - @up) * @scale).round_to(1) }

// The points as an SVG polyline takes them.
pub fn Frame.trace(self, points: [Point]) -> Text {
  points.map(point => "{@x(point)},{@y(point)}").join(" ")
}

// The whole meters at which to draw the grid across a length of the drawing.
pub fn Frame.meters(self, middle: F64, length: F64) -> List<Int> {
  step = [1, 2, 5, 10, 20].first_where(meters => F64(meters) * 1000.0 * @scale >= 32.0) else 50
  reach = (length / 2.0 - 14.0) / @scale
  first = ((middle - reach) / 1000.0).ceil().to_int_clamped(-10_000, 10_000)
  last = ((middle + reach) / 1000.0).floor().to_int_clamped(-10_000, 10_000)
  List.filled_by(max(last - first + 1, 0), at => first + at).filter(meters => meters % step == 0)
}

// A circle's area follows its mass, down to the smallest that can be seen. `heaviest` is in half
// grams.
pub fn radius(lump: Lump, heaviest: Int) -> F64 {
  max(21.0 * (F64(lump.half_grams) / F64(max(heaviest, 1))).sqrt(), 2.0).round_to(1)
}

// A circle in a drawing's own units.
pub data Disc { x: F64, y: F64, radius: F64 }

// The circles of the parts and of the balance point, with the gear extended and folded.
pub fn discs(design: Design, lines: [Line], frame: Frame) -> List<Disc> {
  var found = List<Disc>()
  for travel in [extended, folded] {
    lumps = balance.place(lines, design.rates, design.hinge, travel)
    heaviest = lumps.map(lump => lump.half_grams).max() else 0
    for lump in lumps { found.push(frame.disc(lump.at, radius(lump, heaviest))) }
    if balance.load_of(lumps).center() is some(center) { found.push(frame.disc(center, 8.0)) }
  }

  found
}

fn Frame.disc(self, at: Point, radius: F64) -> Disc { Disc { x: @x(at), y: @y(at), radius } }

// Where a label meets its mark's line, from the middle of the mark. It runs on away from the mark.
pub data Offset { x: F64, y: F64 }

pub fn Offset.beside(is_above: Bool) -> Offset {
  Offset { x: 13.0, y: if is_above { -5.0 } else { 6.0 } }
}

// Returns the nearest place for a label, of those that cover the fewest discs.
pub fn Frame.clearest(self, mark: Point, is_above: Bool, discs: [Disc]) -> Offset {
  // A phone enlarges the text of a broad drawing, so a label's room goes by the drawing's width.
  (length, half_height) = (@width * 0.23, @width * 0.028)
  beside = Offset.beside(is_above)
  var places = List<(Int, Offset)>()
  for rise in 0..4 {
    down = beside.y + (F64(rise) * 10.0).copysign(beside.y)
    y = @y(mark) + down
    if not 26.0 <= y <= @height - 20.0 { continue }
    level = discs.filter(disc => (disc.y - y).abs() < disc.radius + half_height)
    for step in 0..15 {
      for side in [1.0, -1.0] {
        across = side * (beside.x + F64(step) * 5.0)
        x = @x(mark) + across + side * length / 2.0
        if not 18.0 + length / 2.0 <= x <= @width - length / 2.0 { continue }
        covered = level.count(disc => (disc.x - x).abs() < disc.radius + length / 2.0 + 4.0)
        places.push((covered, Offset { x: across, y: down }))
      }
    }
  }

  places.min_by(((covered, offset)) => (covered, offset.x.hypot(offset.y)))?.1
    else panic("a mark is inside its frame, which has room on one side of it")
}

// The stops along the gear's travel at which a path is drawn.
pub fn stops() -> List<F64> { List.filled_by(13, at => F64(at) / 12.0) }

// Every place that a part or a hinge reaches, so that a frame stays still while the gear folds.
pub fn reach(design: Design, lines: [Line]) -> List<Point> {
  lumps = stops().flat_map(travel => balance.place(lines, design.rates, design.hinge, travel))
  lumps.map(lump => lump.at) + legs(design, lines).map(leg => leg.pivot)
}

// A stick that stands for a leg. It runs from the hinge, through the middle of the mass that
// swings, for as far as that goes.
pub data Leg { pivot: Point, foot: Point }

pub fn legs(design: Design, lines: [Line]) -> List<Leg> {
  hinge = design.hinge
  swinging = balance.place(lines.filter(line => line.part.swings), design.rates, hinge, extended)
  right = leg_of(swinging.filter(lump => not hinge.is_on_left(lump.at)), hinge.pivot())
  left = leg_of(swinging.filter(lump => hinge.is_on_left(lump.at)), hinge.pivot().mirrored())
  [right, left].filter_map(leg => leg)
}

fn leg_of(lumps: [Lump], pivot: Point) -> Leg? {
  arm = (try balance.load_of(lumps).center()).minus(pivot)
  if dot(arm, arm) < 1.0 { return Leg { pivot, foot: pivot } }

  var length = 1.0
  for lump in lumps {
    length = max(length, dot(lump.at.minus(pivot), arm) / dot(arm, arm))
  }

  Leg { pivot, foot: pivot.plus(arm.times(length)) }
}

fn dot(one: Point, other: Point) -> F64 { one.x * other.x + one.y * other.y + one.z * other.z }
