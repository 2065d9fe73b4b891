// Where the mass is, with the gear extended, folded or on its way.
import ./counting { Line }
import ./growth { Rates }
import ./parts { Id, Maturity, Part, Position }

pub type Degrees = Int where 0 <= it <= 180, "Enter whole degrees from 0 to 180."

// The way that a hanging leg swings. `sign` is that of its turn, on the right-hand side.
pub table Swing | label: Str | is_sideways: Bool | sign: F64 {
  inboard       | "Inboard"  | true              | 1.0
  outboard      | "Outboard" | true              | -1.0
  forward       | "Forward"  | false             | 1.0
  aft           | "Aft"      | false             | -1.0
}

// The hinge of one leg. The other leg's is its mirror image.
pub data Hinge { at: Position, swing: Swing, degrees: Degrees }

// How much of its travel the gear has made.
pub const extended = 0.0
pub const folded = 1.0

// In millimeters.
pub data Point { x: F64 = 0.0, y: F64 = 0.0, z: F64 = 0.0 }

pub fn Point.at(position: Position) -> Point {
  Point { x: F64(position.x), y: F64(position.y), z: F64(position.z) }
}

pub fn Point.mirrored(self) -> Point { Point { ..self, y: -@y } }

pub fn Point.times(self, factor: F64) -> Point {
  Point { x: @x * factor, y: @y * factor, z: @z * factor }
}

pub fn Point.plus(self, other: Point) -> Point {
  Point { x: @x + other.x, y: @y + other.y, z: @z + other.z }
}

pub fn Point.minus(self, other: Point) -> Point { @plus(other.times(-1.0)) }

// The hinge on the right of the aircraft, whichever one was entered.
pub fn Hinge.pivot(self) -> Point { Point { ..Point.at(@at), y: F64(@at.y.abs()) } }

// A hinge on the centerline is a single leg's, so then there's no left leg.
fn Hinge.has_two_legs(self) -> Bool { @at.y != 0 }

pub fn Hinge.is_on_left(self, point: Point) -> Bool { point.y < 0.0 and @has_two_legs() }

// Turns a point about the hinge of the leg that it's on.
pub fn Hinge.turn(self, point: Point, travel: F64) -> Point {
  if @is_on_left(point) { return @turn_on_right(point.mirrored(), travel).mirrored() }
  @turn_on_right(point, travel)
}

fn Hinge.turn_on_right(self, point: Point, travel: F64) -> Point {
  angle = (F64(@degrees) * travel * @swing.sign).to_radians()
  (sine, cosine) = (angle.sin(), angle.cos())
  arm = point.minus(@pivot())
  turned = if @swing.is_sideways {
    Point { ..arm, y: arm.y * cosine + arm.z * sine, z: arm.z * cosine - arm.y * sine }
  } else {
    Point { ..arm, x: arm.x * cosine + arm.z * sine, z: arm.z * cosine - arm.x * sine }
  }

  @pivot().plus(turned)
}

pub fn Hinge.position_of(self, part: Part, travel: F64) -> Point {
  if part.swings { @turn(Point.at(part.at), travel) } else { Point.at(part.at) }
}

// A mirrored part's twin is on the other leg if there is one, and otherwise swings with this one.
fn Hinge.position_of_twin(self, part: Part, travel: F64) -> Point {
  if @has_two_legs() or not part.swings { return @position_of(part, travel).mirrored() }
  @turn(Point.at(part.at).mirrored(), travel)
}

// A part's predicted mass on one side, in half grams so that a pair can share an odd gram. A twin
// is the mirror image of the one that was entered.
pub data Lump { id: Id, is_twin: Bool, half_grams: Int, maturity: Maturity, at: Point }

// Puts each line where it is at this point in the gear's travel.
pub fn place(lines: [Line], rates: Rates, hinge: Hinge, travel: F64) -> List<Lump> {
  claim result.sum(lump => lump.half_grams)
    == 2 * lines.sum(line => growth.with_growth(line, rates))
  claim result.size == lines.sum(line => line.sides)

  // The twins have exactly half of all that's mirrored, so no rounding tips the gear to one side.
  claim result.filter(lump => lump.is_twin).sum(lump => lump.half_grams)
    == growth.predicted_in(lines.filter(line => line.sides == 2), rates)

  var lumps = List<Lump>()
  for line in lines {
    lump = Lump {
      id: line.part.id,
      is_twin: false,
      half_grams: 2 * rates.predicted(line) / line.sides,
      maturity: line.maturity(),
      at: hinge.position_of(line.part, travel),
    }

    lumps.push(lump)
    if line.sides == 2 {
      lumps.push(Lump { ..lump, is_twin: true, at: hinge.position_of_twin(line.part, travel) })
    }
  }

  lumps
}

// A predicted mass, and its moment about the origin in gram-millimeters.
pub data Load { half_grams: Int = 0, moment: Point = Point {} }

pub fn Load.predicted(self) -> Int { @half_grams / 2 }

pub fn load_of(lumps: [Lump]) -> Load {
  claim result.half_grams == lumps.sum(lump => lump.half_grams)

  var load = Load {}
  for lump in lumps {
    load.half_grams += lump.half_grams
    load.moment = load.moment.plus(lump.at.times(F64(lump.half_grams) / 2.0))
  }

  load
}

pub proof fn folding_keeps_the_mass(lines: [Line], rates: Rates, hinge: Hinge, travel: F64) {
  claim load_of(place(lines, rates, hinge, travel)).half_grams
    == load_of(place(lines, rates, hinge, extended)).half_grams
}

// The balance point, or none if there's no mass to balance.
pub fn Load.center(self) -> Point? {
  if @half_grams > 0 { @moment.times(2.0 / F64(@half_grams)) } else { none }
}
