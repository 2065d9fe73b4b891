// A slow, plain model of the gear, for tests to compare the real code with. It works on a flat
// table of parts, and calls none of the rules.
import ./balance { Hinge }
import ./changes { Change }
import ./design { Design }
import ./growth { Rates }
import ./parts { Assembly, Id, Item, Part }

// A part with the assemblies around it, from the outermost in, and its grams over all of its sides.
pub data Piece { part: Part, around: List<Id>, sides: Int, grams: Int, reading: Id? = none }

// The basic and predicted grams, and the moments along x, y and z, extended and then folded.
pub data Figures { basic: Int = 0, predicted: Int = 0, moments: [F64; 6] = [0.0; 6] }

pub fn Figures.plus(self, other: Figures, sign: Int = 1) -> Figures {
  var sum = self
  sum.basic += sign * other.basic
  sum.predicted += sign * other.predicted
  for at in 0..6 { sum.moments[at] += F64(sign) * other.moments[at] }
  sum
}

pub fn Figures.minus(self, other: Figures) -> Figures { @plus(other, sign: -1) }

// Every item, with the assemblies around it.
pub fn flattened(items: [Item], around: [Assembly] = []) -> List<(Item, List<Assembly>)> {
  var found = List<(Item, List<Assembly>)>()
  for item in items {
    found.push((item, copy around))
    if item is :assembly(assembly) {
      found.append(flattened(assembly.items, around: around + [assembly]))
    }
  }

  found
}

fn piece_of(part: Part, around: [Assembly]) -> Piece {
  sides = if part.is_mirrored or around.any(it => it.is_mirrored) { 2 } else { 1 }
  Piece {
    part,
    around: around.map(it => it.id),
    sides,
    grams: sides * part.quantity * part.mass.units,
  }
}

// The listed parts. Inner readings are shared out first, and outer ones then overrule them.
pub fn listed(gear: Design) -> List<Piece> {
  rows = flattened(gear.items)
  var pieces = List<Piece>()
  for (item, around) in rows {
    if item is :part(part) { pieces.push(piece_of(part, around)) }
  }

  for (item, around) in rows.reversed() {
    :assembly(assembly) = item else continue
    reading = assembly.reading else continue
    sides = if assembly.is_mirrored or around.any(it => it.is_mirrored) { 2 } else { 1 }
    whole = pieces.filter(it => it.around.has(assembly.id)).sum(it => it.grams)
    var reached = 0, given = 0
    for edit piece in pieces {
      if not piece.around.has(assembly.id) { continue }
      reached += piece.grams
      piece.grams = sides * (reading.units * reached / whole) - given
      piece.reading = assembly.id
      given += piece.grams
    }
  }

  pieces
}

pub fn brought_by(change: Change, gear: Design) -> List<Piece> {
  change.adds.map(addition => {
    for (item, around) in flattened(gear.items) {
      if item is :assembly(assembly) and assembly.id == addition.assembly {
        return piece_of(addition.part, around + [assembly])
      }
    }

    piece_of(addition.part, [])
  })
}

// The parts that are on the aircraft, with the ticked changes made one after another.
pub fn fitted(gear: Design) -> List<Piece> {
  var pieces = listed(gear)
  for change in gear.changes.all.filter(it => it.is_included) {
    pieces.retain(piece => not change.replaces.has(piece.part.id))
    pieces.append(brought_by(change, gear))
  }

  pieces
}

pub fn figures_of(pieces: [Piece], gear: Design) -> Figures {
  var sum = Figures {}
  for piece in pieces {
    predicted = piece.grams + allowance(piece, gear.rates)
    sum.basic += piece.grams
    sum.predicted += predicted

    share = F64(predicted) / F64(piece.sides)
    for side in 0..piece.sides {
      for at, travel in [0.0, 1.0] {
        (x, y, z) = position(piece.part, gear.hinge, travel, is_twin: side == 1)
        for axis, arm in [x, y, z] { sum.moments[3 * at + axis] += share * arm }
      }
    }
  }

  sum
}

fn allowance(piece: Piece, rates: Rates) -> Int {
  own = piece.part.own_allowance else rates.estimated
  by_maturity = [max(own, rates.calculated), rates.calculated, rates.weighed]
  rate = if piece.reading is none { by_maturity[Int(piece.part.maturity)] } else { rates.weighed }
  (F64(piece.grams * rate.units) / 1000.0).round().to_int() else panic("it's finite")
}

// A swinging part goes round a circle. Its bearing is measured from straight below the hinge,
// toward the way that the leg goes.
pub fn position(part: Part, hinge: Hinge, travel: F64, is_twin: Bool = false) -> (F64, F64, F64) {
  across = if is_twin { -1.0 } else { 1.0 }
  (x, y, z) = (F64(part.at.x), across * F64(part.at.y), F64(part.at.z))
  if not part.swings { return (x, y, z) }

  outboard = if hinge.at.y == 0 { 1.0 } else if part.at.y < 0 { -across } else { across }
  (start, center, way) = match hinge.swing {
    :inboard => (y, outboard * F64(hinge.at.y.abs()), -outboard)
    :outboard => (y, outboard * F64(hinge.at.y.abs()), outboard)
    :forward => (x, F64(hinge.at.x), -1.0)
    :aft => (x, F64(hinge.at.x), 1.0)
  }

  (along, below) = (way * (start - center), F64(hinge.at.z) - z)
  radius = along.hypot(below)
  bearing = along.atan2(below) + (travel * F64(hinge.degrees)).to_radians()
  (end, height) = (center + way * radius * bearing.sin(), F64(hinge.at.z) - radius * bearing.cos())
  if hinge.swing is :inboard | :outboard { (x, end, height) } else { (end, y, height) }
}
