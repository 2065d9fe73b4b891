// The geometry of the chart that follows the mass from one statement to the next.
import ./design { Design }
import ./growth { Totals }

pub const width = 860.0
pub const height = 190.0

// One statement's column, with the heights at which its masses are drawn.
pub data Column {
  key number: Int,
  totals: Totals,
  x: F64,
  predicted_y: F64,
  basic_y: F64,
  target_y: F64,
}

// The room around the plot, for its figures and labels.
const left = 40.0
const right = 40.0
const top = 24.0
const bottom = 44.0

// More than this many columns would run their figures together, so the earliest are left out.
const max_columns = 12

// `designs` has each statement's design, from the first issue on.
pub fn columns(designs: [Design]) -> List<Column> {
  skipped = max(designs.size - max_columns, 0)
  shown = designs[skipped..]
  totals = shown.map(design => growth.total(design.ledger().lines, design.rates))
  masses =
    totals.flat_map(it => [it.basic, it.predicted()]) + shown.map(design => design.target.units)
  (low, high) = (masses.min() else 0, masses.max() else 0)

  List.filled_by(shown.size, at => Column {
    number: skipped + at + 1,
    totals: totals[at],
    x: (left + (width - left - right) * F64(at) / F64(max(shown.size - 1, 1))).round_to(1),
    predicted_y: y_of(totals[at].predicted(), low, high),
    basic_y: y_of(totals[at].basic, low, high),
    target_y: y_of(shown[at].target.units, low, high),
  })
}

fn y_of(grams: Int, low: Int, high: Int) -> F64 {
  (top + (height - top - bottom) * F64(high - grams) / F64(max(high - low, 1))).round_to(1)
}
