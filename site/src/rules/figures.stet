// Writes masses, distances and changed values for people to read.
import ./balance { Point }
import ./parts { Kg, Percent }

// Grams as kilograms, to one place for a headline or two for a table.
pub fn kg(grams: Int, places: Int = 2) -> Text {
  require 1 <= places <= 3

  fixed(rounded(grams, places), places)
}

// The same, with a plus sign on a gain.
pub fn signed_kg(grams: Int, places: Int = 2) -> Text {
  require 1 <= places <= 3

  units = rounded(grams, places)
  if units > 0 { "+{fixed(units, places)}" } else { fixed(units, places) }
}

// A mass as it would be typed, with no zeros after its last digit.
pub fn as_typed(mass: Kg) -> Text {
  var text = kg(mass.units, places: 3)
  while text.ends_with("0") { text.truncate(text.size - 1) }
  text.strip_suffix(".") else text
}

// A rate as it would be typed, with its sign.
pub fn rate(percentage: Percent) -> Text {
  text = "{percentage}"
  "{text.strip_suffix(".0") else text}%"
}

// A value that has changed, as in "Mass 9.1 → 10.4 kg", or none if it hasn't.
pub fn old_and_new(was: Str, now: Str, label: Str = "", unit: Str = "") -> Text? {
  if was == now { return none }
  values = "{if was.is_blank() { "none" } else { was }} → {now}{unit}"
  if label.is_empty() { values } else { "{label} {values}" }
}

pub fn mm(millimeters: F64) -> Text { fixed(tenths(millimeters), 1) }

// A movement in words, such as "1.2 aft, 0.4 up". It's empty for less than a twentieth of a mm.
pub fn directions(by: Point) -> Text {
  [along(by.x, "aft", "fwd"), along(by.y, "right", "left"), along(by.z, "up", "down")]
    .filter(words => not words.is_empty())
    .join(", ")
}

fn along(millimeters: F64, positive: Str, negative: Str) -> Text {
  if tenths(millimeters) == 0 { return "" }
  "{mm(millimeters.abs())} {if millimeters > 0.0 { positive } else { negative }}"
}

// Says how a predicted mass stands against its target. Even a gram over never reads as on target.
pub fn margin(grams: Int, target: Kg) -> Text {
  over = grams - target.units
  if over == 0 { return "On target" }
  places = if over.abs() < 50 { 3 } else { 1 }
  "{kg(over.abs(), places: places)} kg {if over > 0 { "over" } else { "under" }} target"
}

pub fn percent(part: Int, whole: Int) -> F64 {
  if whole == 0 { 0.0 } else { 100.0 * F64(part) / F64(whole) }
}

fn tenths(number: F64) -> Int {
  (number * 10.0).round().to_int() else panic("a length is finite")
}

// Halves go away from zero, so that a gain and the loss that undoes it read the same.
fn rounded(grams: Int, places: Int) -> Int {
  step = 10.pow(3 - places)
  size = (grams.abs() + step / 2) / step
  if grams < 0 { -size } else { size }
}

fn fixed(units: Int, places: Int) -> Text {
  (size, one) = (units.abs(), 10.pow(places))
  "{if units < 0 { "−" } else { "" }}{(size / one).with_commas()}.{(size % one).zero_pad(places)}"
}

expect kg(2_300_619, places: 1) == "2,300.6" and kg(995) == "1.00" and kg(-1005) == "−1.01"
expect [1005, -4, 0].map(grams => signed_kg(grams)) == ["+1.01", "0.00", "0.00"]
expect as_typed(2280) == "2,280" and as_typed(0.12) == "0.12"
expect rate(30) == "30%" and rate(0.5) == "0.5%" and rate(0) == "0%"
expect old_and_new("9.1", "10.4", label: "Mass", unit: " kg") == "Mass 9.1 → 10.4 kg"
expect old_and_new("", "P-1") == "none → P-1" and old_and_new("2", "2") is none
expect directions(Point { x: -1.26, y: 0.04, z: 1200.0 }) == "1.3 fwd, 1,200.0 up"
expect margin(1001, 1) == "0.001 kg over target" and margin(500, 1) == "0.5 kg under target"
expect margin(1000, 1) == "On target"
