// Numbers as a CAD system writes them, with an exponent or with far more places than are kept.
import decimal

// The value is `digits` times ten to the `power`. The digits have no zero at either end.
pub type Numeral { is_negative: Bool, digits: Text, power: Int }

pub fn Numeral.read(text: Str) -> Numeral? {
  written = try decimal.split(text)
  (digits, power) = written.significant()
  Numeral { is_negative: written.is_negative, digits, power }
}

// Returns none if it has a fraction, or is too large.
pub fn Numeral.whole(self) -> Int? {
  if @power >= 0 { @rounded(0) } else { none }
}

// An Int holds any number of this many digits.
const most_digits = 18

// The nearest count of units with this many places, or none if that's too large. An exact half goes
// to the even one.
pub fn Numeral.rounded(self, places: decimal.Places) -> Int? {
  kept = @digits.size + @power + places
  if kept < 0 or @digits.is_empty() { return 0 }
  if kept > most_digits { return none }

  var units = 0
  for at in 0..kept { units = 10 * units + @digit(at) }
  is_half = @digit(kept) == 5 and @digits.size == kept + 1
  if (is_half and units % 2 == 1) or (not is_half and @digit(kept) >= 5) { units += 1 }
  if @is_negative { -units } else { units }
}

fn Numeral.digit(self, at: Int) -> Int {
  if at < @digits.size { Int(@digits[at] - '0') } else { 0 }
}
