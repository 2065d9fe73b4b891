import ./parts { Kg }

fn grams(text: Str) -> Int? { (try Numeral.read(text)).rounded(3) }

test "a number may have an exponent, and any number of decimals" {
  expect grams(each("1.7E+04", "17e3", "+17000.", "170000000E-4", ".17E5")) == 17_000_000
  expect grams("27.6000000000000014") == 27_600 and grams("27.{"9".repeat(400)}") == 28_000
  expect grams(each("-1.2246467991473532E-13", "0E+99", "1E-99999999999999999999")) == 0
  expect grams(each("1E+15", "1E+99999999999999999999", "E4", "1E", "1,5", "NaN", "")) is none
}

test "only an exact half goes to the even gram" {
  expect ["0.0005", "0.0015", "0.0025", "-0.0035"].filter_map(grams) == [0, 2, 2, -4]
  expect grams("0.0025000000000000000000001") == 3 and grams("0.0034999999999999999999999") == 3
}

test "a whole number has no fraction, however it's written" {
  expect Numeral.read(each("20", "20.000", "2E+01", "200e-1"))?.whole() == 20
  expect Numeral.read(each("2.5", "2.0000000000000000001", "2E-1"))?.whole() is none
}

type Fine = Decimal(5)
type Shift = Int where -30 <= it <= 30

test "it rounds as a decimal does, wherever the point is put" (units: i32, shift: Shift) {
  wanted = Kg.from_decimal(Fine.units(Int(units)), :half_even)?.units
  expect grams("{Fine.units(Int(units))}") == wanted
  zeros = "0".repeat(shift.abs())
  if shift >= 0 {
    expect grams("{units}{zeros}E{-5 - shift}") == wanted
  } else {
    digits = "{Int(units).abs()}"
    sign = if units < 0 { "-" } else { "" }
    expect grams("{sign}0.{zeros}{digits}E{digits.size - 5 - shift}") == wanted
  }
}
