// How numbers look in the report.
import printf
import ./geometry

// Never gives "-0.00", so rounding noise around zero looks the same whichever side it falls on.
pub fn fixed(value: F64, places: u8) -> Text {
  require places <= 20

  text = value.to_fixed(places)
  if shows_zero(text) { text.trim_prefix("-") } else { text }
}

const sign_and_zeros = ascii_set("-0.")

fn shows_zero(text: Str) -> Bool { text.trim_chars(sign_and_zeros).is_empty() }

const usual_digits = 5

// At least this many significant digits, with an exponent only for a very large or small number.
pub fn significant(value: F64, digits: Int = usual_digits) -> Text {
  require 1 <= digits <= 17

  if value == 0.0 { return "0" }
  power =
    value.abs().log10().floor().to_int() else panic("the ranges of the inputs keep results finite")
  if -4 <= power <= 9 {
    value.to_fixed(max(digits - 1 - power, 0))
  } else {
    printf.format_double(value, 'e', digits - 1)
  }
}

// Like `fixed`, but a value that's too small for those places gets its significant digits.
pub fn fixed_unless_tiny(value: F64, places: u8) -> Text {
  text = fixed(value, places)
  if shows_zero(text) { significant(value) } else { text }
}

// A value whose size is over the limit, with as many digits as it takes to show that.
pub fn over_limit(value: F64, limit: F64) -> Text {
  for digits in usual_digits..=17 {
    text = significant(value, digits)
    if text.to_float() is some(shown) and shown.abs() > limit { return text }
  }

  panic("17 digits give any float exactly")
}

// A thickness in mm, with every digit that it has, and at least two places.
pub fn thickness(nanometers: Size) -> Text {
  fraction = (nanometers % geometry.nanometers_per_mm).zero_pad(6)
  var text = "{nanometers / geometry.nanometers_per_mm}.{fraction}"
  for _ in 0..4 {
    if text.ends_with("0") { _ = text.pop() }
  }

  text
}

expect fixed(-0.004, 2) == "0.00" and fixed(-0.006, 2) == "-0.01" and fixed(100.0, 0) == "100"
expect significant(1_234_567.8) == "1234568" and significant(-0.012_345_67) == "-0.012346"
expect significant(2e-7) == "2.0000e-07" and significant(3e12) == "3.0000e+12"
expect fixed_unless_tiny(0.004, 2) == "0.0040000" and fixed_unless_tiny(0.006, 2) == "0.01"
expect thickness(3_000_000) == "3.00" and thickness(1_587_500) == "1.5875"
