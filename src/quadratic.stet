// A quantity that varies along a strip, as a function of s, which is 0 at its start and 1 at its
// end.
pub data Quadratic { constant: F64, linear: F64 = 0.0, square: F64 = 0.0 }

pub fn Quadratic.at(self, s: F64) -> F64 { @constant + s * (@linear + s * @square) }
pub fn Quadratic.mean(self) -> F64 { @constant + @linear * 0.5 + @square * (1.0 / 3.0) }

pub fn Quadratic.scale(self, factor: F64) -> Quadratic {
  Quadratic { constant: @constant * factor, linear: @linear * factor, square: @square * factor }
}

pub fn Quadratic.plus(self, other: Quadratic) -> Quadratic {
  Quadratic {
    constant: @constant + other.constant,
    linear: @linear + other.linear,
    square: @square + other.square,
  }
}

// The s from 0 to 1 at which it's furthest from zero.
pub fn Quadratic.peak_place(self) -> F64 {
  end = if @at(1.0).abs() > @constant.abs() { 1.0 } else { 0.0 }
  if @square == 0.0 { return end }
  vertex = -@linear / (2.0 * @square)
  if 0.0 < vertex < 1.0 and @at(vertex).abs() > @at(end).abs() { vertex } else { end }
}

// The largest value of (start + rise s)² + curve(s)², for s from 0 to 1.
//
// That's a quartic which opens upward. So apart from the ends it has one peak at most, which lies
// between its two points of inflection, where its slope only falls.
pub fn largest_sum_of_squares(start: F64, rise: F64, curve: Quadratic) -> F64 {
  at_ends = max(sum_of_squares(start, rise, curve, 0.0), sum_of_squares(start, rise, curve, 1.0))
  (a, b, c) = (curve.constant, curve.linear, curve.square)
  discriminant = 3.0 * b * b - 6.0 * rise * rise - 12.0 * a * c
  if c == 0.0 or discriminant <= 0.0 { return at_ends }

  first = (-3.0 * b - discriminant.sqrt()) / (6.0 * c)
  second = (-3.0 * b + discriminant.sqrt()) / (6.0 * c)
  var low = max(min(first, second), 0.0), high = min(max(first, second), 1.0)
  if low >= high or not is_rising(start, rise, curve, low) or is_rising(start, rise, curve, high) {
    return at_ends
  }

  // A peak is flat, so half of a float's digits in s give all of them in the value.
  while high - low > 1e-8 {
    middle = (low + high) / 2.0
    if is_rising(start, rise, curve, middle) { low = middle } else { high = middle }
  }

  max(at_ends, sum_of_squares(start, rise, curve, (low + high) / 2.0))
}

fn sum_of_squares(start: F64, rise: F64, curve: Quadratic, s: F64) -> F64 {
  (start + rise * s) * (start + rise * s) + curve.at(s) * curve.at(s)
}

fn is_rising(start: F64, rise: F64, curve: Quadratic, s: F64) -> Bool {
  (start + rise * s) * rise + curve.at(s) * (curve.linear + 2.0 * curve.square * s) > 0.0
}
