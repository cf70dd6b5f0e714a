import random

fn Affine.covers(self, value: F64, unknowns: [F64]) -> Bool {
  var line = @center
  for index, unknown in unknowns { line += @slopes[index] * unknown }
  rounding = 1e-12 * (1.0 + @center.abs() + @radius())
  (value - line).abs() <= @error + rounding and @low - rounding <= value <= @high + rounding
}

test "any calculation's true value is within its bounds" (seed: u64) {
  var rng = random.new(seed), unknowns = List<F64>(), results = List<(Affine, F64)>()
  for index in 0..1 + rng.below(most_unknowns) {
    (low, width) = (4.0 * rng.float() - 1.0, 3.0 * rng.float())
    share = [0.0, 1.0, rng.float()][rng.below(3)]
    unknowns.push(2.0 * share - 1.0)
    results.push((Affine.between(low, low + width, index), low + share * width))
  }

  for _ in 0..20 {
    ((a, x), (b, y)) = (results[rng.below(results.size)], results[rng.below(results.size)])
    factor = 4.0 * rng.float() - 2.0
    (bounds, value) = match rng.below(6) {
      0 => (a.plus(b, factor), x + y * factor)
      1 => (a.shift(factor), x + factor)
      2 => (a.times(b), x * y)
      3 => (a.over(b.divisor() else continue), x / y)
      4 => (a.max(b), max(x, y))
      else => (a.reciprocal() else continue, 1.0 / x)
    }

    expect bounds.covers(value, unknowns)
    results.push((bounds, value))
  }
}

test "quantities that move together cancel" {
  x = Affine.between(0.99, 1.01, 0)
  expect x.minus(x).radius() == 0.0
  expect x.reciprocal() is some(inverse) and x.times(inverse).radius() < 0.0002
}

test "a quantity that may be zero has no reciprocal" {
  expect Affine.between(0.0, 1.0, 0).reciprocal() is none
}
