// Affine arithmetic, which follows a quantity as up to eight unknowns each run from -1 to 1.
//
// It keeps track of which quantities rise and fall together, so halving the unknowns' ranges leaves
// a quarter of the error. Over wide ranges plain bounds are often closer, so it keeps those too.

pub const most_unknowns = 8

// The quantity is within `error` of `center` plus each unknown times its slope. It's also from
// `low` to `high`.
pub data Affine { center: F64, slopes: [F64; most_unknowns], error: F64, low: F64, high: F64 }

pub const zero = Affine {
  center: 0.0,
  slopes: [0.0; most_unknowns],
  error: 0.0,
  low: 0.0,
  high: 0.0,
}

pub fn Affine.between(low: F64, high: F64, unknown: Size) -> Affine {
  var quantity = Affine { ..zero, center: (low + high) / 2.0, low, high }
  quantity.slopes[unknown] = (high - low) / 2.0
  quantity
}

// How far it can be from its center.
pub fn Affine.radius(self) -> F64 { @slopes.sum(slope => slope.abs()) + @error }

// The same quantity, given other bounds that it's known to be within.
pub fn Affine.within(self, low: F64, high: F64) -> Affine {
  radius = @radius()
  Affine { ..self, low: max(low, @center - radius), high: min(high, @center + radius) }
}

pub fn Affine.shift(self, amount: F64) -> Affine {
  Affine { ..self, center: @center + amount, low: @low + amount, high: @high + amount }
}

pub fn Affine.scale(self, factor: F64) -> Affine { zero.plus(self, factor) }
pub fn Affine.minus(self, other: Affine) -> Affine { @plus(other, -1.0) }

// Adds `other` times `factor`.
pub fn Affine.plus(self, other: Affine, factor: F64 = 1.0) -> Affine {
  (low, high) = if factor < 0.0 { (other.high, other.low) } else { (other.low, other.high) }
  var slopes = @slopes
  for index, edit slope in slopes { slope += other.slopes[index] * factor }
  Affine {
    center: @center + other.center * factor,
    slopes,
    error: @error + other.error * factor.abs(),
    low: @low + low * factor,
    high: @high + high * factor,
  }
}

pub fn Affine.times(self, other: Affine) -> Affine {
  var product = @scale(other.center).plus(other.shift(-other.center), @center)
  product.error += @radius() * other.radius()

  // An unknown's square only runs from 0 to 1.
  for index in 0..most_unknowns {
    half_square = @slopes[index] * other.slopes[index] / 2.0
    product.center += half_square
    product.error -= half_square.abs()
  }

  (a, b, c, d) = (@low * other.low, @low * other.high, @high * other.low, @high * other.high)
  product.within(min(min(a, b), min(c, d)), max(max(a, b), max(c, d)))
}

// The larger of the two.
pub fn Affine.max(self, other: Affine) -> Affine {
  gap = other.minus(self).within(other.low - @high, other.high - @low)
  if gap.high <= 0.0 { return self }
  if gap.low >= 0.0 { return other }

  // The gap's positive part lies between its chord and the parallel line through zero.
  share = gap.high / (gap.high - gap.low)
  rise = -share * gap.low / 2.0
  var larger = @scale(1.0 - share).plus(other, share).shift(rise)
  larger.error += rise
  larger.within(max(@low, other.low), max(@high, other.high))
}

// It's none unless the quantity is surely positive.
pub fn Affine.reciprocal(self) -> Affine? {
  if not (@low > 0.0) { return none }

  // The curve lies between its chord and the tangent that's parallel to that.
  (chord, tangent) = (1.0 / @low + 1.0 / @high, 2.0 / (@low * @high).sqrt())
  var line = @scale(-1.0 / (@low * @high)).shift((chord + tangent) / 2.0)
  line.error += (chord - tangent).abs() / 2.0
  line.within(1.0 / @high, 1.0 / @low)
}

// A quantity that's surely positive.
pub type Divisor { pub readonly value: Affine, pub readonly inverse: Affine }

pub fn Affine.divisor(self) -> Divisor? { Divisor { value: self, inverse: try @reciprocal() } }

pub fn Affine.over(self, divisor: Divisor) -> Affine {
  plain = @times(divisor.inverse)

  // If the two rise together, it's closer to divide only what's left after their usual ratio.
  ratio = @center / max(divisor.value.center, divisor.value.low)
  by_ratio = @plus(divisor.value, -ratio).times(divisor.inverse).shift(ratio)
  closer = if by_ratio.error < plain.error { by_ratio } else { plain }
  closer.within(max(plain.low, by_ratio.low), min(plain.high, by_ratio.high))
}
