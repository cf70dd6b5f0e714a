// Says what it means for a joint to touch a strip's metal, and shows that `is_near` and `Bounds`
// miss nothing and make nothing up.
part of gaps

spec fn needs_warning(section: Section, drawn: [Thickness], joint: Size, strip: Size) -> Bool {
  drawn.get(strip) is some(thickness)
    and touches_strip(section, joint, strip, thickness)
    and not is_next_to(section, joint, strip)
}

spec fn Gap.is_true(self, section: Section, drawn: [Thickness]) -> Bool {
  section.strips.get(@strip) is some(strip)
    and drawn.get(@strip) is some(thickness)
    and @joint != strip.from
    and @joint != strip.to
    and touches_strip(section, @joint, @strip, thickness)
    and match @near {
      :centerline(_) => touches_strip(section, @joint, @strip, 0)
      :metal => not is_next_to(section, @joint, @strip)
    }
}

spec fn touches_strip(section: Section, joint: Size, strip: Size, width: Int) -> Bool {
  joint < section.joints.size
    and strip < section.strips.size
    and touches(section.strips[strip].segment(section.joints), width, section.joints[joint].at)
}

// Whether the joint is an end of the strip, or one strip away from an end.
spec fn is_next_to(section: Section, joint: Size, strip: Size) -> Bool {
  section.strips.get(strip) is some(ends)
    and (is_within_a_strip(section, joint, ends.from) or is_within_a_strip(section, joint, ends.to))
}

spec fn is_within_a_strip(section: Section, a: Int, b: Int) -> Bool {
  a == b or any link in section.strips {
    (link.from == a and link.to == b) or (link.from == b and link.to == a)
  }
}

// Whether these are just the branches that leave the joint.
spec fn is_fan(section: Section, joint: Size, fan: [Branch]) -> Bool {
  every branch in fan { branch.parent == joint and branch.follows(section.strips) }
    and every strip in section.strips {
      (strip.from != joint or any branch in fan { branch.child == strip.to })
        and (strip.to != joint or any branch in fan { branch.child == strip.from })
    }
}

// The point that's `along / scale` of the way along a line, and `across / scale` of its length to
// the left of it. There are such points as near as you like to any point of a rectangle.
spec data Place { along: Int, across: Int, scale: Int }

spec fn square(n: Int) -> Int { n * n }
spec fn run(line: Segment) -> Int { line.to.x - line.from.x }
spec fn rise(line: Segment) -> Int { line.to.y - line.from.y }
spec fn length_squared(line: Segment) -> Int { square(run(line)) + square(rise(line)) }

// Whether it's in the rectangle of this width around the line, or on its edge.
spec fn Place.is_in(self, line: Segment, width: Int) -> Bool {
  @scale > 0
    and 0 <= @along <= @scale
    and square(2 * @across) * length_squared(line) <= square(width * @scale)
}

// How far it is from the point in x and in y, times the scale.
spec fn Place.x_from(self, line: Segment, point: Point) -> Int {
  (line.from.x - point.x) * @scale + run(line) * @along - rise(line) * @across
}

spec fn Place.y_from(self, line: Segment, point: Point) -> Int {
  (line.from.y - point.y) * @scale + rise(line) * @along + run(line) * @across
}

// The 0.1 mm is written out again here, so that it can't change unnoticed.
spec fn Place.is_near(self, line: Segment, point: Point) -> Bool {
  square(@x_from(line, point)) + square(@y_from(line, point)) < square(100_000 * @scale)
}

// Whether some point of the rectangle is less than 0.1 mm from this one.
spec fn touches(line: Segment, width: Int, point: Point) -> Bool {
  opaque
  any place: Place { place.is_in(line, width) and place.is_near(line, point) }
}

// The rest is the proof. These are the point's distances along and across the line, and beyond its
// ends, each times the line's length.
spec fn ahead(line: Segment, point: Point) -> Int {
  run(line) * (point.x - line.from.x) + rise(line) * (point.y - line.from.y)
}

spec fn aside(line: Segment, point: Point) -> Int {
  run(line) * (point.y - line.from.y) - rise(line) * (point.x - line.from.x)
}

spec fn overhang(u: Int, n: Int) -> Int {
  if u < 0 { -u } else { max(u - n, 0) }
}

spec fn root_is_below(a: Int, b: Int, c: Int) -> Bool {
  a - b - c < 0 or square(a - b - c) < 4 * b * c
}

// What `is_near` works out. Here and below, u is ahead, v is aside and n is the length squared.
spec fn formula(u: Int, v: Int, n: Int, width: Int) -> Bool {
  room = n * square(200_000) - square(2 * overhang(u, n))
  room > 0 and root_is_below(square(2 * v), square(width) * n, room)
}

// `is_in` and `is_near` of a Place, along the line's own axes.
spec fn Place.fits(self, u: Int, v: Int, n: Int, width: Int) -> Bool {
  @scale > 0
    and 0 <= @along <= @scale
    and square(2 * @across) * n <= square(width * @scale)
    and square(@along * n - u * @scale) + square(@across * n - v * @scale)
      < square(100_000 * @scale) * n
}

proof fn formula_is_touching(line: Segment, width: Int, point: Point) {
  require line.from != line.to and width >= 0

  spec (u, v, n) = (ahead(line, point), aside(line, point), length_squared(line))
  claim touches(line, width, point) == formula(u, v, n, width)

  prove every place: Place {
    if place.is_in(line, width) and place.is_near(line, point) { formula(u, v, n, width) }
  } by {
    turning_keeps_distances(line, width, point, place)
    none_is_missed(u, v, n, width, place)
  }

  if formula(u, v, n, width) {
    place = near_place(u, v, n, width)
    near_place_fits(u, v, n, width)
    turning_keeps_distances(line, width, point, place)
  }
}

proof fn turning_keeps_distances(line: Segment, width: Int, point: Point, place: Place) {
  spec (u, v, n) = (ahead(line, point), aside(line, point), length_squared(line))

  require n > 0

  claim place.fits(u, v, n, width) == (place.is_in(line, width) and place.is_near(line, point))

  (x, y) = (place.x_from(line, point), place.y_from(line, point))
  prove place.along * n - u * place.scale == run(line) * x + rise(line) * y
  prove place.across * n - v * place.scale == run(line) * y - rise(line) * x
  prove square(run(line) * x + rise(line) * y) + square(run(line) * y - rise(line) * x)
    == (square(x) + square(y)) * n
}

proof fn scaled_order(a: Int, b: Int, by: Int) {
  require by > 0
  claim (a < b) == (a * by < b * by)
  claim (a <= b) == (a * by <= b * by)
}

proof fn square_order(a: Int, b: Int) {
  require b >= 0
  claim (a.abs() < b) == (square(a) < square(b))
  claim (a.abs() <= b) == (square(a) <= square(b))
}

// If |p| <= √b and |q| < √c, then |p + q| < √b + √c.
proof fn triangle(p: Int, q: Int, b: Int, c: Int) {
  require square(p) <= b and square(q) < c
  claim root_is_below(square(p + q), b, c)

  excess = square(p + q) - b - c
  if excess >= 0 { square_order(excess, 2 * p * q) }
}

proof fn scaled_roots(a: Int, b: Int, c: Int, by: Int) {
  require by > 0
  claim root_is_below(a, b, c) == root_is_below(a * by, b * by, c * by)

  scaled_order(square(a - b - c), 4 * b * c, by * by)
}

proof fn none_is_missed(u: Int, v: Int, n: Int, width: Int, place: Place) {
  require n > 0 and place.fits(u, v, n, width)
  claim formula(u, v, n, width)

  (scale, over) = (place.scale, overhang(u, n))
  room = n * square(200_000) - square(2 * over)
  off = place.along * n - u * scale
  prove 0 <= place.along * n <= scale * n
  prove 0 <= over * scale <= off.abs()
  square_order(over * scale, off.abs())
  (p, q) = (2 * place.across * n, 2 * (v * scale - place.across * n))
  scaled_order(0, room, square(scale))
  scaled_order(square(2 * place.across) * n, square(width * scale), n)
  triangle(p, q, square(width) * n * square(scale), room * square(scale))
  prove square(p + q) == square(2 * v) * square(scale)
  scaled_roots(square(2 * v), square(width) * n, room, square(scale))
}

// A fraction y, as a numerator and a denominator, for which y² <= b and (x - y)² < c.
spec fn between(x: Int, b: Int, c: Int) -> (Int, Int) {
  if square(x) <= b {
    (x, 1)
  } else if square(x) < c {
    (0, 1)
  } else {
    (x * (square(x) + b - c), 2 * square(x))
  }
}

proof fn between_fits(x: Int, b: Int, c: Int) {
  require b >= 0 and c > 0 and root_is_below(square(x), b, c)

  spec (top, bottom) = (between(x, b, c).0, between(x, b, c).1)
  claim bottom > 0 and square(top) <= b * square(bottom)
  claim square(top - x * bottom) < c * square(bottom)

  a = square(x)
  if a > b and a >= c {
    excess = a - b - c
    if excess < 0 { product_grows(-excess, -excess, b, c) }

    scaled_order(square(a + c - b), 4 * a * c, a)
    prove square(top) == square(a + b - c) * a
    prove square(top - x * bottom) == square(a + c - b) * a
  }
}

// A point of the rectangle that's near enough, if the formula says that there is one.
spec fn near_place(u: Int, v: Int, n: Int, width: Int) -> Place {
  room = n * square(200_000) - square(2 * overhang(u, n))
  (top, bottom) = between(2 * v, square(width) * n, room)
  Place { along: max(0, min(u, n)) * 2 * bottom, across: top, scale: 2 * bottom * n }
}

proof fn near_place_fits(u: Int, v: Int, n: Int, width: Int) {
  require n > 0 and formula(u, v, n, width)
  claim near_place(u, v, n, width).fits(u, v, n, width)

  room = n * square(200_000) - square(2 * overhang(u, n))
  between_fits(2 * v, square(width) * n, room)
  (top, bottom) = between(2 * v, square(width) * n, room)
  nearest = max(0, min(u, n))
  prove square(2 * (nearest - u)) == square(2 * overhang(u, n))
  fraction_fits(u, v, n, width, nearest, top, bottom)
}

proof fn fraction_fits(u: Int, v: Int, n: Int, width: Int, nearest: Int, top: Int, bottom: Int) {
  spec room = n * square(200_000) - square(2 * (nearest - u))
  spec place = Place { along: nearest * 2 * bottom, across: top, scale: 2 * bottom * n }

  require n > 0 and bottom > 0 and 0 <= nearest <= n
  require square(top) <= square(width) * n * square(bottom)
  require square(top - 2 * v * bottom) < room * square(bottom)

  claim place.fits(u, v, n, width)

  prove place.scale > 0 and 0 <= place.along <= place.scale
  scaled_order(square(top), square(width) * n * square(bottom), 4 * n)
  prove square(2 * top) * n <= square(width * place.scale)
  scaled_order(square(top - 2 * v * bottom), room * square(bottom), square(n))
}

// The quick tests in `is_near` rule out nothing that the formula would let in.
proof fn span_rules_out(line: Segment, width: Int, point: Point) {
  require width >= 0

  spec (u, v, n) = (ahead(line, point), aside(line, point), length_squared(line))
  spec span = run(line).abs() + rise(line).abs()
  claim if formula(u, v, n, width) {
    2 * overhang(u, n) < 200_000 * span and 2 * v.abs() < (width + 200_000) * span
  }

  if formula(u, v, n, width) {
    square_order(2 * overhang(u, n), 200_000 * span)
    room = n * square(200_000) - square(2 * overhang(u, n))
    roots_are_bounded(2 * v.abs(), square(width) * n, room, width * span, 200_000 * span)
  }
}

proof fn roots_are_bounded(x: Int, b: Int, c: Int, p: Int, q: Int) {
  require p >= 0 and q >= 0 and 0 <= b <= square(p) and 0 <= c <= square(q)
  require root_is_below(square(x), b, c)
  claim x < p + q

  product_grows(b, c, square(p), square(q))
  square_order(square(x) - b - c, 2 * p * q)
}

proof fn wider_touches(line: Segment, width: Int, point: Point) {
  claim if touches(line, 0, point) { touches(line, width, point) }
}

proof fn touching_is_in_box(line: Segment, width: Int, point: Point) {
  require width >= 0
  claim if touches(line, width, point) { is_in_box(line, width, point) }

  prove every place: Place {
    if place.is_in(line, width) and place.is_near(line, point) { is_in_box(line, width, point) }
  } by {
    (x, y) = (place.x_from(line, point), place.y_from(line, point))

    // The prover can do without one of these two, but x and y play the same part.
    mul_monotonic(square(rise(line)), length_squared(line), square(2 * place.across))
    mul_monotonic(square(run(line)), length_squared(line), square(2 * place.across))
    square_order(x, 100_000 * place.scale)
    square_order(y, 100_000 * place.scale)
    square_order(2 * rise(line) * place.across, width * place.scale)
    square_order(2 * run(line) * place.across, width * place.scale)
    stays_in_range(line.from.x, line.to.x, point.x, width, -rise(line) * place.across, place)
    stays_in_range(line.from.y, line.to.y, point.y, width, run(line) * place.across, place)
  }
}

spec fn is_in_box(line: Segment, width: Int, point: Point) -> Bool {
  is_in_range(line.from.x, line.to.x, point.x, width)
    and is_in_range(line.from.y, line.to.y, point.y, width)
}

spec fn is_in_range(from: Int, to: Int, at: Int, width: Int) -> Bool {
  2 * (min(from, to) - at) < width + 200_000 and 2 * (at - max(from, to)) < width + 200_000
}

proof fn stays_in_range(from: Int, to: Int, at: Int, width: Int, sideways: Int, place: Place) {
  require place.scale > 0 and 0 <= place.along <= place.scale
  require (2 * sideways).abs() <= width * place.scale
  require ((from - at) * place.scale + (to - from) * place.along + sideways).abs()
    < 100_000 * place.scale
  claim is_in_range(from, to, at, width)
}
