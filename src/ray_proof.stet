// Facts about rays, on which the proof of Euler's formula in cells.stet rests.
part of geometry

// ## The order of the rays from one center

pub proof fn rays_are_ordered(center: Point, a: Point, b: Point, c: Point) {
  require a != center and b != center and c != center
  claim not (comes_before(center, a, b) and comes_before(center, b, a))
  claim if comes_before(center, a, c) { comes_before(center, a, b) or comes_before(center, b, c) }
}

// Two strips from one joint can only tie in that order if they overlap.
pub proof fn rays_never_tie(center: Point, a: Point, b: Point) {
  require a != center and b != center
  require not Segment { from: center, to: a }.crosses(Segment { from: center, to: b })
  claim comes_before(center, a, b) != comes_before(center, b, a)
}

// This orders points by y and then by x, so no two are at the same height.
spec fn height(point: Point) -> Int { point.y * (2 * max_length + 1) + point.x }

proof fn turns_balance(o: Point, a: Point, b: Point, c: Point) {
  claim (height(a) - height(o)) * turn(o, b, c) + (height(c) - height(o)) * turn(o, a, b)
    == (height(b) - height(o)) * turn(o, a, c)
}

// ## Ways out of the section
// Each directed segment has a way out. It starts just to the segment's left, near its start, and
// circles that point clockwise until it's to the right of it. It then runs on to the right, at the
// same height.

// Whether the wall crosses the way out of `side`.
pub spec fn blocks(wall: Segment, side: Segment) -> Bool {
  if wall.from == side.from { return not comes_before(side.from, side.to, wall.to) }
  if wall.to == side.from { return not comes_before(side.from, side.to, wall.from) }
  rises_past(wall.from, wall.to, side.from) or rises_past(wall.to, wall.from, side.from)
}

// Whether the line from `low` to `high` rises past the point, on the point's right.
spec fn rises_past(low: Point, high: Point, point: Point) -> Bool {
  height(low) < height(point) < height(high) and turn(low, high, point) > 0
}

// Whether the point is between the ways out of the segment's two directions.
pub spec fn is_in_shadow(point: Point, side: Segment) -> Bool {
  (low, high) = if height(side.from) < height(side.to) {
    (side.from, side.to)
  } else {
    (side.to, side.from)
  }

  point == high or (height(low) < height(point) < height(high) and turn(low, high, point) < 0)
}

// A wall that doesn't cross the segment can only enter its shadow across one of those two ways out.
pub proof fn walls_enter_shadows(wall: Segment, side: Segment) {
  require wall.from != wall.to and side.from != side.to and not wall.crosses(side)
  claim (blocks(wall, side) != blocks(wall, Segment { from: side.to, to: side.from }))
    == (is_in_shadow(wall.from, side) != is_in_shadow(wall.to, side))

  (a, b) = if height(side.from) < height(side.to) {
    (side.from, side.to)
  } else {
    (side.to, side.from)
  }

  (p, q) = if height(wall.from) < height(wall.to) {
    (wall.from, wall.to)
  } else {
    (wall.to, wall.from)
  }

  rising_walls_enter_shadows(Segment { from: p, to: q }, Segment { from: a, to: b })
}

proof fn rising_walls_enter_shadows(wall: Segment, side: Segment) {
  require height(wall.from) < height(wall.to) and height(side.from) < height(side.to)
  require not wall.crosses(side)
  claim (blocks(wall, side) != blocks(wall, Segment { from: side.to, to: side.from }))
    == (is_in_shadow(wall.from, side) != is_in_shadow(wall.to, side))

  (a, b, p, q) = (side.from, side.to, wall.from, wall.to)
  in_line_is_through(side, p)
  in_line_is_through(side, q)
  in_line_is_through(wall, a)
  in_line_is_through(wall, b)
  turns_balance(a, b, p, q)
  turns_balance(p, q, a, b)
}

proof fn in_line_is_through(line: Segment, point: Point) {
  claim if height(line.from) < height(point) < height(line.to)
      and turn(line.from, line.to, point) == 0 {
    line.passes_through(point)
  }
}
