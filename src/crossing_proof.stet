// Shows that `Segment.crosses` misses nothing and makes nothing up, by what it means for two
// segments to share a point.
part of geometry

// Whether `s / scale` of the way along `a` is the same point as `t / scale` of the way along `b`.
pub spec fn meet_at(a: Segment, b: Segment, s: Int, t: Int, scale: Int) -> Bool {
  a.from.x * scale + (a.to.x - a.from.x) * s == b.from.x * scale + (b.to.x - b.from.x) * t
    and a.from.y * scale + (a.to.y - a.from.y) * s == b.from.y * scale + (b.to.y - b.from.y) * t
}

// If any point of `b` is on `a`, and isn't one of `a`'s ends, the two are found to cross.
pub proof fn no_crossing_is_missed(a: Segment, b: Segment, s: Int, t: Int, scale: Int) {
  require a.from != a.to and b.from != b.to
  require 0 < s < scale and 0 <= t <= scale and meet_at(a, b, s, t, scale)
  claim a.crosses(b) and b.crosses(a)

  turns_follow_the_skew(a, b, s, t, scale)
  lies_between(a.from.x, a.to.x, s, scale)
  lies_between(a.from.y, a.to.y, s, scale)
  if skew(a, b) == 0 {
    parallel_segments_overlap(a, b, s, t, scale)
  } else if t == 0 {
    prove a.passes_through(b.from)
  } else if t == scale {
    prove a.passes_through(b.to)
  } else {
    prove a.splits(b) and b.splits(a)
  }
}

// So are two segments with the same ends, whichever way they run.
pub proof fn no_repeat_is_missed(a: Segment) {
  claim a.crosses(a) and a.crosses(Segment { from: a.to, to: a.from })
}

// Whether two segments cross doesn't depend on which is first, or on which way either runs.
pub proof fn crossing_has_no_direction(a: Segment, b: Segment) {
  spec (back_a, back_b) = (Segment { from: a.to, to: a.from }, Segment { from: b.to, to: b.from })
  claim a.crosses(b) == b.crosses(a)
  claim a.crosses(b) == back_a.crosses(b) and a.crosses(b) == a.crosses(back_b)
  claim a.crosses(b) == back_a.crosses(back_b)
}

pub spec data Meeting { s: Int, t: Int, scale: Int }

// Whether that's a point of both segments, and isn't an end of both.
pub spec fn Meeting.is_crossing(self, a: Segment, b: Segment) -> Bool {
  0 <= @s <= @scale
    and 0 <= @t <= @scale
    and (0 < @s < @scale or 0 < @t < @scale)
    and meet_at(a, b, @s, @t, @scale)
}

// Segments are only found to cross if there really is such a point.
pub proof fn no_crossing_is_made_up(a: Segment, b: Segment) {
  require a.crosses(b)
  claim any meeting: Meeting { meeting.is_crossing(a, b) }

  if a.splits(b) and b.splits(a) {
    sign = skew(a, b).sign()
    (s, t) = (sign * turn(b.from, b.to, a.from), -sign * turn(a.from, a.to, b.from))
    prove Meeting { s, t, scale: skew(a, b).abs() }.is_crossing(a, b)
  } else if a.passes_through(b.from) {
    (s, scale) = fraction_along(a, b.from)
    prove Meeting { s, t: 0, scale }.is_crossing(a, b)
  } else if a.passes_through(b.to) {
    (s, scale) = fraction_along(a, b.to)
    prove Meeting { s, t: scale, scale }.is_crossing(a, b)
  } else if b.passes_through(a.from) {
    (t, scale) = fraction_along(b, a.from)
    prove Meeting { s: 0, t, scale }.is_crossing(a, b)
  } else if b.passes_through(a.to) {
    (t, scale) = fraction_along(b, a.to)
    prove Meeting { s: scale, t, scale }.is_crossing(a, b)
  } else {
    prove Meeting { s: 1, t: 1, scale: 2 }.is_crossing(a, b)
  }
}

// How far along the segment the point is, as a numerator and a denominator.
spec fn fraction_along(line: Segment, point: Point) -> (Int, Int) {
  require line.passes_through(point)
  claim 0 < result.0 < result.1
  claim line.from.x * result.1 + (line.to.x - line.from.x) * result.0 == point.x * result.1
  claim line.from.y * result.1 + (line.to.y - line.from.y) * result.0 == point.y * result.1

  if line.from.x != line.to.x {
    ((point.x - line.from.x).abs(), (line.to.x - line.from.x).abs())
  } else {
    ((point.y - line.from.y).abs(), (line.to.y - line.from.y).abs())
  }
}

// The cross product of the two directions, which is zero if they're parallel.
spec fn skew(a: Segment, b: Segment) -> Int {
  (a.to.x - a.from.x) * (b.to.y - b.from.y) - (a.to.y - a.from.y) * (b.to.x - b.from.x)
}

proof fn turns_follow_the_skew(a: Segment, b: Segment, s: Int, t: Int, scale: Int) {
  require meet_at(a, b, s, t, scale)
  claim scale * turn(a.from, a.to, b.from) == -t * skew(a, b)
  claim scale * turn(a.from, a.to, b.to) == (scale - t) * skew(a, b)
  claim scale * turn(b.from, b.to, a.from) == s * skew(a, b)
  claim scale * turn(b.from, b.to, a.to) == (s - scale) * skew(a, b)
}

proof fn lies_between(from: Int, to: Int, s: Int, scale: Int) {
  require 0 <= s <= scale

  spec point = from * scale + (to - from) * s
  claim min(from, to) * scale <= point <= max(from, to) * scale
  claim if from != to and 0 < s < scale { min(from, to) * scale < point < max(from, to) * scale }
}

// One coordinate tells where a point is along a line, unless it's the same all along that line.
proof fn place_on_line(line: Segment, point: Point) {
  require turn(line.from, line.to, point) == 0
  claim if min(line.from.x, line.to.x) < point.x < max(line.from.x, line.to.x) {
    line.passes_through(point)
  }

  claim if min(line.from.y, line.to.y) < point.y < max(line.from.y, line.to.y) {
    line.passes_through(point)
  }

  claim if line.from.x != line.to.x and point.x == line.from.x { point == line.from }
  claim if line.from.x != line.to.x and point.x == line.to.x { point == line.to }
  claim if line.from.x == line.to.x and line.from.y != line.to.y { point.x == line.from.x }
}

proof fn parallel_segments_overlap(a: Segment, b: Segment, s: Int, t: Int, scale: Int) {
  require a.from != a.to and b.from != b.to
  require 0 < s < scale and 0 <= t <= scale and meet_at(a, b, s, t, scale)
  require turn(a.from, a.to, b.from) == 0 and turn(a.from, a.to, b.to) == 0
  require turn(b.from, b.to, a.from) == 0 and turn(b.from, b.to, a.to) == 0
  claim a.crosses(b) and b.crosses(a)

  place_on_line(a, b.from)
  place_on_line(a, b.to)
  place_on_line(b, a.from)  // The prover can do without this one, but a reader would miss it.
  place_on_line(b, a.to)    // All four ends play the same part.
  if a.from.x != a.to.x {
    ranges_overlap(a.from.x, a.to.x, b.from.x, b.to.x, s, t, scale)
  } else {
    ranges_overlap(a.from.y, a.to.y, b.from.y, b.to.y, s, t, scale)
  }
}

proof fn ranges_overlap(
  a_from: Int,
  a_to: Int,
  b_from: Int,
  b_to: Int,
  s: Int,
  t: Int,
  scale: Int,
) {
  require a_from != a_to and 0 < s < scale and 0 <= t <= scale
  require a_from * scale + (a_to - a_from) * s == b_from * scale + (b_to - b_from) * t
  claim min(a_from, a_to) < max(b_from, b_to) and min(b_from, b_to) < max(a_from, a_to)
}
