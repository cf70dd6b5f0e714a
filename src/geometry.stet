// Exact geometry in the plane of the section, where x points right and y points up.
//
// Lengths are whole nanometers, so whether two strips meet never depends on rounding.
import vectors { Vec2 }

part crossing_proof, ray_proof

pub const nanometers_per_mm = 1_000_000

// A kilometer. It's far beyond any section, and keeps products of coordinates inside an i128.
pub const max_length = 1_000_000_000_000

pub type Coordinate = Int where -max_length <= it <= max_length
pub data Point { x: Coordinate, y: Coordinate }
pub data Segment { from: Point, to: Point }

// The mechanics is worked out in floating point, with lengths in millimeters.
pub type Vector = Vec2<F64>

pub fn to_mm(nanometers: Int) -> F64 { F64(nanometers) / F64(nanometers_per_mm) }

// Subtracts before it converts, so that a section loses no digits by being far from the origin.
pub fn Point.mm_from(self, origin: Point) -> Vector {
  Vector { x: to_mm(@x - origin.x), y: to_mm(@y - origin.y) }
}

// The distance to the point from the nearest part of the segment, whose ends have to differ.
pub fn Segment.mm_to(self, point: Point) -> F64 {
  (span, offset) = (@to.mm_from(@from), point.mm_from(@from))
  nearest = span.scale((offset.dot(span) / span.length_squared()).clamp(0.0, 1.0))
  (offset - nearest).length()
}

// Twice the area of the triangle. It's positive if the corners run counterclockwise, negative if
// they run clockwise, and zero if they're in line.
pub fn turn(a: Point, b: Point, c: Point) -> i128 {
  i128(b.x - a.x) * (c.y - a.y) - i128(b.y - a.y) * (c.x - a.x)
}

pub fn Segment.length_squared(self) -> i128 { @along(@to) }

// How far along the segment's line the point is from its start, times its length.
fn Segment.along(self, point: Point) -> i128 {
  i128(@to.x - @from.x) * (point.x - @from.x) + i128(@to.y - @from.y) * (point.y - @from.y)
}

// How far the point is beyond either end, along the segment's line, times its length.
pub fn Segment.beyond(self, point: Point) -> i128 {
  along = @along(point)
  if along < 0 { -along } else { max(along - @length_squared(), 0) }
}

// Whether the point is on the segment, and isn't one of its ends.
fn Segment.passes_through(self, point: Point) -> Bool {
  point != @from
    and point != @to
    and min(@from.x, @to.x) <= point.x <= max(@from.x, @to.x)
    and min(@from.y, @to.y) <= point.y <= max(@from.y, @to.y)
    and turn(@from, @to, point) == 0
}

// Whether the other segment has an end on each side of this one's line.
fn Segment.splits(self, other: Segment) -> Bool {
  first = turn(@from, @to, other.from)
  second = turn(@from, @to, other.to)
  (first < 0 and second > 0) or (first > 0 and second < 0)
}

// Whether the segments share any point other than one that's an end of both.
pub fn Segment.crosses(self, other: Segment) -> Bool {
  (@splits(other) and other.splits(self))
    or @passes_through(other.from)
    or @passes_through(other.to)
    or other.passes_through(@from)
    or other.passes_through(@to)
    or (@from == other.from and @to == other.to)
    or (@from == other.to and @to == other.from)
}

// Orders the rays from `center` to `a` and to `b` counterclockwise, starting along the x axis.
pub fn comes_before(center: Point, a: Point, b: Point) -> Bool {
  is_a_upper = (a.y, a.x) > (center.y, center.x)
  is_b_upper = (b.y, b.x) > (center.y, center.x)
  if is_a_upper == is_b_upper { turn(center, a, b) > 0 } else { is_a_upper }
}
