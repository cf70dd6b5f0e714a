// Finds joints that touch a strip, or all but touch it, without being joined to it.
//
// A web that's meant to end on a wall may stop a hair short of its centerline, if its coordinates
// were rounded, or at its face, if they came from a drawing. That's a valid section, with one cell
// fewer than was meant, so it gets a warning.
import big { Integer }
import ./design { Thickness }
import ./geometry { Point, Segment, max_length, turn }
import ./listing { Listing }
import ./section { Branch, Section, branches_by_joint }

part touching_proof

// In nanometers. No die leaves a slit narrower than this.
const least_real_gap = 100_000

// What a joint is near to. A centerline comes with its distance in mm.
pub type Nearness = centerline(F64) | metal

pub data Gap { joint: Size, strip: Size, near: Nearness }

// Returns at most one gap for each joint. There's a drawn thickness for each strip.
pub fn find(section: Section, drawn: [Thickness], listing: Listing) -> List<Gap> {
  require drawn.size == section.strips.size
  require listing.joints.all(joint => joint < section.joints.size)
  require listing.strips.all(strip => strip < section.strips.size)

  // A joint that touches a wall's metal is found, unless it's an end or one strip away from an end.
  claim every joint in listing.joints {
    every strip in listing.strips {
      if needs_warning(section, drawn, joint, strip) {
        any gap in result { gap.joint == joint }
      }
    }
  }

  // What's said of a joint is true, so one that's clear of every other strip's metal isn't found.
  claim every gap in result { gap.is_true(section, drawn) }

  boxes = listing.strips.map(strip => {
    Bounds(strip, section.strips[strip].segment(section.joints), drawn[strip])
  })

  fans = branches_by_joint(section.joints.size, section.strips)
  var found = List<Gap>()
  for joint in listing.joints {
    nearby = strips_around(boxes, section.joints[joint].at)
    if first_gap(section, drawn, joint, fans[joint], nearby) is some(gap) { found.push(gap) }
  }

  found
}

// `fan` has the branches that leave the joint.
fn first_gap(
  section: Section,
  drawn: [Thickness],
  joint: Size,
  fan: [Branch],
  strips: [Size],
) -> Gap? {
  proved require drawn.size == section.strips.size and joint < section.joints.size
  proved require every strip in strips { strip < section.strips.size }
  proved require is_fan(section, joint, fan)
  claim if result is some(gap) {
    gap.joint == joint and gap.is_true(section, drawn)
  } else {
    every strip in strips { not needs_warning(section, drawn, joint, strip) }
  }

  at = section.joints[joint].at
  for strip in strips {
    ends = section.strips[strip]
    line = ends.segment(section.joints)
    if joint != ends.from and joint != ends.to and is_near(line, 0, at) {
      proof wider_touches(line, drawn[strip], at)
      return Gap { joint, strip, near: :centerline(line.mm_to(at)) }
    }
  }

  // A bead or a rounded corner is rightly inside the metal of the strips that are next to it.
  is_adjacent = flag_adjacent(section, joint, fan)
  for strip in strips {
    ends = section.strips[strip]
    if is_adjacent[ends.from] or is_adjacent[ends.to] { continue }
    if is_near(ends.segment(section.joints), drawn[strip], at) {
      return Gap { joint, strip, near: :metal }
    }
  }

  none
}

// An upright box around all that's near a strip. Every joint is tried against every strip, so this
// quick test comes first.
data Bounds { strip: Size, left: Int, right: Int, bottom: Int, top: Int }

fn Bounds.new(strip: Size, line: Segment, thickness: Thickness) -> Bounds {
  claim result.strip == strip
  claim every point: Point {
    if touches(line, thickness, point) { result.has(point) }
  } by {
    touching_is_in_box(line, thickness, point)
  }

  margin = thickness / 2 + least_real_gap
  Bounds {
    strip,
    left: min(line.from.x, line.to.x) - margin,
    right: max(line.from.x, line.to.x) + margin,
    bottom: min(line.from.y, line.to.y) - margin,
    top: max(line.from.y, line.to.y) + margin,
  }
}

fn Bounds.has(self, point: Point) -> Bool {
  @left <= point.x <= @right and @bottom <= point.y <= @top
}

fn strips_around(boxes: [Bounds], point: Point) -> List<Size> {
  claim every bounds in boxes {
    if bounds.has(point) { result.has(bounds.strip) }
  }

  claim every strip in result {
    any bounds in boxes { bounds.strip == strip }
  }

  var strips = List<Size>()
  for bounds in boxes {
    if bounds.has(point) { strips.push(bounds.strip) }
  }

  strips
}

// Flags the joint, and those that are one strip away from it.
fn flag_adjacent(section: Section, joint: Size, fan: [Branch]) -> List<Bool> {
  proved require is_fan(section, joint, fan)
  claim result.size == section.joints.size
  claim every other, flag in result { flag == is_within_a_strip(section, joint, other) }

  var is_adjacent = List.filled(section.joints.size, false)
  is_adjacent[joint] = true
  for branch in fan { is_adjacent[branch.child] = true }
  is_adjacent
}

type Width = Int where 0 <= it <= max_length

// Whether the point is less than `least_real_gap` from the rectangle of this width around the line.
// Drawings often have gaps of just that size, so nothing is rounded. To stay whole, distances are
// doubled and multiplied by the line's length.
fn is_near(line: Segment, width: Width, point: Point) -> Bool {
  proved require line.from != line.to
  claim result == touches(line, width, point)

  proof formula_is_touching(line, width, point)
  proof span_rules_out(line, width, point)

  // This is at least the length. It rules out nearly every point, and keeps `room` in range.
  span = (line.to.x - line.from.x).abs() + (line.to.y - line.from.y).abs()
  gap = 2 * least_real_gap
  across = 2 * turn(line.from, line.to, point).abs()
  if across >= i128(width + gap) * span { return false }
  beyond = 2 * line.beyond(point)
  if beyond >= i128(gap) * span { return false }

  // This is the square of how far the point may be from a face, when it's that far beyond an end.
  room = line.length_squared() * gap * gap - beyond * beyond
  to_face = product(i128(width) * width, line.length_squared())
  room > 0 and is_root_below(product(across, across), to_face, Integer.from_i128(room))
}

fn product(a: i128, b: i128) -> Integer { Integer.from_i128(a).mul(Integer.from_i128(b)) }

// Whether √a < √b + √c.
fn is_root_below(a: Integer, b: Integer, c: Integer) -> Bool {
  claim result == root_is_below(a.value(), b.value(), c.value())

  sum = b.add(c)
  if a.compare(sum) < 0 { return true }
  excess = a.sub(sum)
  excess.mul(excess).compare(b.mul(c).mul_int(4)) < 0
}
