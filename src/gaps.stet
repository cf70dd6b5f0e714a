// Finds joints that all but touch a strip.
//
// A web that's meant to end on a sloping wall, but whose coordinates were rounded, may stop a hair
// short of it. That's a valid section, with one cell fewer than was meant, so it gets a warning.
import ./geometry { Point, Segment, turn }
import ./listing { Listing }
import ./section { Section }

// In nanometers. No die leaves a slit narrower than this.
const least_real_gap = 100_000

pub data Gap { joint: Size, strip: Size, width: F64 }

// Returns at most one gap for each joint.
pub fn find(section: Section, listing: Listing) -> List<Gap> {
  segments = listing.strips.map(strip => section.strips[strip].segment(section.joints))
  var found = List<Gap>()
  for index in listing.joints {
    joint = section.joints[index]
    near = segments.find_where(segment => {
      joint.at != segment.from and joint.at != segment.to and is_near(segment, joint.at)
    }) else continue

    width = segments[near].mm_to(joint.at)
    found.push(Gap { joint: index, strip: listing.strips[near], width })
  }

  found
}

// Whether the point is less than `least_real_gap` from the line. Drawings often have gaps of just
// that size, so nothing is rounded. Distances are multiplied by the line's length, to stay whole.
fn is_near(line: Segment, point: Point) -> Bool {
  // This is at least the length. It rules out nearly every point, and keeps the squares in range.
  span = (line.to.x - line.from.x).abs() + (line.to.y - line.from.y).abs()
  across = turn(line.from, line.to, point).abs()
  if across >= i128(least_real_gap) * span { return false }
  beyond = line.beyond(point)
  if beyond >= i128(least_real_gap) * span { return false }

  across * across + beyond * beyond < line.length_squared() * least_real_gap * least_real_gap
}
