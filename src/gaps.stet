// Finds joints that all but touch a strip.
//
// A web that's meant to end on a sloping wall, but whose coordinates were rounded, may stop a hair
// short of it. That's a valid section, with one cell fewer than was meant, so it gets a warning.
import ./listing { Listing }
import ./section { Section }

// In mm. No die leaves a slit this narrow.
const least_real_gap = 0.1

pub data Gap { joint: Size, strip: Size, width: F64 }

// Returns at most one gap for each joint.
pub fn find(section: Section, listing: Listing) -> List<Gap> {
  segments = listing.strips.map(strip => section.strips[strip].segment(section.joints))
  var found = List<Gap>()
  for index in listing.joints {
    joint = section.joints[index]
    near = segments.find_where(segment => {
      joint.at != segment.from
        and joint.at != segment.to
        and segment.mm_to(joint.at) < least_real_gap
    }) else continue

    width = segments[near].mm_to(joint.at)
    found.push(Gap { joint: index, strip: listing.strips[near], width })
  }

  found
}
