// The warnings that go to standard error. They aren't part of the report, and change neither it nor
// the exit code. The warnings about joints that are near a wall are in the report itself.
import ./design { Design }
import ./listing { Listing }
import ./panels
import ./thinning { Thinned }

pub type Warning =
  | shallow_bends(count: Size, first_joint: Text)
  | unequal_group(name: Text)
  | cut_short

// These hold whether or not the section is thinned, so they can be given before the search begins.
pub fn about_drawing(design: Design, listing: Listing) -> List<Warning> {
  if not design.checks_buckling() { return [] }

  is_shallow = panels.shallow_bends(design.beam.section)
  bends = listing.joints.filter(joint => is_shallow[joint])
  first = bends.first() else return []
  [:shallow_bends(bends.size, design.beam.section.joints[first].name)]
}

pub fn about_thinning(design: Design, listing: Listing, thinned: Thinned) -> List<Warning> {
  var found = List<Warning>()
  for group in listing.groups(design.groups) {
    if group.is_equal(thinned.analysis.thicknesses) { continue }
    found.push(:unequal_group(group.name else panic("a wall that's by itself is equal")))
  }

  if thinned.is_cut_short { found.push(:cut_short) }
  found
}

pub fn Warning.message(self) -> Text {
  match self {
    :shallow_bends(count, first_joint) => {
      which = if count == 1 { "which is" } else { "of which the first is" }
      "the usages may be far too low, since a shallow bend counts as a held edge but may not hold: there's one at {count.with_noun("joint")}, {which} {first_joint}"
    }
    :unequal_group(name) => "group {name} is left as drawn, since no one thickness was found for its walls that's within their minimums, how they're drawn and the limits"
    :cut_short =>
      "a lighter mix may exist, since it would take too long to rule out every mirrored one"
  }
}
