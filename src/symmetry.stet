// Finds the lines that a section is mirrored about, and each wall's image in them.
//
// Thinning one wall of a mirrored section moves the shear center off the line, and in an open
// section that alone can break the twist limit. So a wall and its image have to move together.
import ./design { Design, Wall }
import ./geometry { Point, Segment, to_mm }
import ./section { Branch, Section, branches_by_joint }

pub type Axis = vertical | horizontal

// `images` has the strips that make up each strip's image. A strip that lies along the line or
// straight across it is its own. A mirror is only exact if every joint has an image, and rounding
// has left none of them a little off its place.
pub data Mirror { axis: Axis, images: List<List<Size>>, is_exact: Bool }

// The mirrors of the shape, its thicknesses and its minimums. A wall in a group goes by the ones
// that the group shares. The loads don't come into it, since keeping walls equal is worth a try
// under any.
pub fn mirrors(design: Design) -> List<Mirror> {
  walls = design.shared_walls()
  Axis.all.filter_map(axis => find_mirror(design.beam.section, walls, axis))
}

// How far rounding the coordinates can put a joint from its place, in nanometers.
const most_error = 2
const rounding_errors = [0, -1, 1, -most_error, most_error]

fn find_mirror(section: Section, walls: [Wall?], axis: Axis) -> Mirror? {
  (joints, is_exact) = point_images(section.joints.map(joint => axis.across_and_along(joint.at)))
  runs = try straight_runs(section, joints)
  var images = List.filled(section.strips.size, List<Size>())
  for (from, to), run in runs {
    image = try runs.get((try joints[from], try joints[to]))
    for strip in run {
      if image.any(other => walls[other] != walls[strip]) { return none }
      images[strip] = image
    }
  }

  Mirror { axis, images, is_exact }
}

// A wall may be drawn as several strips where its image is drawn as one. So this joins up the
// strips between the joints that have images, and gives each run by its ends, both ways round. It's
// none if any other joint is a corner, a fork or a tip.
fn straight_runs(section: Section, images: [Size?]) -> Map<(Size, Size), List<Size>>? {
  leaving = branches_by_joint(section.joints.size, section.strips)
  var runs = Map<(Size, Size), List<Size>>()
  for from, fan in leaving {
    if images[from] is none { continue }
    for first in fan {
      var run: List<Branch> = [first], last = first
      while images[last.child] is none {
        [one, other] = leaving[last.child] else return none
        last = if one.strip == last.strip { other } else { one }
        run.push(last)
      }

      if last.child == from { return none }
      line = Segment { from: section.joints[from].at, to: section.joints[last.child].at }
      if run.any(branch => line.mm_to(section.joints[branch.parent].at) > to_mm(most_error)) {
        return none
      }

      runs[(from, last.child)] = run.map(branch => branch.strip)
    }
  }

  if runs.is_empty() { none } else { runs }
}

fn Axis.across_and_along(self, point: Point) -> (Int, Int) {
  match self {
    :vertical => (point.x, point.y)
    :horizontal => (point.y, point.x)
  }
}

// Pairs off the points that it can, about the middle of their first coordinates. It also says
// whether every point has an exact image.
fn point_images(points: [(Int, Int)]) -> (List<Size?>, Bool) {
  sorted = points.sorted()
  twice_middle = sorted[0].0 + sorted[sorted.size - 1].0
  var index_of = Map<(Int, Int), Size>()
  for index, point in points { index_of[point] = index }

  errors = rounding_errors.flat_map(along => rounding_errors.map(across => (across, along)))
  nearest = points.map(((across, along)) => {
    errors
      .filter_map(error => index_of.get((twice_middle - across + error.0, along + error.1)))
      .first()
  })

  images = List.filled_by(points.size, index => {
    if nearest[index] is some(image) and nearest[image] == index { nearest[index] } else { none }
  })

  (images, points.all(((across, along)) => index_of.has((twice_middle - across, along))))
}
