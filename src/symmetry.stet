// Finds the lines that a section is mirrored about.
//
// Thinning one wall of a mirrored section moves the shear center off the line, and in an open
// section that alone can break the twist limit. So a wall and its image have to move together.
import ./design { Design }
import ./geometry { Point }

pub type Axis = vertical | horizontal

// `images` has each strip's image. A strip that lies along the line or straight across it is its
// own. A mirror isn't exact if rounding has left some joint a little off its place.
pub data Mirror { axis: Axis, images: List<Size>, is_exact: Bool }

// Walls that are drawn alike, have the same minimum, and are kept equal.
pub type Group = List<Size>

// Whether each wall is in a group by itself.
pub spec fn are_single(groups: [Group], wall_count: Int) -> Bool {
  groups.size == wall_count and every wall, group in groups { group.size == 1 and group[0] == wall }
}

// The mirrors of the shape, its thicknesses and its minimums. The loads don't come into it, since
// keeping walls equal is worth a try under any.
pub fn mirrors(design: Design) -> List<Mirror> {
  Axis.all.filter_map(axis => find_mirror(design, axis))
}

// How far rounding the coordinates can put a joint from its place, in nanometers.
const rounding_errors = [0, -1, 1, -2, 2]

fn find_mirror(design: Design, axis: Axis) -> Mirror? {
  section = design.beam.section
  points = section.joints.map(joint => axis.across_and_along(joint.at))
  joints = try point_images(points)
  var strip_between = Map<(Size, Size), Size>()
  for index, strip in section.strips {
    strip_between[(strip.from, strip.to)] = index
    strip_between[(strip.to, strip.from)] = index
  }

  var images = List<Size>()
  for index, strip in section.strips {
    image = try strip_between.get((joints[strip.from], joints[strip.to]))
    if design.walls[image] != design.walls[index] { return none }
    images.push(image)
  }

  twice_middles = List.filled_by(points.size, joint => points[joint].0 + points[joints[joint]].0)
  Mirror { axis, images, is_exact: twice_middles.min() == twice_middles.max() }
}

fn Axis.across_and_along(self, point: Point) -> (Int, Int) {
  match self {
    :vertical => (point.x, point.y)
    :horizontal => (point.y, point.x)
  }
}

// Pairs the points off about the middle of their first coordinates.
fn point_images(points: [(Int, Int)]) -> List<Size>? {
  twice_middle = (try points.min()).0 + (try points.max()).0
  var index_of = Map<(Int, Int), Size>()
  for index, point in points { index_of[point] = index }

  var images = List<Size>()
  for (across, along) in points {
    near = rounding_errors.filter_map(error => index_of.get((twice_middle - across + error, along)))
    images.push(try near.first())
  }

  for index, image in images {
    if images[image] != index { return none }
  }

  images
}

// Puts each wall with its images in all these mirrors. With no mirrors, each is by itself.
pub fn groups(wall_count: Size, kept: [Mirror]) -> List<Group> {
  claim if kept.is_empty() { are_single(result, wall_count) }

  var found = List<Group>()
  for wall in 0..wall_count {
    var group: Group = [wall]
    for mirror in kept {
      for image in group.map(member => mirror.images[member]) { group.push_unique(image) }
    }

    if group.min() == wall { found.push(group) }
  }

  found
}
