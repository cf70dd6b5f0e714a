// Sections for the tests of several modules. Coordinates are in millimeters.
import ./geometry { Point, nanometers_per_mm }
import ./section { Joint, Section, Strip }

// Joints are named j0, j1 and so on, and strips s0, s1 and so on.
pub fn shape(points: [(Int, Int)], ends: [(Int, Int)]) -> Section {
  joints = List.filled_by(points.size, index => {
    (x, y) = points[index]
    Joint { name: "j{index}", at: Point { x: x * nanometers_per_mm, y: y * nanometers_per_mm } }
  })

  strips = List.filled_by(ends.size, index => {
    Strip { name: "s{index}", from: ends[index].0, to: ends[index].1 }
  })

  Section(joints, strips)
}

// The strips are the bottom, the right side, the top and the left side, and run counterclockwise.
pub fn box(width: Int, height: Int) -> Section {
  shape([(0, 0), (width, 0), (width, height), (0, height)], [(0, 1), (1, 2), (2, 3), (3, 0)])
}
