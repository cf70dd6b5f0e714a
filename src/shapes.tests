// Sections for the tests of several modules. Coordinates are in millimeters.
import graph
import random
import ./geometry { Point, Segment, nanometers_per_mm }
import ./section { Joint, Section, Strip }

// Joints are named j0, j1 and so on, and strips s0, s1 and so on.
pub fn shape(points: [(Int, Int)], ends: [(Int, Int)]) -> Section {
  joints = List.filled_by(points.size, index => {
    (x, y) = points[index]
    Joint { name: "j{index}", at: Point { x: x * nanometers_per_mm, y: y * nanometers_per_mm } }
  })

  strips = List.filled_by(ends.size, index => {
    Strip { name: "s{index}", from: ends[index].0, to: ends[index].1 }
  })

  Section(joints, strips)
}

// The strips are the bottom, the right side, the top and the left side, and run counterclockwise.
pub fn box(width: Int, height: Int) -> Section {
  shape([(0, 0), (width, 0), (width, height), (0, height)], [(0, 1), (1, 2), (2, 3), (3, 0)])
}

// Up to 14 joints, with a random choice of the strips that fit between them. These have cells of
// all shapes, fins, and cells inside cells. The grid is coarse, so that joints are often in line.
pub fn random_section(seed: u64) -> Section {
  var rng = random.new(seed), points = List<(Int, Int)>()
  size = 2 + rng.below(13)
  while points.size < size {
    points.push_unique((rng.below(7) * 10 - 20, rng.below(7) * 10))
  }

  var pairs = List<(Int, Int)>()
  for to in 0..size {
    for from in 0..to {
      pairs.push(if rng.below(2) == 0 { (from, to) } else { (to, from) })
    }
  }

  rng.shuffle(edit pairs)
  var ends = List<(Int, Int)>(), pieces = graph.UnionFind.new()
  loops_in_ten = rng.below(11)
  for (from, to) in pairs {
    if not has_room(points, ends, from, to) { continue }
    joins_pieces = pieces.union(from, to)
    if joins_pieces or rng.below(10) < loops_in_ten { ends.push((from, to)) }
  }

  shape(points, ends)
}

pub fn has_room(points: [(Int, Int)], ends: [(Int, Int)], from: Int, to: Int) -> Bool {
  line = segment(points[from], points[to])
  is_through_joint = points.any(point => line.crosses(segment(point, point)))
  not is_through_joint and ends.all(((a, b)) => not line.crosses(segment(points[a], points[b])))
}

fn segment(from: (Int, Int), to: (Int, Int)) -> Segment {
  Segment { from: Point { x: from.0, y: from.1 }, to: Point { x: to.0, y: to.1 } }
}

// From 0.5 to 3.5 mm, for each strip.
pub fn random_thicknesses(section: Section, seed: u64) -> List<F64> {
  var rng = random.new(seed)
  section.strips.map(_ => 0.5 + 3.0 * rng.float())
}

// Whether the two differ by no more than this fraction of what was expected.
pub fn is_close(actual: F64, expected: F64, fraction: F64 = 1e-9) -> Bool {
  actual.is_near(expected, expected.abs() * fraction)
}
