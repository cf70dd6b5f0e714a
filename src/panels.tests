import math { tau }
import ./beam { Beam }
import ./shapes { box, shape }

fn summary(take section: Section) -> List<(List<Size>, Edges)> {
  Beam(section).panels.map(panel => (panel.strips, panel.edges))
}

// The corners of a polygon with equal sides, on a circle of 100 m, and the strips between them.
fn ring(sides: Int) -> (List<(Int, Int)>, List<(Int, Int)>) {
  points = List.filled_by(sides, index => {
    angle = tau * F64(index) / F64(sides)
    ((1e5 * angle.cos()).round().to_int_clamped(), (1e5 * angle.sin()).round().to_int_clamped())
  })

  (points, List.filled_by(sides, index => (index, (index + 1) % sides)))
}

test "each side of a box is a panel, with both edges held" {
  found = Beam(box(200, 100)).panels
  expect found.map(panel => panel.width) == [200.0, 100.0, 200.0, 100.0]
  expect found.all(panel => panel.edges is :both_held)
}

test "a fork is a held edge, even where the wall runs straight through it" {
  tee = shape([(-40, 0), (0, 0), (40, 0), (0, -60)], [(0, 1), (1, 2), (1, 3)])
  expect summary(tee) == [([0], :one_free), ([1], :one_free), ([2], :one_free)]
}

test "a panel runs on through a joint in a straight wall, whichever way its strips point" {
  points = [(60, 0), (25, 0), (0, 0), (0, 30), (0, 100), (60, 100)]
  found = Beam(shape(points, [(3, 2), (0, 1), (5, 4), (2, 1), (3, 4)])).panels
  expect found == [
    Panel { strips: [0, 4], width: 100.0, edges: :both_held },
    Panel { strips: [1, 3], width: 60.0, edges: :one_free },
    Panel { strips: [2], width: 60.0, edges: :one_free },
  ]
}

// A rise of 14,054.08 in 100,000 is 8°.
test "a turn of 8° either way makes an edge, and so does a wall that doubles back" {
  side = each(1, -1)
  for (x, y, count) in [(100_000, 14_054, 0), (100_000, 14_055, 2), (-100_000, 100, 2)] {
    expect summary(shape([(-50, 0), (0, 0), (x, side * y)], [(0, 1), (1, 2)])).size == count
  }
}

test "a flat bar or a finely drawn ring has no held edge, and so no panels" {
  expect summary(shape([(0, 0), (40, 0)], [(0, 1)])).is_empty()
  expect summary(shape([(0, 0), (40, 0), (100, 0)], [(0, 1), (1, 2)])).is_empty()
  for (sides, count) in [(46, 0), (44, 44)] {
    (points, ends) = ring(sides)
    expect summary(shape(points, ends)).size == count
  }
}

test "a ring with one fin is a single panel, which is held at both ends" {
  (points, ends) = ring(60)
  expect summary(shape(points + [(120_000, 0)], ends + [(0, 60)]))
    == [(List.filled_by(60, strip => strip), :both_held), ([60], :one_free)]
}
