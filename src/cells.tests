import ./geometry { Vector }
import ./shapes { box, random_section, shape }

test "a box has one cell, on the left of each strip" {
  layout = find(box(100, 50))
  expect layout.cells == [Cell { area: 5000.0, joints: [0, 1, 2, 3] }]
  expect layout.borders.all(border => border == Border { left: 0, right: none })
}

test "an open section has no cells" {
  expect find(shape([(0, 0), (9, 0), (0, 9), (-9, 0)], [(0, 1), (0, 2), (3, 0)])).cells.is_empty()
}

test "a tube that hangs inside another is a cell, and is no part of the cell around it" {
  points = [(0, 0), (30, 0), (30, 30), (0, 30), (10, 10), (20, 10), (20, 20), (10, 20)]
  ends = [(0, 1), (1, 2), (2, 3), (3, 0), (4, 5), (5, 6), (6, 7), (7, 4), (0, 4)]
  layout = find(shape(points, ends))
  expect layout.cells.map(cell => cell.area) == [800.0, 100.0]
  expect layout.borders[4] == Border { left: 1, right: 0 }
  expect layout.borders[8] == Border { left: 0, right: 0 }
}

// How many times a cell's outline winds around a spot, from the angle that it sweeps out.
fn winding(section: Section, cell: Cell, spot: Vector) -> F64 {
  corners = cell.joints.map(joint => section.joints[joint].at.mm_from(section.joints[0].at) - spot)
  var angle = 0.0
  for index, from in corners {
    to = corners[(index + 1) % corners.size]
    angle += from.cross(to).atan2(from.dot(to))
  }

  (angle.to_degrees() / 360.0).round()
}

test "the spot just beside a strip is in the cell on that side, and in no other" (seed: u64) {
  section = random_section(seed)
  layout = find(section)
  expect layout.cells.size == section.strips.size - section.joints.size + 1

  for index, strip in section.strips {
    from = section.joints[strip.from].at.mm_from(section.joints[0].at)
    to = section.joints[strip.to].at.mm_from(section.joints[0].at)
    nudge = (to - from).perpendicular().scale(1e-5)
    border = layout.borders[index]
    for number, cell in layout.cells {
      on_left = winding(section, cell, from.mix(to, 0.5) + nudge)
      on_right = winding(section, cell, from.mix(to, 0.5) - nudge)
      expect on_left == if border.left == number { 1.0 } else { 0.0 }
      expect on_right == if border.right == number { 1.0 } else { 0.0 }
    }
  }
}
