fn segment(x1: Coordinate, y1: Coordinate, x2: Coordinate, y2: Coordinate) -> Segment {
  Segment { from: Point { x: x1, y: y1 }, to: Point { x: x2, y: y2 } }
}

// Every point of the segment at a multiple of 1/840 of its length, scaled by 840. On a grid of 3
// by 3 points, two segments can only cross at such a point, as 840 is a multiple of 1 to 8.
fn sample_points(line: Segment) -> Set<(Int, Int)> {
  var points = Set<(Int, Int)>()
  for n in 0..=840 {
    points.add((line.from.x * (840 - n) + line.to.x * n, line.from.y * (840 - n) + line.to.y * n))
  }

  points
}

fn end_points(line: Segment) -> Set<(Int, Int)> {
  Set.of([(line.from.x * 840, line.from.y * 840), (line.to.x * 840, line.to.y * 840)])
}

test "on a small grid, segments cross just when they share a point that isn't an end of both" {
  var segments = List<Segment>()
  for from in 0..9 {
    for to in 0..9 {
      if from != to { segments.push(segment(from % 3, from / 3, to % 3, to / 3)) }
    }
  }

  samples = segments.map(sample_points)
  for i, a in segments {
    for j, b in segments {
      shared_ends = end_points(a).intersection(end_points(b))
      is_crossing = samples[i].any(point => samples[j].has(point) and not shared_ends.has(point))
      expect a.crosses(b) == is_crossing
    }
  }
}

test "a nanometer decides it, even at the largest size" {
  diagonal = segment(-max_length, -max_length, max_length, max_length)
  expect diagonal.crosses(segment(max_length, 0, 7, 7))
  expect not diagonal.crosses(segment(max_length, 0, 8, 7))
}

test "rays are ordered counterclockwise" {
  center = Point { x: 5, y: 5 }
  around = [(9, 5), (6, 6), (5, 7), (1, 6), (4, 5), (3, 3), (5, 0), (6, 4)]
  points = around.map(((x, y)) => Point { x, y })
  for i, a in points {
    for j, b in points { expect comes_before(center, a, b) == (i < j) }
  }
}
