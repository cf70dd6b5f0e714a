// Compares which files are accepted with a model that shares no code with the program. The joints
// are on a small grid, so strips often touch, overlap or run through a joint.
import random
import ./input
import ./section { Refusal }

data Spot { x: Int, y: Int }
data Sketch { spots: List<Spot>, ends: List<(Int, Int)> = [] }

// Whether strips ab and cd share a point that isn't an end of both. It solves for how far along
// each one that point is.
fn clash(a: Spot, b: Spot, c: Spot, d: Spot) -> Bool {
  (ux, uy, vx, vy, wx, wy) = (b.x - a.x, b.y - a.y, d.x - c.x, d.y - c.y, c.x - a.x, c.y - a.y)
  determinant = ux * vy - uy * vx
  if determinant == 0 {
    (first, second) = (ux * wx + uy * wy, ux * (wx + vx) + uy * (wy + vy))
    overlap = min(max(first, second), ux * ux + uy * uy) - max(min(first, second), 0)
    return ux * wy == uy * wx and overlap > 0
  }

  whole = determinant.abs()
  (s, t) = ((wx * vy - wy * vx) * determinant.sign(), (wx * uy - wy * ux) * determinant.sign())
  0 <= s <= whole and 0 <= t <= whole and (s % whole != 0 or t % whole != 0)
}

fn Sketch.clashes(self, ends: (Int, Int), others: [(Int, Int)]) -> Bool {
  others.any(((c, d)) => clash(@spots[ends.0], @spots[ends.1], @spots[c], @spots[d]))
}

fn Sketch.is_whole(self) -> Bool {
  var reached = Set.of([0])
  for _ in @spots {
    for (from, to) in @ends {
      if reached.has(from) or reached.has(to) { reached.extend([from, to]) }
    }
  }

  reached.size == @spots.size
}

type Verdict = accepted | no_strips | no_length | same_place | crossing | separate_pieces

fn Sketch.expected(self) -> Verdict {
  if @ends.is_empty() { return :no_strips }
  if @ends.any(((from, to)) => from == to) { return :no_length }
  if Set.of(@spots).size < @spots.size { return :same_place }
  for index, ends in @ends {
    if @clashes(ends, @ends[..index]) { return :crossing }
  }

  if @is_whole() { :accepted } else { :separate_pieces }
}

// The grid's lines are `pitch` nanometers apart, and its middle is at the origin.
fn Sketch.actual(self, pitch: Int) -> Verdict {
  var text = ""
  for index, spot in @spots {
    text.add("joint j{index} {(spot.x - 4) * pitch}e-6 {(spot.y - 4) * pitch}e-6\n")
  }

  for index, (from, to) in @ends { text.add("strip s{index} j{from} j{to} 1\n") }
  drawing = input.parse(text) catch Refusal(refusal) {
    return match refusal {
      :no_strips => :no_strips
      :no_length(_) => :no_length
      :same_place(_, _) => :same_place
      :crossing(_, _) => :crossing
      :separate_pieces(_, _) => :separate_pieces
    }
  }

  expect drawing.design.beam.layout.cells.size == @ends.size - @spots.size + 1
  :accepted
}

// Up to 20 joints. Most faults are passed over, so that many sketches have none or just one.
fn random_sketch(edit rng: random.Rng) -> Sketch {
  var sketch = Sketch { spots: [] }
  (width, height) = (1 + rng.below(9), 1 + rng.below(9))
  for _ in 0..2 + rng.below(19) {
    spot = Spot { x: rng.below(width), y: rng.below(height) }
    if not sketch.spots.has(spot) or rng.below(40) == 0 { sketch.spots.push(spot) }
  }

  count = sketch.spots.size
  tries = rng.below(3 * count * count)
  for _ in 0..tries {
    ends = (rng.below(count), rng.below(count))
    is_faulty = ends.0 == ends.1 or sketch.clashes(ends, sketch.ends)
    if not is_faulty or rng.below(3 * tries) == 0 { sketch.ends.push(ends) }
  }

  sketch
}

test "a random sketch is accepted just when it's properly joined, at any size" (seed: u64) {
  var rng = random.new(seed)
  sketch = random_sketch(edit rng)
  for pitch in [1, 12_700_000, 250_000_000_000] { expect sketch.actual(pitch) == sketch.expected() }
}

test "the random sketches get every verdict, and are often accepted" {
  var rng = random.new(1)
  verdicts = List.filled_by(200, _ => random_sketch(edit rng).expected())
  expect Verdict.all.all(verdict => verdicts.has(verdict))
  expect verdicts.count(verdict => verdict is :accepted) >= 40
}

test "any choice of strips between six joints is accepted just when it's properly joined" {
  spots = List.filled_by(6, index => Spot { x: index % 3, y: index / 3 })
  var pairs = List<(Int, Int)>()
  for to in 0..6 {
    for from in 0..to { pairs.push((from, to)) }
  }

  set_time_limit(120s)
  for choice in 0..1 << pairs.size {
    var sketch = Sketch { spots }
    for index, pair in pairs {
      if ((choice >> index) & 1) == 1 { sketch.ends.push(pair) }
    }

    expect sketch.actual(1_000_000) == sketch.expected()
  }
}
