// Random designs whose sections, minimums and loads are mirrored about a vertical or horizontal
// line.
import random
import ./beam { Beam }
import ./design { Design, Duty, Thickness, Wall }
import ./geometry { Point, Vector, nanometers_per_mm }
import ./loads { Limits, LoadCase, Material, Shear }
import ./shapes { has_room, shape }

// A pair is a strip and its image, or one strip that's its own image. Each pair has `choices`
// thicknesses.
pub data MirroredDesign { design: Design, is_vertical: Bool, pair_of: List<Int>, choices: Int }

pub fn MirroredDesign.mix_count(self) -> Int { @choices.pow(@pair_of[@pair_of.size - 1] + 1) }

// The mixes in which mirrored walls are equal are numbered from 0.
pub fn MirroredDesign.mix(self, number: Int) -> List<Thickness> {
  List.filled_by(@pair_of.size, strip => {
    steps = number / @choices.pow(@pair_of[strip]) % @choices
    @design.walls[strip].minimum + steps * @design.step
  })
}

// A shape that's mirrored about x = 0, in mm.
data Sketch {
  points: List<(Int, Int)>,
  ends: List<(Int, Int)> = [],
  pair_of: List<Int> = [],
  pairs: Int = 0,
}

// Adds a strip and its image, or returns none if they don't fit.
fn Sketch.with_pair(take self, from: (Int, Int), to: (Int, Int)) -> Sketch? {
  image = ((-from.0, from.1), (-to.0, to.1))
  var strips: List<((Int, Int), (Int, Int))> = [(from, to)]
  if image != (to, from) { strips.push_unique(image) }
  for (start, end) in strips {
    @points.push_unique(start)
    @points.push_unique(end)
    (a, b) = (try @points.find(start), try @points.find(end))
    if a == b or not has_room(@points, @ends, a, b) { return none }
    @ends.push((a, b))
    @pair_of.push(@pairs)
  }

  @pairs += 1
  self
}

// These are open or closed, and have anything from none to all of their strips on the line.
fn random_sketch(edit rng: random.Rng, most_strips: Int) -> Sketch {
  (from, to) = if rng.below(3) == 0 {
    ((-20, 0), (20, 0))
  } else {
    ((0, 0), (10 * rng.below(2), 17))
  }

  var sketch = Sketch { points: [] }.with_pair(from, to) else panic("nothing is in its way")
  on_line_in_ten = rng.below(11)
  for _ in 0..rng.below(8 * most_strips) {
    start = sketch.points[rng.below(sketch.points.size)]
    x = if rng.below(10) < on_line_in_ten { 0 } else { start.0 + 10 * (rng.below(7) - 3) }
    end = if rng.below(5) == 0 {
      sketch.points[rng.below(sketch.points.size)]
    } else {
      (x, start.1 + rng.below(61) - 30)
    }

    larger = sketch.with_pair(start, end) else continue
    if larger.ends.size <= most_strips { sketch = larger }
  }

  sketch
}

// Moves a sketch's point away from the origin, and lays it on its side if need be.
fn place(point: (Int, Int), is_vertical: Bool) -> (Int, Int) {
  if is_vertical { (point.0 + 7, point.1 - 3) } else { (point.1 + 7, point.0 - 3) }
}

// One case that's its own image, or two that are each other's.
fn random_cases(edit rng: random.Rng, is_vertical: Bool) -> List<LoadCase> {
  amounts = List.filled_by(6, _ => if rng.below(3) == 0 { 0.0 } else { rng.float() - 0.5 })
  (offset, height) = (rng.below(20), rng.below(40))
  sides: List<Int> = if rng.below(2) == 0 { [0] } else { [1, -1] }
  sides.map(side => {
    (x, y) = place((side * offset, height), is_vertical)
    force = Vector { x: F64(side) * amounts[0], y: amounts[1] }.scale(8000.0)
    bending = Vector { x: F64(side) * amounts[2], y: amounts[3] }.scale(400.0)
    LoadCase {
      name: "",
      shear: Shear {
        force: if is_vertical { force } else { Vector { x: force.y, y: force.x } },
        at: Point { x: x * nanometers_per_mm, y: y * nanometers_per_mm },
      },
      torque: F64(side) * amounts[4] * 20.0,
      moment_x: if is_vertical { bending.y } else { bending.x },
      moment_y: if is_vertical { bending.x } else { bending.y },
      axial: amounts[5] * 20_000.0,
    }
  })
}

// It meets its limits as drawn. Each pair gets as many choices as `most_mixes` allows, from 2
// to 31.
pub fn random_mirrored_design(seed: u64, most_strips: Int, most_mixes: F64) -> MirroredDesign {
  var rng = random.new(seed)
  sketch = random_sketch(edit rng, most_strips)
  is_vertical = rng.below(2) == 0
  choices = most_mixes.pow(1.0 / F64(sketch.pairs)).to_int_clamped(2, 31)
  step = 100_000 * (1 + rng.below(31 / choices))
  minimums = List.filled_by(sketch.pairs, _ => (1_000_000.ceil_div(step) + rng.below(2)) * step)
  unloaded = Design {
    beam: Beam(shape(sketch.points.map(point => place(point, is_vertical)), sketch.ends)),
    walls: sketch.pair_of.map(pair => Wall {
      drawn: minimums[pair] + (choices - 1) * step,
      minimum: minimums[pair],
    }),
    material: Material {},
    step,
    duty: none,
  }

  var cases = List<LoadCase>(), stress = 1.0, twist = 0.01
  for _ in 0..1 + rng.below(2) { cases.append(random_cases(edit rng, is_vertical)) }
  properties = unloaded.analyze(unloaded.drawn()).properties
  for load in cases {
    response = load.response(unloaded.beam, properties, unloaded.material)
    stress = max(stress, response.peak_stress())
    twist = max(twist, response.twist.abs())
  }

  // This puts the lightest mix somewhere between the minimums and the walls as drawn.
  room = F64(unloaded.walls[0].drawn) / F64(unloaded.walls[0].minimum)
  limits = Limits {
    stress: stress * room.pow(rng.float()),
    twist: twist * room.pow(3.0 * rng.float()),
  }

  MirroredDesign {
    design: Design { ..unloaded, duty: Duty { limits, cases } },
    is_vertical,
    pair_of: sketch.pair_of,
    choices,
  }
}
