// Random designs whose sections and minimums are mirrored about a vertical or horizontal line.
import random
import ./beam { Beam }
import ./design { Design, Duty, Groups, Thickness, Wall, min_thickness }
import ./designs { group_names, least_limits, most_usage, unloaded_design }
import ./geometry { Point, Vector, nanometers_per_mm }
import ./loads { Limits, LoadCase, Shear }
import ./section { Joint, Section, Strip }
import ./shapes { has_room, shape }
import ./symmetry { Mirror }

// A pair is a strip and its image, or one strip that's its own image. `choices` has the thicknesses
// that each pair may have, in rising order.
pub data MirroredDesign {
  design: Design,
  is_vertical: Bool,
  pair_of: List<Int>,
  choices: List<List<Thickness>>,
}

pub fn MirroredDesign.mix_count(self) -> Int {
  var count = 1
  for thicknesses in @choices { count *= thicknesses.size }
  count
}

// The mixes in which mirrored walls are equal are numbered from 0.
pub fn MirroredDesign.mix(self, number: Int) -> List<Thickness> {
  var picks = List<Thickness>(), rest = number
  for thicknesses in @choices {
    picks.push(thicknesses[rest % thicknesses.size])
    rest /= thicknesses.size
  }

  @pair_of.map(pair => picks[pair])
}

pub fn MirroredDesign.mirror(self) -> Mirror {
  symmetry.mirrors(@design).first_where(found => (found.axis is :vertical) == @is_vertical)
    else panic("it's mirrored")
}

// The strips of each pair, except that each part of a strip along the line is its own image.
pub fn MirroredDesign.pairs(self) -> List<List<Size>> {
  section = @design.beam.section
  var found = Map<Int, List<Size>>()
  for index, strip in section.strips {
    is_on_line = [strip.from, strip.to].all(joint => {
      at = section.joints[joint].at
      (x, y) = place((0, 0), @is_vertical)
      off = if @is_vertical { at.x - x * nanometers_per_mm } else { at.y - y * nanometers_per_mm }
      off.abs() <= 1
    })

    found.get_or_insert(if is_on_line { -1 - index } else { @pair_of[index] }, []).push(index)
  }

  found.values()
}

// Moves each joint by up to this many nanometers each way, as rounding may. The limits stay as they
// were.
pub fn MirroredDesign.nudged(self, most: Int, seed: u64) -> MirroredDesign {
  var rng = random.new(seed), joints = copy @design.beam.section.joints
  for edit joint in joints {
    joint.at.x += rng.below(most + 1)
    joint.at.y += rng.below(most + 1)
  }

  beam = Beam(Section(joints, @design.beam.section.strips))
  MirroredDesign { ..self, design: Design { ..@design, beam } }
}

// The same shape, with strips cut in two at random places until it has this many. Both parts of a
// strip stay in its pair. The limits stay as they were.
pub fn MirroredDesign.cut_into(self, strip_count: Int, seed: u64) -> MirroredDesign {
  var rng = random.new(seed), walls = copy @design.walls, pair_of = copy @pair_of
  var joints = copy @design.beam.section.joints, strips = copy @design.beam.section.strips
  var names = group_names(@design)
  var uncut = strips.map(strip => (strip.segment(joints), 0.0, 1.0))
  while strips.size < strip_count {
    index = rng.below(strips.size)
    (whole, start, end) = uncut[index]
    share = start + (end - start) * (0.1 + 0.8 * rng.float())
    at = Point {
      x: whole.from.x + (F64(whole.to.x - whole.from.x) * share).round().to_int_clamped(),
      y: whole.from.y + (F64(whole.to.y - whole.from.y) * share).round().to_int_clamped(),
    }

    strips.push(Strip { name: "s{strips.size}", from: joints.size, to: strips[index].to })
    strips[index].to = joints.size
    joints.push(Joint { name: "j{joints.size}", at })
    uncut[index] = (whole, start, share)
    uncut.push((whole, share, end))
    walls.push(walls[index])
    names.push(names[index])
    pair_of.push(pair_of[index])
  }

  beam = Beam(Section(joints, strips))
  MirroredDesign {
    ..self,
    design: Design { ..@design, beam, walls, groups: Groups(names) },
    pair_of,
  }
}

// Puts pairs together at random, if some thickness suits all their walls. They make one group, or
// two that are each other's images, and then count as one pair. The limits stay as they were.
pub fn MirroredDesign.with_groups(self, seed: u64) -> MirroredDesign {
  var rng = random.new(seed), grouped = copy self
  for _ in 1..@choices.size {
    (kept, other) =
      (grouped.pair_of[rng.below(@pair_of.size)], grouped.pair_of[rng.below(@pair_of.size)])
    walls = grouped.strips_in([kept, other]).map(strip => @design.walls[strip])
    common = common_thicknesses(walls, @design.step)
    if kept == other or common.is_empty() { continue }

    for edit pair in grouped.pair_of {
      if pair == other { pair = kept }
    }

    grouped.choices[kept] = common
    grouped.choices[other].truncate(1)
  }

  var names = group_names(@design)
  for pair in 0..@choices.size {
    strips = grouped.strips_in([pair])
    sides = strips.map(strip => @strips_in([@pair_of[strip]]))
    if sides.all(both => both == strips) { continue }

    is_split = sides.all(both => both.size == 2) and rng.below(2) == 0
    for index, strip in strips {
      is_image = is_split and sides[index][1] == strip
      names[strip] = if is_image { "image of {pair}" } else { "{pair}" }
    }
  }

  grouped.design.groups = Groups(names)
  grouped
}

fn MirroredDesign.strips_in(self, pairs: [Int]) -> List<Size> {
  List.filled_by(@pair_of.size, strip => Size(strip)).filter(strip => pairs.has(@pair_of[strip]))
}

// A shape that's mirrored about x = 0, in mm.
data Sketch {
  points: List<(Int, Int)>,
  ends: List<(Int, Int)> = [],
  pair_of: List<Int> = [],
  pairs: Int = 0,
}

// Adds a strip and its image, or returns none if they don't fit.
fn Sketch.with_pair(take self, from: (Int, Int), to: (Int, Int)) -> Sketch? {
  image = ((-from.0, from.1), (-to.0, to.1))
  var strips: List<((Int, Int), (Int, Int))> = [(from, to)]
  if image != (to, from) { strips.push_unique(image) }
  for (start, end) in strips {
    @points.push_unique(start)
    @points.push_unique(end)
    (a, b) = (try @points.find(start), try @points.find(end))
    if a == b or not has_room(@points, @ends, a, b) { return none }
    @ends.push((a, b))
    @pair_of.push(@pairs)
  }

  @pairs += 1
  self
}

// These are open or closed, and have anything from none to all of their strips on the line.
fn random_sketch(edit rng: random.Rng, most_strips: Int) -> Sketch {
  (from, to) = if rng.below(3) == 0 {
    ((-20, 0), (20, 0))
  } else {
    ((0, 0), (10 * rng.below(2), 17))
  }

  var sketch = Sketch { points: [] }.with_pair(from, to) else panic("nothing is in its way")
  on_line_in_ten = rng.below(11)
  for _ in 0..rng.below(8 * most_strips) {
    start = sketch.points[rng.below(sketch.points.size)]
    x = if rng.below(10) < on_line_in_ten { 0 } else { start.0 + 10 * (rng.below(7) - 3) }
    end = if rng.below(5) == 0 {
      sketch.points[rng.below(sketch.points.size)]
    } else {
      (x, start.1 + rng.below(61) - 30)
    }

    larger = sketch.with_pair(start, end) else continue
    if larger.ends.size <= most_strips { sketch = larger }
  }

  sketch
}

// Moves a sketch's point away from the origin, and lays it on its side if need be.
fn place(point: (Int, Int), is_vertical: Bool) -> (Int, Int) {
  if is_vertical { (point.0 + 7, point.1 - 3) } else { (point.1 + 7, point.0 - 3) }
}

// One case that's its own image, two that are each other's, or one that's lopsided.
fn random_cases(edit rng: random.Rng, is_vertical: Bool) -> List<LoadCase> {
  amounts = List.filled_by(6, _ => if rng.below(3) == 0 { 0.0 } else { rng.float() - 0.5 })
  (offset, height) = (rng.below(20), rng.below(40))
  sides: List<Int> = match rng.below(4) {
    0 => [0]
    1 => [1, -1]
    2 => [1]
    else => [-1]
  }

  sides.map(side => {
    (x, y) = place((side * offset, height), is_vertical)
    force = Vector { x: F64(side) * amounts[0], y: amounts[1] }.scale(8000.0)
    bending = Vector { x: F64(side) * amounts[2], y: amounts[3] }.scale(400.0)
    LoadCase {
      name: "",
      shear: Shear {
        force: if is_vertical { force } else { Vector { x: force.y, y: force.x } },
        at: Point { x: x * nanometers_per_mm, y: y * nanometers_per_mm },
      },
      torque: F64(side) * amounts[4] * 20.0,
      moment_x: if is_vertical { bending.y } else { bending.x },
      moment_y: if is_vertical { bending.x } else { bending.y },
      axial: amounts[5] * 20_000.0,
    }
  })
}

// How many thicknesses each pair gets, from 1 to 121. Either they all get the same, or they take
// turns at what's left of `most_mixes`.
fn random_counts(edit rng: random.Rng, pairs: Int, most_mixes: F64) -> List<Int> {
  if rng.below(2) == 0 {
    return List.filled(pairs, most_mixes.pow(1.0 / F64(pairs)).to_int_clamped(2, 121))
  }

  var counts = List<Int>(), left = most_mixes
  for _ in 0..pairs {
    most = left.to_int_clamped(1, 121)
    count = if rng.below(3) == 0 { most } else { 1 + rng.below(most) }
    counts.push(count)
    left /= F64(count)
  }

  rng.shuffle(edit counts)
  counts
}

// Its minimum and how it's drawn may each be between two steps. With one thickness, it may be drawn
// below its minimum.
fn random_wall(edit rng: random.Rng, step: Int, count: Int) -> Wall {
  lowest = (1_000_000.ceil_div(step) + rng.below(2)) * step
  shortfalls = List.filled_by(2, _ => {
    if rng.below(3) == 0 { min(rng.below(step), lowest - min_thickness) } else { 0 }
  })

  (drawn, minimum) = (lowest + (count - 1) * step - shortfalls[0], lowest - shortfalls[1])
  if count == 1 and rng.below(2) == 0 {
    return Wall { drawn: drawn + rng.below(3_000_000), minimum: drawn + 3_000_000 }
  }

  Wall { drawn, minimum }
}

// This follows README.md, and uses none of Wall's methods.
fn thicknesses_of(wall: Wall, step: Int) -> List<Thickness> {
  var found = List<Thickness>(), thickness = step
  while thickness < wall.drawn {
    if thickness >= wall.minimum { found.push(thickness) }
    thickness += step
  }

  found + [wall.drawn]
}

// The thicknesses that these walls may have as a group.
fn common_thicknesses(walls: [Wall], step: Int) -> List<Thickness> {
  thinnest = walls.min_by(wall => wall.drawn) else panic("a group has a wall")
  thicknesses_of(thinnest, step).filter(thickness => {
    walls.all(wall => thickness == wall.drawn or thickness >= wall.minimum)
  })
}

// A random load may cause no twist or no stress, and a limit can't be zero.
const lowest_limits = Limits { stress: 1.0, twist: 0.01 }

// Picks a mix, and gives the design the least limits that it meets, both with that mix and as
// drawn.
pub fn MirroredDesign.with_tight_mix(self, seed: u64) -> (Design, List<Thickness>) {
  var rng = random.new(seed)
  mix = @mix(rng.below(@mix_count()))
  duty = @design.duty else panic("it has load cases")
  limits = least_limits(@design, duty.cases, [mix, @design.drawn()], lowest_limits)
  (Design { ..@design, duty: Duty { ..duty, limits } }, mix)
}

// The same, but it's buckling that the mix only just meets. The other limits are this many times
// what they need to be.
pub fn MirroredDesign.with_buckling_mix(self, seed: u64, room: F64) -> (Design, List<Thickness>) {
  (tight, mix) = @with_tight_mix(seed)
  duty = tight.duty else panic("it has load cases")
  most = most_usage(tight, [mix, tight.drawn()])
  if most <= 1e-9 { return (tight, mix) }

  limits = Limits {
    stress: duty.limits.stress * room,
    twist: duty.limits.twist * room,
    buckling: 1.0 / most,
  }

  (Design { ..tight, duty: Duty { ..duty, limits } }, mix)
}

// It meets its limits as drawn, and has up to `most_mixes` mixes. No wall is drawn more than 120
// steps above its minimum.
pub fn random_mirrored_design(seed: u64, most_strips: Int, most_mixes: F64) -> MirroredDesign {
  var rng = random.new(seed)
  sketch = random_sketch(edit rng, most_strips)
  is_vertical = rng.below(2) == 0
  counts = random_counts(edit rng, sketch.pairs, most_mixes)
  longest = counts.max() else panic("a sketch has a strip")
  step = [100_000, 100_000, 25_400][rng.below(3)] * (1 + rng.below(max(31 / longest, 1)))
  walls = counts.map(count => random_wall(edit rng, step, count))
  section = shape(sketch.points.map(point => place(point, is_vertical)), sketch.ends)
  unloaded = unloaded_design(section, sketch.pair_of.map(pair => walls[pair]), step)

  var cases = List<LoadCase>()
  for _ in 0..1 + rng.below(2) { cases.append(random_cases(edit rng, is_vertical)) }
  least = least_limits(unloaded, cases, [unloaded.drawn()], lowest_limits)

  // This puts the lightest mix somewhere between the minimums and the walls as drawn.
  choices = walls.map(wall => thicknesses_of(wall, step))
  room = choices.sum(all => F64(all[all.size - 1])) / choices.sum(all => F64(all[0]))
  limits = Limits {
    stress: least.stress * room.pow(rng.float()),
    twist: least.twist * room.pow(3.0 * rng.float()),
  }

  MirroredDesign {
    design: Design { ..unloaded, duty: Duty { limits, cases } },
    is_vertical,
    pair_of: sketch.pair_of,
    choices,
  }
}

test "the designs have every kind of wall and load that README.md allows" {
  designs = List.filled_by(100, seed => random_mirrored_design(u64(seed), 8, 7000.0).design)
  walls = designs.flat_map(drawing => drawing.walls.map(wall => (wall, drawing.step)))
  expect walls.all(((wall, step)) => wall.steps_to_lose(step) <= 120)
  expect walls.any(((wall, step)) => wall.drawn - wall.minimum == 120 * step)
  expect walls.any(((wall, step)) => wall.drawn > wall.minimum + step and wall.drawn % step != 0)
  expect walls.any(((wall, step)) => wall.drawn > wall.minimum + step and wall.minimum % step != 0)
  expect walls.any(((wall, step)) => wall.drawn < wall.minimum - step)
  expect designs.any(drawing => {
    drawing.duty is some(duty) and duty.cases.size == 1 and duty.cases[0].torque != 0.0
  })
}

test "the designs' groups may be drawn unequal, and may be each other's images" {
  designs = List.filled_by(100, seed => {
    random_mirrored_design(u64(seed), 8, 7000.0).with_groups(u64(seed)).design
  })

  expect designs.count(drawing => not drawing.groups.unequal(drawing.drawn()).is_empty()) >= 20
  expect designs.any(drawing => {
    drawing.groups.all.any(group => group.name is some(name) and name.starts_with("image"))
  })
}
