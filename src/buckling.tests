import random
import ./beam { Beam }
import ./designs { random_case }
import ./geometry { Point }
import ./loads { LoadCase, Material }
import ./section { Joint, Section, Strip }
import ./shapes { box, is_close, random_section, random_thicknesses, shape }

// With these, S is 0.9 × 69,000 × (2 / 100)² = 24.84 MPa.
fn usage_of(edges: Edges, most: F64, least: F64, shear: F64) -> F64 {
  PanelStress { most, least, shear }.usage(Panel { strips: [0], width: 100.0, edges }, 2.0, 69e3)
}

test "a plate buckles at the handbook's stress under each kind of load" {
  expect is_close(usage_of(:both_held, 4.0 * 24.84, 4.0 * 24.84, 0.0), 1.0)
  expect is_close(usage_of(:both_held, 23.9 * 24.84, -23.9 * 24.84, 0.0), 1.0)
  expect is_close(usage_of(:both_held, 0.0, 0.0, 5.34 * 24.84), 1.0)
  expect is_close(usage_of(:one_free, 0.425 * 24.84, each(0.0, -500.0), 0.0), 1.0)
  expect is_close(usage_of(:one_free, 0.0, 0.0, 0.66 * 24.84), 1.0)
}

test "tension helps a panel, and never buckles it by itself" {
  edges = each(Edges.all)
  expect usage_of(edges, -50.0, -50.0, 0.0) == 0.0 and usage_of(edges, 0.0, 0.0, 0.0) == 0.0
  expect 0.0 < usage_of(edges, -1e12, -1e12, 30.0) < usage_of(edges, 0.0, 0.0, 30.0)
}

fn usages(take section: Section, thicknesses: [F64], load: LoadCase) -> List<F64> {
  beam = Beam(section)
  load.usages(beam, beam.properties(thicknesses), Material {}, 1.5)
}

test "a push buckles a box's wide walls first, and a pull buckles none" {
  walls = [2.0, 2.0, 2.0, 2.0]
  pushed = usages(box(100, 50), walls, LoadCase { name: "", axial: -6000.0 })
  expect is_close(pushed[0], 1.5 * 10.0 / (4.0 * 24.84)) and is_close(pushed[1], pushed[0] / 4.0)
  expect usages(box(100, 50), walls, LoadCase { name: "", axial: 6000.0 }) == [0.0, 0.0, 0.0, 0.0]
}

// Cuts strips in two at tenths of their length, and reverses some. Returns the new section, and the
// old strip that each of its strips is a part of. Each new joint is moved aside, so that the wall
// turns there by up to `bow` radians.
fn recut(section: Section, edit rng: random.Rng, bow: F64) -> (Section, List<Size>) {
  var joints = copy section.joints, strips = copy section.strips
  var origins: List<Size> = List.filled_by(strips.size, strip => strip)
  for index, strip in section.strips {
    if rng.below(2) == 0 { continue }
    (from, to, tenths) = (joints[strip.from].at, joints[strip.to].at, 1 + rng.below(9))
    aside = bow * (2.0 * rng.float() - 1.0) * F64(tenths * (10 - tenths)) / 100.0
    at = Point {
      x: from.x + (to.x - from.x) * tenths / 10 + (F64(from.y - to.y) * aside).to_int_clamped(),
      y: from.y + (to.y - from.y) * tenths / 10 + (F64(to.x - from.x) * aside).to_int_clamped(),
    }

    strips.push(Strip { name: "s{strips.size}", from: joints.size, to: strip.to })
    strips[index].to = joints.size
    joints.push(Joint { name: "j{joints.size}", at })
    origins.push(index)
  }

  for edit strip in strips {
    if rng.below(2) == 0 { (strip.from, strip.to) = (strip.to, strip.from) }
  }

  (Section(joints, strips), origins)
}

test "cutting or reversing strips never changes a panel's usage" (seed: u64) {
  var rng = random.new(seed)
  whole = random_section(seed)
  (thicknesses, load) =
    (random_thicknesses(whole, seed), random_case(edit rng, scale: 5.0, may_omit: true))
  (cut, origins) = recut(whole, edit rng, bow: 0.0)
  before = usages(whole, thicknesses, load)
  after = usages(cut, origins.map(strip => thicknesses[strip]), load)

  expect after.size == before.size
  for panel, usage in before { expect after[panel].is_near(usage, 1e-9 * (1.0 + usage)) }
}

// The method under "Buckling" in README.md, word for word. It uses no code of panels.stet or
// buckling.stet.
data Model { beam: Beam, thicknesses: List<F64> }

fn Model.strips_at(self, joint: Size) -> List<Size> {
  var found = List<Size>()
  for index, strip in @beam.section.strips {
    if strip.from == joint or strip.to == joint { found.push(index) }
  }

  found
}

fn Model.far_end(self, index: Size, joint: Size) -> Size {
  strip = @beam.section.strips[index]
  if strip.from == joint { strip.to } else { strip.from }
}

fn Model.is_edge(self, joint: Size) -> Bool {
  [one, other] = @strips_at(joint) else return true
  joints = @beam.section.joints
  arms = [one, other].map(strip => joints[@far_end(strip, joint)].at.mm_from(joints[joint].at))
  -arms[0].dot(arms[1]) / (arms[0].length() * arms[1].length()) <= 8.0.to_radians().cos()
}

// Walks both ways from the strip. Returns the strips of its panel, and how many edges are free.
fn Model.panel_of(self, first: Size) -> (List<Size>, Int) {
  var run: List<Size> = [first], free = 0
  for start in [@beam.section.strips[first].from, @beam.section.strips[first].to] {
    var strip = first, joint = start
    while not @is_edge(joint) {
      strip = @strips_at(joint).filter(other => other != strip)[0]
      joint = @far_end(strip, joint)
      run.push(strip)
    }

    if @strips_at(joint).size == 1 { free += 1 }
  }

  (run.sorted(), free)
}

fn Model.usage(self, run: [Size], free: Int, load: LoadCase) -> F64 {
  properties = @beam.properties(@thicknesses)
  (inertia, flows) = (properties.inertia, load.flows(@beam, properties))
  (ixx, iyy, ixy) = (inertia.about_x(), inertia.about_y(), inertia.product())
  (mx, my) = (load.moment_x * 1000.0, load.moment_y * 1000.0)
  var b = 0.0, t = 1e9, most = -1e99, least = 1e99, flow = 0.0
  for strip in run {
    line = @beam.lines[strip]
    b += (line.end - line.start).length()
    t = min(t, @thicknesses[strip])
    for n in 0..=1000 {
      at = line.start.mix(line.end, F64(n) / 1000.0) - inertia.centroid
      bending = (mx * iyy + my * ixy) * at.y - (my * ixx + mx * ixy) * at.x
      compression = -load.axial / inertia.area - bending / (ixx * iyy - ixy * ixy)
      (most, least) = (max(most, compression), min(least, compression))
      flow = max(flow, flows[strip].at(F64(n) / 1000.0).abs())
    }
  }

  strength = 0.9 * 69_000.0 * (t / b).powi(2)
  (c, m, s) = if free == 0 {
    ((most + least) / 8.0, (most - least) / 47.8, flow / t / 5.34)
  } else {
    (most / 0.425, 0.0, flow / t / 0.66)
  }

  1.5 * (c / 2.0 + (c * c / 4.0 + m * m + s * s).sqrt()) / strength
}

test "the panels and their usages match a plain model, with bowed walls of mixed thickness" (
  seed: u64,
) {
  var rng = random.new(seed)
  (section, _) = recut(random_section(seed), edit rng, bow: each(0.0, 0.008))
  model = Model { beam: Beam(section), thicknesses: random_thicknesses(section, seed) }
  load = random_case(edit rng, scale: 5.0, may_omit: true)
  found = usages(section, model.thicknesses, load)

  var expected = List<(List<Size>, Int)>()
  for strip in 0..section.strips.size { expected.push_unique(model.panel_of(strip)) }
  expected.retain(((_, free)) => free < 2)
  expect model.beam.panels.map(panel => panel.strips) == expected.map(((run, _)) => run)
  for index, (run, free) in expected {
    expect found[index].is_near(model.usage(run, free, load), 1e-5 * found[index] + 1e-9)
  }
}

// The roof rises 3 mm to its middle, so that's where the moment compresses it most.
test "a gently curved panel's greatest stress may be between its edges" {
  points = [(0, 0), (100, 0), (100, 50), (50, 53), (0, 50)]
  section = shape(points, [(0, 1), (1, 2), (2, 3), (3, 4), (4, 0)])
  model = Model { beam: Beam(section), thicknesses: [2.0, 2.0, 2.0, 3.0, 2.0] }
  load = LoadCase { name: "", moment_x: -500.0 }
  expect is_close(usages(section, model.thicknesses, load)[2], model.usage([2, 3], 0, load))
}
