import math { pi }
import random
import ./shapes { box, is_close, random_section, random_thicknesses, shape }

fn respond(beam: Beam, thicknesses: [F64], load: LoadCase) -> Response {
  load.response(beam, beam.properties(thicknesses), Material {})
}

fn shear_at(force_x: F64, force_y: F64, x: F64, y: F64) -> Shear {
  at = Point { x: (x * 1e6).round().to_int_clamped(), y: (y * 1e6).round().to_int_clamped() }
  Shear { force: Vector { x: force_x, y: force_y }, at }
}

test "a box under torque" {
  response = respond(Beam(box(100, 50)), [2.0, 2.0, 2.0, 2.0], LoadCase { name: "", torque: 500.0 })
  (closed, open) = (4.0 * 5000.0 * 5000.0 * 2.0 / 300.0, 300.0 * 8.0 / 3.0)
  expect is_close(response.twist, 500e3 / (26e3 * (closed + open)) * 1000.0 * 180.0 / pi)

  shear = 500e3 / (closed + open) * (closed / (2.0 * 5000.0 * 2.0) + 2.0)
  expect response.stresses.all(stress => is_close(stress, 3.0.sqrt() * shear))
}

test "a flat bar has the handbook's stress under each kind of load" {
  bar = Beam(shape([(0, 0), (60, 0)], [(0, 1)]))
  for (load, stress) in [
    (LoadCase { name: "", axial: -1200.0 }, 10.0),
    (LoadCase { name: "", moment_x: 1.0 }, 6000.0 / (60.0 * 4.0)),
    (LoadCase { name: "", moment_y: 1.0 }, 6000.0 / (2.0 * 3600.0)),
    (LoadCase { name: "", torque: 1.0 }, 3.0.sqrt() * 3000.0 / (60.0 * 4.0)),
    (LoadCase { name: "", shear: shear_at(120.0, 0.0, 0.0, 0.0) }, 3.0.sqrt() * 1.5),
    (LoadCase { name: "", shear: shear_at(0.0, 120.0, 30.0, 0.0) }, 3.0.sqrt() * 1.5),
  ] {
    expect is_close(respond(bar, [2.0], load).stresses[0], stress)
  }
}

// Bending gives 78 MPa on the faces, where there's no shear. Shear gives 77.9 MPa on the
// centerline, where there's no bending.
test "a bar's bending and shear don't add up, since they peak at different depths" {
  bar = Beam(shape([(0, 0), (100, 0)], [(0, 1)]))
  load = LoadCase { name: "", shear: shear_at(0.0, 30_000.0, 50.0, 0.0), moment_x: 130.0 }
  expect is_close(respond(bar, [10.0], load).stresses[0], 78.0)
}

test "moments follow the right-hand rule" {
  (beam, walls) = (Beam(box(100, 50)), [1.0, 1.0, 1.0, 1.0])

  // A pull adds to the side that's in tension, which is the top, and then the left.
  about_x = respond(beam, walls, LoadCase { name: "", moment_x: 100.0, axial: 3000.0 }).stresses
  about_y = respond(beam, walls, LoadCase { name: "", moment_y: 100.0, axial: 3000.0 }).stresses
  expect is_close(about_x[2] - about_x[0], 20.0)
  expect is_close(about_y[3] - about_y[1], 20.0)
}

test "a force beside the shear center acts as one through it and a torque" {
  (beam, walls) = (Beam(box(100, 50)), [1.0, 1.0, 1.0, 1.0])
  beside = respond(beam, walls, LoadCase { name: "", shear: shear_at(0.0, 1000.0, 150.0, 7.0) })
  through = LoadCase { name: "", shear: shear_at(0.0, 1000.0, 50.0, 25.0), torque: 100.0 }
  expect beside.twist > 0.0 and is_close(beside.twist, respond(beam, walls, through).twist)

  // The force and the torque both push the right side up.
  expect beside.stresses[1] > 1.5 * beside.stresses[3]
}

test "a force through the shear center causes no twist" (seed: u64, force_x: i8, force_y: i8) {
  beam = Beam(random_section(seed))
  walls = random_thicknesses(beam.section, seed)
  center =
    beam.properties(walls).shear_center + beam.section.joints[0].at.mm_from(Point { x: 0, y: 0 })
  shear = shear_at(F64(force_x), F64(force_y), center.x, center.y)

  // The point is rounded to a nanometer, which leaves a torque of less than this.
  rounding = respond(beam, walls, LoadCase { name: "", torque: 256e-9 })
  expect respond(beam, walls, LoadCase { name: "", shear }).twist.abs() < rounding.twist
}

// These are the flows that --flows prints. The torque is taken about the first joint, so the test
// doesn't use the shear center.
test "a load's flows balance, add up to its force and torque, and twist every cell alike" (
  seed: u64,
) {
  beam = Beam(random_section(seed))
  properties = beam.properties(random_thicknesses(beam.section, seed))
  var rng = random.new(seed)
  amounts = List.filled_by(5, _ => (rng.float() - 0.5) * 200.0)
  shear = shear_at(amounts[0], amounts[1], amounts[2], amounts[3])
  load = LoadCase { name: "", shear, torque: amounts[4] / 10.0 }
  flows = load.flows(beam, properties)
  twist = load.response(beam, properties, Material { shear_modulus: 27e3 }).twist
  twist_gradient = 27e3 * twist.to_radians() / 1000.0
  gradient = properties.inertia.stress_gradient(shear.force)

  var inflows = beam.section.joints.map(_ => 0.0), slips = beam.layout.cells.map(_ => 0.0)
  var force = Vector.zero(), torque = 0.0
  for index, strip in beam.section.strips {
    (line, flow, thickness) = (beam.lines[index], flows[index], properties.thicknesses[index])
    inflows[strip.from] -= flow.at(0.0)
    inflows[strip.to] += flow.at(1.0)

    mean = (flow.at(0.0) + 4.0 * flow.at(0.5) + flow.at(1.0)) / 6.0
    carried = (line.end - line.start).scale(mean)
      + line.normal.scale(line.length * shear_across(line, thickness, gradient))
    force += carried
    torque += line.middle().cross(carried) + twist_gradient * line.length * thickness.powi(3) / 3.0

    border = beam.layout.borders[index]
    if border.left is some(cell) { slips[cell] += mean * line.length / thickness }
    if border.right is some(cell) { slips[cell] -= mean * line.length / thickness }
  }

  arm = shear.at.mm_from(beam.section.joints[0].at)
  expect inflows.all(inflow => inflow.is_near(0.0, 1e-8))
  expect (force - shear.force).length() < 1e-7
  expect torque.is_near(load.torque * 1000.0 + arm.cross(shear.force), 1e-6)
  for index, cell in beam.layout.cells {
    expect slips[index].is_near(2.0 * cell.area * twist_gradient, 1e-7)
  }
}

test "a wall's stress is the largest at any spot in it" (seed: u64) {
  beam = Beam(random_section(seed))
  properties = beam.properties(random_thicknesses(beam.section, seed))
  var rng = random.new(seed)
  amounts = List.filled_by(6, _ => (rng.float() - 0.5) * 10.0.powi(rng.below(4)))
  load = LoadCase {
    name: "",
    shear: shear_at(amounts[0] * 100.0, amounts[1] * 100.0, 10.0, 30.0),
    torque: amounts[2],
    moment_x: amounts[3],
    moment_y: amounts[4],
    axial: amounts[5] * 100.0,
  }

  response = load.response(beam, properties, Material {})
  flows = load.flows(beam, properties)
  inertia = properties.inertia
  (ixx, iyy, ixy) = (inertia.about_x(), inertia.about_y(), inertia.product())
  per_mm = 1000.0 / (ixx * iyy - ixy * ixy)
  for strip, line in beam.lines {
    thickness = properties.thicknesses[strip]
    across = shear_across(line, thickness, inertia.stress_gradient(load.shear_force())) / thickness
    var largest = 0.0
    for step in 0..=100 {
      for layer in -32..=32 {
        (s, depth) = (F64(step) / 100.0, F64(layer) / 64.0)
        spot = line.start.mix(line.end, s) + line.normal.scale(depth * thickness) - inertia.centroid
        normal = load.axial / inertia.area
          + per_mm * (load.moment_x * iyy + load.moment_y * ixy) * spot.y
          - per_mm * (load.moment_y * ixx + load.moment_x * ixy) * spot.x
        shear = flows[strip].at(s) / thickness
          - 2.0 * 26e3 * response.twist.to_radians() / 1000.0 * depth * thickness
        shear_across_here = 1.5 * across * (1.0 - 4.0 * depth * depth)
        largest = max(largest, normal.powi(2) + 3.0 * (shear.powi(2) + shear_across_here.powi(2)))
      }
    }

    reported = response.stresses[strip].powi(2)
    expect largest * 0.999_999_999 <= reported <= largest * 1.001
  }
}

type Small = Int where -20 <= it <= 20

// In most sections the shear across a wall is tiny. Here any term may be the largest.
test "the peak is the largest of many spots, whatever stresses a wall has" (terms: [Small; 8]) {
  wall = WallStress {
    normal: F64(terms[0]),
    normal_rise: F64(terms[1]),
    shear: Quadratic { constant: F64(terms[2]), linear: F64(terms[3]), square: F64(terms[4]) },
    left_normal: F64(terms[5]) * each(1.0, 0.1),
    left_shear: F64(terms[6]) * each(1.0, 0.1),
    across: F64(terms[7]),
  }

  var largest = 0.0
  for step in 0..=100 {
    for layer in -50..=50 {
      (s, depth) = (F64(step) / 100.0, F64(layer) / 50.0)
      normal = wall.normal + s * wall.normal_rise + depth * wall.left_normal
      along = wall.shear.at(s) + depth * wall.left_shear
      across = wall.across * (1.0 - depth * depth)
      largest = max(largest, (normal * normal + 3.0 * (along * along + across * across)).sqrt())
    }
  }

  expect largest * (1.0 - 1e-12) <= wall.peak() <= largest * 1.000_3
}

test "the limits hold for every wall, and for a twist either way" {
  limits = Limits { stress: 100.0, twist: 2.0 }
  expect limits.allow(Response { twist: -2.0, stresses: [0.0, 100.0] })
  expect not limits.allow(Response { twist: -2.1, stresses: [0.0] })
  expect not limits.allow(Response { twist: 0.0, stresses: [0.0, 100.1] })
  expect not limits.allow(Response { twist: 0.0, stresses: [F64.nan()] })
  for (usage, is_allowed) in [(1.0, true), (1.000_000_001, false), (F64.nan(), false)] {
    expect limits.allow(Response { twist: 0.0, stresses: [0.0], usages: [0.5, usage] })
      == is_allowed
  }
}

test "the worst of several responses has each wall's and panel's worst, and a twist either way" {
  lift = Response { twist: -3.0, stresses: [10.0, 40.0], usages: [0.9, 0.1] }
  push = Response { twist: 2.0, stresses: [20.0, 30.0], usages: [0.2, 0.5] }
  expect worst_of(each([lift, push], [push, lift]))
    == Response { twist: 3.0, stresses: [20.0, 40.0], usages: [0.9, 0.5] }
}
