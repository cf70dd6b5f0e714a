import math { pi }
import ./shapes { box, is_close, random_section, random_thicknesses, shape }

// ## Results from handbooks
// Those leave out the terms in the cube of the thickness, so the walls here are very thin.

const thin = 0.001

fn with_thin_walls(take section: Section) -> Properties {
  thicknesses = section.strips.map(_ => thin)
  Beam(section).properties(thicknesses)
}

test "a box twists by Bredt's formula" {
  properties = with_thin_walls(box(100, 50))
  expect is_close(properties.torsion_constant, 4.0 * 5000.0 * 5000.0 * thin / 300.0, 1e-6)
  expect properties.flows_per_torque.all(flow => is_close(flow, 1.0 / 10_000.0, 1e-6))
  expect is_close(properties.shear_center.x, 50.0) and is_close(properties.shear_center.y, 25.0)
}

test "a channel's shear center is 3b² / (6b + h) behind its web" {
  channel = shape([(0, 0), (0, 100), (40, 0), (40, 100)], [(0, 1), (0, 2), (3, 1)])
  properties = with_thin_walls(channel)
  expect is_close(properties.shear_center.x, -4800.0 / 340.0, 1e-6)
  expect is_close(properties.shear_center.y, 50.0)
  expect is_close(properties.torsion_constant, 180.0 * thin * thin * thin / 3.0)
}

test "an angle's shear center is at its corner" {
  angle = shape([(0, 0), (70, 0), (10, 30)], [(0, 1), (0, 2)])
  expect with_thin_walls(angle).shear_center.length() < 1e-6
}

test "a slit tube's shear center is a diameter from its middle" {
  points = List.filled_by(361, index => {
    angle = 1e-5 + (2.0 * pi - 2e-5) * F64(index) / 360.0
    ((5e5 * angle.cos()).round().to_int_clamped(), (5e5 * angle.sin()).round().to_int_clamped())
  })

  properties = with_thin_walls(shape(points, List.filled_by(360, index => (index, index + 1))))
  expect is_close(properties.shear_center.x + 5e5, -1e6, 1e-4)
}

test "a flat bar carries shear along it as a parabola, and has a shear center" {
  properties = Beam(shape([(0, 0), (60, 0)], [(0, 1)])).properties([2.0])
  expect is_close(properties.flows_per_shear_x[0].at(0.5), 1.5 / 60.0)
  expect (properties.shear_center - Vector { x: 30.0, y: 0.0 }).length() < 1e-9
}

// ## The laws of mechanics, on random sections

fn random_beam(seed: u64) -> (Beam, Properties) {
  beam = Beam(random_section(seed))
  properties = beam.properties(random_thicknesses(beam.section, seed))
  (beam, properties)
}

test "shear flows balance at every joint, add up to the force, and twist no cell" (seed: u64) {
  (beam, properties) = random_beam(seed)
  force = each(x_axis, y_axis)
  flows = if force == x_axis { properties.flows_per_shear_x } else { properties.flows_per_shear_y }
  gradient = properties.inertia.stress_gradient(force)

  var inflows = beam.section.joints.map(_ => 0.0), slips = beam.layout.cells.map(_ => 0.0)
  var total = Vector.zero()
  for index, strip in beam.section.strips {
    (line, flow, thickness) = (beam.lines[index], flows[index], properties.thicknesses[index])
    inflows[strip.from] -= flow.at(0.0)
    inflows[strip.to] += flow.at(1.0)

    mean = (flow.at(0.0) + 4.0 * flow.at(0.5) + flow.at(1.0)) / 6.0
    total += (line.end - line.start).scale(mean)
    total += line.normal.scale(line.length * shear_across(line, thickness, gradient))

    border = beam.layout.borders[index]
    if border.left is some(cell) { slips[cell] += mean * line.length / thickness }
    if border.right is some(cell) { slips[cell] -= mean * line.length / thickness }
  }

  expect inflows.all(inflow => inflow.is_near(0.0, 1e-10))
  expect (total - force).length() < 1e-9
  expect slips.all(slip => slip.is_near(0.0, 1e-9))
}

// ## A second method
// This one knows nothing of cells or shear forces. It solves for how far each joint warps out of
// the plane when the beam twists. Trefftz's shear center is the pole about which that warping does
// no work against any bending stress.

// Gaussian elimination, on rows that end with their right-hand sides.
fn solve_dense(take rows: List<List<F64>>) -> List<F64> {
  size = rows.size
  for pivot in 0..size {
    for row in 0..size {
      if row == pivot { continue }
      share = rows[row][pivot] / rows[pivot][pivot]
      for column in 0..=size { rows[row][column] -= share * rows[pivot][column] }
    }
  }

  List.filled_by(size, row => rows[row][size] / rows[row][row])
}

fn position(section: Section, joint: Int) -> Vector {
  section.joints[joint].at.mm_from(section.joints[0].at)
}

// A strip's flow is t / L times (twice the area that it sweeps, less the rise in warping along it),
// and the flows balance at each joint.
fn warping(section: Section, thicknesses: [F64]) -> List<F64> {
  size = section.joints.size
  var rows = List.filled(size, List.filled(size + 1, 0.0))
  rows[0][0] = 1.0  // This holds the first joint still.
  for index, strip in section.strips {
    for (here, there) in [(strip.from, strip.to), (strip.to, strip.from)] {
      (a, b) = (position(section, here), position(section, there))
      stiffness = thicknesses[index] / (b - a).length()
      rows[here][here] += stiffness
      rows[here][there] -= stiffness
      rows[here][size] -= stiffness * a.cross(b)
    }
  }

  solve_dense(rows)
}

test "twisting agrees with a solution for the warping of the joints" (seed: u64) {
  (beam, properties) = random_beam(seed)
  warps = warping(beam.section, properties.thicknesses)

  // These are the normal equations that fit c + p x + q y to the warping.
  var fit = List.filled(3, List.filled(4, 0.0)), torque = 0.0
  for index, strip in beam.section.strips {
    (a, b) = (position(beam.section, strip.from), position(beam.section, strip.to))
    (length, thickness) = ((b - a).length(), properties.thicknesses[index])
    flow = thickness / length * (a.cross(b) - (warps[strip.to] - warps[strip.from]))
    expect flow.is_near(properties.flows_per_torque[index] * properties.torsion_constant, 1e-8)
    torque += flow * a.cross(b) + length * thickness.powi(3) / 3.0

    tangent = (b - a).scale(1.0 / length)
    gauss = 0.5 / 3.0.sqrt()
    for s in [0.5 - gauss, 0.5 + gauss] {
      for depth in [-gauss * thickness, gauss * thickness] {
        spot = a.mix(b, s) + tangent.perpendicular().scale(depth)
        warp = warps[strip.from] * (1.0 - s) + warps[strip.to] * s + depth * spot.dot(tangent)
        terms = [1.0, spot.x, spot.y, warp]
        for row in 0..3 {
          for column in 0..4 {
            fit[row][column] += terms[row] * terms[column] * length * thickness
          }
        }
      }
    }
  }

  expect is_close(properties.torsion_constant, torque)
  plane = solve_dense(fit)
  expect (properties.shear_center - Vector { x: plane[2], y: -plane[1] }).length() < 1e-6
}
