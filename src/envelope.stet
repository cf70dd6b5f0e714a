// The mechanics of beam.stet, loads.stet and buckling.stet, for a whole range of thicknesses at
// once. Mirrored walls have to be equal, so x and y are the principal axes, and the shear center is
// on the mirror's line. If the mirror isn't exact that's only nearly so, and the rest is worked out
// too.
import ./affine { Affine, Divisor, zero }
import ./beam { Beam }
import ./bending { Inertia, Line, x_axis, y_axis }
import ./buckling
import ./cells { Border }
import ./geometry { Vector }
import ./loads { LoadCase, Material, WallStress, mm_per_meter }
import ./panels { Panel }
import ./quadratic { Quadratic }
import ./symmetry { Mirror }

// A Quadratic whose terms vary with the thicknesses.
data Curve { constant: Affine = zero, linear: Affine = zero, square: Affine = zero }

fn Curve.at(self, s: F64) -> Affine { @constant.plus(@linear, s).plus(@square, s * s) }

fn Curve.center(self) -> Quadratic {
  Quadratic { constant: @constant.center, linear: @linear.center, square: @square.center }
}

fn Curve.mean(self) -> Affine { @constant.plus(@linear, 0.5).plus(@square, 1.0 / 3.0) }

// Bending whose stress changes along `direction`.
data Bending {
  direction: Vector,
  // The centroid's coordinate in that direction.
  centroid: Affine,
  second_moment: Divisor,
  // The flows from a shear force that's equal to the second moment.
  flows: List<Curve>,
  // The moment about the pivot of all that carries a unit force.
  moment: Affine = zero,
  // How much of a load in the other direction is taken off this one's. It's none for an exact
  // mirror.
  coupling: Affine? = none,
}

// Adds what a force or a first moment does by this bending, given what one unit of it does.
fn Bending.add(self, total: Affine, per_unit: Affine, load: Vector) -> Affine {
  sum = total.plus(per_unit, load.dot(@direction))
  coupling = @coupling else return sum
  sum.plus(per_unit.times(coupling), -(load.x * @direction.y + load.y * @direction.x))
}

pub type Envelope {
  beam: read Beam,
  thicknesses: List<Divisor>,
  per_area: Affine,
  bendings: List<Bending>,
  torsion_constant: Divisor,
  // The flows from a torque that's equal to the torsion constant.
  twisting_flows: List<Affine>,
  // A point on the mirror's line.
  pivot: Vector,
}

// Takes a thickness for each strip. Returns none if the ranges are too wide to say anything about.
pub fn enclose(beam: Beam, mirror: Mirror, thicknesses: [Affine], area: Affine) -> Envelope? {
  var divisors = List<Divisor>()
  for thickness in thicknesses { divisors.push(try thickness.divisor()) }
  per_area = try area.reciprocal()
  cubes = thicknesses.map(thickness => thickness.times(thickness).times(thickness))
  pivot = Inertia(beam.lines, thicknesses.map(thickness => thickness.center)).centroid
  directions = if mirror.axis is :vertical { [x_axis, y_axis] } else { [y_axis, x_axis] }

  var bendings = List<Bending>()
  for direction in directions {
    (first, second) = moments(beam.lines, thicknesses, cubes, pivot, direction)
    offset = first.times(per_area)
    centroid = offset.shift(pivot.dot(direction))
    var flows = open_flows(beam, thicknesses, centroid, direction)
    cell_flows = try circulate(beam, divisors, flows.map(flow => flow.mean()), 0.0)
    for strip, edit flow in flows {
      flow.constant = flow.constant.plus(strip_flow(beam.layout.borders[strip], cell_flows))
    }

    second_moment = try second.minus(first.times(offset)).divisor()
    bendings.push(Bending { direction, centroid, second_moment, flows })
  }

  if not mirror.is_exact {
    product = product_moment(beam.lines, thicknesses, cubes, pivot, per_area)
    couplings = [1, 0].map(other => product.over(bendings[other].second_moment))
    for index, edit way in bendings {
      way.coupling = couplings[index]
      way.second_moment =
        try way.second_moment.value.minus(product.times(couplings[index])).divisor()
    }
  }

  // A force along an exact mirror's line has no moment about a point on that line.
  for index, edit way in bendings {
    if index == 0 or not mirror.is_exact { way.moment = way.moment_about(pivot, beam.lines, cubes) }
  }

  cells = beam.layout.cells
  twisting = try circulate(beam, divisors, thicknesses.map(_ => zero), 1.0)
  var torsion_constant = zero
  for index, cell in cells {
    torsion_constant = torsion_constant.plus(twisting[index], 2.0 * cell.area)
  }

  for strip, line in beam.lines {
    torsion_constant = torsion_constant.plus(cubes[strip], line.length / 3.0)
  }

  Envelope {
    beam,
    thicknesses: divisors,
    per_area,
    torsion_constant: try torsion_constant.divisor(),
    twisting_flows: beam.layout.borders.map(border => strip_flow(border, twisting)),
    pivot,
    bendings,
  }
}

// The first and second moments of the distance from `pivot` along `direction`.
fn moments(
  lines: [Line],
  thicknesses: [Affine],
  cubes: [Affine],
  pivot: Vector,
  direction: Vector,
) -> (Affine, Affine) {
  var first = zero, second = zero
  for strip, line in lines {
    (middle, span) =
      ((line.middle() - pivot).dot(direction), (line.end - line.start).dot(direction))
    first = first.plus(thicknesses[strip], line.length * middle)
    second = second
      .plus(thicknesses[strip], line.length * (middle * middle + span * span / 12.0))
      .plus(cubes[strip], line.length * line.normal.dot(direction).powi(2) / 12.0)
  }

  (first, second)
}

// The integral of x times y, from the centroid.
fn product_moment(
  lines: [Line],
  thicknesses: [Affine],
  cubes: [Affine],
  pivot: Vector,
  per_area: Affine,
) -> Affine {
  var first_x = zero, first_y = zero, product = zero
  for strip, line in lines {
    (middle, span) = (line.middle() - pivot, line.end - line.start)
    first_x = first_x.plus(thicknesses[strip], line.length * middle.x)
    first_y = first_y.plus(thicknesses[strip], line.length * middle.y)
    product = product
      .plus(thicknesses[strip], line.length * (middle.x * middle.y + span.x * span.y / 12.0))
      .plus(cubes[strip], line.length * line.normal.x * line.normal.y / 12.0)
  }

  product.minus(first_x.times(first_y).times(per_area))
}

fn open_flows(
  beam: Beam,
  thicknesses: [Affine],
  centroid: Affine,
  direction: Vector,
) -> List<Curve> {
  var flows = List.filled_by(beam.lines.size, strip => {
    line = beam.lines[strip]
    area = thicknesses[strip].scale(line.length)
    Curve {
      linear: area.times(centroid.shift(-line.start.dot(direction))),
      square: area.scale(-(line.end - line.start).dot(direction) / 2.0),
    }
  })

  var surplus = List.filled(beam.section.joints.size, zero)
  for index, strip in beam.section.strips {
    surplus[strip.to] = surplus[strip.to].plus(flows[index].at(1.0))
  }

  for branch in reverse beam.section.tree {
    drained = surplus[branch.child]
    runs_inward = beam.section.strips[branch.strip].from == branch.child
    flows[branch.strip].constant = if runs_inward { drained } else { drained.scale(-1.0) }
    surplus[branch.parent] = surplus[branch.parent].plus(drained)
  }

  flows
}

// The cells whose flows pass through a strip, each with 1 if it runs the strip's way, or else -1.
fn sides(border: Border) -> List<(Size, F64)> {
  if border.left == border.right { return [] }
  [(border.left, 1.0), (border.right, -1.0)].filter_map(
    ((side, sign)) => side.map(cell => (cell, sign))
  )
}

fn strip_flow(border: Border, cell_flows: [Affine]) -> Affine {
  var flow = zero
  for (cell, sign) in sides(border) { flow = flow.plus(cell_flows[cell], sign) }
  flow
}

// The flow in each cell that, added to the strips' mean flows, gives every cell this twist
// gradient. It's found by Gauss-Jordan elimination, with each cell's missing slip at the end of its
// row.
fn circulate(
  beam: Beam,
  thicknesses: [Divisor],
  means: [Affine],
  twist_gradient: F64,
) -> List<Affine>? {
  count = beam.layout.cells.size
  var rows = beam.layout.cells.map(cell => {
    List.filled(count, zero) + [zero.shift(2.0 * cell.area * twist_gradient)]
  })

  for strip, border in beam.layout.borders {
    flexibility = thicknesses[strip].inverse.scale(beam.lines[strip].length)
    for (cell, sign) in sides(border) {
      edit row = rows[cell]
      row[count] = row[count].plus(means[strip].times(flexibility), -sign)
      for (other, other_sign) in sides(border) {
        row[other] = row[other].plus(flexibility, sign * other_sign)
      }
    }
  }

  for cell in 0..count {
    diagonal = try rows[cell][cell].divisor()
    for column in cell + 1..=count {
      entry = rows[cell][column].over(diagonal)
      for other, edit row in rows {
        row[column] = if other == cell { entry } else { row[column].minus(row[cell].times(entry)) }
      }
    }
  }

  rows.map(row => row[count])
}

// The moment of all that carries a unit force: the flows along the walls, and the shear across
// them.
fn Bending.moment_about(self, pivot: Vector, lines: [Line], cubes: [Affine]) -> Affine {
  var moment = zero
  for strip, line in lines {
    arm = line.middle() - pivot
    moment = moment
      .plus(@flows[strip].mean(), arm.cross(line.end - line.start))
      .plus(cubes[strip], arm.cross(line.normal) * line.length * line.normal.dot(@direction) / 12.0)
  }

  moment.over(@second_moment)
}

// The whole torque about the shear center, over the torsion constant.
fn Envelope.twist_gradient(self, load: LoadCase) -> Affine {
  var torque = zero.shift(load.torque * mm_per_meter)
  if load.shear is some(shear) {
    arm = shear.at.mm_from(@beam.section.joints[0].at) - @pivot
    torque = torque.shift(arm.cross(shear.force))
    for way in @bendings {
      torque = way.add(torque, way.moment, shear.force.scale(-1.0))
    }
  }

  torque.over(@torsion_constant)
}

// A Response's twist, and for each strip, quantities that its stress is no less than.
pub fn Envelope.response(self, load: LoadCase, material: Material) -> (Affine, List<List<Affine>>) {
  twist_gradient = @twist_gradient(load)
  stresses = List.filled_by(@thicknesses.size, strip => {
    var bounds: List<Affine> = [@stress(load, twist_gradient, strip, 1.0)]

    // While the torque is in doubt, the centerline can give the closer bound, as it feels that
    // least.
    if twist_gradient.radius() > twist_gradient.center.abs() {
      bounds.push(@stress(load, twist_gradient, strip, 0.0))
    }

    bounds
  })

  (twist_gradient.scale((mm_per_meter / material.shear_modulus).to_degrees()), stresses)
}

// A wall's layers run from 1 at its left face to -1 at its right. This bounds the stress in those
// that are within `reach` of its centerline.
fn Envelope.stress(
  self,
  load: LoadCase,
  twist_gradient: Affine,
  strip: Size,
  reach: F64,
) -> Affine {
  (line, thickness) = (@beam.lines[strip], @thicknesses[strip].value)
  (first_moment, force) = (load.first_moment(), load.shear_force())
  (s, layer) = @worst_place(load, twist_gradient.center, strip, reach)
  var normal = @per_area.scale(load.axial), across = zero
  for way in @bendings {
    facing = line.normal.dot(way.direction)
    distance = thickness.scale(layer * facing / 2.0)
      .shift(line.start.mix(line.end, s).dot(way.direction))
      .minus(way.centroid)
    normal = way.add(normal, distance.over(way.second_moment), first_moment)
    across =
      way.add(across, way.second_moment.inverse, force.scale(facing * (1.0 - layer * layer) / 8.0))
  }

  flow = @flow(load, twist_gradient, strip, s)
  shear = flow.over(@thicknesses[strip]).plus(twist_gradient.times(thickness), -layer)
  von_mises(normal, shear, across.times(thickness.times(thickness)))
}

// The shear flow at s of the way along the strip.
fn Envelope.flow(self, load: LoadCase, twist_gradient: Affine, strip: Size, s: F64) -> Affine {
  var flow = twist_gradient.times(@twisting_flows[strip])
  for way in @bendings {
    flow = way.add(flow, way.flows[strip].at(s).over(way.second_moment), load.shear_force())
  }

  flow
}

// About what the strip's flow is, in the middle of the ranges.
fn Envelope.central_flow(self, load: LoadCase, twist_gradient: F64, strip: Size) -> Quadratic {
  var flow = Quadratic { constant: twist_gradient * @twisting_flows[strip].center }
  for way in @bendings {
    force = load.shear_force().dot(way.direction)
    flow = flow.plus(way.flows[strip].center().scale(force * way.second_moment.inverse.center))
  }

  flow
}

const parts_of_a_wall = 32

// About where the stress peaks in the middle of the ranges: how far along the strip, and in which
// layer. Any place gives a true bound, but this one gives a close one.
fn Envelope.worst_place(
  self,
  load: LoadCase,
  twist_gradient: F64,
  strip: Size,
  reach: F64,
) -> (F64, F64) {
  (line, thickness) = (@beam.lines[strip], @thicknesses[strip].value.center)
  var gradient = Vector.zero(), at_origin = load.axial * @per_area.center, across = 0.0
  for way in @bendings {
    per_moment = way.second_moment.inverse.center
    slope = load.first_moment().dot(way.direction) * per_moment
    gradient += way.direction.scale(slope)
    at_origin -= slope * way.centroid.center
    force = load.shear_force().dot(way.direction)
    across += force * per_moment * line.normal.dot(way.direction) * thickness * thickness / 8.0
  }

  wall = WallStress {
    normal: at_origin + gradient.dot(line.start),
    normal_rise: gradient.dot(line.end - line.start),
    shear: @central_flow(load, twist_gradient, strip).scale(1.0 / thickness),
    left_normal: gradient.dot(line.normal) * thickness / 2.0,
    left_shear: -twist_gradient * thickness,
    across,
  }

  scan(wall, reach)
}

// It looks along the faces and the centerline, and then through the wall at the worst place there.
fn scan(wall: WallStress, reach: F64) -> (F64, F64) {
  var s = 0.0, layer = reach, peak = 0.0
  for other in [reach, -reach, 0.0] {
    for index in 0..=parts_of_a_wall {
      along = F64(index) / F64(parts_of_a_wall)
      squared = squared_stress(wall, along, other)
      if squared > peak { (s, layer, peak) = (along, other, squared) }
    }
  }

  for index in 1..2 * parts_of_a_wall {
    other = reach * (F64(index) / F64(parts_of_a_wall) - 1.0)
    squared = squared_stress(wall, s, other)
    if squared > peak { (layer, peak) = (other, squared) }
  }

  (s, layer)
}

fn squared_stress(wall: WallStress, s: F64, layer: F64) -> F64 {
  normal = wall.normal + s * wall.normal_rise + layer * wall.left_normal
  (shear, across) =
    (wall.shear.at(s) + layer * wall.left_shear, wall.across * (1.0 - layer * layer))
  normal * normal + 3.0 * (shear * shear + across * across)
}

// The von Mises stress is the length of a vector, so it's at least that vector's part along any one
// direction. This takes the direction that it has at the center, less what's in doubt.
fn von_mises(normal: Affine, shear: Affine, across: Affine) -> Affine {
  (a, b, c) = (sure_part(normal), sure_part(shear), sure_part(across))
  size = (a * a + 3.0 * b * b + 3.0 * c * c).sqrt()
  if size == 0.0 { return zero }
  normal.scale(a / size).plus(shear, 3.0 * b / size).plus(across, 3.0 * c / size)
}

// For each panel, quantities that its usage is no less than, with no safety factor. A thinner wall
// has more usage under the same stress and flow, so each of the panel's strips gives one.
pub fn Envelope.usages(self, load: LoadCase, material: Material) -> List<List<Affine>> {
  twist_gradient = @twist_gradient(load)
  @beam.panels.map(panel => {
    weight = buckling.weights(panel.edges)
    (most, spread) = @compression(load, panel)
    half = most.scale((weight.most + weight.least) / 2.0).plus(spread, -weight.least / 2.0)
    flow = panel.strips
        .map(strip => @peak_flow(load, twist_gradient, strip))
        .max_by(peak => peak.center.abs())
      else panic("a panel has a strip")

    strength = buckling.unit_strength(panel, material.elastic_modulus)
    panel.strips.map(strip => {
      thickness = @thicknesses[strip]
      shear = flow.over(thickness).scale(weight.shear)
      interaction(half, spread.scale(weight.bending), shear)
        .over(thickness)
        .over(thickness)
        .scale(1.0 / strength)
    })
  })
}

// The most compression along a panel, and how much more that is than the least.
fn Envelope.compression(self, load: LoadCase, panel: Panel) -> (Affine, Affine) {
  base = @beam.lines[panel.strips[0]].start
  var stress = @per_area.scale(load.axial)
  for way in @bendings {
    distance = way.centroid.scale(-1.0).shift(base.dot(way.direction))
    stress = way.add(stress, distance.over(way.second_moment), load.first_moment())
  }

  // How far the compression gets above what it is at the base, and how far below.
  var above = zero, below = zero
  for strip in panel.strips {
    for end in [@beam.lines[strip].start, @beam.lines[strip].end] {
      var rise = zero
      for way in @bendings {
        per_unit = way.second_moment.inverse.scale((base - end).dot(way.direction))
        rise = way.add(rise, per_unit, load.first_moment())
      }

      (above, below) = (above.max(rise), below.max(rise.scale(-1.0)))
    }
  }

  (above.minus(stress), above.plus(below))
}

// The flow at the place in the strip where it peaks in the middle of the ranges.
fn Envelope.peak_flow(self, load: LoadCase, twist_gradient: Affine, strip: Size) -> Affine {
  s = @central_flow(load, twist_gradient.center, strip).peak_place()
  @flow(load, twist_gradient, strip, s)
}

// Bounds half + √(half² + bending² + shear²), as `von_mises` does its root.
fn interaction(half: Affine, bending: Affine, shear: Affine) -> Affine {
  (a, b, c) = (sure_part(half), sure_part(bending), sure_part(shear))
  size = (a * a + b * b + c * c).sqrt()
  if size == 0.0 { return zero }
  half.scale(1.0 + a / size).plus(bending, b / size).plus(shear, c / size)
}

fn sure_part(stress: Affine) -> F64 {
  if stress.center > 0.0 {
    max(stress.center - stress.error, 0.0)
  } else {
    min(stress.center + stress.error, 0.0)
  }
}
