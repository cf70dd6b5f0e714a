// The stress, twist and buckling that a load causes, and whether they're within the limits.
import ./beam { Beam, Properties, shear_across }
import ./buckling { PanelStress }
import ./geometry { Point, Vector }
import ./quadratic { Quadratic }

// The moduli are in MPa, and the density is in kg/m³. The defaults are for 6000-series aluminum.
pub data Material {
  elastic_modulus: F64 = 69_000.0,
  shear_modulus: F64 = 26_000.0,
  density: F64 = 2700.0,
}

// The stress is in MPa, and the twist is in degrees for each meter of the beam. `buckling` is a
// safety factor, and without one buckling isn't checked.
pub data Limits { stress: F64, twist: F64, buckling: F64? = none }

// A force in the plane of the section, in N. It stays at its point while the walls are thinned,
// though the shear center moves.
pub data Shear { force: Vector, at: Point }

// What the section carries at one place along the beam. Moments are in N·m, and follow the
// right-hand rule about x, y and z. The axial force is in N, and pulls on the centroid.
pub data LoadCase {
  name: Text,
  shear: Shear? = none,
  torque: F64 = 0.0,
  moment_x: F64 = 0.0,
  moment_y: F64 = 0.0,
  axial: F64 = 0.0,
}

// What a load case does. It has the largest von Mises stress in each strip, and the units of
// Limits. If buckling is checked, it has each panel's usage too.
pub data Response { twist: F64, stresses: List<F64>, usages: List<F64> = [] }

pub fn Response.peak_stress(self) -> F64 { @stresses.max() else panic("a section has a strip") }
pub fn Response.peak_usage(self) -> F64 { @usages.max() else panic("buckling needs a panel") }

// The largest twist either way, and each wall's and panel's largest stress or usage, in any case.
// The search calls this for nearly every mix that it analyzes, so it reuses a response's lists.
pub fn worst_of(take responses: List<Response>) -> Response {
  var worst = responses.pop() else panic("a duty has a load case")
  worst.twist = worst.twist.abs()
  for response in responses {
    worst.twist = max(worst.twist, response.twist.abs())
    for strip, edit stress in worst.stresses { stress = max(stress, response.stresses[strip]) }
    for panel, edit usage in worst.usages { usage = max(usage, response.usages[panel]) }
  }

  worst
}

pub const mm_per_meter = 1000.0

const root_three: F64 = 3.0.sqrt()

pub fn LoadCase.shear_force(self) -> Vector {
  if @shear is some(shear) { shear.force } else { Vector.zero() }
}

// The integral of the bending stress times position, in N·mm.
pub fn LoadCase.first_moment(self) -> Vector {
  Vector { x: -@moment_y, y: @moment_x }.scale(mm_per_meter)
}

// The whole torque about the shear center, in N·mm.
fn LoadCase.total_torque(self, beam: Beam, properties: Properties) -> F64 {
  shear = @shear else return @torque * mm_per_meter
  arm = shear.at.mm_from(beam.section.joints[0].at) - properties.shear_center
  @torque * mm_per_meter + arm.cross(shear.force)
}

fn flow_in(strip: Size, properties: Properties, force: Vector, torque: F64) -> Quadratic {
  Quadratic { constant: properties.flows_per_torque[strip] * torque }
    .plus(properties.flows_per_shear_x[strip].scale(force.x))
    .plus(properties.flows_per_shear_y[strip].scale(force.y))
}

// The shear flow in each strip, in N/mm.
pub fn LoadCase.flows(self, beam: Beam, properties: Properties) -> List<Quadratic> {
  torque = @total_torque(beam, properties)
  List.filled_by(beam.lines.size, strip => flow_in(strip, properties, @shear_force(), torque))
}

// How near each of the beam's panels is to buckling, where 1 is its limit.
pub fn LoadCase.usages(
  self,
  beam: Beam,
  properties: Properties,
  material: Material,
  safety_factor: F64,
) -> List<F64> {
  claim result.size == beam.panels.size

  inertia = properties.inertia
  (force, torque) = (@shear_force(), @total_torque(beam, properties))
  gradient = inertia.stress_gradient(@first_moment())
  axial_stress = @axial / inertia.area

  beam.panels.map(panel => {
    var most = -F64.infinity(), least = F64.infinity(), thickness = F64.infinity(), flow = 0.0
    for strip in panel.strips {
      for end in [beam.lines[strip].start, beam.lines[strip].end] {
        compression = -axial_stress - gradient.dot(end - inertia.centroid)
        (most, least) = (max(most, compression), min(least, compression))
      }

      curve = flow_in(strip, properties, force, torque)
      flow = max(flow, curve.at(curve.peak_place()).abs())
      thickness = min(thickness, properties.thicknesses[strip])
    }

    stress = PanelStress { most, least, shear: flow / thickness }
    safety_factor * stress.usage(panel, thickness, material.elastic_modulus)
  })
}

// `safety_factor` is the limits' `buckling`.
pub fn LoadCase.response(
  self,
  beam: Beam,
  properties: Properties,
  material: Material,
  safety_factor: F64? = none,
) -> Response {
  claim result.stresses.size == beam.lines.size
  claim if safety_factor is some(factor) {
    identical(result.usages, @usages(beam, properties, material, factor))
  } else {
    result.usages.is_empty()
  }

  inertia = properties.inertia
  force = @shear_force()
  torque = @total_torque(beam, properties)
  shear_gradient = inertia.stress_gradient(force)
  gradient = inertia.stress_gradient(@first_moment())
  axial_stress = @axial / inertia.area
  twist_gradient = torque / properties.torsion_constant

  stresses = List.filled_by(beam.lines.size, strip => {
    (line, thickness) = (beam.lines[strip], properties.thicknesses[strip])
    WallStress {
      normal: axial_stress + gradient.dot(line.start - inertia.centroid),
      normal_rise: gradient.dot(line.end - line.start),
      shear: flow_in(strip, properties, force, torque).scale(1.0 / thickness),
      left_normal: gradient.dot(line.normal) * thickness / 2.0,
      left_shear: -twist_gradient * thickness,
      across: 1.5 * shear_across(line, thickness, shear_gradient) / thickness,
    }.peak()
  })

  Response {
    twist: (twist_gradient / material.shear_modulus * mm_per_meter).to_degrees(),
    stresses,
    usages: if safety_factor is some(factor) {
      @usages(beam, properties, material, factor)
    } else {
      []
    },
  }
}

// The stresses in one wall, in MPa.
pub data WallStress {
  // These are on the centerline. The normal stress is given at the start, and by how much it rises.
  normal: F64,
  normal_rise: F64,
  shear: Quadratic,
  // These are added on the left face, and taken away on the right.
  left_normal: F64,
  left_shear: F64,
  // The shear across the wall, on the centerline. It falls to zero at the faces, as a parabola.
  across: F64,
}

// A wall's layers run from -1 at its right face to 1 at its left. `squared` is the square of the
// largest von Mises stress in this one.
data Layer { depth: F64, squared: F64 }

fn WallStress.layer(self, depth: F64) -> Layer {
  shear = @shear.plus(Quadratic { constant: depth * @left_shear })
  across = @across * (1.0 - depth * depth)
  in_plane = quadratic.largest_sum_of_squares(
    @normal + depth * @left_normal,
    @normal_rise,
    shear.scale(root_three),
  )

  Layer { depth, squared: in_plane + 3.0 * across * across }
}

// The largest von Mises stress.
fn WallStress.peak(self) -> F64 {
  (right, left) = (@layer(-1.0), @layer(1.0))
  @largest_between(right, left, max(right.squared, left.squared)).sqrt()
}

// A peak may be missed by this fraction, which is far less than the allowance for rounding.
const peak_precision = 1e-13

// The larger of `largest` and the squared stress in any layer between these two. It halves the
// space between them for as long as a larger stress could be there, which is seldom even once.
fn WallStress.largest_between(self, low: Layer, high: Layer, largest: F64) -> F64 {
  // At any place along the wall, half the second derivative by depth is at least minus `bend`. So
  // no layer is above the chord by more than bulge × u × (1 - u), at u of the way from low to high.
  bend = 6.0 * @across * @across - @left_normal * @left_normal - 3.0 * @left_shear * @left_shear
  bulge = bend * (high.depth - low.depth) * (high.depth - low.depth)
  rise = (high.squared - low.squared).abs()
  if bulge <= rise { return largest }

  bound = max(low.squared, high.squared) + (bulge - rise) * (bulge - rise) / (4.0 * bulge)
  if not (bound > largest * (1.0 + peak_precision)) { return largest }

  middle = @layer((low.depth + high.depth) / 2.0)
  @largest_between(middle, high, @largest_between(low, middle, max(largest, middle.squared)))
}

// A result that's exactly at its limit may be computed a little over it, so this fraction is let
// through. It's far more than rounding adds, and less than the finest step takes from any wall.
const rounding_allowance = 1e-10

pub fn Limits.most_stress(self) -> F64 { @stress * (1.0 + rounding_allowance) }
pub fn Limits.most_twist(self) -> F64 { @twist * (1.0 + rounding_allowance) }
pub const most_usage = 1.0 + rounding_allowance

pub fn Limits.allow_stress(self, stress: F64) -> Bool { stress <= @most_stress() }
pub fn Limits.allow_twist(self, twist: F64) -> Bool { twist.abs() <= @most_twist() }
pub fn allow_usage(usage: F64) -> Bool { usage <= most_usage }

pub fn Limits.allow(self, response: Response) -> Bool {
  // A twist counts whichever way it turns, and a result that isn't a number never passes. The
  // allowance is written out again, so that the limits can't become tighter or looser unnoticed.
  claim result
    == (response.twist.abs() <= @twist * (1.0 + 1e-10)
      and every stress in response.stresses { stress <= @stress * (1.0 + 1e-10) }
      and every usage in response.usages { usage <= 1.0 + 1e-10 })

  @allow_twist(response.twist)
    and response.stresses.all(stress => @allow_stress(stress))
    and response.usages.all(allow_usage)
}
