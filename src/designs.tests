// Designs for the tests of several modules, and plain ways to judge them and to thin them.
import random
import ./annealing
import ./beam { Beam }
import ./design { Design, Duty, Groups, Thickness, Wall }
import ./effort
import ./geometry { Point, Vector }
import ./input
import ./loads { Limits, LoadCase, Material, Response, Shear }
import ./section { Section }
import ./shapes { shape }
import ./thinning { Thinned }

// This and `is_adequate` use none of Design's methods, since they check what those decide.
fn responses(design: Design, cases: [LoadCase], thicknesses: [Thickness]) -> List<Response> {
  properties = design.beam.properties(thicknesses.map(thickness => F64(thickness) / 1e6))
  safety_factor = if design.duty is some(duty) { duty.limits.buckling } else { none }
  cases.map(load => load.response(design.beam, properties, design.material, safety_factor))
}

pub fn is_adequate(design: Design, thicknesses: [Thickness]) -> Bool {
  duty = design.duty else panic("these tests have load cases")
  responses(design, duty.cases, thicknesses).all(response => {
    response.twist.abs() <= duty.limits.twist * (1.0 + 1e-10)
      and response.stresses.all(stress => stress <= duty.limits.stress * (1.0 + 1e-10))
      and response.usages.all(usage => usage <= 1.0 + 1e-10)
  })
}

// In mm², times a million.
pub fn area(design: Design, thicknesses: [Thickness]) -> F64 {
  List
    .filled_by(thicknesses.size, strip => design.beam.lines[strip].length * F64(thicknesses[strip]))
    .sum()
}

// The least limits that each of these mixes meets, though no less than `floor`.
pub fn least_limits(
  design: Design,
  cases: [LoadCase],
  mixes: [List<Thickness>],
  floor: Limits = Limits { stress: 0.0, twist: 0.0 },
) -> Limits {
  var stress = floor.stress, twist = floor.twist
  for mix in mixes {
    for response in responses(design, cases, mix) {
      stress = max(stress, response.peak_stress())
      twist = max(twist, response.twist.abs())
    }
  }

  Limits { stress, twist }
}

// The largest usage of any panel, with any of these mixes and no safety factor.
pub fn most_usage(design: Design, mixes: [List<Thickness>]) -> F64 {
  duty = design.duty else panic("it has load cases")
  var most = 0.0
  for mix in mixes {
    properties = design.analyze(mix).properties
    for load in duty.cases {
      for usage in load.usages(design.beam, properties, design.material, 1.0) {
        most = max(most, usage)
      }
    }
  }

  most
}

// Adds the safety factor that gives the design this usage as drawn. It's left as it is if there's
// no usage, or nothing that could buckle.
pub fn with_buckling(take design: Design, usage: F64?) -> Design {
  wanted = usage else return design
  most = most_usage(design, [design.drawn()])
  if most > 1e-9 and edit design.duty is some(duty) { duty.limits.buckling = wanted / most }
  design
}

// It has no load cases, and each wall is by itself.
pub fn unloaded_design(take section: Section, take walls: List<Wall>, step: Thickness) -> Design {
  groups = Groups(List.filled_by(walls.size, _ => none))
  Design { beam: Beam(section), walls, groups, material: Material {}, step, duty: none }
}

// The name of each wall's group.
pub fn group_names(design: Design) -> List<Text?> {
  design.groups.of_wall.map(group => design.groups.all[group].name)
}

// `scale` multiplies the forces and the torque. If it `may_omit` loads, one in four is zero.
pub fn random_case(edit rng: random.Rng, scale: F64 = 1.0, may_omit: Bool = false) -> LoadCase {
  amounts =
    List.filled_by(6, _ => if may_omit and rng.below(4) == 0 { 0.0 } else { rng.float() - 0.5 })
  at = Point { x: rng.below(60_000_000), y: rng.below(60_000_000) }
  LoadCase {
    name: "",
    shear: Shear { force: Vector { x: amounts[0], y: amounts[1] }.scale(4000.0 * scale), at },
    torque: amounts[2] * 20.0 * scale,
    moment_x: amounts[3] * 400.0,
    moment_y: amounts[4] * 400.0,
    axial: amounts[5] * 4000.0 * scale,
  }
}

// Gives the design up to three load cases, and limits that it meets with some room to spare.
pub fn with_random_duty(take design: Design, seed: u64) -> Design {
  var rng = random.new(seed)
  cases = List.filled_by(1 + rng.below(3), _ => random_case(edit rng))
  least = least_limits(design, cases, [design.drawn()])
  limits = Limits {
    stress: least.stress * (1.0 + 2.0 * rng.float()),
    twist: least.twist * (1.0 + 2.5 * rng.float()),
  }

  Design { ..design, duty: Duty { limits, cases } }
}

// A chain of strips that all rise, so that none cross.
pub fn random_chain(edit rng: random.Rng, strip_count: Int) -> Section {
  var points: List<(Int, Int)> = [(0, 0)]
  for index in 0..strip_count {
    (x, y) = points[index]
    points.push((x + rng.below(81) - 40, y + 1 + rng.below(30)))
  }

  shape(points, List.filled_by(strip_count, index => (index, index + 1)))
}

// Expects a result, and that it meets the limits.
pub fn thin_with_effort(design: Design, trials: Int, most_effort: F64) -> Thinned {
  thinned = thinning.thin(design, trials, most_effort) else panic("it meets its limits as drawn")
  expect is_adequate(design, thinned.analysis.thicknesses)
  thinned
}

// Also expects that the usual effort is enough. Without `trials`, it anneals for as long as the
// command does.
pub fn thin_fully(design: Design, trials: Int? = none) -> List<Thickness> {
  thinned = thin_with_effort(design, trials else annealing.usual_trials(design), effort.usual_limit)
  expect not thinned.is_cut_short
  thinned.analysis.thicknesses
}

// The area in mm² that this file's section is thinned to.
pub fn thinned_area(text: Str) -> F64 {
  drawing = input.parse(text).design
  area(drawing, thin_fully(drawing)) / 1e6
}
