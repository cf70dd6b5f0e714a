// Looks for a lighter section by simulated annealing.
//
// Moving one wall at a time gets stuck where walls have to change together, as when the shear
// center must stay near a load. So this changes a few at random, and sometimes accepts a heavier
// section on the way to a lighter one. The seed is fixed, so a file always gets the same answer.
import random
import ./candidate { Candidate }
import ./design { Design, Thickness }
import ./geometry
import ./symmetry { Group }

// The temperature starts at this share of an average wall's area, and falls a hundredfold.
const first_heat = 0.15
const cooling = 0.01

const most_walls_moved = 4

// The largest move is the wall's drawn thickness, halved up to this many times.
const most_halvings = 5

// A small section gets enough trials to find its very lightest walls nearly every time. A large one
// gets as many as take a few seconds.
pub fn usual_trials(design: Design) -> Int {
  cases = if design.duty is some(duty) { duty.cases.size } else { 0 }
  min(10_000 * design.walls.size, 60_000_000 / design.walls.size / (cases + 2))
}

// Returns the lightest section that it comes across, which may be `start`.
pub fn anneal(design: Design, groups: [Group], take start: Candidate, trials: Int) -> Candidate {
  proved require design.permits(start.thicknesses) and design.is_adequate(start.thicknesses)
  claim design.permits(result.thicknesses) and design.is_adequate(result.thicknesses)

  var rng = random.new(1), best = start, current = start
  for trial in 0..trials {
    heat = first_heat * cooling.pow(F64(trial) / F64(trials))
    allowance = -(1.0 - rng.float()).ln() * heat * best.area / F64(design.walls.size)

    // The area is quick to work out, so it's judged before the section is analyzed.
    thicknesses = shake(design, groups, current.thicknesses, edit rng)
    if thicknesses == current.thicknesses { continue }
    if area_of(design, thicknesses) > current.area + allowance { continue }

    current = candidate.evaluate(design, thicknesses) else continue
    if current.area < best.area { best = current }
  }

  best
}

fn shake(
  design: Design,
  groups: [Group],
  from: [Thickness],
  edit rng: random.Rng,
) -> List<Thickness> {
  proved require design.permits(from)
  claim design.permits(result)

  var thicknesses = copy from
  halvings = rng.below(most_halvings + 1)
  for _ in 0..1 + rng.below(most_walls_moved) {
    group = groups[rng.below(groups.size)]
    steps = 1 + rng.below(max((design.walls[group[0]].drawn / design.step) >> halvings, 1))
    design.move_walls(edit thicknesses, group, if rng.below(2) == 0 { -steps } else { steps })
  }

  thicknesses
}

fn area_of(design: Design, thicknesses: [Thickness]) -> F64 {
  var area = 0.0
  for strip, line in design.beam.lines { area += line.length * geometry.to_mm(thicknesses[strip]) }
  area
}
