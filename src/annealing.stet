// Looks for a lighter section by simulated annealing.
//
// Moving one wall at a time gets stuck where walls have to change together, as when the shear
// center must stay near a load. So this changes a few at random, and sometimes accepts a heavier
// section on the way to a lighter one. The seed is fixed, so a file always gets the same answer.
import random
import ./candidate { Candidate }
import ./design { Design, Thickness }
import ./geometry
import ./loads { Limits, Response, allow_usage, worst_of }
import ./ties { Tie }

// The temperature starts at `heat`, and by the last trial it's `cooling` times that.
data Schedule { heat: F64, cooling: F64 }

// `warmth` is the temperature as a share of what it started at. `allowance` is how much worse than
// the current mix this trial's may be, in the units of the heat.
data Temperature { warmth: F64, allowance: F64 }

inline fn Schedule.at(self, trial: Int, trials: Int, edit rng: random.Rng) -> Temperature {
  warmth = @cooling.pow(F64(trial) / F64(trials))
  Temperature { warmth, allowance: -(1.0 - rng.float()).ln() * @heat * warmth }
}

// In the search for weight, the temperature starts at this share of an average wall's area.
const first_heat = 0.15

// Under a tight twist limit, few mixes keep the shear center near enough to the load, and they lie
// far apart. So a lenient search may pass through the mixes between them, at a price that rises as
// the temperature falls. It starts at this share of an average wall's area, times the logarithm of
// the twist over its limit.
pub table Manner | cooling: F64 | twist_price: F64 {
  strict         | 0.01         | F64.infinity()
  lenient        | 0.1          | 0.03
}

const most_walls_moved = 4

// The largest move is the wall's drawn thickness, halved up to this many times.
const most_halvings = 5

// A small section gets enough trials to find its very lightest walls nearly every time. A large one
// gets as many as take a few seconds.
pub fn usual_trials(design: Design) -> Int {
  min(10_000 * design.walls.size, 60_000_000 / design.walls.size / (design.case_count() + 2))
}

// Returns the lightest adequate section that it comes across, which may be `start`.
pub fn anneal(
  design: Design,
  ties: [Tie],
  take start: Candidate,
  trials: Int,
  manner: Manner,
) -> Candidate {
  proved require design.permits(start.thicknesses) and design.is_adequate(start.thicknesses)
  claim design.permits(result.thicknesses) and design.is_adequate(result.thicknesses)

  // Each group counts as one wall.
  wall_count = design.groups.all.size
  schedule = Schedule { heat: first_heat, cooling: manner.cooling }
  var rng = random.new(1), best = start
  var current = Visit { thicknesses: best.thicknesses, area: best.area, penalty: 0.0 }
  for trial in 0..trials {
    Temperature { warmth, allowance } = schedule.at(trial, trials, edit rng)
    wall_area = best.area / F64(wall_count)
    most_cost = current.cost(wall_area / warmth) + allowance * wall_area

    // The area is quick to work out, so it's judged before the section is analyzed.
    thicknesses = shake(design, ties, current.thicknesses, edit rng)
    if thicknesses == current.thicknesses { continue }
    area = area_of(design, thicknesses)
    if area > most_cost { continue }

    analysis = design.analyze(thicknesses)
    next = Visit {
      area,
      penalty: penalty(design, worst_of(take analysis.responses), manner),
      thicknesses: analysis.thicknesses,
    }

    if next.cost(wall_area / warmth) > most_cost { continue }

    current = next
    if current.area < best.area and current.penalty == 0.0 {
      best = candidate.evaluate(design, copy current.thicknesses) else panic("it breaks no limit")
    }
  }

  best
}

// A mix that the search passes through. Unlike a Candidate, it may break a limit.
data Visit { thicknesses: List<Thickness>, area: F64, penalty: F64 }

fn Visit.cost(self, area_per_penalty: F64) -> F64 { @area + @penalty * area_per_penalty }

// It's zero just if the limits are met. No search passes through an overstressed or buckled mix.
fn penalty(design: Design, worst: Response, manner: Manner) -> F64 {
  duty = design.duty else panic("a Candidate is only made for a design with load cases")
  if not duty.limits.allow_stress(worst.peak_stress()) { return F64.infinity() }
  if not worst.usages.all(allow_usage) { return F64.infinity() }
  if duty.limits.allow_twist(worst.twist) { return 0.0 }
  manner.twist_price * (worst.twist / duty.limits.twist).ln()
}

// Its heat is in the units of `overload`.
const repair_schedule = Schedule { heat: 0.1, cooling: 0.001 }

// Returns the first adequate section that it comes across, beginning with `start` itself.
pub fn repair(design: Design, ties: [Tie], start: [Thickness], trials: Int) -> Candidate? {
  proved require design.permits(start)
  claim if result is some(choice) {
    design.permits(choice.thicknesses) and design.is_adequate(choice.thicknesses)
  }

  duty = design.duty else panic("only a design with load cases is repaired")
  var rng = random.new(1), current = copy start, worst = worst_of(design.analyze(start).responses)
  for trial in 0..trials {
    if duty.limits.allow(worst) { break }

    allowance = repair_schedule.at(trial, trials, edit rng).allowance
    thicknesses = shake(design, ties, current, edit rng)
    if thicknesses == current { continue }

    analysis = design.analyze(thicknesses)
    next = worst_of(take analysis.responses)
    if overload(duty.limits, next) <= overload(duty.limits, worst) + allowance {
      (current, worst) = (analysis.thicknesses, next)
    }
  }

  candidate.evaluate(design, current)
}

// How far the worst stress, twist and usage are over their limits, as a sum of logarithms.
fn overload(limits: Limits, worst: Response) -> F64 {
  excess(worst.peak_stress() / limits.stress)
    + excess(worst.twist / limits.twist)
    + if limits.buckling is none { 0.0 } else { excess(worst.peak_usage()) }
}

fn excess(share_of_limit: F64) -> F64 { max(share_of_limit, 1.0).ln() }

fn shake(design: Design, ties: [Tie], from: [Thickness], edit rng: random.Rng) -> List<Thickness> {
  proved require design.permits(from)
  claim design.permits(result)

  var thicknesses = copy from
  halvings = rng.below(most_halvings + 1)
  for _ in 0..1 + rng.below(most_walls_moved) {
    tie = ties[rng.below(ties.size)]
    steps = 1 + rng.below(max((design.walls[tie.walls[0]].drawn / design.step) >> halvings, 1))
    tie.move(design, edit thicknesses, if rng.below(2) == 0 { -steps } else { steps })
  }

  thicknesses
}

fn area_of(design: Design, thicknesses: [Thickness]) -> F64 {
  var area = 0.0
  for strip, line in design.beam.lines { area += line.length * geometry.to_mm(thicknesses[strip]) }
  area
}
