// Finds the very lightest mix in which a small section's mirrored walls and groups are equal, by
// branch and bound. There can be trillions, but each is either tried or ruled out, unless the
// effort is used up first.
import ./affine
import ./areas { waiting }
import ./candidate { Candidate }
import ./design { Design }
import ./effort { Effort }
import ./mixes { Mixes }
import ./symmetry { Mirror }
import ./ties { Tie }

// At the usual step and minimum, that's a wall of 13 mm.
const most_steps = 120

// Areas that differ by less than this fraction count as equal.
const area_precision = 1e-6

pub fn can_search(design: Design) -> Bool {
  design.walls.size <= affine.most_unknowns
    and design.shared_walls()
      .all(found => found is some(wall) and wall.steps_to_lose(design.step) <= most_steps)
}

// Returns none if no such mix is adequate and lighter than `area_to_beat`. If it uses up the
// effort, it returns the lightest so far, and there may be a lighter one.
pub fn lightest(
  design: Design,
  mirror: Mirror,
  area_to_beat: F64,
  edit effort: Effort,
) -> Candidate? {
  require can_search(design)
  claim if result is some(choice) {
    design.permits(choice.thicknesses) and design.is_adequate(choice.thicknesses)
  }

  mirrored = Mixes(design, mirror)
  var best: Candidate? = none, pending = waiting([mirrored.whole()], effort)
  while not effort.is_used_up() and pending.pop() is some(next) {
    budget = next.budget(effort)
    best_area = best?.area else area_to_beat
    most_area = best_area * (1.0 - area_precision)
    block = mirrored.narrow(next.block, most_area, edit effort) else continue
    mix = match areas.lightest_possible(mirrored, block, best_area, budget, edit effort) {
      :lightest(found) => found
      :none_has_area_enough => continue
      :better_split => {
        pending.append(waiting(mirrored.halves(block), effort))
        continue
      }
    }

    if mix.total > most_area { continue }
    effort.spend(:analysis, design.walls.size * design.case_count())
    match evaluate(design, mirrored.ties, mix.picks) {
      some(lighter) => best = lighter
      none => pending.append(waiting(mirrored.halves(block), effort))
    }
  }

  best
}

fn evaluate(design: Design, ties: [Tie], steps_lost: [Size]) -> Candidate? {
  claim if result is some(choice) {
    design.permits(choice.thicknesses) and design.is_adequate(choice.thicknesses)
  }

  var thicknesses = design.drawn()
  for index, tie in ties {
    for group in tie.groups { design.equalize(edit thicknesses, group) }
    tie.move(design, edit thicknesses, -steps_lost[index])
  }

  candidate.evaluate(design, thicknesses)
}
