// Finds the very lightest mix in which a small section's mirrored walls and groups are equal, by
// branch and bound. There can be trillions, but each is either tried or ruled out, unless the
// effort is used up first.
import ./affine
import ./candidate { Candidate }
import ./design { Design }
import ./effort { Effort }
import ./mixes { Block, Mixes }
import ./symmetry { Mirror }
import ./ties { Tie }

// At the usual step and minimum, that's a wall of 13 mm.
const most_steps = 120

// Areas that differ by less than this fraction count as equal.
const area_precision = 1e-6

// A block waits while its other half is searched, and splitting it is likely to take as long again.
// So it's worth this share of that effort to try to settle it whole.
const listing_share = 0.25

// Such tries may be wasted, so they're only made in this much of the effort. That leaves enough for
// any search that takes twenty seconds without them.
const last_listing_deadline = 3.0

// A block, and how much effort had been spent when it began to wait.
data Pending { block: Block, since: F64 }

pub fn can_search(design: Design) -> Bool {
  design.walls.size <= affine.most_unknowns
    and design.shared_walls()
      .all(found => found is some(wall) and wall.steps_to_lose(design.step) <= most_steps)
}

// Returns none if no such mix is adequate and lighter than `area_to_beat`. If it uses up the
// effort, it returns the lightest so far, and there may be a lighter one.
pub fn lightest(
  design: Design,
  mirror: Mirror,
  area_to_beat: F64,
  edit effort: Effort,
) -> Candidate? {
  require can_search(design)
  claim if result is some(choice) {
    design.permits(choice.thicknesses) and design.is_adequate(choice.thicknesses)
  }

  mirrored = Mixes(design, mirror)
  var best: Candidate? = none, pending = waiting([mirrored.whole()], effort)
  while not effort.is_used_up() and pending.pop() is some(next) {
    deadline =
      min(effort.spent + listing_share * (effort.spent - next.since), last_listing_deadline)
    best_area = best?.area else area_to_beat
    most_area = best_area * (1.0 - area_precision)
    block = mirrored.narrow(next.block, most_area, edit effort) else continue
    possible = mirrored.lightest_possible(block, best_area, deadline, edit effort) catch _ {
      pending.append(waiting(mirrored.halves(block), effort))
      continue
    }

    mix = possible else continue
    if mix.total > most_area { continue }
    effort.spend(:analysis, design.walls.size * design.case_count())
    match evaluate(design, mirrored.ties, mix.picks) {
      some(lighter) => best = lighter
      none => pending.append(waiting(mirrored.halves(block), effort))
    }
  }

  best
}

fn waiting(blocks: [Block], effort: Effort) -> List<Pending> {
  blocks.map(block => Pending { block, since: effort.spent })
}

fn evaluate(design: Design, ties: [Tie], steps_lost: [Size]) -> Candidate? {
  claim if result is some(choice) {
    design.permits(choice.thicknesses) and design.is_adequate(choice.thicknesses)
  }

  var thicknesses = design.drawn()
  for index, tie in ties {
    for group in tie.groups { design.equalize(edit thicknesses, group) }
    tie.move(design, edit thicknesses, -steps_lost[index])
  }

  candidate.evaluate(design, thicknesses)
}
