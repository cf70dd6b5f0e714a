// Makes a mix lighter, by moving the ties that it's given.
//
// Thinning each wall as far as it goes would let the first walls use up margin that later ones
// could have turned into more weight. So the descent begins cautiously: it weighs the metal that a
// move saves against how close it comes to the limits, and puts metal back where that pays.
import ./annealing { Manner }
import ./candidate { Candidate }
import ./design { Design, Thickness }
import ./ties { Tie, is_untied }

const rounds = 9

// Whether taking one more step from any group would break a limit.
pub spec fn is_trimmed(design: Design, thicknesses: [Thickness]) -> Bool {
  every group in 0..design.groups.all.size { is_group_trimmed(design, thicknesses, group) }
}

pub spec fn is_group_trimmed(design: Design, thicknesses: [Thickness], group: Int) -> Bool {
  every thinner: List<Thickness> {
    if design.duty is not none and design.loses_a_step(group, thicknesses, thinner) {
      not design.is_adequate(thinner)
    }
  }
}

// Each round halves the caution and the size of the moves.
pub fn descend(design: Design, ties: [Tie], take start: Candidate) -> Candidate {
  proved require design.permits(start.thicknesses) and design.is_adequate(start.thicknesses)
  claim design.permits(result.thicknesses) and design.is_adequate(result.thicknesses)

  var best = start
  for round in 1..=rounds { best = settle(design, ties, best, 0.5.powi(round)) }
  best
}

// Moves one tie at a time, for as long as that lowers the cost.
fn settle(design: Design, ties: [Tie], take start: Candidate, caution: F64) -> Candidate {
  proved require design.permits(start.thicknesses) and design.is_adequate(start.thicknesses)
  claim design.permits(result.thicknesses) and design.is_adequate(result.thicknesses)

  var best = start
  loop {
    var has_moved = false
    for tie in ties {
      best = improve(design, best, tie, caution) else continue
      has_moved = true
    }

    if not has_moved { return best }
  }
}

fn improve(design: Design, from: Candidate, tie: Tie, caution: F64) -> Candidate? {
  proved require design.permits(from.thicknesses)
  claim if result is some(choice) {
    design.permits(choice.thicknesses) and design.is_adequate(choice.thicknesses)
  }

  now = from.thicknesses[tie.walls[0]]
  steps = (F64(now / design.step) * caution / 2.0).to_int_clamped(1, now)
  for move in [-steps, steps] {
    trial = from.moved(design, tie, move) else continue
    if cost(trial, caution) < cost(from, caution) { return trial }
  }

  none
}

fn cost(choice: Candidate, caution: F64) -> F64 { choice.area.ln() + caution * choice.crowding }

// Anneals, which tries changes to several ties at once, and then trims whatever it still can.
pub fn polish(
  design: Design,
  ties: [Tie],
  take start: Candidate,
  trials: Int,
  manner: Manner = :strict,
) -> Candidate {
  proved require design.permits(start.thicknesses) and design.is_adequate(start.thicknesses)
  claim design.permits(result.thicknesses) and design.is_adequate(result.thicknesses)
  claim if is_untied(design, ties) { is_trimmed(design, result.thicknesses) }

  trim(design, ties, annealing.anneal(design, ties, start, trials, manner))
}

// Thins ties until none can lose another step.
fn trim(design: Design, ties: [Tie], take start: Candidate) -> Candidate {
  proved require design.permits(start.thicknesses) and design.is_adequate(start.thicknesses)
  claim design.permits(result.thicknesses) and design.is_adequate(result.thicknesses)
  claim if is_untied(design, ties) { is_trimmed(design, result.thicknesses) }

  var best = start
  loop {
    var has_moved = false
    for index, tie in ties {
      // In the last pass nothing moves, so each tie is refused a step from the same mix.
      invariant if not has_moved and is_untied(design, ties) {
        every done in 0..index { is_group_trimmed(design, best.thicknesses, done) }
      }

      // The stride doubles, so that a wall with very many steps to spare doesn't take long.
      var steps = 1
      while best.moved(design, tie, -steps) is some(thinner) {
        invariant has_moved or steps == 1
        invariant if not has_moved and is_untied(design, ties) {
          every done in 0..index { is_group_trimmed(design, best.thicknesses, done) }
        }

        best = thinner
        has_moved = true
        steps *= 2
      }
    }

    if not has_moved { return best }
  }
}
