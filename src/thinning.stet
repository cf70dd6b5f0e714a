// Searches for the lightest thicknesses that still meet the limits.
//
// Thinning each wall as far as it goes would let the first walls use up margin that later ones
// could have turned into more weight. So the search begins cautiously: it weighs the metal that a
// move saves against how close it comes to the limits, and puts metal back where that pays. Each
// round halves the caution and the size of the moves. Annealing then tries changes to several walls
// at once, and last it trims whatever it still can.
import ./annealing
import ./candidate { Candidate }
import ./design { Design, Thickness }

const rounds = 9

// Returns none if there are no load cases, or if the section doesn't meet its limits as drawn.
// `trials` is how long to anneal.
pub fn thin(design: Design, trials: Int) -> List<Thickness>? {
  claim (result is not none) == (design.duty is not none and design.is_adequate(design.drawn()))
  claim if result is some(thinned) { design.is_adequate(thinned) }
  claim if result is some(thinned) { design.permits(thinned) }

  var best = try candidate.evaluate(design, design.drawn())
  for round in 1..=rounds { best = settle(design, best, 0.5.powi(round)) }
  trim(design, annealing.anneal(design, best, trials)).thicknesses
}

// Moves one wall at a time, for as long as that lowers the cost.
fn settle(design: Design, take start: Candidate, caution: F64) -> Candidate {
  proved require design.permits(start.thicknesses) and design.is_adequate(start.thicknesses)
  claim design.permits(result.thicknesses) and design.is_adequate(result.thicknesses)

  var best = start
  loop {
    var has_moved = false
    for wall in 0..design.walls.size {
      best = improve_wall(design, best, wall, caution) else continue
      has_moved = true
    }

    if not has_moved { return best }
  }
}

fn improve_wall(design: Design, from: Candidate, wall: Size, caution: F64) -> Candidate? {
  proved require design.permits(from.thicknesses)
  claim if result is some(choice) {
    design.permits(choice.thicknesses) and design.is_adequate(choice.thicknesses)
  }

  now = from.thicknesses[wall]
  steps = (F64(now / design.step) * caution / 2.0).to_int_clamped(1, now)
  thinner = design.walls[wall].thinner(design.step, now, steps)
  thicker = design.walls[wall].thicker(design.step, now, steps)
  for move in [thinner, thicker] {
    thickness = move else continue
    trial = from.with_wall(design, wall, thickness) else continue
    if cost(trial, caution) < cost(from, caution) { return trial }
  }

  none
}

fn cost(choice: Candidate, caution: F64) -> F64 { choice.area.ln() + caution * choice.crowding }

// Thins walls until none can lose another step.
fn trim(design: Design, take start: Candidate) -> Candidate {
  proved require design.permits(start.thicknesses) and design.is_adequate(start.thicknesses)
  claim design.permits(result.thicknesses) and design.is_adequate(result.thicknesses)

  var best = start
  loop {
    var has_moved = false
    for wall in 0..design.walls.size {
      // The stride doubles, so that a wall with very many steps to spare doesn't take long.
      var steps = 1
      while design.walls[wall].thinner(design.step, best.thicknesses[wall], steps) is some(next) {
        best = best.with_wall(design, wall, next) else break
        has_moved = true
        steps *= 2
      }
    }

    if not has_moved { return best }
  }
}
