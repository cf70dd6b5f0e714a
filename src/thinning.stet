// Searches for the lightest thicknesses that still meet the limits.
//
// Thinning each wall as far as it goes would let the first walls use up margin that later ones
// could have turned into more weight. So the search begins cautiously: it weighs the metal that a
// move saves against how close it comes to the limits, and puts metal back where that pays. Each
// round halves the caution and the size of the moves. Annealing then tries changes to several walls
// at once, and last it trims whatever it still can.
//
// A mirrored section is also searched with its mirrored walls kept equal, and the lightest result
// wins. If it's small, an exhaustive search then makes sure that no such mix is lighter, or
// else says that it was cut short.
//
// A panel buckles by its thinnest strip, so thickening just one does little for it. If buckling is
// checked, each of those searches is also made with a panel's strips kept equal.
//
// Every search keeps the file's own groups equal. One that's drawn unequal may have to stay that
// way, and a result with fewer of those beats a lighter one. If there are only a few, each choice
// of them is tried, and the searches start again from the best if it beats them.
//
// The best so far is then annealed once more, and this time may twist too far along the way.
import parallel
import ./annealing
import ./candidate { Candidate }
import ./design { Design, Thickness }
import ./effort { Effort }
import ./exhaustive
import ./symmetry { Mirror }
import ./ties { Tie, by_mirrors, by_panels, is_untied, untied }

const rounds = 9

// With up to this many groups drawn unequal, every choice of them is tried.
const most_groups_to_choose_from = 8

// Whether taking one more step from any group would break a limit.
spec fn is_trimmed(design: Design, thicknesses: [Thickness]) -> Bool {
  every group in 0..design.groups.all.size { is_group_trimmed(design, thicknesses, group) }
}

spec fn is_group_trimmed(design: Design, thicknesses: [Thickness], group: Int) -> Bool {
  every thinner: List<Thickness> {
    if design.duty is not none and design.loses_a_step(group, thicknesses, thinner) {
      not design.is_adequate(thinner)
    }
  }
}

// If it's cut short, there wasn't time to rule out every lighter mirrored mix.
pub data Thinned { thicknesses: List<Thickness>, is_cut_short: Bool }

// Returns none if there are no load cases, or if the section doesn't meet its limits as drawn.
// `trials` is how long to anneal, and `most_effort` is how long to spend on ruling out mirrored
// mixes.
pub fn thin(design: Design, trials: Int, most_effort: F64 = effort.usual_limit) -> Thinned? {
  claim (result is not none) == (design.duty is not none and design.is_adequate(design.drawn()))
  claim if result is some(thinned) { design.is_adequate(thinned.thicknesses) }
  claim if result is some(thinned) { design.permits(thinned.thicknesses) }
  claim if result is some(thinned) { is_trimmed(design, thinned.thicknesses) }

  drawn = try candidate.evaluate(design, design.drawn())
  mirrors = symmetry.mirrors(design)
  var best = best_search(design, mirrors, drawn, trials)
  if best_choice_of_groups(design, design.groups.unequal(best.thicknesses).size) is some(start) {
    best = best_search(design, mirrors, start, trials)
  }

  given = untied(design)
  var work = Effort(most_effort)
  if exhaustive.can_search(design) {
    for mirror in mirrors {
      is_equal = design.groups.unequal(best.thicknesses).size == 0
      area_to_beat = if is_equal { best.area } else { 2.0 * drawn.area }
      lighter = exhaustive.lightest(design, mirror, area_to_beat, edit work) else continue
      best = polish(design, given, lighter, trials)
    }
  }

  best = trim(design, given, annealing.anneal(design, given, best, trials, :lenient))
  Thinned { thicknesses: best.thicknesses, is_cut_short: work.is_used_up() }
}

// The lightest of those that leave the fewest groups unequal.
fn best_of(design: Design, choices: [Candidate]) -> Candidate? {
  claim if result is some(best) {
    any choice in choices { choice.thicknesses == best.thicknesses }
  }

  choices.min_by(choice => (design.groups.unequal(choice.thicknesses).size, choice.area))
}

// A group that's equal at the start stays so.
fn best_search(design: Design, mirrors: [Mirror], start: Candidate, trials: Int) -> Candidate {
  proved require design.permits(start.thicknesses) and design.is_adequate(start.thicknesses)
  claim design.permits(result.thicknesses) and design.is_adequate(result.thicknesses)

  found = parallel.map(tyings(design, mirrors), tying => search(design, tying, start, trials))
  best_of(design, found) else panic("there's always a search with no mirror")
}

// Brings each choice of groups down to their thinnest walls, with all other walls as drawn. Returns
// none if no adequate choice leaves fewer unequal than `count_to_beat`.
fn best_choice_of_groups(design: Design, count_to_beat: Int) -> Candidate? {
  claim if result is some(choice) {
    design.permits(choice.thicknesses) and design.is_adequate(choice.thicknesses)
  }

  groups = design.groups.unequal(design.drawn())
  if count_to_beat == 0 or groups.size > most_groups_to_choose_from { return none }

  var adequate = List<Candidate>()
  for bits in 0..1 << groups.size {
    var thicknesses = design.drawn()
    for index, group in groups {
      if ((bits >> index) & 1) == 1 { design.equalize(edit thicknesses, group) }
    }

    if design.groups.unequal(thicknesses).size >= count_to_beat { continue }
    adequate.push(candidate.evaluate(design, thicknesses) else continue)
  }

  best_of(design, adequate)
}

// The ways to tie walls together, each of which gets a search. The first ties only the file's
// groups.
fn tyings(design: Design, mirrors: [Mirror]) -> List<List<Tie>?> {
  var choices: List<List<Mirror>> = [[]], found: List<List<Tie>?> = [none]
  for mirror in mirrors { choices.append(choices.map(kept => kept + [mirror])) }
  for kept in choices[1..] { found.push(by_mirrors(design, kept)) }

  if design.checks_buckling() and design.beam.panels.size < design.walls.size {
    for kept in choices { found.push_unique(by_panels(design, kept)) }
  }

  found
}

// Keeps the walls of each tie equal, and then lets them differ as far as the file allows.
fn search(design: Design, tying: List<Tie>?, take start: Candidate, trials: Int) -> Candidate {
  proved require design.permits(start.thicknesses) and design.is_adequate(start.thicknesses)
  claim design.permits(result.thicknesses) and design.is_adequate(result.thicknesses)
  claim is_trimmed(design, result.thicknesses)

  given = untied(design)
  ties = tying else given
  var best = equalize(design, ties, start, trials / 4)
  for round in 1..=rounds { best = settle(design, ties, best, 0.5.powi(round)) }
  if tying is none { return polish(design, ties, best, trials) }

  best = polish(design, ties, best, trials / 2)
  polish(design, given, best, trials / 2)
}

// Gives one thickness to the file's groups that are drawn unequal: to all at once if it can, and
// otherwise to as many as it can in turn.
fn equalize(design: Design, ties: [Tie], take start: Candidate, trials: Int) -> Candidate {
  proved require design.permits(start.thicknesses) and design.is_adequate(start.thicknesses)
  claim design.permits(result.thicknesses) and design.is_adequate(result.thicknesses)

  unequal = ties.filter(tie => tie.has_unequal_group(design, start.thicknesses))
  if with_equal(design, ties, start, unequal.flat_map(tie => tie.groups), trials) is some(all) {
    return all
  }

  var best = start
  if unequal.size > 1 {
    for tie in unequal {
      best = with_equal(design, ties, best, tie.groups, trials / unequal.size) else continue
    }
  }

  best
}

// Bringing these groups down to their thinnest may break a limit, and thinning further may
// mend that, by moving the centroid or the shear center back.
fn with_equal(
  design: Design,
  ties: [Tie],
  from: Candidate,
  groups: [Size],
  trials: Int,
) -> Candidate? {
  proved require design.permits(from.thicknesses)
  claim if result is some(choice) {
    design.permits(choice.thicknesses) and design.is_adequate(choice.thicknesses)
  }

  var thicknesses = copy from.thicknesses
  for group in groups { design.equalize(edit thicknesses, group) }
  if thicknesses == from.thicknesses { return none }

  // A group that's still unequal isn't moved, since there would be no way back.
  movable = ties.filter(tie => not tie.has_unequal_group(design, thicknesses))
  annealing.repair(design, movable, thicknesses, if movable.is_empty() { 0 } else { trials })
}

fn polish(design: Design, ties: [Tie], take start: Candidate, trials: Int) -> Candidate {
  proved require design.permits(start.thicknesses) and design.is_adequate(start.thicknesses)
  claim design.permits(result.thicknesses) and design.is_adequate(result.thicknesses)
  claim if is_untied(design, ties) { is_trimmed(design, result.thicknesses) }

  trim(design, ties, annealing.anneal(design, ties, start, trials, :strict))
}

// Moves one tie at a time, for as long as that lowers the cost.
fn settle(design: Design, ties: [Tie], take start: Candidate, caution: F64) -> Candidate {
  proved require design.permits(start.thicknesses) and design.is_adequate(start.thicknesses)
  claim design.permits(result.thicknesses) and design.is_adequate(result.thicknesses)

  var best = start
  loop {
    var has_moved = false
    for tie in ties {
      best = improve(design, best, tie, caution) else continue
      has_moved = true
    }

    if not has_moved { return best }
  }
}

fn improve(design: Design, from: Candidate, tie: Tie, caution: F64) -> Candidate? {
  proved require design.permits(from.thicknesses)
  claim if result is some(choice) {
    design.permits(choice.thicknesses) and design.is_adequate(choice.thicknesses)
  }

  now = from.thicknesses[tie.walls[0]]
  steps = (F64(now / design.step) * caution / 2.0).to_int_clamped(1, now)
  for move in [-steps, steps] {
    trial = from.moved(design, tie, move) else continue
    if cost(trial, caution) < cost(from, caution) { return trial }
  }

  none
}

fn cost(choice: Candidate, caution: F64) -> F64 { choice.area.ln() + caution * choice.crowding }

// Thins ties until none can lose another step.
fn trim(design: Design, ties: [Tie], take start: Candidate) -> Candidate {
  proved require design.permits(start.thicknesses) and design.is_adequate(start.thicknesses)
  claim design.permits(result.thicknesses) and design.is_adequate(result.thicknesses)
  claim if is_untied(design, ties) { is_trimmed(design, result.thicknesses) }

  var best = start
  loop {
    var has_moved = false
    for index, tie in ties {
      // In the last pass nothing moves, so each tie is refused a step from the same mix.
      invariant if not has_moved and is_untied(design, ties) {
        every done in 0..index { is_group_trimmed(design, best.thicknesses, done) }
      }

      // The stride doubles, so that a wall with very many steps to spare doesn't take long.
      var steps = 1
      while best.moved(design, tie, -steps) is some(thinner) {
        invariant has_moved or steps == 1
        invariant if not has_moved and is_untied(design, ties) {
          every done in 0..index { is_group_trimmed(design, best.thicknesses, done) }
        }

        best = thinner
        has_moved = true
        steps *= 2
      }
    }

    if not has_moved { return best }
  }
}
