// Searches for the lightest thicknesses that still meet the limits, in four stages.
//
// 1. It searches once for each way of tying walls together, such as to their mirror images, and
//    keeps the best result. Each search makes groups equal where it can, and then takes off weight.
// 2. If another choice of groups leaves fewer of them unequal, it searches again from that.
// 3. In a small mirrored section, it makes sure that no mix with equal mirrored walls is lighter,
//    or else says that it was cut short.
// 4. It anneals the best so far once more, and this time may twist too far along the way.
import parallel
import ./candidate { Candidate }
import ./descent { is_trimmed, polish }
import ./design { Analysis, Design }
import ./effort { Effort }
import ./equalizing
import ./exhaustive
import ./symmetry { Mirror }
import ./ties { Tie, tyings, untied }

// If it's cut short, there wasn't time to rule out every lighter mirrored mix.
pub data Thinned { analysis: Analysis, is_cut_short: Bool }

// Returns none if there are no load cases, or if the section doesn't meet its limits as drawn.
// `trials` is how long to anneal, and `most_effort` is how long to spend on ruling out mirrored
// mixes.
pub fn thin(design: Design, trials: Int, most_effort: F64 = effort.usual_limit) -> Thinned? {
  claim (result is not none) == (design.duty is not none and design.is_adequate(design.drawn()))
  claim if result is some(thinned) {
    identical(thinned.analysis, design.analyze(thinned.analysis.thicknesses))
  }

  claim if result is some(thinned) { design.is_adequate(thinned.analysis.thicknesses) }
  claim if result is some(thinned) { design.permits(thinned.analysis.thicknesses) }
  claim if result is some(thinned) { is_trimmed(design, thinned.analysis.thicknesses) }

  drawn = try candidate.evaluate(design, design.drawn())
  mirrors = symmetry.mirrors(design)
  var work = Effort(most_effort)

  var best = search_each_way(design, mirrors, drawn, trials)
  if equalizing.better_start(design, best) is some(start) {
    best = search_each_way(design, mirrors, start, trials)
  }

  best = rule_out_mirrored_mixes(design, mirrors, best, trials, edit work)
  best = polish(design, untied(design), best, trials, :lenient)
  Thinned { analysis: design.analyze(best.thicknesses), is_cut_short: work.is_used_up() }
}

// A group that's equal at the start stays so.
fn search_each_way(design: Design, mirrors: [Mirror], start: Candidate, trials: Int) -> Candidate {
  proved require design.permits(start.thicknesses) and design.is_adequate(start.thicknesses)
  claim design.permits(result.thicknesses) and design.is_adequate(result.thicknesses)

  found = parallel.map(tyings(design, mirrors), tying => search(design, tying, start, trials))
  equalizing.best_of(design, found) else panic("there's always a search with no ties")
}

// Keeps the walls of each tie equal, and then lets them differ as far as the file allows.
fn search(design: Design, tying: List<Tie>?, take start: Candidate, trials: Int) -> Candidate {
  proved require design.permits(start.thicknesses) and design.is_adequate(start.thicknesses)
  claim design.permits(result.thicknesses) and design.is_adequate(result.thicknesses)
  claim is_trimmed(design, result.thicknesses)

  ties = tying else untied(design)
  equal = equalizing.equal_start(design, ties, start, trials / 4)
  light = descent.descend(design, ties, equal)
  if tying is none { return polish(design, ties, light, trials) }

  polish(design, untied(design), polish(design, ties, light, trials / 2), trials / 2)
}

// The exhaustive search keeps mirrored walls equal, so what it finds is polished with them untied.
fn rule_out_mirrored_mixes(
  design: Design,
  mirrors: [Mirror],
  take start: Candidate,
  trials: Int,
  edit work: Effort,
) -> Candidate {
  proved require design.permits(start.thicknesses) and design.is_adequate(start.thicknesses)
  claim design.permits(result.thicknesses) and design.is_adequate(result.thicknesses)

  if not exhaustive.can_search(design) { return start }

  var best = start
  for mirror in mirrors {
    lighter =
      exhaustive.lightest(design, mirror, area_to_beat(design, best), edit work) else continue
    best = polish(design, untied(design), lighter, trials)
  }

  best
}

// The exhaustive search only finds mixes whose groups are all equal, and any of those beats a mix
// with an unequal group, whatever it weighs. No mix is heavier than the section as drawn, so twice
// that area lets them all through. Another factor could change which searches are cut short.
fn area_to_beat(design: Design, best: Candidate) -> F64 {
  if design.groups.unequal(best.thicknesses).is_empty() { return best.area }
  2.0 * design.analyze(design.drawn()).properties.inertia.area
}
