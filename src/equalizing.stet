// Finds mixes in which groups that are drawn unequal have one thickness, for the search for weight
// to start from. Such a group may have to stay as drawn, and a mix with fewer of those beats a
// lighter one.
import ./annealing
import ./candidate { Candidate }
import ./design { Design }
import ./ties { Tie }

// With up to this many groups drawn unequal, every choice of them is tried.
const most_groups_to_choose_from = 8

// The lightest of those that leave the fewest groups unequal.
pub fn best_of(design: Design, choices: [Candidate]) -> Candidate? {
  claim if result is some(best) {
    any choice in choices { choice.thicknesses == best.thicknesses }
  }

  choices.min_by(choice => (design.groups.unequal(choice.thicknesses).size, choice.area))
}

// Gives one thickness to the groups that are unequal: to all at once if it can, and otherwise
// to as many as it can in turn.
pub fn equal_start(design: Design, ties: [Tie], take start: Candidate, trials: Int) -> Candidate {
  proved require design.permits(start.thicknesses) and design.is_adequate(start.thicknesses)
  claim design.permits(result.thicknesses) and design.is_adequate(result.thicknesses)

  unequal = ties.filter(tie => tie.has_unequal_group(design, start.thicknesses))
  if with_equal(design, ties, start, unequal.flat_map(tie => tie.groups), trials) is some(all) {
    return all
  }

  var best = start
  if unequal.size > 1 {
    for tie in unequal {
      best = with_equal(design, ties, best, tie.groups, trials / unequal.size) else continue
    }
  }

  best
}

// Bringing these groups down to their thinnest may break a limit, and thinning further may mend
// that, by moving the centroid or the shear center back.
fn with_equal(
  design: Design,
  ties: [Tie],
  from: Candidate,
  groups: [Size],
  trials: Int,
) -> Candidate? {
  proved require design.permits(from.thicknesses)
  claim if result is some(choice) {
    design.permits(choice.thicknesses) and design.is_adequate(choice.thicknesses)
  }

  var thicknesses = copy from.thicknesses
  for group in groups { design.equalize(edit thicknesses, group) }
  if thicknesses == from.thicknesses { return none }

  // A group that's still unequal isn't moved, since there would be no way back.
  movable = ties.filter(tie => not tie.has_unequal_group(design, thicknesses))
  annealing.repair(design, movable, thicknesses, if movable.is_empty() { 0 } else { trials })
}

// Brings each choice of groups down to their thinnest walls, with all other walls as drawn. Returns
// none if no adequate choice leaves fewer unequal than `best` does, or if there are too many to
// try.
pub fn better_start(design: Design, best: Candidate) -> Candidate? {
  claim if result is some(choice) {
    design.permits(choice.thicknesses) and design.is_adequate(choice.thicknesses)
  }

  groups = design.groups.unequal(design.drawn())
  count_to_beat = design.groups.unequal(best.thicknesses).size
  if count_to_beat == 0 or groups.size > most_groups_to_choose_from { return none }

  var adequate = List<Candidate>()
  for bits in 0..1 << groups.size {
    var thicknesses = design.drawn()
    for index, group in groups {
      if ((bits >> index) & 1) == 1 { design.equalize(edit thicknesses, group) }
    }

    if design.groups.unequal(thicknesses).size >= count_to_beat { continue }
    adequate.push(candidate.evaluate(design, thicknesses) else continue)
  }

  best_of(design, adequate)
}
