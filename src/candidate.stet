// The choices of thicknesses that the search for a lighter section may hold. Only this module can
// make one, and it makes none that breaks a limit.
import ./design { Design, Thickness }
import ./loads { Limits, Response, worst_of }
import ./ties { Tie }

pub type Candidate {
  pub readonly thicknesses: List<Thickness>,
  pub readonly area: F64,
  // This grows steeply as the twist, any wall's stress or any panel's usage comes near its limit.
  pub readonly crowding: F64,
}

// Analyzes the whole section afresh, since thinning one wall moves the stress in all the others.
// Returns none if a load case breaks a limit, or if there are no load cases to judge by.
pub fn evaluate(design: Design, take thicknesses: List<Thickness>) -> Candidate? {
  claim (result is not none) == (design.duty is not none and design.is_adequate(old thicknesses))
  claim if result is some(choice) { choice.thicknesses == old thicknesses }

  duty = try design.duty
  analysis = design.analyze(thicknesses)
  if not design.is_met_by(analysis) { return none }

  Candidate {
    area: analysis.properties.inertia.area,
    crowding: crowding(duty.limits, worst_of(take analysis.responses)),
    thicknesses: analysis.thicknesses,
  }
}

// The same, with a tie's walls moved. It's none too if they can't move.
pub fn Candidate.moved(self, design: Design, tie: Tie, steps: Int) -> Candidate? {
  proved require design.permits(@thicknesses)
  claim if result is some(choice) {
    design.permits(choice.thicknesses) and design.is_adequate(choice.thicknesses)
  }

  // A group is only refused a step if the section would then break a limit.
  claim every thinner: List<Thickness> {
    if steps == -1 and tie.loses_a_step(design, @thicknesses, thinner) {
      result is not none or design.duty is none or not design.is_adequate(thinner)
    }
  }

  var thicknesses = copy @thicknesses
  tie.move(design, edit thicknesses, steps)
  if thicknesses == @thicknesses { return none }
  evaluate(design, thicknesses)
}

// The twist counts for as much as all the walls' stresses together, or all the panels' usages.
fn crowding(limits: Limits, worst: Response) -> F64 {
  barrier(worst.twist / limits.twist)
    + worst.stresses.sum(stress => barrier(stress / limits.stress)) / F64(worst.stresses.size)
    + worst.usages.sum(usage => barrier(usage) / F64(worst.usages.size))
}

// The pole is just past 1, so that a section that's exactly at a limit still gets a number.
fn barrier(usage: F64) -> F64 { -(1.000_001 - usage).ln() }
