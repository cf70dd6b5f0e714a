// All that an engineer says about an extrusion.
import ./beam { Beam, Properties }
import ./geometry { max_length }
import ./loads { Limits, LoadCase, Material, Response }

part groups

// Thicknesses are in nanometers, so the least is a micrometer.
pub const min_thickness = 1000

pub type Thickness = Int where min_thickness <= it <= max_length

// A wall that's drawn at or below its minimum is left as it is.
pub data Wall { drawn: Thickness, minimum: Thickness }

// A wall is either as drawn, or a whole number of steps between its minimum and that.
pub spec fn Wall.permits(self, step: Thickness, thickness: Int) -> Bool {
  thickness == @drawn or (@minimum <= thickness < @drawn and thickness % step == 0)
}

// Whether `next` is the first whole number of steps below `now`, and the wall may be that thin.
pub spec fn Wall.steps_down_to(self, step: Thickness, now: Int, next: Int) -> Bool {
  next % step == 0 and @minimum <= next < now <= next + step
}

// The thickness that's this many steps thinner than `now`, or as near to that as the wall can go.
// It's none if the wall can't get any thinner.
pub fn Wall.thinner(self, step: Thickness, now: Thickness, steps: Int) -> Thickness? {
  require steps >= 1
  claim if result is some(next) and now <= @drawn { next < now and @permits(step, next) }
  claim every next: Thickness {
    if steps == 1 and @steps_down_to(step, now, next) { result == next }
  }

  next = max(now.ceil_div(step) - steps, @minimum.ceil_div(step)) * step
  if next < now { next } else { none }
}

// Like `thinner`, but back toward the wall as it was drawn.
pub fn Wall.thicker(self, step: Thickness, now: Thickness, steps: Int) -> Thickness? {
  require steps >= 1
  claim if result is some(next) and @permits(step, now) { next > now and @permits(step, next) }

  next = min((now / step + steps) * step, @drawn)
  if next > now { next } else { none }
}

// It's thicker if `steps` is positive, and thinner if that's negative.
fn Wall.moved(self, step: Thickness, now: Thickness, steps: Int) -> Thickness? {
  require steps != 0

  if steps < 0 { @thinner(step, now, -steps) } else { @thicker(step, now, steps) }
}

// How many times the wall can get one step thinner, from how it's drawn.
pub fn Wall.steps_to_lose(self, step: Thickness) -> Int {
  max(@drawn.ceil_div(step) - @minimum.ceil_div(step), 0)
}

// What the section has to withstand.
pub data Duty { limits: Limits, cases: List<LoadCase> } where cases.size > 0

pub data Design {
  beam: Beam,
  // There's a wall for each strip.
  walls: List<Wall>,
  // The walls of each are thinned to one thickness.
  groups: Groups,
  material: Material,
  // A wall that's thinned gets a multiple of this.
  step: Thickness,
  duty: Duty?,
} where walls.size == beam.lines.size and groups.of_wall.size == walls.size

// The results for one choice of thicknesses, with a response for each load case.
pub data Analysis {
  thicknesses: List<Thickness>,
  properties: Properties,
  responses: List<Response>,
}

pub fn Design.checks_buckling(self) -> Bool {
  @duty is some(duty) and duty.limits.buckling is not none
}

pub fn Design.case_count(self) -> Int {
  if @duty is some(duty) { duty.cases.size } else { 0 }
}

pub fn Design.drawn(self) -> List<Thickness> { @walls.map(wall => wall.drawn) }

fn in_mm(thicknesses: [Thickness]) -> List<F64> {
  thicknesses.map(thickness => geometry.to_mm(thickness))
}

pub fn Design.analyze(self, take thicknesses: List<Thickness>) -> Analysis {
  // No load case is left out.
  claim result.thicknesses == old thicknesses
  claim if @duty is some(duty) {
    result.responses.size == duty.cases.size and every index, load in duty.cases {
      identical(
        result.responses[index],
        load.response(@beam, result.properties, @material, duty.limits.buckling),
      )
    }
  }

  claim identical(result.properties, @beam.properties(in_mm(old thicknesses)))

  properties = @beam.properties(in_mm(thicknesses))
  responses = match @duty {
    some(duty) =>
      duty.cases.map(load => load.response(@beam, properties, @material, duty.limits.buckling))
    none => List<Response>()
  }

  Analysis { thicknesses, properties, responses }
}

// Whether every load case is within the limits.
pub fn Design.is_met_by(self, analysis: Analysis) -> Bool {
  claim result
    == if @duty is some(duty) {
      every response in analysis.responses { duty.limits.allow(response) }
    } else {
      true
    }

  duty = @duty else return true
  analysis.responses.all(response => duty.limits.allow(response))
}

// Whether every load case is within the limits with these thicknesses.
pub fn Design.is_adequate(self, thicknesses: [Thickness]) -> Bool {
  @is_met_by(@analyze(thicknesses))
}
