// All that an engineer says about an extrusion.
import ./beam { Beam, Properties }
import ./geometry { max_length }
import ./loads { Limits, LoadCase, Material, Response }

// Thicknesses are in nanometers, so the least is a micrometer.
pub const min_thickness = 1000

pub type Thickness = Int where min_thickness <= it <= max_length

// A wall that's drawn at or below its minimum is left as it is. Walls that name the same group are
// thinned to one thickness.
pub data Wall { drawn: Thickness, minimum: Thickness, group: Text? = none }

// A wall is either as drawn, or a whole number of steps between its minimum and that.
pub spec fn Wall.permits(self, step: Thickness, thickness: Int) -> Bool {
  thickness == @drawn or (@minimum <= thickness < @drawn and thickness % step == 0)
}

// Whether `next` is the first whole number of steps below `now`, and the wall may be that thin.
pub spec fn Wall.steps_down_to(self, step: Thickness, now: Int, next: Int) -> Bool {
  next % step == 0 and @minimum <= next < now <= next + step
}

// The thickness that's this many steps thinner than `now`, or as near to that as the wall can go.
// It's none if the wall can't get any thinner.
pub fn Wall.thinner(self, step: Thickness, now: Thickness, steps: Int) -> Thickness? {
  require steps >= 1
  claim if result is some(next) and now <= @drawn { next < now and @permits(step, next) }
  claim every next: Thickness {
    if steps == 1 and @steps_down_to(step, now, next) { result == next }
  }

  next = max(now.ceil_div(step) - steps, @minimum.ceil_div(step)) * step
  if next < now { next } else { none }
}

// Like `thinner`, but back toward the wall as it was drawn.
pub fn Wall.thicker(self, step: Thickness, now: Thickness, steps: Int) -> Thickness? {
  require steps >= 1
  claim if result is some(next) and @permits(step, now) { next > now and @permits(step, next) }

  next = min((now / step + steps) * step, @drawn)
  if next > now { next } else { none }
}

// How many times the wall can get one step thinner, from how it's drawn.
pub fn Wall.steps_to_lose(self, step: Thickness) -> Int {
  max(@drawn.ceil_div(step) - @minimum.ceil_div(step), 0)
}

// What the section has to withstand.
pub data Duty { limits: Limits, cases: List<LoadCase> } where cases.size > 0

pub data Design {
  beam: Beam,
  // There's a wall for each strip.
  walls: List<Wall>,
  material: Material,
  // A wall that's thinned gets a multiple of this.
  step: Thickness,
  duty: Duty?,
} where walls.size == beam.lines.size

// The results for one choice of thicknesses, with a response for each load case.
pub data Analysis {
  thicknesses: List<Thickness>,
  properties: Properties,
  responses: List<Response>,
}

pub fn Design.checks_buckling(self) -> Bool {
  @duty is some(duty) and duty.limits.buckling is not none
}

pub fn Design.drawn(self) -> List<Thickness> { @walls.map(wall => wall.drawn) }

pub spec fn Design.permits(self, thicknesses: [Thickness]) -> Bool {
  thicknesses.size == @walls.size
    and every index, wall in @walls { wall.permits(@step, thicknesses[index]) }
}

// Whether `after` is `before` with just this wall one step thinner.
pub spec fn Design.loses_a_step(self, index: Int, before: [Thickness], after: [Thickness]) -> Bool {
  0 <= index < @walls.size
    and @walls.size == before.size == after.size
    and @walls[index].steps_down_to(@step, before[index], after[index])
    and every other in 0..before.size { other == index or after[other] == before[other] }
}

// Makes each of these walls thicker by this many steps, or thinner if that's negative, as far as it
// can go.
pub fn Design.move_walls(self, edit thicknesses: List<Thickness>, group: [Size], steps: Int) {
  proved require @permits(thicknesses)
  claim @permits(thicknesses)
  claim every thinner: List<Thickness> {
    if group.size == 1 and steps == -1 and @loses_a_step(group[0], old thicknesses, thinner) {
      thicknesses == thinner
    }
  }

  if steps == 0 { return }
  for moved, index in group {
    invariant moved > 0 or thicknesses == old thicknesses

    (wall, now) = (@walls[index], thicknesses[index])
    move = if steps < 0 {
      wall.thinner(@step, now, -steps)
    } else {
      wall.thicker(@step, now, steps)
    }

    if move is some(next) { thicknesses[index] = next }
  }
}

fn in_mm(thicknesses: [Thickness]) -> List<F64> {
  thicknesses.map(thickness => geometry.to_mm(thickness))
}

pub fn Design.analyze(self, take thicknesses: List<Thickness>) -> Analysis {
  // No load case is left out.
  claim result.thicknesses == old thicknesses
  claim if @duty is some(duty) {
    result.responses.size == duty.cases.size and every index, load in duty.cases {
      identical(
        result.responses[index],
        load.response(@beam, result.properties, @material, duty.limits.buckling),
      )
    }
  }

  claim identical(result.properties, @beam.properties(in_mm(old thicknesses)))

  properties = @beam.properties(in_mm(thicknesses))
  responses = match @duty {
    some(duty) =>
      duty.cases.map(load => load.response(@beam, properties, @material, duty.limits.buckling))
    none => List<Response>()
  }

  Analysis { thicknesses, properties, responses }
}

// Whether every load case is within the limits.
pub fn Design.is_met_by(self, analysis: Analysis) -> Bool {
  claim result
    == if @duty is some(duty) {
      every response in analysis.responses { duty.limits.allow(response) }
    } else {
      true
    }

  duty = @duty else return true
  analysis.responses.all(response => duty.limits.allow(response))
}

// Whether every load case is within the limits with these thicknesses.
pub fn Design.is_adequate(self, thicknesses: [Thickness]) -> Bool {
  @is_met_by(@analyze(thicknesses))
}
