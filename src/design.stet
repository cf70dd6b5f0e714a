// All that an engineer says about an extrusion.
import ./beam { Beam, Properties }
import ./geometry { max_length }
import ./loads { Limits, LoadCase, Material, Response }

// Thicknesses are in nanometers, so the least is a micrometer.
pub const min_thickness = 1000

pub type Thickness = Int where min_thickness <= it <= max_length

// A wall that's drawn at or below its minimum is left as it is. Walls that name the same group are
// thinned to one thickness.
pub data Wall { drawn: Thickness, minimum: Thickness, group: Text? = none }

// A wall is either as drawn, or a whole number of steps between its minimum and that.
pub spec fn Wall.permits(self, step: Thickness, thickness: Int) -> Bool {
  thickness == @drawn or (@minimum <= thickness < @drawn and thickness % step == 0)
}

// Whether `next` is the first whole number of steps below `now`, and the wall may be that thin.
pub spec fn Wall.steps_down_to(self, step: Thickness, now: Int, next: Int) -> Bool {
  next % step == 0 and @minimum <= next < now <= next + step
}

// The thickness that's this many steps thinner than `now`, or as near to that as the wall can go.
// It's none if the wall can't get any thinner.
pub fn Wall.thinner(self, step: Thickness, now: Thickness, steps: Int) -> Thickness? {
  require steps >= 1
  claim if result is some(next) and now <= @drawn { next < now and @permits(step, next) }
  claim every next: Thickness {
    if steps == 1 and @steps_down_to(step, now, next) { result == next }
  }

  next = max(now.ceil_div(step) - steps, @minimum.ceil_div(step)) * step
  if next < now { next } else { none }
}

// Like `thinner`, but back toward the wall as it was drawn.
pub fn Wall.thicker(self, step: Thickness, now: Thickness, steps: Int) -> Thickness? {
  require steps >= 1
  claim if result is some(next) and @permits(step, now) { next > now and @permits(step, next) }

  next = min((now / step + steps) * step, @drawn)
  if next > now { next } else { none }
}

pub fn Wall.is_in(self, groups: Set<Text>) -> Bool { @group is some(name) and groups.has(name) }

// It's thicker if `steps` is positive, and thinner if that's negative.
fn Wall.moved(self, step: Thickness, now: Thickness, steps: Int) -> Thickness? {
  require steps != 0

  if steps < 0 { @thinner(step, now, -steps) } else { @thicker(step, now, steps) }
}

// How many times the wall can get one step thinner, from how it's drawn.
pub fn Wall.steps_to_lose(self, step: Thickness) -> Int {
  max(@drawn.ceil_div(step) - @minimum.ceil_div(step), 0)
}

// What the section has to withstand.
pub data Duty { limits: Limits, cases: List<LoadCase> } where cases.size > 0

pub data Design {
  beam: Beam,
  // There's a wall for each strip.
  walls: List<Wall>,
  material: Material,
  // A wall that's thinned gets a multiple of this.
  step: Thickness,
  duty: Duty?,
} where walls.size == beam.lines.size

// The results for one choice of thicknesses, with a response for each load case.
pub data Analysis {
  thicknesses: List<Thickness>,
  properties: Properties,
  responses: List<Response>,
}

pub fn Design.checks_buckling(self) -> Bool {
  @duty is some(duty) and duty.limits.buckling is not none
}

pub fn Design.case_count(self) -> Int {
  if @duty is some(duty) { duty.cases.size } else { 0 }
}

pub fn Design.drawn(self) -> List<Thickness> { @walls.map(wall => wall.drawn) }

// Whether these are the same wall, or two of one group.
pub spec fn Design.are_mates(self, one: Int, other: Int) -> Bool {
  0 <= one < @walls.size
    and 0 <= other < @walls.size
    and (one == other
      or (@walls[one].group is not none and @walls[one].group == @walls[other].group))
}

// The walls of this wall's group, or just itself if it has none.
fn Design.mates(self, index: Size) -> List<Size> {
  require index < @walls.size
  claim every mate in result { @are_mates(index, mate) }
  claim every mate in 0..@walls.size {
    if @are_mates(index, mate) { result.has(mate) }
  }

  name = @walls[index].group else return [index]
  var found = List<Size>()
  for other, wall in @walls {
    if wall.group == name { found.push(other) }
  }

  found
}

// The one wall that this wall's group is thinned as. It's none if no thickness suits them all,
// since one can't be made as thin as another is drawn.
pub fn Design.shared_wall(self, index: Size) -> Wall? {
  require index < @walls.size
  claim if result is some(shared_wall) {
    any mate in 0..@walls.size {
      @are_mates(index, mate) and @walls[mate].drawn == shared_wall.drawn
    }
      and any mate in 0..@walls.size {
        @are_mates(index, mate) and @walls[mate].minimum == shared_wall.minimum
      }
      and every mate, wall in @walls {
        if @are_mates(index, mate) {
          min(wall.minimum, wall.drawn) <= shared_wall.drawn <= wall.drawn
            and wall.minimum <= shared_wall.minimum
        }
      }
  } else {
    any one in 0..@walls.size {
      any other in 0..@walls.size {
        @are_mates(index, one)
          and @are_mates(index, other)
          and @walls[other].drawn < min(@walls[one].minimum, @walls[one].drawn)
      }
    }
  }

  mates = @mates(index)
  thinnest = mates.min_by(mate => @walls[mate].drawn) else panic("a wall is its own mate")
  strictest = mates.max_by(mate => @walls[mate].minimum) else panic("a wall is its own mate")
  drawn = @walls[thinnest].drawn
  if mates.any(mate => min(@walls[mate].minimum, @walls[mate].drawn) > drawn) { return none }
  Wall { drawn, minimum: @walls[strictest].minimum }
}

pub fn Design.shared_walls(self) -> List<Wall?> {
  List.filled_by(@walls.size, index => @shared_wall(index))
}

// The names of the groups whose walls differ in thickness.
pub fn Design.unequal_groups(self, thicknesses: [Thickness]) -> Set<Text> {
  var first = Map<Text, Thickness>(), unequal = Set<Text>()
  for index, wall in @walls {
    name = wall.group else continue
    if first.get_or_insert(name, thicknesses[index]) != thicknesses[index] { unequal.add(name) }
  }

  unequal
}

// A group is either as drawn, or has one thickness. That's within each wall's bounds, and is a
// whole number of steps or how one of them is drawn. A wall with no group counts as a group of one.
pub spec fn Design.permits(self, thicknesses: [Thickness]) -> Bool {
  thicknesses.size == @walls.size and every index, wall in @walls {
    min(wall.minimum, wall.drawn) <= thicknesses[index] <= wall.drawn
      and (thicknesses[index] % @step == 0 or any mate in 0..@walls.size {
        @are_mates(index, mate) and thicknesses[index] == @walls[mate].drawn
      })
      and every mate in 0..@walls.size {
        if @are_mates(index, mate) and thicknesses[mate] != thicknesses[index] {
          thicknesses[index] == wall.drawn
        }
      }
  }
}

// Whether `after` is `before` with just this wall and the rest of its group one step thinner.
pub spec fn Design.loses_a_step(self, index: Int, before: [Thickness], after: [Thickness]) -> Bool {
  0 <= index < @walls.size
    and @walls.size == before.size == after.size
    and every other in 0..before.size { @are_mates(index, other) or after[other] == before[other] }
    and (every mate, wall in @walls {
      if @are_mates(index, mate) {
        before[mate] == before[index] and wall.steps_down_to(@step, before[mate], after[mate])
      }
    } or @is_made_equal(index, before, after))
}

// A group whose walls differ takes its first step by coming down to the thinnest of them.
spec fn Design.is_made_equal(self, index: Int, before: [Thickness], after: [Thickness]) -> Bool {
  0 <= index < @walls.size
    and @walls.size == before.size == after.size
    and any mate in 0..before.size { @are_mates(index, mate) and before[mate] != before[index] }
    and any mate in 0..before.size { @are_mates(index, mate) and before[mate] == after[index] }
    and every mate, wall in @walls {
      if @are_mates(index, mate) {
        after[mate] == after[index] and min(wall.minimum, wall.drawn) <= after[mate] <= before[mate]
      }
    }
}

// Whether these are just this wall, or some walls of its group.
pub spec fn Design.is_group_of(self, index: Int, walls: [Size]) -> Bool {
  walls.size > 0
    and every wall in walls { @are_mates(index, wall) }
    and (walls.size == 1 or @walls[index].group is not none)
}

pub spec fn Design.group_loses_a_step(
  self,
  walls: [Size],
  before: [Thickness],
  after: [Thickness],
) -> Bool {
  walls.size > 0 and @is_group_of(walls[0], walls) and @loses_a_step(walls[0], before, after)
}

// Makes each of these walls thicker by this many steps, or thinner if that's negative, as far as it
// can go. A wall takes the rest of its group along.
pub fn Design.move_walls(self, edit thicknesses: List<Thickness>, walls: [Size], steps: Int) {
  proved require @permits(thicknesses)
  claim @permits(thicknesses)
  claim every thinner: List<Thickness> {
    if steps == -1 and @group_loses_a_step(walls, old thicknesses, thinner) {
      thicknesses == thinner
    }
  }

  if steps == 0 { return }
  var moved_groups = Set<Text>()
  for moved, index in walls {
    invariant @permits(thicknesses)
    invariant moved > 0 or (thicknesses == old thicknesses and moved_groups.is_empty())
    invariant if moved > 0 and @walls[walls[0]].group is some(name) { moved_groups.has(name) }
    invariant every thinner: List<Thickness> {
      if moved > 0 and steps == -1 and @group_loses_a_step(walls, old thicknesses, thinner) {
        thicknesses == thinner
      }
    }

    wall = @walls[index]
    if wall.group is some(name) {
      if moved_groups.add(name) { @move_group(edit thicknesses, index, steps) }
    } else if wall.moved(@step, thicknesses[index], steps) is some(next) {
      thicknesses[index] = next
    }
  }
}

// A group that's drawn unequal can only come down to its thinnest wall, and never goes back.
fn Design.move_group(self, edit thicknesses: List<Thickness>, index: Size, steps: Int) {
  require steps != 0 and index < @walls.size
  proved require @permits(thicknesses)
  claim @permits(thicknesses)
  claim every thinner: List<Thickness> {
    if steps == -1 and @loses_a_step(index, old thicknesses, thinner) { thicknesses == thinner }
  }

  shared_wall = @shared_wall(index) else return
  (mates, now) = (@mates(index), thicknesses[index])
  is_equal = mates.all(mate => thicknesses[mate] == now)
  if not is_equal and steps > 0 { return }

  next =
    (if is_equal { shared_wall.moved(@step, now, steps) } else { shared_wall.drawn }) else return
  @set_group(edit thicknesses, index, next)
}

fn Design.set_group(self, edit thicknesses: List<Thickness>, index: Size, thickness: Thickness) {
  require index < @walls.size and thicknesses.size == @walls.size
  claim thicknesses.size == @walls.size
  claim every other in 0..@walls.size {
    thicknesses[other]
      == if @are_mates(index, other) { thickness } else { (old thicknesses)[other] }
  }

  mates = @mates(index)
  for mate in mates {
    invariant every other in 0..@walls.size {
      @are_mates(index, other) or thicknesses[other] == (old thicknesses)[other]
    }

    thicknesses[mate] = thickness
  }
}

// Brings each unequal group among these walls down to its thinnest wall, if the minimums allow it.
pub fn Design.equalize(self, edit thicknesses: List<Thickness>, walls: [Size]) {
  proved require @permits(thicknesses)
  claim @permits(thicknesses)

  unequal = @unequal_groups(thicknesses)
  @move_walls(edit thicknesses, walls.filter(index => @walls[index].is_in(unequal)), -1)
}

fn in_mm(thicknesses: [Thickness]) -> List<F64> {
  thicknesses.map(thickness => geometry.to_mm(thickness))
}

pub fn Design.analyze(self, take thicknesses: List<Thickness>) -> Analysis {
  // No load case is left out.
  claim result.thicknesses == old thicknesses
  claim if @duty is some(duty) {
    result.responses.size == duty.cases.size and every index, load in duty.cases {
      identical(
        result.responses[index],
        load.response(@beam, result.properties, @material, duty.limits.buckling),
      )
    }
  }

  claim identical(result.properties, @beam.properties(in_mm(old thicknesses)))

  properties = @beam.properties(in_mm(thicknesses))
  responses = match @duty {
    some(duty) =>
      duty.cases.map(load => load.response(@beam, properties, @material, duty.limits.buckling))
    none => List<Response>()
  }

  Analysis { thicknesses, properties, responses }
}

// Whether every load case is within the limits.
pub fn Design.is_met_by(self, analysis: Analysis) -> Bool {
  claim result
    == if @duty is some(duty) {
      every response in analysis.responses { duty.limits.allow(response) }
    } else {
      true
    }

  duty = @duty else return true
  analysis.responses.all(response => duty.limits.allow(response))
}

// Whether every load case is within the limits with these thicknesses.
pub fn Design.is_adequate(self, thicknesses: [Thickness]) -> Bool {
  @is_met_by(@analyze(thicknesses))
}
