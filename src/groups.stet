// The file's groups: which walls are in each, and how they change thickness together. A wall that
// names no group is a group by itself, so thinning only ever moves groups.
part of design

// Only a wall that's by itself has no name. The walls are in rising order.
pub data Group { name: Text?, walls: List<Size> }

pub fn Group.is_equal(self, thicknesses: [Thickness]) -> Bool {
  @walls.all(wall => thicknesses[wall] == thicknesses[@walls[0]])
}

// A group is known by its index in `all`, which is in the order of their first walls. `of_wall` has
// that index for each wall.
pub type Groups { pub readonly all: List<Group>, pub readonly of_wall: List<Size> }
  // Each wall is in just one group, and no group is empty.
  claim every wall, index in @of_wall { index < @all.size and @all[index].walls.has(wall) }
  claim every index, group in @all {
    group.walls.size > 0
      and every wall in group.walls { wall < @of_wall.size and @of_wall[wall] == index }
  }

// Takes the name that each wall gives.
pub fn Groups.new(names: [Text?]) -> Groups {
  // Two walls are in one group just if they give the same name.
  claim result.of_wall.size == names.size
  claim every one in 0..names.size {
    every other in 0..one {
      (result.of_wall[one] == result.of_wall[other])
        == (names[one] is not none and names[one] == names[other])
    }
  }

  var all = List<Group>(), of_wall = List<Size>(), index_of = Map<Text, Size>()
  for wall, name in names {
    invariant every given, index in index_of { index < all.size and all[index].name == given }
    invariant every earlier, index in of_wall {
      index < all.size and all[index].name == names[earlier] and match names[earlier] {
        some(given) => index_of.get(given) == index
        none => all[index].walls == [earlier]
      }
    }

    index = if name is some(given) { index_of.get_or_insert(given, all.size) } else { all.size }
    if index == all.size { all.push(Group { name, walls: [] }) }
    all[index].walls.push(wall)
    of_wall.push(index)
  }

  Groups { all, of_wall }
}

// The groups whose walls differ in thickness.
pub fn Groups.unequal(self, thicknesses: [Thickness]) -> List<Size> {
  var found = List<Size>()
  for index, group in @all {
    if not group.is_equal(thicknesses) { found.push(index) }
  }

  found
}

// A group is either as drawn, or has one thickness. That's within each wall's bounds, and is a
// whole number of steps or how one of them is drawn.
pub spec fn Design.permits(self, thicknesses: [Thickness]) -> Bool {
  thicknesses.size == @walls.size and every index, wall in @walls {
    members = @groups.all[@groups.of_wall[index]].walls
    min(wall.minimum, wall.drawn) <= thicknesses[index] <= wall.drawn
      and (thicknesses[index] % @step == 0
        or any other in members { thicknesses[index] == @walls[other].drawn })
      and (thicknesses[index] == wall.drawn
        or every other in members { thicknesses[other] == thicknesses[index] })
  }
}

// Whether `after` is `before` with just this group one step thinner. A group whose walls differ
// takes its first step by coming down to the thinnest of them.
pub spec fn Design.loses_a_step(self, group: Int, before: [Thickness], after: [Thickness]) -> Bool {
  if not (0 <= group < @groups.all.size and @walls.size == before.size == after.size) {
    return false
  }

  members = @groups.all[group].walls
  every wall in 0..before.size {
    @groups.of_wall[wall] == group or after[wall] == before[wall]
  }
    and if every wall in members { before[wall] == before[members[0]] } {
      every wall in members { @walls[wall].steps_down_to(@step, before[wall], after[wall]) }
    } else {
      any wall in members { before[wall] == after[members[0]] } and every wall in members {
        after[wall] == after[members[0]]
          and min(@walls[wall].minimum, @walls[wall].drawn) <= after[wall] <= before[wall]
      }
    }
}

// The one wall that this group is thinned as. It's none if no thickness suits all its walls, since
// one can't be made as thin as another is drawn.
pub fn Design.shared_wall(self, group: Size) -> Wall? {
  require group < @groups.all.size
  spec walls = @groups.all[group].walls
  claim if result is some(shared_wall) {
    any wall in walls { @walls[wall].drawn == shared_wall.drawn }
      and any wall in walls { @walls[wall].minimum == shared_wall.minimum }
      and every wall in walls {
        min(@walls[wall].minimum, @walls[wall].drawn) <= shared_wall.drawn <= @walls[wall].drawn
          and @walls[wall].minimum <= shared_wall.minimum
      }
  } else {
    any one in walls {
      any other in walls {
        @walls[other].drawn < min(@walls[one].minimum, @walls[one].drawn)
      }
    }
  }

  members = @groups.all[group].walls
  thinnest = members.min_by(wall => @walls[wall].drawn) else panic("a group has a wall")
  strictest = members.max_by(wall => @walls[wall].minimum) else panic("a group has a wall")
  drawn = @walls[thinnest].drawn
  if members.any(wall => min(@walls[wall].minimum, @walls[wall].drawn) > drawn) { return none }
  Wall { drawn, minimum: @walls[strictest].minimum }
}

// For each wall, the one that its group is thinned as.
pub fn Design.shared_walls(self) -> List<Wall?> {
  by_group = List.filled_by(@groups.all.size, group => @shared_wall(group))
  @groups.of_wall.map(group => by_group[group])
}

// Makes the group thicker by this many steps, or thinner if that's negative, as far as it can go. A
// group that's drawn unequal can only come down to its thinnest wall, and never goes back.
pub fn Design.move_group(self, edit thicknesses: List<Thickness>, group: Size, steps: Int) {
  require group < @groups.all.size
  proved require @permits(thicknesses)
  claim @permits(thicknesses)
  claim every thinner: List<Thickness> {
    if steps == -1 and @loses_a_step(group, old thicknesses, thinner) { thicknesses == thinner }
  }

  if steps == 0 { return }

  // Annealing makes millions of moves, and most groups are one wall, so those take a short cut.
  if @groups.all[group].walls is [wall] {
    thicknesses[wall] = @walls[wall].moved(@step, thicknesses[wall], steps) else return
    return
  }

  shared_wall = @shared_wall(group) else return
  is_equal = @groups.all[group].is_equal(thicknesses)
  if steps > 0 and not is_equal { return }

  now = thicknesses[@groups.all[group].walls[0]]
  next =
    (if is_equal { shared_wall.moved(@step, now, steps) } else { shared_wall.drawn }) else return
  @set_group(edit thicknesses, group, next)
}

fn Design.set_group(self, edit thicknesses: List<Thickness>, group: Size, thickness: Thickness) {
  require group < @groups.all.size and thicknesses.size == @walls.size
  claim thicknesses.size == @walls.size
  claim every wall in 0..@walls.size {
    thicknesses[wall]
      == if @groups.of_wall[wall] == group { thickness } else { (old thicknesses)[wall] }
  }

  for wall in @groups.all[group].walls {
    invariant every other in 0..@walls.size {
      @groups.of_wall[other] == group or thicknesses[other] == (old thicknesses)[other]
    }

    thicknesses[wall] = thickness
  }
}

// Brings the group down to its thinnest wall, if the minimums allow it.
pub fn Design.equalize(self, edit thicknesses: List<Thickness>, group: Size) {
  proved require @permits(thicknesses)
  claim @permits(thicknesses)

  if not @groups.all[group].is_equal(thicknesses) { @move_group(edit thicknesses, group, -1) }
}
