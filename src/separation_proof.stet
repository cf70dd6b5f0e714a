// Shows that a loop of strips separates the plane, so that no walk is on both sides of it.
//
// A strip that isn't in the section's tree closes one loop with the tree. A side is inside that
// loop if its way out of the section, which ray_proof.stet defines, crosses the loop an odd number
// of times. That stays the same from each side of a walk to the next, and only changes across the
// loop.
part of regions

// All that's known of the sides, once each has its successor.
spec fn is_traced(section: Section, sides: [Side], fans: [List<Size>], next: [Size]) -> Bool {
  are_sides_of(section, sides)
    and fans.size == section.joints.size
    and are_fans(sides, fans)
    and every fan in fans { is_counterclockwise(sides, fan) }
    and next.size == sides.size
    and turns_left(fans, next)
    and every side in next { side < sides.size }
}

// Whether one of the tree's first `count` branches is this strip.
spec fn is_branch(section: Section, count: Int, strip: Int) -> Bool {
  any index, branch in section.tree { index < count and branch.strip == strip }
}

spec fn closes_a_loop(section: Section, strip: Int) -> Bool {
  not is_branch(section, section.tree.size, strip)
}

// ## One strip and one side

// Whether the strip crosses the side's way out.
spec fn is_blocked(sides: [Side], strip: Int, side: Int) -> Bool {
  opaque
  0 <= 2 * strip < sides.size
    and 0 <= side < sides.size
    and geometry.blocks(sides[2 * strip].segment, sides[side].segment)
}

// Whether the joint is between the ways out of the side and of its opposite.
spec fn is_shaded(section: Section, sides: [Side], joint: Int, side: Int) -> Bool {
  opaque
  0 <= joint < section.joints.size
    and 0 <= side < sides.size
    and geometry.is_in_shadow(section.joints[joint].at, sides[side].segment)
}

proof fn strip_blocks_across(section: Section, sides: [Side], strip: Int, side: Int) {
  require are_sides_of(section, sides)
  require 0 <= strip < section.strips.size and 0 <= side < sides.size

  spec ends = section.strips[strip]
  claim (is_blocked(sides, strip, side) != is_blocked(sides, strip, opposite(side)))
    == ((strip == side / 2)
      != (is_shaded(section, sides, ends.from, side) != is_shaded(section, sides, ends.to, side)))

  sides_are_clear(section, sides, 2 * strip, side)
  if strip != side / 2 {
    geometry.walls_enter_shadows(sides[2 * strip].segment, sides[side].segment)
  }
}

// From one side of a fan to the next, the way out only gains that side's own strip. From the last
// side to the first, it also loses all the strips at the joint.
proof fn strip_blocks_around(
  section: Section,
  sides: [Side],
  fans: [List<Size>],
  strip: Int,
  joint: Int,
  position: Int,
) {
  require are_sides_of(section, sides) and are_fans(sides, fans)
  require 0 <= strip < section.strips.size and 0 <= joint < fans.size
  require 0 <= position < fans[joint].size and is_counterclockwise(sides, fans[joint])

  spec (ends, side) = (section.strips[strip], fans[joint][position])
  spec previous = clockwise(fans[joint], position)
  claim (is_blocked(sides, strip, side) != is_blocked(sides, strip, previous))
    == ((strip == side / 2) != (position == 0 and (ends.from == joint or ends.to == joint)))

  sides_are_clear(section, sides, 2 * strip, side)
  sides_are_clear(section, sides, 2 * strip + 1, side)
  prove sides[side].segment.from == sides[previous].segment.from
  if ends.from == joint or ends.to == joint {
    leaving = if ends.from == joint { 2 * strip } else { 2 * strip + 1 }
    at = position_of(sides, fans, leaving)
    prove is_blocked(sides, strip, side) == not sides[side].comes_before(sides[leaving])
    prove is_blocked(sides, strip, previous) == not sides[previous].comes_before(sides[leaving])
    prove (strip == side / 2) == (at == position)
  }
}

// ## Paths and loops
// If the strips that block just one of two sides are those that enter some group of joints, then a
// path blocks just one of them if it enters that group, and a loop never does.

// Whether the path to the joint, through the tree's first `count` branches, crosses the side's way
// out an odd number of times.
spec fn is_blocked_by_path(
  section: Section,
  sides: [Side],
  count: Int,
  joint: Int,
  side: Int,
) -> Bool {
  if count <= 0 or count > section.tree.size { return false }
  branch = section.tree[count - 1]
  if branch.child != joint {
    return is_blocked_by_path(section, sides, count - 1, joint, side)
  }

  is_blocked(sides, branch.strip, side)
    != is_blocked_by_path(section, sides, count - 1, branch.parent, side)
}

// Whether the side is inside the loop that this strip closes.
spec fn is_inside(section: Section, sides: [Side], strip: Int, side: Int) -> Bool {
  opaque
  ends = section.strips.get(strip) else return false
  is_blocked(sides, strip, side)
    != (is_blocked_by_path(section, sides, section.tree.size, ends.from, side)
      != is_blocked_by_path(section, sides, section.tree.size, ends.to, side))
}

// Whether the strips that block just one of sides `a` and `b` are those with just one end in the
// group, apart from `exception`.
spec fn is_fenced(
  section: Section,
  sides: [Side],
  a: Int,
  b: Int,
  group: [Bool],
  exception: Int?,
) -> Bool {
  every strip, ends in section.strips {
    (is_blocked(sides, strip, a) != is_blocked(sides, strip, b))
      == ((exception is some(odd) and odd == strip) != (group.get(ends.from) != group.get(ends.to)))
  }
}

proof fn paths_enter_groups(
  section: Section,
  sides: [Side],
  a: Int,
  b: Int,
  group: [Bool],
  exception: Int?,
  count: Int,
  joint: Int,
) {
  require group.size == section.joints.size and is_fenced(section, sides, a, b, group, exception)
  require if exception is some(strip) { closes_a_loop(section, strip) }
  require 0 <= count <= section.tree.size and reaches(section.tree, count, joint)
  claim (is_blocked_by_path(section, sides, count, joint, a)
      != is_blocked_by_path(section, sides, count, joint, b))
    == (group.get(joint) != group.get(0))

  if count > 0 {
    branch = section.tree[count - 1]
    nearer = if branch.child == joint { branch.parent } else { joint }
    paths_enter_groups(section, sides, a, b, group, exception, count - 1, nearer)
  }
}

proof fn loops_enter_no_group(
  section: Section,
  sides: [Side],
  a: Int,
  b: Int,
  group: [Bool],
  exception: Int?,
  strip: Int,
) {
  require group.size == section.joints.size and is_fenced(section, sides, a, b, group, exception)
  require if exception is some(odd) { closes_a_loop(section, odd) }
  require 0 <= strip < section.strips.size
  claim (is_inside(section, sides, strip, a) != is_inside(section, sides, strip, b))
    == (exception is some(odd) and odd == strip)

  ends = section.strips[strip]
  paths_enter_groups(section, sides, a, b, group, exception, section.tree.size, ends.from)
  paths_enter_groups(section, sides, a, b, group, exception, section.tree.size, ends.to)
}

// Of the strips that aren't in the tree, only the loop's own has one side inside it and one
// outside.
proof fn loop_separates(section: Section, sides: [Side], strip: Int, other: Int) {
  require are_sides_of(section, sides) and 0 <= strip < section.strips.size
  require 0 <= other < section.strips.size and closes_a_loop(section, other)
  claim (is_inside(section, sides, strip, 2 * other)
      != is_inside(section, sides, strip, 2 * other + 1))
    == (other == strip)

  group =
    range_list(0, section.joints.size).map(joint => is_shaded(section, sides, joint, 2 * other))
  prove every wall, ends in section.strips {
    (is_blocked(sides, wall, 2 * other) != is_blocked(sides, wall, 2 * other + 1))
      == ((wall == other) != (group.get(ends.from) != group.get(ends.to)))
  } by {
    strip_blocks_across(section, sides, wall, 2 * other)
  }

  loops_enter_no_group(section, sides, 2 * other, 2 * other + 1, group, other, strip)
}

// A walk never enters or leaves a loop.
proof fn walk_stays_inside(
  section: Section,
  sides: [Side],
  fans: [List<Size>],
  next: [Size],
  strip: Int,
  side: Int,
) {
  require is_traced(section, sides, fans, next)
  require 0 <= strip < section.strips.size and 0 <= side < sides.size
  claim is_inside(section, sides, strip, side) == is_inside(section, sides, strip, next[side])

  (corner, position) = (sides[opposite(side)].from, position_of(sides, fans, opposite(side)))
  prove next[side] == clockwise(fans[corner], position)
  group = range_list(0, section.joints.size).map(joint => {
    is_shaded(section, sides, joint, side) != (position == 0 and joint == corner)
  })

  prove every wall, ends in section.strips {
    (is_blocked(sides, wall, side) != is_blocked(sides, wall, next[side]))
      == (group.get(ends.from) != group.get(ends.to))
  } by {
    strip_blocks_across(section, sides, wall, side)
    strip_blocks_around(section, sides, fans, wall, corner, position)
  }

  loops_enter_no_group(section, sides, side, next[side], group, none, strip)
}
