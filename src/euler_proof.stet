// Proves Euler's formula, that the regions number strips - joints + 2.
//
// Take away, one at a time, the strips that aren't in the section's tree, and merge the regions on
// their two sides. Each of those strips closes a loop, so its sides aren't yet in one region, and
// one region is lost. There are strips - joints + 1 of them. That leaves the tree, which has just
// one region around it.
part of regions

proof fn euler_formula(
  section: Section,
  sides: [Side],
  fans: [List<Size>],
  next: [Size],
  found: Regions,
) {
  require is_traced(section, sides, fans, next) and found.covers(sides.size) and found.follows(next)
  claim found.walks.size == section.strips.size - section.joints.size + 2

  branches_are_counted(section, section.tree.size)
  each_loop_costs_a_region(section, sides, fans, next, found, section.strips.size)
  one_region_is_left(section, sides, fans, next, found)
}

// The region that this one is part of, once those of the first `count` strips that close a loop are
// gone.
spec fn merged(section: Section, found: Regions, count: Int, region: Int) -> Int {
  if count <= 0 or 2 * count > found.region_of.size { return region }
  strip = count - 1
  before = merged(section, found, strip, region)
  left = merged(section, found, strip, found.region_of[2 * strip])
  right = merged(section, found, strip, found.region_of[2 * strip + 1])
  if closes_a_loop(section, strip) and before == left { right } else { before }
}

spec fn regions_left(section: Section, found: Regions, count: Int) -> Int {
  range_list(0, found.walks.size).count(region => merged(section, found, count, region) == region)
}

proof fn merging_settles(section: Section, found: Regions, count: Int, region: Int) {
  require found.covers(2 * section.strips.size)
  require 0 <= count <= section.strips.size and 0 <= region < found.walks.size

  spec whole = merged(section, found, count, region)
  claim 0 <= whole < found.walks.size and merged(section, found, count, whole) == whole

  if count > 0 {
    merging_settles(section, found, count - 1, region)
    merging_settles(section, found, count - 1, found.region_of[2 * count - 1])
  }
}

// ## Each strip that's taken away costs one region

spec fn branch_count(section: Section, branches: Int, strips: Int) -> Int {
  range_list(0, strips).count(strip => is_branch(section, branches, strip))
}

proof fn branches_are_counted(section: Section, count: Int) {
  require 0 <= count <= section.tree.size
  claim branch_count(section, count, section.strips.size) == count

  if count > 0 {
    branches_are_counted(section, count - 1)

    // A branch leads to a new joint, so no earlier one is the same strip.
    prove not is_branch(section, count - 1, section.tree[count - 1].strip)
    count_differs_at(
      range_list(0, section.strips.size),
      section.tree[count - 1].strip,
      strip => is_branch(section, count, strip),
      strip => is_branch(section, count - 1, strip),
    )
  }
}

// Whether the region is inside the loop that this strip closes.
spec fn encloses(section: Section, sides: [Side], found: Regions, strip: Int, region: Int) -> Bool {
  found.walks.get(region) is some(walk)
    and walk.size > 0
    and is_inside(section, sides, strip, walk[0])
}

proof fn side_is_inside_with_its_region(
  section: Section,
  sides: [Side],
  fans: [List<Size>],
  next: [Size],
  found: Regions,
  strip: Int,
  side: Int,
) {
  require is_traced(section, sides, fans, next) and found.covers(sides.size) and found.follows(next)
  require 0 <= strip < section.strips.size and 0 <= side < sides.size
  claim is_inside(section, sides, strip, side)
    == encloses(section, sides, found, strip, found.region_of[side])

  walk = found.walks[found.region_of[side]]
  prove every at in 0..walk.size {
    is_inside(section, sides, strip, walk[at]) == is_inside(section, sides, strip, walk[0])
  } by {
    if at > 0 {
      walk_stays_inside(section, sides, fans, next, strip, walk[at - 1])
    }
  }
}

// Until a loop's own strip is gone, no region inside it is merged with one outside.
proof fn merging_keeps_to_a_loop(
  section: Section,
  sides: [Side],
  found: Regions,
  strip: Int,
  count: Int,
  region: Int,
) {
  require found.covers(2 * section.strips.size) and 0 <= count <= strip < section.strips.size
  require every other in 0..strip {
    if closes_a_loop(section, other) {
      encloses(section, sides, found, strip, found.region_of[2 * other])
        == encloses(section, sides, found, strip, found.region_of[2 * other + 1])
    }
  }

  claim encloses(section, sides, found, strip, merged(section, found, count, region))
    == encloses(section, sides, found, strip, region)

  if count > 0 {
    merging_keeps_to_a_loop(section, sides, found, strip, count - 1, region)
    merging_keeps_to_a_loop(section, sides, found, strip, count - 1, found.region_of[2 * count - 2])
    merging_keeps_to_a_loop(section, sides, found, strip, count - 1, found.region_of[2 * count - 1])
  }
}

proof fn sides_are_not_yet_merged(
  section: Section,
  sides: [Side],
  fans: [List<Size>],
  next: [Size],
  found: Regions,
  strip: Int,
) {
  require is_traced(section, sides, fans, next) and found.covers(sides.size) and found.follows(next)
  require 0 <= strip < section.strips.size and closes_a_loop(section, strip)

  spec (left, right) = (found.region_of[2 * strip], found.region_of[2 * strip + 1])
  claim merged(section, found, strip, left) != merged(section, found, strip, right)

  prove every other in 0..strip + 1 {
    if closes_a_loop(section, other) {
      (encloses(section, sides, found, strip, found.region_of[2 * other])
          != encloses(section, sides, found, strip, found.region_of[2 * other + 1]))
        == (other == strip)
    }
  } by {
    loop_separates(section, sides, strip, other)
    side_is_inside_with_its_region(section, sides, fans, next, found, strip, 2 * other)
    side_is_inside_with_its_region(section, sides, fans, next, found, strip, 2 * other + 1)
  }

  merging_keeps_to_a_loop(section, sides, found, strip, strip, left)
  merging_keeps_to_a_loop(section, sides, found, strip, strip, right)
}

proof fn each_loop_costs_a_region(
  section: Section,
  sides: [Side],
  fans: [List<Size>],
  next: [Size],
  found: Regions,
  count: Int,
) {
  require is_traced(section, sides, fans, next) and found.covers(sides.size) and found.follows(next)
  require 0 <= count <= section.strips.size
  claim regions_left(section, found, count)
    == found.walks.size - count + branch_count(section, section.tree.size, count)

  if count > 0 {
    strip = count - 1
    each_loop_costs_a_region(section, sides, fans, next, found, strip)
    if closes_a_loop(section, strip) {
      sides_are_not_yet_merged(section, sides, fans, next, found, strip)
      merging_loses_a_region(section, found, strip)
    } else {
      prove regions_left(section, found, count) == regions_left(section, found, strip)
    }
  }
}

proof fn merging_loses_a_region(section: Section, found: Regions, strip: Int) {
  require found.covers(2 * section.strips.size)
  require 0 <= strip < section.strips.size and closes_a_loop(section, strip)

  spec (left, right) = (found.region_of[2 * strip], found.region_of[2 * strip + 1])

  require merged(section, found, strip, left) != merged(section, found, strip, right)

  claim regions_left(section, found, strip + 1) == regions_left(section, found, strip) - 1

  merging_settles(section, found, strip, left)
  count_differs_at(
    range_list(0, found.walks.size),
    merged(section, found, strip, left),
    region => merged(section, found, strip + 1, region) == region,
    region => merged(section, found, strip, region) == region,
  )
}

// ## One region is left around the tree

proof fn one_region_is_left(
  section: Section,
  sides: [Side],
  fans: [List<Size>],
  next: [Size],
  found: Regions,
) {
  require is_traced(section, sides, fans, next) and found.covers(sides.size) and found.follows(next)
  claim regions_left(section, found, section.strips.size) == 1

  count = section.strips.size
  labels = found.region_of.map(region => merged(section, found, count, region))
  prove every strip in 0..count {
    if closes_a_loop(section, strip) { labels[2 * strip] == labels[2 * strip + 1] }
  } by {
    sides_stay_merged(section, found, strip, count)
  }

  tree_has_one_label(section, sides, fans, next, labels)
  prove every region, walk in found.walks {
    merged(section, found, count, region) == labels[0]
  } by {
    prove labels[walk[0]] == labels[0]
  }

  merging_settles(section, found, count, found.region_of[0])
  count_differs_at(
    range_list(0, found.walks.size),
    labels[0],
    region => merged(section, found, count, region) == region,
    _ => false,
  )
}

proof fn sides_stay_merged(section: Section, found: Regions, strip: Int, count: Int) {
  require 0 <= strip < count and 2 * count <= found.region_of.size and closes_a_loop(section, strip)
  claim merged(section, found, count, found.region_of[2 * strip])
    == merged(section, found, count, found.region_of[2 * strip + 1])

  if count > strip + 1 { sides_stay_merged(section, found, strip, count - 1) }
}
