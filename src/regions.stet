// Walks around each region that a section's strips divide the plane into. One is the outside.
//
// A side is a strip in one of its two directions, and belongs to the region on its left. Side 2n
// runs the way of strip n, and side 2n + 1 runs against it.
import ./geometry { Point, Segment, comes_before }
import ./section { Section, is_in_one_piece, reaches }

part fans_proof, separation_proof, tree_walk_proof, euler_proof

// `from` and `to` are indexes of joints.
pub data Side { from: Size, to: Size, segment: Segment }

// `walks` has each region's sides in order, and `region_of` has each side's region.
pub data Regions { walks: List<List<Size>>, region_of: List<Size> }

pub fn sides_of(section: Section) -> List<Side> {
  claim are_sides_of(section, result)

  List.filled_by(2 * section.strips.size, side => {
    strip = section.strips[side / 2]
    (from, to) = if side % 2 == 0 { (strip.from, strip.to) } else { (strip.to, strip.from) }
    Side { from, to, segment: Segment { from: section.joints[from].at, to: section.joints[to].at } }
  })
}

pub spec fn are_sides_of(section: Section, sides: [Side]) -> Bool {
  sides.size == 2 * section.strips.size and every index, side in sides {
    strip = section.strips[index / 2]
    side.from == (if index % 2 == 0 { strip.from } else { strip.to })
      and side.to == (if index % 2 == 0 { strip.to } else { strip.from })
      and side.segment.from == section.joints[side.from].at
      and side.segment.to == section.joints[side.to].at
  }
}

spec fn opposite(side: Int) -> Int {
  if side % 2 == 0 { side + 1 } else { side - 1 }
}

// Whether two sides that leave one joint are in counterclockwise order.
fn Side.comes_before(self, other: Side) -> Bool {
  comes_before(@segment.from, @segment.to, other.segment.to)
}

pub fn find(section: Section, sides: [Side]) -> Regions {
  proved require are_sides_of(section, sides)
  claim result.covers(sides.size)
  claim result.walks.size == section.strips.size - section.joints.size + 2

  fans = fans_of(section, sides)
  next = successors(sides, fans)
  found = follow(next)
  proof euler_formula(section, sides, fans, next, found)
  found
}

// Whether each side is on just one region's walk, and each region has a side.
pub spec fn Regions.covers(self, side_count: Int) -> Bool {
  @region_of.size == side_count
    and every side, region in @region_of { region < @walks.size and @walks[region].has(side) }
    and every region, walk in @walks {
      walk.size > 0 and every side in walk { side < side_count and @region_of[side] == region }
    }
}

// For each joint, the sides that leave it, counterclockwise.
fn fans_of(section: Section, sides: [Side]) -> List<List<Size>> {
  proved require are_sides_of(section, sides)
  claim result.size == section.joints.size and are_fans(sides, result)
  claim every fan in result { is_counterclockwise(sides, fan) }

  var fans = List.filled(section.joints.size, List<Size>())
  for index, side in sides {
    invariant are_fans(sides[..index], fans)

    fans[side.from].push(index)
  }

  fans.map(fan => counterclockwise(section, sides, fan))
}

fn counterclockwise(section: Section, sides: [Side], fan: [Size]) -> List<Size> {
  proved require are_sides_of(section, sides) and is_fan(sides, fan)
  claim is_permutation(result, fan) and is_fan(sides, result) and is_counterclockwise(sides, result)

  var sorted = copy fan
  proof fan_can_be_sorted(section, sides, fan)
  sorted.sort_with((a, b) => sides[a].comes_before(sides[b]))
  sorted
}

// For each side, the next one around its region. That's the sharpest left turn at its end.
fn successors(sides: [Side], fans: [List<Size>]) -> List<Size> {
  proved require sides.size % 2 == 0 and are_fans(sides, fans)
  claim result.size == sides.size and turns_left(fans, result) and is_one_to_one(result)

  var next = List<Size>.filled(sides.size, 0)
  for fan in fans {
    for position, side in fan {
      invariant every done in 0..position { next[opposite(fan[done])] == clockwise(fan, done) }

      arriving = if side % 2 == 0 { side + 1 } else { side - 1 }
      next[arriving] = fan[if position == 0 { fan.size - 1 } else { position - 1 }]
    }
  }

  proof turns_are_one_to_one(sides, fans, next)
  next
}

// Splits the sides into the loops that `next` leads around.
fn follow(next: [Size]) -> Regions {
  proved require is_one_to_one(next)
  claim result.covers(next.size) and result.follows(next)

  var walks = List<List<Size>>(), region_of = List<Size?>.filled(next.size, none)
  for first in 0..next.size {
    invariant are_marked(walks, region_of)

    // Each walk so far is a whole loop, so a new one can't run into it.
    invariant every side in 0..next.size { region_of[next[side]] == region_of[side] }

    if region_of[first] is not none { continue }
    walks.push(walk_from(first, walks.size, next, edit region_of))
  }

  Regions { walks, region_of: region_of.map(region => region else panic("each side was walked")) }
}

// Marks the sides that it passes as this region's, which has to be a new one.
fn walk_from(first: Size, region: Size, next: [Size], edit region_of: [Size?]) -> List<Size> {
  proved require is_one_to_one(next) and first < next.size == region_of.size
  proved require region_of[first] is none and not region_of.has(region)
  proved require every side in 0..next.size { region_of[next[side]] == region_of[side] }
  claim result.size > 0 and result[0] == first and is_path(result, next)
  claim every side in result { (old region_of)[side] is none and region_of[side] == region }
  claim every side in 0..next.size { result.has(side) or region_of[side] == (old region_of)[side] }
  claim every side in 0..next.size { region_of[next[side]] == region_of[side] }

  var walk: List<Size> = [first], side = next[first]
  region_of[first] = region
  while side != first {
    invariant side == next[walk[walk.size - 1]]

    region_of[side] = region
    walk.push(side)
    side = next[side]
  }

  walk
}
