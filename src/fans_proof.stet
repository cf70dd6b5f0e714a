// What the walks around the regions are made of.
part of regions

// Whether these are different sides that all leave one joint.
spec fn is_fan(sides: [Side], fan: [Size]) -> Bool {
  every side in fan { side < sides.size } and every later in 0..fan.size {
    every earlier in 0..later {
      fan[earlier] != fan[later] and sides[fan[earlier]].from == sides[fan[later]].from
    }
  }
}

// Whether each joint's fan has just the sides that leave it.
spec fn are_fans(sides: [Side], fans: [List<Size>]) -> Bool {
  every joint, fan in fans {
    is_fan(sides, fan) and every side in fan { sides[side].from == joint }
  } and every index, side in sides { side.from < fans.size and fans[side.from].has(index) }
}

spec fn is_counterclockwise(sides: [Side], fan: [Size]) -> Bool {
  every side in fan { side < sides.size } and every i in 0..fan.size {
    every j in 0..fan.size { sides[fan[i]].comes_before(sides[fan[j]]) == (i < j) }
  }
}

// The side that's next clockwise from this position.
spec fn clockwise(fan: [Size], position: Int) -> Int {
  require 0 <= position < fan.size

  fan[if position == 0 { fan.size - 1 } else { position - 1 }]
}

// Whether a walk that arrives at a joint always leaves by the next strip clockwise.
spec fn turns_left(fans: [List<Size>], next: [Size]) -> Bool {
  every fan in fans {
    every position, side in fan {
      opposite(side) < next.size and next[opposite(side)] == clockwise(fan, position)
    }
  }
}

spec fn is_one_to_one(next: [Size]) -> Bool {
  every a in 0..next.size {
    next[a] < next.size and every b in 0..next.size { a == b or next[a] != next[b] }
  }
}

spec fn is_path(walk: [Size], next: [Size]) -> Bool {
  every side in walk { side < next.size }
    and every at in 1..walk.size { walk[at] == next[walk[at - 1]] }
}

// Whether each region is one whole loop of `next`.
spec fn Regions.follows(self, next: [Size]) -> Bool {
  every walk in @walks { is_path(walk, next) } and every side, region in @region_of {
    side < next.size and @region_of.get(next[side]) == region
  }
}

// Like `Regions.covers`, for the sides that have been walked so far.
spec fn are_marked(walks: [List<Size>], region_of: [Size?]) -> Bool {
  every side, mark in region_of {
    if mark is some(region) { region < walks.size and walks[region].has(side) }
  }
    and every region, walk in walks {
      walk.size > 0 and every side in walk { side < region_of.size and region_of[side] == region }
    }
}

// The sides of different strips don't cross.
proof fn sides_are_clear(section: Section, sides: [Side], a: Int, b: Int) {
  require are_sides_of(section, sides) and 0 <= a < sides.size and 0 <= b < sides.size
  claim sides[a].segment.from != sides[a].segment.to
  claim (sides[a].segment.from == sides[b].segment.from) == (sides[a].from == sides[b].from)
  claim a / 2 == b / 2 or not sides[a].segment.crosses(sides[b].segment)

  (first, second) = (section.strips[a / 2], section.strips[b / 2])
  geometry.crossing_has_no_direction(first.segment(section.joints), second.segment(section.joints))
}

proof fn fan_can_be_sorted(section: Section, sides: [Side], fan: [Size]) {
  require are_sides_of(section, sides) and is_fan(sides, fan)
  claim is_strict_weak_order(fan, (a, b) => sides[a].comes_before(sides[b]))
  claim every a in fan {
    every b in fan {
      (a != b) == (sides[a].comes_before(sides[b]) or sides[b].comes_before(sides[a]))
    }
  }

  prove every a in fan {
    every b in fan {
      every c in fan { are_ordered(sides[a], sides[b], sides[c]) }
    }
  } by {
    geometry.rays_are_ordered(
      sides[a].segment.from,
      sides[a].segment.to,
      sides[b].segment.to,
      sides[c].segment.to,
    )
  }

  prove every a in fan {
    every b in fan {
      a == b or sides[a].comes_before(sides[b]) or sides[b].comes_before(sides[a])
    }
  } by {
    sides_are_clear(section, sides, a, b)
    if a != b {
      geometry.rays_never_tie(sides[a].segment.from, sides[a].segment.to, sides[b].segment.to)
    }
  }
}

spec fn are_ordered(a: Side, b: Side, c: Side) -> Bool {
  not (a.comes_before(b) and b.comes_before(a))
    and (not a.comes_before(c) or a.comes_before(b) or b.comes_before(c))
}

// Where in its joint's fan a side is.
spec fn position_of(sides: [Side], fans: [List<Size>], side: Int) -> Int {
  require are_fans(sides, fans) and 0 <= side < sides.size
  claim 0 <= result < fans[sides[side].from].size and fans[sides[side].from][result] == side

  fans[sides[side].from].find_where(other => other == side) else 0
}

proof fn turns_are_one_to_one(sides: [Side], fans: [List<Size>], next: [Size]) {
  require sides.size % 2 == 0 and next.size == sides.size
  require are_fans(sides, fans) and turns_left(fans, next)
  claim is_one_to_one(next)

  prove every side in 0..next.size {
    next[side]
      == clockwise(fans[sides[opposite(side)].from], position_of(sides, fans, opposite(side)))
  }
}
