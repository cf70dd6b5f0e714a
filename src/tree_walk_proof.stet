// Shows that a tree has just one region around it.
//
// Suppose that each side has a label, which is the same all along a walk, and on both sides of each
// strip that isn't in the section's tree. Then, from the tree's leaves inward, it's the same on
// both sides of each branch. So it's the same around each joint, and so it's the same everywhere.
part of regions

spec fn is_kept_by_walks(labels: [Int], next: [Size]) -> Bool {
  labels.size == next.size and every side, label in labels { labels.get(next[side]) == label }
}

// Whether the label only changes across the tree's first `count` branches.
spec fn is_kept_beyond(section: Section, labels: [Int], count: Int) -> Bool {
  labels.size == 2 * section.strips.size and every strip in 0..section.strips.size {
    is_branch(section, count, strip) or labels[2 * strip] == labels[2 * strip + 1]
  }
}

proof fn tree_has_one_label(
  section: Section,
  sides: [Side],
  fans: [List<Size>],
  next: [Size],
  labels: [Int],
) {
  require is_traced(section, sides, fans, next) and is_kept_by_walks(labels, next)
  require is_kept_beyond(section, labels, section.tree.size)
  claim every label in labels { label == labels[0] }

  branches_keep_labels(section, sides, fans, next, labels, section.tree.size)
  is_in_group = fans.map(fan => fan.size > 0 and labels.get(fan[0]) == labels[0])
  prove every index, side in sides { is_in_group[side.from] == (labels[index] == labels[0]) } by {
    position = position_of(sides, fans, index)
    fan_has_one_label(sides, fans, next, labels, side.from, position)
  }

  prove every index, strip in section.strips {
    is_in_group[strip.from] == is_in_group[strip.to]
  } by {
    prove sides[2 * index].from == strip.from and sides[2 * index + 1].from == strip.to
  }

  is_in_one_piece(section, is_in_group)
}

proof fn branches_keep_labels(
  section: Section,
  sides: [Side],
  fans: [List<Size>],
  next: [Size],
  labels: [Int],
  count: Int,
) {
  require is_traced(section, sides, fans, next) and is_kept_by_walks(labels, next)
  require 0 <= count <= section.tree.size and is_kept_beyond(section, labels, count)
  claim is_kept_beyond(section, labels, 0)

  if count > 0 {
    branch = section.tree[count - 1]
    inward = 2 * branch.strip
      + if section.strips[branch.strip].from == branch.child { 0 } else { 1 }
    prove every side in fans[branch.child] {
      side == inward or not is_branch(section, count, side / 2)
    }

    fan_has_one_label(sides, fans, next, labels, branch.child, position_of(sides, fans, inward))
    branches_keep_labels(section, sides, fans, next, labels, count - 1)
  }
}

// If the label is kept across all the strips at a joint but one, it's kept across that one too.
proof fn fan_has_one_label(
  sides: [Side],
  fans: [List<Size>],
  next: [Size],
  labels: [Int],
  joint: Int,
  last: Int,
) {
  require are_fans(sides, fans) and turns_left(fans, next)
  require next.size == sides.size and is_kept_by_walks(labels, next)
  require 0 <= joint < fans.size and 0 <= last < fans[joint].size

  spec fan = fans[joint]

  require every at, side in fan { at == last or labels[side] == labels[opposite(side)] }

  claim labels[fan[last]] == labels[fan[0]] and labels[opposite(fan[last])] == labels[fan[0]]

  prove every at, side in fan { labels[opposite(side)] == labels[clockwise(fan, at)] }
  prove every at in 0..last { labels[fan[at]] == labels[fan[0]] }
  prove every at in last..fan.size { labels[fan[at]] == labels[fan[last]] }
}
