// The shape of a cross-section: strips that run between joints. Thicknesses are kept apart from it,
// since they change while walls are thinned.
import ./geometry { Point, Segment }

part one_piece_proof

pub data Joint { name: Text, at: Point }

// `from` and `to` are indexes of joints. A flow along the strip is positive if it runs that way.
pub data Strip { name: Text, from: Size, to: Size }

// A strip that leads from a joint that was already reached, `parent`, to a new one, `child`.
pub data Branch { strip: Size, parent: Size, child: Size }

// A shape that's in one piece, and whose strips only meet at their joints.
pub type Section {
  pub readonly joints: List<Joint>,
  pub readonly strips: List<Strip>,
  // A tree that reaches every joint from the first. Each branch comes before those beyond it.
  pub readonly tree: List<Branch>,
}
  claim every strip in @strips { strip.from < @joints.size and strip.to < @joints.size }
  claim every strip in @strips { strip.from != strip.to }
  claim are_apart(@joints)
  claim not has_crossing(@joints, @strips)
  claim reaches_every_joint(@tree, @joints.size, @strips)
  claim @strips.size > 0 and @tree.size == @joints.size - 1

pub spec fn are_apart(joints: [Joint]) -> Bool {
  every later in 0..joints.size {
    every earlier in 0..later { joints[earlier].at != joints[later].at }
  }
}

pub spec fn has_crossing(joints: [Joint], strips: [Strip]) -> Bool {
  any later in 0..strips.size {
    any earlier in 0..later {
      strips[earlier].segment(joints).crosses(strips[later].segment(joints))
    }
  }
}

// However the joints are split into two groups, some strip runs between the groups.
pub spec fn is_one_piece(joint_count: Int, strips: [Strip]) -> Bool {
  every is_in_group: List<Bool> {
    if is_in_group.size == joint_count and no_strip_leaves(is_in_group, strips) {
      every flag in is_in_group { flag == is_in_group[0] }
    }
  }
}

pub spec fn no_strip_leaves(is_in_group: [Bool], strips: [Strip]) -> Bool {
  every strip in strips { is_in_group.get(strip.from) == is_in_group.get(strip.to) }
}

pub spec fn is_properly_joined(joints: [Joint], strips: [Strip]) -> Bool {
  strips.size > 0
    and every strip in strips { strip.from != strip.to }
    and are_apart(joints)
    and not has_crossing(joints, strips)
    and is_one_piece(joints.size, strips)
}

// Each branch is a real strip, from a joint that the branches before it have reached to one that
// they haven't.
pub spec fn is_tree(tree: [Branch], strips: [Strip]) -> Bool {
  every index, branch in tree {
    branch.follows(strips)
      and reaches(tree, index, branch.parent)
      and not reaches(tree, index, branch.child)
  }
}

pub spec fn Branch.follows(self, strips: [Strip]) -> Bool {
  strips.get(@strip) is some(strip)
    and ((strip.from == @parent and strip.to == @child)
      or (strip.to == @parent and strip.from == @child))
}

// Whether the first `count` branches reach the joint.
pub spec fn reaches(tree: [Branch], count: Int, joint: Int) -> Bool {
  joint == 0 or any index, branch in tree { index < count and branch.child == joint }
}

pub spec fn reaches_every_joint(tree: [Branch], joint_count: Int, strips: [Strip]) -> Bool {
  is_tree(tree, strips) and every joint in 0..joint_count { reaches(tree, tree.size, joint) }
}

// Each case holds the names of the joints or strips that are at fault.
pub type Refusal =
  | no_strips
  | same_place(Text, Text)
  | no_length(Text)
  | crossing(Text, Text)
  | separate_pieces(Text, Text)

pub fn Refusal.message(self) -> Text {
  match self {
    :no_strips => "the section has no strips"
    :same_place(a, b) => "joints {a} and {b} are in the same place"
    :no_length(strip) => "strip {strip} starts and ends at the same joint"
    :crossing(a, b) => "strips {a} and {b} cross or touch away from a joint that they share"
    :separate_pieces(a, b) =>
      "the section is in separate pieces: no strips lead from joint {a} to joint {b}"
  }
}

pub fn Section.new(take joints: List<Joint>, take strips: List<Strip>) -> Section {
  require strips.all(strip => strip.from < joints.size and strip.to < joints.size)
  claim if succeeds { result.joints == old joints and result.strips == old strips }
  claim succeeds == is_properly_joined(old joints, old strips)
  claim never panics
  claim terminates

  if strips.is_empty() { fail Refusal.no_strips }
  if strips.first_where(strip => strip.from == strip.to) is some(strip) {
    fail Refusal.no_length(strip.name)
  }

  if find_same_place(joints) is some((a, b)) {
    fail Refusal.same_place(joints[a].name, joints[b].name)
  }

  if find_crossing(strips.map(strip => strip.segment(joints))) is some((a, b)) {
    fail Refusal.crossing(strips[a].name, strips[b].name)
  }

  tree = spanning_tree(joints, strips)
  proof tree_makes_one_piece(tree, joints.size, strips)
  Section { joints, strips, tree }
}

pub fn Strip.segment(self, joints: [Joint]) -> Segment {
  Segment { from: joints[@from].at, to: joints[@to].at }
}

fn find_same_place(joints: [Joint]) -> (Size, Size)? {
  claim (result is none) == are_apart(joints)
  claim if result is some((earlier, later)) {
    earlier < later < joints.size and joints[earlier].at == joints[later].at
  }

  var first_at = Map<Point, Size>()
  for index, joint in joints {
    if first_at.get(joint.at) is some(earlier) { return (earlier, index) }
    first_at[joint.at] = index
  }

  none
}

fn find_crossing(segments: [Segment]) -> (Size, Size)? {
  claim if result is some((earlier, later)) {
    earlier < later < segments.size and segments[earlier].crosses(segments[later])
  } else {
    every later in 0..segments.size {
      every earlier in 0..later { not segments[earlier].crosses(segments[later]) }
    }
  }

  for later, segment in segments {
    if segments[..later].find_where(other => other.crosses(segment)) is some(earlier) {
      return (earlier, later)
    }
  }

  none
}

// Searches breadth first from the first joint, and fails if that leaves any joint out.
fn spanning_tree(joints: [Joint], strips: [Strip]) -> List<Branch> {
  proved require joints.size > 0
  proved require every strip in strips { strip.from < joints.size and strip.to < joints.size }
  claim if succeeds { reaches_every_joint(result, joints.size, strips) }
  claim if succeeds { result.size == joints.size - 1 }
  claim if fails { not is_one_piece(joints.size, strips) }
  claim never panics
  claim terminates

  leaving = branches_by_joint(joints.size, strips)
  var tree = List<Branch>(), is_reached = List.filled(joints.size, false)
  var queue: List<Size> = [0], next = 0
  is_reached[0] = true
  while next < queue.size {
    invariant is_tree(tree, strips) and tree.size == queue.size - 1
    invariant every other, flag in is_reached { flag == reaches(tree, tree.size, other) }

    invariant every queued in queue { queued < is_reached.size and is_reached[queued] }
    invariant is_reached[0] and queue.size == is_reached.count(flag => flag)
    invariant every other, flag in is_reached { not flag or queue.has(other) }
    invariant every at in 0..next {
      every branch in leaving[queue[at]] { is_reached[branch.child] }
    }

    decreases joints.size - next

    joint = queue[next]
    next += 1
    for branch in leaving[joint] {
      if is_reached[branch.child] { continue }
      is_reached[branch.child] = true
      queue.push(branch.child)
      tree.push(branch)
    }
  }

  if is_reached.find(false) is some(missed) {
    prove no_strip_leaves(is_reached, strips)  // So the refusal is a true one.
    fail Refusal.separate_pieces(joints[0].name, joints[missed].name)
  }

  tree
}

// Each strip is listed twice, as a branch from each of its ends.
pub fn branches_by_joint(joint_count: Size, strips: [Strip]) -> List<List<Branch>> {
  proved require every strip in strips { strip.from < joint_count and strip.to < joint_count }
  claim result.size == joint_count
  claim every joint, fan in result {
    every branch in fan { branch.parent == joint and branch.follows(strips) }
  }

  claim every strip in strips {
    leads_to(result[strip.from], strip.to) and leads_to(result[strip.to], strip.from)
  }

  var leaving = List.filled(joint_count, List<Branch>())
  for index, strip in strips {
    leaving[strip.from].push(Branch { strip: index, parent: strip.from, child: strip.to })
    leaving[strip.to].push(Branch { strip: index, parent: strip.to, child: strip.from })
  }

  leaving
}

spec fn leads_to(fan: [Branch], joint: Int) -> Bool {
  any branch in fan { branch.child == joint }
}
