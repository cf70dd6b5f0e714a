// The shape of a cross-section: strips that run between joints. Thicknesses are kept apart from it,
// since they change while walls are thinned.
import ./geometry { Point, Segment }

pub data Joint { name: Text, at: Point }

// `from` and `to` are indexes of joints. A flow along the strip is positive if it runs that way.
pub data Strip { name: Text, from: Size, to: Size }

// A strip that leads from a joint that was already reached, `parent`, to a new one, `child`.
pub data Branch { strip: Size, parent: Size, child: Size }

// A shape that's in one piece, and whose strips only meet at their joints.
pub type Section {
  pub readonly joints: List<Joint>,
  pub readonly strips: List<Strip>,
  // A tree that reaches every joint from the first. Each branch comes before those beyond it.
  pub readonly tree: List<Branch>,
}

// Each case holds the names of the joints or strips that are at fault.
pub type Refusal =
  | no_strips
  | same_place(Text, Text)
  | no_length(Text)
  | crossing(Text, Text)
  | separate_pieces(Text, Text)

pub fn Refusal.message(self) -> Text {
  match self {
    :no_strips => "the section has no strips"
    :same_place(a, b) => "joints {a} and {b} are in the same place"
    :no_length(strip) => "strip {strip} starts and ends at the same joint"
    :crossing(a, b) => "strips {a} and {b} cross or touch away from a joint that they share"
    :separate_pieces(a, b) =>
      "the section is in separate pieces: no strips lead from joint {a} to joint {b}"
  }
}

pub fn Section.new(take joints: List<Joint>, take strips: List<Strip>) -> Section {
  require strips.all(strip => strip.from < joints.size and strip.to < joints.size)

  if strips.is_empty() { fail Refusal.no_strips }
  if strips.first_where(strip => strip.from == strip.to) is some(strip) {
    fail Refusal.no_length(strip.name)
  }

  if find_same_place(joints) is some((a, b)) {
    fail Refusal.same_place(joints[a].name, joints[b].name)
  }

  if find_crossing(strips.map(strip => strip.segment(joints))) is some((a, b)) {
    fail Refusal.crossing(strips[a].name, strips[b].name)
  }

  tree = spanning_tree(joints, strips)
  Section { joints, strips, tree }
}

pub fn Strip.segment(self, joints: [Joint]) -> Segment {
  Segment { from: joints[@from].at, to: joints[@to].at }
}

fn find_same_place(joints: [Joint]) -> (Size, Size)? {
  var first_at = Map<Point, Size>()
  for index, joint in joints {
    if first_at.get(joint.at) is some(earlier) { return (earlier, index) }
    first_at[joint.at] = index
  }

  none
}

fn find_crossing(segments: [Segment]) -> (Size, Size)? {
  for later, segment in segments {
    if segments[..later].find_where(other => other.crosses(segment)) is some(earlier) {
      return (earlier, later)
    }
  }

  none
}

// Searches breadth first from the first joint, and fails if that leaves any joint out.
fn spanning_tree(joints: [Joint], strips: [Strip]) -> List<Branch> {
  var leaving = List.filled(joints.size, List<Branch>())
  for index, strip in strips {
    leaving[strip.from].push(Branch { strip: index, parent: strip.from, child: strip.to })
    leaving[strip.to].push(Branch { strip: index, parent: strip.to, child: strip.from })
  }

  var tree = List<Branch>(), is_reached = List.filled(joints.size, false)
  var waiting = Deque<Size>()
  is_reached[0] = true
  waiting.push_back(0)
  while waiting.pop_front() is some(joint) {
    for branch in leaving[joint] {
      if is_reached[branch.child] { continue }
      is_reached[branch.child] = true
      waiting.push_back(branch.child)
      tree.push(branch)
    }
  }

  if is_reached.find(false) is some(missed) {
    fail Refusal.separate_pieces(joints[0].name, joints[missed].name)
  }

  tree
}
