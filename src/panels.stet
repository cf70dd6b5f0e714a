// Finds the panels of a section, which are the stretches of wall that can buckle between its edges.
import graph
import ./bending { Line }
import ./section { Branch, Section, branches_by_joint }

pub table Edges | title: Str {
  both_held     | "both held"
  one_free      | "one free"
}

// The run of strips from one edge to the next, in rising order. Its width is in mm.
pub data Panel { strips: List<Size>, width: F64, edges: Edges }

// A wall that turns by less than this many degrees counts as flat.
const least_corner = 8.0

// A corner of less than this many degrees counts as a held edge, but may not really hold.
const least_sure_corner = 35.0

// The wall just runs on through a flat joint, from one of its strips to the other.
type Role = free_edge | held_edge | flat(Size, Size)

pub spec fn is_in_a_panel(strip: Size, panels: [Panel]) -> Bool {
  any panel in panels {
    any member in panel.strips { member == strip }
  }
}

// Takes a line for each strip. A section with no held edge has no panels.
pub fn find(section: Section, lines: [Line]) -> List<Panel> {
  claim result.is_empty() or every strip in 0..section.strips.size { is_in_a_panel(strip, result) }

  roles = branches_by_joint(section.joints.size, section.strips).map(fan => role(section, fan))
  if not roles.any(joint => joint is :held_edge) { return [] }

  var linked = graph.UnionFind.new()
  for joint in roles {
    if joint is :flat(one, other) { _ = linked.union(one, other) }
  }

  var found = List<Panel>(), position_of = Map<Size, Size>()
  for index, strip in section.strips {
    invariant every earlier in 0..index { is_in_a_panel(earlier, found) }

    position = position_of.get_or_insert(linked.find(index), found.size)
    if position == found.size {
      found.push(Panel { strips: [], width: 0.0, edges: :both_held })
    }

    edit panel = found[position]
    panel.strips.push(index)
    panel.width += lines[index].length
    if roles[strip.from] is :free_edge or roles[strip.to] is :free_edge { panel.edges = :one_free }
  }

  found
}

// `fan` has the strips that leave a joint.
fn role(section: Section, fan: [Branch]) -> Role {
  if fan.size == 1 { return :free_edge }
  [one, other] = fan else return :held_edge
  is_flat = degrees_turned(section, one, other) < least_corner
  if is_flat { :flat(one.strip, other.strip) } else { :held_edge }
}

// Says for each joint whether it's a held edge that's only a shallow bend in a wall.
pub fn shallow_bends(section: Section) -> List<Bool> {
  branches_by_joint(section.joints.size, section.strips).map(fan => {
    [one, other] = fan else return false
    least_corner <= degrees_turned(section, one, other) < least_sure_corner
  })
}

// Takes two strips that leave one joint. It's from 0 to 180, and the same in either direction.
fn degrees_turned(section: Section, one: Branch, other: Branch) -> F64 {
  (joints, at) = (section.joints, section.joints[one.parent].at)
  (into, out) = (at.mm_from(joints[one.child].at), joints[other.child].at.mm_from(at))
  into.cross(out).abs().atan2(into.dot(out)).to_degrees()
}
