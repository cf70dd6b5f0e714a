// The walls that a search moves together. The file's groups have to be equal, but a tie is only
// the search's own choice, and it may let go of one later.
import graph
import ./design { Design }
import ./symmetry { Mirror }

// Walls that a search keeps equal. Each of the file's own groups is wholly inside one.
pub type Tie = List<Size>

// Whether each of the file's groups, and each other wall, can be moved by itself.
pub spec fn is_untied(design: Design, ties: [Tie]) -> Bool {
  every wall in 0..design.walls.size { has_own_tie(design, ties, wall) }
}

pub spec fn has_own_tie(design: Design, ties: [Tie], wall: Int) -> Bool {
  any tie in ties { design.is_group_of(wall, tie) }
}

// The file's own groups, and each other wall by itself.
pub fn untied(design: Design) -> List<Tie> {
  claim is_untied(design, result)

  var found = List<Tie>(), position_of = Map<Text, Size>()
  for index, wall in design.walls {
    invariant every earlier in 0..index { has_own_tie(design, found, earlier) }
    invariant every name, position in position_of {
      position < found.size and found[position].size > 0 and every member in found[position] {
        member < design.walls.size and design.walls[member].group == name
      }
    }

    position = if wall.group is some(name) {
      position_of.get_or_insert(name, found.size)
    } else {
      found.size
    }

    if position == found.size { found.push([]) }
    found[position].push(index)
  }

  found
}

// Also puts each wall with its images in all these mirrors, and with theirs.
pub fn by_mirrors(design: Design, kept: [Mirror]) -> List<Tie> {
  var links = untied(design)
  for mirror in kept {
    for wall, image in mirror.images { links.push([wall] + image) }
  }

  merge(design.walls.size, links)
}

// Also puts together the walls of each panel that are drawn alike, and have the same minimum.
pub fn by_panels(design: Design, kept: [Mirror]) -> List<Tie> {
  walls = design.shared_walls()
  alike =
    design.beam.panels.flat_map(panel => panel.strips.group_by(strip => walls[strip]).values())

  merge(design.walls.size, by_mirrors(design, kept) + alike)
}

// Joins up the ties that share a wall.
fn merge(wall_count: Size, links: [Tie]) -> List<Tie> {
  var linked = graph.UnionFind.new()
  for link in links {
    for wall in link { _ = linked.union(link[0], wall) }
  }

  var found = Map<Size, Tie>()
  for wall in 0..wall_count { found.get_or_insert(linked.find(wall), []).push(wall) }
  found.values()
}
