// The walls that a search moves together. The file's groups have to be equal, but a tie is only
// the search's own choice, and it may let go of one later.
import graph
import ./design { Design, Thickness }
import ./symmetry { Mirror }

// One or more of the design's groups, and all their walls. Both are in rising order.
pub type Tie { pub readonly groups: List<Size>, pub readonly walls: List<Size> }

// Moves each of its groups by this many steps, as `Design.move_group` does.
pub fn Tie.move(self, design: Design, edit thicknesses: List<Thickness>, steps: Int) {
  proved require design.permits(thicknesses)
  claim design.permits(thicknesses)
  claim every thinner: List<Thickness> {
    if steps == -1 and @loses_a_step(design, old thicknesses, thinner) { thicknesses == thinner }
  }

  for moved, group in @groups {
    invariant design.permits(thicknesses) and (moved > 0 or thicknesses == old thicknesses)

    design.move_group(edit thicknesses, group, steps)
  }
}

// Whether this is just one group, and `after` is `before` with that group one step thinner.
pub spec fn Tie.loses_a_step(
  self,
  design: Design,
  before: [Thickness],
  after: [Thickness],
) -> Bool {
  @groups.size == 1 and design.loses_a_step(@groups[0], before, after)
}

pub fn Tie.has_unequal_group(self, design: Design, thicknesses: [Thickness]) -> Bool {
  @groups.any(group => not design.groups.all[group].is_equal(thicknesses))
}

// Whether each group can be moved by itself.
pub spec fn is_untied(design: Design, ties: [Tie]) -> Bool {
  ties.size == design.groups.all.size and every index, tie in ties { tie.groups == [index] }
}

// Each group by itself.
pub fn untied(design: Design) -> List<Tie> {
  claim is_untied(design, result)

  groups = design.groups.all
  List.filled_by(groups.size, group => Tie { groups: [group], walls: groups[group].walls })
}

// The ways to tie walls together, each of which gets a search. The first is none, which leaves
// each group by itself. A panel buckles by its thinnest strip, so thickening just one does little
// for it. That's why each way is also tried with a panel's strips tied, if buckling is checked.
pub fn tyings(design: Design, mirrors: [Mirror]) -> List<List<Tie>?> {
  var choices: List<List<Mirror>> = [[]], found: List<List<Tie>?> = [none]
  for mirror in mirrors { choices.append(choices.map(kept => kept + [mirror])) }
  for kept in choices[1..] { found.push(by_mirrors(design, kept)) }

  if design.checks_buckling() and design.beam.panels.size < design.walls.size {
    for kept in choices { found.push_unique(by_panels(design, kept)) }
  }

  found
}

// Ties each wall to its images in all these mirrors, and to theirs.
pub fn by_mirrors(design: Design, kept: [Mirror]) -> List<Tie> { join(design, image_links(kept)) }

// Also ties the walls of each panel that are drawn alike, and have the same minimum.
fn by_panels(design: Design, kept: [Mirror]) -> List<Tie> {
  walls = design.shared_walls()
  alike =
    design.beam.panels.flat_map(panel => panel.strips.group_by(strip => walls[strip]).values())

  join(design, image_links(kept) + alike)
}

fn image_links(mirrors: [Mirror]) -> List<List<Size>> {
  var links = List<List<Size>>()
  for mirror in mirrors {
    for wall, image in mirror.images { links.push([wall] + image) }
  }

  links
}

// Each link is a list of walls, whose groups end up in one tie.
fn join(design: Design, links: [List<Size>]) -> List<Tie> {
  group_of = design.groups.of_wall
  var linked = graph.UnionFind.new()
  for link in links {
    for wall in link { _ = linked.union(group_of[link[0]], group_of[wall]) }
  }

  var found = Map<Size, Tie>()
  for wall, group in group_of {
    edit tie = found.get_or_insert(linked.find(group), Tie { groups: [], walls: [] })
    if wall == design.groups.all[group].walls[0] { tie.groups.push(group) }
    tie.walls.push(wall)
  }

  found.values()
}
