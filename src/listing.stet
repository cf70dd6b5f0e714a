// The order in which a file gave its joints, strips and load cases. The report follows it. It's
// kept out of the Design, so that no calculation can depend on it.
import ./cells { Cell, Layout }
import ./design { Group, Groups }
import ./panels { Panel }
import ./section { Section }

// Each list has indexes into the design's own, in the order of the file's lines.
pub data Listing { joints: List<Size>, strips: List<Size>, cases: List<Size> }

// The cells in the order that the file's strips come to them, each starting along its first strip.
pub fn Listing.cells(self, section: Section, layout: Layout) -> List<Cell> {
  var listed = List<Cell>(), is_listed = List.filled(layout.cells.size, false)
  for index in @strips {
    (strip, border) = (section.strips[index], layout.borders[index])
    sides = [(border.left, strip.from, strip.to), (border.right, strip.to, strip.from)]
    for (region, from, to) in sides {
      cell = region else continue
      if is_listed[cell] { continue }
      is_listed[cell] = true
      listed.push(starting_along(layout.cells[cell], from, to))
    }
  }

  listed
}

// A panel's index in the beam, and its strips in the file's order.
pub data ListedPanel { index: Size, strips: List<Size> }

// The panels in the order that the file's strips come to them.
pub fn Listing.panels(self, panels: [Panel]) -> List<ListedPanel> {
  var panel_of = Map<Size, Size>()
  for index, panel in panels {
    for strip in panel.strips { panel_of[strip] = index }
  }

  @strips.group_by(strip => panel_of[strip]).map((index, strips) => ListedPanel { index, strips })
}

// The groups in the order that the file's strips come to them.
pub fn Listing.groups(self, groups: Groups) -> List<Group> {
  Set.of(@strips.map(strip => groups.of_wall[strip])).map(index => groups.all[index])
}

fn starting_along(cell: Cell, from: Size, to: Size) -> Cell {
  joints = cell.joints
  var start = 0
  while joints[start] != from or joints[(start + 1) % joints.size] != to { start += 1 }
  Cell { area: cell.area, joints: joints[start..] + joints[..start] }
}
