// Finds a section's closed cells, by walking around each region that its strips enclose.
import ./geometry { nanometers_per_mm, turn }
import ./regions { Side }
import ./section { Section }

// The area is in mm², inside the centerlines. The joints run counterclockwise, and one appears
// again if the walk comes back to it, as it does along a fin inside the cell.
pub data Cell { area: F64, joints: List<Size> }

// The cells to the left and right of a strip, looking from its start. None is the outside. They're
// equal for a strip that's no part of any loop.
pub data Border { left: Size?, right: Size? }

// There's a border for each strip.
pub data Layout { cells: List<Cell>, borders: List<Border> }

// In mm². The sum is exact, so it's only positive if the walk runs counterclockwise around a hole.
fn signed_area(section: Section, walk: [Side]) -> F64 {
  origin = section.joints[0].at
  var twice_area: i128 = 0
  for side in walk {
    twice_area += turn(origin, side.segment.from, side.segment.to)
  }

  F64(twice_area) / F64(2 * nanometers_per_mm * nanometers_per_mm)
}

pub fn find(section: Section) -> Layout {
  claim result.cells.size == section.strips.size - section.joints.size + 1

  sides = regions.sides_of(section)
  found = regions.find(section, sides)
  var cells = found.walks.map(walk => {
    outline = walk.map(side => sides[side])
    Cell { area: signed_area(section, outline), joints: outline.map(side => side.from) }
  })

  // The outside is the one region whose walk doesn't run counterclockwise.
  outside = cells.find_min_by(cell => cell.area) else panic("a section has a region")
  if cells.count(cell => cell.area <= 0.0) != 1 { panic("just one region should be the outside") }
  _ = cells.remove(outside)

  borders = List.filled_by(section.strips.size, strip => Border {
    left: cell_of(found.region_of[2 * strip], outside),
    right: cell_of(found.region_of[2 * strip + 1], outside),
  })

  Layout { cells, borders }
}

fn cell_of(region: Size, outside: Size) -> Size? {
  if region == outside { return none }
  if region < outside { region } else { region - 1 }
}
