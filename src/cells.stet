// Finds a section's closed cells, by walking around each region that its strips enclose.
import ./geometry { nanometers_per_mm, turn }
import ./regions { Side }
import ./section { Section }

// The area is in mm², inside the centerlines. The joints run counterclockwise, and one appears
// again if the walk comes back to it, as it does along a fin inside the cell.
pub data Cell { area: F64, joints: List<Size> }

// The cells to the left and right of a strip, looking from its start. None is the outside. They're
// equal for a strip that's no part of any loop.
pub data Border { left: Size?, right: Size? }

// There's a border for each strip.
pub data Layout { cells: List<Cell>, borders: List<Border> }

// In mm². The sum is exact, so it's only positive if the walk runs counterclockwise around a hole.
fn signed_area(section: Section, walk: [Side]) -> F64 {
  origin = section.joints[0].at
  var twice_area: i128 = 0
  for side in walk {
    twice_area += turn(origin, side.segment.from, side.segment.to)
  }

  F64(twice_area) / F64(2 * nanometers_per_mm * nanometers_per_mm)
}

pub fn find(section: Section) -> Layout {
  // This is Euler's formula. It holds because of the check at the end.
  claim result.cells.size == section.strips.size - section.joints.size + 1

  sides = regions.sides_of(section)
  var cells = List<Cell>(), cell_of_side = List<Size?>.filled(sides.size, none)
  for region in regions.find(section, sides).walks {
    walk = region.map(side => sides[side])
    area = signed_area(section, walk)
    if area <= 0.0 { continue }  // This is the outside.

    for side in region { cell_of_side[side] = cells.size }
    cells.push(Cell { area, joints: walk.map(side => side.from) })
  }

  if cells.size != section.strips.size - section.joints.size + 1 {
    panic("the cells that were found don't number strips - joints + 1")
  }

  borders = List.filled_by(section.strips.size, strip => {
    Border { left: cell_of_side[2 * strip], right: cell_of_side[2 * strip + 1] }
  })

  Layout { cells, borders }
}
