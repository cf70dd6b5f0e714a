// Finds a section's closed cells, by walking around each region that its strips enclose.
import ./geometry { comes_before, nanometers_per_mm, turn }
import ./section { Section }

// The area is in mm², inside the centerlines. The joints run counterclockwise, and one appears
// again if the walk comes back to it, as it does along a fin inside the cell.
pub data Cell { area: F64, joints: List<Size> }

// The cells to the left and right of a strip, looking from its start. None is the outside. They're
// equal for a strip that's no part of any loop.
pub data Border { left: Size?, right: Size? }

// There's a border for each strip.
pub data Layout { cells: List<Cell>, borders: List<Border> }

// A strip in one of its two directions. It belongs to the region on its left.
data Side { from: Size, to: Size }

// Side 2n runs the way of strip n, and side 2n + 1 runs against it.
fn sides_of(section: Section) -> List<Side> {
  var sides = List<Side>()
  for strip in section.strips {
    sides.push(Side { from: strip.from, to: strip.to })
    sides.push(Side { from: strip.to, to: strip.from })
  }

  sides
}

// For each side, the next one around its region. That's the sharpest left turn at its end.
fn successors(section: Section, sides: [Side]) -> List<Size> {
  var leaving = List.filled(section.joints.size, List<Size>())
  for index, side in sides { leaving[side.from].push(index) }

  var next = List<Size>.filled(sides.size, 0)
  for joint, edit fan in leaving {
    fan.sort_with((a, b) => {
      comes_before(
        section.joints[joint].at,
        section.joints[sides[a].to].at,
        section.joints[sides[b].to].at,
      )
    })

    for position, side in fan {
      arriving = side ^ 1
      next[arriving] = fan[(position + fan.size - 1) % fan.size]
    }
  }

  next
}

// Each region's sides, in order. One of the regions is the outside.
fn regions(next: [Size]) -> List<List<Size>> {
  var found = List<List<Size>>(), is_walked = List.filled(next.size, false)
  for first in 0..next.size {
    var region = List<Size>(), side = first
    while not is_walked[side] {
      is_walked[side] = true
      region.push(side)
      side = next[side]
    }

    if not region.is_empty() { found.push(region) }
  }

  found
}

// In mm². The sum is exact, so it's only positive if the walk runs counterclockwise around a hole.
fn signed_area(section: Section, walk: [Side]) -> F64 {
  origin = section.joints[0].at
  var twice_area: i128 = 0
  for side in walk {
    twice_area += turn(origin, section.joints[side.from].at, section.joints[side.to].at)
  }

  F64(twice_area) / F64(2 * nanometers_per_mm * nanometers_per_mm)
}

pub fn find(section: Section) -> Layout {
  // This is Euler's formula. It holds because of the check at the end.
  claim result.cells.size == section.strips.size - section.joints.size + 1

  sides = sides_of(section)
  var cells = List<Cell>(), cell_of_side = List<Size?>.filled(sides.size, none)
  for region in regions(successors(section, sides)) {
    walk = region.map(side => sides[side])
    area = signed_area(section, walk)
    if area <= 0.0 { continue }  // This is the outside.

    for side in region { cell_of_side[side] = cells.size }
    cells.push(Cell { area, joints: walk.map(side => side.from) })
  }

  if cells.size != section.strips.size - section.joints.size + 1 {
    panic("the cells that were found don't number strips - joints + 1")
  }

  borders = List.filled_by(section.strips.size, strip => {
    Border { left: cell_of_side[2 * strip], right: cell_of_side[2 * strip + 1] }
  })

  Layout { cells, borders }
}
