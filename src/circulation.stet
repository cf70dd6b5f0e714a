// Solves for the flow that circulates counterclockwise in each cell.
//
// A strip carries the difference between the flows of the cells on its two sides. Its flexibility
// is its length over its thickness, and a cell's slip is the sum, around it, of each strip's flow
// times its flexibility. Given each cell's slip, this module finds the flows.
//
// That's a sparse linear system, in which a cell is only coupled to its neighbors. It's solved by
// eliminating one cell at a time, which couples that cell's remaining neighbors to each other.
import ./cells { Border }

// The order of elimination. It depends only on the shape, so one plan serves for any thicknesses.
pub type Plan {
  borders: List<Border>,
  // The step at which each cell is eliminated.
  step_of: List<Size>,
  // The steps that step n is coupled to are `later[starts[n]..starts[n + 1]]`, in rising order.
  starts: List<Size>,
  later: List<Size>,
}

// The system after elimination. There's a pivot for each step, and a coupling for each item of the
// plan's `later`.
pub type Factors { pivots: List<F64>, couplings: List<F64> }

pub fn Plan.new(cell_count: Size, take borders: List<Border>) -> Plan {
  var neighbors = List.filled(cell_count, Set<Size>())
  for border in borders {
    if border.left is some(left) and border.right is some(right) and left != right {
      neighbors[left].add(right)
      neighbors[right].add(left)
    }
  }

  order = eliminate_all(edit neighbors)
  var step_of = List<Size>.filled(cell_count, 0)
  for step, cell in order { step_of[cell] = step }

  var starts: List<Size> = [0], later = List<Size>()
  for cell in order {
    later.append(neighbors[cell].map(other => step_of[other]).sorted())
    starts.push(later.size)
  }

  Plan { borders, step_of, starts, later }
}

// Always eliminates the cell with the fewest neighbors, which keeps new couplings few. Returns the
// order, and leaves each cell with the neighbors that it had when its turn came.
fn eliminate_all(edit neighbors: [Set<Size>]) -> List<Size> {
  var order = List<Size>(), is_done = List.filled(neighbors.size, false)
  var queue = Heap<(Size, Size)>()
  for cell, around in neighbors { queue.push((around.size, cell), (a, b) => a < b) }

  while queue.pop((a, b) => a < b) is some((count, cell)) {
    // A cell is queued again whenever its neighbors change, so this entry may be out of date.
    if is_done[cell] or count != neighbors[cell].size { continue }
    is_done[cell] = true
    order.push(cell)

    around = neighbors[cell].keys()
    for neighbor in around {
      _ = neighbors[neighbor].swap_remove(cell)
      for other in around {
        if other != neighbor { neighbors[neighbor].add(other) }
      }

      queue.push((neighbors[neighbor].size, neighbor), (a, b) => a < b)
    }
  }

  order
}

// Where the coupling to step `to` is kept, looking on from the slot `start`.
fn Plan.slot_from(self, start: Size, to: Size) -> Size {
  var slot = start
  while @later[slot] != to { slot += 1 }
  slot
}

// Takes a flexibility for each strip. A cell's coupling to the outside is kept apart from the
// others, so nothing is ever subtracted, and no digits are lost however much the walls differ.
pub fn Plan.factor(self, flexibilities: [F64]) -> Factors {
  var couplings = List.filled(@later.size, 0.0), to_outside = List.filled(@step_of.size, 0.0)
  for strip, border in @borders {
    match (border.left, border.right) {
      (some(left), some(right)) if left != right => {
        (a, b) = (@step_of[left], @step_of[right])
        couplings[@slot_from(@starts[min(a, b)], max(a, b))] += flexibilities[strip]
      }
      (some(cell), none) | (none, some(cell)) => to_outside[@step_of[cell]] += flexibilities[strip]
      else => {}  // No circulating flow passes through a strip that's no part of a loop.
    }
  }

  var pivots = List<F64>()
  for step in 0..@step_of.size {
    (start, end) = (@starts[step], @starts[step + 1])
    pivot = to_outside[step] + couplings[start..end].sum()
    pivots.push(pivot)
    for slot in start..end {
      share = couplings[slot] / pivot
      to_outside[@later[slot]] += share * to_outside[step]
      var target = @starts[@later[slot]]
      for other in slot + 1..end {
        target = @slot_from(target, @later[other])
        couplings[target] += share * couplings[other]
      }
    }
  }

  Factors { pivots, couplings }
}

// Returns the flow in each cell that gives each cell its slip.
pub fn Plan.solve(self, factors: Factors, slips: [F64]) -> List<F64> {
  var values = List.filled(slips.size, 0.0)
  for cell, slip in slips { values[@step_of[cell]] = slip }

  for step in 0..values.size {
    values[step] /= factors.pivots[step]
    for slot in @starts[step]..@starts[step + 1] {
      values[@later[slot]] += factors.couplings[slot] * values[step]
    }
  }

  for step in reverse 0..values.size {
    var pull = 0.0
    for slot in @starts[step]..@starts[step + 1] {
      pull += factors.couplings[slot] * values[@later[slot]]
    }

    values[step] += pull / factors.pivots[step]
  }

  @step_of.map(step => values[step])
}

// The flow along a strip that comes from the cells on its two sides.
pub fn strip_flow(border: Border, cell_flows: [F64]) -> F64 {
  left = if border.left is some(cell) { cell_flows[cell] } else { 0.0 }
  right = if border.right is some(cell) { cell_flows[cell] } else { 0.0 }
  left - right
}

// Adds a strip's slip to the cell on its left, which it runs counterclockwise around, and takes it
// from the cell on its right.
pub fn add_slip(edit slips: [F64], border: Border, slip: F64) {
  if border.left == border.right { return }
  if border.left is some(cell) { slips[cell] += slip }
  if border.right is some(cell) { slips[cell] -= slip }
}
