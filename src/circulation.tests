import random
import ./cells
import ./shapes { random_section }

test "two cells that share a wall" {
  // The equations are 3a - b = 1 and 5b - a = 9.
  plan = Plan(2, [
    Border { left: 0, right: none },
    Border { left: 0, right: 1 },
    Border { left: none, right: 1 },
  ])
  flows = plan.solve(plan.factor([2.0, 1.0, 4.0]), [1.0, 9.0])
  expect flows[0].is_near(1.0, 1e-12) and flows[1].is_near(2.0, 1e-12)
}

test "no digits are lost to a wall that's far more flexible than the rest" {
  plan = Plan(2, [
    Border { left: 0, right: none },
    Border { left: 0, right: 1 },
    Border { left: none, right: 1 },
  ])
  flows = plan.solve(plan.factor([1.0, 1e20, 1.0]), [2.0, 4.0])
  expect flows.all(flow => flow.is_near(3.0, 1e-12))
}

test "the flows are found again from the slips that they cause" (seed: u64) {
  layout = cells.find(random_section(seed))
  var rng = random.new(seed)
  flexibilities = layout.borders.map(_ => 0.1 + 100.0 * rng.float())
  flows = layout.cells.map(_ => rng.float() - 0.5)

  var slips = List.filled(flows.size, 0.0)
  for strip, border in layout.borders {
    add_slip(edit slips, border, strip_flow(border, flows) * flexibilities[strip])
  }

  plan = Plan(layout.cells.size, layout.borders)
  for cell, flow in plan.solve(plan.factor(flexibilities), slips) {
    expect flow.is_near(flows[cell], 1e-10)
  }
}

test "a hub among a ring of cells adds no more than a coupling for each" {
  var borders = List<Border>()
  for cell in 1..=500 {
    borders.push(Border { left: cell, right: 0 })
    borders.push(Border { left: cell, right: cell % 500 + 1 })
    borders.push(Border { left: cell, right: none })
  }

  expect Plan(501, borders).later.size <= 1500
}
