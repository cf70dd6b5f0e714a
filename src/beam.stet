// How shear and twisting forces flow through a section's walls, by the theory of thin-walled beams
// that are free to warp. Forces are in newtons and lengths in millimeters. The z axis points at the
// viewer, so a positive torque is counterclockwise.
//
// envelope.stet bounds these results and the stresses in loads.stet, so it has to change with them.
import ./bending { Inertia, Line, x_axis, y_axis }
import ./cells { Layout }
import ./circulation { Factors, Plan }
import ./geometry { Vector }
import ./panels { Panel, is_in_a_panel }
import ./quadratic { Quadratic }
import ./section { Section }

// A section, with all that can be worked out before its thicknesses are known.
pub type Beam {
  pub readonly section: Section,
  pub readonly layout: Layout,
  pub readonly lines: List<Line>,
  pub readonly panels: List<Panel>,
  plan: Plan,
}
  claim @layout.cells.size == @section.strips.size - @section.joints.size + 1

  // No wall escapes the check for buckling.
  claim @panels.is_empty()
    or every strip in 0..@section.strips.size { is_in_a_panel(strip, @panels) }

// What a beam is like with one choice of thicknesses. Each list has an item for each strip.
pub data Properties {
  thicknesses: List<F64>,
  inertia: Inertia,
  torsion_constant: F64,
  // This is measured from the first joint, as the centroid is.
  shear_center: Vector,
  // The flows from a force of 1 N through the shear center, along x and along y.
  flows_per_shear_x: List<Quadratic>,
  flows_per_shear_y: List<Quadratic>,
  // The flows from a torque of 1 N·mm.
  flows_per_torque: List<F64>,
}

pub fn Beam.new(take section: Section) -> Beam {
  // So the cells that are counted are those of the section that was accepted.
  claim identical(result.section, old section)

  layout = cells.find(section)
  lines = bending.centerlines(section)
  plan = Plan(layout.cells.size, layout.borders)
  Beam { panels: panels.find(section, lines), section, layout, lines, plan }
}

pub fn Beam.properties(self, take thicknesses: List<F64>) -> Properties {
  require thicknesses.size == @lines.size

  inertia = Inertia(@lines, thicknesses)
  flexibilities = List.filled_by(@lines.size, strip => @lines[strip].length / thicknesses[strip])
  factors = @plan.factor(flexibilities)
  (torsion_constant, flows_per_torque) = @torsion(thicknesses, factors)

  var flows_per_shear_x = @open_flows(thicknesses, inertia, x_axis)
  var flows_per_shear_y = @open_flows(thicknesses, inertia, y_axis)
  @cancel_twist(edit flows_per_shear_x, flexibilities, factors)
  @cancel_twist(edit flows_per_shear_y, flexibilities, factors)

  // A force causes no twist if it has the same moment as the flows that carry it without twisting.
  offset = Vector {
    x: @moment_about_centroid(thicknesses, inertia, y_axis, flows_per_shear_y),
    y: -@moment_about_centroid(thicknesses, inertia, x_axis, flows_per_shear_x),
  }

  Properties {
    thicknesses,
    inertia,
    torsion_constant,
    shear_center: inertia.centroid + offset,
    flows_per_shear_x,
    flows_per_shear_y,
    flows_per_torque,
  }
}

// Returns the torsion constant, and the flows from a unit torque. By Bredt's rule, each cell's slip
// is twice its area, times the shear modulus and the rate of twist. Each strip also resists as a
// flat bar, which is all the stiffness that an open section has.
fn Beam.torsion(self, thicknesses: [F64], factors: Factors) -> (F64, List<F64>) {
  cell_flows = @plan.solve(factors, @layout.cells.map(cell => 2.0 * cell.area))
  var constant = 0.0
  for index, cell in @layout.cells { constant += 2.0 * cell.area * cell_flows[index] }
  for strip, line in @lines { constant += line.length * cube(thicknesses[strip]) / 3.0 }

  (constant, @layout.borders.map(border => circulation.strip_flow(border, cell_flows) / constant))
}

// Flows that carry a shear force and balance at every joint, as if each strip that isn't in the
// section's tree were slit at its start.
fn Beam.open_flows(self, thicknesses: [F64], inertia: Inertia, force: Vector) -> List<Quadratic> {
  // Shear makes the bending stress change along the beam, and the flow drops by just as much.
  gradient = inertia.stress_gradient(force)
  var flows = List.filled_by(@lines.size, strip => {
    line = @lines[strip]
    area = line.length * thicknesses[strip]
    Quadratic {
      constant: 0.0,
      linear: -area * gradient.dot(line.start - inertia.centroid),
      square: -area * gradient.dot(line.end - line.start) / 2.0,
    }
  })

  var surplus = List.filled(@section.joints.size, 0.0)
  for index, strip in @section.strips { surplus[strip.to] += flows[index].at(1.0) }

  // From the leaves of the tree inward, each joint drains its surplus into its parent.
  for branch in reverse @section.tree {
    drained = surplus[branch.child]
    runs_inward = @section.strips[branch.strip].from == branch.child
    flows[branch.strip].constant = if runs_inward { drained } else { -drained }
    surplus[branch.parent] += drained
  }

  flows
}

// Adds the circulating flows that bring every cell's slip to zero.
fn Beam.cancel_twist(self, edit flows: [Quadratic], flexibilities: [F64], factors: Factors) {
  var slips = List.filled(@layout.cells.size, 0.0)
  for strip, border in @layout.borders {
    circulation.add_slip(edit slips, border, flows[strip].mean() * flexibilities[strip])
  }

  cell_flows = @plan.solve(factors, slips)
  for strip, border in @layout.borders {
    flows[strip].constant -= circulation.strip_flow(border, cell_flows)
  }
}

// The moment of all that carries `force`: the flows along the walls, and the shear across them.
fn Beam.moment_about_centroid(
  self,
  thicknesses: [F64],
  inertia: Inertia,
  force: Vector,
  flows: [Quadratic],
) -> F64 {
  gradient = inertia.stress_gradient(force)
  var moment = 0.0
  for strip, line in @lines {
    along = (line.end - line.start).scale(flows[strip].mean())
    across = line.normal.scale(line.length * shear_across(line, thicknesses[strip], gradient))
    moment += (line.middle() - inertia.centroid).cross(along + across)
  }

  moment
}

// The shear across a wall, toward its left, in N for each mm of its length. It comes from the wall
// bending as a plate. It's tiny in most sections, but it's all that a flat bar has to carry a force
// across it. `gradient` is the `stress_gradient` of the shear force.
pub fn shear_across(line: Line, thickness: F64, gradient: Vector) -> F64 {
  gradient.dot(line.normal) * cube(thickness) * (1.0 / 12.0)
}

fn cube(x: F64) -> F64 { x * x * x }
