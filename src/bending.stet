// A section's area, centroid and second moments, and the stress that bending causes.
//
// Each strip counts as a rectangle around its centerline. Lengths are in millimeters, and positions
// are measured from the section's first joint.
import ./geometry { Vector }
import ./section { Section }

// A strip's centerline. `normal` is the unit vector that points to its left.
pub data Line { start: Vector, end: Vector, length: F64, normal: Vector }

// The second moments are kept along the principal axes. In x and y, a slender section that's drawn
// at a slant would lose its weak one to rounding.
pub data Inertia {
  area: F64,
  centroid: Vector,
  // The unit vector along which the material is most spread out. The weak axis runs this way.
  long_way: Vector,
  strong: F64,
  weak: F64,
}

pub const x_axis = Vector { x: 1.0, y: 0.0 }
pub const y_axis = Vector { x: 0.0, y: 1.0 }

pub fn centerlines(section: Section) -> List<Line> {
  origin = section.joints[0].at
  section.strips.map(strip => {
    segment = strip.segment(section.joints)
    span = segment.to.mm_from(segment.from)
    length = span.length()
    Line {
      start: segment.from.mm_from(origin),
      end: segment.to.mm_from(origin),
      length,
      normal: span.perpendicular().scale(1.0 / length),
    }
  })
}

pub fn Line.middle(self) -> Vector { (@start + @end).scale(0.5) }

// The integral over a strip of the product of the distances from `center` along `a` and along `b`.
fn Line.second_moment(self, thickness: F64, center: Vector, a: Vector, b: Vector) -> F64 {
  offset = @middle() - center
  span = @end - @start
  across = @normal.scale(thickness)
  own = span.dot(a) * span.dot(b) + across.dot(a) * across.dot(b)
  @length * thickness * (offset.dot(a) * offset.dot(b) + own * (1.0 / 12.0))
}

pub fn Inertia.new(lines: [Line], thicknesses: [F64]) -> Inertia {
  var area = 0.0, first_moment = Vector.zero()
  for strip, line in lines {
    area += line.length * thicknesses[strip]
    first_moment += line.middle().scale(line.length * thicknesses[strip])
  }

  centroid = first_moment.scale(1.0 / area)
  var xx = 0.0, yy = 0.0, xy = 0.0
  for strip, line in lines {
    xx += line.second_moment(thicknesses[strip], centroid, x_axis, x_axis)
    yy += line.second_moment(thicknesses[strip], centroid, y_axis, y_axis)
    xy += line.second_moment(thicknesses[strip], centroid, x_axis, y_axis)
  }

  angle = (2.0 * xy).atan2(xx - yy) / 2.0
  long_way = Vector { x: angle.cos(), y: angle.sin() }
  short_way = long_way.perpendicular()
  var strong = 0.0, weak = 0.0
  for strip, line in lines {
    strong += line.second_moment(thicknesses[strip], centroid, long_way, long_way)
    weak += line.second_moment(thicknesses[strip], centroid, short_way, short_way)
  }

  Inertia { area, centroid, long_way, strong, weak }
}

fn Inertia.second_moment(self, a: Vector, b: Vector) -> F64 {
  @strong * @long_way.dot(a) * @long_way.dot(b) + @weak * @long_way.cross(a) * @long_way.cross(b)
}

pub fn Inertia.about_x(self) -> F64 { @second_moment(y_axis, y_axis) }
pub fn Inertia.about_y(self) -> F64 { @second_moment(x_axis, x_axis) }
pub fn Inertia.product(self) -> F64 { @second_moment(x_axis, y_axis) }

// A bending stress varies linearly, and is zero at the centroid. Returns the gradient of the one
// for which the integral of stress times position is `first_moment`.
pub fn Inertia.stress_gradient(self, first_moment: Vector) -> Vector {
  short_way = @long_way.perpendicular()
  @long_way.scale(first_moment.dot(@long_way) / @strong)
    + short_way.scale(first_moment.dot(short_way) / @weak)
}
