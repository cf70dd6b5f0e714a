import ./shapes { box, is_close, random_section, random_thicknesses, shape }

test "a box has the handbook's second moments" {
  inertia = Inertia(centerlines(box(100, 50)), [2.0, 3.0, 2.0, 3.0])
  expect is_close(inertia.area, 700.0)
  expect is_close(inertia.centroid.x, 50.0) and is_close(inertia.centroid.y, 25.0)
  expect is_close(inertia.about_x(), 2.0 * (200.0 * 625.0 + 800.0 / 12.0 + 3.0 * 125_000.0 / 12.0))
  expect is_close(inertia.about_y(), 2.0 * (150.0 * 2500.0 + 1350.0 / 12.0 + 2e6 / 12.0))
  expect inertia.product().is_near(0.0, 1e-6)
}

test "a thin Z has a product of inertia of t h b² / 2" {
  z = shape([(-30, -40), (0, -40), (0, 40), (30, 40)], [(0, 1), (1, 2), (2, 3)])
  expect is_close(Inertia(centerlines(z), [0.1, 0.1, 0.1]).product(), 0.1 * 80.0 * 900.0 / 2.0)
}

test "a long foil at a slant keeps its weak second moment" {
  inertia = Inertia(centerlines(shape([(0, 0), (300_000, 400_000)], [(0, 1)])), [0.001])
  expect is_close(inertia.weak, 500_000.0 * 1e-9 / 12.0)
  expect is_close(inertia.strong, 0.001 * 1.25e17 / 12.0)
}

test "bending stresses add up to the moment, and to no axial force" (seed: u64) {
  section = random_section(seed)
  lines = centerlines(section)
  thicknesses = random_thicknesses(section, seed)
  inertia = Inertia(lines, thicknesses)
  gradient = inertia.stress_gradient(Vector { x: 300.0, y: -700.0 })

  // Gauss's rule with two points each way is exact here.
  gauss = 0.5 / 3.0.sqrt()
  var force = 0.0, moment = Vector.zero()
  for strip, line in lines {
    for (along, across) in [(gauss, gauss), (gauss, -gauss), (-gauss, gauss), (-gauss, -gauss)] {
      spot = line.start.mix(line.end, 0.5 + along) + line.normal.scale(across * thicknesses[strip])
      part = gradient.dot(spot - inertia.centroid) * line.length * thicknesses[strip] / 4.0
      force += part
      moment += spot.scale(part)
    }
  }

  expect force.is_near(0.0, 1e-7)
  expect is_close(moment.x, 300.0) and is_close(moment.y, -700.0)
}
