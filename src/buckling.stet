// How near a panel is to buckling, as a long flat plate. README.md gives the formulas.
import ./panels { Edges, Panel }

// In MPa, on the panel's centerline. Compression is positive, and `most` and `least` are its
// extremes. `shear` is the largest shear flow, in either direction, over the panel's thickness.
pub data PanelStress { most: F64, least: F64, shear: F64 }

// How much each of these counts: the most compression, the least, their difference, and the shear.
pub data Weights { most: F64, least: F64, bending: F64, shear: F64 }

pub table weights(edges: Edges) -> Weights {
  :both_held => Weights { most: 1.0 / 8.0, least: 1.0 / 8.0, bending: 1.0 / 47.8, shear: 1.0 / 5.34 }
  :one_free  => Weights { most: 1.0 / 0.425, least: 0.0, bending: 0.0, shear: 1.0 / 0.66 }
}

// README.md's S, for a thickness of 1 mm. It grows as the square of the thickness.
pub fn unit_strength(panel: Panel, elastic_modulus: F64) -> F64 {
  0.9 * elastic_modulus / (panel.width * panel.width)
}

// It's 1 for a panel that's just about to buckle, with no safety factor.
pub fn PanelStress.usage(self, panel: Panel, thickness: F64, elastic_modulus: F64) -> F64 {
  weight = weights(panel.edges)
  half = (weight.most * @most + weight.least * @least) / 2.0
  (bending, shear) = (weight.bending * (@most - @least), weight.shear * @shear)
  others = bending * bending + shear * shear
  root = (half * half + others).sqrt()

  // Under tension the two terms nearly cancel, so their sum is found another way.
  sum = if half < 0.0 { others / (root - half) } else { half + root }
  sum / (unit_strength(panel, elastic_modulus) * thickness * thickness)
}
