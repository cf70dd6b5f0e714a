import random
import ./mirrored_designs { random_mirrored_design }

// The least that the quantity can be, with its unknowns at these values.
fn floor(quantity: Affine, unknowns: [F64]) -> F64 {
  var line = quantity.center
  for index, unknown in unknowns { line += quantity.slopes[index] * unknown }
  max(line - quantity.error, quantity.low)
}

// A load on one of the mixes that the bounds are for, and the unknowns that give that mix.
data Sample {
  bounds: read Envelope,
  load: read LoadCase,
  material: Material,
  properties: beam.Properties,
  unknowns: List<F64>,
}

// Encloses a random design whose thicknesses are in ranges of this width, and checks each of its
// cases on ten mixes from those. Only wide ranges may have no bounds.
fn for_each_sample(seed: u64, width: F64, check: fn(Sample)) {
  var rng = random.new(seed)
  mirrored = random_mirrored_design(seed, most_strips: 8, most_mixes: 1e12).nudged(each(0, 1), seed)
  drawing = mirrored.design
  duty = drawing.duty else panic("it has load cases")
  lows = List.filled_by(8, _ => 1.0 + 3.0 * rng.float())
  ranges = mirrored.pair_of.map(pair => Affine.between(lows[pair], lows[pair] + width, pair))
  var area = zero
  for strip, line in drawing.beam.lines { area = area.plus(ranges[strip], line.length) }

  found = enclose(drawing.beam, mirrored.mirror(), ranges, area)
  expect found is not none or width > 0.01
  bounds = found else return

  for _ in 0..10 {
    unknowns = lows.map(_ => [-1.0, 1.0, 2.0 * rng.float() - 1.0][rng.below(3)])
    mix = mirrored.pair_of.map(pair => lows[pair] + width * (unknowns[pair] + 1.0) / 2.0)
    properties = drawing.beam.properties(mix)
    for load in duty.cases {
      check(Sample { bounds, load, material: drawing.material, properties, unknowns })
    }
  }
}

test "the bounds never overstate a twist or a stress, and are close for a single mix" (seed: u64) {
  width = each(0.0, 0.01, 0.3, 3.0)
  for_each_sample(seed, width, sample => {
    Sample { bounds, load, material, properties, unknowns } = sample
    actual = load.response(bounds.beam, properties, material)
    (twist, stresses) = bounds.response(load, material)
    for sign in [1.0, -1.0] {
      gap = (sign * actual.twist - floor(twist.scale(sign), unknowns)) / (1.0 + actual.twist.abs())
      expect gap >= -1e-10 and (width > 0.0 or gap <= 1e-10)
    }

    for strip, floors in stresses {
      least = floors.map(stress => floor(stress, unknowns)).max() else panic("a strip has a bound")
      gap = (actual.stresses[strip] - least) / (1.0 + actual.peak_stress())
      expect gap >= -1e-11 and (width > 0.0 or gap <= 0.002)
    }
  })
}

test "the bounds never overstate a panel's usage, and are close for a single mix" (seed: u64) {
  width = each(0.0, 0.01, 0.3, 3.0)
  for_each_sample(seed, width, sample => {
    Sample { bounds, load, material, properties, unknowns } = sample
    actual = load.usages(bounds.beam, properties, material, 1.0)
    for panel, floors in bounds.usages(load, material) {
      least = floors.map(usage => floor(usage, unknowns)).max() else panic("it has a strip")
      gap = (actual[panel] - least) / (1.0 + actual[panel])
      expect gap >= -1e-11 and (width > 0.0 or gap <= 1e-6)
    }
  })
}
