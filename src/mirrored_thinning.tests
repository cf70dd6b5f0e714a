// Thinning a section that's mirrored, or nearly so.
import ./designs { area, is_adequate, thin_fully, thin_with_effort, thinned_area }
import ./input
import ./mirrored_designs { random_mirrored_design }
import ./shapes { is_close }

const hat: [u8] = embed "../test/mirrored/hat.txt"

// There's no annealing here, since this mustn't be left to luck.
test "a small mirrored section is no heavier than any adequate mix with equal mirrored walls" (
  seed: u64,
) {
  set_time_limit(120s)
  mirrored = random_mirrored_design(seed, most_strips: 8, most_mixes: 20_000.0)
  drawing = mirrored.design
  thinned = thin_fully(drawing, trials: 0)

  least = area(drawing, thinned)
  for number in 0..mirrored.mix_count() {
    mix = mirrored.mix(number)
    if area(drawing, mix) >= least or is_close(area(drawing, mix), least) { continue }
    expect not is_adequate(drawing, mix)
  }
}

// These have too many mixes to try, so one is picked, and the limits are set so that it only just
// meets them. mixes.tests goes on to the very largest.
test "a mirrored section is no heavier than a mix that's exactly at a limit, however it's cut" (
  seed: u64,
) {
  set_time_limit(120s)
  mirrored = each(
    random_mirrored_design(seed, most_strips: 8, most_mixes: 3e8),
    random_mirrored_design(seed, most_strips: 7, most_mixes: 1e6).cut_into(8, seed),
  )
  (drawing, mix) = each(
    mirrored.with_tight_mix(seed),
    mirrored.with_buckling_mix(seed, room: [1.0, 1.3, 100.0][Int(seed % 3)]),
  )
  expect area(drawing, thin_fully(drawing, trials: 0)) <= area(drawing, mix) * 1.000_001
}

test "however little effort it may take, a search that misses a lighter mirrored mix says so" (
  seed: u64,
) {
  set_time_limit(120s)
  mirrored = random_mirrored_design(seed, most_strips: 8, most_mixes: 1e12)
  (drawing, mix) = mirrored.with_tight_mix(seed)
  for most_effort in [1e-9, 1e-4, 1e-3, 0.02] {
    thinned = thin_with_effort(drawing, trials: 0, most_effort)
    expect thinned.is_cut_short
      or area(drawing, thinned.analysis.thicknesses) <= area(drawing, mix) * 1.000_001
  }
}

// The bar needs 104 mm², and equal halves would have 110.
test "mirrored walls may differ where that's lighter" {
  bar = "joint A -50 0\njoint B 0 0\njoint C 50 0\nstrip a A B 4\nstrip b B C 4\n"
  drawing = input.parse(bar + "limits stress 100 twist 1\ncase pull axial 10400").design
  expect thin_fully(drawing).sorted() == [1_000_000, 1_100_000]
}

// The plain hat's lightest mix has 293 mm².
test "a hat is as light with one web drawn as two strips, or one lip a nanometer longer" {
  (plain, changed) = each(
    ("strip s2 j2 j3 4", "joint mark -30 20\nstrip s2a j2 mark 4\nstrip s2b mark j3 4"),
    ("joint j7 55 12", "joint j7 55 12.000001"),
  )
  expect thinned_area(hat.utf8_lossy().replace(plain, changed)) <= 293.001
}

test "a hat is as light when it's drawn at a slant, or is only nearly mirrored" {
  text = hat.utf8_lossy()
  slanted = """
    joint j0 -51.2 -23.4
    joint j1 -44 -33
    joint j2 -24 -18
    joint j3 -60 30
    joint j4 -12 66
    joint j5 24 18
    joint j6 44 33
    joint j7 36.8 42.6
    case a shear 1800 -2400 at 0 0 moment-x -560 moment-y -420

    """
  unplaced =
    text.lines().filter(line => not line.starts_with("joint") and not line.starts_with("case"))
  for changed in [
    slanted + unplaced.join("\n"),
    text.replace("joint j7 55 12", "joint j7 55 12.001"),
    text.replace("strip s0 j0 j1 4", "strip s0 j0 j1 4.1"),
  ] {
    expect thinned_area(changed) <= 293.002
  }
}
