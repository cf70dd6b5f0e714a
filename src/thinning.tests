// Thinning, where neither a mirror nor a group comes into it. mirrored_thinning.tests and
// grouped_thinning.tests have those.
import random
import ./annealing
import ./design { Duty, Thickness, Wall }
import ./designs {
  area, is_adequate, least_limits, random_chain, thin_fully, thinned_area, unloaded_design,
  with_buckling, with_random_duty,
}
import ./geometry { Point, Vector }
import ./input
import ./loads { Limits, LoadCase, Shear }
import ./shapes { is_close, random_section, shape }

test "thinned walls meet the limits, stay in their bounds, and can't lose another step" (
  seed: u64,
) {
  var rng = random.new(seed)
  section = random_section(seed)
  walls = section.strips.map(_ => Wall {
    drawn: 1_000_000 + rng.below(3_000_000),
    minimum: 300_000 + rng.below(1_000_000),
  })

  step = 250_000
  loaded = with_random_duty(unloaded_design(section, walls, step), seed)
  drawing = with_buckling(loaded, each(none, rng.float()))
  thinned = thin_fully(drawing, trials: 200)
  for index, wall in drawing.walls {
    thickness = thinned[index]
    expect thickness == wall.drawn
      or (wall.minimum <= thickness < wall.drawn and thickness % step == 0)

    next = (thickness - 1) / step * step
    if next < wall.minimum { continue }
    var thinner = copy thinned
    thinner[index] = next
    expect not is_adequate(drawing, thinner)
  }
}

const tube = """
  joint A 0 0
  joint B 50 0
  joint C 50 50
  joint D 0 50
  strip floor A B 4
  strip right B C 3
  strip roof C D 6
  strip left D A 2.5

  """

// With 2 mm walls, J is 250,533 mm⁴, and so the twist is 0.8796 °/m. For a given J, Bredt's formula
// makes equal walls the lightest.
test "a tube that's limited by twist gets equal walls" {
  drawing =
    input.parse(tube + "limits stress 999 twist 0.88\ncase turn torque {each(100, -100)}").design
  expect thin_fully(drawing) == [2_000_000, 2_000_000, 2_000_000, 2_000_000]
}

test "nothing is thinned without a load case, or if any case fails as drawn" {
  for cases in ["", "case a axial 1\ncase b axial 1e6"] {
    drawing = input.parse(tube + "limits stress 100 twist 1\n{cases}").design
    expect thin(drawing, annealing.usual_trials(drawing)) is none
  }
}

test "a section that isn't mirrored is never said to be cut short" {
  drawing = input.parse(tube + "limits stress 999 twist 0.88\ncase turn torque 100").design
  expect thin(drawing, trials: 0, most_effort: 1e-9)?.is_cut_short == false
}

test "a billion steps to choose from don't take long" {
  bar = "joint A 0 0\njoint B 1e6 0\nstrip bar A B 1e6\nthinning min 0.001 step 0.001\n"
  expect thin_fully(
    input.parse(bar + "limits stress 1 twist 1\ncase pull axial 123456789500").design
  ) == [123_456_790_000]
}

// Tries every mix of 0.6, 0.9 and so on up to 3 mm.
fn least_area(design: Design) -> F64 {
  var least = area(design, design.drawn())
  for mix in 0..9.pow(design.walls.size) {
    thicknesses: List<Thickness> =
      List.filled_by(design.walls.size, wall => 600_000 + 300_000 * (mix / 9.pow(wall) % 9))
    if area(design, thicknesses) < least and is_adequate(design, thicknesses) {
      least = area(design, thicknesses)
    }
  }

  least
}

test "a small section gets the lightest of all its mixes" {
  set_time_limit(120s)
  points = [(0, 0), (70, 0), (60, 40), (15, 50)]
  section = match each(0..3) {
    0 => shape(points, [(0, 1), (1, 2), (2, 3)])
    1 => shape(points, [(0, 1), (1, 2), (2, 3), (3, 0)])
    else => shape(points, [(0, 1), (1, 2), (2, 3), (3, 0), (0, 2)])
  }

  walls = section.strips.map(_ => Wall { drawn: 3_000_000, minimum: 600_000 })
  loaded = with_random_duty(unloaded_design(section, walls, 300_000), u64(each(0..10)))
  drawing = with_buckling(loaded, each(none, 0.3))
  thinned = thin_fully(drawing)
  expect is_close(area(drawing, thinned), least_area(drawing))
}

// A lopsided I-beam, with each of its five walls in this many pieces.
fn cut_beam(pieces: Int) -> Text {
  corners = [(-30, 0), (0, 0), (45, 0), (-48, 210), (0, 210), (60, 210)]
  var text = "limits stress 300 twist 1000 buckling 2\ncase push axial -40000\n"
  for index, (x, y) in corners { text.add("joint j{index} {x} {y}\n") }
  for wall, (from, to) in [(0, 1), (1, 2), (1, 4), (3, 4), (4, 5)] {
    var start = "j{from}"
    for piece in 1..=pieces {
      end = if piece == pieces { "j{to}" } else { "cut{wall}-{piece}" }
      x = F64(corners[from].0 * (pieces - piece) + corners[to].0 * piece) / F64(pieces)
      y = F64(corners[from].1 * (pieces - piece) + corners[to].1 * piece) / F64(pieces)
      if piece < pieces { text.add("joint {end} {x} {y}\n") }
      text.add("strip s{wall}-{piece} {start} {end} 6\n")
      start = end
    }
  }

  text
}

// Moving strips only one by one leaves this 3% heavier.
test "a beam that's limited by buckling is no heavier for being drawn as 140 strips" {
  set_time_limit(120s)
  expect thinned_area(cut_beam(28)) <= thinned_area(cut_beam(1)) * 1.000_001
}

// The result's area over that of a hidden mix. The load is put at that mix's shear center, and the
// limits are tight. The walls are drawn three times as thick, which hardly moves the shear center.
fn area_over_hidden_mix(seed: u64) -> F64 {
  var rng = random.new(seed)
  section = random_chain(edit rng, 4 + rng.below(4))
  mix: List<Thickness> = section.strips.map(_ => 1_000_000 + 100_000 * rng.below(8))
  walls = mix.map(thickness => Wall { drawn: 3 * thickness, minimum: 1_000_000 })
  unloaded = unloaded_design(section, walls, step: 100_000)

  center = unloaded.analyze(mix).properties.shear_center.scale(1e6)
  at = Point { x: center.x.to_int_clamped(), y: center.y.to_int_clamped() }
  force = Vector { x: rng.float() - 0.5, y: rng.float() - 0.5 }.scale(8000.0)
  cases: List<LoadCase> = [LoadCase { name: "", shear: Shear { force, at }, moment_x: 300.0 }]
  limits = Limits {
    stress: least_limits(unloaded, cases, [mix]).stress,
    twist: max(least_limits(unloaded, cases, [unloaded.drawn()]).twist, 0.05),
  }

  drawing = Design { ..unloaded, duty: Duty { limits, cases } }
  thinned = thin_fully(drawing)
  expect is_adequate(drawing, mix)
  area(drawing, thinned) / area(drawing, mix)
}

// The seeds are fixed, since a search can't be sure of every section. It misses on one of these.
test "a lopsided section that's loaded at its shear center is as light as a hidden mix" {
  set_time_limit(120s)
  misses =
    List.filled_by(60, seed => area_over_hidden_mix(u64(seed))).filter(ratio => ratio > 1.000_001)
  expect misses.size <= 1 and misses.all(ratio => ratio < 1.12)
}
