import random
import ./design { Duty, Wall }
import ./designs {
  area, is_adequate, least_limits, random_case, random_chain, unloaded_design, with_buckling,
  with_random_duty,
}
import ./geometry { Point, Vector }
import ./input
import ./loads { Limits, LoadCase, Shear }
import ./mirrored_designs { random_mirrored_design }
import ./shapes { is_close, random_section, shape }

const hat: [u8] = embed "../test/mirrored/hat.txt"

fn thin_fully(design: Design, trials: Int) -> List<Thickness>? {
  thinned = try thin(design, trials)
  expect not thinned.is_cut_short
  thinned.thicknesses
}

fn thin_as_usual(design: Design) -> List<Thickness>? {
  thin_fully(design, annealing.usual_trials(design))
}

test "thinned walls meet the limits, stay in their bounds, and can't lose another step" (
  seed: u64,
) {
  var rng = random.new(seed)
  section = random_section(seed)
  walls = section.strips.map(_ => Wall {
    drawn: 1_000_000 + rng.below(3_000_000),
    minimum: 300_000 + rng.below(1_000_000),
  })

  step = 250_000
  loaded = with_random_duty(unloaded_design(section, walls, step), seed)
  drawing = with_buckling(loaded, each(none, rng.float()))
  thinned = thin_fully(drawing, trials: 200) else panic("it meets its limits as drawn")

  expect is_adequate(drawing, thinned)
  for index, wall in drawing.walls {
    thickness = thinned[index]
    expect thickness == wall.drawn
      or (wall.minimum <= thickness < wall.drawn and thickness % step == 0)

    next = (thickness - 1) / step * step
    if next < wall.minimum { continue }
    var thinner = copy thinned
    thinner[index] = next
    expect not is_adequate(drawing, thinner)
  }
}

const tube = """
  joint A 0 0
  joint B 50 0
  joint C 50 50
  joint D 0 50
  strip floor A B 4
  strip right B C 3
  strip roof C D 6
  strip left D A 2.5

  """

// With 2 mm walls, J is 250,533 mm⁴, and so the twist is 0.8796 °/m. For a given J, Bredt's formula
// makes equal walls the lightest.
test "a tube that's limited by twist gets equal walls" {
  drawing =
    input.parse(tube + "limits stress 999 twist 0.88\ncase turn torque {each(100, -100)}").design
  expect thin_as_usual(drawing) == [2_000_000, 2_000_000, 2_000_000, 2_000_000]
}

test "nothing is thinned without a load case, or if any case fails as drawn" {
  expect thin_as_usual(input.parse(tube + "limits stress 100 twist 1").design) is none
  expect thin_as_usual(
    input.parse(tube + "limits stress 100 twist 1\ncase a axial 1\ncase b axial 1e6").design
  ) is none
}

test "a billion steps to choose from don't take long" {
  bar = "joint A 0 0\njoint B 1e6 0\nstrip bar A B 1e6\nthinning min 0.001 step 0.001\n"
  expect thin_as_usual(
    input.parse(bar + "limits stress 1 twist 1\ncase pull axial 123456789500").design
  ) == [123_456_790_000]
}

// Tries every mix of 0.6, 0.9 and so on up to 3 mm.
fn least_area(design: Design) -> F64 {
  var least = area(design, design.drawn())
  for mix in 0..9.pow(design.walls.size) {
    thicknesses: List<Thickness> =
      List.filled_by(design.walls.size, wall => 600_000 + 300_000 * (mix / 9.pow(wall) % 9))
    if area(design, thicknesses) < least and is_adequate(design, thicknesses) {
      least = area(design, thicknesses)
    }
  }

  least
}

test "for small sections, it finds the lightest of all the mixes" {
  set_time_limit(120s)
  points = [(0, 0), (70, 0), (60, 40), (15, 50)]
  section = match each(0..3) {
    0 => shape(points, [(0, 1), (1, 2), (2, 3)])
    1 => shape(points, [(0, 1), (1, 2), (2, 3), (3, 0)])
    else => shape(points, [(0, 1), (1, 2), (2, 3), (3, 0), (0, 2)])
  }

  walls = section.strips.map(_ => Wall { drawn: 3_000_000, minimum: 600_000 })
  loaded = with_random_duty(unloaded_design(section, walls, 300_000), u64(each(0..10)))
  drawing = with_buckling(loaded, each(none, 0.3))
  thinned = thin_as_usual(drawing) else panic("it meets its limits as drawn")
  expect is_close(area(drawing, thinned), least_area(drawing))
}

// There's no annealing here, since this mustn't be left to luck.
test "a small mirrored section is no heavier than any adequate mix with equal mirrored walls" (
  seed: u64,
) {
  set_time_limit(120s)
  mirrored = random_mirrored_design(seed, most_strips: 8, most_mixes: 20_000.0)
  drawing = mirrored.design
  thinned = thin_fully(drawing, trials: 0) else panic("it meets its limits as drawn")
  expect is_adequate(drawing, thinned)

  least = area(drawing, thinned)
  for number in 0..mirrored.mix_count() {
    mix = mirrored.mix(number)
    if area(drawing, mix) >= least or is_close(area(drawing, mix), least) { continue }
    expect not is_adequate(drawing, mix)
  }
}

test "however little effort it may take, a search that misses a lighter mirrored mix says so" (
  seed: u64,
) {
  set_time_limit(120s)
  mirrored = random_mirrored_design(seed, most_strips: 8, most_mixes: 1e12)
  (drawing, mix) = mirrored.with_tight_mix(seed)
  for most_effort in [1e-9, 1e-4, 1e-3, 0.02] {
    thinned = thin(drawing, trials: 0, most_effort) else panic("it meets its limits as drawn")
    expect is_adequate(drawing, thinned.thicknesses)
    expect thinned.is_cut_short
      or area(drawing, thinned.thicknesses) <= area(drawing, mix) * 1.000_001
  }
}

test "a section that isn't mirrored is never said to be cut short" {
  drawing = input.parse(tube + "limits stress 999 twist 0.88\ncase turn torque 100").design
  expect thin(drawing, trials: 0, most_effort: 1e-9)?.is_cut_short == false
}

// These have too many mixes to try. mixes.tests goes on to the very largest.
test "nor is it heavier than a mirrored mix that's exactly at its limits" (seed: u64) {
  set_time_limit(120s)
  mirrored = random_mirrored_design(seed, most_strips: 8, most_mixes: 3e8)
  (drawing, mix) = mirrored.with_tight_mix(seed)
  thinned = thin_fully(drawing, trials: 0) else panic("it meets its limits as drawn")
  expect is_adequate(drawing, thinned)
  expect area(drawing, thinned) <= area(drawing, mix) * 1.000_001
}

test "that holds however its walls are cut into strips" (seed: u64) {
  set_time_limit(120s)
  mirrored = random_mirrored_design(seed, most_strips: 7, most_mixes: 1e6).cut_into(8, seed)
  (drawing, mix) = mirrored.with_tight_mix(seed)
  thinned = thin_fully(drawing, trials: 0) else panic("it meets its limits as drawn")
  expect is_adequate(drawing, thinned)
  expect area(drawing, thinned) <= area(drawing, mix) * 1.000_001
}

test "and it holds when buckling is the limit" (seed: u64) {
  set_time_limit(120s)
  mirrored = match each(0, 1) {
    0 => random_mirrored_design(seed, most_strips: 8, most_mixes: 3e8)
    else => random_mirrored_design(seed, most_strips: 7, most_mixes: 1e6).cut_into(8, seed)
  }

  (drawing, mix) = mirrored.with_buckling_mix(seed, room: [1.0, 1.3, 100.0][Int(seed % 3)])
  thinned = thin_fully(drawing, trials: 0) else panic("it meets its limits as drawn")
  expect is_adequate(drawing, thinned)
  expect area(drawing, thinned) <= area(drawing, mix) * 1.000_001
}

// The bar needs 104 mm², and equal halves would have 110.
test "mirrored walls may differ where that's lighter" {
  bar = "joint A -50 0\njoint B 0 0\njoint C 50 0\nstrip a A B 4\nstrip b B C 4\n"
  drawing = input.parse(bar + "limits stress 100 twist 1\ncase pull axial 10400").design
  expect thin_as_usual(drawing) is some(thinned) and thinned.sorted() == [1_000_000, 1_100_000]
}

// In mm². The plain hat's lightest mix has 293.
fn thinned_area(text: Str) -> F64 {
  drawing = input.parse(text).design
  area(drawing, thin_as_usual(drawing) else panic("it meets its limits as drawn")) / 1e6
}

test "a hat is as light with one web drawn as two strips, or one lip a nanometer longer" {
  (plain, changed) = each(
    ("strip s2 j2 j3 4", "joint mark -30 20\nstrip s2a j2 mark 4\nstrip s2b mark j3 4"),
    ("joint j7 55 12", "joint j7 55 12.000001"),
  )
  expect thinned_area(hat.utf8_lossy().replace(plain, changed)) <= 293.001
}

test "so is a hat that's drawn at a slant, or is only nearly mirrored" {
  text = hat.utf8_lossy()
  slanted = """
    joint j0 -51.2 -23.4
    joint j1 -44 -33
    joint j2 -24 -18
    joint j3 -60 30
    joint j4 -12 66
    joint j5 24 18
    joint j6 44 33
    joint j7 36.8 42.6
    case a shear 1800 -2400 at 0 0 moment-x -560 moment-y -420

    """
  unplaced =
    text.lines().filter(line => not line.starts_with("joint") and not line.starts_with("case"))
  for changed in [
    slanted + unplaced.join("\n"),
    text.replace("joint j7 55 12", "joint j7 55 12.001"),
    text.replace("strip s0 j0 j1 4", "strip s0 j0 j1 4.1"),
  ] {
    expect thinned_area(changed) <= 293.002
  }
}

// A lopsided I-beam, with each of its five walls in this many pieces.
fn cut_beam(pieces: Int) -> Text {
  corners = [(-30, 0), (0, 0), (45, 0), (-48, 210), (0, 210), (60, 210)]
  var text = "limits stress 300 twist 1000 buckling 2\ncase push axial -40000\n"
  for index, (x, y) in corners { text.add("joint j{index} {x} {y}\n") }
  for wall, (from, to) in [(0, 1), (1, 2), (1, 4), (3, 4), (4, 5)] {
    var start = "j{from}"
    for piece in 1..=pieces {
      end = if piece == pieces { "j{to}" } else { "cut{wall}-{piece}" }
      x = F64(corners[from].0 * (pieces - piece) + corners[to].0 * piece) / F64(pieces)
      y = F64(corners[from].1 * (pieces - piece) + corners[to].1 * piece) / F64(pieces)
      if piece < pieces { text.add("joint {end} {x} {y}\n") }
      text.add("strip s{wall}-{piece} {start} {end} 6\n")
      start = end
    }
  }

  text
}

// Moving strips only one by one leaves this 3% heavier.
test "a beam that's limited by buckling is no heavier for being drawn as 140 strips" {
  set_time_limit(120s)
  expect thinned_area(cut_beam(28)) <= thinned_area(cut_beam(1)) * 1.000_001
}

// The result's area over that of a hidden mix. The load is put at that mix's shear center, and the
// limits are tight. The walls are drawn three times as thick, which hardly moves the shear center.
fn area_over_hidden_mix(seed: u64) -> F64 {
  var rng = random.new(seed)
  section = random_chain(edit rng, 4 + rng.below(4))
  mix: List<Thickness> = section.strips.map(_ => 1_000_000 + 100_000 * rng.below(8))
  walls = mix.map(thickness => Wall { drawn: 3 * thickness, minimum: 1_000_000 })
  unloaded = unloaded_design(section, walls, step: 100_000)

  center = unloaded.analyze(mix).properties.shear_center.scale(1e6)
  at = Point { x: center.x.to_int_clamped(), y: center.y.to_int_clamped() }
  force = Vector { x: rng.float() - 0.5, y: rng.float() - 0.5 }.scale(8000.0)
  cases: List<LoadCase> = [LoadCase { name: "", shear: Shear { force, at }, moment_x: 300.0 }]
  limits = Limits {
    stress: least_limits(unloaded, cases, [mix]).stress,
    twist: max(least_limits(unloaded, cases, [unloaded.drawn()]).twist, 0.05),
  }

  drawing = Design { ..unloaded, duty: Duty { limits, cases } }
  thinned = thin_as_usual(drawing) else panic("it meets its limits as drawn")
  expect is_adequate(drawing, mix) and is_adequate(drawing, thinned)
  area(drawing, thinned) / area(drawing, mix)
}

// The seeds are fixed, since a search can't be sure of every section. It misses on one of these.
test "a lopsided section that's loaded at its shear center is as light as a hidden mix" {
  set_time_limit(120s)
  misses =
    List.filled_by(60, seed => area_over_hidden_mix(u64(seed))).filter(ratio => ratio > 1.000_001)
  expect misses.size <= 1 and misses.all(ratio => ratio < 1.12)
}

// A bar in two halves of 50 mm, which are in one group. Each N of pull needs 0.01 mm².
fn thinned_halves(left: Str, right: Str, pull: Int) -> List<Thickness>? {
  thin_as_usual(
    input.parse("""
      joint A -50 0
      joint B 0 0
      joint C 50 0
      strip a A B {left} group bar
      strip b B C {right} group bar
      limits stress 100 twist 1
      case pull axial {pull}
      """).design
  )
}

test "a group goes no lower than its largest minimum, and no higher than its thinnest wall" {
  expect thinned_halves("4", "3", 10_400) == [1_100_000, 1_100_000]
  expect thinned_halves("4 min 1.55", "3", 10_400) == [1_600_000, 1_600_000]
  expect thinned_halves("4", "2 min 3", 10_400) == [2_000_000, 2_000_000]
  expect thinned_halves("4", "3.175", 31_500) == [3_175_000, 3_175_000]
  expect thinned_halves("4 min 3.15", "3.175", 10_400) == [3_175_000, 3_175_000]
}

test "a group that can't have one thickness is left as drawn" {
  expect thinned_halves("4 min 3.5", "3", 10_400) == [4_000_000, 3_000_000]
  expect thinned_halves("4", "0.5", 1000) == [4_000_000, 500_000]
  expect thinned_halves("4", "3", 31_000) == [4_000_000, 3_000_000]
}

// The bar needs 600 mm². It has 650, and making a group equal takes 100 from a, or 25 from b.
test "a group that has to stay as drawn doesn't stop another from being made equal" {
  bar = input.parse("""
    joint A 0 0
    joint B 50 0
    joint C 100 0
    joint D 150 0
    joint E 200 0
    strip a1 A B 5 group a
    strip a2 B C 3 group a min 3
    strip b1 C D 2.75 group b
    strip b2 D E 2.25 group b
    limits stress 100 twist 1
    case pull axial 60000
    """).design
  expect thin_as_usual(bar) == [5_000_000, 3_000_000, 2_000_000, 2_000_000]
}

// Gives two walls in three one of a few groups. Returns the walls of each, and each other by
// itself.
fn add_groups(edit walls: List<Wall>, edit rng: random.Rng) -> List<List<Size>> {
  count = 1 + rng.below(walls.size / 2 + 1)
  var members = Map<Int, List<Size>>()
  for index, edit wall in walls {
    number = if rng.below(3) == 0 { -1 - index } else { rng.below(count) }
    if number >= 0 { wall.group = "g{number}" }
    members.get_or_insert(number, []).push(index)
  }

  members.values()
}

fn thinnest(thicknesses: [Thickness], group: [Size]) -> Thickness {
  group.map(wall => thicknesses[wall]).min() else panic("a group has a wall")
}

fn is_equal(thicknesses: [Thickness], group: [Size]) -> Bool {
  group.all(wall => thicknesses[wall] == thicknesses[group[0]])
}

test "each group has one thickness or is as drawn, and none can lose another step" (seed: u64) {
  var rng = random.new(seed)
  section = random_section(seed)
  grain = each(1, 500_000)
  var walls = section.strips.map(_ => Wall {
    drawn: 1_000_000 + rng.below(3_000_000) / grain * grain,
    minimum: 300_000 + rng.below(1_500_000),
  })

  (groups, step) = (add_groups(edit walls, edit rng), 250_000)
  loaded = with_random_duty(unloaded_design(section, walls, step), seed)
  drawing = with_buckling(loaded, each(none, rng.float()))
  thinned = thin_fully(drawing, trials: 200) else panic("it meets its limits as drawn")
  expect is_adequate(drawing, thinned)

  for group in groups {
    now = thinnest(thinned, group)
    if is_equal(thinned, group) {
      expect now % step == 0 or now == thinnest(drawing.drawn(), group)
      expect group.all(
        wall => now == walls[wall].drawn or walls[wall].minimum <= now < walls[wall].drawn
      )
    } else {
      expect group.all(wall => thinned[wall] == walls[wall].drawn)
    }

    next = if is_equal(thinned, group) { (now - 1) / step * step } else { now }
    if group.any(wall => next < thinned[wall] and next < walls[wall].minimum) { continue }
    var thinner = copy thinned
    for wall in group { thinner[wall] = next }
    expect not is_adequate(drawing, thinner)
  }
}

// Tries every choice of groups to bring down to their thinnest wall, with the others as drawn.
fn fewest_unequal(design: Design, groups: [List<Size>]) -> Int {
  var fewest = groups.size
  for choice in 0..1 << groups.size {
    var mix = design.drawn()
    for index, group in groups {
      if ((choice >> index) & 1) == 0 { continue }
      least = thinnest(mix, group)
      if group.any(wall => least < mix[wall] and least < design.walls[wall].minimum) { continue }
      for wall in group { mix[wall] = least }
    }

    if is_adequate(design, mix) {
      fewest = min(fewest, groups.count(group => not is_equal(mix, group)))
    }
  }

  fewest
}

// The stress limit is somewhere between what's needed as drawn and with every group brought down.
test "with up to eight groups drawn unequal, no more stay so than with any plain choice of them" (
  seed: u64,
) {
  set_time_limit(120s)
  var rng = random.new(seed)
  count = each(2 + rng.below(6), 8)
  section = random_chain(edit rng, 2 * count + rng.below(3))
  var walls = section.strips.map(_ => Wall {
    drawn: 1_000_000 + rng.below(4_000_000),
    minimum: 300_000 + rng.below(1_200_000),
  })

  var strips = List.filled_by(walls.size, wall => Size(wall))
  rng.shuffle(edit strips)
  groups = List.filled_by(count, index => copy strips[2 * index..2 * index + 2])
  var lightest: List<Thickness> = walls.map(wall => wall.drawn)
  for index, group in groups {
    least = thinnest(lightest, group)
    for wall in group { (walls[wall].group, lightest[wall]) = ("g{index}", least) }
  }

  unloaded = unloaded_design(section, walls, step: 250_000)
  cases: List<LoadCase> = [each(LoadCase { name: "", axial: 1e4 }, random_case(edit rng))]
  stresses = [unloaded.drawn(), lightest].map(mix => least_limits(unloaded, cases, [mix]).stress)
  stress = stresses[0] + max(stresses[1] - stresses[0], 0.0) * rng.float()
  drawing = Design { ..unloaded, duty: Duty { limits: Limits { stress, twist: 1e12 }, cases } }

  thinned = thin_fully(drawing, trials: 50) else panic("it meets its limits as drawn")
  expect is_adequate(drawing, thinned)
  expect groups.count(group => not is_equal(thinned, group)) <= fewest_unequal(drawing, groups)
}

// The force's line goes through the shear centers of the section as drawn, and of a hidden mix
// whose groups are equal. The limits are tight, so few other mixes meet them. Returns whether one
// that does has each group at its thinnest wall.
fn expect_equal_groups_found(seed: u64) -> Bool {
  var rng = random.new(seed)
  section = random_chain(edit rng, 4 + rng.below(5))
  var walls =
    section.strips.map(_ => Wall { drawn: 2_000_000 + 500_000 * rng.below(7), minimum: 1_000_000 })
  groups = add_groups(edit walls, edit rng)
  unloaded = unloaded_design(section, walls, step: 100_000)
  var mix = unloaded.drawn(), plain = unloaded.drawn()
  for group in groups {
    most = thinnest(unloaded.drawn(), group)
    pick = most - 100_000 * rng.below(11)
    for wall in group { (mix[wall], plain[wall]) = (pick, most) }
  }

  both = [mix, unloaded.drawn()]
  centers =
    both.map(thicknesses => unloaded.analyze(thicknesses).properties.shear_center.scale(1e6))
  at = Point { x: centers[0].x.to_int_clamped(), y: centers[0].y.to_int_clamped() }
  along = centers[1] - centers[0]
  force = along.scale(2000.0 / (1.0 + along.dot(along).sqrt()))
  cases: List<LoadCase> = [LoadCase { name: "", shear: Shear { force, at }, moment_x: 100.0 }]
  limits = Limits { stress: least_limits(unloaded, cases, both).stress, twist: 0.05 }

  drawing = Design { ..unloaded, duty: Duty { limits, cases } }
  thinned = thin_as_usual(drawing) else panic("it meets its limits as drawn")
  expect is_adequate(drawing, mix) and is_adequate(drawing, thinned)
  expect groups.all(group => is_equal(thinned, group))
  is_adequate(drawing, plain)
}

// The seeds are fixed, since a search can't be sure of every section.
test "groups are made equal even where coming down to their thinnest walls breaks a limit" {
  set_time_limit(120s)
  expect List
      .filled_by(30, seed => expect_equal_groups_found(u64(seed)))
      .count(is_easy => not is_easy)
    >= 15
}

// Here too there's no annealing, and so no repair of a start that breaks a limit.
test "with mirrored groups, it's no heavier than any adequate mirrored mix that keeps them equal" (
  seed: u64,
) {
  set_time_limit(120s)
  mirrored = random_mirrored_design(seed, most_strips: 8, most_mixes: 1e5)
    .with_groups(seed)
    .cut_into(each(0, 8), seed)
  (drawing, _) = if seed % 2 == 0 {
    mirrored.with_tight_mix(seed)
  } else {
    mirrored.with_buckling_mix(seed, room: 1.3)
  }

  thinned = thin_fully(drawing, trials: 0) else panic("it meets its limits as drawn")
  expect is_adequate(drawing, thinned)
  for _, group in List
      .filled_by(thinned.size, wall => wall)
      .group_by(wall => drawing.walls[wall].group else "wall {wall}") {
    expect group.all(wall => thinned[wall] == thinned[group[0]])
  }

  least = area(drawing, thinned) / 1.000_001
  for number in 0..mirrored.mix_count() {
    mix = mirrored.mix(number)
    expect area(drawing, mix) >= least or not is_adequate(drawing, mix)
  }
}
