// Thinning a section whose walls are in groups.
import random
import ./design { Design, Duty, Groups, Thickness, Wall }
import ./designs {
  area, group_names, is_adequate, least_limits, random_case, random_chain, thin_fully,
  unloaded_design, with_buckling, with_random_duty,
}
import ./geometry { Point }
import ./input
import ./loads { Limits, LoadCase, Shear }
import ./mirrored_designs { random_mirrored_design }
import ./shapes { random_section }

// A bar in two halves of 50 mm, which are in one group. Each N of pull needs 0.01 mm².
fn thinned_halves(left: Str, right: Str, pull: Int) -> List<Thickness> {
  thin_fully(
    input.parse("""
      joint A -50 0
      joint B 0 0
      joint C 50 0
      strip a A B {left} group bar
      strip b B C {right} group bar
      limits stress 100 twist 1
      case pull axial {pull}
      """).design
  )
}

test "a group goes no lower than its largest minimum, and no higher than its thinnest wall" {
  expect thinned_halves("4", "3", 10_400) == [1_100_000, 1_100_000]
  expect thinned_halves("4 min 1.55", "3", 10_400) == [1_600_000, 1_600_000]
  expect thinned_halves("4", "2 min 3", 10_400) == [2_000_000, 2_000_000]
  expect thinned_halves("4", "3.175", 31_500) == [3_175_000, 3_175_000]
  expect thinned_halves("4 min 3.15", "3.175", 10_400) == [3_175_000, 3_175_000]
}

test "a group that can't have one thickness is left as drawn" {
  expect thinned_halves("4 min 3.5", "3", 10_400) == [4_000_000, 3_000_000]
  expect thinned_halves("4", "0.5", 1000) == [4_000_000, 500_000]
  expect thinned_halves("4", "3", 31_000) == [4_000_000, 3_000_000]
}

// The bar needs 600 mm². It has 650, and making a group equal takes 100 from a, or 25 from b.
test "a group that has to stay as drawn doesn't stop another from being made equal" {
  bar = input.parse("""
    joint A 0 0
    joint B 50 0
    joint C 100 0
    joint D 150 0
    joint E 200 0
    strip a1 A B 5 group a
    strip a2 B C 3 group a min 3
    strip b1 C D 2.75 group b
    strip b2 D E 2.25 group b
    limits stress 100 twist 1
    case pull axial 60000
    """).design
  expect thin_fully(bar) == [5_000_000, 3_000_000, 2_000_000, 2_000_000]
}

// Gives two walls in three one of a few groups. Returns the walls of each, and each other by
// itself.
fn add_groups(edit design: Design, edit rng: random.Rng) -> List<List<Size>> {
  count = 1 + rng.below(design.walls.size / 2 + 1)
  var names = List<Text?>(), members = Map<Int, List<Size>>()
  for wall in 0..design.walls.size {
    number = if rng.below(3) == 0 { -1 - wall } else { rng.below(count) }
    names.push(if number >= 0 { "g{number}" } else { none })
    members.get_or_insert(number, []).push(wall)
  }

  design.groups = Groups(names)
  members.values()
}

fn thinnest(thicknesses: [Thickness], group: [Size]) -> Thickness {
  group.map(wall => thicknesses[wall]).min() else panic("a group has a wall")
}

fn is_equal(thicknesses: [Thickness], group: [Size]) -> Bool {
  group.all(wall => thicknesses[wall] == thicknesses[group[0]])
}

test "each group has one thickness or is as drawn, and none can lose another step" (seed: u64) {
  var rng = random.new(seed)
  section = random_section(seed)
  grain = each(1, 500_000)
  walls = section.strips.map(_ => Wall {
    drawn: 1_000_000 + rng.below(3_000_000) / grain * grain,
    minimum: 300_000 + rng.below(1_500_000),
  })

  step = 250_000
  var unloaded = unloaded_design(section, walls, step)
  groups = add_groups(edit unloaded, edit rng)
  drawing = with_buckling(with_random_duty(unloaded, seed), each(none, rng.float()))
  thinned = thin_fully(drawing, trials: 200)

  for group in groups {
    now = thinnest(thinned, group)
    if is_equal(thinned, group) {
      expect now % step == 0 or now == thinnest(drawing.drawn(), group)
      expect group.all(
        wall => now == walls[wall].drawn or walls[wall].minimum <= now < walls[wall].drawn
      )
    } else {
      expect group.all(wall => thinned[wall] == walls[wall].drawn)
    }

    next = if is_equal(thinned, group) { (now - 1) / step * step } else { now }
    if group.any(wall => next < thinned[wall] and next < walls[wall].minimum) { continue }
    var thinner = copy thinned
    for wall in group { thinner[wall] = next }
    expect not is_adequate(drawing, thinner)
  }
}

// Tries every choice of groups to bring down to their thinnest wall, with the others as drawn.
fn fewest_unequal(design: Design, groups: [List<Size>]) -> Int {
  var fewest = groups.size
  for choice in 0..1 << groups.size {
    var mix = design.drawn()
    for index, group in groups {
      if ((choice >> index) & 1) == 0 { continue }
      least = thinnest(mix, group)
      if group.any(wall => least < mix[wall] and least < design.walls[wall].minimum) { continue }
      for wall in group { mix[wall] = least }
    }

    if is_adequate(design, mix) {
      fewest = min(fewest, groups.count(group => not is_equal(mix, group)))
    }
  }

  fewest
}

// The stress limit is somewhere between what's needed as drawn and with every group brought down.
test "with up to eight groups drawn unequal, no more stay so than with any plain choice of them" (
  seed: u64,
) {
  set_time_limit(120s)
  var rng = random.new(seed)
  count = each(2 + rng.below(6), 8)
  section = random_chain(edit rng, 2 * count + rng.below(3))
  walls = section.strips.map(_ => Wall {
    drawn: 1_000_000 + rng.below(4_000_000),
    minimum: 300_000 + rng.below(1_200_000),
  })

  var strips = List.filled_by(walls.size, wall => Size(wall))
  rng.shuffle(edit strips)
  groups = List.filled_by(count, index => copy strips[2 * index..2 * index + 2])
  var unloaded = unloaded_design(section, walls, step: 250_000)
  var lightest = unloaded.drawn(), names = group_names(unloaded)
  for index, group in groups {
    least = thinnest(lightest, group)
    for wall in group { (names[wall], lightest[wall]) = ("g{index}", least) }
  }

  unloaded.groups = Groups(names)
  cases: List<LoadCase> = [each(LoadCase { name: "", axial: 1e4 }, random_case(edit rng))]
  stresses = [unloaded.drawn(), lightest].map(mix => least_limits(unloaded, cases, [mix]).stress)
  stress = stresses[0] + max(stresses[1] - stresses[0], 0.0) * rng.float()
  drawing = Design { ..unloaded, duty: Duty { limits: Limits { stress, twist: 1e12 }, cases } }

  thinned = thin_fully(drawing, trials: 50)
  expect groups.count(group => not is_equal(thinned, group)) <= fewest_unequal(drawing, groups)
}

// The force's line goes through the shear centers of the section as drawn, and of a hidden mix
// whose groups are equal. The limits are tight, so few other mixes meet them. Returns whether one
// that does has each group at its thinnest wall.
fn expect_equal_groups_found(seed: u64) -> Bool {
  var rng = random.new(seed)
  section = random_chain(edit rng, 4 + rng.below(5))
  walls =
    section.strips.map(_ => Wall { drawn: 2_000_000 + 500_000 * rng.below(7), minimum: 1_000_000 })
  var unloaded = unloaded_design(section, walls, step: 100_000)
  groups = add_groups(edit unloaded, edit rng)
  var mix = unloaded.drawn(), plain = unloaded.drawn()
  for group in groups {
    most = thinnest(unloaded.drawn(), group)
    pick = most - 100_000 * rng.below(11)
    for wall in group { (mix[wall], plain[wall]) = (pick, most) }
  }

  both = [mix, unloaded.drawn()]
  centers =
    both.map(thicknesses => unloaded.analyze(thicknesses).properties.shear_center.scale(1e6))
  at = Point { x: centers[0].x.to_int_clamped(), y: centers[0].y.to_int_clamped() }
  along = centers[1] - centers[0]
  force = along.scale(2000.0 / (1.0 + along.dot(along).sqrt()))
  cases: List<LoadCase> = [LoadCase { name: "", shear: Shear { force, at }, moment_x: 100.0 }]
  limits = Limits { stress: least_limits(unloaded, cases, both).stress, twist: 0.05 }

  drawing = Design { ..unloaded, duty: Duty { limits, cases } }
  thinned = thin_fully(drawing)
  expect is_adequate(drawing, mix)
  expect groups.all(group => is_equal(thinned, group))
  is_adequate(drawing, plain)
}

// The seeds are fixed, since a search can't be sure of every section.
test "groups are made equal even where coming down to their thinnest walls breaks a limit" {
  set_time_limit(120s)
  expect List
      .filled_by(30, seed => expect_equal_groups_found(u64(seed)))
      .count(is_easy => not is_easy)
    >= 15
}

// There's no annealing here, and so no repair of a start that breaks a limit.
test "no adequate mirrored mix that keeps mirrored groups equal is lighter than the result" (
  seed: u64,
) {
  set_time_limit(120s)
  mirrored = random_mirrored_design(seed, most_strips: 8, most_mixes: 1e5)
    .with_groups(seed)
    .cut_into(each(0, 8), seed)
  (drawing, _) = if seed % 2 == 0 {
    mirrored.with_tight_mix(seed)
  } else {
    mirrored.with_buckling_mix(seed, room: 1.3)
  }

  thinned = thin_fully(drawing, trials: 0)
  expect drawing.groups.all.all(group => is_equal(thinned, group.walls))

  least = area(drawing, thinned) / 1.000_001
  for number in 0..mirrored.mix_count() {
    mix = mirrored.mix(number)
    expect area(drawing, mix) >= least or not is_adequate(drawing, mix)
  }
}
