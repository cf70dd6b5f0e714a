// The order of a file's lines never changes the thickness that a wall gets.
import random
import ./annealing
import ./beam { Beam }
import ./design { Thickness }
import ./designs { least_limits }
import ./geometry { to_mm }
import ./input
import ./loads { Limits }
import ./shapes { random_section }
import ./thinning

const hat: [u8] = embed "../test/mirrored/hat.txt"
const shuffled_hat: [u8] = embed "../test/mirrored/hat-shuffled.txt"

// Each wall's thickness, by its name. Without `trials`, it anneals for as long as the command does.
fn thinned_walls(text: Str, trials: Int? = none) -> Map<Text, Thickness>? {
  extrusion = input.parse(text).design
  thinned = try thinning.thin(extrusion, trials else annealing.usual_trials(extrusion))
  var walls = Map<Text, Thickness>()
  for index, strip in extrusion.beam.section.strips {
    walls[strip.name] = thinned.analysis.thicknesses[index]
  }

  walls
}

test "a hat gets the same walls when its lines are shuffled" {
  expect thinned_walls(hat.utf8_lossy()) == thinned_walls(shuffled_hat.utf8_lossy())
}

// A random section, with three load cases and no limits yet.
fn random_lines(seed: u64) -> List<Text> {
  var rng = random.new(seed), lines: List<Text> = ["thinning min 0.7 step 0.2"]
  section = random_section(seed)
  for joint in section.joints {
    lines.push("joint {joint.name} {to_mm(joint.at.x)} {to_mm(joint.at.y)}")
  }

  for strip in section.strips {
    (from, to) = (section.joints[strip.from].name, section.joints[strip.to].name)
    lines.push("strip {strip.name} {from} {to} {1.0 + 3.0 * rng.float()}")
  }

  for name in ["a", "b", "c"] {
    amounts = List.filled_by(4, _ => 1000.0 * (rng.float() - 0.5))
    shear = "shear {amounts[0]} {amounts[1]} at 10 30"
    lines.push("case {name} {shear} moment-x {amounts[2]} axial {amounts[3]}")
  }

  lines
}

// With the least room, the section has used up the allowance for rounding, so the last bits of a
// sum decide.
test "any section gets the same walls when its lines are shuffled" (seed: u64) {
  var rng = random.new(seed), lines = random_lines(seed)
  unlimited = input.parse(lines.join("\n") + "\nlimits stress 1e12 twist 1e12").design
  duty = unlimited.duty else panic("it has load cases")
  least =
    least_limits(unlimited, duty.cases, [unlimited.drawn()], Limits { stress: 0.0, twist: 1e-6 })

  room = each((1.0 + 2.0 * F64.epsilon()) / (1.0 + 1e-10), 1.0, 2.0)
  lines.push("limits stress {least.stress * room} twist {max(least.twist * room, 1e-6)}")
  walls = thinned_walls(lines.join("\n"), trials: 100)
  rng.shuffle(edit lines)
  expect walls is not none and thinned_walls(lines.join("\n"), trials: 100) == walls
}

// The modulus is what puts the section at its limit.
test "a section that's limited by buckling gets the same walls when its lines are shuffled" (
  seed: u64,
) {
  var rng = random.new(seed), lines = random_lines(seed)
  if Beam(random_section(seed)).panels.is_empty() { return }
  lines.push("limits stress 1e12 twist 1e12 buckling 100")
  soft = input.parse(lines.join("\n") + "\nmaterial E 1 G 26000").design
  usage = soft.analyze(soft.drawn()).responses.flat_map(response => response.usages).max()
    else panic("it has panels")

  room = each((1.0 + 8.0 * F64.epsilon()) / (1.0 + 1e-10), 1.0, 4.0)
  lines.push("material E {usage * room} G 26000")
  walls = thinned_walls(lines.join("\n"), trials: 100)
  rng.shuffle(edit lines)
  expect walls is not none and thinned_walls(lines.join("\n"), trials: 100) == walls
}

// Puts each strip in the group that `group_of` gives for its line's position, and adds limits that
// leave room to thin.
fn with_groups(lines: [Text], group_of: fn(Int) -> Text) -> List<Text> {
  unlimited = input.parse(lines.join("\n") + "\nlimits stress 1e12 twist 1e12").design
  stress = unlimited.analyze(unlimited.drawn()).responses.sum(response => response.peak_stress())
  grouped = List.filled_by(lines.size, index => {
    if lines[index].starts_with("strip") {
      "{lines[index]} {group_of(index)}"
    } else {
      lines[index]
    }
  })

  grouped + ["limits stress {stress} twist 1e12"]
}

test "a section gets the same walls when its lines are shuffled and its groups are renamed" (
  seed: u64,
) {
  var rng = random.new(seed)
  lines = random_lines(seed)
  count = 1 + rng.below(5)
  walls = thinned_walls(with_groups(lines, line => "group {line % count}").join("\n"), trials: 100)
  var renamed = with_groups(lines, line => "group {9 - line % count}")
  rng.shuffle(edit renamed)
  expect walls is not none and thinned_walls(renamed.join("\n"), trials: 100) == walls
}

test "a strip that's alone in its group is thinned as if it had none" (seed: u64) {
  lines = random_lines(seed)
  walls = thinned_walls(with_groups(lines, _ => "").join("\n"), trials: 100)
  alone = with_groups(lines, line => "group {line}")
  expect walls is not none and thinned_walls(alone.join("\n"), trials: 100) == walls
}
