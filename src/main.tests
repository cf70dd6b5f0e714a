// These tests run the real main on a simulated machine.
import random
import server/scenarios { CommandResult, run_command, start_command }

const readme: [u8] = embed "../README.md"
const rail: [u8] = embed "../examples/rail.txt"

// Each NAME.txt has its report in NAME.report.
const unloaded_samples = embed "../test/unloaded/"
const mirrored_samples = embed "../test/mirrored/"
const touching_samples = embed "../test/touching/"
const buckling_samples = embed "../test/buckling/"
const group_samples = embed "../test/groups/"

const tube = """
  joint A 0 0
  joint B 100 0
  joint C 100 50
  joint D 0 50
  strip floor A B 2
  strip right B C 2
  strip roof C D 2
  strip left D A 2

  """

fn with_tool(scene: fn()) {
  scenarios.run(main, autostart: false, files: [("tube", tube)], scene)
}

fn refused(message: Str) -> CommandResult {
  CommandResult { exit_code: 2, stderr: "twist: {message}\n" }
}

fn sample(folder: [(Str, [u8])], name: Str) -> Text {
  file = folder.first_where(file => file.0 == name) else panic("no such sample")
  file.1.utf8_lossy()
}

// ## The command line, and input that's refused

test "the help lists every option" with scenarios {
  help = """
    usage: twist [options] FILE
    Finds the stiffness, shear center and stresses of a thin-walled section, and thins its walls.
      FILE        the section and its loads, or - for standard input
      --flows     also print the shear flow along each wall, in each load case
      --as-drawn  analyze the section without thinning it
      -h, --help

    """
  with_tool(() => {
    for option in ["--help", "-h"] { expect run_command(option) == CommandResult { stdout: help } }
  })
}

test "a reader that goes away ends the tool with 141" with scenarios {
  arguments = each("tube", "--help")
  with_tool(() => {
    process = start_command(arguments)
    process.close_output()
    expect process.wait_for_exit(1m) == 141
  })
}

test "input that's refused gets a message, and no report" with scenarios {
  with_tool(() => {
    expect run_command("-", input: tube + "strip up A C 1\nstrip down B D 1")
      == refused("strips up and down cross or touch away from a joint that they share")
    expect run_command("-", input: tube + "joint E 5 5\njoint F 9 9\nstrip loose E F 1")
      == refused("the section is in separate pieces: no strips lead from joint A to joint E")
    expect run_command("-", input: tube + "joint E 5")
      == refused("line 9: expected y in mm, but the line ends")
    expect run_command("-", input: "") == refused("the section has no strips")
    expect run_command("x") == refused("\"x\": no such file or folder")
    expect run_command("--help").stdout.contains("usage")
  })
}

test "a minimum or a load isn't lost in a name" with scenarios {
  limits = "limits stress 110 twist 1.5\n"
  with_tool(() => {
    marked = tube.replace("B C 2", "B C 3 group web#1 min 2.9")
    expect run_command("-", input: marked + limits + "case light torque 100")
      == refused("line 6: a group's name can't have a #, so put a space before a comment")
    expect run_command("-", input: tube + limits + "case wind\u{a0}torque\u{a0}900 axial 100")
      == refused("line 10: there's a no-break or other special space (U+00A0), so use a plain one")
  })
}

test "a plastic doesn't get aluminum's other modulus" with scenarios {
  loads = "\nlimits stress 110 twist 0.5\ncase drive torque 100"
  with_tool(() => {
    for material in ["material E 3000", "material density 1400 G 1100"] {
      expect run_command("-", input: tube + material + loads) == refused(
        "line 9: give both E and G, since with aluminum's for the other, E isn't 2 to 3 times G"
      )
    }

    both = run_command("-", input: tube + "material E 3000 G 1100" + loads)
    expect both.exit_code == 1 and both.stdout.contains("twists the beam by 7.8037 °/m")
  })
}

test "damaged input is read or refused, and never panics" (position: u16, new_byte: u8?) {
  var damaged = copy rail
  index = Int(position) % damaged.size
  if new_byte is some(byte) { damaged[index] = byte } else { damaged.truncate(index) }
  Drawing { design: extrusion, listing } = input.parse(damaged.utf8_lossy()) catch _ { return }
  drawn = extrusion.analyze(extrusion.drawn())
  expect report.render(extrusion, listing, drawn, none, show_flows: true).contains("Shear center")
}

// ## The report

// The numbers were worked out by hand, from the formulas in bending.tests and loads.tests.
test "a section with no loads gets its cells and its properties" with scenarios {
  expected = """
    4 strips, 4 joints, 1 closed cell

    Cell  Area (mm²)  Joints, counterclockwise
    1         5000.0  A B C D

    Property                               as drawn
    Area (mm²)                               600.00
    Mass (kg/m)                              1.6200
    Centroid x (mm)                          50.000
    Centroid y (mm)                          25.000
    Shear center x (mm)                      50.000
    Shear center y (mm)                      25.000
    Ixx (mm⁴)                                291800
    Iyy (mm⁴)                                833400
    Ixy (mm⁴)                                     0
    Torsion constant J (mm⁴)                 667467
    Strong axis, from x (°)                   90.00
    Bending stiffness, strong axis (N·m²)     57505
    Bending stiffness, weak axis (N·m²)       20134
    Twisting stiffness GJ (N·m²)              17354

    """
  with_tool(() => {
    expect run_command("tube") == CommandResult { stdout: expected }
    expect run_command("-", input: tube) == CommandResult { stdout: expected }
    expect run_command("-", input: "\u{feff}" + tube) == CommandResult { stdout: expected }
  })
}

// The file has a byte order mark, tabs, and CR LF at the ends of its lines.
test "a duct that stands inside a box is a cell of its own" with scenarios {
  duct = sample(unloaded_samples, "duct.txt")
  scenarios.run(main, autostart: false, files: [("duct.txt", duct)], () => {
    expect run_command("duct.txt")
      == CommandResult { stdout: sample(unloaded_samples, "duct.report") }
  })
}

test "an equal angle's strong axis is its line of symmetry, wherever it's drawn" with scenarios {
  angle = "joint A 950 -20\njoint B 900 -20\njoint C 900 30\nstrip a A B 0.01\nstrip b B C 0.01"
  with_tool(() => {
    words = run_command("-", input: angle).stdout.words().list().join(" ")
    expect words.starts_with("2 strips, 3 joints, 0 closed cells Property")
    expect words.contains("Shear center x (mm) 900.000 Shear center y (mm) -20.000")
    expect words.contains("Strong axis, from x (°) 45.00")
  })
}

// By hand, Ixx is 291,800 mm⁴. So the flow is V Q / Ixx, where Q is 2,500 mm³ at a corner and 3,125
// mm³ at the middle of a side. The torque adds 10 N/mm all around, less the 0.12% that the walls
// carry as flat bars.
test "--flows prints the shear flows, and --as-drawn thins nothing" with scenarios {
  loads = "limits stress 100 twist 1\ncase lift shear 0 2918 at 50 0 torque 100"
  with_tool(() => {
    result = run_command("--flows --as-drawn -", input: tube + loads)
    expect result.exit_code == 0 and not result.stdout.lower_ascii().contains("thinned")
    expect result.stdout.contains("""
      Shear flow (N/mm) in case lift
                          Start    Middle       End
      Wall   Positive  as drawn  as drawn  as drawn
      floor  A → B       -15.01      9.99     34.99
      right  B → C        34.99     41.24     34.99
      roof   C → D        34.99      9.99    -15.01
      left   D → A       -15.01    -21.26    -15.01
      """)
  })
}

test "the report follows the order of the file, and not of the names" with scenarios {
  loads = "limits stress 100 twist 1\ncase push axial -1\ncase pull axial 1"
  with_tool(() => {
    result = run_command("--as-drawn -", input: "strip web A C 2\n" + tube + loads)
    words = result.stdout.words().list().join(" ")
    expect words.contains("1 2500.0 A C D 2 2500.0 C A B")
    expect words.contains("push 0.00 0.0000 pull 0.00 0.0000")
    expect words.contains("web 2.00 0.00 push floor 2.00 0.00 push")
  })
}

test "a small limit isn't printed as zero" with scenarios {
  bar = "joint a 0 0\njoint b 100 0\nstrip s a b 4\n"
  with_tool(() => {
    result = run_command("-", input: bar + "limits stress 100 twist 0.00002\ncase pull axial 10000")
    expect result.exit_code == 0
    expect result.stdout.contains("""
                 Stress (MPa)  Stress (MPa)  Twist (°/m)  Twist (°/m)
      Load case      as drawn       thinned     as drawn      thinned
      pull              25.00        100.00       0.0000       0.0000
      (limit)          100.00        100.00   2.0000e-05   2.0000e-05
      """)
  })
}

test "results are finite at the ends of every range" {
  set_time_limit(120s)
  (near, far) = each(("0", "0.000001"), ("999999.999999", "1e6"), ("-1e6", "1e6"))
  (first, second) = (each("0.001", "1e6"), each("0.001", "1e6"))
  (load, limit, modulus) = (each("1e-300", "-1e12"), each("1e-6", "1e12"), each("1e-6", "1e12"))
  more = each("", "joint C {near} {far}\nstrip b B C {second}\nstrip c C A {first}")
  buckling = if more.is_empty() { "" } else { each("", "buckling 100") }
  Drawing { design: extrusion, listing } = input.parse("""
    joint A {near} {near}
    joint B {far} {far}
    strip a A B {first}
    {more}
    material E {modulus} G {modulus} density {modulus}
    limits stress {limit} twist {limit} {buckling}
    thinning min 0.001 step 0.001
    case all shear {load} {load} at -1e6 1e6 torque {load} moment-x {load} axial {load}
    """)

  drawn = extrusion.analyze(extrusion.drawn())
  thinned = thinning.thin(extrusion, trials: 50)?.analysis
  text = report.render(extrusion, listing, drawn, thinned, show_flows: true).lower_ascii()
  expect not text.contains("nan") and not text.contains("inf")
}

// ## At and over the limits

test "a section that's exactly at its limit passes, and is left as it is" with scenarios {
  with_tool(() => {
    result = run_command("-", input: tube + "limits stress 100 twist 1\ncase pull axial 60000")
    expect result.exit_code == 0
    expect result.stdout.ends_with("meets its limits as drawn, but no wall could be thinned.\n")
  })
}

// In floats, 23,000 N over 100 mm times 2.3 mm comes to a little more than 100 MPa.
test "rounding doesn't push a section that's exactly at its limit over it" with scenarios {
  bar = "limits stress 100 twist 1\ncase a axial 23000\njoint A 0 0\njoint B 100 0\nstrip bar A B "
  with_tool(() => {
    for drawn in ["2.30", "4.00"] {
      result = run_command("-", input: bar + drawn)
      expect result.exit_code == 0 and not result.stdout.contains("over the limit")
      expect result.stdout.words().list().join(" ").contains("bar {drawn} 2.30 ")
    }
  })
}

test "a section that's over its limits is told which, and exits with 1" with scenarios {
  loads = "limits stress 100 twist 1\ncase wrench torque -500\ncase bend moment-x 1150"
  with_tool(() => {
    result = run_command("-", input: tube + loads)
    expect result.exit_code == 1
    expect result.stdout.ends_with("""

      Case wrench twists the beam by -1.6508 °/m, which is over the limit.
      Case bend stresses wall floor to 102.47 MPa, which is over the limit.
      Case bend stresses wall roof to 102.47 MPa, which is over the limit.
      The section fails as drawn, so no wall was thinned.

      """)
  })
}

test "a stress that's over by a hair is printed with enough digits to show it" with scenarios {
  with_tool(() => {
    result = run_command("-", input: tube + "limits stress 100 twist 1\ncase pull axial 60000.6")
    expect result.stdout.contains("stresses wall roof to 100.001 MPa, which is over the limit.")
  })
}

// ## Thinning

// The stress is the force over the area. The roof is held at 2 mm, and the rest reach their
// minimum.
test "each wall's stress is printed before and after it's thinned" with scenarios {
  loads = "limits stress 100 twist 1\ncase pull axial 12000\ncase push axial -24000"
  with_tool(() => {
    result = run_command("-", input: tube.replace("C D 2", "C D 2 min 2") + loads)
    expect result.exit_code == 0
    expect result.stdout.ends_with("""

                 Stress (MPa)  Stress (MPa)  Twist (°/m)  Twist (°/m)
      Load case      as drawn       thinned     as drawn      thinned
      pull              20.00         30.00       0.0000       0.0000
      push              40.00         60.00       0.0000       0.0000
      (limit)          100.00        100.00       1.0000       1.0000

             Thick (mm)  Thick (mm)  Stress (MPa)           Stress (MPa)
      Wall     as drawn     thinned      as drawn  in case       thinned  in case
      floor        2.00        1.00         40.00  push            60.00  push
      right        2.00        1.00         40.00  push            60.00  push
      roof         2.00        2.00         40.00  push            60.00  push
      left         2.00        1.00         40.00  push            60.00  push

      Thinned 3 of 4 walls, which saves 33.3% of the mass.
      Every load case still meets the stress and twist limits. Buckling isn't checked.

      """)
  })
}

test "README.md shows its example's file and report as they are" with scenarios {
  set_time_limit(120s)
  page = readme.utf8_lossy().lines().map(line => "{line.trim_prefix("    ")}\n").join("")
  with_tool(() => {
    result = run_command("-", input: rail.utf8_lossy())
    expect result.exit_code == 0 and result.stderr.is_empty()
    expect page.contains("\n\n{rail.utf8_lossy()}\n") and page.contains("\n\n{result.stdout}\n")
  })
}

// Every lighter mix was tried for each of these, and none is adequate.
test "hats and a lipped channel get their lightest mixes" {
  set_time_limit(120s)
  name = each(
    "hat",
    "hat-shuffled",
    "hat-loose-twist",
    "hat-on-its-side",
    "hat-two-cases",
    "lipped-channel",
  )
  Drawing { design: extrusion, listing } = input.parse(sample(mirrored_samples, "{name}.txt"))
  drawn = extrusion.analyze(extrusion.drawn())
  thinned = thin_and_analyze(extrusion) else panic("it meets its limits as drawn")
  expect not thinned.is_cut_short
  expect report.render(extrusion, listing, drawn, thinned.analysis, show_flows: false)
    == sample(mirrored_samples, "{name}.report")
}

// ## Joints that are near a wall

test "a web that stops a hair short of a wall gets a warning, and a real gap doesn't"
    with scenarios {
  with_tool(() => {
    expect run_command("-", input: tube + "joint E 30 49.97\nstrip web A E 1").stdout
      .starts_with("""
        5 strips, 5 joints, 1 closed cell
        Warning: joint E is only 0.030 mm from strip roof, but isn't joined to it.
        """)

    expect run_command("-", input: tube + "joint E 30 49.8\nstrip web A E 1").stdout
      .contains("Warning: joint E touches the metal of strip roof, but isn't joined to it.")

    for joint in ["joint E 30 48.9", "joint E -30 0.01"] {
      result = run_command("-", input: tube + "{joint}\nstrip web A E 1")
      expect result.exit_code == 0 and not result.stdout.contains("Warning")
    }
  })
}

test "a slit of exactly 0.1 mm gets no warning" with scenarios {
  slit = "joint E 10.1 50\njoint F 10 50\nstrip lip C E 2\n"
  with_tool(() => {
    result = run_command("-", input: tube.replace("roof C D", "roof D F") + slit)
    expect result.exit_code == 0 and not result.stdout.contains("Warning")
  })
}

test "a joint that touches a wall's metal gets a warning, and a bead or a corner doesn't"
    with scenarios {
  (name, arguments) = each(
    ("web-to-face", "--as-drawn -"),
    ("tube-to-face", "-"),
    ("near-and-clear", "-"),
    ("bead-corner-slit", "-"),
    ("apex-and-tip", "-"),
    ("web-to-slope", "-"),
  )
  with_tool(() => {
    expect run_command(arguments, input: sample(touching_samples, "{name}.txt"))
      == CommandResult { stdout: sample(touching_samples, "{name}.report") }
  })
}

// The area is what this box was thinned to before there was a warning for it.
test "a warning goes by the walls as drawn, and changes no thickness or exit code" with scenarios {
  box = sample(touching_samples, "web-to-face.txt")
  warning = "Warning: joint F touches the metal of strip roof"
  with_tool(() => {
    thinned = run_command("-", input: box)
    expect thinned.exit_code == 0 and thinned.stdout.contains(warning)
    expect thinned.stdout.words().list().join(" ").contains("Area (mm²) 1315.5 742.35")

    overloaded = run_command("-", input: box.replace("stress 110", "stress 70"))
    expect overloaded.exit_code == 1 and overloaded.stdout.contains(warning)
  })
}

// ## Buckling

test "with buckling, the report has each case's usage and each panel" with scenarios {
  set_time_limit(120s)
  (name, arguments, exit_code) = each(
    ("box", "-", u8(0)),
    ("i-beam", "-", u8(0)),
    ("triangle", "-", u8(0)),
    ("failing-channel", "-", u8(1)),
    ("thin-box", "-", u8(1)),
  )
  with_tool(() => {
    expect run_command(arguments, input: sample(buckling_samples, "{name}.txt"))
      == CommandResult { exit_code, stdout: sample(buckling_samples, "{name}.report") }
  })
}

// The wide walls buckle at 4 × 0.9 × 69,000 × (2 / 100)² = 99.36 MPa, which is 59,616 N.
test "a usage that's over by a hair is printed with enough digits to show it" with scenarios {
  loads = "limits stress 100 twist 1 buckling 1\ncase push axial -59616.059616"
  with_tool(() => {
    result = run_command("--as-drawn --flows -", input: tube + loads)
    expect result.exit_code == 1 and result.stdout.contains("Shear flow (N/mm) in case push")
    expect result.stdout.ends_with("""

      Case push takes panel 1 to 1.000001 times its buckling limit.
      Case push takes panel 3 to 1.000001 times its buckling limit.
      The section fails as drawn, so no wall was thinned.

      """)
  })
}

test "buckling is refused with no held edge or a bad factor, and is ignored with no load case"
    with scenarios {
  bar = "joint A 0 0\njoint B 40 0\njoint C 100 0\nstrip one A B 4\nstrip two B C 4\n"
  limits = "limits stress 110 twist 1 buckling 1.5\n"
  with_tool(() => {
    expect run_command("-", input: bar + limits + "case push axial -2000\n") == refused(
      "line 6: buckling can't be checked, since the section has no held edge: no fork, and no corner of 8° or more"
    )

    expect run_command(
      "-",
      input: sample(buckling_samples, "box.txt").replace("buckling 2", "buckling 0.9"),
    ) == refused("line 9: expected a safety factor, from 1 to 100, but found '0.9'")

    for section in [bar, tube] {
      expect run_command("-", input: section + limits) == run_command("-", input: section)
    }
  })
}

// ## Shallow bends

fn shallow_warning(place: Str) -> Text {
  "twist: warning: the usages may be far too low, since a shallow bend counts as a held edge but may not hold: there's one at {place}\n"
}

// It turns by 7.6° at E, and by 8.6° at F.
test "a curved roof's panel runs through one bend, and ends at a shallow one" with scenarios {
  with_tool(() => {
    expect run_command("--as-drawn -", input: sample(buckling_samples, "curved-roof.txt"))
      == CommandResult {
        stdout: sample(buckling_samples, "curved-roof.report"),
        stderr: shallow_warning("1 joint, which is F"),
      }
  })
}

test "a section that fails as drawn still gets the warning of a shallow bend" with scenarios {
  with_tool(() => {
    expect run_command("-", input: sample(buckling_samples, "bent-sheet.txt")) == CommandResult {
      exit_code: 1,
      stdout: sample(buckling_samples, "bent-sheet.report"),
      stderr: shallow_warning("1 joint, which is C"),
    }
  })
}

// A long tube of this size buckles as a whole at a third of the stress that it's thinned to.
test "a round tube's shallow bends get one warning, which changes nothing else" with scenarios {
  set_time_limit(120s)
  with_tool(() => {
    expect run_command("-", input: sample(buckling_samples, "round-tube.txt")) == CommandResult {
      stdout: sample(buckling_samples, "round-tube.report"),
      stderr: shallow_warning("36 joints, of which the first is j0"),
    }
  })
}

// A wall that runs to the right, and turns by a known angle at each joint. Some joints have a fin,
// and one always does. Returns its lines in a random order, and the joints that are shallow bends.
fn random_bent_wall(seed: u64) -> (List<Text>, Set<Text>) {
  var rng = random.new(seed), lines: List<Text> = ["joint j0 0 0"], shallow = Set<Text>()
  var x = 0.0, y = 0.0, heading = 0.0
  count = 2 + rng.below(8)
  fork = 1 + rng.below(count - 1)
  for index in 1..=count {
    length = 20.0 + 30.0 * rng.float()
    (x, y) = (x + length * heading.to_radians().cos(), y + length * heading.to_radians().sin())
    ends = if rng.below(2) == 0 { "j{index - 1} j{index}" } else { "j{index} j{index - 1}" }
    lines.extend(["joint j{index} {x} {y}", "strip s{index} {ends} 2"])
    if index == count { break }

    turn = [0.0, 7.999, 8.001, 20.0, 34.999, 35.001, 60.0][rng.below(7)]
    heading += if heading > 0.0 { -turn } else { turn }
    if index == fork or rng.below(5) == 0 {
      lines.extend(["joint tip{index} {x} {y + 30.0}", "strip fin{index} j{index} tip{index} 2"])
    } else if 8.0 <= turn < 35.0 {
      shallow.add("j{index}")
    }
  }

  rng.shuffle(edit lines)
  (lines, shallow)
}

test "a usage that rests on a shallow bend always comes with a warning, and no other does" (
  seed: u64,
) with scenarios {
  (lines, shallow) = random_bent_wall(seed)
  in_order = lines.filter_map(line => {
    name = try line.strip_prefix("joint ")?.cut(' ').0
    if shallow.has(name) { "{name}" } else { none }
  })

  (wall, limits) = (lines.join("\n"), "\nlimits stress 100 twist 1")
  with_tool(() => {
    for (load, exit_code) in [("-100", u8(0)), ("-1e9", u8(1))] {
      result =
        run_command("--as-drawn -", input: "{wall}{limits} buckling 2\ncase push axial {load}")
      expect result.exit_code == exit_code and not result.stdout.contains("shallow")
      match in_order {
        [] => expect result.stderr.is_empty()
        [only] => expect result.stderr.ends_with(" at 1 joint, which is {only}\n")
        [first, ..] => expect result.stderr.ends_with(
          " at {shallow.size} joints, of which the first is {first}\n"
        )
      }

      expect result.stderr.count("shallow") == min(shallow.size, 1)
    }

    for unchecked in ["{limits} buckling 2", "{limits}\ncase push axial -100"] {
      result = run_command("--as-drawn -", input: wall + unchecked)
      expect result.exit_code == 0 and result.stderr.is_empty()
    }
  })
}

// ## Groups

test "the walls of a group are thinned to one thickness" with scenarios {
  set_time_limit(120s)
  name = each("plank", "box-sides", "uneven-box", "hat-flats", "tight-box", "angle", "box-at-limit")
  with_tool(() => {
    expect run_command("-", input: sample(group_samples, "{name}.txt"))
      == CommandResult { stdout: sample(group_samples, "{name}.report") }
  })
}

test "--flows prints the flows in grouped walls, as drawn and thinned" with scenarios {
  set_time_limit(120s)
  with_tool(() => {
    expect run_command("--flows -", input: sample(group_samples, "two-cell-box.txt"))
      == CommandResult { stdout: sample(group_samples, "two-cell-box.report") }
  })
}

test "groups change nothing with --as-drawn" with scenarios {
  box = sample(group_samples, "uneven-box.txt")
  with_tool(() => {
    for text in [box, box.replace(" group all", "")] {
      expect run_command("--as-drawn -", input: text)
        == CommandResult { stdout: sample(group_samples, "uneven-box-as-drawn.report") }
    }
  })
}

test "a group with no name, or a second group, is refused with its line" with scenarios {
  box = sample(group_samples, "box-sides.txt")
  with_tool(() => {
    expect run_command("-", input: box.replace("B C 3 group sides", "B C 3 group"))
      == refused("line 6: expected the group's name, but the line ends")
    expect run_command("-", input: box.replace("D A 3 group sides", "D A 3 group sides group webs"))
      == refused("line 8: 'group' is given twice")
  })
}

fn group_warning(name: Str) -> Text {
  "twist: warning: group {name} is left as drawn, since no one thickness was found for its walls that's within their minimums, how they're drawn and the limits\n"
}

// There's metal to spare for making the faces equal, or else both the sides and the lips.
test "one group is left as drawn where that lets two others be equal" with scenarios {
  with_tool(() => {
    expect run_command("-", input: sample(group_samples, "lipped-box.txt")) == CommandResult {
      stdout: sample(group_samples, "lipped-box.report"),
      stderr: group_warning("faces"),
    }
  })
}

test "a group is left as drawn if one wall's minimum is above how another is drawn" with scenarios {
  with_tool(() => {
    expect run_command("-", input: sample(group_samples, "unequal-webs.txt")) == CommandResult {
      stdout: sample(group_samples, "unequal-webs.report"),
      stderr: group_warning("webs"),
    }
  })
}

// The webs' minimums allow them no one thickness, and the faces would be overstressed at 0.5 mm.
test "a group that's left as drawn gets a warning, and the other walls are still thinned"
    with scenarios {
  box = """
    joint A 0 0
    joint B 100 0
    joint C 100 50
    joint D 0 50
    joint E 110 0
    strip right B C 3 min 2.5 group webs
    strip left D A 2 group webs
    strip floor A B 4 min 0.5 group faces
    strip roof C D 0.5 group faces
    strip lip B E 2
    limits stress 100 twist 1
    case pull axial 60000
    """
  with_tool(() => {
    result = run_command("-", input: box)
    expect result.exit_code == 0 and result.stderr == group_warning("webs") + group_warning("faces")
    expect result.stdout.contains("Thinned 1 of 5 walls")
    expect run_command("--as-drawn -", input: box).stderr.is_empty()

    overloaded = run_command("-", input: box.replace("stress 100", "stress 50"))
    expect overloaded.exit_code == 1 and overloaded.stderr.is_empty()
  })
}
