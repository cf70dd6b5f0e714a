// Reads the table of walls back as an engineer would. The proofs stop before it's printed.
import random
import ./beam { Beam }
import ./input
import ./shapes { is_close, random_section }
import ./thinning

// Thicknesses are in mm, as they're written.
data StripLine { name: Text, ends: Text, drawn: Text, minimum: Text }

fn file_of(joints: Str, strips: [StripLine], cases: [Text], limits: Str) -> Text {
  lines = strips.map(strip => "strip {strip.name} {strip.ends} {strip.drawn} min {strip.minimum}")
  (lines + cases + ["{joints}{limits}"]).join("\n")
}

// What one case does, in a file that has no others. Returns the twist, and each wall's stress.
fn respond(joints: Str, strips: [StripLine], load: Str) -> (F64, Map<Text, F64>) {
  alone = input.parse(file_of(joints, strips, [load], "limits stress 1 twist 1")).design
  response = alone.analyze(alone.drawn()).responses[0]
  var stresses = Map<Text, F64>()
  for index, strip in alone.beam.section.strips { stresses[strip.name] = response.stresses[index] }
  (response.twist.abs(), stresses)
}

fn number(word: Str) -> F64 { word.to_float() else panic("{word} isn't a number") }

test "the printed walls meet the limits, and each has its worst stress in any case" (seed: u64) {
  var rng = random.new(seed), joints = ""
  section = random_section(seed)
  for joint in section.joints {
    joints.add("joint {joint.name} {joint.at.x}e-6 {joint.at.y}e-6\n")
  }

  var strips = section.strips.map(strip => StripLine {
    name: strip.name,
    ends: "j{strip.from} j{strip.to}",
    drawn: "{1000 + rng.below(3000)}e-3",
    minimum: "{300 + rng.below(1200)}e-3",
  })

  rng.shuffle(edit strips)
  names = ["wind", "crane", "snow"]
  cases = names.map(name => {
    amounts = List.filled_by(4, _ => rng.below(1000) - 500)
    "case {name} shear {amounts[0]} 9 at 0 30 moment-x {amounts[1]} moment-y {amounts[2]} axial {amounts[3]}"
  })

  var most_stress = 0.0, most_twist = 1e-6
  for load in cases {
    (twist, stresses) = respond(joints, strips, load)
    most_twist = max(most_twist, 3.0 * twist)
    for _, stress in stresses { most_stress = max(most_stress, 1.5 * stress) }
  }

  limits = "limits stress {most_stress} twist {most_twist}\nthinning step 0.127"
  drawing = input.parse(file_of(joints, strips, cases, limits))
  extrusion = drawing.design
  thinned = thinning.thin(extrusion, trials: 20)?.analysis
  text = render(extrusion, drawing.listing, extrusion.analyze(extrusion.drawn()), thinned, false)

  // The columns are the wall, two thicknesses, and each stress with its case.
  rows = text.lines().map(line => line.words().list()).filter(words => {
    words.size == 7 and strips.any(strip => strip.name == words[0])
  })

  expect rows.map(row => row[0]) == strips.map(strip => strip.name[..])
  for index, strip in strips {
    (drawn, minimum) = (number(strip.drawn), number(strip.minimum))
    expect number(rows[index][1]) == drawn
    expect min(minimum, drawn) <= number(rows[index][2]) <= drawn
  }

  for (thickness, stress, name) in [(1, 3, 4), (2, 5, 6)] {
    printed =
      List.filled_by(strips.size, at => StripLine { ..strips[at], drawn: rows[at][thickness] })
    responses = cases.map(load => respond(joints, printed, load))
    expect responses.all(((twist, _)) => twist <= most_twist * (1.0 + 1e-10))
    for row in rows {
      by_case = responses.map(((_, stresses)) => stresses[row[0]])
      worst = by_case.max() else panic("there are three cases")
      expect worst <= most_stress * (1.0 + 1e-10) and row[stress] == worst.to_fixed(2)
      expect names.find(row[name]) is some(named) and by_case[named] == worst
    }
  }
}

test "a stress or a twist that's said to be over its limit is printed as over it" (seed: u64) {
  var rng = random.new(seed)
  (amount, excess) = (rng.float() + 0.1, 10.0.powi(-each(1..=9)))
  load = "case a torque {each(1.0, -1.0) * amount * 10.0.powi(rng.below(15) - 4)}"
  joints = "joint A 0 0\njoint B 60 0\n"
  strips = [StripLine { name: "bar", ends: "A B", drawn: "2", minimum: "1" }]
  (twist, stresses) = respond(joints, strips, load)
  limits = [stresses["bar"], twist].map(value => value / (1.0 + excess))

  drawing =
    input.parse(file_of(joints, strips, [load], "limits stress {limits[0]} twist {limits[1]}"))
  drawn = drawing.design.analyze(drawing.design.drawn())
  text = render(drawing.design, drawing.listing, drawn, none, false)
  lines = text.lines().filter(line => line.ends_with("over the limit."))
  expect lines.size == 2
  for index, line in lines {
    printed = number(line.words().list()[6]).abs()
    expect limits[index] < printed <= limits[index] * (1.0 + excess) * 1.000_05
  }
}

test "every limit reads back from its row, with the usual places unless those show zero" (
  seed: u64,
) {
  var rng = random.new(seed)

  // A limit that begins with 5 can be just where rounding turns from zero to the last place.
  limit = number("{each(1.0, 4.999_99, 5.0, 1.0 + 9.0 * rng.float())}e{each(-6..=11)}")
  strips = [StripLine { name: "bar", ends: "A B", drawn: "2", minimum: "1" }]
  limits = "limits stress {limit} twist {limit}"
  drawing = input.parse(file_of("joint A 0 0\njoint B 60 0\n", strips, ["case a axial 0"], limits))
  drawn = drawing.design.analyze(drawing.design.drawn())
  text = render(drawing.design, drawing.listing, drawn, none, false)
  row = text.lines().first_where(line => line.starts_with("(limit)")) else panic("there's a case")

  for (column, usual) in [(1, limit.to_fixed(2)), (2, limit.to_fixed(4))] {
    printed = row.words().list()[column]
    expect number(printed) > 0.0
    expect if number(usual) > 0.0 {
      printed == usual
    } else {
      is_close(number(printed), limit, 5e-5)
    }
  }
}

// The words of each row in the table of panels.
fn panel_rows(text: Str) -> List<List<Text>> {
  drawing = input.parse(text)
  drawn = drawing.design.analyze(drawing.design.drawn())
  render(drawing.design, drawing.listing, drawn, none, false)
    .lines()
    .filter(line => line.contains("both held") or line.contains("one free"))
    .map(line => line.words().map(word => "{word}"))
}

// The two loads are mirror images, and so are the same to the crown and to the sill.
test "a panel's worst case is the first in the file on a tie, however its sums were rounded" (
  seed: u64,
) {
  var rng = random.new(seed)
  (top, base, height) = (10 + rng.below(50), 60 + rng.below(50), 20 + rng.below(80))
  (first, second) = each(("east", "west"), ("west", "east"))
  rows = panel_rows("""
    joint A -{base}.3 0
    joint B {base}.3 0
    joint C {top}.7 {height}
    joint D -{top}.7 {height}
    strip sill A B 2.1
    strip crown C D 1.7
    strip right B C 1.3
    strip left D A 1.3
    limits stress 1e6 twist 1e6 buckling 2
    case {first} shear 700 -900 at 13 7 moment-y 310 moment-x -170
    case {second} shear -700 -900 at -13 7 moment-y -310 moment-x -170
    """)

  expect rows[0][5..] == [first, "sill"] and rows[1][5..] == [first, "crown"]
}

test "each printed usage is the panel's worst in any case, and each wall is in one panel" (
  seed: u64,
) {
  var rng = random.new(seed), joints = ""
  section = random_section(seed)
  if Beam(section).panels.is_empty() { return }
  for joint in section.joints {
    joints.add("joint {joint.name} {joint.at.x}e-6 {joint.at.y}e-6\n")
  }

  var strips = section.strips.map(strip => StripLine {
    name: strip.name,
    ends: "j{strip.from} j{strip.to}",
    drawn: "{500 + rng.below(1000)}e-3",
    minimum: "1",
  })

  rng.shuffle(edit strips)
  names = ["wind", "crane", "snow"]
  cases = names.map(name => {
    amounts = List.filled_by(3, _ => rng.below(1000) - 500)
    "case {name} shear {amounts[0]} 9 at 0 30 moment-x {amounts[1]} moment-y {amounts[2]}"
  })

  limits = "limits stress 1 twist 1 buckling 3"
  rows = panel_rows(file_of(joints, strips, cases, limits))
  alone = cases.map(load => panel_rows(file_of(joints, strips, [load], limits)))

  // The columns are the panel, its width, two words for its edges, its usage, a case and its walls.
  for index, row in rows {
    by_case = alone.map(others => number(others[index][4]))
    expect row[0] == "{index + 1}" and by_case.max() == number(row[4])
    expect names.find(row[5]) is some(named) and by_case[named] == number(row[4])
  }

  places =
    rows.map(row => row[6..].filter_map(wall => strips.find_where(line => line.name == wall)))
  expect places.is_sorted() and places.all(walls => walls.is_sorted())
  expect places.flat_map(walls => walls).sorted() == List.filled_by(strips.size, place => place)
}

test "a push that's larger by a rounding error is a wall's worst case, but not a panel's" {
  drawing = input.parse("""
    joint A 50 0
    joint B 0 0
    joint C 0 50
    strip foot A B 2
    strip leg B C 2
    limits stress 100 twist 1 buckling 1
    case first axial -1000
    case second axial -1000.000000001
    """)

  responses = drawing.design.analyze(drawing.design.drawn()).responses
  expect worst_case(drawing.listing, responses, 0) == 1
  expect worst_usage(drawing.listing, responses, 0).1 == 0
}
