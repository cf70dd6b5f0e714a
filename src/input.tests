const bar = "joint A 0 0\njoint B 10 0\nstrip web A B 2\n"

// The message for a fourth line, after those of `bar`.
fn complaint(line: Str) -> Text {
  _ = parse(bar + line) catch Mistake(mistake) { return "{mistake.line_number}: {mistake.message}" }
  "accepted"
}

test "reads every kind of line, in any order" {
  Drawing { design: parsed, listing } = parse("""
    # An angle.
    case wind at 1 -2.5 shear 30 -40 torque 5 moment-x 6 moment-y 7 axial -8e3
    strip leg A B 1.5875 min 1.25  # a sixteenth of an inch

    strip foot C A 3
    joint A 0 0
    joint B 0 33.333333333333336
    joint C -20 0
    limits twist 0.5 stress 110
    material G 27000 density 2810 E 71700
    thinning step 0.05 min 0.8
    """)

  expect listing == Listing { joints: [0, 1, 2], strips: [1, 0], cases: [0] }
  expect parsed.beam.section.joints[1].at == Point { x: 0, y: 33_333_333 }
  expect parsed.beam.section.strips[0] == Strip { name: "foot", from: 2, to: 0 }
  expect parsed.walls
    == [Wall { drawn: 3_000_000, minimum: 800_000 }, Wall { drawn: 1_587_500, minimum: 1_250_000 }]
  expect parsed.step == 50_000
  expect parsed.material
    == Material { elastic_modulus: 71_700.0, shear_modulus: 27_000.0, density: 2810.0 }

  shear = Shear { force: Vector { x: 30.0, y: -40.0 }, at: Point { x: 1_000_000, y: -2_500_000 } }
  wind = LoadCase { name: "wind", shear, torque: 5.0, moment_x: 6.0, moment_y: 7.0, axial: -8000.0 }
  expect parsed.duty == Duty { limits: Limits { stress: 110.0, twist: 0.5 }, cases: [wind] }
}

test "only joints and strips are needed" {
  parsed = parse(bar.replace("\n", "\r\n")).design
  expect parsed.duty is none and parsed.material == Material {} and parsed.step == 100_000
  expect parsed.walls == [Wall { drawn: 2_000_000, minimum: 1_000_000 }]
  expect parsed.groups.all == [design.Group { name: none, walls: [0] }]
}

test "a line that's malformed is named" {
  expect complaint("wall x")
    == "4: expected joint, strip, case, limits, material or thinning, but found 'wall'"
  expect complaint("joint C 1") == "4: expected y in mm, but the line ends"
  expect complaint("joint C 1 2,5") == "4: expected y in mm, but found '2,5'"
  expect complaint("joint C 1 2 3") == "4: expected the end of the line, but found '3'"
  expect complaint("joint \u{1b}[2J 1 2")
    == "4: expected the joint's name, but found a control character"
  expect complaint("strip s A C 1") == "4: there's no joint named C"
  expect complaint("case c torqe 1")
    == "4: expected shear, at, torque, moment-x, moment-y or axial, but found 'torqe'"
}

test "nothing can be given twice" {
  expect complaint("joint A 5 5") == "4: 'joint A' was already given on line 1"
  expect complaint("strip web B A 1") == "4: 'strip web' was already given on line 3"
  expect complaint("thinning\nthinning") == "5: 'thinning' was already given on line 4"
  expect complaint("case c torque 1 torque 2") == "4: 'torque' is given twice"
}

test "a strip's group comes before or after its minimum, and may share a name with anything" {
  name = each("faces", "A", "web", "pull", "min", "group")
  options = each("group {name} min 1.5", "min 1.5 group {name}")
  loads = "limits stress 1 twist 1\ncase pull axial 1\n"
  parsed = parse(loads + bar.replace("A B 2", "A B 2 {options}")).design
  expect parsed.walls == [Wall { drawn: 2_000_000, minimum: 1_500_000 }]
  expect parsed.groups.all == [design.Group { name, walls: [0] }]
}

test "a strip has one group at most, which needs a name" {
  strip = "strip s A B 2 "
  expect complaint(strip + each("group", "min 1 group", "group # faces"))
    == "4: expected the group's name, but the line ends"
  expect complaint(strip + "group min 1") == "4: expected min or group, but found '1'"
  expect complaint(strip + each("group a group b", "group a min 1 group a"))
    == "4: 'group' is given twice"
}

test "a load or a limit that's incomplete isn't guessed at" {
  expect complaint("case c") == "4: case c has no load"
  expect complaint(each("case c shear 1 2", "case c axial 1 at 1 2"))
    == "4: a shear force and its point go together: shear FX FY at X Y"
  expect complaint("case c torque 1")
    == "4: load cases need limits, such as: limits stress 110 twist 0.5"
  expect complaint("limits stress 1") == "4: the limits need a twist"
  expect complaint("limits twist 1") == "4: the limits need a stress"
}

test "numbers have to be in range" {
  expect complaint("strip s A B 0")
    == "4: expected a thickness in mm, from 0.001 to 1000000, but found '0'"
  expect complaint("joint C 1000000.1 0")
    == "4: expected x in mm, from -1000000 to 1000000, but found '1000000.1'"
  expect complaint("limits twist 1 stress {each("0", "-1", "nan", "inf", "1e999")}")
    .starts_with("4: expected a stress in MPa")
  expect complaint("joint C -1e6 1e6\nstrip s A C 0.001 min 1e6") == "accepted"
}

test "the safety factor for buckling runs from 1 to 100" {
  limits = "limits stress 1 twist 1 buckling "
  expect complaint(limits + each("1", "100")) == "accepted"
  for factor in ["0.999", "100.1", "-2"] {
    expect complaint(limits + factor)
      == "4: expected a safety factor, from 1 to 100, but found '{factor}'"
  }

  expect complaint(limits + "nan") == "4: expected a safety factor, but found 'nan'"
  expect complaint(limits) == "4: expected a safety factor, but the line ends"
  expect complaint(limits + "2 buckling 2") == "4: 'buckling' is given twice"
  expect complaint("limits buckle 2") == "4: expected stress, twist or buckling, but found 'buckle'"
}

test "buckling needs a held edge, unless there's no load case" {
  limits = "limits buckling 1.5 stress 1 twist 1\n"
  expect complaint(limits) == "accepted"
  expect complaint(limits + "case a axial 1")
    .starts_with("4: buckling can't be checked, since the section has no held edge")

  angle = parse(bar + limits + "case a axial 1\njoint C 0 9\nstrip leg A C 2").design
  expect angle.duty?.limits == Limits { stress: 1.0, twist: 1.0, buckling: 1.5 }
}

test "a comment that ends in a lone carriage return doesn't hide the next load case" {
  expect complaint("limits stress 100 twist 1\ncase a axial 100  # light\rcase b axial 1900")
    == "5: there's a line break other than LF or CR LF"
}

// These are all of Unicode's line breaks.
table Ending          | text: Str {
  lf                  | "\n"
  cr_lf               | "\r\n"
  cr                  | "\r"
  vertical_tab        | "\u{b}"
  form_feed           | "\u{c}"
  next_line           | "\u{85}"
  line_separator      | "\u{2028}"
  paragraph_separator | "\u{2029}"
}

test "however its lines end, a file is either refused or read whole" {
  lines =
    (bar + "limits stress 1 twist 1\ncase a axial 1\ncase b torque 1\nmaterial E 27 G 9").lines()
  (usual, odd) = (each(Ending.all), each(Ending.all))
  (odd_line, comment) = (each(0..lines.size), each("", " ", "#", " # in N·m"))
  var text = ""
  for index, line in lines {
    ending = if index == odd_line { odd } else { usual }
    text.add("{line}{comment}{ending.text}")
  }

  drawing = parse(text) catch _ {
    expect not [usual, odd].all(ending => ending is :lf | :cr_lf)
    return
  }

  (found, whole) = (drawing.design, parse(lines.join("\n")).design)
  expect found.walls == whole.walls
    and found.duty == whole.duty
    and found.material == whole.material
}

// A whole file, with this as its second line.
fn around(line: Str) -> Text {
  "limits stress 1 twist 1\n{line}\n{bar}joint C 0 9\nstrip leg A C 2\n"
}

// The walls and loads that are read with this line, or the number of the line that's refused.
type Reading = used(List<Wall>, Duty?) | refused(Int)

fn reading(line: Str) -> Reading {
  parsed = parse(around(line)).design catch Mistake(mistake) {
    return :refused(mistake.line_number)
  }

  :used(parsed.walls, parsed.duty)
}

const lines_with_options: List<Text> = [
  "strip s B C 3 group web min 2.9",
  "strip s B C 3 min 2.9 group web",
  "case group torque 900 axial 100",
  "case wind shear 1 2 at 3 4",
  "thinning min 1.5 step 0.2",
]

// These are all the spaces in Unicode that aren't in ASCII, including those with no width.
const special_spaces = "\u{a0}\u{1680}\u{180e}\u{2000}\u{2001}\u{2002}\u{2003}\u{2004}\u{2005}\u{2006}\u{2007}\u{2008}\u{2009}\u{200a}\u{200b}\u{202f}\u{205f}\u{3000}\u{feff}"

test "whatever spaces are between its words, a line is either refused or read whole" {
  (line, special) = (each(lines_with_options), each(special_spaces.char_list()))
  (words, whole) = (line.words().list(), reading(line))
  expect whole is :used(_, _)
  for choice in 1..1 << words.size {
    var text = ""
    for index, word in words {
      text.add(if ((choice >> index) & 1) == 1 { "{word}{special}" } else { "{word} " })
    }

    expect reading(text) == :refused(2)
    expect reading(text.replace("{special}", "\t")) == whole
    expect reading("{line} #{text}") == whole
  }
}

test "a # starts a comment wherever it is, unless it's at the end of a group's name" {
  words = each(lines_with_options).words().list()
  (last, space, comment) = (each(0..words.size), each("", " ", "\t"), each("#", "#1", "# a#b"))
  (before, after) = (words[..last + 1].join(" "), words[last + 1..].join(" "))
  is_in_name = words[last] == "web" and space.is_empty()
  expect reading("{before}{space}{comment} {after}")
    == if is_in_name { :refused(2) } else { reading(before) }
}

// G is E / (2 + 2ν), and Poisson's ratio ν is from 0 to 0.5 for any ordinary material.
test "a modulus is only filled in where that makes a real material, and a given one is kept" {
  elastic: F64? =
    each(none, 1e-6, 3000.0, 51_999.999, 52_000.0, 70_000.0, 78_000.0, 78_000.001, 200_000.0, 1e12)
  shear: F64? =
    each(none, 1e-6, 1100.0, 22_999.999, 23_000.0, 27_000.0, 34_500.0, 34_500.001, 79_000.0, 1e12)
  var options = List<Text>()
  if elastic is some(value) { options.push("E {value}") }
  if each(false, true) { options.push("density 2700") }
  if shear is some(value) { options.push("G {value}") }
  if each(false, true) { options.reverse() }

  line = "material {options.join(" ")}"
  whole = Material { elastic_modulus: elastic else 69_000.0, shear_modulus: shear else 26_000.0 }
  poisson_ratio = whole.elastic_modulus / (2.0 * whole.shear_modulus) - 1.0
  if (elastic is not none and shear is not none) or 0.0 <= poisson_ratio <= 0.5 {
    expect parse(bar + line).design.material == whole
  } else {
    expect complaint(line).starts_with("4: give both E and G")
  }
}
