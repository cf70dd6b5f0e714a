// Reads a section file. README.md gives its format.
import ./beam { Beam }
import ./design { Design, Duty, Groups, Thickness, Wall }
import ./fields { Fields, Mistake }
import ./geometry { Point, Vector }
import ./listing { Listing }
import ./loads { Limits, LoadCase, Material, Shear }
import ./section { Joint, Section, Strip }

// The design has its joints, strips and cases in order of their names. So it's the same however the
// lines were ordered, and so is each result, down to how its sums are rounded.
pub data Drawing { design: Design, listing: Listing }

// A strip as it's written. Its joints may come later in the file.
data StripLine {
  line_number: Int,
  name: Text,
  from: Text,
  to: Text,
  thickness: Thickness,
  minimum: Thickness?,
  group: Text?,
}

// The defaults are 1 mm and 0.1 mm.
data Thinning { minimum: Thickness = 1_000_000, step: Thickness = 100_000 }

// What has been read so far.
data Draft {
  joints: List<Joint> = [],
  strips: List<StripLine> = [],
  cases: List<LoadCase> = [],
  material: Material = Material {},
  thinning: Thinning = Thinning {},
  limits: Limits? = none,
  // The line on which each thing was given, by a title such as "joint A" or "limits".
  given_on: Map<Text, Int> = Map(),
}

// Fails with a Mistake in a line, or with the Refusal of the shape as a whole.
pub fn parse(text: Str) -> Drawing {
  var draft = Draft {}
  for index, line in text.lines() {
    var words = Fields(index + 1, line)
    if not words.is_empty() { draft.add_line(edit words) }
  }

  draft.finish()
}

fn Draft.add_line(edit self, edit words: Fields) {
  expected = "joint, strip, case, limits, material or thinning"
  keyword = words.word(expected)
  name = if keyword is "joint" | "strip" | "case" { words.word("the {keyword}'s name") } else { "" }
  match keyword {
    "joint" => @joints.push(Joint { name, at: words.point() })
    "strip" => @strips.push(read_strip(name, edit words))
    "case" => @cases.push(read_case(name, edit words))
    "limits" => @limits = read_limits(edit words)
    "material" => @material = read_material(edit words)
    "thinning" => @thinning = read_thinning(edit words)
    else => fail words.unexpected(keyword, expected)
  }

  words.end()
  title = if name.is_empty() { keyword } else { "{keyword} {name}" }
  if @given_on.get(title) is some(earlier) {
    fail words.mistake("'{title}' was already given on line {earlier}")
  }

  @given_on[title] = words.line_number
}

fn read_strip(name: Str, edit words: Fields) -> StripLine {
  from = words.word("the joint where the strip starts")
  to = words.word("the joint where the strip ends")
  thickness = words.thickness("a thickness")
  var minimum: Thickness? = none, group: Text? = none
  while words.option() is some(option) {
    match option {
      "min" => minimum = words.thickness("a minimum thickness")
      "group" => group = words.group_name()
      else => fail words.unexpected(option, "min or group")
    }
  }

  StripLine { line_number: words.line_number, name, from, to, thickness, minimum, group }
}

fn read_case(name: Str, edit words: Fields) -> LoadCase {
  if words.is_empty() { fail words.mistake("case {name} has no load") }

  var load = LoadCase { name }, force: Vector? = none, point: Point? = none
  while words.option() is some(option) {
    match option {
      "shear" => {
        x = words.amount("a force along x in N")
        force = Vector { x, y: words.amount("a force along y in N") }
      }
      "at" => point = words.point()
      "torque" => load.torque = words.amount("a torque in N·m")
      "moment-x" => load.moment_x = words.amount("a moment in N·m")
      "moment-y" => load.moment_y = words.amount("a moment in N·m")
      "axial" => load.axial = words.amount("a force in N")
      else => fail words.unexpected(option, "shear, at, torque, moment-x, moment-y or axial")
    }
  }

  match (force, point) {
    (some(given), some(at)) => load.shear = Shear { force: given, at }
    (none, none) => {}
    else => fail words.mistake("a shear force and its point go together: shear FX FY at X Y")
  }

  load
}

fn read_limits(edit words: Fields) -> Limits {
  var stress: F64? = none, twist: F64? = none, buckling: F64? = none
  while words.option() is some(option) {
    match option {
      "stress" => stress = words.positive("a stress in MPa")
      "twist" => twist = words.positive("a twist in degrees per meter")
      "buckling" => buckling = words.safety_factor()
      else => fail words.unexpected(option, "stress, twist or buckling")
    }
  }

  Limits {
    stress: stress else fail words.mistake("the limits need a stress"),
    twist: twist else fail words.mistake("the limits need a twist"),
    buckling,
  }
}

fn read_material(edit words: Fields) -> Material {
  var material = Material {}, moduli_given = 0
  while words.option() is some(option) {
    match option {
      "E" => material.elastic_modulus = words.positive("a modulus in MPa")
      "G" => material.shear_modulus = words.positive("a modulus in MPa")
      "density" => material.density = words.positive("a density in kg/m³")
      else => fail words.unexpected(option, "E, G or density")
    }

    if option is "E" | "G" { moduli_given += 1 }
  }

  // Any ordinary material is in this range, so outside it the default belongs to a different one.
  (elastic, shear) = (material.elastic_modulus, material.shear_modulus)
  if moduli_given == 1 and not (2.0 * shear <= elastic <= 3.0 * shear) {
    fail words.mistake(
      "give both E and G, since with aluminum's for the other, E isn't 2 to 3 times G"
    )
  }

  material
}

fn read_thinning(edit words: Fields) -> Thinning {
  var thinning = Thinning {}
  while words.option() is some(option) {
    match option {
      "min" => thinning.minimum = words.thickness("a minimum thickness")
      "step" => thinning.step = words.thickness("a step")
      else => fail words.unexpected(option, "min or step")
    }
  }

  thinning
}

fn Draft.finish(self) -> Drawing {
  sorted = Draft {
    ..self,
    joints: @joints.sorted_by(joint => joint.name[..]),
    strips: @strips.sorted_by(strip => strip.name[..]),
    cases: @cases.sorted_by(load => load.name[..]),
  }

  extrusion = sorted.design() catch fault {
    // This fails too, and names the fault that comes first in the file.
    _ = @design()
    fail fault
  }

  listing = Listing {
    joints: @joints.map(joint => sorted.joints.partition_point(other => other.name < joint.name)),
    strips: @strips.map(strip => sorted.strips.partition_point(other => other.name < strip.name)),
    cases: @cases.map(load => sorted.cases.partition_point(other => other.name < load.name)),
  }

  Drawing { design: extrusion, listing }
}

fn Draft.design(self) -> Design {
  var joint_numbers = Map<Text, Size>()
  for number, joint in @joints { joint_numbers[joint.name] = number }

  strips = @strips.map(strip => Strip {
    name: strip.name,
    from: strip.look_up(strip.from, joint_numbers),
    to: strip.look_up(strip.to, joint_numbers),
  })

  walls = @strips.map(strip => Wall {
    drawn: strip.thickness,
    minimum: strip.minimum else @thinning.minimum,
  })

  groups = Groups(@strips.map(strip => strip.group))
  duty = @duty()
  beam = Beam(Section(@joints, strips))
  extrusion = Design { beam, walls, groups, material: @material, step: @thinning.step, duty }
  if extrusion.checks_buckling() and extrusion.beam.panels.is_empty() {
    fail Mistake {
      line_number: @given_on.get("limits") else panic("the limits' line was recorded"),
      message: "buckling can't be checked, since the section has no held edge: no fork, and no corner of 8° or more",
    }
  }

  extrusion
}

fn StripLine.look_up(self, joint: Str, joint_numbers: Map<Text, Size>) -> Size {
  joint_numbers.get(joint)
    else fail Mistake { line_number: @line_number, message: "there's no joint named {joint}" }
}

fn Draft.duty(self) -> Duty? {
  first = try @cases.first()
  limits = @limits else fail Mistake {
    line_number: @given_on.get("case {first.name}") else panic("each case's line was recorded"),
    message: "load cases need limits, such as: limits stress 110 twist 0.5",
  }

  Duty { limits, cases: @cases }
}
