// Compares the report's warnings with a model that shares no code with the program. It works in
// floats, on sizes that are too irregular to fall on a boundary. gaps.tests tries the boundaries.
import random
import ./input
import ./report
import ./shapes { random_section }

data Spot { name: Text, x: F64, y: F64 }
data Bar { name: Text, from: Spot, to: Spot, thickness: F64 }

// Both lists are in the file's order.
data Sketch { spots: List<Spot>, bars: List<Bar> }

fn Bar.ends_at(self, spot: Spot) -> Bool { @from == spot or @to == spot }

// The distance from the rectangle of this width around the bar.
fn Bar.distance(self, spot: Spot, width: F64) -> F64 {
  angle = (@to.y - @from.y).atan2(@to.x - @from.x)
  length = (@to.y - @from.y).hypot(@to.x - @from.x)
  (x, y) = (spot.x - (@from.x + @to.x) / 2.0, spot.y - (@from.y + @to.y) / 2.0)
  (along, across) = (x * angle.cos() + y * angle.sin(), y * angle.cos() - x * angle.sin())
  max(along.abs() - length / 2.0, 0.0).hypot(max(across.abs() - width / 2.0, 0.0))
}

fn Sketch.warning(self, spot: Spot) -> Text? {
  others = @bars.filter(bar => not bar.ends_at(spot))
  if others.first_where(bar => bar.distance(spot, 0.0) < 0.1) is some(bar) {
    mm = bar.distance(spot, 0.0).to_fixed(3)
    return "Warning: joint {spot.name} is only {mm} mm from strip {bar.name}, but isn't joined to it."
  }

  touched = try others.first_where(bar => {
    is_one_away =
      @bars.any(link => link.ends_at(spot) and (link.ends_at(bar.from) or link.ends_at(bar.to)))
    not is_one_away and bar.distance(spot, bar.thickness) < 0.1
  })

  "Warning: joint {spot.name} touches the metal of strip {touched.name}, but isn't joined to it."
}

fn Sketch.expected(self) -> List<Text> { @spots.filter_map(spot => @warning(spot)) }

fn Sketch.printed(self) -> List<Text> {
  joints = @spots.map(spot => "joint {spot.name} {spot.x} {spot.y}")
  strips = @bars.map(bar => "strip {bar.name} {bar.from.name} {bar.to.name} {bar.thickness}")
  drawing = input.parse((joints + strips).join("\n"))
  drawn = drawing.design.analyze(drawing.design.drawn())
  text = report.render(drawing.design, drawing.listing, drawn, none, show_flows: false)
  text.lines().filter(line => line.starts_with("Warning")).map(line => "{line}")
}

// A random section, shrunk until its walls crowd each other.
fn random_sketch(seed: u64) -> Sketch {
  var rng = random.new(seed)
  section = random_section(seed)

  // In nanometers, for each 10 mm. Half of the sections are tight enough to crowd the centerlines.
  pitch = 110_001 + 2 * rng.below(if rng.below(2) == 0 { 30_000 } else { 500_000 })
  var spots = section.joints.map(joint => Spot {
    name: joint.name,
    x: F64(joint.at.x / 10_000_000 * pitch) / 1e6,
    y: F64(joint.at.y / 10_000_000 * pitch) / 1e6,
  })

  var bars = section.strips.map(strip => Bar {
    name: strip.name,
    from: spots[strip.from],
    to: spots[strip.to],
    thickness: F64(1001 + 2 * rng.below(2 * pitch)) / 1e6,
  })

  rng.shuffle(edit spots)
  rng.shuffle(edit bars)
  Sketch { spots, bars }
}

test "a crowded section gets just the warnings that the rules give, in the file's order" (
  seed: u64,
) {
  sketch = random_sketch(seed)
  expect sketch.printed() == sketch.expected()
}

test "the crowded sections have many joints with each kind of warning, and with none" {
  sketches = List.filled_by(100, seed => random_sketch(u64(seed)))
  warnings = sketches.flat_map(sketch => sketch.expected())
  expect warnings.count(warning => warning.contains("is only")) >= 50
  expect warnings.count(warning => warning.contains("touches")) >= 50
  expect sketches.sum(sketch => sketch.spots.size) - warnings.size >= 50
}
