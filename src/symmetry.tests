import ./input
import ./ties

const tube = """
  joint A 0 0
  joint B 100 0
  joint C 100 50
  joint D 0 50
  strip a A B 2
  strip b B C 2
  strip c C D 2
  strip d D A 2

  """

fn axes(text: Str) -> List<Axis> { mirrors(input.parse(text).design).map(mirror => mirror.axis) }

test "a mirror has to match the shape, the thicknesses and the minimums" {
  expect axes(tube) == [:vertical, :horizontal]
  expect axes(tube.replace("A B 2", "A B 3")) == [:vertical]
  expect axes(tube.replace("B C 2", "B C 2 min 1.5")) == [:horizontal]
  expect axes(tube.replace("C 100 50", "C 100.001 50")).is_empty()
  expect axes(tube + "strip e A C 2").is_empty()
}

test "a joint that has no image has to be in the middle of a straight, even wall" {
  cut = tube.replace("strip b B C 2", "joint E 100 20\nstrip b B E 2\nstrip e C E 2")
  expect axes(cut) == [:vertical, :horizontal]
  drawing = input.parse(cut).design
  expect ties.by_mirrors(drawing, mirrors(drawing)[..1]).map(tie => tie.walls)
    == [[0], [1, 3, 4], [2]]
  expect axes(cut.replace("E 100 20", "E 100.001 20")).is_empty()
  expect axes(cut.replace("C E 2", each("C E 3", "C E 2 min 1.5"))).is_empty()
  expect axes(cut + "joint F 90 20\nstrip fin E F 2").is_empty()
}

test "rounding to a nanometer doesn't hide a mirror" {
  vee = "joint A 0 9\njoint B {50.0 / 3.0} 0\njoint C {100.0 / 3.0} 9\nstrip a A B 2\nstrip b B C 2"
  expect axes(vee) == [:vertical]
  expect mirrors(input.parse(vee).design).all(mirror => not mirror.is_exact)
  expect mirrors(input.parse(tube).design).all(mirror => mirror.is_exact)
}
