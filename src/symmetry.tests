import ./input
import ./mirrored_designs { random_mirrored_design }

const tube = """
  joint A 0 0
  joint B 100 0
  joint C 100 50
  joint D 0 50
  strip a A B 2
  strip b B C 2
  strip c C D 2
  strip d D A 2

  """

fn axes(text: Str) -> List<Axis> { mirrors(input.parse(text).design).map(mirror => mirror.axis) }

test "a mirror has to match the shape, the thicknesses and the minimums" {
  expect axes(tube) == [:vertical, :horizontal]
  expect axes(tube.replace("A B 2", "A B 3")) == [:vertical]
  expect axes(tube.replace("B C 2", "B C 2 min 1.5")) == [:horizontal]
  expect axes(tube.replace("C 100 50", "C 100.001 50")).is_empty()
  expect axes(tube + "strip e A C 2").is_empty()
}

test "a joint that has no image has to be in the middle of a straight, even wall" {
  cut = tube.replace("strip b B C 2", "joint E 100 20\nstrip b B E 2\nstrip e C E 2")
  expect axes(cut) == [:vertical, :horizontal]
  drawing = input.parse(cut).design
  expect groups(drawing, mirrors(drawing)[..1]) == [[0], [1, 3, 4], [2]]
  expect axes(cut.replace("E 100 20", "E 100.001 20")).is_empty()
  expect axes(cut.replace("C E 2", each("C E 3", "C E 2 min 1.5"))).is_empty()
  expect axes(cut + "joint F 90 20\nstrip fin E F 2").is_empty()
}

test "a group takes in every wall that its mirrors lead to" {
  cut = tube.replace(
    "strip a A B 2",
    "joint E 30 0\njoint F 70 0\nstrip a A E 2\nstrip e E F 2\nstrip f F B 2",
  )
  drawing = input.parse(cut).design
  found = groups(drawing, mirrors(drawing))
  expect found == [[0, 2, 4, 5], [1, 3]]
}

test "rounding to a nanometer doesn't hide a mirror" {
  vee = "joint A 0 9\njoint B {50.0 / 3.0} 0\njoint C {100.0 / 3.0} 9\nstrip a A B 2\nstrip b B C 2"
  expect axes(vee) == [:vertical]
  expect mirrors(input.parse(vee).design).all(mirror => not mirror.is_exact)
  expect mirrors(input.parse(tube).design).all(mirror => mirror.is_exact)
}

test "a group has a wall's images in each mirror that's kept" {
  drawing = input.parse(tube).design
  found = mirrors(drawing)
  expect groups(drawing, []) == [[0], [1], [2], [3]]
  expect groups(drawing, found[..1]) == [[0], [1, 3], [2]]
  expect groups(drawing, found) == [[0, 2], [1, 3]]
}

test "a random mirrored section's pairs are found, however it's cut into strips" (seed: u64) {
  mirrored = random_mirrored_design(seed, most_strips: 30, most_mixes: 1e9)
    .nudged(each(0, 1), seed)
    .cut_into(each(0, 10, 40), seed)
  expect groups(mirrored.design, [mirrored.mirror()]) == mirrored.groups()
}

test "a panel's strips are grouped if they're drawn alike" {
  cut = tube.replace("strip b B C 2", "joint E 100 20\nstrip b B E 2\nstrip e C E 2")
  even = input.parse(cut).design
  expect groups_by_panel(even, []) == [[0], [1, 4], [2], [3]]
  expect groups_by_panel(even, mirrors(even)) == [[0, 2], [1, 3, 4]]
  expect groups_by_panel(input.parse(cut.replace("C E 2", "C E 3")).design, []).size == 5
}

test "the file's groups are kept whole, and count in a mirror as the wall that they're thinned as" {
  corner =
    input.parse(tube.replace("A B 2", "A B 2 group g").replace("B C 2", "B C 3 group g")).design
  expect given_groups(corner) == [[0, 1], [2], [3]]
  expect groups(corner, mirrors(corner)[..1]) == [[0, 1, 3], [2]]
  expect axes(tube.replace("A B 2", "A B 1.5 group g").replace("B C 2", "B C 2 group g")).is_empty()
}
