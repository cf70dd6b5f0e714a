import ./input
import ./mirrored_designs { random_mirrored_design }
import ./symmetry { mirrors }

const tube = """
  joint A 0 0
  joint B 100 0
  joint C 100 50
  joint D 0 50
  strip a A B 2
  strip b B C 2
  strip c C D 2
  strip d D A 2

  """

fn walls_of(ties: [Tie]) -> List<List<Size>> { ties.map(tie => tie.walls) }

test "a tie takes in every wall that its mirrors lead to" {
  cut = tube.replace(
    "strip a A B 2",
    "joint E 30 0\njoint F 70 0\nstrip a A E 2\nstrip e E F 2\nstrip f F B 2",
  )
  drawing = input.parse(cut).design
  found = by_mirrors(drawing, mirrors(drawing))
  expect walls_of(found) == [[0, 2, 4, 5], [1, 3]]
}

test "a tie has a wall's images in each mirror that's kept" {
  drawing = input.parse(tube).design
  found = mirrors(drawing)
  expect walls_of(by_mirrors(drawing, [])) == [[0], [1], [2], [3]]
  expect walls_of(by_mirrors(drawing, found[..1])) == [[0], [1, 3], [2]]
  expect walls_of(by_mirrors(drawing, found)) == [[0, 2], [1, 3]]
}

test "a random mirrored section's pairs are found, however it's cut into strips" (seed: u64) {
  mirrored = random_mirrored_design(seed, most_strips: 30, most_mixes: 1e9)
    .nudged(each(0, 1), seed)
    .cut_into(each(0, 10, 40), seed)
  expect walls_of(by_mirrors(mirrored.design, [mirrored.mirror()])) == mirrored.pairs()
}

test "a panel's strips are tied if they're drawn alike" {
  cut = tube.replace("strip b B C 2", "joint E 100 20\nstrip b B E 2\nstrip e C E 2")
  even = input.parse(cut).design
  expect walls_of(by_panels(even, [])) == [[0], [1, 4], [2], [3]]
  expect walls_of(by_panels(even, mirrors(even))) == [[0, 2], [1, 3, 4]]
  expect by_panels(input.parse(cut.replace("C E 2", "C E 3")).design, []).size == 5
}

test "the file's groups are kept whole, and count in a mirror as the wall that they're thinned as" {
  corner =
    input.parse(tube.replace("A B 2", "A B 2 group g").replace("B C 2", "B C 3 group g")).design
  expect walls_of(untied(corner)) == [[0, 1], [2], [3]]
  mirrored = by_mirrors(corner, mirrors(corner)[..1])
  expect walls_of(mirrored) == [[0, 1, 3], [2]] and mirrored.map(tie => tie.groups) == [[0, 2], [1]]

  thinner = tube.replace("A B 2", "A B 1.5 group g").replace("B C 2", "B C 2 group g")
  expect mirrors(input.parse(thinner).design).is_empty()
}
