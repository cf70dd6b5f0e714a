import ./shapes { box, shape }

const square: List<(Int, Int)> = [(0, 0), (10, 0), (10, 10), (0, 10)]

test "a box is accepted, and its tree reaches every joint" {
  expect box(10, 10).tree.map(branch => (branch.parent, branch.child)) == [(0, 1), (0, 3), (1, 2)]
}

test "separate pieces are refused, even if one is just a joint" {
  expect shape(square, [(0, 1), (2, 3)]) fails :separate_pieces("j0", "j2")
  expect shape(square, [(0, 1), (1, 2)]) fails :separate_pieces("j0", "j3")
  expect shape(square, [(1, 2), (2, 3)]) fails :separate_pieces("j0", "j1")
}

test "strips that cross are refused" {
  expect shape(square, [(0, 1), (0, 2), (1, 3)]) fails :crossing("s1", "s2")
}

test "a strip that ends in the middle of another is refused" {
  expect shape([(0, 0), (10, 0), (5, 0), (5, 5)], [(0, 1), (1, 3), (3, 2)]) fails :crossing(
    "s0",
    "s2",
  )
}

test "strips that lie along each other are refused" {
  expect shape([(0, 0), (10, 0), (5, 0)], [(0, 1), (0, 2)]) fails :crossing("s0", "s1")
  expect shape([(0, 0), (10, 0)], [(0, 1), (1, 0)]) fails :crossing("s0", "s1")
}

test "a section needs strips that have a length, and joints that are apart" {
  expect shape([], []) fails :no_strips
  expect shape([(0, 0)], [(0, 0)]) fails :no_length("s0")
  expect shape([(0, 0), (5, 5), (0, 0)], [(0, 1), (1, 2)]) fails :same_place("j0", "j2")
}

type Corner = Int where 0 <= it <= 3

test "a section is accepted just when it's in one piece and nothing crosses" (
  ends: List<(Corner, Corner)>,
) {
  // Among a square's corners, the strips that can clash are the two diagonals, and any repeats.
  pairs = ends.first_items(6).map(((a, b)) => (Int(min(a, b)), Int(max(a, b))))
  is_clear = pairs.all(pair => pair.0 != pair.1 and pairs.count(other => other == pair) == 1)
    and not (pairs.has((0, 2)) and pairs.has((1, 3)))

  // It's in one piece if every way to split the corners in two cuts a strip.
  is_whole = every split in 1..15 {
    pairs.any(((a, b)) => ((split >> a) & 1) != ((split >> b) & 1))
  }

  if is_clear and is_whole {
    expect shape(square, pairs).tree.size == 3
  } else {
    expect shape(square, pairs) fails _
  }
}
