import random
import ./geometry { Point }
import ./section { Joint, Strip }

// Axes that are turned and moved. Whole multiples of 25 nm along them come to whole nanometers, so
// the distances in a sketch are kept exactly.
data Frame { origin: Point, cosine: Int, sine: Int }

fn random_frame(edit rng: random.Rng) -> Frame {
  slopes = [(25, 0), (20, 15), (15, 20), (24, 7), (7, 24)]
  var (cosine, sine) = slopes[rng.below(slopes.size)]
  for _ in 0..rng.below(4) { (cosine, sine) = (-sine, cosine) }
  reach = 10.pow(rng.below(12))
  Frame { origin: Point { x: rng.below(reach), y: -rng.below(reach) }, cosine, sine }
}

fn Frame.place(self, along: Int, across: Int) -> Point {
  require along % 25 == 0 and across % 25 == 0

  Point {
    x: @origin.x + (along * @cosine - across * @sine) / 25,
    y: @origin.y + (along * @sine + across * @cosine) / 25,
  }
}

// A wall runs along the frame's first axis. Three strips lead from its start, around and back to a
// tip that's at this place. Returns the tip's gap.
fn gap_of_tip(frame: Frame, length: Int, along: Int, across: Int) -> Gap? {
  far = 2_000_000
  places = [(along, across), (0, 0), (length, 0), (-far, far), (along, far)]
  joints = places.map(((x, y)) => Joint { name: "", at: frame.place(x, y) })
  strips = [(1, 2), (1, 3), (3, 4), (4, 0)].map(((from, to)) => Strip { name: "", from, to })
  find(Section(joints, strips), Listing { joints: [0], strips: [0], cases: [] }).pop()
}

test "a joint is near a centerline just when it's under 0.1 mm away, wherever it's drawn" (
  seed: u64,
) {
  var rng = random.new(seed)
  frame = random_frame(edit rng)
  length = 25 * (2 + rng.below(10.pow(rng.below(11))))

  // Each of these is exactly 0.1 mm away: beside the wall, beyond its end, and aslant from its end.
  beside = 25 * rng.below(length / 25)
  for (along, across) in [(beside, 100_000), (length + 60_000, 80_000), (length + 100_000, 0)] {
    expect gap_of_tip(frame, length, along, across) is none
    (nearer_along, nearer_across) = if across > 0 { (along, across - 25) } else { (along - 25, 0) }
    expect gap_of_tip(frame, length, nearer_along, nearer_across) is not none
  }
}
