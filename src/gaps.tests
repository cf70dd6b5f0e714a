import random
import ./geometry { Point }
import ./section { Joint, Strip }

// Axes that are turned and moved. Whole multiples of 25 nm along them come to whole nanometers, so
// the distances in a sketch are kept exactly. If it's reversed, a wall is given from its far end.
data Frame { origin: Point, cosine: Int, sine: Int, is_reversed: Bool }

fn random_frame(edit rng: random.Rng) -> Frame {
  slopes = [(25, 0), (20, 15), (15, 20), (24, 7), (7, 24)]
  var (cosine, sine) = slopes[rng.below(slopes.size)]
  for _ in 0..rng.below(4) { (cosine, sine) = (-sine, cosine) }
  reach = 10.pow(rng.below(12))
  origin = Point { x: rng.below(reach), y: -rng.below(reach) }
  Frame { origin, cosine, sine, is_reversed: rng.below(2) == 0 }
}

fn Frame.place(self, along: Int, across: Int) -> Point {
  require along % 25 == 0 and across % 25 == 0

  Point {
    x: @origin.x + (along * @cosine - across * @sine) / 25,
    y: @origin.y + (along * @sine + across * @cosine) / 25,
  }
}

// A wall runs along the frame's first axis. Three strips lead from its start, around and back to a
// tip that's at this place. Returns what the tip is near to.
fn tip_nearness(
  frame: Frame,
  length: Int,
  thickness: Thickness,
  along: Int,
  across: Int,
) -> Nearness? {
  far = thickness.round_up(25) + 2_000_000
  places = [(along, across), (0, 0), (length, 0), (-far, far), (along, far)]
  wall = if frame.is_reversed { (2, 1) } else { (1, 2) }
  joints = places.map(((x, y)) => Joint { name: "", at: frame.place(x, y) })
  strips = [wall, (1, 3), (3, 4), (4, 0)].map(((from, to)) => Strip { name: "", from, to })
  listing = Listing { joints: [0], strips: [0], cases: [] }
  find(Section(joints, strips), strips.map(_ => thickness), listing).first()?.near
}

test "a joint is near a centerline just when it's under 0.1 mm away, wherever it's drawn" (
  seed: u64,
) {
  var rng = random.new(seed)
  frame = random_frame(edit rng)
  length = 25 * (2 + rng.below(10.pow(rng.below(11))))

  // Each of these is exactly 0.1 mm away: beside the wall, beyond its end, and aslant from its end.
  beside = 25 * rng.below(length / 25)
  for (along, across) in [(beside, 100_000), (length + 60_000, 80_000), (length + 100_000, 0)] {
    expect tip_nearness(frame, length, 1000, along, across)
      == if across > 0 { :metal } else { none }
    (nearer_along, nearer_across) = if across > 0 { (along, across - 25) } else { (along - 25, 0) }
    expect tip_nearness(frame, length, 1000, nearer_along, nearer_across) is some(:centerline(_))
  }
}

test "a joint touches metal just when it's under 0.1 mm away, wherever it's drawn" (seed: u64) {
  var rng = random.new(seed)
  frame = random_frame(edit rng)
  length = 25 * (2 + rng.below(10.pow(rng.below(11))))
  face = 25 * (4001 + rng.below(10.pow(rng.below(11))))
  (beside, within) = (25 * rng.below(length / 25), 100_000 + 25 * rng.below(face / 25 - 4000))

  // Inside, and on a face, an end and a corner.
  touching = [(beside, within), (beside, face), (length, within), (length, face)]

  // Just under 0.1 mm from a face, an end and a corner.
  under = [(beside, face + 99_975), (length + 99_975, within), (length + 60_000, face + 79_975)]
  for (along, across) in touching[..] + under[..] {
    expect tip_nearness(frame, length, 2 * face, along, across) == :metal
  }

  // Exactly 0.1 mm from each of those.
  clear = [(beside, face + 100_000), (length + 100_000, within), (length + 60_000, face + 80_000)]
  for (along, across) in clear {
    expect tip_nearness(frame, length, 2 * face, along, across) is none
  }

  // One more nanometer of thickness brings a face half a nanometer nearer.
  expect tip_nearness(frame, length, 2 * face + 1, beside, face + 100_000) == :metal
}
