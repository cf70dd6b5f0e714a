// The order of a file's lines never changes the thickness that a wall gets.
import ./annealing
import ./design { Thickness }
import ./input
import ./thinning

const hat: [u8] = embed "../test/mirrored/hat.txt"
const shuffled_hat: [u8] = embed "../test/mirrored/hat-shuffled.txt"

// Each wall's thickness, by its name. Without `trials`, it anneals for as long as the command does.
fn thinned_walls(text: Str, trials: Int? = none) -> Map<Text, Thickness>? {
  extrusion = input.parse(text)
  thinned = try thinning.thin(extrusion, trials else annealing.usual_trials(extrusion))
  var walls = Map<Text, Thickness>()
  for index, strip in extrusion.beam.section.strips { walls[strip.name] = thinned[index] }
  walls
}

test "a hat gets the same walls when its lines are shuffled" {
  expect thinned_walls(hat.utf8_lossy()) == thinned_walls(shuffled_hat.utf8_lossy())
}
