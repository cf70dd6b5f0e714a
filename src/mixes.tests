import ./areas { Budget, lightest_possible }
import ./design { Thickness }
import ./input
import ./mirrored_designs { random_mirrored_design }

fn Mixes.has(self, block: Block, mix: [Thickness]) -> Bool {
  every index, span in block.spans {
    @thickness(index, span.most)
      <= to_mm(mix[@ties[index].walls[0]])
      <= @thickness(index, span.fewest)
  }
}

// Follows just the blocks that have this mix, down to the mix by itself. That takes some fifty
// splits, where a whole search can take millions.
fn expect_never_ruled_out(design: Design, mirror: Mirror, mix: [Thickness], room: F64) {
  expect design.is_adequate(mix)
  area = design.analyze(mix).properties.inertia.area * (1.0 + 1e-12)
  mirrored = Mixes(design, mirror)
  var blocks: List<Block> = [mirrored.whole()], work = Effort(F64.infinity())
  while not blocks.is_empty() {
    blocks.retain(block => mirrored.has(block, mix))
    expect blocks.size == 1
    block = mirrored.narrow(blocks[0], area * room, edit work) else panic("its block was ruled out")
    expect mirrored.has(block, mix)

    blocks = mirrored.halves(block)
    budget = Budget { most_spent: work.spent + 1e-4 }
    outcome = lightest_possible(mirrored, block, area * room, budget, edit work)
    if outcome is :better_split { continue }
    expect outcome is :lightest(found) and found.total <= area
  }
}

test "a mix that's exactly at its limits is never ruled out, with up to 121⁸ mixes" (seed: u64) {
  mirrored = random_mirrored_design(seed, most_strips: 8, most_mixes: 1e17).nudged(each(0, 1), seed)
  (drawing, mix) = mirrored.with_tight_mix(seed)
  expect_never_ruled_out(drawing, mirrored.mirror(), mix, room: each(1.000_001, 1.5))
}

test "a mix that's exactly at its buckling limit is never ruled out" (seed: u64) {
  mirrored = random_mirrored_design(seed, most_strips: 8, most_mixes: 1e17).nudged(each(0, 1), seed)
  (drawing, mix) = mirrored.with_buckling_mix(seed, room: 100.0)
  expect_never_ruled_out(drawing, mirrored.mirror(), mix, room: each(1.000_001, 1.5))
}

// The tip is half a nanometer off the middle, which bounds for an exact mirror would overlook.
test "a mix at its limits isn't ruled out for a vee that's only mirrored to within rounding" {
  vee = "joint A 0 9\njoint B 16.666667 0\njoint C 33.333333 9\nstrip a A B 4\nstrip b B C 4\n"
  load = each("moment-x 10 moment-y 30", "moment-x 10 moment-y -30", "shear 0 900 at 16 0")
  loose = input.parse(vee + "limits stress 1 twist 1\ncase a {load}").design
  mix: List<Thickness> = [2_000_000, 2_000_000]
  response = loose.analyze(mix).responses[0]
  limits = "limits stress {response.peak_stress()} twist {max(response.twist.abs(), 1.0)}"
  drawing = input.parse(vee + "{limits}\ncase a {load}").design
  expect_never_ruled_out(drawing, symmetry.mirrors(drawing)[0], mix, room: 1.5)
}
