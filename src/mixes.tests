import ./design { Thickness }
import ./mirrored_designs { random_mirrored_design }

fn Mixes.has(self, block: Block, mix: [Thickness]) -> Bool {
  every index, span in block.spans {
    @thickness(index, span.most) <= to_mm(mix[@groups[index][0]]) <= @thickness(index, span.fewest)
  }
}

// Follows just the blocks that have this mix, down to the mix by itself. That takes some fifty
// splits, where a whole search can take minutes.
fn expect_never_ruled_out(design: Design, mirror: Mirror, mix: [Thickness], room: F64) {
  expect design.is_adequate(mix)
  area = design.analyze(mix).properties.inertia.area * (1.0 + 1e-12)
  mirrored = Mixes(design, mirror)
  var blocks: List<Block> = [mirrored.whole()]
  while not blocks.is_empty() {
    blocks.retain(block => mirrored.has(block, mix))
    expect blocks.size == 1
    block = mirrored.narrow(blocks[0], area * room) else panic("its block was ruled out")
    expect mirrored.has(block, mix)

    blocks = mirrored.halves(block)
    possible = mirrored.lightest_possible(block, area * room) catch _ { continue }
    expect possible is some(lightest) and lightest.total <= area
  }
}

test "a mix that's exactly at its limits is never ruled out, with up to 121⁸ mixes" (seed: u64) {
  mirrored = random_mirrored_design(seed, most_strips: 8, most_mixes: 1e17)
  (drawing, mix) = mirrored.with_tight_mix(seed)
  axis: Axis = if mirrored.is_vertical { :vertical } else { :horizontal }
  mirror =
    symmetry.mirrors(drawing).first_where(found => found.axis == axis) else panic("it's mirrored")
  expect_never_ruled_out(drawing, mirror, mix, room: each(1.000_001, 1.5))
}
