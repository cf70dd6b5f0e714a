import ./designs { with_buckling }
import ./input
import ./mirrored_designs { random_mirrored_design }
import ./shapes { is_close }

fn lightest_in_full(design: Design, mirror: Mirror, area_to_beat: F64) -> Candidate? {
  var work = Effort(effort.usual_limit)
  found = lightest(design, mirror, area_to_beat, edit work)
  expect not work.is_used_up()
  found
}

test "the search finds the same least area as trying every mirrored mix does" (seed: u64) {
  set_time_limit(120s)
  mirrored = random_mirrored_design(seed, most_strips: 8, most_mixes: 7000.0)
  drawing = with_buckling(mirrored.design, each(none, 0.4))
  var least = F64.infinity()
  for number in 0..mirrored.mix_count() {
    choice = candidate.evaluate(drawing, mirrored.mix(number)) else continue
    least = min(least, choice.area)
  }

  mirror = mirrored.mirror()
  for factor in [1.001, 100.0] {
    expect lightest_in_full(drawing, mirror, least * factor) is some(found)
      and is_close(found.area, least, 1e-6)
  }

  expect lightest_in_full(drawing, mirror, least) is none
}

// The bar needs 450.03 mm², and every mix's area is a multiple of 0.1 mm².
test "the search gets through 31⁸ mixes that only their areas tell apart" {
  var text = "limits stress 100 twist 1\ncase pull axial 45003\njoint j0 0 0\n"
  for index, y in [10, 25, 47, 60, 91, 120, 150, 200] {
    text.add("joint j{index + 1} 0 {y}\nstrip s{index} j{index} j{index + 1} 4\n")
  }

  bar = input.parse(text).design
  expect lightest_in_full(bar, symmetry.mirrors(bar)[0], 800.0) is some(found)
    and is_close(found.area, 450.1)
}

test "the search takes walls of up to 13 mm at the usual step" {
  bar = "joint A 0 0\njoint B 50 0\nstrip bar A B "
  expect can_search(input.parse(bar + "13").design)
    and not can_search(input.parse(bar + "13.01").design)
}
