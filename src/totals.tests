import random

fn with_at_most(most: Int, lists: [List<F64>], target: F64) -> Choice? {
  var work = Effort(F64.infinity())
  least_reaching(lists, target, most, edit work, (count, _) => count <= most)
}

test "the least of all the totals that reach the target is found" (seed: u64) {
  var rng = random.new(seed), all_totals: List<F64> = [0.0]
  lists =
    List.filled_by(1 + rng.below(6), _ => List.filled_by(1 + rng.below(4), _ => F64(rng.below(30))))
  for amounts in lists {
    all_totals = all_totals.flat_map(total => amounts.map(amount => total + amount))
  }

  target = F64(rng.below(25 * lists.size))
  found = with_at_most(64, lists, target)
  expect found?.total == all_totals.filter(total => total >= target).min()
  if found is some(choice) {
    expect List.filled_by(lists.size, list => lists[list][choice.picks[list]]).sum() == choice.total
  }
}

test "only different totals count toward the most that may be listed" {
  lists = List.filled(8, List.filled_by(31, pick => F64(pick)))
  expect with_at_most(121, lists, 99.5)?.total == 100.0
  expect with_at_most(120, lists, 99.5) fails TooMany {}
}
