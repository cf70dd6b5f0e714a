import random

test "the least of all the totals that reach the target is found" (seed: u64) {
  var rng = random.new(seed), all_totals: List<F64> = [0.0]
  lists =
    List.filled_by(1 + rng.below(6), _ => List.filled_by(1 + rng.below(4), _ => F64(rng.below(30))))
  for amounts in lists {
    all_totals = all_totals.flat_map(total => amounts.map(amount => total + amount))
  }

  target = F64(rng.below(25 * lists.size))
  var work = Effort(F64.infinity())
  found = least_reaching(lists, target, Allowance { most: 64 }, edit work)
  expect found?.total == all_totals.filter(total => total >= target).min()
  if found is some(choice) {
    expect List.filled_by(lists.size, list => lists[list][choice.picks[list]]).sum() == choice.total
  }
}

test "only different totals count toward the most that may be listed" {
  lists = List.filled(8, List.filled_by(31, pick => F64(pick)))
  var work = Effort(F64.infinity())
  expect least_reaching(lists, 99.5, Allowance { most: 121 }, edit work)?.total == 100.0
  expect least_reaching(lists, 99.5, Allowance { most: 120 }, edit work) fails TooMany {}
}

test "more totals than usual may be listed until the deadline" {
  lists = List.filled(8, List.filled_by(31, pick => F64(pick)))
  var work = Effort(F64.infinity())
  expect least_reaching(lists, 99.5, Allowance { most: 1, deadline: 1.0 }, edit work)?.total
    == 100.0

  halfway = Allowance { most: 1, deadline: 1.5 * work.spent }
  expect least_reaching(lists, 99.5, halfway, edit work) fails TooMany {}
}
