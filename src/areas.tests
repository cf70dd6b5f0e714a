test "a list may be longer than a short one until its budget is used up" {
  lists = List.filled(8, List.filled_by(31, pick => F64(pick)))
  var work = Effort(F64.infinity())
  ample = Quota { short: 1, budget: Budget { most_spent: 1.0 } }
  expect list_within(ample, lists, 99.5, edit work)?.total == 100.0

  halfway = Quota { short: 1, budget: Budget { most_spent: 1.5 * work.spent } }
  expect list_within(halfway, lists, 99.5, edit work) fails TooMany {}
}

test "with no budget, a list has to be short" {
  (quota, work) = (Quota { short: 120 }, Effort(F64.infinity()))
  expect quota.allows(120, work) and not quota.allows(121, work)
}
