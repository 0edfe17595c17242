fn left_of_60(penalties: Penalties, days_late: Days, spent: Int) -> Mark {
  Marked { weight: 10, mark: 60, penalties, days_late }.final_mark(spent)
}

test left_of_60 {
  [5], 0, 0         => 60
  [5], 3, 0         => 45
  [5], 3, 2         => 55
  [2.25], 3, 0      => 53.25
  [5], 100_000, 0   => 0   // never below nothing
  [10, 0], 9, 0     => 50  // a flat penalty
  [10, 0], 9, 8     => 50
  [10, 0], 9, 9     => 60
  [5, 5, 100], 3, 0 => 0  // a cut-off after two days
  [5, 5, 100], 3, 1 => 50
}

test "a contribution is exact" {
  work = Marked { weight: 33.33, mark: 66.67, penalties: [0.01], days_late: 1 }
  expect work.contribution(1) == 22.221111
  expect work.contribution(0) == 22.217778
}

test "one more late day never lowers a mark" (work: Marked, spent: Days) {
  if spent < work.days_late { expect work.final_mark(spent) <= work.final_mark(spent + 1) }
}
