// What it costs a student to be later with one piece of work.
import ./lateness { Days }
import ./marks { Marked, penalty_for, Penalties, Total, worth }
import ./placement {
  Allowance, best_placement, is_allowed, is_sound, is_unbeaten, Placement, total_with,
}

// The best placement without the delay, the best with it, and the fall in the total between them.
pub data Price { before: Placement, after: Placement, cost: Total }

pub spec fn is_best(works: [Marked], allowance: Int, placement: Placement) -> Bool {
  is_sound(works, allowance, placement) and is_unbeaten(works, allowance, placement)
}

// The days are placed afresh, so the cost may be that of taking a day away from one of `others`.
pub fn price_of_delay(
  others: [Marked],
  work: Marked,
  days_late: Days,
  allowance: Allowance,
) -> Price {
  require days_late >= work.days_late
  claim is_best([work] + others, allowance, result.before)
  claim is_best([Marked { ..work, days_late }] + others, allowance, result.after)
  claim result.cost.units == result.before.total.units - result.after.total.units

  // Being later never pays, and it's free while there are days left to cover it.
  claim result.cost >= 0
  claim if result.before.spent + days_late - work.days_late <= allowance { result.cost == 0 }

  before = best_placement([work] + others, allowance)
  after = best_placement([Marked { ..work, days_late }] + others, allowance)

  // Each placement is a rival to the other: `after` as it is, and `before` with the delay covered.
  proof delay_never_gains(others, work, days_late, after.days)
  proof delay_can_be_covered(others, work, days_late, allowance, before.days)
  Price { before, after, cost: before.total - after.total }
}

proof fn delay_never_gains(others: [Marked], work: Marked, days_late: Days, days: [Int]) {
  require days_late >= work.days_late, days.size == others.size + 1
  claim total_with([Marked { ..work, days_late }] + others, days)
    <= total_with([work] + others, days)
}

proof fn delay_can_be_covered(
  others: [Marked],
  work: Marked,
  days_late: Days,
  allowance: Int,
  days: [Int],
) {
  require days_late >= work.days_late, is_allowed([work] + others, allowance, days)

  spec delayed = [Marked { ..work, days_late }] + others
  spec covered = [days[0] + days_late - work.days_late] + days[1..]
  claim total_with(delayed, covered) == total_with([work] + others, days)
  claim if days.sum() + days_late - work.days_late <= allowance {
    is_allowed(delayed, allowance, covered)
  }
}
