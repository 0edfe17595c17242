// What it costs a student to be later with one piece of work.
import ./lateness { Days }
import ./marks { Marked, penalty_for, Penalties, Total, worth }
import ./placement {
  Allowance, best_placement, is_allowed, is_sound, is_unbeaten, Placement, total_with,
}

// The best placement without the delay, the best with it, and the fall in the total between them.
pub data Price { before: Placement, after: Placement, cost: Total }

pub spec fn is_best(works: [Marked], allowance: Int, placement: Placement) -> Bool {
  is_sound(works, allowance, placement) and is_unbeaten(works, allowance, placement)
}

// The same work, but with the piece at `at` this late.
spec fn delayed(works: [Marked], at: Int, days_late: Days) -> [Marked] {
  require 0 <= at < works.size

  works.with_item_at(at, Marked { ..works[at], days_late })
}

// The price of having `works[at]` be this late. The days are placed afresh, so the cost may be that
// of taking a day away from other work.
pub fn price_of_delay(works: [Marked], at: Size, days_late: Days, allowance: Allowance) -> Price {
  require at < works.size and days_late >= works[at].days_late
  claim is_best(works, allowance, result.before)
  claim is_best(delayed(works, at, days_late), allowance, result.after)
  claim result.cost.units == result.before.total.units - result.after.total.units

  // Being later never pays, and it's free while there are days left to cover it.
  claim result.cost >= 0
  claim if result.before.spent + days_late - works[at].days_late <= allowance { result.cost == 0 }

  var later = copy works
  later[at].days_late = days_late
  (before, after) = (best_placement(works, allowance), best_placement(later, allowance))

  // Each placement is a rival to the other: `after` as it is, and `before` with the delay covered.
  proof delay_never_gains(works, at, days_late, after.days)
  proof delay_can_be_covered(works, at, days_late, allowance, before.days)
  Price { before, after, cost: before.total - after.total }
}

// The most days late that `works[at]` can be at no cost, or none if even `limit` days are free.
pub fn most_free_days(works: [Marked], at: Size, limit: Days, allowance: Allowance) -> Days? {
  require at < works.size and limit >= works[at].days_late

  total = best_placement(works, allowance).total
  if total_if_late(works, at, limit, allowance) == total { return none }

  var free: Days = works[at].days_late, costly: Days = limit
  while costly - free > 1 {
    middle = (free + costly) / 2
    if total_if_late(works, at, middle, allowance) == total {
      free = middle
    } else {
      costly = middle
    }
  }

  free
}

fn total_if_late(works: [Marked], at: Size, days_late: Days, allowance: Allowance) -> Total {
  require at < works.size

  var later = copy works
  later[at].days_late = days_late
  best_placement(later, allowance).total
}

// Changing one piece of work, and the days that it gets, changes only its own part of the total.
proof fn one_part_changes(works: [Marked], days: [Int], at: Int, work: Marked, spent: Int) {
  require 0 <= at < works.size, days.size == works.size
  decreases at
  claim total_with(works.with_item_at(at, work), days.with_item_at(at, spent))
    == total_with(works, days) - worth(works[at], days[at]) + worth(work, spent)

  if at > 0 { one_part_changes(works[1..], days[1..], at - 1, work, spent) }
}

proof fn delay_never_gains(works: [Marked], at: Int, days_late: Days, days: [Int]) {
  require 0 <= at < works.size, days_late >= works[at].days_late, days.size == works.size
  claim total_with(delayed(works, at, days_late), days) <= total_with(works, days)

  one_part_changes(works, days, at, Marked { ..works[at], days_late }, days[at])
}

proof fn delay_can_be_covered(
  works: [Marked],
  at: Int,
  days_late: Days,
  allowance: Int,
  days: [Int],
) {
  require 0 <= at < works.size, days_late >= works[at].days_late, is_allowed(works, allowance, days)

  spec delay = days_late - works[at].days_late
  spec covered = days.with_item_at(at, days[at] + delay)
  claim total_with(delayed(works, at, days_late), covered) == total_with(works, days)
  claim if days.sum() + delay <= allowance {
    is_allowed(delayed(works, at, days_late), allowance, covered)
  }
}
