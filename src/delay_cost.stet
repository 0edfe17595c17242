// What it costs a student to be later with one piece of work.
import ./lateness { Days }
import ./marks { Marked, Total, worth }
import ./placement {
  Allowance, best_placement, is_allowed, is_sound, is_unbeaten, Placement, total_with,
}

// The best placement without the delay, the best with it, and the fall in the total between them.
pub data DelayCost { before: Placement, after: Placement, cost: Total }

pub spec fn is_best(works: [Marked], allowance: Int, placement: Placement) -> Bool {
  is_sound(works, allowance, placement) and is_unbeaten(works, allowance, placement)
}

// The same work, but with the piece at `at` this late.
pub spec fn delayed(works: [Marked], at: Int, days_late: Days) -> [Marked] {
  require 0 <= at < works.size

  works.with_item_at(at, Marked { ..works[at], days_late })
}

// The cost of having `works[at]` be this late. The days are placed afresh, so the cost may be that
// of taking a day away from other work.
pub fn cost_of_delay(
  works: [Marked],
  at: Size,
  days_late: Days,
  allowance: Allowance,
) -> DelayCost {
  require at < works.size and days_late >= works[at].days_late
  claim is_best(works, allowance, result.before)
  claim is_best(delayed(works, at, days_late), allowance, result.after)
  claim result.cost.units == result.before.total.units - result.after.total.units

  // Being later never pays, and it's free while there are days left to cover it.
  claim result.cost >= 0
  claim if result.before.spent + days_late - works[at].days_late <= allowance { result.cost == 0 }

  var later = copy works
  later[at].days_late = days_late
  (before, after) = (best_placement(works, allowance), best_placement(later, allowance))

  // Each placement is a rival to the other: `after` as it is, and `before` with the delay covered.
  proof delay_never_gains(works, at, days_late, after.days)
  proof delay_can_be_covered(works, at, days_late, allowance, before.days)
  DelayCost { before, after, cost: before.total - after.total }
}

// Some placement still gives this total, in millionths of a mark, if `works[at]` is this late.
pub spec fn can_keep(
  works: [Marked],
  at: Int,
  days_late: Days,
  allowance: Int,
  total: Int,
) -> Bool {
  0 <= at < works.size and any days: [Int] {
    is_allowed(delayed(works, at, days_late), allowance, days)
      and total_with(delayed(works, at, days_late), days) >= total
  }
}

// The most days late that `works[at]` can be and keep the total, or none if even `limit` days do.
pub fn most_free_days(
  works: [Marked],
  at: Size,
  limit: Days,
  allowance: Allowance,
  total: Total,
) -> Days? {
  require at < works.size and limit >= works[at].days_late
  proved require can_keep(works, at, works[at].days_late, allowance, total.units)
  claim (result is none) == can_keep(works, at, limit, allowance, total.units)
  claim if result is some(most) {
    works[at].days_late <= most < limit and every days: Days {
      can_keep(works, at, days, allowance, total.units) == (days <= most)
    }
  }

  if keeps(works, at, limit, allowance, total) { return none }

  var free: Days = works[at].days_late, costly: Days = limit
  while costly - free > 1 {
    // Being later never pays, so the last free day is always between these two.
    invariant works[at].days_late <= free < costly <= limit
    invariant can_keep(works, at, free, allowance, total.units)
    invariant not can_keep(works, at, costly, allowance, total.units)

    middle = (free + costly) / 2
    if keeps(works, at, middle, allowance, total) { free = middle } else { costly = middle }
  }

  prove every days: Days {
    can_keep(works, at, days, allowance, total.units) == (days <= free)
  } by {
    sooner_keeps_too(works, at, days, free, allowance, total.units)
    sooner_keeps_too(works, at, costly, days, allowance, total.units)
  }

  free
}

fn keeps(works: [Marked], at: Size, days_late: Days, allowance: Allowance, total: Total) -> Bool {
  require at < works.size
  claim result == can_keep(works, at, days_late, allowance, total.units)

  var later = copy works
  later[at].days_late = days_late
  best_placement(later, allowance).total >= total
}

pub proof fn sooner_keeps_too(
  works: [Marked],
  at: Int,
  sooner: Days,
  later: Days,
  allowance: Int,
  total: Int,
) {
  require 0 <= at < works.size
  claim if sooner <= later and can_keep(works, at, later, allowance, total) {
    can_keep(works, at, sooner, allowance, total)
  }

  prove every days: [Int] {
    if sooner <= later and days.size == works.size {
      total_with(delayed(works, at, later), days) <= total_with(delayed(works, at, sooner), days)
    }
  } by {
    delay_never_gains(delayed(works, at, sooner), at, later, days)
  }
}

// Changing one piece of work, and the days that it gets, changes only its own part of the total.
proof fn one_part_changes(works: [Marked], days: [Int], at: Int, work: Marked, spent: Int) {
  require 0 <= at < works.size, days.size == works.size
  decreases at
  claim total_with(works.with_item_at(at, work), days.with_item_at(at, spent))
    == total_with(works, days) - worth(works[at], days[at]) + worth(work, spent)

  if at > 0 { one_part_changes(works[1..], days[1..], at - 1, work, spent) }
}

proof fn delay_never_gains(works: [Marked], at: Int, days_late: Days, days: [Int]) {
  require 0 <= at < works.size, days_late >= works[at].days_late, days.size == works.size
  claim total_with(delayed(works, at, days_late), days) <= total_with(works, days)

  one_part_changes(works, days, at, Marked { ..works[at], days_late }, days[at])
}

proof fn delay_can_be_covered(
  works: [Marked],
  at: Int,
  days_late: Days,
  allowance: Int,
  days: [Int],
) {
  require 0 <= at < works.size, days_late >= works[at].days_late, is_allowed(works, allowance, days)

  spec delay = days_late - works[at].days_late
  spec covered = days.with_item_at(at, days[at] + delay)
  claim total_with(delayed(works, at, days_late), covered) == total_with(works, days)
  claim if days.sum() + delay <= allowance {
    is_allowed(delayed(works, at, days_late), allowance, covered)
  }
}
