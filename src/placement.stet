// Where one student's late days save the most marks.
//
// Spending each day where it saves the most would be wrong: under a flat penalty, or once a mark
// has fallen to nothing, the first days save nothing and the last one saves it all. So this is a
// knapsack, which takes the work a piece at a time and keeps the best placement for every budget.
import ./marks { Marked, Total, worth }

pub type Allowance = Int where 0 <= it <= 100

// `days` has the late days that are spent on each piece of work, and `spent` is their sum.
pub data Placement { days: List<Int> = [], spent: Int = 0, total: Total = 0 }

// Any way at all to share out whole days, up to the budget.
pub spec fn is_allowed(works: [Marked], budget: Int, days: [Int]) -> Bool {
  days.size == works.size and days.sum() <= budget and every count in days { count >= 0 }
}

// The student's total with those days, in millionths of a mark.
pub spec fn total_with(works: [Marked], days: [Int]) -> Int {
  decreases works.size

  if works.is_empty() or days.size != works.size { return 0 }
  last = works.size - 1
  total_with(works[..last], days[..last]) + worth(works[last], days[last])
}

// The placement is allowed, adds up, and spends no day on work that isn't that late.
pub spec fn is_sound(works: [Marked], budget: Int, placement: Placement) -> Bool {
  is_allowed(works, budget, placement.days)
    and placement.spent == placement.days.sum()
    and placement.total.units == total_with(works, placement.days)
    and every at in 0..works.size { placement.days[at] <= works[at].days_late }
}

// No other placement has a higher total, or the same total for fewer days.
pub spec fn is_unbeaten(works: [Marked], budget: Int, placement: Placement) -> Bool {
  every other: [Int] {
    if is_allowed(works, budget, other) {
      not beats(total_with(works, other), other.sum(), placement.total.units, placement.spent)
    }
  }
}

spec fn beats(total: Int, spent: Int, rival_total: Int, rival_spent: Int) -> Bool {
  total > rival_total or (total == rival_total and spent < rival_spent)
}

// If placements tie, the days go to the work that's earlier in the list.
pub fn best_placement(works: [Marked], allowance: Allowance) -> Placement {
  claim is_sound(works, allowance, result)
  claim is_unbeaten(works, allowance, result)

  var best = List.filled(allowance + 1, Placement {})
  for at in 0..works.size {
    // `best[budget]` is the answer for that budget, if the work so far were all that there is.
    invariant best.size == allowance + 1 and are_best(works[..at], best)

    best = add_work(works[..at + 1], best)
  }

  best[allowance]
}

// `best` has the best placement for each budget, from 0 up.
spec fn are_best(works: [Marked], best: [Placement]) -> Bool {
  every budget in 0..best.size {
    is_sound(works, budget, best[budget]) and is_unbeaten(works, budget, best[budget])
  }
}

// Given the best placements for all but the last of `works`, returns those for all of them.
fn add_work(works: [Marked], earlier: [Placement]) -> List<Placement> {
  proved require works.size > 0 and are_best(works[..works.size - 1], earlier)
  claim result.size == earlier.size and are_best(works, result)

  work = works[works.size - 1]
  worths = List.filled_by(min(earlier.size, work.days_late + 1), days => work.contribution(days))
  var best = List<Placement>()
  for budget in 0..earlier.size {
    days = best_share(worths, earlier, budget)
    rest = earlier[budget - days]
    placement = Placement {
      days: rest.days + [days],
      spent: rest.spent + days,
      total: rest.total + worths[days],
    }

    prove every other: [Int] {
      if is_allowed(works, budget, other) {
        not beats(total_with(works, other), other.sum(), placement.total.units, placement.spent)
      }
    } by {
      is_matched(works, earlier, budget, other)
    }

    best.push(placement)
  }

  best
}

// How much of the budget to spend on one more piece of work, which is worth `worths[days]`.
fn best_share(worths: [Total], earlier: [Placement], budget: Int) -> Int {
  proved require 0 <= budget < earlier.size and worths.size > 0
  claim 0 <= result <= budget and result < worths.size
  claim is_best_share(worths, earlier, budget, result, min(budget + 1, worths.size))

  var best = 0
  for days in 1..min(budget + 1, worths.size) {
    (rest, best_rest) = (earlier[budget - days], earlier[budget - best])
    (total, best_total) = (rest.total + worths[days], best_rest.total + worths[best])
    if total > best_total or (total == best_total and rest.spent + days < best_rest.spent + best) {
      best = days
    }
  }

  best
}

// No share below `limit` does better than `share`.
spec fn is_best_share(
  worths: [Total],
  earlier: [Placement],
  budget: Int,
  share: Int,
  limit: Int,
) -> Bool {
  require 0 <= share < limit <= budget + 1 <= earlier.size, limit <= worths.size

  every days in 0..limit {
    not beats(
      earlier[budget - days].total.units + worths[days].units,
      earlier[budget - days].spent + days,
      earlier[budget - share].total.units + worths[share].units,
      earlier[budget - share].spent + share,
    )
  }
}

// Any placement is matched by giving the last work the same days, or as many as it can use, and
// placing the rest of the budget in the best way.
proof fn is_matched(works: [Marked], earlier: [Placement], budget: Int, other: [Int]) {
  require works.size > 0, 0 <= budget < earlier.size, are_best(works[..works.size - 1], earlier)
  require is_allowed(works, budget, other)

  spec last = works.size - 1
  spec days = min(other[last], works[last].days_late)
  claim 0 <= days <= budget
  claim not beats(
    total_with(works, other),
    other.sum(),
    earlier[budget - days].total.units + worth(works[last], days),
    earlier[budget - days].spent + days,
  )
}
