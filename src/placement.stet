// Where one student's late days save the most marks.
//
// Spending each day where it saves the most would be wrong: under a flat penalty, or once a mark
// has fallen to nothing, the first days save nothing and the last one saves it all. So this is a
// knapsack, which takes the work a piece at a time and keeps the best placement for every budget.
import ./marks { Marked, Total, worth }

pub type Allowance = Int where 0 <= it <= 100

// `days` has the late days that are spent on each piece of work, and `spent` is their sum.
pub data Placement { days: List<Int> = [], spent: Int = 0, total: Total = 0 }

// Any way at all to share out whole days, up to the budget.
pub spec fn is_allowed(works: [Marked], budget: Int, days: [Int]) -> Bool {
  days.size == works.size and days.sum() <= budget and every count in days { count >= 0 }
}

// The student's total with those days, in millionths of a mark.
pub spec fn total_with(works: [Marked], days: [Int]) -> Int {
  decreases works.size

  if works.is_empty() or days.size != works.size { return 0 }
  worth(works[0], days[0]) + total_with(works[1..], days[1..])
}

// The placement is allowed, adds up, and spends no day on work that isn't that late.
pub spec fn is_sound(works: [Marked], budget: Int, placement: Placement) -> Bool {
  is_allowed(works, budget, placement.days)
    and placement.spent == placement.days.sum()
    and placement.total.units == total_with(works, placement.days)
    and every at in 0..works.size { placement.days[at] <= works[at].days_late }
}

// No other placement has a higher total, or the same total for fewer days.
pub spec fn is_unbeaten(works: [Marked], budget: Int, placement: Placement) -> Bool {
  every other: [Int] {
    if is_allowed(works, budget, other) {
      not beats(total_with(works, other), other.sum(), placement.total.units, placement.spent)
    }
  }
}

spec fn beats(total: Int, spent: Int, rival_total: Int, rival_spent: Int) -> Bool {
  total > rival_total or (total == rival_total and spent < rival_spent)
}

// Of all the placements that get this total for this many days, `days` favours the earlier work.
pub spec fn wins_ties(works: [Marked], budget: Int, days: [Int]) -> Bool {
  every other: [Int] {
    if is_allowed(works, budget, other)
        and total_with(works, other) == total_with(works, days)
        and other.sum() == days.sum() {
      favours_earlier(days, other)
    }
  }
}

// If the two differ, `days` spends more on the first piece of work where they do.
spec fn favours_earlier(days: [Int], other: [Int]) -> Bool {
  decreases days.size

  if days.is_empty() or other.is_empty() { return true }
  days[0] > other[0] or (days[0] == other[0] and favours_earlier(days[1..], other[1..]))
}

pub fn best_placement(works: [Marked], allowance: Allowance) -> Placement {
  claim is_sound(works, allowance, result)
  claim is_unbeaten(works, allowance, result)
  claim wins_ties(works, allowance, result.days)

  // The work that's added last has first pick in a tie, so this starts from the end.
  var best = List.filled(allowance + 1, Placement {})
  for at in reverse 0..works.size {
    // `best[budget]` is the answer for that budget, if the work so far were all that there is.
    invariant best.size == allowance + 1 and are_best(works[at..], best)

    best = add_work(works[at..], best)
  }

  best[allowance]
}

// `best` has the best placement for each budget, from 0 up.
spec fn are_best(works: [Marked], best: [Placement]) -> Bool {
  every budget in 0..best.size {
    is_sound(works, budget, best[budget])
      and is_unbeaten(works, budget, best[budget])
      and wins_ties(works, budget, best[budget].days)
  }
}

// Given the best placements for all but the first of `works`, returns those for all of them.
fn add_work(works: [Marked], later: [Placement]) -> List<Placement> {
  proved require works.size > 0 and are_best(works[1..], later)
  claim result.size == later.size and are_best(works, result)

  work = works[0]
  worths = List.filled_by(min(later.size, work.days_late + 1), days => work.contribution(days))
  var best = List<Placement>()
  for budget in 0..later.size {
    days = best_share(worths, later, budget)
    rest = later[budget - days]
    placement = Placement {
      days: [days] + rest.days,
      spent: rest.spent + days,
      total: rest.total + worths[days],
    }

    prove every other: [Int] {
      if is_allowed(works, budget, other) {
        not beats(total_with(works, other), other.sum(), placement.total.units, placement.spent)
      }
    } by {
      is_matched(works, later, budget, other)
    }

    prove every other: [Int] {
      if is_allowed(works, budget, other)
          and total_with(works, other) == placement.total.units
          and other.sum() == placement.spent {
        favours_earlier(placement.days, other)
      }
    } by {
      // A rival that ties can't give this work more days, since every larger share does worse.
      is_matched(works, later, budget, other)

      // If it gives it as many, what's left of it is a rival to `rest`, which wins its ties.
      prove is_allowed(works[1..], budget - other[0], other[1..])
    }

    best.push(placement)
  }

  best
}

// How much of the budget to spend on one more piece of work, which is worth `worths[days]`.
fn best_share(worths: [Total], later: [Placement], budget: Int) -> Int {
  proved require 0 <= budget < later.size and worths.size > 0
  claim 0 <= result <= budget and result < worths.size
  claim is_best_share(worths, later, budget, result, min(budget + 1, worths.size))

  var best = 0
  for days in 1..min(budget + 1, worths.size) {
    (rest, best_rest) = (later[budget - days], later[budget - best])
    (total, best_total) = (rest.total + worths[days], best_rest.total + worths[best])
    if total > best_total or (total == best_total and rest.spent + days <= best_rest.spent + best) {
      best = days
    }
  }

  best
}

// No share below `limit` does better than `share`, and each larger one does worse.
spec fn is_best_share(
  worths: [Total],
  later: [Placement],
  budget: Int,
  share: Int,
  limit: Int,
) -> Bool {
  require 0 <= share < limit <= budget + 1 <= later.size, limit <= worths.size

  total = later[budget - share].total.units + worths[share].units
  spent = later[budget - share].spent + share
  every days in 0..limit {
    rival_total = later[budget - days].total.units + worths[days].units
    rival_spent = later[budget - days].spent + days
    if days > share {
      beats(total, spent, rival_total, rival_spent)
    } else {
      not beats(rival_total, rival_spent, total, spent)
    }
  }
}

// Any placement is matched by giving the first work the same days, and placing the rest of the
// budget in the best way. If that work can't use them all, giving it fewer does better.
proof fn is_matched(works: [Marked], later: [Placement], budget: Int, other: [Int]) {
  require works.size > 0, 0 <= budget < later.size, are_best(works[1..], later)
  require is_allowed(works, budget, other)

  spec days = min(other[0], works[0].days_late)
  claim 0 <= days <= budget
  claim not beats(
    total_with(works, other),
    other.sum(),
    later[budget - days].total.units + worth(works[0], days),
    later[budget - days].spent + other[0],
  )
}
