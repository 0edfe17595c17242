import ./marks { Mark, Penalties, Weight }

fn late(days_late: Int, weight: Weight, mark: Mark, penalties: Penalties) -> Marked {
  Marked { weight, mark, penalties, days_late }
}

test "days go to the heavier project first" {
  best = best_placement([late(2, 10, 60, [5]), late(2, 40, 60, [5])], 3)
  expect best == Placement { days: [1, 2], spent: 3, total: 29.5 }
}

test "days that only help together are spent together" {
  works = [late(3, 20, 60, [2]), late(3, 20, 60, [30, 0])]
  expect best_placement(works, 3).days == [0, 3]
  expect best_placement(works, 2).days == [2, 0]
}

test "no day is spent where it saves nothing" {
  works = [late(9, 50, 20, [10]), late(0, 25, 70, [10]), late(1, 0, 70, [10]), late(1, 25, 70, [0])]
  expect best_placement(works, 5) == Placement { days: [0, 0, 0, 0], spent: 0, total: 35 }
}

test "a tie goes to the earlier work" {
  expect best_placement([late(2, 10, 60, [5]), late(2, 10, 60, [5])], 3).days == [2, 1]

  // A day saves as much on either, though their weights and penalties differ.
  (light, heavy) = (late(1, 10, 60, [8]), late(1, 40, 50, [2]))
  expect best_placement([light, heavy], 1).days == [1, 0]
  expect best_placement([heavy, light], 1).days == [1, 0]
}

test "a tie goes to the first work, even if the last then gets a day too" {
  (one_day, two_days) = (late(1, 10, 60, [5]), late(2, 10, 60, [10, 0]))
  expect best_placement([one_day, two_days, one_day], 2).days == [1, 0, 1]
}

test "saving a day comes before favouring the earlier work" {
  expect best_placement([late(2, 10, 60, [5, 0]), late(1, 10, 60, [5])], 2).days == [0, 1]
}

expect best_placement([], 5) == Placement {}
expect best_placement([late(1, 10, 60, [5])], 0).total == 5.5

type Few = Int where 0 <= it <= 4
data Sample { weight: Few, mark: Few, first_penalty: Few, later_penalty: Few, days_late: Few }
type Samples = List<Sample> where it.size <= 5

// Tries every placement, in whole marks times whole percents.
fn highest_total(samples: [Sample], budget: Int) -> Int {
  sample = samples.first() else return 0
  var highest = 0
  for spent in 0..=budget {
    var mark = sample.mark * 2
    for day in 0..sample.days_late - spent {
      mark -= if day == 0 { sample.first_penalty } else { sample.later_penalty }
    }

    highest =
      max(highest, sample.weight * max(mark, 0) + highest_total(samples[1..], budget - spent))
  }

  highest
}

test "the best placement matches trying them all" (samples: Samples, allowance: Few) {
  works = samples.map(sample => {
    penalties: Penalties = [Mark(sample.first_penalty), Mark(sample.later_penalty)]
    late(sample.days_late, Weight(sample.weight), Mark(sample.mark * 2), penalties)
  })

  expect best_placement(works, allowance).total.units == highest_total(samples, allowance) * 10_000
}

// Every way to share out up to `budget` days, with those that favour the earlier work first.
fn all_placements(count: Int, budget: Int) -> List<List<Int>> {
  if count == 0 { return [[]] }
  var placements = List<List<Int>>()
  for days in reverse 0..=budget {
    first: List<Int> = [days]
    for rest in all_placements(count - 1, budget - days) { placements.push(first + rest) }
  }

  placements
}

test "every tie among four pieces of work is broken as the rule says" {
  // Each day saves 0, 5 or 10 marks, so most of these have several best placements.
  kinds = [
    late(1, 10, 60, [5]),
    late(2, 10, 60, [5]),
    late(2, 10, 60, [10, 0]),
    late(2, 10, 5, [5]),
  ]
  works = List.filled_by(4, _ => kinds[each(0..4)])
  for allowance in 1..=4 {
    first_of_the_best = all_placements(4, allowance).min_by(days => {
      total = List.filled_by(4, at => works[at].contribution(min(days[at], works[at].days_late)))
      (-total.sum(), days.sum())
    })

    expect best_placement(works, allowance).days == first_of_the_best
  }
}
