import ./marks { Mark, Penalties, Weight }

fn late(days_late: Int, weight: Weight, mark: Mark, penalties: Penalties) -> Marked {
  Marked { weight, mark, penalties, days_late }
}

test "days go to the heavier project first" {
  best = best_placement([late(2, 10, 60, [5]), late(2, 40, 60, [5])], 3)
  expect best == Placement { days: [1, 2], spent: 3, total: 29.5 }
}

test "days that only help together are spent together" {
  works = [late(3, 20, 60, [2]), late(3, 20, 60, [30, 0])]
  expect best_placement(works, 3).days == [0, 3]
  expect best_placement(works, 2).days == [2, 0]
}

test "no day is spent where it saves nothing" {
  works = [late(9, 50, 20, [10]), late(0, 25, 70, [10]), late(1, 0, 70, [10]), late(1, 25, 70, [0])]
  expect best_placement(works, 5) == Placement { days: [0, 0, 0, 0], spent: 0, total: 35 }
}

test "a tie goes to the earlier work" {
  expect best_placement([late(2, 10, 60, [5]), late(2, 10, 60, [5])], 3).days == [2, 1]
}

expect best_placement([], 5) == Placement {}
expect best_placement([late(1, 10, 60, [5])], 0).total == 5.5

type Few = Int where 0 <= it <= 4
data Sample { weight: Few, mark: Few, first_penalty: Few, later_penalty: Few, days_late: Few }
type Samples = List<Sample> where it.size <= 5

// Tries every placement, in whole marks times whole percents.
fn highest_total(samples: [Sample], budget: Int) -> Int {
  sample = samples.first() else return 0
  var highest = 0
  for spent in 0..=budget {
    var mark = sample.mark * 2
    for day in 0..sample.days_late - spent {
      mark -= if day == 0 { sample.first_penalty } else { sample.later_penalty }
    }

    highest =
      max(highest, sample.weight * max(mark, 0) + highest_total(samples[1..], budget - spent))
  }

  highest
}

test "the best placement matches trying them all" (samples: Samples, allowance: Few) {
  works = samples.map(sample => {
    penalties: Penalties = [Mark(sample.first_penalty), Mark(sample.later_penalty)]
    late(sample.days_late, Weight(sample.weight), Mark(sample.mark * 2), penalties)
  })

  expect best_placement(works, allowance).total.units == highest_total(samples, allowance) * 10_000
}
