import ./marks

const drawing = Marked { weight: 10, mark: 70, penalties: [5], days_late: 2 }

// The cost of a second late day on some pots, when the drawing is two days late too.
fn second_day(pots_weight: marks.Weight, allowance: Allowance) -> Total {
  pots = Marked { weight: pots_weight, mark: 60, penalties: [5], days_late: 1 }
  cost_of_delay([drawing, pots], 1, 2, allowance).cost
}

test second_day {
  40, 4 => 0    // There's a day to spare.
  40, 3 => 0.5  // The drawing gives up a day.
  40, 1 => 2    // The pots have the only day already.
  4, 3  => 0.2  // The drawing keeps its days.
}
