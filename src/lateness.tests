const hour = 3_600_000

// The work is due at 16:00 on day 10, and is handed in at this hour of this day.
fn late_by(day: Int, at_hour: Int, closed: [Int]) -> Int {
  days_late(10 * day_length + 16 * hour, day * day_length + at_hour * hour, Set.of(closed))
}

test late_by {
  3, 9, []         => 0
  10, 16, []       => 0
  10, 17, []       => 1
  11, 16, []       => 1
  11, 17, []       => 2
  13, 10, []       => 3
  13, 10, [11, 12] => 1  // a weekend
  13, 17, [11, 12] => 2
  13, 10, [9, 14]  => 3  // closures outside the late time
  10, 23, [10]     => 0
  11, 10, [10]     => 1
  11, 10, [11]     => 1  // The evening of the deadline was late already.
  11, 23, [10, 11] => 0
}

// The first and the last millisecond of a day's last minute, and the one before it.
expect days_late(day_length - 60_000, day_length, Set()) == 0
expect days_late(day_length - 1, day_length, Set()) == 0
expect days_late(day_length - 1, day_length + 1, Set()) == 1
expect days_late(day_length - 60_001, day_length, Set()) == 1

expect days_late(0, 1, Set()) == 1
expect days_late(0, 100_000 * day_length, Set()) == 100_000

type Hour = Int where 0 <= it <= 200
type Day = Int where 0 <= it <= 9

test "lateness agrees with counting the open hours" (
  due: Hour,
  handed_in: Hour,
  closed: List<Day>,
) {
  var open_hours = 0
  for at in due..handed_in {
    if not closed.has(at / 24) { open_hours += 1 }
  }

  closed_days = Set.of(closed.map(day => Int(day)))
  expect days_late(due * hour, handed_in * hour, closed_days) == (open_hours + 23) / 24
}
