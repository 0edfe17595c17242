// How late a piece of work really is. The clock starts when the deadline runs out, and stops on
// each day when a workshop that the project needs was closed. The rest is rounded up to whole days.

// Times are milliseconds on the school's wall clock, where every day is as long as every other.
// Days and times both count from the start of 1970.
pub const day_length = 86_400_000
const minute = 60_000

pub type Time = Int where 0 <= it <= 100_000 * day_length

pub type Days = Int where 0 <= it <= 100_000

// How many of the milliseconds from `from` up to `to` fall on a day that isn't closed.
pub spec fn open_time(from: Int, to: Int, closed: Set<Int>) -> Int {
  decreases to - from
  claim 0 <= result <= max(to - from, 0)

  if to <= from { return 0 }
  open_time(from, to - 1, closed) + if closed.has((to - 1) / day_length) { 0 } else { 1 }
}

// Tutors write 23:59 to mean "by the end of that day", so such a deadline runs to midnight.
pub spec fn runs_out(due: Int) -> Int {
  if due % day_length >= (23 * 60 + 59) * minute {
    (due / day_length + 1) * day_length
  } else {
    due
  }
}

pub spec fn real_days_late(due: Int, handed_in: Int, closed: Set<Int>) -> Int {
  open_time(runs_out(due), handed_in, closed).ceil_div(day_length)
}

pub fn days_late(due: Time, handed_in: Time, closed: Set<Int>) -> Days {
  claim result == real_days_late(due, handed_in, closed)

  midnight = due.round_up(day_length)
  start: Int = if midnight - due <= minute { midnight } else { due }
  var open = 0, at = start
  while at < handed_in {
    invariant start <= at <= max(start, handed_in) and open == open_time(start, at, closed)

    day = at / day_length
    until = min((day + 1) * day_length, handed_in)
    proof within_a_day(start, at, until, day, closed)
    if not closed.has(day) { open += until - at }
    at = until
  }

  open.ceil_div(day_length)
}

// The last time at which work is at most this many days late.
pub fn last_time_within(days: Days, due: Time, from: Time, to: Time, closed: Set<Int>) -> Time {
  proved require from < to
  proved require real_days_late(due, from, closed) <= days < real_days_late(due, to, closed)
  claim from <= result < to
  claim real_days_late(due, result, closed) <= days < real_days_late(due, result + 1, closed)

  var in_time = from, too_late = to
  while too_late - in_time > 1 {
    // The moment when the days run out is always between these two.
    invariant from <= in_time < too_late <= to
    invariant real_days_late(due, in_time, closed) <= days < real_days_late(due, too_late, closed)

    middle = (in_time + too_late) / 2
    if days_late(due, middle, closed) <= days { in_time = middle } else { too_late = middle }
  }

  in_time
}

// Time that's all in one day counts in full if the day is open, and not at all if it's closed.
proof fn within_a_day(due: Int, from: Int, to: Int, day: Int, closed: Set<Int>) {
  require 0 <= due <= from <= to, day * day_length <= from, to <= (day + 1) * day_length
  decreases to - from
  claim open_time(due, to, closed)
    == open_time(due, from, closed) + if closed.has(day) { 0 } else { to - from }

  if from < to { within_a_day(due, from, to - 1, day, closed) }
}

// Waiting from `from` until `to` makes nobody any later, if a workshop is closed all that time.
pub proof fn closed_days_are_free(due: Int, from: Int, to: Int, closed: Set<Int>) {
  require 0 <= from <= to
  require every day in from / day_length..to.ceil_div(day_length) { closed.has(day) }
  decreases to - from
  claim open_time(runs_out(due), to, closed) == open_time(runs_out(due), from, closed)
  claim real_days_late(due, to, closed) == real_days_late(due, from, closed)

  if from < to { closed_days_are_free(due, from, to - 1, closed) }
}

// Nobody is made later by a longer deadline, an earlier hand-in or more closures.
pub proof fn relief_never_hurts(
  due: Int,
  handed_in: Int,
  closed: Set<Int>,
  later_due: Int,
  sooner_in: Int,
  more_closed: Set<Int>,
) {
  require due <= later_due, sooner_in <= handed_in
  require every day: Int {
    if closed.has(day) { more_closed.has(day) }
  }

  decreases handed_in - due
  claim open_time(runs_out(later_due), sooner_in, more_closed)
    <= open_time(runs_out(due), handed_in, closed)
  claim real_days_late(later_due, sooner_in, more_closed) <= real_days_late(due, handed_in, closed)

  if due < handed_in {
    relief_never_hurts(
      due,
      handed_in - 1,
      closed,
      later_due,
      min(sooner_in, handed_in - 1),
      more_closed,
    )
  }
}
