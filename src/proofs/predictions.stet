// Lemmas for predictions.stet. They carry what was supposed in one state over to the state in which
// tutors have entered it.
part of predictions

// The work that the outcome supposed is the work that the student then has.
proof fn same_marked_work(
  a: State,
  b: State,
  student: Text,
  key: (Text, Text),
  now: Int,
  later: Int,
  first: [Assignment],
  second: [Assignment],
  at: Int,
  allowance: Int,
  mark: Mark,
  outcome: Outcome,
) {
  require differ_only_in(a, b, student, key.0), was_entered(b, student, key, outcome, mark)
  require are_assignments(a, student, now, first), are_assignments(b, student, later, second)
  require 0 <= at < first.size,
    first[at].project == key.0,
    is_outcome(a, first, at, allowance, mark, outcome)
  claim is_best_for(second.map(it => it.so_far()), allowance, outcome)

  same_order(a, b, student, now, later, first, second)
  prove every other in 0..first.size {
    if other != at { first[other].so_far() == second[other].so_far() }
  } by {
    is_listed_once(a, student, now, first, at)
    same_work(a, b, student, later, first[other], second, other)
    same_terms(a, b, student, now, later, first[other], second[other])
  }

  is_listed_once(b, student, later, second, at)
  prove second[at].mark == mark and second[at].clock_stops(later) == ms_of(outcome.handed_in)
  if a.projects.row(key.0) is some(project) {
    same_lateness(
      a,
      b,
      project,
      ms_of(first[at].due),
      ms_of(outcome.handed_in),
      outcome.days_late,
      second[at].days_late,
    )
  }
}

// Each project in a forecast has a hand-in, so it's just as late whenever the student looks.
proof fn stays_as_expected(
  a: State,
  b: State,
  student: Text,
  now: Int,
  later: Int,
  expected: [Expected],
) {
  require have_same_school(a, b, student), are_expected(a, student, now, expected)

  spec list = expected.map(it => it.assignment)
  claim every it in list { it.mark is not none and has_terms(b, student, later, it) }
  claim list.strictly_sorted((x, y) => is_due_before(x, y))

  prove every it in list { has_terms(b, student, later, it) } by {
    keeps_terms(a, b, student, now, later, it)
  }
}

proof fn keeps_terms(a: State, b: State, student: Text, now: Int, later: Int, it: Assignment) {
  require have_same_school(a, b, student), has_terms(a, student, now, it), it.handed_in is not none
  claim has_terms(b, student, later, it)

  if a.projects.row(it.project) is some(project) {
    prove every closed: Set<Int> {
      if a.are_closed_days(project, closed) { b.are_closed_days(project, closed) }
    }
  }
}

// With the rest as forecast, a hand-in is free just if the standing then has the forecast's total.
proof fn is_free_in_standing(
  state: State,
  student: Text,
  now: Int,
  list: [Assignment],
  at: Int,
  handed_in: zone.LocalTime,
  total: Int,
  standing: Standing,
) {
  require every it in list { it.mark is not none and has_terms(state, student, now, it) }
  require list.strictly_sorted((x, y) => is_due_before(x, y))
  require 0 <= at < list.size, were_entered(state, student, with_hand_in(list, at, handed_in))
  require are_assignments(state, student, now, standing.assignments())
  require has_best_total(standing.assignments(), standing.late_days, standing.total.units)
  claim is_free(state, list, at, standing.late_days, total, ms_of(handed_in))
    == (standing.total.units >= total)

  spec shown = standing.assignments()
  spec asked = with_hand_in(list, at, handed_in)[at]
  prove any it in shown {
    it.project == asked.project and it.handed_in == handed_in and it.mark == asked.mark
  }

  prove every it in shown {
    if it.project == asked.project and it.handed_in == handed_in and it.mark == asked.mark {
      is_free(state, list, at, standing.late_days, total, ms_of(handed_in))
        == (standing.total.units >= total)
    }
  } by {
    same_terms(state, state, student, now, now, list[at], it)
    only_one_moves(state, student, now, list, at, handed_in, it)
    same_assignments(state, state, student, now, list.with_item_at(at, it), shown)
    is_free_if_kept(
      state, student, now, list, at, it, standing.late_days, total, standing.total.units,
    )
  }
}

proof fn only_one_moves(
  state: State,
  student: Text,
  now: Int,
  list: [Assignment],
  at: Int,
  handed_in: zone.LocalTime,
  moved: Assignment,
) {
  require every it in list { has_terms(state, student, now, it) }
  require list.strictly_sorted((x, y) => is_due_before(x, y))
  require 0 <= at < list.size, were_entered(state, student, with_hand_in(list, at, handed_in))
  require moved == Assignment { ..list[at], handed_in, days_late: moved.days_late }
  require has_terms(state, student, now, moved)
  claim are_assignments(state, student, now, list.with_item_at(at, moved))
}

proof fn is_free_if_kept(
  state: State,
  student: Text,
  now: Int,
  list: [Assignment],
  at: Int,
  moved: Assignment,
  allowance: Int,
  total: Int,
  best: Int,
) {
  require 0 <= at < list.size, moved.mark is not none, has_terms(state, student, now, moved)
  require moved == Assignment { ..list[at], handed_in: moved.handed_in, days_late: moved.days_late }
  require has_best_total(list.with_item_at(at, moved), allowance, best)
  claim is_free(state, list, at, allowance, total, moved.clock_stops(now)) == (best >= total)

  spec works = list.map(it => it.so_far())
  prove list.with_item_at(at, moved).map(it => it.so_far()) == delayed(works, at, moved.days_late)
  if state.projects.row(moved.project) is some(project) {
    spec due = ms_of(moved.due)
    prove every days: Days {
      if is_lateness(state, project, due, moved.clock_stops(now), days) { days == moved.days_late }
    } by {
      same_lateness(state, state, project, due, moved.clock_stops(now), days, moved.days_late)
    }
  }
}

proof fn free_just_until(
  a: State,
  b: State,
  student: Text,
  list: [Assignment],
  at: Int,
  allowance: Int,
  price: ForecastPrice,
  handed_in: Int,
) {
  require have_same_school(a, b, student)
  require is_free_until(a, list, at, allowance, price.before, price.free_until)

  spec total = price.before.total.units
  spec limit = ms_of(price.before.handed_in) + 365 * day_length
  spec free = is_free(b, list, at, allowance, total, handed_in)
  claim foretells(price, handed_in, free)

  spec until = if price.free_until is some(last) { ms_of(last) } else { limit }
  sooner_is_free_too(a, b, student, list, at, allowance, total, handed_in, until)
  if free {
    sooner_is_free_too(b, a, student, list, at, allowance, total, until + 1, handed_in)
  }
}
