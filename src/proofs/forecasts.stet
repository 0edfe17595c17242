// Lemmas for what fairness.stet proves of forecasts. They show that `are_expected` and
// `is_forecast_price` each allow only one answer, which holds in any state that gives the student
// the same terms.
part of fairness

proof fn same_known(a: State, b: State, student: Text, first: [Known], second: [Known]) {
  require differ_only_for_others(a, b, student), have_same_plan(a, b, student)
  require are_known(a, student, first), are_known(b, student, second)
  claim first == second

  // Each list has all of the other's projects, and those have only one sorted order.
  prove every it in first { second.has(it) } by { is_also_known(a, b, student, it, second) }
  prove every it in second { first.has(it) } by { is_also_known(b, a, student, it, first) }

  same_members_sorted(first, second, (x, y) => x.is_due_before(y))
}

proof fn is_also_known(a: State, b: State, student: Text, it: Known, list: [Known]) {
  require differ_only_for_others(a, b, student), have_same_plan(a, b, student)
  require is_known(a, student, it), are_known(b, student, list)
  claim list.has(it)
}

proof fn same_expected(
  a: State,
  b: State,
  student: Text,
  now: Int,
  first: [Expected],
  second: [Expected],
) {
  require differ_only_for_others(a, b, student), have_same_plan(a, b, student)
  require are_expected(a, student, now, first), are_expected(b, student, now, second)
  claim first == second

  prove every one: List<Known> {
    if follow_from(a, student, now, one, first) { first == second }
  } by {
    prove every other: List<Known> {
      if follow_from(b, student, now, other, second) { first == second }
    } by {
      same_known(a, b, student, one, other)
      prove every at in 0..first.size { first[at] == second[at] } by {
        same_terms(a, b, student, now, now, first[at].assignment, second[at].assignment)
      }
    }
  }
}

proof fn same_forecast(first: Forecast, second: Forecast, shown: Standing) {
  require first.expected() == second.expected(), first.shows(shown), second.shows(shown)
  claim first == second
}

// A price that's right for some forecast in one state is right for this one, from the other.
proof fn forecast_price_is_for(
  a: State,
  b: State,
  student: Text,
  list: [Expected],
  allowance: Int,
  project: Text,
  days: Int,
  now: Int,
  price: ForecastPrice,
) {
  require differ_only_for_others(a, b, student), have_same_plan(a, b, student)
  require are_expected(b, student, now, list),
    any own: List<Expected> {
      are_expected(a, student, now, own)
        and is_forecast_price(a, own.map(it => it.assignment), allowance, project, days, now, price)
    }

  claim is_forecast_price(a, list.map(it => it.assignment), allowance, project, days, now, price)

  prove every own: List<Expected> {
    if are_expected(a, student, now, own) { own == list }
  } by {
    same_expected(a, b, student, now, own, list)
  }
}

proof fn same_forecast_price(
  a: State,
  b: State,
  student: Text,
  list: [Assignment],
  allowance: Int,
  project: Text,
  days: Int,
  now: Int,
  first: ForecastPrice,
  second: ForecastPrice,
) {
  require have_same_terms(a, b, student)
  require is_forecast_price(a, list, allowance, project, days, now, first)
  require is_forecast_price(b, list, allowance, project, days, now, second)
  claim first == second

  if list.find_where(it => it.project == project) is some(at) {
    same_outcome(
      a, b, student, list, at, allowance, first.mark_assumed, first.before, second.before,
    )
    same_outcome(a, b, student, list, at, allowance, first.mark_assumed, first.after, second.after)

    // Neither can be free for longer than the other.
    spec total = first.before.total.units
    spec limit = ms_of(first.before.handed_in) + 365 * day_length
    spec one = if first.free_until is some(last) { ms_of(last) } else { limit }
    spec other = if second.free_until is some(last) { ms_of(last) } else { limit }
    sooner_is_free_too(a, b, student, list, at, allowance, total, other + 1, one)
    sooner_is_free_too(b, a, student, list, at, allowance, total, one + 1, other)
  }
}

proof fn sooner_is_free_too(
  a: State,
  b: State,
  student: Text,
  list: [Assignment],
  at: Int,
  allowance: Int,
  total: Int,
  sooner: Int,
  later: Int,
) {
  require have_same_school(a, b, student), is_free(a, list, at, allowance, total, later)
  claim if sooner <= later { is_free(b, list, at, allowance, total, sooner) }

  if sooner <= later
      and list.get(at) is some(asked)
      and a.projects.row(asked.project) is some(project) {
    spec due = ms_of(asked.due)
    spec works = list.map(it => it.so_far())
    prove every closed: Set<Int> {
      if a.are_closed_days(project, closed)
          and real_days_late(due, later, closed) <= 100_000
          and can_keep(works, at, real_days_late(due, later, closed), allowance, total) {
        is_free(b, list, at, allowance, total, sooner)
      }
    } by {
      relief_never_hurts(due, later, closed, due, sooner, closed)
      spec days = real_days_late(due, sooner, closed)
      sooner_keeps_too(works, at, days, real_days_late(due, later, closed), allowance, total)
      prove b.are_closed_days(project, closed)
    }
  }
}

// Each project in a forecast has a hand-in, so it's just as late whenever the student looks.
proof fn stays_as_expected(
  a: State,
  b: State,
  student: Text,
  now: Int,
  later: Int,
  expected: [Expected],
) {
  require have_same_school(a, b, student), are_expected(a, student, now, expected)

  spec list = expected.map(it => it.assignment)
  claim every it in list { it.mark is not none and has_terms(b, student, later, it) }
  claim list.strictly_sorted((x, y) => is_due_before(x, y))

  prove every it in list { has_terms(b, student, later, it) } by {
    keeps_terms(a, b, student, now, later, it)
  }
}

proof fn keeps_terms(a: State, b: State, student: Text, now: Int, later: Int, it: Assignment) {
  require have_same_school(a, b, student), has_terms(a, student, now, it), it.handed_in is not none
  claim has_terms(b, student, later, it)

  if a.projects.row(it.project) is some(project) {
    prove every closed: Set<Int> {
      if a.are_closed_days(project, closed) { b.are_closed_days(project, closed) }
    }
  }
}

// With the rest as forecast, a hand-in is free just if the standing then has the forecast's total.
proof fn is_free_in_standing(
  state: State,
  student: Text,
  now: Int,
  list: [Assignment],
  at: Int,
  handed_in: zone.LocalTime,
  total: Int,
  standing: Standing,
) {
  require every it in list { it.mark is not none and has_terms(state, student, now, it) }
  require list.strictly_sorted((x, y) => is_due_before(x, y))
  require 0 <= at < list.size, were_entered(state, student, with_hand_in(list, at, handed_in))
  require are_assignments(state, student, now, standing.assignments())
  require has_best_total(standing.assignments(), standing.late_days, standing.total.units)
  claim is_free(state, list, at, standing.late_days, total, ms_of(handed_in))
    == (standing.total.units >= total)

  spec shown = standing.assignments()
  spec asked = with_hand_in(list, at, handed_in)[at]
  prove any it in shown {
    it.project == asked.project and it.handed_in == handed_in and it.mark == asked.mark
  }

  prove every it in shown {
    if it.project == asked.project and it.handed_in == handed_in and it.mark == asked.mark {
      is_free(state, list, at, standing.late_days, total, ms_of(handed_in))
        == (standing.total.units >= total)
    }
  } by {
    same_terms(state, state, student, now, now, list[at], it)
    only_one_moves(state, student, now, list, at, handed_in, it)
    same_assignments(state, state, student, now, list.with_item_at(at, it), shown)
    is_free_if_kept(
      state, student, now, list, at, it, standing.late_days, total, standing.total.units,
    )
  }
}

proof fn only_one_moves(
  state: State,
  student: Text,
  now: Int,
  list: [Assignment],
  at: Int,
  handed_in: zone.LocalTime,
  moved: Assignment,
) {
  require every it in list { has_terms(state, student, now, it) }
  require list.strictly_sorted((x, y) => is_due_before(x, y))
  require 0 <= at < list.size, were_entered(state, student, with_hand_in(list, at, handed_in))
  require moved == Assignment { ..list[at], handed_in, days_late: moved.days_late }
  require has_terms(state, student, now, moved)
  claim are_assignments(state, student, now, list.with_item_at(at, moved))
}

proof fn is_free_if_kept(
  state: State,
  student: Text,
  now: Int,
  list: [Assignment],
  at: Int,
  moved: Assignment,
  allowance: Int,
  total: Int,
  best: Int,
) {
  require 0 <= at < list.size, moved.mark is not none, has_terms(state, student, now, moved)
  require moved == Assignment { ..list[at], handed_in: moved.handed_in, days_late: moved.days_late }
  require has_best_total(list.with_item_at(at, moved), allowance, best)
  claim is_free(state, list, at, allowance, total, moved.clock_stops(now)) == (best >= total)

  spec works = list.map(it => it.so_far())
  prove list.with_item_at(at, moved).map(it => it.so_far()) == delayed(works, at, moved.days_late)
  if state.projects.row(moved.project) is some(project) {
    spec due = ms_of(moved.due)
    prove every days: Days {
      if is_lateness(state, project, due, moved.clock_stops(now), days) { days == moved.days_late }
    } by {
      same_lateness(state, state, project, due, moved.clock_stops(now), days, moved.days_late)
    }
  }
}

proof fn free_just_until(
  a: State,
  b: State,
  student: Text,
  list: [Assignment],
  at: Int,
  allowance: Int,
  price: ForecastPrice,
  handed_in: Int,
) {
  require have_same_school(a, b, student)
  require is_free_until(a, list, at, allowance, price.before, price.free_until)

  spec total = price.before.total.units
  spec limit = ms_of(price.before.handed_in) + 365 * day_length
  spec free = is_free(b, list, at, allowance, total, handed_in)
  claim foretells(price, handed_in, free)

  spec until = if price.free_until is some(last) { ms_of(last) } else { limit }
  sooner_is_free_too(a, b, student, list, at, allowance, total, handed_in, until)
  if free {
    sooner_is_free_too(b, a, student, list, at, allowance, total, until + 1, handed_in)
  }
}
