// Lemmas for fairness.stet. They show that a price or a forecast allows only one answer, in any
// state that gives the student the same terms.
part of fairness

proof fn same_standing_price(
  a: State,
  b: State,
  student: Text,
  list: [Assignment],
  allowance: Int,
  project: Text,
  query: StandingQuery,
  now: Int,
  first: StandingPrice,
  second: StandingPrice,
) {
  require have_same_terms(a, b, student)
  require is_standing_price(a, list, allowance, project, query, now, first)
  require is_standing_price(b, list, allowance, project, query, now, second)
  claim first == second

  if list.find_where(it => it.project == project) is some(at) {
    same_outcome(
      a, b, student, list, at, allowance, first.mark_assumed, first.before, second.before,
    )
    same_outcome(a, b, student, list, at, allowance, first.mark_assumed, first.after, second.after)
  }
}

proof fn same_outcome(
  a: State,
  b: State,
  student: Text,
  list: [Assignment],
  at: Int,
  allowance: Int,
  mark: Mark,
  first: Outcome,
  second: Outcome,
) {
  require have_same_terms(a, b, student), ms_of(first.handed_in) == ms_of(second.handed_in)
  require is_outcome(a, list, at, allowance, mark, first),
    is_outcome(b, list, at, allowance, mark, second)
  claim first == second

  if list.get(at) is some(asked) and a.projects.row(asked.project) is some(project) {
    same_lateness(
      a,
      b,
      project,
      ms_of(asked.due),
      ms_of(first.handed_in),
      first.days_late,
      second.days_late,
    )
  }
}

proof fn same_forecast(first: Forecast, second: Forecast, shown: Standing) {
  require first.expected() == second.expected(), first.shows(shown), second.shows(shown)
  claim first == second
}

proof fn same_forecast_price(
  a: State,
  b: State,
  student: Text,
  list: [Assignment],
  allowance: Int,
  project: Text,
  days: Int,
  now: Int,
  first: ForecastPrice,
  second: ForecastPrice,
) {
  require have_same_terms(a, b, student)
  require is_forecast_price(a, list, allowance, project, days, now, first)
  require is_forecast_price(b, list, allowance, project, days, now, second)
  claim first == second

  if list.find_where(it => it.project == project) is some(at) {
    same_outcome(
      a, b, student, list, at, allowance, first.mark_assumed, first.before, second.before,
    )
    same_outcome(a, b, student, list, at, allowance, first.mark_assumed, first.after, second.after)

    // Neither can be free for longer than the other.
    spec total = first.before.total.units
    spec limit = ms_of(first.before.handed_in) + 365 * day_length
    spec one = if first.free_until is some(last) { ms_of(last) } else { limit }
    spec other = if second.free_until is some(last) { ms_of(last) } else { limit }
    sooner_is_free_too(a, b, student, list, at, allowance, total, other + 1, one)
    sooner_is_free_too(b, a, student, list, at, allowance, total, one + 1, other)
  }
}
