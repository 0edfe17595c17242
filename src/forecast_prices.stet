// The forecast's price: what a delay to one project would cost with the rest as forecast, and how
// late is free. It starts as the standing's price would if the forecast had come true.
import error
import json { Json }
import zone
import ./access { Student }
import ./calendar { ms_of }
import ./delay_cost { can_keep }
import ./gathering { has_terms, is_lateness, lateness_is_settled }
import ./lateness { day_length, Days, real_days_late, Time }
import ./marks { Mark, Total }
import ./placement { Allowance }
import ./price_queries { Delay, longest_delay, StandingQuery }
import ./standing { Assignment }
import ./standing_prices { is_best_for, is_outcome, Outcome, StandingPrice }
import ./state { State }

// `free_until` is none if even the longest delay would cost nothing.
pub data ForecastPrice {
  cost: Total,
  mark_assumed: Mark,
  before: Outcome,
  after: Outcome,
  free_until: zone.LocalTime?,
}

pub ForecastPrice is Json { writes_null = true }

// The price is that of a delay of this many days, for a student who has these projects.
pub spec fn is_forecast_price(
  state: State,
  list: [Assignment],
  allowance: Int,
  project: Text,
  days: Int,
  now: Int,
  price: ForecastPrice,
) -> Bool {
  at = list.find_where(it => it.project == project) else return false
  asked = list[at]
  ms_of(price.before.handed_in) == max(ms_of(asked.due), asked.clock_stops(now))
    and ms_of(price.after.handed_in) == ms_of(price.before.handed_in) + days * day_length
    and price.mark_assumed == asked.mark
    and is_outcome(state, list, at, allowance, price.mark_assumed, price.before)
    and is_outcome(state, list, at, allowance, price.mark_assumed, price.after)
    and price.cost.units == price.before.total.units - price.after.total.units
    and is_best_for(list.map(it => it.so_far()), allowance, price.before)
    and is_free_until(state, list, at, allowance, price.before, price.free_until)
}

// Work that's in at `until` keeps the total that there was before, and a moment later it doesn't.
pub spec fn is_free_until(
  state: State,
  list: [Assignment],
  at: Int,
  allowance: Int,
  before: Outcome,
  until: zone.LocalTime?,
) -> Bool {
  (from, total) = (ms_of(before.handed_in), before.total.units)
  last = until else return is_free(state, list, at, allowance, total, from + 365 * day_length)
  from <= ms_of(last) < from + 365 * day_length
    and is_free(state, list, at, allowance, total, ms_of(last))
    and not is_free(state, list, at, allowance, total, ms_of(last) + 1)
}

// Some placement still gives this total if `list[at]` comes in at this time.
pub spec fn is_free(
  state: State,
  list: [Assignment],
  at: Int,
  allowance: Int,
  total: Int,
  handed_in: Int,
) -> Bool {
  asked = list.get(at) else return false
  project = state.projects.row(asked.project) else return false
  any days: Days {
    is_lateness(state, project, ms_of(asked.due), handed_in, days)
      and can_keep(list.map(it => it.so_far()), at, days, allowance, total)
  }
}

// `list` has the forecast's projects.
pub fn forecast_price(
  state: State,
  student: Student,
  list: [Assignment],
  id: Str,
  days: Delay,
  now: Time,
) -> ForecastPrice {
  proved require every it in list {
    it.mark is not none and has_terms(state, student.id, now, it)
  }

  claim succeeds == list.any(it => it.project == id)
  claim if succeeds {
    is_forecast_price(state, list, student.allowance, id, days, now, result)
  }

  // It starts from the forecast's total.
  claim if succeeds {
    result.before.total == standing.standing(list, student.allowance).total
  }

  at = error.found(list.find_where(it => it.project == id))
  StandingPrice { cost, mark_assumed, before, after, .. } =
    standing_prices.price_at(state, student, list, at, StandingQuery { days, mark: none }, now)
  free_until = last_free_time(state, list, at, student.allowance, before)
  ForecastPrice { cost, mark_assumed, before, after, free_until }
}

// This finds how many days late is free, and then when those run out. Searching by time alone would
// place the late days four times as often.
fn last_free_time(
  state: State,
  list: [Assignment],
  at: Size,
  allowance: Allowance,
  before: Outcome,
) -> zone.LocalTime? {
  proved require at < list.size
    and list[at].mark is some(mark)
    and before.days_late == list[at].days_late
    and is_outcome(state, list, at, allowance, mark, before)
  claim is_free_until(state, list, at, allowance, before, result)

  asked = list[at]
  project = state.project_in_use(asked.project)
  (due, closed) = (asked.deadline(), state.closed_days(project))
  from = calendar.time_of(before.handed_in)
  to = from + longest_delay * day_length
  limit = lateness.days_late(due, to, closed)
  works = list.map(it => it.so_far())
  proof lateness_is_settled(state, project, due, from, closed)
  days = try delay_cost.most_free_days(works, at, limit, allowance, before.total)

  last = lateness.last_time_within(days, due, from, to, closed)
  proof lateness_is_settled(state, project, due, last + 1, closed)
  prove is_lateness(state, project, due, last, real_days_late(due, last, closed))
  calendar.shown(last)
}
