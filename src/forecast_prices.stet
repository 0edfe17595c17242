// What a delay to one project would cost with the rest as forecast, and how late is free.
import error
import json { Json }
import zone
import server/http
import ./calendar { ms_of }
import ./lateness { day_length, Time }
import ./marks { Mark, Total }
import ./placement { Allowance }
import ./quotes { Delay, longest_delay, Outcome, Question, Quote }
import ./standing { Assignment }
import ./state { State }
import ./price

pub data Wait is http.Query { days: Delay = 1 }

// `free_until` is none if even the longest delay would cost nothing.
pub data ForecastPrice {
  cost: Total,
  mark_assumed: Mark,
  before: Outcome,
  after: Outcome,
  free_until: zone.LocalTime?,
}

pub ForecastPrice is Json { writes_null = true }

// `list` has the forecast's projects, so each has a hand-in and a mark.
pub fn forecast_price(
  state: State,
  list: [Assignment],
  allowance: Allowance,
  id: Str,
  days: Delay,
  now: Time,
) -> ForecastPrice {
  at = error.found(list.find_where(it => it.project == id))
  Quote { cost, mark_assumed, before, after, .. } =
    quotes.quote_at(state, list, at, allowance, Question { days, mark: none }, now)
  free_until = last_free_time(state, list, at, allowance, ms_of(before.handed_in))
  ForecastPrice {
    cost,
    mark_assumed,
    before,
    after,
    free_until: free_until.map(time => calendar.shown(time)),
  }
}

// This finds how many days late is free, and then when those run out. Searching by time alone would
// place the late days four times as often.
fn last_free_time(
  state: State,
  list: [Assignment],
  at: Size,
  allowance: Allowance,
  from: Time,
) -> Time? {
  asked = list[at]
  project = state.projects.get(asked.project) else panic("no work or plan outlasts its project")
  (due, closed) = (ms_of(asked.due), state.closed_days(project))
  to = from + longest_delay * day_length
  works = list.map(it => it.so_far())
  days = try price.most_free_days(works, at, lateness.days_late(due, to, closed), allowance)
  lateness.last_time_within(days, due, from, to, closed)
}
