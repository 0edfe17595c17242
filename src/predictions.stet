// Proves that what a student is told comes true: the standing's price, a forecast, and the
// `free_until` in the forecast's price. Nothing calls this code.
part proofs/predictions

import zone
import server/http { SignedIn }
import ./calendar { ms_of }
import ./delay_cost { delayed }
import ./forecast_prices { ForecastPrice, is_free, is_free_until }
import ./forecasts { are_expected, Expected }
import ./gathering {
  are_assignments, has_terms, has_work, is_due_before, is_lateness, misses_no_work,
}
import ./lateness { day_length, Days, Time }
import ./marks { Mark }
import ./price_queries { Delay, StandingQuery }
import ./price_routes { forecast_price_of, standing_price_of }
import ./standing { Assignment, has_best_total, Standing }
import ./standing_prices { is_best_for, is_outcome, is_standing_price, Outcome }
import ./standing_routes { forecast_of, standing_of }
import ./state { State }
import ./two_states {
  forecast_price_is_for, have_same_entry, have_same_school, have_same_terms, is_listed_once,
  same_assignments, same_lateness, same_order, same_terms, same_work, sooner_is_free_too,
}

// Say that a student gets the standing's price in state `a`, and then a tutor enters one of its two
// times and its mark, which makes state `b`. Whenever the student looks, their standing is as they
// were told.
pub proof fn standing_price_comes_true(
  a: State,
  b: State,
  caller: SignedIn<Text>,
  student: Text,
  key: (Text, Text),
  query: StandingQuery,
  now: Time,
  later: Time,
  outcome: Outcome,
) {
  require differ_only_in(a, b, student, key.0)
  claim if standing_price_of(a, caller, student, key.0, query, now) returns price
      and (outcome == price.before or outcome == price.after)
      and was_entered(b, student, key, outcome, price.mark_assumed)
      and standing_of(b, caller, student, later) returns standing {
    standing.total == outcome.total and standing.late_days_left == outcome.late_days_left
  }

  if standing_price_of(a, caller, student, key.0, query, now) returns price
      and (outcome == price.before or outcome == price.after)
      and was_entered(b, student, key, outcome, price.mark_assumed)
      and standing_of(b, caller, student, later) returns standing {
    prove every list: List<Assignment> {
      if are_assignments(a, student, now, list)
          and is_standing_price(a, list, standing.late_days, key.0, query, now, price) {
        is_best_for(standing.assignments().map(it => it.so_far()), standing.late_days, outcome)
      }
    } by {
      if list.find_where(it => it.project == key.0) is some(at) {
        same_marked_work(
          a,
          b,
          student,
          key,
          now,
          later,
          list,
          standing.assignments(),
          at,
          standing.late_days,
          price.mark_assumed,
          outcome,
        )
      }
    }
  }
}

// For this student, all that differs is their hand-in and mark in one project.
spec fn differ_only_in(a: State, b: State, student: Text, project: Text) -> Bool {
  have_same_terms(a, b, student)
    and every key: (Text, Text) { key.0 == project or have_same_entry(a, b, student, key) }
}

spec fn was_entered(
  state: State,
  student: Text,
  key: (Text, Text),
  outcome: Outcome,
  mark: Mark,
) -> Bool {
  work = state.own_work(student, key) else return false
  work.mark == mark and work.handed_in is some(at) and at.ms() == ms_of(outcome.handed_in)
}

// The student's work is just these projects, with these hand-ins and marks.
spec fn were_entered(state: State, student: Text, list: [Assignment]) -> Bool {
  every it in list { has_work(state, student, it) } and misses_no_work(state, student, list)
}

// Say that a student gets a forecast in state `a`, and then tutors enter its hand-ins and marks,
// which makes state `b`. Whenever the student looks, every field of their standing is as forecast.
pub proof fn forecast_comes_true(
  a: State,
  b: State,
  caller: SignedIn<Text>,
  student: Text,
  now: Time,
  later: Time,
) {
  require have_same_school(a, b, student)
  claim if forecast_of(a, caller, student, now) returns forecast
      and were_entered(b, student, forecast.assignments())
      and standing_of(b, caller, student, later) returns standing {
    forecast.shows(standing)
  }

  if forecast_of(a, caller, student, now) returns forecast
      and were_entered(b, student, forecast.assignments())
      and standing_of(b, caller, student, later) returns standing {
    stays_as_expected(a, b, student, now, later, forecast.expected())
    same_assignments(b, b, student, later, forecast.assignments(), standing.assignments())
  }
}

spec fn with_hand_in(list: [Assignment], at: Int, handed_in: zone.LocalTime) -> [Assignment] {
  require 0 <= at < list.size

  list.with_item_at(at, Assignment { ..list[at], handed_in })
}

// A hand-in is free just if it's by `free_until`. With none, so is any delay of up to 365 days.
spec fn foretells(price: ForecastPrice, handed_in: Int, was_free: Bool) -> Bool {
  match price.free_until {
    some(last) => was_free == (handed_in <= ms_of(last))
    none => was_free or handed_in > ms_of(price.before.handed_in) + 365 * day_length
  }
}

// Say that tutors enter the forecast as above, except that the project that was priced comes in at
// any time at all. The price was right about whether that would lower the forecast's total.
pub proof fn free_until_comes_true(
  a: State,
  b: State,
  caller: SignedIn<Text>,
  student: Text,
  project: Text,
  days: Delay,
  now: Time,
  later: Time,
  handed_in: zone.LocalTime,
) {
  require have_same_school(a, b, student)
  claim if forecast_of(a, caller, student, now) returns forecast
      and forecast_price_of(a, caller, student, project, days, now) returns price
      and forecast.assignments().find_where(it => it.project == project) is some(at)
      and were_entered(b, student, with_hand_in(forecast.assignments(), at, handed_in))
      and standing_of(b, caller, student, later) returns standing {
    foretells(price, ms_of(handed_in), was_free: standing.total >= forecast.total)
  }

  if forecast_of(a, caller, student, now) returns forecast
      and forecast_price_of(a, caller, student, project, days, now) returns price
      and forecast.assignments().find_where(it => it.project == project) is some(at)
      and were_entered(b, student, with_hand_in(forecast.assignments(), at, handed_in))
      and standing_of(b, caller, student, later) returns standing {
    spec list = forecast.assignments()
    spec allowance = forecast.late_days
    spec total = price.before.total.units
    forecast_price_is_for(a, a, student, forecast.expected(), allowance, project, days, now, price)
    prove forecast.total.units == total

    stays_as_expected(a, b, student, now, later, forecast.expected())
    is_free_in_standing(b, student, later, list, at, handed_in, total, standing)
    free_just_until(a, b, student, list, at, allowance, price, ms_of(handed_in))
    prove standing.late_days == allowance
    prove is_free(b, list, at, allowance, total, ms_of(handed_in))
      == (standing.total >= forecast.total)
    prove foretells(price, ms_of(handed_in), standing.total >= forecast.total)
  }
}
