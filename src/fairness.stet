// Proves that nothing of anyone else's changes a student's standing, forecast or prices. Nothing
// calls this code.
part proofs/fairness

import server/http { SignedIn }
import ./calendar { ms_of }
import ./forecast_prices { ForecastPrice, is_forecast_price }
import ./forecasts { are_expected, Expected, Forecast }
import ./gathering { are_assignments }
import ./lateness { day_length, Time }
import ./marks { Mark }
import ./price_queries { Delay, StandingQuery }
import ./price_routes { forecast_price_of, standing_price_of }
import ./standing { Assignment, Standing }
import ./standing_prices { is_outcome, is_standing_price, Outcome, StandingPrice }
import ./standing_routes { forecast_of, standing_of }
import ./state { State }
import ./two_states {
  differ_only_for_others, forecast_price_is_for, have_same_plan, have_same_terms, same_assignments,
  same_expected, same_lateness, sooner_is_free_too,
}

// Nothing that a teammate or anyone else has, or spends, changes any part of a student's standing.
pub proof fn others_change_no_standing(
  a: State,
  b: State,
  caller: SignedIn<Text>,
  student: Text,
  now: Time,
) {
  require differ_only_for_others(a, b, student)
  claim if standing_of(a, caller, student, now) returns first
      and standing_of(b, caller, student, now) returns second {
    first == second
  }

  if standing_of(a, caller, student, now) returns first
      and standing_of(b, caller, student, now) returns second {
    same_assignments(a, b, student, now, first.assignments(), second.assignments())
  }
}

// Nor does it change any part of their standing's price.
pub proof fn others_change_no_standing_price(
  a: State,
  b: State,
  caller: SignedIn<Text>,
  student: Text,
  project: Text,
  query: StandingQuery,
  now: Time,
) {
  require differ_only_for_others(a, b, student)
  claim if standing_price_of(a, caller, student, project, query, now) returns first
      and standing_price_of(b, caller, student, project, query, now) returns second {
    first == second
  }

  if standing_price_of(a, caller, student, project, query, now) returns first
      and standing_price_of(b, caller, student, project, query, now) returns second
      and a.people.row(student) is some(person) {
    prove every one: List<Assignment> {
      if are_assignments(a, student, now, one)
          and is_standing_price(a, one, person.late_days, project, query, now, first) {
        first == second
      }
    } by {
      prove every other: List<Assignment> {
        if are_assignments(b, student, now, other)
            and is_standing_price(b, other, person.late_days, project, query, now, second) {
          first == second
        }
      } by {
        same_assignments(a, b, student, now, one, other)
        same_standing_price(
          a, b, student, one, person.late_days, project, query, now, first, second,
        )
      }
    }
  }
}

// Nothing that a teammate or anyone else has, or plans, changes any part of a student's forecast.
pub proof fn others_change_no_forecast(
  a: State,
  b: State,
  caller: SignedIn<Text>,
  student: Text,
  now: Time,
) {
  require differ_only_for_others(a, b, student), have_same_plan(a, b, student)
  claim if forecast_of(a, caller, student, now) returns first
      and forecast_of(b, caller, student, now) returns second {
    first == second
  }

  if forecast_of(a, caller, student, now) returns first
      and forecast_of(b, caller, student, now) returns second {
    same_expected(a, b, student, now, first.expected(), second.expected())
    same_forecast(first, second, standing.standing(first.assignments(), first.late_days))
  }
}

// Nor does it change any part of its price.
pub proof fn others_change_no_forecast_price(
  a: State,
  b: State,
  caller: SignedIn<Text>,
  student: Text,
  project: Text,
  days: Delay,
  now: Time,
) {
  require differ_only_for_others(a, b, student), have_same_plan(a, b, student)
  claim if forecast_price_of(a, caller, student, project, days, now) returns first
      and forecast_price_of(b, caller, student, project, days, now) returns second {
    first == second
  }

  if forecast_price_of(a, caller, student, project, days, now) returns first
      and forecast_price_of(b, caller, student, project, days, now) returns second
      and a.people.row(student) is some(person) {
    prove every one: List<Expected> {
      if are_expected(a, student, now, one)
          and is_forecast_price(
            a,
            one.map(it => it.assignment),
            person.late_days,
            project,
            days,
            now,
            first,
          ) {
        first == second
      }
    } by {
      spec list = one.map(it => it.assignment)
      forecast_price_is_for(b, a, student, one, person.late_days, project, days, now, second)
      same_forecast_price(a, b, student, list, person.late_days, project, days, now, first, second)
    }
  }
}
