// The routes for a student's two prices for another day: the standing's and the forecast's.
import server/http { Request, SignedIn }
import server/verbs { Verbs }
import ./access { may_ask_about, planned }
import ./calendar { is_now }
import ./forecast_prices { forecast_price, ForecastPrice, is_forecast_price }
import ./forecasts { are_expected, Expected, expected_of, has_work_in }
import ./gathering { are_assignments }
import ./lateness { Time }
import ./price_queries { Delay, ForecastQuery, refuse_other_names, StandingQuery }
import ./standing { Assignment }
import ./standing_prices { is_standing_price, standing_price, StandingPrice }
import ./state { database, State }

pub fn add_routes(edit router: http.Router<Text>) {
  // The largest year that the limits allow takes up to a second or two, which a busy server would
  // cut off.
  router.with(http.Options { slow: :finish }, group => {
    group.read("GET /students/:student/projects/:project/another-day", show_standing_price)
    group.read("GET /students/:student/forecast/:project/another-day", show_forecast_price)
  })
}

fn show_standing_price(
  caller: SignedIn<Text>,
  request: Request,
  student: Str,
  project: Str,
  query: StandingQuery,
) -> StandingPrice {
  claim if succeeds {
    any standing_price_of(_, asker, id, about, asked, at) returned reply {
      asker.id == caller.id
        and id == student
        and about == project
        and asked == query
        and is_now(at)
        and reply == result
    }
  }

  refuse_other_names<StandingQuery>(request)
  now = calendar.now().ms()
  database.read(request, state => standing_price_of(state, caller, student, project, query, now))
}

pub fn standing_price_of(
  state: State,
  caller: SignedIn<Text>,
  id: Str,
  project: Str,
  query: StandingQuery,
  now: Time,
) -> StandingPrice {
  claim succeeds
    == (may_ask_about(state, caller.id, id)
      and any key: (Text, Text) { key.0 == project and state.own_work(id, key) is not none })

  // It's the right price for that student's own projects and allowance.
  claim if succeeds {
    state.people.row(id) is some(person) and any list: List<Assignment> {
      are_assignments(state, id, now, list)
        and is_standing_price(state, list, person.late_days, project, query, now, result)
    }
  }

  standing_price(state, access.student(state, caller, id), project, query, now)
}

fn show_forecast_price(
  caller: SignedIn<Text>,
  request: Request,
  student: Str,
  project: Str,
  query: ForecastQuery,
) -> ForecastPrice {
  claim if succeeds {
    any forecast_price_of(_, asker, id, about, days, at) returned reply {
      asker.id == caller.id
        and id == student
        and about == project
        and days == query.days
        and is_now(at)
        and reply == result
    }
  }

  refuse_other_names<ForecastQuery>(request)
  now = calendar.now().ms()
  database.read(
    request,
    state => forecast_price_of(state, caller, student, project, query.days, now),
  )
}

pub fn forecast_price_of(
  state: State,
  caller: SignedIn<Text>,
  id: Str,
  project: Str,
  days: Delay,
  now: Time,
) -> ForecastPrice {
  claim succeeds
    == (may_ask_about(state, caller.id, id)
      and (has_work_in(state, id, project) or planned(state.plans, id, project) is not none))

  // It's the right price for that student's own forecast and allowance.
  claim if succeeds {
    state.people.row(id) is some(person) and any list: List<Expected> {
      are_expected(state, id, now, list)
        and is_forecast_price(
          state,
          list.map(it => it.assignment),
          person.late_days,
          project,
          days,
          now,
          result,
        )
    }
  }

  student = access.student(state, caller, id)
  list = expected_of(state, student, now).map(it => it.assignment)
  forecast_price(state, student, list, project, days, now)
}
