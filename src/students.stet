// What a student, or an adviser, can ask about that student's late days.
import error
import url
import server/http { Request, SignedIn }
import server/verbs { Verbs }
import ./access { may_ask_about, planned }
import ./calendar
import ./forecast_prices { forecast_price, ForecastPrice, is_forecast_price, Wait }
import ./forecasts { are_expected, Expected, expected_of, Forecast, has_work_in }
import ./gathering { are_assignments, assignments_of }
import ./lateness { Time }
import ./standing { Assignment, has_best_total, Standing }
import ./standing_prices { Delay, is_standing_price, Question, StandingPrice }
import ./state { database, State }

pub fn add_routes(edit router: http.Router<Text>) {
  // The largest year that the limits allow takes up to a second or two, which a busy server would
  // cut off.
  router.with(http.Options { slow: :finish }, group => {
    group.read("GET /students/:student/standing", show_standing)
    group.read("GET /students/:student/projects/:project/another-day", show_standing_price)
    group.read("GET /students/:student/forecast", show_forecast)
    group.read("GET /students/:student/forecast/:project/another-day", show_forecast_price)
  })
}

pub spec fn is_now(at: Time) -> Bool {
  any calendar.now() returned present { present.ms() == at }
}

fn show_standing(caller: SignedIn<Text>, request: Request, student: Str) -> Standing {
  claim if succeeds {
    any standing_of(_, asker, id, at) returned reply {
      asker.id == caller.id and id == student and is_now(at) and reply == result
    }
  }

  now = calendar.now().ms()
  database.read(request, state => standing_of(state, caller, student, now))
}

pub fn standing_of(state: State, caller: SignedIn<Text>, id: Str, now: Time) -> Standing {
  claim succeeds == may_ask_about(state, caller.id, id)

  // It shows that student's own projects and allowance, and all the rest follows from those.
  claim if succeeds { are_assignments(state, id, now, result.assignments()) }
  claim if succeeds { state.people.row(id)?.late_days == result.late_days }
  claim if succeeds {
    has_best_total(result.assignments(), result.late_days, result.total.units)
  }

  claim if succeeds {
    result == standing.standing(result.assignments(), result.late_days)
  }

  student = access.student(state, caller, id)
  standing.standing(assignments_of(state, student, now), student.allowance)
}

fn show_standing_price(
  caller: SignedIn<Text>,
  request: Request,
  student: Str,
  project: Str,
  question: Question,
) -> StandingPrice {
  claim if succeeds {
    any standing_price_of(_, asker, id, about, asked, at) returned reply {
      asker.id == caller.id
        and id == student
        and about == project
        and asked == question
        and is_now(at)
        and reply == result
    }
  }

  refuse_other_names(request, ["days", "mark"])
  now = calendar.now().ms()
  database.read(request, state => standing_price_of(state, caller, student, project, question, now))
}

// The library ignores a query's unknown names, so `?day=3` would get the price of one day.
fn refuse_other_names(request: Request, known: [Str]) {
  query = request.target().cut('?').1 else return
  for param in url.parse_query(query) {
    error.check(not param.name.is_empty(), "a value in the query has no name")
    if not known.has(param.name) {
      fail error.with_field(error.bad_request("it isn't a name that this price knows"), param.name)
    }
  }
}

pub fn standing_price_of(
  state: State,
  caller: SignedIn<Text>,
  id: Str,
  project: Str,
  question: Question,
  now: Time,
) -> StandingPrice {
  claim succeeds
    == (may_ask_about(state, caller.id, id)
      and any key: (Text, Text) { key.0 == project and state.own_work(id, key) is not none })

  // It's the right price for that student's own projects and allowance.
  claim if succeeds {
    state.people.row(id) is some(person) and any list: List<Assignment> {
      are_assignments(state, id, now, list)
        and is_standing_price(state, list, person.late_days, project, question, now, result)
    }
  }

  standing_prices.standing_price(state, access.student(state, caller, id), project, question, now)
}

fn show_forecast(caller: SignedIn<Text>, request: Request, student: Str) -> Forecast {
  claim if succeeds {
    any forecast_of(_, asker, id, at) returned reply {
      asker.id == caller.id and id == student and is_now(at) and reply == result
    }
  }

  now = calendar.now().ms()
  database.read(request, state => forecast_of(state, caller, student, now))
}

pub fn forecast_of(state: State, caller: SignedIn<Text>, id: Str, now: Time) -> Forecast {
  claim succeeds == may_ask_about(state, caller.id, id)

  // It's the standing for that student's own allowance, and what's expected of their own projects.
  claim if succeeds { are_expected(state, id, now, result.expected()) }
  claim if succeeds { state.people.row(id)?.late_days == result.late_days }
  claim if succeeds {
    has_best_total(result.assignments(), result.late_days, result.total.units)
  }

  claim if succeeds {
    result.shows(standing.standing(result.assignments(), result.late_days))
  }

  student = access.student(state, caller, id)
  forecasts.forecast(expected_of(state, student, now), student.allowance)
}

fn show_forecast_price(
  caller: SignedIn<Text>,
  request: Request,
  student: Str,
  project: Str,
  wait: Wait,
) -> ForecastPrice {
  claim if succeeds {
    any forecast_price_of(_, asker, id, about, days, at) returned reply {
      asker.id == caller.id
        and id == student
        and about == project
        and days == wait.days
        and is_now(at)
        and reply == result
    }
  }

  refuse_other_names(request, ["days"])
  now = calendar.now().ms()
  database.read(
    request,
    state => forecast_price_of(state, caller, student, project, wait.days, now),
  )
}

pub fn forecast_price_of(
  state: State,
  caller: SignedIn<Text>,
  id: Str,
  project: Str,
  days: Delay,
  now: Time,
) -> ForecastPrice {
  claim succeeds
    == (may_ask_about(state, caller.id, id)
      and (has_work_in(state, id, project) or planned(state.plans, id, project) is not none))

  // It's the right price for that student's own forecast and allowance.
  claim if succeeds {
    state.people.row(id) is some(person) and any list: List<Expected> {
      are_expected(state, id, now, list)
        and is_forecast_price(
          state,
          list.map(it => it.assignment),
          person.late_days,
          project,
          days,
          now,
          result,
        )
    }
  }

  student = access.student(state, caller, id)
  list = expected_of(state, student, now).map(it => it.assignment)
  forecast_price(state, student, list, project, days, now)
}
