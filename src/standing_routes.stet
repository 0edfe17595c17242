// The routes for a student's standing and forecast, which that student and the advisers may see.
import server/http { Request, SignedIn }
import server/verbs { Verbs }
import ./access { may_ask_about }
import ./calendar { is_now }
import ./forecasts { are_expected, expected_of, Forecast }
import ./gathering { are_assignments, assignments_of }
import ./lateness { Time }
import ./standing { has_best_total, Standing }
import ./state { database, State }

pub fn add_routes(edit router: http.Router<Text>) {
  // The largest year that the limits allow takes up to a second or two, which a busy server would
  // cut off.
  router.with(http.Options { slow: :finish }, group => {
    group.read("GET /students/:student/standing", show_standing)
    group.read("GET /students/:student/forecast", show_forecast)
  })
}

fn show_standing(caller: SignedIn<Text>, request: Request, student: Str) -> Standing {
  claim if succeeds {
    any standing_of(_, asker, id, at) returned reply {
      asker.id == caller.id and id == student and is_now(at) and reply == result
    }
  }

  now = calendar.now().ms()
  database.read(request, state => standing_of(state, caller, student, now))
}

pub fn standing_of(state: State, caller: SignedIn<Text>, id: Str, now: Time) -> Standing {
  claim succeeds == may_ask_about(state, caller.id, id)

  // It shows that student's own projects and allowance, and all the rest follows from those.
  claim if succeeds { are_assignments(state, id, now, result.assignments()) }
  claim if succeeds { state.people.row(id)?.late_days == result.late_days }
  claim if succeeds {
    has_best_total(result.assignments(), result.late_days, result.total.units)
  }

  claim if succeeds {
    result == standing.standing(result.assignments(), result.late_days)
  }

  student = access.student(state, caller, id)
  standing.standing(assignments_of(state, student, now), student.allowance)
}

fn show_forecast(caller: SignedIn<Text>, request: Request, student: Str) -> Forecast {
  claim if succeeds {
    any forecast_of(_, asker, id, at) returned reply {
      asker.id == caller.id and id == student and is_now(at) and reply == result
    }
  }

  now = calendar.now().ms()
  database.read(request, state => forecast_of(state, caller, student, now))
}

pub fn forecast_of(state: State, caller: SignedIn<Text>, id: Str, now: Time) -> Forecast {
  claim succeeds == may_ask_about(state, caller.id, id)

  // It's the standing for that student's own allowance, and what's expected of their own projects.
  claim if succeeds { are_expected(state, id, now, result.expected()) }
  claim if succeeds { state.people.row(id)?.late_days == result.late_days }
  claim if succeeds {
    has_best_total(result.assignments(), result.late_days, result.total.units)
  }

  claim if succeeds {
    result.shows(standing.standing(result.assignments(), result.late_days))
  }

  student = access.student(state, caller, id)
  forecasts.forecast(expected_of(state, student, now), student.allowance)
}
