// What a student, or an adviser, can ask about that student's late days.
import error
import json { Json }
import zone
import server/http { Request, SignedIn }
import server/verbs { Verbs }
import ./access { Student }
import ./gathering { are_assignments, assignments_of, deadline }
import ./calendar
import ./lateness { day_length, Days, Time }
import ./marks { Mark, Marked, Total }
import ./price
import ./standing { Assignment, Standing }
import ./state { database, Project, State }

pub fn add_routes(edit router: http.Router<Text>) {
  // The largest year that the limits allow takes over half a second, which a busy server would cut
  // off.
  router.with(http.Options { slow: :finish }, group => {
    group.read("GET /students/:student/standing", show_standing)
    group.read("GET /students/:student/projects/:project/another-day", price_another_day)
  })
}

fn show_standing(caller: SignedIn<Text>, request: Request, student: Str) -> Standing {
  now = calendar.now().ms()
  database.read(request, state => standing_of(state, caller, student, now))
}

pub fn standing_of(state: State, caller: SignedIn<Text>, id: Str, now: Time) -> Standing {
  // It shows that student's own projects and allowance, and all the rest follows from those.
  claim if succeeds { are_assignments(state, id, now, result.assignments()) }
  claim if succeeds { state.people.row(id)?.late_days == result.late_days }
  claim if succeeds {
    result == standing.standing(result.assignments(), result.late_days)
  }

  student = access.student(state, caller, id)
  standing.standing(assignments_of(state, student, now), student.allowance)
}

type Delay = Int where 1 <= it <= 365

data Question is http.Query { days: Delay = 1, mark: Mark? }

data Outcome { handed_in: zone.LocalTime, days_late: Days, total: Total, late_days_left: Int }

// `other_late_work_unmarked` counts the projects that may yet want the days that seem to be left.
data Quote is Json {
  cost: Total,
  mark_assumed: Mark,
  before: Outcome,
  after: Outcome,
  other_late_work_unmarked: Int,
}

fn price_another_day(
  caller: SignedIn<Text>,
  request: Request,
  student: Str,
  project: Str,
  question: Question,
) -> Quote {
  now = calendar.now().ms()
  database.read(request, state => {
    quote(state, access.student(state, caller, student), project, question, now)
  })
}

fn quote(state: State, student: Student, id: Str, question: Question, now: Time) -> Quote {
  assignments = assignments_of(state, student, now)
  asked = error.found(assignments.first_where(it => it.project == id))
  others = assignments.filter(it => it.project != id)
  project = state.projects.get(id) else panic("a project stays while it has work")

  // The days before the deadline are free anyway, so the question is about one after it.
  due = deadline(project, asked.extension_days)
  from = max(due, asked.handed_in?.ms() else now)
  to = from + question.days * day_length
  days_late = lateness.days_late(due, to, state.closed_days(project))

  // With no mark to go on, this supposes full marks, which have the most to lose.
  mark = question.mark else asked.mark else 100
  work = Marked {
    weight: asked.weight,
    mark,
    penalties: asked.penalties,
    days_late: asked.days_late,
  }

  price.Price { before, after, cost } =
    price.price_of_delay(others.map(it => it.so_far()), work, days_late, student.allowance)
  Quote {
    cost,
    mark_assumed: mark,
    before: Outcome {
      handed_in: calendar.shown(from),
      days_late: asked.days_late,
      total: before.total,
      late_days_left: student.allowance - before.spent,
    },
    after: Outcome {
      handed_in: calendar.shown(to),
      days_late,
      total: after.total,
      late_days_left: student.allowance - after.spent,
    },
    other_late_work_unmarked: others.count(it => it.days_late > 0 and it.mark is none),
  }
}
