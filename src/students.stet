// What a student, or an adviser, can ask about that student's late days.
import server/http { Request, SignedIn }
import server/verbs { Verbs }
import ./access { Student }
import ./calendar
import ./lateness { day_length, Time }
import ./standing { Assignment, Standing }
import ./state { database, State }

pub fn add_routes(edit router: http.Router<Text>) {
  router.read("GET /students/:student/standing", show_standing)
}

fn show_standing(caller: SignedIn<Text>, request: Request, student: Str) -> Standing {
  now = calendar.now().ms()
  database.read(request, state => {
    found = access.student(state, caller, student)
    standing.standing(assignments_of(state, found, now), found.allowance)
  })
}

// All of the student's projects, in the order that they are due.
fn assignments_of(state: State, student: Student, now: Time) -> List<Assignment> {
  rows = state.work.all_with_key(it => it.student, student.id).to_list()
  assignments = rows.map((((id, _), work)) => {
    project = state.projects.get(id) else panic("a project stays while it has work")
    extension_days: Int = student.extension(state, id)?.days else 0
    due = project.due.ms() + extension_days * day_length
    Assignment {
      project: id,
      title: project.title,
      weight: project.weight,
      penalties: project.penalties,
      due: calendar.shown(due),
      extension_days,
      handed_in: work.handed_in,
      days_late: lateness.days_late(due, work.handed_in?.ms() else now, state.closed_days(project)),
      mark: work.mark,
    }
  })

  assignments.sorted_by(it => (it.due.date, it.due.time))
}
