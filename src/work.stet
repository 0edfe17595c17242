// The work for a project: who is doing it, when they handed it in, and its mark. A piece of work
// with several students is a group's.
import error
import json { Json }
import server/http { Created, Reply, Request, Response, SignedIn }
import server/verbs { Verbs }
import ./access
import ./calendar { SchoolTime }
import ./gathering { is_lateness }
import ./lateness { Days }
import ./marks { Mark }
import ./paging { Listing, Wanted }
import ./state { database, Project, State, StudentIds, Work }

pub fn add_routes(edit router: http.Router<Text>) {
  router.read("GET /projects/:project/work", list)
  router.write("POST /projects/:project/work", create)
  router.write("PATCH /projects/:project/work/:id", change)
  router.write("DELETE /projects/:project/work/:id", delete)
}

data Entry is Json { students: StudentIds, handed_in: SchoolTime?, mark: Mark? }

// Tutors see this, so `days_late` allows for closures but not for anyone's extension.
pub data WorkView {
  id: Text,
  students: StudentIds,
  handed_in: SchoolTime?,
  mark: Mark?,
  days_late: Days?,
}

WorkView is Json { writes_null = true }

fn view(id: Str, work: Work, project: Project, closed: Set<Int>) -> WorkView {
  days_late = work.handed_in.map(at => lateness.days_late(project.due.ms(), at.ms(), closed))
  WorkView { id, students: work.students, handed_in: work.handed_in, mark: work.mark, days_late }
}

fn list(
  caller: SignedIn<Text>,
  request: Request,
  project: Str,
  wanted: Wanted,
) -> Listing<WorkView> {
  claim if succeeds {
    any listing(_, asker, id, _) returned reply {
      asker.id == caller.id and id == project and reply == result
    }
  }

  database.read(request, state => listing(state, caller, project, wanted))
}

pub fn listing(
  state: State,
  caller: SignedIn<Text>,
  project: Str,
  wanted: Wanted,
) -> Listing<WorkView> {
  // Tutors and advisers can list a project's marks, and nobody else can.
  claim succeeds
    == (state.people.row(caller.id)?.role is some(:tutor | :adviser)
      and state.projects.row(project) is not none)

  // Each piece is shown with the students, the hand-in and the mark that are stored for it.
  claim if succeeds {
    every item in result.items {
      any key: (Text, Text) {
        key.1 == item.id
          and state.work.row(key) is some(work)
          and item.students == work.students
          and item.handed_in == work.handed_in
          and item.mark == work.mark
      }
    }
  }

  // Each piece is as late as the project's own deadline and closures make it.
  claim if succeeds and state.projects.row(project) is some(terms) {
    every item in result.items {
      if item.handed_in is some(at) {
        item.days_late is some(days) and is_lateness(state, terms, terms.due.ms(), at.ms(), days)
      }
    }
  }

  access.permit(state, caller.id, :see_work)
  details = error.found(state.projects.get(project))
  closed = state.closed_days(details)
  rows = state.work.all().under(project)
  paging.listing(
    rows.page(wanted.from, wanted.limit, ((_, id), work) => view(id, work, details, closed))
  )
}

fn create(caller: SignedIn<Text>, request: Request, project: Str, entry: Entry) -> Response {
  latest = calendar.latest_so_far()
  database.write(request, caller, (state, tx) => {
    access.permit(state, tx.user_id, :keep_work)
    Created(save(edit state, project, tx.new_id(), entry, latest)).respond()
  })
}

fn change(
  caller: SignedIn<Text>,
  request: Request,
  project: Str,
  id: Str,
  patch: http.Patch<Entry>,
) -> Response {
  latest = calendar.latest_so_far()
  database.write(request, caller, (state, tx) => {
    access.permit(state, tx.user_id, :keep_work)
    Work { students, handed_in, mark } = error.found(state.work.get((project, id)))
    entry = patch.applied_to(Entry { students, handed_in, mark })
    http.json_of(200, save(edit state, project, id, entry, latest))
  })
}

fn save(edit state: State, project: Str, id: Str, entry: Entry, latest: SchoolTime) -> WorkView {
  Entry { students, handed_in, mark } = entry
  details = error.found(state.projects.get(project))
  if not students.all(student => state.role_of(student) == :student) {
    fail error.with_field(error.bad_request("there's no such student"), "students")
  }

  if Set.of(students).size != students.size {
    fail error.with_field(error.bad_request("a student is listed twice"), "students")
  }

  if handed_in is some(at) and at.ms() > latest.ms() {
    fail error.with_field(
      error.bad_request("that's still to come on the school's clock"),
      "handed_in",
    )
  }

  if mark is not none and handed_in is none {
    fail error.with_field(error.bad_request("a mark needs a hand-in time"), "mark")
  }

  work = Work { students, handed_in, mark }
  if state.work.has_conflict((project, id), work) {
    fail error.conflict("one of those students has other work for this project", code: "taken")
  }

  state.work.put((project, id), work)
  view(id, work, details, state.closed_days(details))
}

fn delete(caller: SignedIn<Text>, request: Request, project: Str, id: Str) -> Response {
  database.write(request, caller, (state, tx) => {
    access.permit(state, tx.user_id, :keep_work)
    _ = error.found(state.work.get((project, id)))
    state.work.remove((project, id))
    http.empty(204)
  })
}
