// Plans, which say what a student expects of the projects that they're taking. Only that student
// writes theirs, and only they and the advisers know of it.
import error
import json { Json }
import server/http { Request, Response, SignedIn }
import server/private_rows { Private }
import server/verbs { Verbs }
import ./access
import ./calendar { SchoolTime }
import ./marks { Mark }
import ./paging { Listing, Wanted }
import ./state { database, PlanEntry, State }

pub fn add_routes(edit router: http.Router<Text>) {
  router.read("GET /students/:student/plan", list)
  router.write("PUT /students/:student/plan/:project", save)
  router.write("DELETE /students/:student/plan/:project", remove)
}

data NewEntry is Json { handed_in: SchoolTime?, mark: Mark? }

pub data EntryView { project: Text, handed_in: SchoolTime?, mark: Mark? }
pub EntryView is Json { writes_null = true }

fn list(
  caller: SignedIn<Text>,
  request: Request,
  student: Str,
  wanted: Wanted,
) -> Listing<EntryView> {
  claim if succeeds {
    any listing(_, asker, id, _) returned reply {
      asker.id == caller.id and id == student and reply == result
    }
  }

  database.read(request, state => listing(state, caller, student, wanted))
}

pub fn listing(
  state: State,
  caller: SignedIn<Text>,
  student: Str,
  wanted: Wanted,
) -> Listing<EntryView> {
  claim succeeds == access.may_ask_about(state, caller.id, student)

  // It shows only that student's entries, as they wrote them.
  claim if succeeds {
    every item in result.items {
      access.planned(state.plans, student, item.project) is some(entry)
        and item.handed_in == entry.handed_in
        and item.mark == entry.mark
    }
  }

  found = access.student(state, caller, student)
  plans = state.plans
  rows = plans.all().under(found.id)
  paging.listing(rows.page(wanted.from, wanted.limit, ((_, project), _) => {
    // This skips no row. A panic here would keep the claim above from being proved.
    entry = try found.plan_entry(plans, project)
    EntryView { project, handed_in: entry.handed_in, mark: entry.mark }
  }))
}

// This replaces the whole of any earlier entry. The student needn't have work for the project.
fn save(
  caller: SignedIn<Text>,
  request: Request,
  student: Str,
  project: Str,
  new: NewEntry,
) -> Response {
  database.write(request, caller, (state, tx) => {
    access.permit_planning(state, tx.user_id, student)
    _ = error.found(state.projects.get(project))
    entry = PlanEntry { handed_in: new.handed_in, mark: new.mark }
    state.plans.put((student, project), Private(student, entry))
    http.empty(204)
  })
}

fn remove(caller: SignedIn<Text>, request: Request, student: Str, project: Str) -> Response {
  database.write(request, caller, (state, tx) => {
    access.permit_planning(state, tx.user_id, student)
    _ = error.found(state.plans.get((student, project)))
    state.plans.remove((student, project))
    http.empty(204)
  })
}
