// Extensions, which advisers grant. Each moves one project's deadline for one student, and only
// that student and the advisers know of it.
import error
import json { Json }
import server/http { Request, Response, SignedIn }
import server/private_rows { Private }
import server/verbs { Verbs }
import ./access
import ./paging { Listing, Wanted }
import ./state { database, Extension, ExtensionDays, Reason, State }

pub fn add_routes(edit router: http.Router<Text>) {
  router.read("GET /students/:student/extensions", list)
  router.write("PUT /students/:student/extensions/:project", grant)
  router.write("DELETE /students/:student/extensions/:project", withdraw)
}

data NewExtension is Json { days: ExtensionDays, reason: Reason = "" }
pub data ExtensionView is Json { project: Text, days: Int, reason: Text }

fn list(
  caller: SignedIn<Text>,
  request: Request,
  student: Str,
  wanted: Wanted,
) -> Listing<ExtensionView> {
  claim if succeeds {
    any listing(_, asker, id, _) returned reply {
      asker.id == caller.id and id == student and reply == result
    }
  }

  database.read(request, state => listing(state, caller, student, wanted))
}

pub fn listing(
  state: State,
  caller: SignedIn<Text>,
  student: Str,
  wanted: Wanted,
) -> Listing<ExtensionView> {
  claim succeeds == access.may_ask_about(state, caller.id, student)

  // It shows only that student's extensions.
  claim if succeeds {
    every item in result.items {
      access.granted(state.extensions, student, item.project) is some(extension)
        and item.days == extension.days
        and item.reason == extension.reason
    }
  }

  found = access.student(state, caller, student)
  extensions = state.extensions
  rows = extensions.all().under(found.id)
  paging.listing(rows.page(wanted.from, wanted.limit, ((_, project), _) => {
    // This skips no row. A panic here would keep the claim above from being proved.
    extension = try found.extension(extensions, project)
    ExtensionView { project, days: extension.days, reason: extension.reason }
  }))
}

// This replaces any earlier extension. The student needn't have work for the project yet.
fn grant(
  caller: SignedIn<Text>,
  request: Request,
  student: Str,
  project: Str,
  new: NewExtension,
) -> Response {
  database.write(request, caller, (state, tx) => {
    access.permit(state, tx.user_id, :advise)
    found = access.student(state, caller, student)
    _ = error.found(state.projects.get(project))
    extension = Extension { days: new.days, reason: new.reason }
    state.extensions.put((found.id, project), Private(found.id, extension))
    http.empty(204)
  })
}

fn withdraw(caller: SignedIn<Text>, request: Request, student: Str, project: Str) -> Response {
  database.write(request, caller, (state, tx) => {
    access.permit(state, tx.user_id, :advise)
    _ = error.found(state.extensions.get((student, project)))
    state.extensions.remove((student, project))
    http.empty(204)
  })
}
