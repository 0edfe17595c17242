// Extensions, which advisers grant. Each moves one project's deadline for one student, and only
// that student and the advisers know of it. It stays in their list even if the project is deleted.
import error
import json { Json }
import server/http { Request, Response, SignedIn }
import server/private_rows { Private }
import server/verbs { Verbs }
import ./access
import ./paging { Listing, Wanted }
import ./state { database, Extension, ExtensionDays, Reason, State }

pub fn add_routes(edit router: http.Router<Text>) {
  router.read("GET /students/:student/extensions", list)
  router.write("PUT /students/:student/extensions/:project", grant)
  router.write("DELETE /students/:student/extensions/:project", withdraw)
}

data NewExtension is Json { days: ExtensionDays, reason: Reason = "" }

pub data ExtensionView is Json {
  project: Text,
  title: Text,
  days: Int,
  reason: Text,
  project_deleted: Bool,
}

fn list(
  caller: SignedIn<Text>,
  request: Request,
  student: Str,
  wanted: Wanted,
) -> Listing<ExtensionView> {
  claim if succeeds {
    any listing(_, asker, id, _) returned reply {
      asker.id == caller.id and id == student and reply == result
    }
  }

  database.read(request, state => listing(state, caller, student, wanted))
}

pub fn listing(
  state: State,
  caller: SignedIn<Text>,
  student: Str,
  wanted: Wanted,
) -> Listing<ExtensionView> {
  claim succeeds == access.may_ask_about(state, caller.id, student)

  // It shows only that student's extensions.
  claim if succeeds {
    every item in result.items {
      access.granted(state.extensions, student, item.project) is some(extension)
        and item.days == extension.days
        and item.reason == extension.reason
    }
  }

  // Each has its project's title, or the one that was saved when the project was deleted.
  claim if succeeds {
    every item in result.items {
      if state.projects.row(item.project) is some(project) {
        not item.project_deleted and item.title == project.title
      } else {
        item.project_deleted
          and state.deleted_projects.row(item.project) is some(deleted)
          and item.title == deleted.title
      }
    }
  }

  found = access.student(state, caller, student)
  extensions = state.extensions
  rows = extensions.all().under(found.id)
  paging.listing(rows.page(wanted.from, wanted.limit, ((_, project), _) => {
    // Neither `try` skips a row. A panic here would keep the claims above from being proved.
    Extension { days, reason } = try found.extension(extensions, project)
    title = state.projects.get(project)?.title else try state.deleted_projects.get(project)?.title
    ExtensionView { project, title, days, reason, project_deleted: not state.projects.has(project) }
  }))
}

// This replaces any earlier extension. The student needn't have work for the project yet.
fn grant(
  caller: SignedIn<Text>,
  request: Request,
  student: Str,
  project: Str,
  new: NewExtension,
) -> Response {
  database.write(request, caller, (state, tx) => {
    access.permit(state, tx.user_id, :advise)
    found = access.student(state, caller, student)
    _ = error.found(state.projects.get(project))
    extension = Extension { days: new.days, reason: new.reason }
    state.extensions.put((found.id, project), Private(found.id, extension))
    http.empty(204)
  })
}

fn withdraw(caller: SignedIn<Text>, request: Request, student: Str, project: Str) -> Response {
  database.write(request, caller, (state, tx) => {
    access.permit(state, tx.user_id, :advise)
    _ = error.found(state.extensions.get((student, project)))
    state.extensions.remove((student, project))
    http.empty(204)
  })
}
