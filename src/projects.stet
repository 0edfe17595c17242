// Projects, with their deadlines, weights and penalties. Tutors keep these, and everyone may see
// them.
import error
import format
import json { Json }
import server/http { Created, Reply, Request, Response, SignedIn }
import server/verbs { Verbs }
import ./access
import ./paging { Listing, Wanted }
import ./state { database, Project, State }

pub fn add_routes(edit router: http.Router<Text>) {
  router.read("GET /projects", list)

  // allow(mass-assignment): A tutor sets every field of a project.
  router.write("POST /projects", create)
  router.read("GET /projects/:project", show)
  router.write("PATCH /projects/:project", change)
  router.write("DELETE /projects/:project", delete)
}

pub data ProjectView is Json { id: Text, details: format.Flat<Project> }

fn view(id: Str, project: Project) -> ProjectView {
  ProjectView { id, details: format.Flat(project) }
}

fn list(_: SignedIn<Text>, request: Request, wanted: Wanted) -> Listing<ProjectView> {
  database.read(request, state => listing(state, wanted))
}

pub fn listing(state: State, wanted: Wanted) -> Listing<ProjectView> {
  paging.listing(state.projects.all().page(wanted.from, wanted.limit, (id, row) => view(id, row)))
}

fn show(_: SignedIn<Text>, request: Request, project: Str) -> ProjectView {
  database.read(request, state => find(state, project))
}

pub fn find(state: State, id: Str) -> ProjectView { view(id, error.found(state.projects.get(id))) }

fn create(caller: SignedIn<Text>, request: Request, new: Project) -> Response {
  database.write(request, caller, (state, tx) => {
    access.permit(state, tx.user_id, :keep_projects)
    id = tx.new_id()
    save(edit state, id, new)
    Created(view(id, new)).respond()
  })
}

fn change(
  caller: SignedIn<Text>,
  request: Request,
  project: Str,
  patch: http.Patch<Project>,
) -> Response {
  database.write(request, caller, (state, tx) => {
    access.permit(state, tx.user_id, :keep_projects)

    // allow(mass-assignment): A tutor sets every field of a project.
    changed = patch.applied_to(error.found(state.projects.get(project)))
    save(edit state, project, changed)
    http.json_of(200, view(project, changed))
  })
}

fn save(edit state: State, id: Str, project: Project) {
  if not project.workshops.all(workshop => state.workshops.has(workshop)) {
    fail error.with_field(error.bad_request("there's no such workshop"), "workshops")
  }

  state.projects.put(id, project)
}

fn delete(caller: SignedIn<Text>, request: Request, project: Str) -> Response {
  database.write(request, caller, (state, tx) => {
    access.permit(state, tx.user_id, :keep_projects)
    state.remove_project(project)
    http.empty(204)
  })
}
