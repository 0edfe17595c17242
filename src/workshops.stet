// Workshops, and the days when they were closed. Technicians keep these, and everyone may see them.
import error
import json { Json }
import time
import server/http { Created, Reply, Request, Response, SignedIn }
import server/verbs { Verbs }
import ./access
import ./calendar { SchoolDate }
import ./paging { Listing, Wanted }
import ./state { Closure, database, Name, State, Workshop }

pub fn add_routes(edit router: http.Router<Text>) {
  router.read("GET /workshops", list)
  router.write("POST /workshops", create)
  router.write("DELETE /workshops/:workshop", delete)
  router.read("GET /workshops/:workshop/closures", list_closures)
  router.write("PUT /workshops/:workshop/closures/:date", close)
  router.write("DELETE /workshops/:workshop/closures/:date", reopen)
}

data NewWorkshop is Json { name: Name }
pub data WorkshopView is Json { id: Text, name: Text }

fn list(_: SignedIn<Text>, request: Request, wanted: Wanted) -> Listing<WorkshopView> {
  database.read(request, state => listing(state, wanted))
}

pub fn listing(state: State, wanted: Wanted) -> Listing<WorkshopView> {
  paging.listing(state.workshops.all().page(wanted.from, wanted.limit, (id, workshop) => {
    WorkshopView { id, name: workshop.name }
  }))
}

fn create(caller: SignedIn<Text>, request: Request, new: NewWorkshop) -> Response {
  database.write(request, caller, (state, tx) => {
    access.permit(state, tx.user_id, :keep_workshops)
    (id, workshop) = (tx.new_id(), Workshop { name: new.name })
    if state.workshops.has_conflict(id, workshop) {
      fail error.conflict("another workshop has that name", code: "taken")
    }

    state.workshops.insert(id, workshop)
    Created(WorkshopView { id, name: new.name }).respond()
  })
}

fn delete(caller: SignedIn<Text>, request: Request, workshop: Str) -> Response {
  database.write(request, caller, (state, tx) => {
    access.permit(state, tx.user_id, :keep_workshops)
    require_workshop(state, workshop)
    state.remove_workshop(workshop)
    http.empty(204)
  })
}

fn list_closures(
  _: SignedIn<Text>,
  request: Request,
  workshop: Str,
  wanted: Wanted,
) -> Listing<time.Date> {
  database.read(request, state => closures_of(state, workshop, wanted))
}

pub fn closures_of(state: State, workshop: Str, wanted: Wanted) -> Listing<time.Date> {
  require_workshop(state, workshop)
  closures = state.closures.all().under(workshop)
  paging.listing(closures.page(wanted.from, wanted.limit, ((_, date), _) => date))
}

// The day may be in the future, for a closure that's planned.
fn close(caller: SignedIn<Text>, request: Request, workshop: Str, date: SchoolDate) -> Response {
  database.write(request, caller, (state, tx) => {
    access.permit(state, tx.user_id, :keep_workshops)
    require_workshop(state, workshop)
    state.closures.put((workshop, date), Closure {})
    http.empty(204)
  })
}

fn reopen(caller: SignedIn<Text>, request: Request, workshop: Str, date: SchoolDate) -> Response {
  database.write(request, caller, (state, tx) => {
    access.permit(state, tx.user_id, :keep_workshops)
    _ = error.found(state.closures.get((workshop, date)))
    state.closures.remove((workshop, date))
    http.empty(204)
  })
}

fn require_workshop(state: State, id: Str) { _ = error.found(state.workshops.get(id)) }
