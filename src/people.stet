// The school's students and staff, whom the administrator invites.
import error
import json { Json }
import server/auth
import server/http { Created, Reply, Request, Response, SignedIn, Staff }
import server/members
import server/password_reset
import server/verbs { Verbs }
import ./access
import ./paging { Listing, Wanted }
import ./placement { Allowance }
import ./state { database, Person, Role, State }

pub fn add_routes(edit router: http.Router<Text>) {
  router.read("GET /people", list)
  router.write("POST /people", invite)
  router.write("PATCH /people/:id", set_late_days)
  router.write("DELETE /people/:id", remove)
  router.write("POST /people/:id/invitation", invite_again)
}

const usual_late_days = 5

data NewPerson is Json { name: Text, role: Role, late_days: Allowance? }

pub data PersonView is Json { id: Text, name: Text, role: Role, late_days: Allowance? }

fn view(id: Str, person: Person) -> PersonView {
  late_days = if person.role is :student { some(person.late_days) } else { none }
  PersonView { id, name: person.name, role: person.role, late_days }
}

fn list(caller: SignedIn<Text>, request: Request, wanted: Wanted) -> Listing<PersonView> {
  database.read(request, state => listing(state, caller, wanted))
}

pub fn listing(state: State, caller: SignedIn<Text>, wanted: Wanted) -> Listing<PersonView> {
  access.permit_seeing_people(state, caller)
  paging.listing(state.people.all().page(wanted.from, wanted.limit, (id, row) => view(id, row)))
}

// The reply has a code, with which the person chooses their own password.
fn invite(admin: Staff<Text>, request: Request, new: NewPerson) -> Response {
  is_student = new.role is :student
  error.check(is_student or new.late_days is none, "only a student has late days")
  late_days = if is_student { new.late_days else usual_late_days } else { 0 }
  code = auth.new_token()
  response = database.write(request, admin, (state, tx) => {
    permission = members.as_staff(admin)
    member = password_reset.invite_by_hand(edit tx, new.name, code, permission, database)
    if state.people.has(member.id) { fail error.conflict("that name is taken", code: "taken") }
    person = Person { name: member.name, role: new.role, late_days }
    state.people.insert(member.id, person)
    Created(view(member.id, person)).respond()
  })

  response.with_token("code", code)
}

// For a code that has run out, or a forgotten password. The old password and sessions end at once.
fn invite_again(admin: Staff<Text>, request: Request, id: Str) -> Response {
  code = auth.new_token()
  response = database.write(request, admin, (state, tx) => {
    person = error.found(state.people.get(id))
    permission = members.as_staff(admin)
    members.set_password(edit tx, id, members.no_password(), permission, database)
    _ = password_reset.invite_by_hand(edit tx, person.name, code, permission, database)
    Created(view(id, person)).respond()
  })

  response.with_token("code", code)
}

data NewAllowance is Json { late_days: Allowance }

fn set_late_days(admin: Staff<Text>, request: Request, id: Str, new: NewAllowance) -> Response {
  database.write(request, admin, (state, _) => {
    var person = error.found(state.people.get(id))
    error.check(person.role is :student, "only a student has late days")
    person.late_days = new.late_days
    state.people.put(id, person)
    http.json_of(200, view(id, person))
  })
}

fn remove(admin: Staff<Text>, request: Request, id: Str) -> Response {
  database.write(request, admin, (state, tx) => {
    _ = error.found(state.people.get(id))
    members.remove_account(edit tx, id, members.as_staff(admin), database)
    state.remove_person(id)
    http.empty(204)
  })
}
