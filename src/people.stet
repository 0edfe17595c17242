// The school's students and staff, whom the administrator invites.
import error
import json { Json }
import server/auth
import server/http { Created, Reply, Request, Response, Staff }
import server/members
import server/password_reset
import server/verbs { Verbs }
import ./placement { Allowance }
import ./state { database, Person, Role }

pub fn add_routes(edit router: http.Router<Text>) { router.write("POST /people", invite) }

const usual_late_days = 5

data NewPerson is Json { name: Text, role: Role, late_days: Allowance? }

data PersonView is Json { id: Text, name: Text, role: Role, late_days: Allowance? }

fn view(id: Str, person: Person) -> PersonView {
  late_days = if person.role is :student { some(person.late_days) } else { none }
  PersonView { id, name: person.name, role: person.role, late_days }
}

// The reply has a code, with which the person chooses their own password.
fn invite(admin: Staff<Text>, request: Request, new: NewPerson) -> Response {
  is_student = new.role is :student
  error.check(is_student or new.late_days is none, "only a student has late days")
  late_days = if is_student { new.late_days else usual_late_days } else { 0 }
  code = auth.new_token()
  response = database.write(request, admin, (state, tx) => {
    permission = members.as_staff(admin)
    member = password_reset.invite_by_hand(edit tx, new.name, code, permission, database)
    if state.people.has(member.id) { fail error.conflict("that name is taken", code: "taken") }
    person = Person { name: member.name, role: new.role, late_days }
    state.people.insert(member.id, person)
    Created(view(member.id, person)).respond()
  })

  response.with_token("code", code)
}
