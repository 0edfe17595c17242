// Who may do what. Handlers ask these functions, and don't test the caller themselves.
import error
import server/http { SignedIn }
import ./placement { Allowance }
import ./state { Role, State }

pub type Action = keep_workshops | keep_projects | keep_work | see_work | advise

table may(role: Role, action: Action) -> Bool {
  :technician        | :keep_workshops              => true
  :tutor             | :keep_projects or :keep_work => true
  :tutor or :adviser | :see_work                    => true
  :adviser           | :advise                      => true
  _                  | _                            => false
}

pub fn permit(state: State, user_id: Str, action: Action) {
  if not (state.role_of(user_id) is some(role) and may(role, action)) {
    fail error.forbidden("your role doesn't allow that", code: "not_allowed")
  }
}

// A student whose own affairs the caller may see.
pub check Student { pub readonly id: Text, pub readonly allowance: Allowance }

pub fn student(state: State, caller: SignedIn<Text>, id: Str) -> Student {
  claim if succeeds {
    result.id == id and (caller.id == id or state.people.row(caller.id)?.role == :adviser)
  }

  if caller.id != id { permit(state, caller.id, :advise) }
  person = error.found(state.people.get(id))
  if person.role is not :student { fail error.not_found() }
  Student { id, allowance: person.late_days }
}
