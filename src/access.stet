// Who may do what. Handlers ask these functions, and don't test the caller themselves.
import error
import ./state { Role, State }

pub type Action = keep_workshops | keep_projects | keep_work | see_work

table may(role: Role, action: Action) -> Bool {
  :technician        | :keep_workshops              => true
  :tutor             | :keep_projects or :keep_work => true
  :tutor or :adviser | :see_work                    => true
  _                  | _                            => false
}

pub fn permit(state: State, user_id: Str, action: Action) {
  if not (state.role_of(user_id) is some(role) and may(role, action)) {
    fail error.forbidden("your role doesn't allow that", code: "not_allowed")
  }
}
