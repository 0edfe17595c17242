// Accepting an invitation, logging in and out, and changing a password. Nobody joins without an
// invitation.
import json { Json }
import server/account
import server/http { Anyone, NoLimit, Request, Response, SignedIn }
import server/members
import server/password_reset
import server/saved_state { Draft }
import server/verbs { Verbs }
import ./state { admin_role, database, State }

pub fn add_routes(edit router: http.Router<Text>) {
  router.write("POST /logout", log_out)

  // These hash a password, so they get a longer time limit. The library limits their rates.
  router.with(members.slow, group => {
    group.write("POST /join", join)
    group.write("POST /login", log_in)
    group.write("POST /password", change_password)
  })
}

fn join(_: Anyone<NoLimit>, request: Request) -> Response {
  (code, password) = (account.text_in(request, "code"), account.password_in(request))
  password_reset.finish(request, code, password, database, (_, _) => http.empty(204))
}

fn log_in(_: Anyone<NoLimit>, request: Request) -> Response {
  login = members.Login(account.text_in(request, "name"), account.password_in(request))
  members.log_in(request, login, database, (Draft { state, .. }, member) => welcome(state, member))
}

// Every session ends, and the reply has the token of a new one.
fn change_password(caller: SignedIn<Text>, request: Request) -> Response {
  (current, new) = (account.password_in(request), account.password_in(request, "new_password"))
  members.new_password(request, caller, current, new, database, (Draft { state, .. }, member) => {
    welcome(state, member)
  })
}

data Session is Json { id: Text, name: Text, role: Text }

// The library adds the token to this.
fn welcome(state: State, member: members.Member) -> Response {
  role = match state.role_of(member.id) {
    some(known) => known.name
    none if member.role >= admin_role => "administrator"
    none => panic("everyone but the administrator has a role")
  }

  http.json_of(200, Session { id: member.id, name: member.name, role })
}

fn log_out(caller: SignedIn<Text>, request: Request) -> Response {
  members.log_out(request, caller, database)
}
