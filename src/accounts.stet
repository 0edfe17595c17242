// Who the administrator is, accepting an invitation, logging in and out, and changing a password.
// Nobody else joins without an invitation.
import json { Json }
import settings
import server/account
import server/http { Anyone, NoLimit, Request, Response, SignedIn }
import server/members
import server/password_reset
import server/rules
import server/saved_state { Draft }
import server/verbs { Verbs }
import ./state { admin_role, database, State }

// Adds whoever ADMIN_NAME names, if the name is new. If they're a working administrator, they
// become the only one. If that can't be saved, this fails, and no request may be served.
pub fn appoint_administrator() {
  members.add_admin_from_env("ADMIN_NAME", "ADMIN_PASSWORD", database, admin_role)

  // The library adds a name that isn't UTF-8, though nobody can log in by it. `parsed` refuses one.
  name = settings.parsed("ADMIN_NAME", text => some(Text(text)), "a name") catch _ { return }
  named = database.members().by_name(name else return) else return
  if named.role < admin_role or named.disabled or named.invited { return }
  others = database.members().list().items.filter(it => it.role >= admin_role and it.id != named.id)
  if others.is_empty() { return }

  // A disabled account's login would be told from a wrong password, so these are removed. The
  // library remembers their names, and never adds them again.
  database.change(rules.no_caller(), (_, tx) => {
    tx.allow_when_full()
    for other in others {
      members.remove_account(edit tx, other.id, members.allowed_by_app(), database)
    }
  })
}

pub fn add_routes(edit router: http.Router<Text>) {
  router.write("POST /logout", log_out)

  // These hash a password, so they get a longer time limit. The library limits their rates.
  router.with(members.slow, group => {
    group.write("POST /join", join)
    group.write("POST /login", log_in)
    group.write("POST /password", change_password)
  })
}

fn join(_: Anyone<NoLimit>, request: Request) -> Response {
  (code, password) = (account.text_in(request, "code"), account.password_in(request))
  password_reset.finish(request, code, password, database, (_, _) => http.empty(204))
}

fn log_in(_: Anyone<NoLimit>, request: Request) -> Response {
  login = members.Login(account.text_in(request, "name"), account.password_in(request))
  members.log_in(request, login, database, (Draft { state, .. }, member) => welcome(state, member))
}

// Every session ends, and the reply has the token of a new one.
fn change_password(caller: SignedIn<Text>, request: Request) -> Response {
  (current, new) = (account.password_in(request), account.password_in(request, "new_password"))
  members.new_password(request, caller, current, new, database, (Draft { state, .. }, member) => {
    welcome(state, member)
  })
}

data Session is Json { id: Text, name: Text, role: Text }

// The library adds the token to this.
fn welcome(state: State, member: members.Member) -> Response {
  role = match state.role_of(member.id) {
    some(known) => known.name
    none if member.role >= admin_role => "administrator"
    none => panic("everyone but the administrator has a role")
  }

  http.json_of(200, Session { id: member.id, name: member.name, role })
}

fn log_out(caller: SignedIn<Text>, request: Request) -> Response {
  members.log_out(request, caller, database)
}
