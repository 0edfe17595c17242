// Studio Late Days: a service that spends each art student's late days where they save the most
// marks. NOTES.md lists the rules that must always hold.

import cores
import settings
import system
import server/auth
import server/config
import server/http
import server/members
import server/private_rows
import server/saved_state
import ./access
import ./accounts
import ./extensions
import ./overdue
import ./people
import ./plans
import ./price_routes
import ./privacy
import ./projects
import ./school_zone
import ./standing_routes
import ./state { admin_role, database }
import ./work
import ./workshops

// These have only proofs, and are imported so that they're proved with the program.
import ./fairness
import ./predictions

// An extension or a plan can only be read by way of `access.student`, whose claims say who gets
// through. This doesn't hide that a row exists, which is left to privacy.stet and privacy.tests.
claim never uses private_rows.read_as except [access.student]

fn add_routes(edit router: http.Router<Text>) {
  // A new read can't be left out of the proof about leaks by accident.
  claim before http.Router.adds(_, route, _) {
    route.writes or privacy.covers(route.text) or route.text == "GET /healthz"
  }

  accounts.add_routes(edit router)
  people.add_routes(edit router)
  workshops.add_routes(edit router)
  projects.add_routes(edit router)
  work.add_routes(edit router)
  overdue.add_routes(edit router)
  standing_routes.add_routes(edit router)
  price_routes.add_routes(edit router)
  extensions.add_routes(edit router)
  plans.add_routes(edit router)
  router.health("/healthz", () => true)
}

fn sign_in(request: http.SignInRequest) -> auth.SignIn<Text> {
  members.identify_caller(request, database.members())
}

fn main() {
  system.private_file_modes()  // so that this machine's other users can't read what it saves
  host = settings.host("HOST") else "127.0.0.1"
  port = settings.port("PORT") else 8080
  given_zone = school_zone.setting()
  http_config = http.Config { max_body: 65_536, staff_role: admin_role }

  // Check the settings first, since opening the data may upgrade it, and that can't be undone.
  http_config.validate(host)
  with saved_state.Store = database.open() {
    accounts.appoint_administrator()
    with settings.Given = settings.give(school_zone.settle(given_zone)) {
      cores.each(config.core_count(port), _ => {
        http.serve(
          host,
          port,
          http_config,
          sign_in,
          http.coded_errors,
          add_routes,
          store: database.upkeep(),
        )
      })
    }
  }
}
