// Replacing the administrator by starting the real server with another `ADMIN_NAME`.
import server/members
import server/saved_state
import server/scenarios { Reply, TestClient, anonymous, run_command, send_sigterm, start }
import ./main
import ./school { invite, join, log_in, school_settings }
import ./state { admin_role, database }

fn with_server(scene: fn()) {
  scenarios.run(main.main, settings: school_settings, other_programs: _ => add_only(), scene)
}

// All that earlier versions did about administrators at a start.
fn add_only() -> u8 {
  with saved_state.Store = database.open() catch _ { return 1 } {
    members.add_admin_from_env("ADMIN_NAME", "ADMIN_PASSWORD", database, admin_role) catch _ {
      return 1
    }
  }

  0
}

// Adds an administrator beside those that there are, as an earlier version may have.
fn add_in_old_data(name: Str) {
  send_sigterm()
  variables = "ADMIN_NAME={name} ADMIN_PASSWORD='{name} password'"
  expect run_command(variables, program: "earlier").exit_code == 0
  start(["ADMIN_NAME="])
}

fn start_as(name: Str, password: Str? = none) {
  start(["ADMIN_NAME={name}", "ADMIN_PASSWORD={password else "{name} password"}"])
}

fn try_login(name: Str, password: Str? = none) -> Reply {
  anonymous().post("/login", "name={name}&password={password else "{name}+password"}", :form)
}

fn expect_working(name: Str, client: TestClient) {
  expect client.get("/people").status() == 200
  expect try_login(name).text_at("role") == "administrator"
}

fn expect_shut_out(name: Str, client: TestClient) {
  expect client.get("/people").status() == 401
  expect client.post("/people", `{"name":"spy","role":"adviser"}`).status() == 401
  (login, wrong) = (try_login(name), try_login("tom", "a+wrong+password"))
  expect login.status() == 401 and wrong.status() == 401 and login.body == wrong.body
}

test "a new administrator shuts out the old one for good, and everyone else stays" with scenarios {
  with_server(() => {
    admin = log_in("admin")
    tom = invite(admin, "tom", "tutor").client
    code = admin.post("/people", `{"name":"ann","role":"student"}`).text_at("code")
    people = admin.get("/people").body

    start_as("head")
    expect_shut_out("admin", admin)
    head = log_in("head")
    expect head.get("/people").body == people
    _ = invite(head, "bo", "student")
    expect tom.get("/people").status() == 200
    expect join(code, "ann") == 204

    for (name, password) in [
      ("admin", "admin password"),
      ("tom", "tom password"),
      ("HEAD", "another password"),
      ("deputy", "x"),
      ("", "head password"),
    ] {
      start_as(name, password)
      expect_working("head", head)
      expect_shut_out("admin", admin)
      expect try_login("tom").text_at("role") == "tutor"
      expect tom.post("/people", `{"name":"spy","role":"adviser"}`).status() == 403
    }
  })
}

test "of two administrators in old data, only the one who is named stays" with scenarios {
  with_server(() => {
    admin = log_in("admin")
    _ = invite(admin, "tom", "tutor")
    add_in_old_data("head")
    head = log_in("head")
    expect_working("admin", admin)
    expect_working("head", head)

    start_as("admin")
    expect_working("admin", admin)
    expect_shut_out("head", head)
  })
}
