// Replacing the administrator by starting the real server with another `ADMIN_NAME`.
import tasks
import server/members
import server/saved_state
import server/scenarios {
  Reply, TestClient, anonymous, as_user, power_loss, run_command, send_sigterm, set_disk_fault,
  start, wait,
}
import ./helpers/school { accept_invitation, enrol, logged_in, with_server }
import ./state { admin_role, database }

// All that earlier versions did about administrators at a start.
fn add_only() -> u8 {
  with saved_state.Store = database.open() catch _ { return 1 } {
    members.add_admin_from_env("ADMIN_NAME", "ADMIN_PASSWORD", database, admin_role) catch _ {
      return 1
    }
  }

  0
}

// Adds an administrator beside those that there are, as an earlier version may have. The scene's
// other program has to be `add_only`.
fn add_in_old_data(name: Str) {
  send_sigterm()
  variables = "ADMIN_NAME={name} ADMIN_PASSWORD='{name} password'"
  expect run_command(variables, program: "earlier").exit_code == 0
  start(["ADMIN_NAME="])
}

fn start_as(name: Str, password: Str? = none) {
  start(["ADMIN_NAME={name}", "ADMIN_PASSWORD={password else "{name} password"}"])
}

fn try_login(name: Str, password: Str? = none) -> Reply {
  anonymous().post("/login", "name={name}&password={password else "{name}+password"}", :form)
}

fn expect_working(name: Str, client: TestClient) {
  expect client.get("/people").status() == 200
  expect try_login(name).text_at("role") == "administrator"
}

fn expect_shut_out(name: Str, client: TestClient) {
  expect client.get("/people").status() == 401
  expect client.post("/people", `{"name":"spy","role":"adviser"}`).status() == 401
  (login, wrong) = (try_login(name), try_login("tom", "a+wrong+password"))
  expect login.status() == 401 and wrong.status() == 401 and login.body == wrong.body
}

test "a new administrator shuts out the old one for good, and everyone else stays" with scenarios {
  with_server(() => {
    admin = logged_in("admin")
    tom = enrol(admin, "tom", "tutor").client
    code = admin.post("/people", `{"name":"ann","role":"student"}`).text_at("code")
    people = admin.get("/people").body

    start_as("head")
    expect_shut_out("admin", admin)
    head = logged_in("head")
    expect head.get("/people").body == people
    _ = enrol(head, "bo", "student")
    expect tom.get("/people").status() == 200
    expect accept_invitation(code, "ann") == 204

    for (name, password) in [
      ("admin", "admin password"),
      ("tom", "tom password"),
      ("HEAD", "another password"),
      ("deputy", "x"),
      ("", "head password"),
    ] {
      start_as(name, password)
      expect_working("head", head)
      expect_shut_out("admin", admin)
      expect try_login("tom").text_at("role") == "tutor"
      expect tom.post("/people", `{"name":"spy","role":"adviser"}`).status() == 403
    }
  })
}

test "a student who takes a shut-out administrator's name stays a student" with scenarios {
  with_server(() => {
    start_as("head")
    head = logged_in("head")
    student = enrol(head, "admin", "student").client
    expect try_login("admin").text_at("role") == "student"

    start_as("admin")
    expect try_login("admin").text_at("role") == "student"
    expect student.get("/people").status() == 403
    expect_working("head", head)
  })
}

test "of two administrators in old data, only the one who is named stays" with scenarios {
  with_server(other_programs: _ => add_only(), () => {
    admin = logged_in("admin")
    _ = enrol(admin, "tom", "tutor")
    add_in_old_data("head")
    head = logged_in("head")
    expect_working("admin", admin)
    expect_working("head", head)

    start_as("admin")
    expect_working("admin", admin)
    expect_shut_out("head", head)
  })
}

// `account` is the name that's meant, and is empty if nobody could log in by it.
table Name   | typed: Text           | account: Text {
  admin      | "admin"               | "admin"
  loud_admin | "ADMIN"               | "admin"
  head       | "head"                | "head"
  loud_head  | "Head"                | "head"
  address    | "dean@school.example" | "dean@school.example"
  tutor      | "tom"                 | "tom"
  invited    | "ann"                 | "ann"
  refused    | "a/b"                 | ""
  unset      | ""                    | ""
}

type Password = first | second | too_short

type Start = current(Name, Password) | earlier(Name)

data Administrator { name: Text, password: Text, client: TestClient, works: Bool = true }

fn signed_in(name: Str, password: Str) -> Administrator {
  Administrator { name, password, client: as_user(name).with_login(try_login(name, password)) }
}

test "after any starts, the last working administrator who was named is the only one" (
  starts: [Start; 6],
) with scenarios {
  set_time_limit(2m)
  with_server(other_programs: _ => add_only(), () => {
    var all: List<Administrator> = [signed_in("admin", "admin password")]
    tom = enrol(all[0].client, "tom", "tutor").client
    code = all[0].client.post("/people", `{"name":"ann","role":"student"}`).text_at("code")
    people = tom.get("/people").body

    for step in starts {
      (name, password) = match step {
        :current(name, :too_short) => (name, "x")
        :current(name, :second) => (name, "another password")
        :current(name, :first) | :earlier(name) => (name, "{name.typed} password")
      }

      if step is :earlier(_) { add_in_old_data(name.typed) } else { start_as(name.typed, password) }
      is_new =
        not ["", "tom", "ann"].has(name.account) and not all.any(it => it.name == name.account)
      if is_new and password != "x" { all.push(signed_in(name.account, password)) }
      if step is :current(_, _) and all.any(it => it.works and it.name == name.account) {
        for edit it in all { it.works = it.name == name.account }
      }

      expect all.any(it => it.client.get("/people").status() == 200)
      for it in all {
        status = if it.works { 200 } else { 401 }
        expect it.client.get("/people").status() == status
        expect try_login(it.name, it.password).status() == status
      }

      expect tom.get("/people").body == people
    }

    expect accept_invitation(code, "ann") == 204
  })
}

// This runs many times, each with a different crash, power loss or disk fault inside `simulate`.
test "whatever fails in a start, no other administrator gets a request in" with scenarios {
  with_server(other_programs: _ => add_only(), () => {
    admin = logged_in("admin")
    _ = enrol(admin, "tom", "tutor")
    add_in_old_data("head")
    head = logged_in("head")
    send_sigterm()

    simulate(() => {
      _ = tasks.all(
        () => start_as("admin"),
        () => {
          for _ in 0..20 {
            expect not head.get("/people").end is :status(200)
            wait(5ms)
          }
        },
      )
    })

    power_loss()
    start_as("")
    expect_working("admin", admin)
    expect_shut_out("head", head)
  })
}

test "whatever fails as a new administrator is added, exactly one of the two works" with scenarios {
  with_server(() => {
    admin = logged_in("admin")
    send_sigterm()
    simulate(() => start_as("head"))
    expect [admin.get("/people").status(), try_login("head").status()].sorted() == [200, 401]
  })
}

test "a name that nobody can log in by leaves the administrator in place" with scenarios {
  with_server(() => {
    admin = logged_in("admin")

    // The first stands for the bytes of a name in Latin-1.
    for name in ["Ren\u{10FEE9}", " head ", "head".repeat(20)] {
      start_as(name, "head password")
      expect_working("admin", admin)
    }
  })
}

test "a full disk doesn't stop the administrator's own start" with scenarios {
  with_server(() => {
    admin = logged_in("admin")
    send_sigterm()
    set_disk_fault(:full, optional: true)
    start_as("admin")
    expect admin.get("/people").status() == 200
  })
}
