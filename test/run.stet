// A check of the built server, for what a simulation can't show: real sockets, files and speed.
// It runs in an empty folder, with the program's path in PROGRAM and its address in URL.
import exec
import json { Json }
import settings
import web

data Session is Json { token: Text }
data Invited is Json { id: Text, code: Text }

const password = "a long password"

// Starts the server, and waits until it says that it's ready.
fn start() -> exec.Child {
  program = settings.program("PROGRAM") else panic("PROGRAM isn't set")
  options = exec.Start {
    output: :pipe,
    error: :inherit,
    overrides: exec.any_environment(),
    settings: [
      exec.EnvVar { name: "ADMIN_NAME", value: "admin" },
      exec.EnvVar { name: "ADMIN_PASSWORD", value: "a long password" },
    ],
  }

  :started(server) = exec.start(program, options) else panic("the server didn't start")
  if Exec.stream(server, :output)?.next() is none { panic("the server didn't start") }
  server
}

fn log_in(url: Url, name: Str) -> web.Client {
  var client = web.Client { site: web.site(url) }
  login = json.object().put("name", name).put("password", password).finish()
  client.auth = web.bearer_from_secret(client.post_json<Session>("/login", login).token, url)
  client
}

fn main() {
  url = settings.url("URL") else panic("URL isn't set")
  var server = start()
  admin = log_in(url, "admin")
  ann = json.object().put("name", "ann").put("role", "student").finish()
  code = admin.post_json<Invited>("/people", ann).code

  // The invitation is really on the disk.
  _ = exec.stop(server, :kill, 0s)
  server = start()
  joining = json.object().put("code", code).put("password", password).finish()
  _ = web.Client { site: web.site(url) }.post("/join", :json(joining))
  _ = log_in(url, "ann")

  if exec.stop(server, :term, 10s) is not :exited(0) { panic("the server didn't stop cleanly") }
}
