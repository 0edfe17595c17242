// Gives one student the largest year that the limits allow, on the built server.
// It runs in an empty folder, with the program's path in PROGRAM and its address in URL.
import exec
import json { Json }
import settings
import tasks
import time
import web

data Session is Json { token: Text }
data Invited is Json { id: Text, code: Text }
data Added is Json { id: Text }

type Total = Decimal(6)
data Standing is Json { total: Total, late_days_left: Int }
data StandingPrice is Json { cost: Total }
data ForecastPrice is Json { cost: Total, free_until: Text }
data Overdue is Json { student: Text, project: Text }
data Extension is Json { project: Text, project_deleted: Bool }
data Listing<T: Owned> { items: List<T>, next: Text? }
Listing<T: Json + Owned> is Json

const password = "a long password"

// Starts the server, and waits until it says that it's ready.
fn start() -> exec.Child {
  program = settings.program("PROGRAM") else panic("PROGRAM isn't set")
  options = exec.Start {
    output: :pipe,
    error: :inherit,
    overrides: exec.any_environment(),
    settings: [
      exec.EnvVar { name: "ADMIN_NAME", value: "admin" },
      exec.EnvVar { name: "ADMIN_PASSWORD", value: "a long password" },
    ],
  }

  :started(server) = exec.start(program, options) else panic("the server didn't start")
  if Exec.stream(server, :output)?.next() is none { panic("the server didn't start") }
  server
}

fn log_in(url: Url, name: Str) -> web.Client {
  var client = web.Client { site: web.site(url) }
  login = json.object().put("name", name).put("password", password).finish()
  client.auth = web.bearer_from_secret(client.post_json<Session>("/login", login).token, url)
  client
}

fn invite(admin: web.Client, name: Str, role: Str) -> Invited {
  admin.post_json<Invited>("/people", json.object().put("name", name).put("role", role).finish())
}

fn join(url: Url, name: Str, invited: Invited) -> web.Client {
  joining = json.object().put("code", invited.code).put("password", password).finish()
  _ = web.Client { site: web.site(url) }.post("/join", :json(joining))
  log_in(url, name)
}

// Adds a workshop that was closed on 2,000 days of the years 2000 to 2016.
fn add_workshop(technician: web.Client, number: Int) -> Text {
  id = technician.post_json<Added>(
    "/workshops",
    json.object().put("name", "Shop {number}").finish(),
  ).id
  first = time.Date { year: 2000, month: 1, day: 1 }.day_number()
  _ = tasks.map_index(20, batch => {
    for n in batch * 100..(batch + 1) * 100 {
      date = time.Date.from_day_number(first + 3 * n + number % 2)
      _ = technician.request("/workshops/{id}/closures/{date}", web.Request { method: "PUT" })
    }
  })

  id
}

fn add_project(tutor: web.Client, workshops: [Text], penalties: [Total]) -> Text {
  project = json.object()
    .put("title", "a".repeat(200))
    .put("due", "2000-01-01T00:00")
    .put("weight", 100)
    .put("penalties", penalties)
    .put("workshops", workshops)
  tutor.post_json<Added>("/projects", project.finish()).id
}

const hundredth: Total = 0.01

// Adds a project whose work is so late that it loses one hundredth of a mark for each of 5,497
// days: the 9,497 of the years 2000 to 2025, less the 4,000 on which a workshop was closed.
fn add_late_project(tutor: web.Client, workshops: [Text], students: [Text]) -> Text {
  id = add_project(tutor, workshops, List.filled(100, hundredth))
  work =
    json.object().put("students", students).put("handed_in", "2026-01-01T00:00").put("mark", 100)
  _ = tutor.post_json<Added>("/projects/{id}/work", work.finish())
  id
}

// Plans to be a century late with a new project, in which only the first 99 days lose anything.
fn plan_late_project(tutor: web.Client, workshops: [Text], student: web.Client, id: Str) -> Text {
  project = add_project(tutor, workshops, List.filled(99, hundredth) + [0])
  entry = web.Request { method: "PUT", body: :json(`{"handed_in":"2099-12-31T23:59"}`) }
  _ = student.request("/students/{id}/plan/{project}", entry)
  project
}

fn extend(adviser: web.Client, student: Str, project: Str) {
  extension = json.object().put("days", 365).put("reason", "a".repeat(2_000)).finish()
  grant = web.Request { method: "PUT", body: :json(extension) }
  _ = adviser.request("/students/{student}/extensions/{project}", grant)
}

fn clear_hand_in(tutor: web.Client, project: Str) {
  work = tutor.get_json<Listing<Added>>("/projects/{project}/work").items[0].id
  change = web.Request { method: "PATCH", body: :json(`{"handed_in":null,"mark":null}`) }
  _ = tutor.request("/projects/{project}/work/{work}", change)
}

fn all_overdue(staff: web.Client) -> List<Overdue> {
  var items = List<Overdue>(), from = ""
  loop {
    page = staff.get_json<Listing<Overdue>>("/overdue?limit=200&from={from}")
    items.extend(page.items)
    from = page.next else return items
  }
}

fn timed<T: Owned, E>(what: Str, ask: fn() -> T fails E) -> T {
  began = Clock.monotonic()
  answer = ask()
  Console.print("{what}: {Clock.monotonic() - began}")
  answer
}

fn main() {
  url = settings.url("URL") else panic("URL isn't set")
  var server = start()
  admin = log_in(url, "admin")
  tutor = join(url, "tom", invite(admin, "tom", "tutor"))
  technician = join(url, "tess", invite(admin, "tess", "technician"))
  group = tasks.map_index(200, n => invite(admin, "student{n}", "student"))
  (student, id) = (join(url, "student0", group[0]), group[0].id)
  allowance = json.object().put("late_days", 100).finish()
  _ = admin.request("/people/{id}", web.Request { method: "PATCH", body: :json(allowance) })
  workshops = timed("20,000 closures", () => tasks.map_index(10, n => add_workshop(technician, n)))
  var projects = List<Text>(), planned = List<Text>()
  for _ in 0..200 {
    projects.push(add_late_project(tutor, workshops, group.map(it => it.id)))
    planned.push(plan_late_project(tutor, workshops, student, id))
  }

  // It's all really on the disk.
  _ = exec.stop(server, :kill, 0s)
  server = start()

  // Each project keeps 45.03 marks, and the late days win back one mark between them.
  standing = timed("standing", () => student.get_json<Standing>("/students/{id}/standing"))
  if standing != Standing { total: 9_007, late_days_left: 0 } { panic("the standing is wrong") }
  standing_price = timed("another day", () => {
    student.get_json<StandingPrice>("/students/{id}/projects/{projects[0]}/another-day?days=365")
  })

  if standing_price.cost != 3.65 { panic("the standing's price is wrong") }

  // Each planned project adds 99.01 marks, and no late day can help it.
  forecast = timed("forecast", () => student.get_json<Standing>("/students/{id}/forecast"))
  if forecast != Standing { total: 28_809, late_days_left: 0 } { panic("the forecast is wrong") }
  forecast_price = timed("its price", () => {
    student.get_json<ForecastPrice>("/students/{id}/forecast/{projects[0]}/another-day?days=365")
  })

  if forecast_price != ForecastPrice { cost: 3.65, free_until: "2026-01-01T00:00:00" } {
    panic("the forecast's price is wrong")
  }

  _ = timed("a plan", () => student.get("/students/{id}/plan?limit=200"))
  _ = timed("a tutor's list", () => tutor.get("/projects/{projects[0]}/work?limit=200"))

  // With no hand-ins, every student is decades overdue in every project.
  for project in projects { clear_hand_in(tutor, project) }
  students = group.map(it => it.id).sorted()
  everyone = projects.flat_map(project => students.map(it => Overdue { student: it, project }))
  if timed("40,000 overdue", () => all_overdue(tutor)) != everyone { panic("the list is wrong") }

  // Every project gets the largest extension, and then those that were only planned are deleted.
  adviser = join(url, "ada", invite(admin, "ada", "adviser"))
  for project in projects + planned { extend(adviser, id, project) }
  _ = timed("200 deletions", () => {
    planned.map(it => tutor.request("/projects/{it}", web.Request { method: "DELETE" }))
  })

  extensions = timed("200 extensions", () => {
    student.get_json<Listing<Extension>>("/students/{id}/extensions?limit=200")
  })

  first_page = (projects + planned).sorted()[..200]
    .map(project => { Extension { project, project_deleted: planned.has(project) } })

  if extensions.items != first_page { panic("the extensions are wrong") }

  _ = timed("removal", () => admin.request("/people/{id}", web.Request { method: "DELETE" }))
  if exec.stop(server, :term, 10s) is not :exited(0) { panic("the server didn't stop cleanly") }
}
