// Helpers that set up a school on the real server, with a simulated network, disk and clock.
import json { Json }
import time
import server/scenarios { Reply, TestClient, anonymous, as_user, move_clock }
import ../main

// Runs the scene on a new server, whose clock starts on Monday 2027-03-01 just after 09:00 UTC. The
// other parameters are those of `scenarios.run`.
pub fn with_server(
  autostart: Bool = true,
  other_programs: concurrent fn(Str) -> u8 = scenarios.no_other_programs,
  scene: fn(),
) {
  settings = ["ADMIN_NAME=admin", "ADMIN_PASSWORD=admin password"]
  scenarios.run(main.main, autostart, settings, other_programs: other_programs, scene)
}

// Sets the server's clock to this time in UTC.
pub fn set_clock(to: Str) {
  moment = time.parse("{to}:00Z") else panic("that isn't a time")
  move_clock(Duration.from_ms(moment.ms() - server_ms()))
  expect server_ms() == moment.ms()
}

fn server_ms() -> Int {
  scenarios.host("server").run_function(() => Clock.now()).ms()
}

pub data User { id: Text, client: TestClient }

pub fn logged_in(name: Str) -> TestClient {
  as_user(name)
    .with_login(anonymous().post("/login", "name={name}&password={name}+password", :form))
}

pub fn accept_invitation(code: Str, name: Str) -> Int {
  anonymous().post("/join", "code={code}&password={name}+password", :form).status()
}

// Invites someone, who then chooses a password and logs in.
pub fn enrol(admin: TestClient, name: Str, role: Str) -> User {
  invited = admin.post("/people", json.object().put("name", name).put("role", role).finish())
  expect accept_invitation(invited.text_at("code"), name) == 204
  User { id: invited.text_at("id"), client: logged_in(name) }
}

pub data School {
  admin: TestClient,
  tutor: TestClient,
  technician: TestClient,
  adviser: TestClient,
}

pub fn open_school() -> School {
  admin = logged_in("admin")
  School {
    admin,
    tutor: enrol(admin, "tutor", "tutor").client,
    technician: enrol(admin, "technician", "technician").client,
    adviser: enrol(admin, "adviser", "adviser").client,
  }
}

pub fn School.student(self, name: Str) -> User { enrol(@admin, name, "student") }

pub fn School.student_with(self, name: Str, late_days: Int) -> User {
  student = @student(name)
  @allow(student, late_days)
  student
}

pub fn School.allow(self, student: User, late_days: Int) {
  allowance = json.object().put("late_days", late_days).finish()
  expect @admin.patch("/people/{student.id}", allowance).status() == 200
}

pub fn School.remove(self, person: User) -> Reply { @admin.delete("/people/{person.id}") }

pub fn School.add_workshop(self, name: Str) -> Text {
  @technician.post("/workshops", json.object().put("name", name).finish()).text_at("id")
}

pub fn School.close(self, workshop: Str, date: Str) {
  expect @technician.put("/workshops/{workshop}/closures/{date}", "").status() == 204
}

pub fn School.add_project(
  self,
  due: Str,
  weight: Int,
  penalties: [Int],
  workshops: [Text] = [],
  title: Str = "Study",
) -> Text {
  body = json.object()
    .put("title", title)
    .put("due", due)
    .put("weight", weight)
    .put("penalties", penalties)
    .put("workshops", workshops)
  @tutor.post("/projects", body.finish()).text_at("id")
}

// Returns the path of the new work.
pub fn School.set_work(self, project: Str, students: [Text]) -> Text {
  added = @tutor.post("/projects/{project}/work", json.object().put("students", students).finish())
  "/projects/{project}/work/{added.text_at("id")}"
}

pub fn School.hand_in(self, work: Str, at: Str) {
  expect @tutor.patch(work, json.object().put("handed_in", at).finish()).status() == 200
}

pub fn School.mark(self, work: Str, mark: Int) {
  expect @tutor.patch(work, json.object().put("mark", mark).finish()).status() == 200
}

// With no reason, the body leaves that field out.
data Extension is Json { days: Int, reason: Text? }

pub fn School.try_to_extend(
  self,
  student: User,
  project: Str,
  days: Int,
  reason: Str? = none,
) -> Reply {
  @adviser.put(student.extension_path(project), json.encode(Extension { days, reason }))
}

pub fn School.extend(self, student: User, project: Str, days: Int, reason: Str? = none) {
  expect @try_to_extend(student, project, days, reason).status() == 204
}

pub fn School.withdraw_extension(self, student: User, project: Str) -> Reply {
  @adviser.delete(student.extension_path(project))
}

pub fn User.extension_path(self, project: Str) -> Text { "/students/{@id}/extensions/{project}" }

pub fn User.extensions(self) -> Reply { @client.get("/students/{@id}/extensions") }

pub fn User.standing(self) -> Reply { @client.get("/students/{@id}/standing") }

// The late days that the student spends on each project, in the order that they are due.
pub fn User.placement(self) -> List<Int> { days_spent(@standing()) }

pub fn User.forecast(self) -> Reply { @client.get("/students/{@id}/forecast") }

// The same, from the reply to a standing or a forecast.
pub fn days_spent(standing: Reply) -> List<Int> {
  List.filled_by(
    Size(standing.int_at("projects.size")),
    at => standing.int_at("projects.{at}.late_days_spent"),
  )
}

pub fn User.plan(self, project: Str, entry: Str) {
  expect @client.put("/students/{@id}/plan/{project}", entry).status() == 204
}

pub fn User.plan_entries(self, query: Str = "") -> Reply {
  @client.get("/students/{@id}/plan{query}")
}

pub fn User.standing_price(self, project: Str, query: Str = "") -> Reply {
  @client.get("/students/{@id}/projects/{project}/another-day{query}")
}

pub fn User.forecast_price(self, project: Str, query: Str = "") -> Reply {
  @client.get("/students/{@id}/forecast/{project}/another-day{query}")
}

// The body of each page of one of the student's own lists.
fn User.pages(self, list: Str, limit: Int) -> List<Text> {
  var pages = List<Text>(), from = ""
  loop {
    page = @client.get("/students/{@id}/{list}?limit={limit}&from={from}")
    expect page.status() == 200
    pages.push(page.body)
    if page.json_at("next") == "null" { return pages }
    from = page.text_at("next")
  }
}

fn projects_on(page: Str) -> List<Text> {
  listing = json.parse(page)
  listing.at("items").items().map(item => item.at("project").text())
}

// Which of three projects each student has a row for.
pub data Rows { anns: [Bool; 3], bobs: [Bool; 3], cys: [Bool; 3] }

// Expects Bob's pages of a list to have each of his rows once, and not to change by a byte when Ann
// and Cy get theirs, which are stored on either side. The proof about leaks leaves out a student's
// own lists.
pub fn expect_own_pages(
  school: School,
  ann: User,
  list: Str,
  projects: [Text],
  rows: Rows,
  add_row: fn(User, Text),
) {
  (bob, cy) = (school.student("bob"), school.student("cy"))
  own = chosen(projects, rows.bobs)
  for project in own { add_row(bob, project) }
  alone = [1, 2, 3].map(limit => bob.pages(list, limit))
  for pages in alone { expect pages.flat_map(page => projects_on(page)) == own }

  for project in chosen(projects, rows.anns) { add_row(ann, project) }
  for project in chosen(projects, rows.cys) { add_row(cy, project) }
  expect [1, 2, 3].map(limit => bob.pages(list, limit)) == alone
}

fn chosen(projects: [Text], is_chosen: [Bool; 3]) -> List<Text> {
  [0, 1, 2].filter(at => is_chosen[at]).map(at => projects[at])
}
