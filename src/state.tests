// These tests break each rule in `State.rules` on purpose. The routes never do, so nothing else
// would notice if a rule were weakened or removed.

// A school with one person in each role, whose id is the role's name.
fn school() -> State {
  var state = State {}
  for role in Role.all {
    state.people.put(role.name, Person { name: role.name, role })
  }

  state.workshops.put("foundry", Workshop { name: "Foundry" })
  due = SchoolTime { date: nth_day(0), time: time.time_of_day(Moment.epoch()) }
  bronze = Project { title: "Bronze", due, weight: 20, penalties: [5], workshops: ["foundry"] }
  state.projects.put("bronze", bronze)
  state.work.put(("bronze", "1"), Work { students: ["student"] })
  state.projects.put("print", Project { title: "Print", due, weight: 20, penalties: [5] })
  state.extensions.put(("student", "print"), Private("student", Extension { days: 1 }))
  state.projects.put("film", Project { title: "Film", due, weight: 20, penalties: [5] })
  plan(edit state, "student", "film")
  state
}

fn plan(edit state: State, student: Str, project: Str) {
  state.plans.put((student, project), Private(student, PlanEntry {}))
}

fn delete_project(edit state: State, id: Str) {
  project = state.projects.get(id) else panic("the school has that project")
  state.projects.remove(id)
  state.deleted_projects.put(id, DeletedProject { title: project.title })
}

// Returns everyone whom the rules let make this edit.
fn who_may(make_edit: fn(edit State)) -> List<Text> { who_may_in(school(), make_edit) }

fn who_may_in(before: State, make_edit: fn(edit State)) -> List<Text> {
  var after = copy before
  make_edit(edit after)
  everyone: List<Text> = ["admin", "student", "tutor", "technician", "adviser", ""]
  everyone.filter(id => {
    var tx = saved_state.fake_tx(id, Moment.epoch(), role: if id == "admin" { 1 } else { 0 })
    saved_state.run_rules(before, after, edit tx)
    tx.broken_rule is none
  })
}

test "no user changes the school's zone, and it's never forgotten" {
  before = State { ..school(), school_zone: "Asia/Tokyo" }
  expect who_may_in(before, state => state.school_zone = "Europe/London") == [""]
  expect who_may_in(before, state => state.school_zone = none).is_empty()
}

test "only the administrator changes people" {
  richer = Person { name: "student", role: :student, late_days: 9 }
  expect who_may(state => state.people.put("student", richer)) == ["admin"]
}

fn nth_day(n: Int) -> time.Date { time.Date.from_day_number(20_000 + n) }

test "only technicians change workshops and closures" {
  expect who_may(state => state.workshops.put("kiln", Workshop { name: "Kiln" })) == ["technician"]
  expect who_may(state => state.closures.put(("kiln", nth_day(0)), Closure {})) == ["technician"]
}

fn close_days(edit state: State, count: Int) {
  for n in 0..count { state.closures.put(("kiln", nth_day(n)), Closure {}) }
}

test "a workshop has at most 2,000 closed days" {
  expect who_may(state => close_days(edit state, 2_000)) == ["technician"]
  expect who_may(state => close_days(edit state, 2_001)).is_empty()
}

test "only tutors change projects and work" {
  expect who_may(state => state.work.remove(("bronze", "1"))) == ["tutor"]
  expect who_may(state => _ = state.projects.update("bronze", it => it.weight = 30)) == ["tutor"]
}

test "once work is in, only a tutor deletes it, even if its student leaves" {
  var before = school()
  handed_in = SchoolTime { date: nth_day(0), time: time.time_of_day(Moment.epoch()) }
  mark: Mark? = each(none, 60)
  before.work.put(("bronze", "1"), Work { students: ["student"], handed_in, mark })
  expect who_may_in(before, state => state.work.remove(("bronze", "1"))) == ["tutor"]
  expect who_may_in(before, state => {
    state.work.remove(("bronze", "1"))
    state.remove_person("student")
  }).is_empty()
}

test "a workshop stays while a project needs it" {
  expect who_may(state => state.workshops.remove("foundry")).is_empty()
}

test "a project stays while it has work" {
  expect who_may(state => delete_project(edit state, "bronze")).is_empty()
}

test "a project's workshops exist" {
  expect who_may(state => _ = state.projects.update("print", it => it.workshops = ["foundry"]))
    == ["tutor"]
  expect who_may(state => _ = state.projects.update("print", it => it.workshops = ["kiln"]))
    .is_empty()
}

test "work is for a project that exists" {
  expect who_may(state => state.work.put(("print", "1"), Work { students: ["student"] }))
    == ["tutor"]
  expect who_may(state => state.work.put(("none", "1"), Work { students: ["student"] })).is_empty()
}

fn set_more_work(edit state: State, count: Int) {
  print = state.projects.get("print") else panic("the school has that project")
  for n in 0..count {
    state.projects.put("project {n}", print)
    state.work.put(("project {n}", "1"), Work { students: ["student"] })
  }
}

test "a student has work in at most 200 projects" {
  expect who_may(state => set_more_work(edit state, 199)) == ["tutor"]
  expect who_may(state => set_more_work(edit state, 200)).is_empty()
}

fn extend(edit state: State, owner: Str) {
  state.extensions.put(("student", "bronze"), Private(owner, Extension { days: 2 }))
}

test "only advisers change extensions, though one goes with its student" {
  expect who_may(state => state.extensions.put(("student", "print"), Private("student", Extension {
    days: 9,
  }))) == ["adviser"]

  expect who_may(state => state.extensions.remove(("student", "print"))) == ["adviser"]
  expect who_may(state => {
    state.extensions.remove(("student", "print"))
    delete_project(edit state, "print")
  }).is_empty()
}

test "an extension belongs to the student whom it's for" {
  expect who_may(state => extend(edit state, "student")) == ["adviser"]
  expect who_may(state => extend(edit state, "tutor")).is_empty()
}

test "no extension outlasts its student" {
  expect who_may(state => {
    state.remove_person("student")
    state.extensions.put(("student", "print"), Private("student", Extension { days: 1 }))
  }).is_empty()

  extension = Private("leaver", Extension { days: 1 })
  expect who_may(state => state.extensions.put(("leaver", "print"), extension)).is_empty()
}

test "an extension is granted for a project that exists" {
  extension = Private("student", Extension { days: 2 })
  expect who_may(state => state.extensions.put(("student", "none"), extension)).is_empty()
}

test "a project's last title is saved as it's deleted, and then left alone" {
  expect who_may(state => delete_project(edit state, "print")) == ["tutor"]
  expect who_may(state => state.projects.remove("print")).is_empty()
  expect who_may(state => {
    state.projects.remove("print")
    state.deleted_projects.put("print", DeletedProject { title: "Film" })
  }).is_empty()

  var before = school()
  delete_project(edit before, "print")
  expect who_may_in(before, state => state.deleted_projects.remove("print")).is_empty()
}

test "removing a student takes them off their work, and lets nothing else about it change" {
  expect who_may(state => state.remove_person("student")) == ["admin"]
  expect who_may(state => {
    state.remove_person("student")
    state.work.put(("bronze", "1"), Work { students: ["tutor"] })
  }).is_empty()
}

test "only a student changes their plan, though an entry goes with its project or its student" {
  expect who_may(state => plan(edit state, "student", "print")) == ["student"]
  expect who_may(state => plan(edit state, "another student", "print")).is_empty()
  expect who_may(state => plan(edit state, "tutor", "print")).is_empty()
  expect who_may(state => state.plans.remove(("student", "film"))) == ["student"]
  expect who_may(state => {
    state.plans.remove(("student", "film"))
    delete_project(edit state, "film")
  }) == ["tutor"]
}

test "a plan's entry belongs to its student, and is for a project that exists" {
  expect who_may(state => state.plans.put(("student", "print"), Private("tutor", PlanEntry {})))
    .is_empty()
  expect who_may(state => plan(edit state, "student", "none")).is_empty()
}

test "no plan's entry outlasts its project or its student" {
  expect who_may(state => delete_project(edit state, "film")).is_empty()
  expect who_may(state => {
    state.people.remove("student")
    state.extensions.remove(("student", "print"))
  }).is_empty()
}

fn plan_more(edit state: State, count: Int) {
  for n in 0..count { plan(edit state, "student", "project {n}") }
}

test "a plan has at most 200 projects" {
  var before = school()
  print = before.projects.get("print") else panic("the school has that project")
  for n in 0..200 { before.projects.put("project {n}", print) }
  expect who_may_in(before, state => plan_more(edit state, 199)) == ["student"]
  expect who_may_in(before, state => plan_more(edit state, 200)).is_empty()
}
