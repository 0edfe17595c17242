// These tests run the real server on a simulated network, disk and clock, which starts on
// Monday 2027-03-01 just after 09:00 UTC.
import json
import tasks
import server/access_test { Customer }
import server/request_search
import server/scenarios { TestClient, anonymous, day, kill, start, wait }
import server/two_worlds
import ./mirror { compare_with_model }
import ./model { Step }
import ./school { enrol, expect_own_pages, logged_in, open_school, Rows, School, with_server }

test "late days move as marks and closures arrive, and a crash loses nothing" with scenarios {
  with_server(() => {
    school = open_school()
    (ann, kiln) = (school.student("ann"), school.add_workshop("Kiln"))
    pots = school.set_work(school.add_project("2027-02-08T16:00", 40, [5], [kiln]), [ann.id])
    drawing = school.set_work(school.add_project("2027-02-01T16:00", 10, [5]), [ann.id])
    school.hand_in(drawing, "2027-02-05T12:00")
    school.hand_in(pots, "2027-02-11T12:00")
    expect ann.placement() == [0, 0] and ann.standing().json_at("total") == "0.000000"

    school.mark(drawing, 70)
    expect ann.placement() == [4, 0] and ann.standing().int_at("late_days_left") == 1
    expect ann.standing().json_at("weight_marked") == "10.00"
    expect ann.standing().json_at("projects.1.final_mark") == "null"

    school.mark(pots, 60)
    expect ann.placement() == [2, 3] and ann.standing().json_at("total") == "30.000000"

    school.close(kiln, "2027-02-09")
    kill()
    start([])
    expect ann.placement() == [3, 2] and ann.standing().json_at("total") == "30.500000"
    expect ann.standing().json_at("projects.0.final_mark") == "65.00"
  })
}

test "each member of a group spends only their own days" with scenarios {
  with_server(() => {
    school = open_school()
    (ann, bo) = (school.student("ann"), school.student("bo"))
    mural = school.set_work(school.add_project("2027-02-01T16:00", 10, [5]), [ann.id, bo.id])
    school.hand_in(mural, "2027-02-04T12:00")
    school.mark(mural, 70)
    expect ann.placement() == [3] and bo.placement() == [3]

    anns_standing = ann.standing().body
    portrait = school.set_work(school.add_project("2027-02-08T16:00", 50, [5]), [bo.id])
    school.hand_in(portrait, "2027-02-12T12:00")
    school.mark(portrait, 70)
    expect bo.placement() == [1, 4] and bo.standing().json_at("projects.0.final_mark") == "60.00"
    expect ann.standing().body == anns_standing
  })
}

test "work that isn't in yet gets later as the days pass" with scenarios {
  with_server(() => {
    school = open_school()
    ann = school.student("ann")
    _ = school.set_work(school.add_project("2027-03-01T16:00", 10, [5]), [ann.id])
    expect ann.standing().int_at("projects.0.days_late") == 0
    wait(day * 2)
    expect ann.standing().int_at("projects.0.days_late") == 2 and ann.placement() == [0]
  })
}

test "only a student and the advisers see that student's standing, prices and extensions"
    with scenarios {
  with_server(() => {
    school = open_school()
    (ann, bo) = (school.student("ann"), school.student("bo"))
    project = school.add_project("2027-02-01T16:00", 10, [5])
    school.hand_in(school.set_work(project, [ann.id, bo.id]), "2027-02-04T12:00")
    for page in ["standing", "projects/{project}/another-day", "extensions"] {
      path = "/students/{ann.id}/{page}"
      expect ann.client.get(path).status() == 200
      expect school.adviser.get(path).body == ann.client.get(path).body
      expect school.adviser.get("/students/none/{page}").status() == 404
      expect anonymous().get(path).status() == 401
      for client in [bo.client, school.tutor, school.technician, school.admin] {
        expect client.get(path).status() == 403
      }
    }
  })
}

test "an extension moves one student's deadline, and frees their late days" with scenarios {
  with_server(() => {
    school = open_school()
    (ann, bo) = (school.student("ann"), school.student("bo"))
    project = school.add_project("2027-02-01T16:00", 10, [5])
    mural = school.set_work(project, [ann.id, bo.id])
    school.hand_in(mural, "2027-02-04T12:00")
    school.mark(mural, 70)

    path = ann.extension_path(project)
    for client in [ann.client, school.tutor, school.admin] {
      expect client.put(path, `{"days":2}`).status() == 403
    }

    expect school.try_to_extend(ann, project, 0).status() == 400
    expect school.try_to_extend(ann, "none", 2).status() == 404
    school.extend(ann, project, 2, "flu")
    expect ann.placement() == [1] and bo.placement() == [3]
    expect ann.standing().text_at("projects.0.due") == "2027-02-03T16:00:00"
    expect ann.extensions().text_at("items.0.reason") == "flu"

    expect ann.client.delete(path).status() == 403
    expect school.withdraw_extension(ann, project).status() == 204
    expect ann.placement() == [3]

    school.extend(ann, project, 365)
    expect ann.placement() == [0]
    expect school.tutor.delete(mural).status() == 204
    expect school.tutor.delete("/projects/{project}").status() == 204
    expect ann.extensions().int_at("items.0.days") == 365
  })
}

test "a student's pages have each of their extensions once, and nobody else's changes a byte" (
  rows: Rows,
) with scenarios {
  with_server(() => {
    school = open_school()
    project_ids = List.filled_by(3, _ => school.add_project("2027-02-01T16:00", 10, [5]))
    expect_own_pages(
      school,
      school.student("ann"),
      "extensions",
      project_ids,
      rows,
      (student, project) => { school.extend(student, project, 2) },
    )
  })
}

// This runs in two worlds, and Ann gets her extensions in only one. Then the outsiders try every
// route, and the test fails if they're sent anything different.
test "no teammate, tutor, technician or administrator can tell that Ann has an extension"
    with scenarios {
  set_time_limit(10m)
  two_worlds.run(with_server, worlds => {
    school = open_school()
    (ann, bo) = (school.student("ann"), school.student("bo"))
    project = school.add_project("2027-02-01T16:00", 10, [5], [school.add_workshop("Kiln")])
    mural = school.set_work(project, [ann.id, bo.id])
    school.hand_in(mural, "2027-02-10T12:00")
    school.mark(mural, 70)
    overdue = school.add_project("2027-02-27T16:00", 10, [5])
    _ = school.set_work(overdue, [ann.id, bo.id])
    dropped = school.add_project("2027-05-01T16:00", 5, [5])
    outsiders = [bo.client, school.tutor, school.technician, school.admin, anonymous()]
    _ = worlds.secretly(owner: school.adviser, outsiders, () => {
      for id in [overdue, dropped] { school.extend(ann, id, 2, "flu") }
      school.try_to_extend(ann, project, 2, "flu")
    })

    expect school.tutor.delete("/projects/{dropped}").status() == 204
    worlds.also_get(["/overdue?limit=1"])
    pry(edit worlds, school, outsiders, [ann.id, bo.id], [project])
  })
}

// In one world Ann's portrait is worth taking her days from the mural for, and in the other it
// isn't. Replies are compared byte for byte, so this notices a leak in one that has only numbers.
test "no teammate, classmate, technician or administrator can tell what Ann's mark is"
    with scenarios {
  set_time_limit(10m)
  two_worlds.run(with_server, worlds => {
    school = open_school()
    (ann, bo, cy) = (school.student("ann"), school.student("bo"), school.student("cy"))
    group = school.add_project("2027-02-01T16:00", 10, [5], [school.add_workshop("Kiln")])
    mural = school.set_work(group, [ann.id, bo.id])
    school.hand_in(mural, "2027-02-06T12:00")
    school.mark(mural, 70)
    solo = school.add_project("2027-02-08T16:00", 50, [5])
    (portrait, cys_portrait) = (school.set_work(solo, [ann.id]), school.set_work(solo, [cy.id]))
    for path in [portrait, cys_portrait] { school.hand_in(path, "2027-02-12T12:00") }

    outsiders = [bo.client, cy.client, school.technician, school.admin, anonymous()]
    _ = worlds.secretly_either(
      owner: ann.client,
      outsiders,
      () => school.tutor.patch(portrait, `{"mark":70}`),
      () => school.tutor.patch(portrait, `{"mark":0}`),
    )
    pry(edit worlds, school, outsiders, [ann.id, bo.id, cy.id], [group, solo])
  })
}

// Ann's plan would move her late days off the mural. It also has a project that a tutor may delete.
test "no teammate, tutor, technician or administrator can tell that Ann has a plan" with scenarios {
  set_time_limit(10m)
  two_worlds.run(with_server, worlds => {
    school = open_school()
    (ann, bo) = (school.student("ann"), school.student("bo"))
    group = school.add_project("2027-02-01T16:00", 10, [5], [school.add_workshop("Kiln")])
    school.hand_in(school.set_work(group, [ann.id, bo.id]), "2027-02-06T12:00")
    (solo, dropped) = (
      school.add_project("2027-04-01T16:00", 50, [5]),
      school.add_project("2027-05-01T16:00", 5, [5]),
    )
    outsiders = [bo.client, school.tutor, school.technician, school.admin, anonymous()]
    _ = worlds.secretly(owner: ann.client, outsiders, () => {
      ann.plan(group, `{"mark":80}`)
      ann.plan(dropped, `{}`)
      ann.client.put("/students/{ann.id}/plan/{solo}", `{"handed_in":"2027-04-05T12:00"}`)
    })

    expect school.tutor.delete("/projects/{dropped}").status() == 204
    pry(edit worlds, school, outsiders, [ann.id, bo.id], [group, solo])
  })
}

// Sends the requests that two_worlds might not make up by itself.
fn pry(
  edit worlds: two_worlds.Worlds,
  school: School,
  outsiders: [TestClient],
  student_ids: [Text],
  project_ids: [Text],
) {
  _ = school.admin.patch("/people/{student_ids[0]}", `{"late_days":4}`)
  for client in outsiders {
    _ = client.post("/password", `{"password":"a wrong guess","new_password":"a better one"}`)
    for student in student_ids {
      _ = client.put("/students/{student}/plan/{project_ids[0]}", `{}`)
    }
  }

  for student in student_ids {
    pages = ["standing", "extensions", "plan", "plan?limit=1", "forecast"]
    worlds.also_get(pages.map(page => "/students/{student}/{page}"))
    worlds.also_get(project_ids.map(id => "/students/{student}/projects/{id}/another-day"))
    worlds.also_get(project_ids.map(id => "/students/{student}/forecast/{id}/another-day"))
  }
}

test "another day costs what the student was told" with scenarios {
  with_server(() => {
    school = open_school()
    (ann, kiln) = (school.student("ann"), school.add_workshop("Kiln"))
    drawing = school.set_work(school.add_project("2027-02-01T16:00", 10, [5]), [ann.id])
    school.hand_in(drawing, "2027-02-05T12:00")
    project = school.add_project("2027-02-28T16:00", 40, [5], [kiln])
    pots = school.set_work(project, [ann.id])
    expect ann.another_day(project).int_at("other_late_work_unmarked") == 1

    // The pots are a day late already and the drawing has the other four, so it would give one up.
    school.mark(drawing, 70)
    quote = ann.another_day(project, "?mark=60")
    expect quote.json_at("cost") == "0.500000" and quote.json_at("before.total") == "31.000000"
    expect quote.int_at("before.days_late") == 1 and quote.int_at("after.days_late") == 2
    expect ann.another_day(project, "?days=5").json_at("cost") == "4.000000"
    expect ann.another_day(project).json_at("mark_assumed") == "100.00"

    wait(day)
    school.hand_in(pots, quote.text_at("after.handed_in"))
    school.mark(pots, 60)
    expect ann.standing().json_at("total") == quote.json_at("after.total")
    expect ann.another_day(project).json_at("mark_assumed") == "60.00"
  })
}

test "another day is counted from the student's own deadline, and is free if it's closed"
    with scenarios {
  with_server(() => {
    school = open_school()
    (ann, bo, kiln) = (school.student("ann"), school.student("bo"), school.add_workshop("Kiln"))
    project = school.add_project("2027-03-10T16:00", 40, [5], [kiln])
    _ = school.set_work(project, [ann.id])
    school.extend(ann, project, 2)
    quote = ann.another_day(project)
    expect quote.text_at("after.handed_in") == "2027-03-13T16:00:00"
    expect quote.json_at("cost") == "0.000000" and quote.int_at("after.late_days_left") == 4

    for date in ["2027-03-12", "2027-03-13"] { school.close(kiln, date) }
    expect ann.another_day(project).int_at("after.late_days_left") == 5
    expect ann.another_day(project, "?days=0").status() == 400
    expect bo.another_day(project).status() == 404
    expect bo.client.get("/students/{ann.id}/projects/{project}/another-day").status() == 403
  })
}

// A student with late work in a project, a closure, an extension and a plan, and the staff who
// entered them.
fn set_up_student(name: Str) -> Customer {
  admin = logged_in("admin")
  school = School {
    admin,
    tutor: enrol(admin, "{name}-tutor", "tutor").client,
    technician: enrol(admin, "{name}-technician", "technician").client,
    adviser: enrol(admin, "{name}-adviser", "adviser").client,
  }

  (student, teammate) = (school.student(name), school.student("{name}-teammate"))
  passwords = "password={name}-teammate+password&new_password=a+better+one"
  expect teammate.client.post("/password", passwords, :form).status() == 200

  // Everyone may see a workshop's name, so it mustn't have the student's in it.
  kiln = school.add_workshop("Kiln {name[0]}")
  school.close(kiln, "2027-02-02")
  project = school.add_project("2027-02-01T16:00", 10, [5], [kiln])
  entry = json.object()
    .put("students", [student.id, teammate.id])
    .put("handed_in", "2027-02-10T12:00")
    .put("mark", 70)
    .finish()
  work = school.tutor.post("/projects/{project}/work", entry).text_at("id")
  expect school.tutor.patch("/projects/{project}/work/{work}", entry).status() == 200
  school.extend(student, project, 1, "{name} has flu")
  expect student.another_day(project).status() == 200
  student.plan(project, `{"mark":65}`)
  expect student.forecast_price(project).status() == 200
  Customer {
    people: [student.client],
    staff: [school.admin, school.adviser, school.tutor, school.technician],
    staff_only: [
      "/people/*",
      "GET /overdue",
      "/projects/:project/work/*",
      "POST PUT PATCH DELETE /projects/*",
      "POST PUT DELETE /workshops/*",
      "PUT DELETE /students/:student/extensions/*",
    ],
  }
}

// This fails if one student can see or change another's data, or use a route that's for staff.
// It knows a leak by a name, and a quote has only numbers, so the tests in two worlds above look
// for a leak in one.
test "each route keeps students apart" with scenarios {
  set_time_limit(10m)
  access_test.run(with_server, set_up_student, [
    :shared_input("POST /join", "code"),
    :shared_input("PUT /students/:student/plan/:project", "project"),  // Any may be planned.
    :shared_reply("GET /projects"),
    :shared("GET /projects/:project"),
    :shared("GET /workshops/*"),
  ])
}

// This sends thousands of generated requests, and fails if one breaks a rule in state.stet, causes
// a panic or gets a 500.
test "no sequence of requests breaks a rule" (seed: request_search.Seed) with scenarios {
  set_time_limit(3m)
  request_search.run(with_server, seed, name => {
    customer = set_up_student(name)
    Customer { people: customer.staff + customer.people }
  })
}

// A step often only matters after some others, so this takes an array, which is never short.
test "every field of a standing, a forecast, a price or an overdue list agrees with a plain model" (
  steps: [Step; 24],
) with scenarios {
  set_time_limit(2m)
  with_server(() => compare_with_model(steps))
}

test "the server agrees with the model through a term that has every kind of step" with scenarios {
  with_server(() => compare_with_model([
    // Three projects tie for Ann's two days, and an extension changes which is due first.
    :allow(0, 2),
    :reopen(0),
    :set_weight(0, :a_third),
    :set_weight(1, :a_third),
    :set_weight(2, :a_third),
    :set_penalties(0, :half_of_five, none, none),
    :set_penalties(1, :five, :zero, none),
    :set_penalties(2, :half_of_five, none, none),
    :hand_in(0, 0, 0, :after_four, :two_thirds),
    :hand_in(0, 1, 3, :after_midnight, :a_third),
    :hand_in(0, 2, 4, :half_past_nine, :ten),
    :extend(0, 0, 4),
    :hand_in(0, 0, 5, :four, :two_thirds),
    :extend(0, 0, 0),

    // Then one is due at the same time as the first, and one earlier on that day.
    :set_due(1, 0, :four),
    :set_due(2, 0, :half_past_nine),

    // Deadlines at the end of a day stay in their own order, before one at the midnight after it.
    :set_due(0, 1, :midnight),
    :set_due(1, 0, :last_second),
    :set_due(2, 0, :last_minute),
    :hand_in(0, 1, 2, :midnight, :a_third),
    :set_due(1, 0, :before_last_minute),

    // Bo leaves a group, and has work that isn't in while days close, reopen and pass.
    :move(1, 0, 1),
    :take_back(0, 1),
    :close(1, 9),
    :wait_a_day,
    :ask(3, none),
    :set_workshops(0, [true, false]),
    :ask(0, :half_of_five),
    :set_due(0, 12, :before_midnight),
    :reopen(0),
    :crash,
    :move(0, 0, 1),
    :move(0, 2, none),

    // Both plan the project that neither has now, and Ann's planned time passes. Then a tutor gives
    // her work there, and marks it.
    :set_due(2, 11, :last_minute),
    :plan(1, 2, none, :four, none),
    :plan(0, 2, 10, :four, :ten),
    :plan(0, 1, 13, :midnight, none),
    :wait_a_day,
    :close(1, 12),
    :extend(1, 2, 3),
    :move(0, 2, 0),
    :hand_in(0, 2, 8, :four, :full),
    :unplan(1, 2),

    // All of their work is overdue, over several pages. Extensions shorten that, and then end it.
    :move(1, 2, 1),
    :take_back(0, 0),
    :take_back(0, 2),
    :set_due(0, 8, :four),
    :set_due(2, 5, :last_minute),
    :extend(0, 0, 1),
    :extend(0, 0, 4),

    // Ann's extension stays in its place when its project is entered again, and her plan doesn't.
    :extend(0, 1, 2),
    :plan(0, 0, none, :four, :ten),
    :rename(0),
    :enter_again(0),
    :extend(0, 2, 1),
    :rename(2),
  ]))
}
