// That no route tells an outsider of an extension, a mark or a plan, on the real server.
import server/scenarios { TestClient, anonymous, day }
import server/two_worlds
import ./helpers/school { open_school, School, with_server }

test "only a student and the advisers see that student's standing, prices and extensions"
    with scenarios {
  with_server(() => {
    school = open_school()
    (ann, bo) = (school.student("ann"), school.student("bo"))
    project = school.add_project("2027-02-01T16:00", 10, [5])
    school.hand_in(school.set_work(project, [ann.id, bo.id]), "2027-02-04T12:00")
    for page in ["standing", "projects/{project}/another-day", "extensions"] {
      path = "/students/{ann.id}/{page}"
      expect ann.client.get(path).status() == 200
      expect school.adviser.get(path).body == ann.client.get(path).body
      expect school.adviser.get("/students/none/{page}").status() == 404
      expect anonymous().get(path).status() == 401
      for client in [bo.client, school.tutor, school.technician, school.admin] {
        expect client.get(path).status() == 403
      }
    }
  })
}

// This runs in two worlds, and Ann gets her extensions in only one. Then the outsiders try every
// route, and the test fails if they're sent anything different.
test "no teammate, tutor, technician or administrator can tell that Ann has an extension"
    with scenarios {
  set_time_limit(10m)
  two_worlds.run(with_server, worlds => {
    school = open_school()
    (ann, bo) = (school.student("ann"), school.student("bo"))
    project = school.add_project("2027-02-01T16:00", 10, [5], [school.add_workshop("Kiln")])
    mural = school.set_work(project, [ann.id, bo.id])
    school.hand_in(mural, "2027-02-10T12:00")
    school.mark(mural, 70)
    overdue = school.add_project("2027-02-27T16:00", 10, [5])
    _ = school.set_work(overdue, [ann.id, bo.id])
    dropped = school.add_project("2027-05-01T16:00", 5, [5])
    outsiders = [bo.client, school.tutor, school.technician, school.admin, anonymous()]
    _ = worlds.secretly(owner: school.adviser, outsiders, () => {
      for id in [overdue, dropped] { school.extend(ann, id, 2, "flu") }
      school.try_to_extend(ann, project, 2, "flu")
    })

    expect school.tutor.delete("/projects/{dropped}").status() == 204
    worlds.also_get(["/overdue?limit=1"])
    pry(edit worlds, school, outsiders, [ann.id, bo.id], [project])
  })
}

// In one world Ann's portrait is worth taking her days from the mural for, and in the other it
// isn't. Replies are compared byte for byte, so this notices a leak in one that has only numbers.
test "no teammate, classmate, technician or administrator can tell what Ann's mark is"
    with scenarios {
  set_time_limit(10m)
  two_worlds.run(with_server, worlds => {
    school = open_school()
    (ann, bo, cy) = (school.student("ann"), school.student("bo"), school.student("cy"))
    group = school.add_project("2027-02-01T16:00", 10, [5], [school.add_workshop("Kiln")])
    mural = school.set_work(group, [ann.id, bo.id])
    school.hand_in(mural, "2027-02-06T12:00")
    school.mark(mural, 70)
    solo = school.add_project("2027-02-08T16:00", 50, [5])
    (portrait, cys_portrait) = (school.set_work(solo, [ann.id]), school.set_work(solo, [cy.id]))
    for path in [portrait, cys_portrait] { school.hand_in(path, "2027-02-12T12:00") }

    outsiders = [bo.client, cy.client, school.technician, school.admin, anonymous()]
    _ = worlds.secretly_either(
      owner: ann.client,
      outsiders,
      () => school.tutor.patch(portrait, `{"mark":70}`),
      () => school.tutor.patch(portrait, `{"mark":0}`),
    )
    pry(edit worlds, school, outsiders, [ann.id, bo.id, cy.id], [group, solo])
  })
}

// Ann's plan would move her late days off the mural. It also has a project that a tutor may delete.
test "no teammate, tutor, technician or administrator can tell that Ann has a plan" with scenarios {
  set_time_limit(10m)
  two_worlds.run(with_server, worlds => {
    school = open_school()
    (ann, bo) = (school.student("ann"), school.student("bo"))
    group = school.add_project("2027-02-01T16:00", 10, [5], [school.add_workshop("Kiln")])
    school.hand_in(school.set_work(group, [ann.id, bo.id]), "2027-02-06T12:00")
    (solo, dropped) = (
      school.add_project("2027-04-01T16:00", 50, [5]),
      school.add_project("2027-05-01T16:00", 5, [5]),
    )
    outsiders = [bo.client, school.tutor, school.technician, school.admin, anonymous()]
    _ = worlds.secretly(owner: ann.client, outsiders, () => {
      ann.plan(group, `{"mark":80}`)
      ann.plan(dropped, `{}`)
      ann.client.put("/students/{ann.id}/plan/{solo}", `{"handed_in":"2027-04-05T12:00"}`)
    })

    expect school.tutor.delete("/projects/{dropped}").status() == 204
    pry(edit worlds, school, outsiders, [ann.id, bo.id], [group, solo])
  })
}

// Sends the requests that two_worlds might not make up by itself.
fn pry(
  edit worlds: two_worlds.Worlds,
  school: School,
  outsiders: [TestClient],
  student_ids: [Text],
  project_ids: [Text],
) {
  _ = school.admin.patch("/people/{student_ids[0]}", `{"late_days":4}`)
  for client in outsiders {
    _ = client.post("/password", `{"password":"a wrong guess","new_password":"a better one"}`)
    for student in student_ids {
      _ = client.put("/students/{student}/plan/{project_ids[0]}", `{}`)
    }
  }

  for student in student_ids {
    pages = ["standing", "extensions", "plan", "plan?limit=1", "forecast"]
    worlds.also_get(pages.map(page => "/students/{student}/{page}"))
    worlds.also_get(project_ids.map(id => "/students/{student}/projects/{id}/another-day"))
    worlds.also_get(project_ids.map(id => "/students/{student}/forecast/{id}/another-day"))
  }
}
