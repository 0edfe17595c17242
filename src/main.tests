// Tests that go through every route of the real server at once. Each subject's own tests are beside
// its module.
import json
import server/access_test { Customer }
import server/request_search
import server/scenarios
import ./helpers/school { enrol, logged_in, School, with_server }

// A student with late work in a project, a closure, an extension and a plan, and the staff who
// entered them.
fn set_up_student(name: Str) -> Customer {
  admin = logged_in("admin")
  school = School {
    admin,
    tutor: enrol(admin, "{name}-tutor", "tutor").client,
    technician: enrol(admin, "{name}-technician", "technician").client,
    adviser: enrol(admin, "{name}-adviser", "adviser").client,
  }

  (student, teammate) = (school.student(name), school.student("{name}-teammate"))
  passwords = "password={name}-teammate+password&new_password=a+better+one"
  expect teammate.client.post("/password", passwords, :form).status() == 200

  // Everyone may see a workshop's name, so it mustn't have the student's in it.
  kiln = school.add_workshop("Kiln {name[0]}")
  school.close(kiln, "2027-02-02")
  project = school.add_project("2027-02-01T16:00", 10, [5], [kiln])
  entry = json.object()
    .put("students", [student.id, teammate.id])
    .put("handed_in", "2027-02-10T12:00")
    .put("mark", 70)
    .finish()
  work = school.tutor.post("/projects/{project}/work", entry).text_at("id")
  expect school.tutor.patch("/projects/{project}/work/{work}", entry).status() == 200
  school.extend(student, project, 1, "{name} has flu")
  expect student.standing_price(project).status() == 200
  student.plan(project, `{"mark":65}`)
  expect student.forecast_price(project).status() == 200
  Customer {
    people: [student.client],
    staff: [school.admin, school.adviser, school.tutor, school.technician],
    staff_only: [
      "/people/*",
      "GET /overdue",
      "/projects/:project/work/*",
      "POST PUT PATCH DELETE /projects/*",
      "POST PUT DELETE /workshops/*",
      "PUT DELETE /students/:student/extensions/*",
    ],
  }
}

// This fails if one student can see or change another's data, or use a route that's for staff.
// It knows a leak by a name, and a price has only numbers, so the tests in privacy.tests look
// for a leak in one.
test "each route keeps students apart" with scenarios {
  set_time_limit(10m)
  access_test.run(with_server, set_up_student, [
    :shared_input("POST /join", "code"),
    :shared_input("PUT /students/:student/plan/:project", "project"),  // Any may be planned.
    :shared_reply("GET /projects"),
    :shared("GET /projects/:project"),
    :shared("GET /workshops/*"),
  ])
}

// This sends thousands of generated requests, and fails if one breaks a rule in state/rules.stet,
// causes a panic or gets a 500.
test "no sequence of requests breaks a rule" (seed: request_search.Seed) with scenarios {
  set_time_limit(3m)
  request_search.run(with_server, seed, name => {
    customer = set_up_student(name)
    Customer { people: customer.staff + customer.people }
  })
}
