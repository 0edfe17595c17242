// Entering work, hand-ins and marks, and a project's list of them, on the real server.
import tasks
import server/scenarios { TestClient }
import ./helpers/school { enrol, open_school, with_server }

test "work is late only while all of its project's workshops are open" with scenarios {
  with_server(() => {
    school = open_school()
    (kiln, glaze, press) =
      (school.add_workshop("Kiln"), school.add_workshop("Glaze"), school.add_workshop("Press"))
    project = school.add_project("2027-02-01T16:00", 20, [5], [kiln, glaze])
    school.hand_in(school.set_work(project, [school.student("ann").id]), "2027-02-05T10:00")
    for (workshop, date, days_late) in [
      (press, "2027-02-02", 4),  // The project doesn't need the press.
      (kiln, "2027-02-02", 3),
      (glaze, "2027-02-02", 3),  // A day only comes off once.
      (glaze, "2027-02-04", 2),
    ] {
      school.close(workshop, date)
      expect school.tutor.get("/projects/{project}/work").int_at("items.0.days_late") == days_late
    }
  })
}

test "work that makes no sense is refused, and a mistake can be taken back" with scenarios {
  with_server(() => {
    school = open_school()
    (ann, tom) = (school.student("ann"), enrol(school.admin, "tom", "tutor"))
    project = school.add_project("2027-02-01T16:00", 20, [5])
    work = school.set_work(project, [ann.id])
    for students in [`[]`, `["none"]`, json.encode([tom.id]), json.encode([ann.id, ann.id])] {
      expect school.tutor.patch(work, `{"students":` + students + "}").status() == 400
    }

    expect school.tutor.patch(work, `{"mark":60}`).status() == 400
    expect school.tutor.patch(work, `{"handed_in":"2027-03-01T10:00"}`).status() == 400
    school.hand_in(work, "2027-03-01T09:00")
    expect school.tutor.patch(work, `{"mark":101}`).status() == 400
    expect ann.client.patch(work, `{"mark":100}`).status() == 403
    school.mark(work, 60)
    expect school.tutor.patch(work, `{"handed_in":null}`).status() == 400
    expect school.tutor.patch(work, `{"handed_in":null,"mark":null}`).json_at("days_late") == "null"

    expect school.tutor.delete("/projects/{project}").status() == 409
    expect school.tutor.delete(work).status() == 204
    expect school.tutor.delete("/projects/{project}").status() == 204
  })
}

test "only tutors and advisers list a project's marks" with scenarios {
  with_server(() => {
    school = open_school()
    ann = school.student("ann")
    project = school.add_project("2027-02-01T16:00", 10, [5])
    expect enter_marked_work(school.tutor, project, ann.id).status() == 201
    path = "/projects/{project}/work"
    for client in [school.tutor, school.adviser] {
      expect client.get(path).json_at("items.0.mark") == "70.00"
    }

    for client in [ann.client, school.technician, school.admin] {
      expect client.get(path).status() == 403
    }
  })
}

test "two tutors at once can't put a student in two groups, or undo each other" with scenarios {
  with_server(() => {
    school = open_school()
    tutors = [school.tutor, enrol(school.admin, "tom", "tutor").client]
    path = "/projects/{school.add_project("2027-02-01T16:00", 20, [5])}/work"
    entry = json.object()
      .put("students", [school.student("ann").id])
      .put("handed_in", "2027-02-01T12:00")
      .finish()
    edits = [`{"mark":60}`, `{"handed_in":"2027-02-02T12:00"}`]
    simulate(only: [], () => {
      expect tasks.map_index(2, i => tutors[i].post(path, entry).status()).sorted() == [201, 409]
      id = school.tutor.get(path).text_at("items.0.id")
      expect tasks.map_index(2, i => tutors[i].patch("{path}/{id}", edits[i]).status())
        == [200, 200]
    })

    saved = school.tutor.get(path)
    expect saved.json_at("items.0.mark") == "60.00" and saved.int_at("items.0.days_late") == 1
  })
}

// This runs many times, each with a different crash, power loss or disk fault inside `simulate`.
test "whatever fails, an acknowledged mark is kept, and a retry doesn't enter it twice"
    with scenarios {
  with_server(() => {
    school = open_school()
    ann = school.student("ann")
    projects = List.filled_by(2, _ => school.add_project("2027-02-01T16:00", 10, [5]))
    replies = simulate(() => tasks.map(projects, id => enter_marked_work(school.tutor, id, ann.id)))
    for at, reply in replies {
      if reply.end is :status(201) { expect ann.standing().contains(projects[at]) }
    }

    for id in projects {
      expect enter_marked_work(school.tutor, id, ann.id).status() == 201
    }

    expect ann.placement() == [3, 2]
  })
}

fn enter_marked_work(tutor: TestClient, project: Str, student: Str) -> scenarios.Reply {
  entry =
    json.object().put("students", [student]).put("handed_in", "2027-02-04T12:00").put("mark", 70)
  tutor.with_header("idempotency-key", project).post("/projects/{project}/work", entry.finish())
}
