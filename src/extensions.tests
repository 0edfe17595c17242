// Extensions, and what becomes of one when its project is deleted, on the real server.
import server/scenarios { kill, start }
import ./helpers/school { expect_own_pages, open_school, Rows, School, User, with_server }
import ./helpers/studio { Studio, with_studio }

data Item is Json {
  project: Text,
  title: Text,
  days: Int = 7,
  reason: Text = "ill",
  project_deleted: Bool,
}

test "an extension moves one student's deadline, and frees their late days" with scenarios {
  with_server(() => {
    school = open_school()
    (ann, bo) = (school.student("ann"), school.student("bo"))
    project = school.add_project("2027-02-01T16:00", 10, [5])
    mural = school.set_work(project, [ann.id, bo.id])
    school.hand_in(mural, "2027-02-04T12:00")
    school.mark(mural, 70)

    path = ann.extension_path(project)
    for client in [ann.client, school.tutor, school.admin] {
      expect client.put(path, `{"days":2}`).status() == 403
    }

    expect school.try_to_extend(ann, project, 0).status() == 400
    expect school.try_to_extend(ann, "none", 2).status() == 404
    school.extend(ann, project, 2, "flu")
    expect ann.placement() == [1] and bo.placement() == [3]
    expect ann.standing().text_at("projects.0.due") == "2027-02-03T16:00:00"
    expect ann.extensions().text_at("items.0.reason") == "flu"

    expect ann.client.delete(path).status() == 403
    expect school.withdraw_extension(ann, project).status() == 204
    expect ann.placement() == [3]

    school.extend(ann, project, 365)
    expect ann.placement() == [0]
    expect school.tutor.delete(mural).status() == 204
    expect school.tutor.delete("/projects/{project}").status() == 204
    expect ann.extensions().int_at("items.0.days") == 365
  })
}

test "a second extension replaces the first and its reason, unless it's over a limit"
    with scenarios {
  with_studio(studio => {
    Studio { school, ann, pots, .. } = studio
    school.extend(ann, pots, 7, "ill")
    expect studio.hand_in("2026-11-09T12:00").json_at("total") == "24.000000"

    school.extend(ann, pots, 2)
    second = Item { project: pots, title: "Pots", days: 2, reason: "", project_deleted: false }
    expect ann.extensions().json_at("items") == json.encode([second])
    expect ann.standing().json_at("projects.0.final_mark") == "35.00"
    expect ann.standing().json_at("total") == "14.000000"

    longest = "é".repeat(1_000)  // 2,000 bytes
    expect school.try_to_extend(ann, pots, 366).status() == 400
    expect school.try_to_extend(ann, pots, 365, longest + "a").status() == 400
    expect ann.extensions().json_at("items") == json.encode([second])

    school.extend(ann, pots, 365, longest)
    expect ann.extensions().json_at("items")
      == json.encode([Item { ..second, days: 365, reason: longest }])
  })
}

test "a student's pages have each of their extensions once, and nobody else's changes a byte" (
  rows: Rows,
) with scenarios {
  with_server(() => {
    school = open_school()
    project_ids = List.filled_by(3, _ => school.add_project("2027-02-01T16:00", 10, [5]))
    expect_own_pages(
      school,
      school.student("ann"),
      "extensions",
      project_ids,
      rows,
      (student, project) => { school.extend(student, project, 2) },
    )
  })
}

data Granted { school: School, ann: User, pots: Text }

// Ann has no late days, a 7-day extension on Pots, and no work.
fn with_extension(scene: fn(Granted)) {
  with_server(() => {
    school = open_school()
    ann = school.student_with("ann", late_days: 0)
    pots = school.add_project("2026-11-02T16:00", 40, [5], title: "Pots")
    school.extend(ann, pots, 7, "ill")
    scene(Granted { school, ann, pots })
  })
}

fn Granted.expect_list(self, items: [Item]) {
  for client in [@ann.client, @school.adviser] {
    expect client.get("/students/{@ann.id}/extensions").json_at("items") == json.encode(items)
  }
}

fn Granted.rename_and_delete(self) {
  expect @school.tutor.patch("/projects/{@pots}", `{"title":"Jugs"}`).status() == 200
  deleted = @school.tutor.delete("/projects/{@pots}")
  expect deleted.status() == 204 and deleted.body == ""
}

test "a deleted project's extension is still listed, with its last title" with scenarios {
  with_extension(granted => {
    Granted { school, pots, .. } = granted
    granted.expect_list([Item { project: pots, title: "Pots", project_deleted: false }])

    granted.rename_and_delete()
    kept = Item { project: pots, title: "Jugs", project_deleted: true }
    granted.expect_list([kept])
    kill()
    start([])
    granted.expect_list([kept])
    expect school.tutor.get("/projects").int_at("items.size") == 0
    expect school.tutor.get("/projects/{pots}").status() == 404
    expect school.tutor.delete("/projects/{pots}").status() == 404
  })
}

test "a deleted project's extension moves no deadline, and can only be withdrawn" with scenarios {
  with_extension(granted => {
    Granted { school, ann, pots } = granted
    granted.rename_and_delete()
    jugs = school.add_project("2026-11-02T16:00", 40, [5], title: "Jugs")
    work = school.set_work(jugs, [ann.id])
    school.hand_in(work, "2026-11-09T12:00")
    school.mark(work, 60)
    late = ann.standing()
    expect late.int_at("projects.0.extension_days") == 0
    expect late.json_at("projects.0.final_mark") == "25.00" and late.json_at("total") == "10.000000"

    school.extend(ann, jugs, 7, "ill")
    expect ann.standing().json_at("projects.0.final_mark") == "60.00"
    expect ann.standing().json_at("total") == "24.000000"
    expect school.try_to_extend(ann, pots, 2).status() == 404
    new = Item { project: jugs, title: "Jugs", project_deleted: false }
    granted.expect_list([Item { project: pots, title: "Jugs", project_deleted: true }, new])

    expect school.withdraw_extension(ann, pots).status() == 204
    expect school.withdraw_extension(ann, pots).status() == 404
    granted.expect_list([new])
    expect ann.standing().json_at("total") == "24.000000"
  })
}
