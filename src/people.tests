// Inviting people, changing their late days and removing them, on the real server.
import json
import tasks
import server/scenarios { anonymous }
import ./helpers/school { enrol, logged_in, open_school, School, User, with_server }
import ./helpers/studio { Studio, with_studio }

test "only the administrator invites, and each name only once" with scenarios {
  with_server(() => {
    admin = logged_in("admin")
    tutor = enrol(admin, "tom", "tutor").client
    bo = `{"name":"bo","role":"adviser"}`
    expect anonymous().post("/people", bo).status() == 401
    expect tutor.post("/people", bo).status() == 403
    expect admin.post("/people", bo).status() == 201
    for name in ["bo", "Tom", "admin"] {
      expect admin.post("/people", bo.replace("bo", name)).status() == 409
    }

    expect admin.post("/people", `{"name":"cy","role":"tutor","late_days":2}`).status() == 400
    expect admin.post("/people", `{"name":"cy","role":"student","late_days":-1}`).status() == 400
  })
}

test "a name is taken whatever its case, but one that only looks the same isn't" with scenarios {
  with_server(() => {
    admin = logged_in("admin")

    // The last one starts with a Cyrillic letter.
    for (name, status) in [("Zoë", 201), ("ZOË", 409), ("ann", 201), ("\u{430}nn", 201)] {
      person = json.object().put("name", name).put("role", "student").finish()
      expect admin.post("/people", person).status() == status
    }
  })
}

test "the administrator changes a student's allowance, and their days move" with scenarios {
  with_server(() => {
    school = open_school()
    ann = school.student("ann")
    drawing = school.set_work(school.add_project("2027-02-01T16:00", 10, [5]), [ann.id])
    school.hand_in(drawing, "2027-02-05T12:00")
    school.mark(drawing, 70)
    expect ann.client.patch("/people/{ann.id}", `{"late_days":9}`).status() == 403
    school.allow(ann, 2)
    expect ann.placement() == [2]

    for client in [school.admin, school.tutor, school.adviser] {
      expect client.get("/people").int_at("items.3.late_days") == 2
    }

    for client in [ann.client, school.technician] { expect client.get("/people").status() == 403 }
    tutor_id = school.admin.get("/people").text_at("items.0.id")
    expect school.admin.patch("/people/{tutor_id}", `{"late_days":2}`).status() == 400
  })
}

test "staff who are removed are signed out, and what they entered stays" with scenarios {
  with_studio(studio => {
    Studio { school, ann, kiln, pots, .. } = studio
    school.extend(ann, pots, 2)
    school.close(kiln, "2026-11-05")
    standing = studio.hand_in("2026-11-09T12:00")
    expect standing.json_at("total") == "16.000000"

    (extensions, people) = (ann.extensions().body, school.admin.get("/people"))
    for at, client in [school.tutor, school.technician, school.adviser] {
      expect school.remove(User { id: people.text_at("items.{at}.id"), client }).status() == 204
      expect client.get("/projects").status() == 401
    }

    expect ann.standing().body == standing.body and ann.extensions().body == extensions
  })
}

fn project_called(school: School, title: Str) -> Text {
  school.add_project("2026-11-02T16:00", 40, [5], title: title)
}

test "a student who leaves is signed out, and their group keeps its mark" with scenarios {
  with_server(() => {
    school = open_school()
    (ann, bo) = (school.student("ann"), school.student("bo"))
    group = school.add_project("2027-02-01T16:00", 10, [5])
    solo = school.add_project("2027-02-08T16:00", 10, [5])
    mural = school.set_work(group, [ann.id, bo.id])
    school.hand_in(mural, "2027-02-04T12:00")
    school.mark(mural, 70)
    _ = school.set_work(solo, [ann.id])
    school.extend(ann, solo, 2)

    bos_standing = bo.standing().body
    expect school.remove(ann).status() == 204
    expect ann.standing().status() == 401 and bo.standing().body == bos_standing
    expect school.tutor.get("/projects/{group}/work").json_at("items.0.students")
      == json.encode([bo.id])
    expect school.tutor.get("/projects/{solo}/work").int_at("items.size") == 0
  })
}

test "a student with solo work that's in can't be removed until a tutor deletes it" with scenarios {
  with_server(() => {
    school = open_school()
    (ann, pots) = (school.student_with("ann", late_days: 0), project_called(school, "Pots"))
    work = school.set_work(pots, [ann.id])
    school.hand_in(work, "2026-11-02T12:00")
    refusal = school.remove(ann)
    expect refusal.status() == 409
    expect refusal.text_at("message").contains("a tutor has to delete that work first")
    expect not refusal.contains(pots) and not refusal.contains("Pots")

    for mark in [30, 60] {
      school.mark(work, mark)
      expect school.remove(ann).body == refusal.body
    }

    school.extend(ann, pots, 7, "ill")
    ann.plan(pots, `{"mark":70}`)
    (extensions, plan) = (ann.extensions().body, ann.plan_entries().body)
    again = school.remove(ann)
    expect again.status() == 409 and again.body == refusal.body
    expect ann.standing().json_at("total") == "24.000000"
    expect ann.extensions().body == extensions and ann.plan_entries().body == plan

    expect school.tutor.delete(work).status() == 204
    expect school.remove(ann).status() == 204
  })
}

test "a leaver's extensions go, even for a deleted project, and their group keeps its work"
    with scenarios {
  with_server(() => {
    school = open_school()
    (ann, bob) = (school.student_with("ann", late_days: 0), school.student("bob"))
    group_work = school.set_work(project_called(school, "Pots"), [ann.id, bob.id])
    school.hand_in(group_work, "2026-11-02T12:00")
    school.mark(group_work, 60)
    (film, prints) = (project_called(school, "Film"), project_called(school, "Prints"))
    _ = school.set_work(film, [ann.id])
    for project in [film, prints] { school.extend(ann, project, 7, "ill") }
    expect school.tutor.delete("/projects/{prints}").status() == 204
    expect scenarios.stored_rows("extensions").size == 2

    bobs_standing = bob.standing().body
    expect school.remove(ann).status() == 204
    expect school.tutor.get("/projects/{film}/work").int_at("items.size") == 0
    expect bob.standing().body == bobs_standing
    expect scenarios.stored_rows("extensions").is_empty()
    for project in [film, prints] {
      expect school.withdraw_extension(ann, project).status() == 404
    }

    expect school.remove(bob).status() == 409
  })
}

test "a student who can't be removed is shut out by a new invitation, and keeps their marks"
    with scenarios {
  with_server(() => {
    school = open_school()
    ann = school.student("ann")
    work = school.set_work(project_called(school, "Pots"), [ann.id])
    school.hand_in(work, "2026-11-02T12:00")
    school.mark(work, 60)
    standing = ann.standing().body

    expect school.admin.post("/people/{ann.id}/invitation", "").status() == 201
    expect ann.standing().status() == 401
    expect anonymous().post("/login", "name=ann&password=ann+password", :form).status() == 401
    expect school.adviser.get("/students/{ann.id}/standing").body == standing
  })
}

type Progress = set | handed_in | marked
data Piece { is_solo: Bool, progress: Progress }

fn school_rows() -> List<scenarios.StoredRow> {
  ["people", "work", "extensions", "plans"].flat_map(name => scenarios.stored_rows(name))
}

test "a removal is refused just if some solo work is in, and then it changes nothing" (
  pieces: [Piece; 3],
) with scenarios {
  with_server(() => {
    school = open_school()
    (ann, bob) = (school.student("ann"), school.student("bob"))
    for piece in pieces {
      project = project_called(school, "Study")
      students: List<Text> = if piece.is_solo { [ann.id] } else { [bob.id, ann.id] }
      work = school.set_work(project, students)
      if piece.progress is not :set { school.hand_in(work, "2026-11-02T12:00") }
      if piece.progress is :marked { school.mark(work, 60) }
      school.extend(ann, project, 7, "ill")
      ann.plan(project, `{}`)
    }

    (rows, bobs_standing) = (school_rows(), bob.standing().body)
    if pieces.any(it => it.is_solo and it.progress is not :set) {
      expect school.remove(ann).status() == 409
      expect school_rows() == rows and ann.standing().status() == 200
    } else {
      expect school.remove(ann).status() == 204
      expect ann.standing().status() == 401
    }

    expect bob.standing().body == bobs_standing
  })
}

test "of a group's last two who are removed at once, one stays with the mark" with scenarios {
  with_server(() => {
    school = open_school()
    (pair, pots) = ([school.student("ann"), school.student("bob")], project_called(school, "Pots"))
    work = school.set_work(pots, pair.map(it => it.id))
    school.hand_in(work, "2026-11-02T12:00")
    school.mark(work, 60)

    statuses = simulate(only: [], () => tasks.map(pair, it => school.remove(it).status()))
    expect statuses.sorted() == [204, 409]
    expect school.tutor.get("/projects/{pots}/work").json_at("items.0.mark") == "60.00"
  })
}
