// These tests run the real server on a simulated network, disk and clock.
import server/scenarios { anonymous, day, kill, start, wait }
import ./school { invite, join, log_in, open_school, school_settings }

fn with_server(scene: fn()) { scenarios.run(main, settings: school_settings, scene) }

test "an invited student has five late days, and can join once, even after a crash" with scenarios {
  with_server(() => {
    invited = log_in("admin").post("/people", `{"name":"ann","role":"student"}`)
    expect invited.status() == 201 and invited.int_at("late_days") == 5

    kill()
    start([])
    expect join(invited.text_at("code"), "ann") == 204
    expect join(invited.text_at("code"), "thief") == 403
    expect log_in("ann").post("/logout", "").status() == 204
  })
}

test "an invitation lasts a week" with scenarios {
  with_server(() => {
    code = log_in("admin").post("/people", `{"name":"ann","role":"student"}`).text_at("code")
    wait(day * 8)
    expect join(code, "ann") == 403
  })
}

test "only the administrator invites, and each name only once" with scenarios {
  with_server(() => {
    admin = log_in("admin")
    tutor = invite(admin, "tom", "tutor").client
    bo = `{"name":"bo","role":"adviser"}`
    expect anonymous().post("/people", bo).status() == 401
    expect tutor.post("/people", bo).status() == 403
    expect admin.post("/people", bo).status() == 201
    for name in ["bo", "Tom", "admin"] {
      expect admin.post("/people", bo.replace("bo", name)).status() == 409
    }

    expect admin.post("/people", `{"name":"cy","role":"tutor","late_days":2}`).status() == 400
    expect admin.post("/people", `{"name":"cy","role":"student","late_days":-1}`).status() == 400
  })
}

test "a technician records closures, and everyone can see them" with scenarios {
  with_server(() => {
    school = open_school()
    (ann, kiln) = (school.student("ann").client, school.add_workshop("Kiln"))
    closures = "/workshops/{kiln}/closures"
    for date in ["2027-02-09", "2027-02-02", "2027-02-09"] { school.close(kiln, date) }
    expect ann.get(closures).json_at("items") == `["2027-02-02","2027-02-09"]`
    next = ann.get("{closures}?limit=1").text_at("next")
    expect ann.get("{closures}?from={next}").body == `{"items":["2027-02-09"],"next":null}`

    expect school.technician.delete("{closures}/2027-02-02").status() == 204
    expect school.technician.delete("{closures}/2027-02-02").status() == 404
    expect ann.get(closures).json_at("items") == `["2027-02-09"]`

    expect ann.put("{closures}/2027-02-03", "").status() == 403
    expect school.technician.put("{closures}/2027-02-30", "").status() == 404
    expect school.technician.put("{closures}/0027-02-03", "").status() == 404
    expect school.technician.put("/workshops/none/closures/2027-02-03", "").status() == 404
    expect school.technician.post("/workshops", `{"name":"KILN"}`).status() == 409

    expect ann.get("/workshops").text_at("items.0.name") == "Kiln"
    expect school.technician.delete("/workshops/{kiln}").status() == 204
    expect ann.get(closures).status() == 404
  })
}

test "a tutor enters a project, corrects it and deletes it" with scenarios {
  with_server(() => {
    school = open_school()
    (ann, kiln) = (school.student("ann").client, school.add_workshop("Kiln"))
    id = school.add_project("2027-02-01T16:00", 20, [5], [kiln, kiln])
    path = "/projects/{id}"
    expect school.tutor.patch(path, `{"weight":12.5}`).status() == 200
    expect ann.patch(path, `{"weight":1}`).status() == 403
    expect ann.get(path).json_at("weight") == "12.50"
    expect ann.get("/projects").text_at("items.0.due") == "2027-02-01T16:00:00"

    expect school.technician.delete("/workshops/{kiln}").status() == 409
    expect school.tutor.delete(path).status() == 204
    expect ann.get(path).status() == 404
    expect school.technician.delete("/workshops/{kiln}").status() == 204
  })
}

test "a project that makes no sense is refused" with scenarios {
  with_server(() => {
    school = open_school()
    id = school.add_project("2027-02-01T16:00", 20, [5])
    for mistake in [
      `{"title":" "}`,
      `{"due":"2027-02-01"}`,
      `{"due":"2027-02-01T16:00:00Z"}`,
      `{"due":"0027-02-01T16:00"}`,
      `{"weight":100.01}`,
      `{"weight":0.001}`,
      `{"penalties":[]}`,
      `{"penalties":[5,-1]}`,
      `{"workshops":["none"]}`,
    ] {
      expect school.tutor.patch("/projects/{id}", mistake).status() == 400
    }
  })
}
