// Entering, correcting and deleting a project, on the real server. What a deletion does to
// extensions and plans is in extensions.tests and plans.tests.
import server/scenarios
import ./helpers/school { open_school, with_server }

test "a tutor enters a project, corrects it and deletes it" with scenarios {
  with_server(() => {
    school = open_school()
    (ann, kiln) = (school.student("ann").client, school.add_workshop("Kiln"))
    id = school.add_project("2027-02-01T16:00", 20, [5], [kiln, kiln])
    path = "/projects/{id}"
    expect school.tutor.patch(path, `{"weight":12.5}`).status() == 200
    expect ann.patch(path, `{"weight":1}`).status() == 403
    expect ann.get(path).json_at("weight") == "12.50"
    expect ann.get("/projects").text_at("items.0.due") == "2027-02-01T16:00:00"

    expect school.technician.delete("/workshops/{kiln}").status() == 409
    expect school.tutor.delete(path).status() == 204
    expect ann.get(path).status() == 404
    expect school.technician.delete("/workshops/{kiln}").status() == 204
  })
}

test "a project that makes no sense is refused" with scenarios {
  with_server(() => {
    school = open_school()
    id = school.add_project("2027-02-01T16:00", 20, [5])
    for mistake in [
      `{"title":" "}`,
      `{"due":"2027-02-01"}`,
      `{"due":"2027-02-01T16:00:00Z"}`,
      `{"due":"0027-02-01T16:00"}`,
      `{"weight":100.01}`,
      `{"weight":0.001}`,
      `{"penalties":[]}`,
      `{"penalties":[5,-1]}`,
      `{"workshops":["none"]}`,
    ] {
      expect school.tutor.patch("/projects/{id}", mistake).status() == 400
    }
  })
}
