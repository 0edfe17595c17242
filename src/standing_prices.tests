// The standing's price for another day, on the real server.
import server/scenarios { day, wait }
import ./helpers/school { open_school, with_server }

test "another day costs what the student was told" with scenarios {
  with_server(() => {
    school = open_school()
    (ann, kiln) = (school.student("ann"), school.add_workshop("Kiln"))
    drawing = school.set_work(school.add_project("2027-02-01T16:00", 10, [5]), [ann.id])
    school.hand_in(drawing, "2027-02-05T12:00")
    project = school.add_project("2027-02-28T16:00", 40, [5], [kiln])
    pots = school.set_work(project, [ann.id])
    expect ann.standing_price(project).int_at("other_late_work_unmarked") == 1

    // The pots are a day late already and the drawing has the other four, so it would give one up.
    school.mark(drawing, 70)
    price = ann.standing_price(project, "?mark=60")
    expect price.json_at("cost") == "0.500000" and price.json_at("before.total") == "31.000000"
    expect price.int_at("before.days_late") == 1 and price.int_at("after.days_late") == 2
    expect ann.standing_price(project, "?days=5").json_at("cost") == "4.000000"
    expect ann.standing_price(project).json_at("mark_assumed") == "100.00"

    wait(day)
    school.hand_in(pots, price.text_at("after.handed_in"))
    school.mark(pots, 60)
    expect ann.standing().json_at("total") == price.json_at("after.total")
    expect ann.standing_price(project).json_at("mark_assumed") == "60.00"
  })
}

test "another day is counted from the student's own deadline, and is free if it's closed"
    with scenarios {
  with_server(() => {
    school = open_school()
    (ann, bo, kiln) = (school.student("ann"), school.student("bo"), school.add_workshop("Kiln"))
    project = school.add_project("2027-03-10T16:00", 40, [5], [kiln])
    _ = school.set_work(project, [ann.id])
    school.extend(ann, project, 2)
    price = ann.standing_price(project)
    expect price.text_at("after.handed_in") == "2027-03-13T16:00:00"
    expect price.json_at("cost") == "0.000000" and price.int_at("after.late_days_left") == 4

    for date in ["2027-03-12", "2027-03-13"] { school.close(kiln, date) }
    expect ann.standing_price(project).int_at("after.late_days_left") == 5
    expect ann.standing_price(project, "?days=0").status() == 400
    expect bo.standing_price(project).status() == 404
    expect bo.client.get("/students/{ann.id}/projects/{project}/another-day").status() == 403
  })
}
