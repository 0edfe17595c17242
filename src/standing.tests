// A student's standing, on the real server.
import server/scenarios { day, kill, start, wait }
import ./helpers/school { open_school, with_server }

test "late days move as marks and closures arrive, and a crash loses nothing" with scenarios {
  with_server(() => {
    school = open_school()
    (ann, kiln) = (school.student("ann"), school.add_workshop("Kiln"))
    pots = school.set_work(school.add_project("2027-02-08T16:00", 40, [5], [kiln]), [ann.id])
    drawing = school.set_work(school.add_project("2027-02-01T16:00", 10, [5]), [ann.id])
    school.hand_in(drawing, "2027-02-05T12:00")
    school.hand_in(pots, "2027-02-11T12:00")
    expect ann.placement() == [0, 0] and ann.standing().json_at("total") == "0.000000"

    school.mark(drawing, 70)
    expect ann.placement() == [4, 0] and ann.standing().int_at("late_days_left") == 1
    expect ann.standing().json_at("weight_marked") == "10.00"
    expect ann.standing().json_at("projects.1.final_mark") == "null"

    school.mark(pots, 60)
    expect ann.placement() == [2, 3] and ann.standing().json_at("total") == "30.000000"

    school.close(kiln, "2027-02-09")
    kill()
    start([])
    expect ann.placement() == [3, 2] and ann.standing().json_at("total") == "30.500000"
    expect ann.standing().json_at("projects.0.final_mark") == "65.00"
  })
}

test "each member of a group spends only their own days" with scenarios {
  with_server(() => {
    school = open_school()
    (ann, bo) = (school.student("ann"), school.student("bo"))
    mural = school.set_work(school.add_project("2027-02-01T16:00", 10, [5]), [ann.id, bo.id])
    school.hand_in(mural, "2027-02-04T12:00")
    school.mark(mural, 70)
    expect ann.placement() == [3] and bo.placement() == [3]

    anns_standing = ann.standing().body
    portrait = school.set_work(school.add_project("2027-02-08T16:00", 50, [5]), [bo.id])
    school.hand_in(portrait, "2027-02-12T12:00")
    school.mark(portrait, 70)
    expect bo.placement() == [1, 4] and bo.standing().json_at("projects.0.final_mark") == "60.00"
    expect ann.standing().body == anns_standing
  })
}

test "work that isn't in yet gets later as the days pass" with scenarios {
  with_server(() => {
    school = open_school()
    ann = school.student("ann")
    _ = school.set_work(school.add_project("2027-03-01T16:00", 10, [5]), [ann.id])
    expect ann.standing().int_at("projects.0.days_late") == 0
    wait(day * 2)
    expect ann.standing().int_at("projects.0.days_late") == 2 and ann.placement() == [0]
  })
}
