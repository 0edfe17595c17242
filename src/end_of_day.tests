// A deadline in the last minute of a day, on the real server.
import json
import server/scenarios { Reply }
import ./main
import ./school { open_school, School, school_settings, User }

data Term { school: School, ann: User, kiln: Text, project: Text, work: Text }

// Ann has no late days, and one project, which needs the Kiln. That's closed on one day.
fn with_term(due: Str, closed_on: Str, scene: fn(Term)) {
  scenarios.run(main.main, settings: school_settings, () => {
    school = open_school()
    (ann, kiln) = (school.student("ann"), school.add_workshop("Kiln"))
    school.close(kiln, closed_on)
    project = school.add_project(due, 40, [5], [kiln])
    term = Term { school, ann, kiln, project, work: school.set_work(project, [ann.id]) }
    term.allow(0)
    scene(term)
  })
}

fn Term.allow(self, late_days: Int) {
  allowance = json.object().put("late_days", late_days).finish()
  expect @school.admin.patch("/people/{@ann.id}", allowance).status() == 200
}

// Her work gets a mark of 60. This returns her standing.
fn Term.hand_in(self, at: Str) -> Reply {
  @school.hand_in(@work, at)
  @school.mark(@work, 60)
  @ann.standing()
}

fn Term.days_late_for_tutor(self) -> Int {
  @school.tutor.get("/projects/{@project}/work").int_at("items.0.days_late")
}

test "work that's due by the end of a day isn't late on the closed day that follows"
    with scenarios {
  due = each("2026-11-02T23:59:00", "2026-11-02T23:59:59")
  with_term(due, "2026-11-03", term => {
    standing = term.hand_in("2026-11-03T12:00")
    expect standing.int_at("projects.0.days_late") == 0 and term.days_late_for_tutor() == 0
    expect standing.json_at("total") == "24.000000" and standing.text_at("projects.0.due") == due
    expect term.school.tutor.get("/projects/{term.project}").text_at("due") == due

    term.allow(5)
    expect term.ann.standing().int_at("late_days_left") == 5
  })
}

test "after a deadline at the end of a day, each late day runs to midnight" with scenarios {
  with_term("2026-11-02T23:59", "2026-11-03", term => {
    for (at, days_late, total) in [
      ("2026-11-04T00:00", 0, "24.000000"),
      ("2026-11-04T10:00", 1, "22.000000"),
      ("2026-11-04T23:59:30", 1, "22.000000"),
      ("2026-11-05T00:00", 1, "22.000000"),
      ("2026-11-05T00:00:01", 2, "20.000000"),
    ] {
      standing = term.hand_in(at)
      expect standing.int_at("projects.0.days_late") == days_late
      expect standing.json_at("total") == total and term.days_late_for_tutor() == days_late
    }
  })
}

test "with no closure, work that's due by the end of a day is on time until midnight"
    with scenarios {
  with_term("2026-11-02T23:59", "2026-11-03", term => {
    expect term.school.tutor.patch("/projects/{term.project}", `{"workshops":[]}`).status() == 200
    for (at, days_late) in [
      ("2026-11-02T23:59:30", 0),
      ("2026-11-03T00:00", 0),
      ("2026-11-03T00:00:01", 1),
    ] {
      expect term.hand_in(at).int_at("projects.0.days_late") == days_late
    }
  })
}

test "missing any earlier deadline is late, even if the next day is closed" with scenarios {
  with_term(each("2026-11-02T23:58:59", "2026-11-02T16:00"), "2026-11-03", term => {
    expect term.hand_in("2026-11-03T12:00").int_at("projects.0.days_late") == 1
  })
}

test "an extended deadline runs to the end of its day too" with scenarios {
  with_term("2026-11-02T23:59", "2026-11-03", term => {
    term.school.close(term.kiln, "2026-11-05")
    extension = "/students/{term.ann.id}/extensions/{term.project}"
    expect term.school.adviser.put(extension, `{"days":2}`).status() == 204
    standing = term.hand_in("2026-11-05T12:00")
    expect standing.text_at("projects.0.due") == "2026-11-04T23:59:00"
    expect standing.int_at("projects.0.days_late") == 0 and term.days_late_for_tutor() == 1
  })
}

test "a quote doesn't charge for the closed day after a deadline at the end of a day"
    with scenarios {
  with_term("2098-03-02T23:59", "2098-03-03", term => {
    quote = term.ann.another_day(term.project, "?mark=60")
    expect quote.json_at("cost") == "0.000000" and quote.int_at("after.days_late") == 0
    expect quote.text_at("before.handed_in") == "2098-03-02T23:59:00"
    expect quote.text_at("after.handed_in") == "2098-03-03T23:59:00"
    expect term.ann.another_day(term.project, "?mark=60&days=2").json_at("cost") == "2.000000"
  })
}
