// A deadline in the last minute of a day, on the real server.
import server/scenarios
import ./helpers/studio { Studio, with_studio }

// The Kiln is closed on one day.
fn with_deadline(due: Str, closed_on: Str, scene: fn(Studio)) {
  with_studio(due, studio => {
    studio.school.close(studio.kiln, closed_on)
    scene(studio)
  })
}

fn Studio.days_late_for_tutor(self) -> Int {
  @school.tutor.get("/projects/{@pots}/work").int_at("items.0.days_late")
}

test "work that's due by the end of a day isn't late on the closed day that follows"
    with scenarios {
  due = each("2026-11-02T23:59:00", "2026-11-02T23:59:59")
  with_deadline(due, "2026-11-03", studio => {
    standing = studio.hand_in("2026-11-03T12:00")
    expect standing.int_at("projects.0.days_late") == 0 and studio.days_late_for_tutor() == 0
    expect standing.json_at("total") == "24.000000" and standing.text_at("projects.0.due") == due
    expect studio.school.tutor.get("/projects/{studio.pots}").text_at("due") == due

    studio.school.allow(studio.ann, 5)
    expect studio.ann.standing().int_at("late_days_left") == 5
  })
}

test "after a deadline at the end of a day, each late day runs to midnight" with scenarios {
  with_deadline("2026-11-02T23:59", "2026-11-03", studio => {
    for (at, days_late, total) in [
      ("2026-11-04T00:00", 0, "24.000000"),
      ("2026-11-04T10:00", 1, "22.000000"),
      ("2026-11-04T23:59:30", 1, "22.000000"),
      ("2026-11-05T00:00", 1, "22.000000"),
      ("2026-11-05T00:00:01", 2, "20.000000"),
    ] {
      standing = studio.hand_in(at)
      expect standing.int_at("projects.0.days_late") == days_late
      expect standing.json_at("total") == total and studio.days_late_for_tutor() == days_late
    }
  })
}

test "with no closure, work that's due by the end of a day is on time until midnight"
    with scenarios {
  with_deadline("2026-11-02T23:59", "2026-11-03", studio => {
    expect studio.school.tutor.patch("/projects/{studio.pots}", `{"workshops":[]}`).status() == 200
    for (at, days_late) in [
      ("2026-11-02T23:59:30", 0),
      ("2026-11-03T00:00", 0),
      ("2026-11-03T00:00:01", 1),
    ] {
      expect studio.hand_in(at).int_at("projects.0.days_late") == days_late
    }
  })
}

test "missing any earlier deadline is late, even if the next day is closed" with scenarios {
  with_deadline(each("2026-11-02T23:58:59", "2026-11-02T16:00"), "2026-11-03", studio => {
    expect studio.hand_in("2026-11-03T12:00").int_at("projects.0.days_late") == 1
  })
}

test "an extended deadline runs to the end of its day too" with scenarios {
  with_deadline("2026-11-02T23:59", "2026-11-03", studio => {
    studio.school.close(studio.kiln, "2026-11-05")
    studio.school.extend(studio.ann, studio.pots, 2)
    standing = studio.hand_in("2026-11-05T12:00")
    expect standing.text_at("projects.0.due") == "2026-11-04T23:59:00"
    expect standing.int_at("projects.0.days_late") == 0 and studio.days_late_for_tutor() == 1
  })
}

test "the standing's price doesn't charge for the closed day after a deadline at the end of a day"
    with scenarios {
  with_deadline("2098-03-02T23:59", "2098-03-03", studio => {
    price = studio.ann.standing_price(studio.pots, "?mark=60")
    expect price.json_at("cost") == "0.000000" and price.int_at("after.days_late") == 0
    expect price.text_at("before.handed_in") == "2098-03-02T23:59:00"
    expect price.text_at("after.handed_in") == "2098-03-03T23:59:00"
    expect studio.ann.standing_price(studio.pots, "?mark=60&days=2").json_at("cost") == "2.000000"
  })
}
