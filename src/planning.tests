// Plans, forecasts and their prices, on the real server. Its clock starts on 2027-03-01.
import json
import tasks
import time
import server/scenarios { Reply, anonymous, day, kill, start, wait }
import ./school { days_spent, expect_own_pages, open_school, Rows, School, User, with_server }

data Year { school: School, ann: User, pots: Text, prints: Text, film: Text, prints_work: Text }

// Ann's Pots were two days late, and got 60. Her Prints were four days late, and aren't marked. She
// has no work in Film, which is due in 2098.
fn with_year(scene: fn(Year)) {
  with_server(() => {
    school = open_school()
    ann = school.student("ann")
    pots = school.add_project("2026-11-02T16:00", 20, [5])
    prints = school.add_project("2026-12-07T16:00", 40, [5])
    film = school.add_project("2098-03-03T16:00", 40, [5])
    (pots_work, prints_work) = (school.set_work(pots, [ann.id]), school.set_work(prints, [ann.id]))
    school.hand_in(pots_work, "2026-11-04T12:00")
    school.mark(pots_work, 60)
    school.hand_in(prints_work, "2026-12-11T12:00")
    scene(Year { school, ann, pots, prints, film, prints_work })
  })
}

// Adds Bob to Ann's group for Prints.
fn Year.add_bob(self) -> User {
  bob = @school.student("bob")
  group = json.object().put("students", [@ann.id, bob.id]).finish()
  expect @school.tutor.patch(@prints_work, group).status() == 200
  bob
}

fn Year.change_film(self, changes: Str) {
  expect @school.tutor.patch("/projects/{@film}", changes).status() == 200
}

fn Year.film_free_until(self) -> Text { @ann.forecast_price(@film).text_at("free_until") }

// The hand-in of the project at this place in a forecast, and where it's from.
fn hand_in_at(forecast: Reply, at: Int) -> Text {
  line = "projects.{at}"
  "{forecast.text_at("{line}.handed_in")} {forecast.text_at("{line}.handed_in_from")}"
}

fn mark_at(forecast: Reply, at: Int) -> Text {
  "{forecast.json_at("projects.{at}.mark")} {forecast.text_at("projects.{at}.mark_from")}"
}

test "a student saves an entry, replaces the whole of it, and removes it" with scenarios {
  with_year(year => {
    Year { ann, pots, film, .. } = year
    ann.plan(film, `{"mark":70}`)
    expect ann.plan_entries().json_at("items")
      == `[{"project":"` + film + `","handed_in":null,"mark":70.00}]`

    ann.plan(film, `{"handed_in":"2026-12-01T12:00"}`)
    expect ann.plan_entries().text_at("items.0.handed_in") == "2026-12-01T12:00:00"
    expect ann.plan_entries().json_at("items.0.mark") == "null"

    ann.plan(pots, `{}`)
    first = ann.plan_entries("?limit=1")
    second = ann.plan_entries("?limit=1&from={first.text_at("next")}")
    expect first.text_at("items.0.project") == pots and second.text_at("items.0.project") == film
    expect second.json_at("next") == "null"

    path = "/students/{ann.id}/plan/{film}"
    expect ann.client.delete(path).status() == 204
    expect ann.client.delete(path).status() == 404
    expect ann.plan_entries().int_at("items.size") == 1
  })
}

test "an entry that makes no sense is refused, and changes nothing" with scenarios {
  with_year(year => {
    Year { ann, film, .. } = year
    ann.plan(film, `{"handed_in":"2026-12-01T12:00"}`)
    saved = ann.plan_entries().body
    for mistake in [`{"mark":100.01}`, `{"handed_in":"2098-03-05"}`] {
      expect ann.client.put("/students/{ann.id}/plan/{film}", mistake).status() == 400
    }

    expect ann.client.put("/students/{ann.id}/plan/none", `{}`).status() == 404
    expect ann.plan_entries().body == saved
  })
}

test "advisers read a plan but can't write it, and anyone else gets the same refusal"
    with scenarios {
  with_year(year => {
    Year { school, ann, prints, .. } = year
    outsiders = [school.tutor, school.technician, school.admin, year.add_bob().client]
    pages =
      ["plan", "forecast", "forecast/{prints}/another-day"].map(page => "/students/{ann.id}/{page}")
    entry = "/students/{ann.id}/plan/{prints}"
    var refusals = List<List<Text>>()
    for has_plan in [false, true] {
      if has_plan { ann.plan(prints, `{"mark":80}`) }
      var replies: List<Reply> = [school.adviser.put(entry, `{}`), school.adviser.delete(entry)]
      for client in outsiders {
        replies.extend([client.put(entry, `{}`), client.delete(entry)])
        for page in pages { replies.push(client.get(page)) }
      }

      expect replies.all(reply => reply.status() == 403)
      refusals.push(replies.map(reply => reply.body))
    }

    expect refusals[0] == refusals[1]
    for page in pages {
      expect ann.client.get(page).status() == 200
      expect school.adviser.get(page).body == ann.client.get(page).body
      expect anonymous().get(page).status() == 401
    }
  })
}

test "a plan's pages have each of its entries once, and nobody else's changes a byte" (rows: Rows)
    with scenarios {
  with_year(year => {
    Year { school, ann, pots, prints, film, .. } = year
    expect_own_pages(school, ann, "plan", [pots, prints, film], rows, (student, project) => {
      student.plan(project, `{}`)
    })
  })
}

test "an entry outlasts a crash, and goes silently with its project or its student" with scenarios {
  with_year(year => {
    Year { school, ann, prints, film, .. } = year
    unplanned = school.tutor.delete("/projects/{school.add_project("2098-03-03T16:00", 40, [5])}")
    without_plan = ann.forecast().body
    ann.plan(film, `{"mark":70}`)
    kill()
    start([])
    expect ann.plan_entries().json_at("items.0.mark") == "70.00"

    deleted = school.tutor.delete("/projects/{film}")
    expect deleted.status() == unplanned.status() and deleted.body == unplanned.body
    expect ann.plan_entries().int_at("items.size") == 0 and ann.forecast().body == without_plan

    bob = year.add_bob()
    bob.plan(prints, `{}`)
    expect school.remove(bob).status() == 204
  })
}

test "a plan holds 200 projects apart from the student's work, even if two come at once"
    with scenarios {
  with_year(year => {
    Year { school, ann, .. } = year
    ids = List.filled_by(201, _ => school.add_project("2098-03-03T16:00", 1, [5]))
    for id in ids[2..] { ann.plan(id, `{}`) }
    statuses = tasks.map(ids[..2], id => {
      ann.client.put("/students/{ann.id}/plan/{id}", `{}`).status()
    })

    expect statuses.sorted() == [204, 409]
    expect ann.forecast().int_at("projects.size") == 202
    ann.plan(ids[2], `{"mark":70}`)
    school.student("bob").plan(ids[0], `{}`)
  })
}

test "a project that's deleted while it's being planned leaves no entry" with scenarios {
  with_year(year => {
    Year { school, ann, film, .. } = year
    statuses = simulate(only: [], () => tasks.map_index(2, who => match who {
      0 => ann.client.put("/students/{ann.id}/plan/{film}", `{}`).status()
      else => school.tutor.delete("/projects/{film}").status()
    }))

    expect statuses is [204 | 404, 204]
    expect ann.plan_entries().int_at("items.size") == 0
  })
}

test "with no plan, a forecast gives unmarked work the student's mean mark, and late days"
    with scenarios {
  with_year(year => {
    forecast = year.ann.forecast()
    expect hand_in_at(forecast, 1) == "2026-12-11T12:00:00 tutor"
    expect mark_at(forecast, 0) == "60.00 tutor" and mark_at(forecast, 1) == "60.00 assumed"
    expect days_spent(forecast) == [1, 4] and forecast.int_at("late_days_left") == 0
    expect forecast.json_at("total") == "35.000000"
    expect year.ann.forecast_price(year.film).status() == 404
  })
}

test "a planned project is forecast at its deadline, and the standing doesn't change"
    with scenarios {
  with_year(year => {
    Year { ann, film, .. } = year
    standing = ann.standing()
    ann.plan(film, `{"mark":70}`)
    forecast = ann.forecast()
    expect hand_in_at(forecast, 2) == "2098-03-03T16:00:00 assumed"
    expect forecast.json_at("total") == "63.000000"
    expect forecast.json_at("weight_marked") == "100.00"
    for (query, cost) in [("", "1.000000"), ("?days=2", "3.000000")] {
      price = ann.forecast_price(film, query)
      expect price.json_at("cost") == cost and price.text_at("free_until") == "2098-03-03T16:00:00"
    }

    expect ann.standing().body == standing.body
    expect standing.json_at("total") == "12.000000" and standing.int_at("late_days_left") == 3
  })
}

const late_film = `{"handed_in":"2098-03-05T10:00","mark":70}`

test "a late hand-in that's planned takes days from other work" with scenarios {
  with_year(year => {
    Year { school, ann, film, .. } = year
    ann.plan(film, late_film)
    expect hand_in_at(ann.forecast(), 2) == "2098-03-05T10:00:00 plan"
    expect days_spent(ann.forecast()) == [0, 4, 1]
    expect ann.forecast().json_at("total") == "60.000000"
    expect ann.forecast_price(film).json_at("cost") == "2.000000"
    expect year.film_free_until() == "2098-03-05T16:00:00"

    school.allow(ann, 10)
    expect ann.forecast().json_at("total") == "64.000000"
    expect ann.forecast().int_at("late_days_left") == 2
    expect year.film_free_until() == "2098-03-07T16:00:00"

    school.allow(ann, 0)
    year.change_film(`{"penalties":[10,0]}`)
    expect ann.forecast().json_at("total") == "50.000000"
    expect ann.forecast_price(film).json_at("free_until") == "null"
  })
}

test "a forecast allows for an end-of-day deadline, closures to come and an extension"
    with scenarios {
  with_year(year => {
    Year { school, ann, film, .. } = year
    ann.plan(film, late_film)
    school.allow(ann, 10)
    kiln = school.add_workshop("Kiln")
    year.change_film(json.object().put("due", "2098-03-03T23:59").put("workshops", [kiln]).finish())
    for date in ["2098-03-05", "2098-03-09"] { school.close(kiln, date) }
    expect ann.forecast().int_at("projects.2.days_late") == 1
    expect year.film_free_until() == "2098-03-10T00:00:00"

    school.extend(ann, film, 2)
    expect ann.forecast().int_at("projects.2.days_late") == 0
    expect year.film_free_until() == "2098-03-11T00:00:00"
  })
}

test "what a tutor enters overrides an entry, but doesn't alter it" with scenarios {
  with_year(year => {
    Year { school, ann, prints, film, .. } = year
    ann.plan(prints, `{"handed_in":"2026-12-07T12:00","mark":80}`)
    ann.plan(film, `{}`)
    planned = ann.forecast()
    expect planned.int_at("projects.1.days_late") == 4 and planned.json_at("total") == "67.000000"
    expect mark_at(planned, 1) == "80.00 plan" and mark_at(planned, 2) == "60.00 assumed"

    expect school.tutor.patch(year.prints_work, `{"mark":55.55}`).status() == 200
    marked = ann.forecast()
    expect mark_at(marked, 1) == "55.55 tutor" and mark_at(marked, 2) == "57.77 assumed"
    expect marked.json_at("total") == "56.328000"
    expect ann.plan_entries().json_at("items.0.mark") == "80.00"
  })
}

test "a planned time that has passed gives way to now" with scenarios {
  with_year(year => {
    Year { ann, film, .. } = year
    ann.plan(film, `{"mark":70}`)
    ann.plan(film, `{"handed_in":"2026-12-01T12:00"}`)
    hand_in = hand_in_at(ann.forecast(), 2)
    expect hand_in.starts_with("2027-03-01T09:00:") and hand_in.ends_with(" assumed")
    expect mark_at(ann.forecast(), 2) == "60.00 assumed"
  })
}

test "a student with no marks is forecast 100, even for a deadline that's extended past 2099"
    with scenarios {
  with_year(year => {
    bob = year.school.student("bob")
    expect days_spent(bob.forecast()).is_empty()
    bob.plan(year.film, `{}`)
    expect mark_at(bob.forecast(), 0) == "100.00 assumed"

    year.change_film(`{"due":"2099-12-31T23:59:59.999"}`)
    year.school.extend(year.ann, year.film, 365)
    year.ann.plan(year.film, `{}`)
    expect hand_in_at(year.ann.forecast(), 2) == "2100-12-31T23:59:59.999 assumed"
    expect year.film_free_until() == "2101-01-01T00:00:00"
  })
}

test "a student's plan changes nothing for their group or their tutor" with scenarios {
  with_year(year => {
    bob = year.add_bob()
    work = "/projects/{year.prints}/work"
    (bobs_forecast, list) = (bob.forecast().body, year.school.tutor.get(work).body)
    for entry in [`{"mark":0}`, `{"mark":80}`] {
      year.ann.plan(year.prints, entry)
      expect bob.forecast().body == bobs_forecast and year.school.tutor.get(work).body == list
    }
  })
}

test "a price starts from the deadline if the plan is earlier, and uses the forecast's mark"
    with scenarios {
  with_year(year => {
    Year { ann, film, .. } = year
    ann.plan(film, `{"handed_in":"2098-02-01T10:00","mark":70}`)
    price = ann.forecast_price(film, "?days=365")
    expect price.text_at("before.handed_in") == "2098-03-03T16:00:00"
    expect price.text_at("after.handed_in") == "2099-03-03T16:00:00"
    expect price.json_at("mark_assumed") == "70.00" and price.json_at("cost") == "28.000000"
    for days in [0, 366] {
      expect ann.forecast_price(film, "?days={days}").status() == 400
    }
  })
}

test "free_until is null only if all of 365 days are free" with scenarios {
  with_year(year => {
    // Film's first 99 late days have no penalty, 172 are closed, and her other work takes 6 days.
    Year { school, ann, film, .. } = year
    kiln = school.add_workshop("Kiln")
    penalties = List.filled(99, 0) + [5]
    year.change_film(json.object().put("penalties", penalties).put("workshops", [kiln]).finish())
    first = time.Date { year: 2098, month: 4, day: 1 }.day_number()
    for n in 0..172 { school.close(kiln, "{time.Date.from_day_number(first + n)}") }
    ann.plan(film, `{}`)

    school.allow(ann, 99)
    expect year.film_free_until() == "2099-03-02T16:00:00"
    school.allow(ann, 100)
    expect ann.forecast_price(film).json_at("free_until") == "null"
  })
}

test "a forecast comes true, and work is free at free_until but not a millisecond later"
    with scenarios {
  with_year(year => {
    Year { school, ann, film, .. } = year
    school.allow(ann, 8)
    year.change_film(`{"due":"2027-03-03T16:00"}`)
    ann.plan(film, `{"handed_in":"2027-03-04T10:00"}`)
    forecast = ann.forecast()
    expect year.film_free_until() == "2027-03-05T16:00:00"

    wait(day * 5)
    film_work = school.set_work(film, [ann.id])
    school.hand_in(film_work, forecast.text_at("projects.2.handed_in"))
    for path in [year.prints_work, film_work] { school.mark(path, 60) }
    expect ann.standing().json_at("total") == forecast.json_at("total")
    expect ann.placement() == days_spent(forecast)

    for (at, total) in [("16:00:00", "60.000000"), ("16:00:00.001", "59.000000")] {
      school.hand_in(film_work, "2027-03-05T{at}")
      expect ann.standing().json_at("total") == total
    }
  })
}
