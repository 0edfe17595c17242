// Plans, on the real server. What they do to a forecast is in forecasts.tests.
import tasks
import server/scenarios { Reply, anonymous, day, kill, start }
import ./helpers/school { expect_own_pages, Rows }
import ./helpers/year { with_year, Year }

test "a student saves an entry, replaces the whole of it, and removes it" with scenarios {
  with_year(year => {
    Year { ann, pots, film, .. } = year
    ann.plan(film, `{"mark":70}`)
    expect ann.plan_entries().json_at("items")
      == `[{"project":"` + film + `","handed_in":null,"mark":70.00}]`

    ann.plan(film, `{"handed_in":"2026-12-01T12:00"}`)
    expect ann.plan_entries().text_at("items.0.handed_in") == "2026-12-01T12:00:00"
    expect ann.plan_entries().json_at("items.0.mark") == "null"

    ann.plan(pots, `{}`)
    first = ann.plan_entries("?limit=1")
    second = ann.plan_entries("?limit=1&from={first.text_at("next")}")
    expect first.text_at("items.0.project") == pots and second.text_at("items.0.project") == film
    expect second.json_at("next") == "null"

    path = "/students/{ann.id}/plan/{film}"
    expect ann.client.delete(path).status() == 204
    expect ann.client.delete(path).status() == 404
    expect ann.plan_entries().int_at("items.size") == 1
  })
}

test "an entry that makes no sense is refused, and changes nothing" with scenarios {
  with_year(year => {
    Year { ann, film, .. } = year
    ann.plan(film, `{"handed_in":"2026-12-01T12:00"}`)
    saved = ann.plan_entries().body
    for mistake in [`{"mark":100.01}`, `{"handed_in":"2098-03-05"}`] {
      expect ann.client.put("/students/{ann.id}/plan/{film}", mistake).status() == 400
    }

    expect ann.client.put("/students/{ann.id}/plan/none", `{}`).status() == 404
    expect ann.plan_entries().body == saved
  })
}

test "advisers read a plan but can't write it, and anyone else gets the same refusal"
    with scenarios {
  with_year(year => {
    Year { school, ann, prints, .. } = year
    outsiders = [school.tutor, school.technician, school.admin, year.add_bob().client]
    pages =
      ["plan", "forecast", "forecast/{prints}/another-day"].map(page => "/students/{ann.id}/{page}")
    entry = "/students/{ann.id}/plan/{prints}"
    var refusals = List<List<Text>>()
    for has_plan in [false, true] {
      if has_plan { ann.plan(prints, `{"mark":80}`) }
      var replies: List<Reply> = [school.adviser.put(entry, `{}`), school.adviser.delete(entry)]
      for client in outsiders {
        replies.extend([client.put(entry, `{}`), client.delete(entry)])
        for page in pages { replies.push(client.get(page)) }
      }

      expect replies.all(reply => reply.status() == 403)
      refusals.push(replies.map(reply => reply.body))
    }

    expect refusals[0] == refusals[1]
    for page in pages {
      expect ann.client.get(page).status() == 200
      expect school.adviser.get(page).body == ann.client.get(page).body
      expect anonymous().get(page).status() == 401
    }
  })
}

test "a plan's pages have each of its entries once, and nobody else's changes a byte" (rows: Rows)
    with scenarios {
  with_year(year => {
    Year { school, ann, pots, prints, film, .. } = year
    expect_own_pages(school, ann, "plan", [pots, prints, film], rows, (student, project) => {
      student.plan(project, `{}`)
    })
  })
}

test "an entry outlasts a crash, and goes silently with its project or its student" with scenarios {
  with_year(year => {
    Year { school, ann, prints, film, .. } = year
    unplanned = school.tutor.delete("/projects/{school.add_project("2098-03-03T16:00", 40, [5])}")
    without_plan = ann.forecast().body
    ann.plan(film, `{"mark":70}`)
    kill()
    start([])
    expect ann.plan_entries().json_at("items.0.mark") == "70.00"

    deleted = school.tutor.delete("/projects/{film}")
    expect deleted.status() == unplanned.status() and deleted.body == unplanned.body
    expect ann.plan_entries().int_at("items.size") == 0 and ann.forecast().body == without_plan

    bob = year.add_bob()
    bob.plan(prints, `{}`)
    expect school.remove(bob).status() == 204
  })
}

test "a plan holds 200 projects apart from the student's work, even if two come at once"
    with scenarios {
  with_year(year => {
    Year { school, ann, .. } = year
    ids = List.filled_by(201, _ => school.add_project("2098-03-03T16:00", 1, [5]))
    for id in ids[2..] { ann.plan(id, `{}`) }
    statuses = tasks.map(ids[..2], id => {
      ann.client.put("/students/{ann.id}/plan/{id}", `{}`).status()
    })

    expect statuses.sorted() == [204, 409]
    expect ann.forecast().int_at("projects.size") == 202
    ann.plan(ids[2], `{"mark":70}`)
    school.student("bob").plan(ids[0], `{}`)
  })
}

test "a project that's deleted while it's being planned leaves no entry" with scenarios {
  with_year(year => {
    Year { school, ann, film, .. } = year
    statuses = simulate(only: [], () => tasks.map_index(2, who => match who {
      0 => ann.client.put("/students/{ann.id}/plan/{film}", `{}`).status()
      else => school.tutor.delete("/projects/{film}").status()
    }))

    expect statuses is [204 | 404, 204]
    expect ann.plan_entries().int_at("items.size") == 0
  })
}

test "a student's plan changes nothing for their group or their tutor" with scenarios {
  with_year(year => {
    bob = year.add_bob()
    work = "/projects/{year.prints}/work"
    (bobs_forecast, list) = (bob.forecast().body, year.school.tutor.get(work).body)
    for entry in [`{"mark":0}`, `{"mark":80}`] {
      year.ann.plan(year.prints, entry)
      expect bob.forecast().body == bobs_forecast and year.school.tutor.get(work).body == list
    }
  })
}
