// The forecast's price and its `free_until`, on the real server. Its clock starts on 2027-03-01.
import json
import time
import server/scenarios { day, wait }
import ./helpers/school { days_spent, open_school, with_server }
import ./helpers/studio { Studio, with_studio }
import ./helpers/year { with_year, Year }

test "a price starts from the deadline if the plan is earlier, and uses the forecast's mark"
    with scenarios {
  with_year(year => {
    Year { ann, film, .. } = year
    ann.plan(film, `{"handed_in":"2098-02-01T10:00","mark":70}`)
    price = ann.forecast_price(film, "?days=365")
    expect price.text_at("before.handed_in") == "2098-03-03T16:00:00"
    expect price.text_at("after.handed_in") == "2099-03-03T16:00:00"
    expect price.json_at("mark_assumed") == "70.00" and price.json_at("cost") == "28.000000"
    for days in [0, 366] {
      expect ann.forecast_price(film, "?days={days}").status() == 400
    }
  })
}

test "free_until is null only if all of 365 days are free" with scenarios {
  with_year(year => {
    // Film's first 99 late days have no penalty, 172 are closed, and her other work takes 6 days.
    Year { school, ann, film, .. } = year
    kiln = school.add_workshop("Kiln")
    penalties = List.filled(99, 0) + [5]
    year.change_film(json.object().put("penalties", penalties).put("workshops", [kiln]).finish())
    first = time.Date { year: 2098, month: 4, day: 1 }.day_number()
    for n in 0..172 { school.close(kiln, "{time.Date.from_day_number(first + n)}") }
    ann.plan(film, `{}`)

    school.allow(ann, 99)
    expect year.film_free_until() == "2099-03-02T16:00:00"
    school.allow(ann, 100)
    expect ann.forecast_price(film).json_at("free_until") == "null"
  })
}

test "a forecast comes true, and work is free at free_until but not a millisecond later"
    with scenarios {
  with_year(year => {
    Year { school, ann, film, .. } = year
    school.allow(ann, 8)
    year.change_film(`{"due":"2027-03-03T16:00"}`)
    ann.plan(film, `{"handed_in":"2027-03-04T10:00"}`)
    forecast = ann.forecast()
    expect year.film_free_until() == "2027-03-05T16:00:00"

    wait(day * 5)
    film_work = school.set_work(film, [ann.id])
    school.hand_in(film_work, forecast.text_at("projects.2.handed_in"))
    for path in [year.prints_work, film_work] { school.mark(path, 60) }
    expect ann.standing().json_at("total") == forecast.json_at("total")
    expect ann.placement() == days_spent(forecast)

    for (at, total) in [("16:00:00", "60.000000"), ("16:00:00.001", "59.000000")] {
      school.hand_in(film_work, "2027-03-05T{at}")
      expect ann.standing().json_at("total") == total
    }
  })
}

test "two projects' free time can rely on the same days, which go to the one that's due first"
    with scenarios {
  with_server(() => {
    school = open_school()
    ann = school.student_with("ann", late_days: 2)
    film = school.add_project("2098-03-03T16:00", 40, [5], title: "Film")
    prints = school.add_project("2098-03-03T16:00", 40, [5], title: "Prints")
    for project in [film, prints] { ann.plan(project, `{"mark":60}`) }
    expect ann.forecast().json_at("total") == "48.000000"
    for project in [film, prints] {
      expect ann.forecast_price(project).text_at("free_until") == "2098-03-05T16:00:00"
    }

    for project in [film, prints] {
      ann.plan(project, `{"handed_in":"2098-03-05T16:00","mark":60}`)
    }

    tied = ann.forecast()
    expect tied.json_at("total") == "44.000000"
    expect tied.text_at("projects.0.title") == "Film" and days_spent(tied) == [2, 0]

    school.extend(ann, film, 1)
    extended = ann.forecast()
    expect extended.json_at("total") == "46.000000" and days_spent(extended) == [2, 0]
    for at, (title, days_late) in [("Prints", 2), ("Film", 1)] {
      expect extended.text_at("projects.{at}.title") == title
      expect extended.int_at("projects.{at}.days_late") == days_late
    }
  })
}

test "free_until can be in the past for work that's in, and a closure moves it" with scenarios {
  with_studio(studio => {
    Studio { school, ann, kiln, pots, .. } = studio
    school.allow(ann, 2)
    _ = studio.hand_in("2026-11-02T12:00")
    open = ann.forecast_price(pots, "?days=3")
    expect open.json_at("cost") == "2.000000"
      and open.text_at("free_until") == "2026-11-04T16:00:00"

    school.close(kiln, "2026-11-04")
    closed = ann.forecast_price(pots, "?days=3")
    expect closed.json_at("cost") == "0.000000"
    expect closed.text_at("free_until") == "2026-11-05T16:00:00"
  })
}
