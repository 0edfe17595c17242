// Forecasts, on the real server. Its clock starts on 2027-03-01.
import json
import server/scenarios { Reply }
import ./helpers/school { days_spent }
import ./helpers/year { with_year, Year }

// The hand-in of the project at this place in a forecast, and where it's from.
fn hand_in_at(forecast: Reply, at: Int) -> Text {
  line = "projects.{at}"
  "{forecast.text_at("{line}.handed_in")} {forecast.text_at("{line}.handed_in_from")}"
}

fn mark_at(forecast: Reply, at: Int) -> Text {
  "{forecast.json_at("projects.{at}.mark")} {forecast.text_at("projects.{at}.mark_from")}"
}

test "with no plan, a forecast gives unmarked work the student's mean mark, and late days"
    with scenarios {
  with_year(year => {
    forecast = year.ann.forecast()
    expect hand_in_at(forecast, 1) == "2026-12-11T12:00:00 tutor"
    expect mark_at(forecast, 0) == "60.00 tutor" and mark_at(forecast, 1) == "60.00 assumed"
    expect days_spent(forecast) == [1, 4] and forecast.int_at("late_days_left") == 0
    expect forecast.json_at("total") == "35.000000"
    expect year.ann.forecast_price(year.film).status() == 404
  })
}

test "a planned project is forecast at its deadline, and the standing doesn't change"
    with scenarios {
  with_year(year => {
    Year { ann, film, .. } = year
    standing = ann.standing()
    ann.plan(film, `{"mark":70}`)
    forecast = ann.forecast()
    expect hand_in_at(forecast, 2) == "2098-03-03T16:00:00 assumed"
    expect forecast.json_at("total") == "63.000000"
    expect forecast.json_at("weight_marked") == "100.00"
    for (query, cost) in [("", "1.000000"), ("?days=2", "3.000000")] {
      price = ann.forecast_price(film, query)
      expect price.json_at("cost") == cost and price.text_at("free_until") == "2098-03-03T16:00:00"
    }

    expect ann.standing().body == standing.body
    expect standing.json_at("total") == "12.000000" and standing.int_at("late_days_left") == 3
  })
}

const late_film = `{"handed_in":"2098-03-05T10:00","mark":70}`

test "a late hand-in that's planned takes days from other work" with scenarios {
  with_year(year => {
    Year { school, ann, film, .. } = year
    ann.plan(film, late_film)
    expect hand_in_at(ann.forecast(), 2) == "2098-03-05T10:00:00 plan"
    expect days_spent(ann.forecast()) == [0, 4, 1]
    expect ann.forecast().json_at("total") == "60.000000"
    expect ann.forecast_price(film).json_at("cost") == "2.000000"
    expect year.film_free_until() == "2098-03-05T16:00:00"

    school.allow(ann, 10)
    expect ann.forecast().json_at("total") == "64.000000"
    expect ann.forecast().int_at("late_days_left") == 2
    expect year.film_free_until() == "2098-03-07T16:00:00"

    school.allow(ann, 0)
    year.change_film(`{"penalties":[10,0]}`)
    expect ann.forecast().json_at("total") == "50.000000"
    expect ann.forecast_price(film).json_at("free_until") == "null"
  })
}

test "a forecast allows for an end-of-day deadline, closures to come and an extension"
    with scenarios {
  with_year(year => {
    Year { school, ann, film, .. } = year
    ann.plan(film, late_film)
    school.allow(ann, 10)
    kiln = school.add_workshop("Kiln")
    year.change_film(json.object().put("due", "2098-03-03T23:59").put("workshops", [kiln]).finish())
    for date in ["2098-03-05", "2098-03-09"] { school.close(kiln, date) }
    expect ann.forecast().int_at("projects.2.days_late") == 1
    expect year.film_free_until() == "2098-03-10T00:00:00"

    school.extend(ann, film, 2)
    expect ann.forecast().int_at("projects.2.days_late") == 0
    expect year.film_free_until() == "2098-03-11T00:00:00"
  })
}

test "what a tutor enters overrides an entry, but doesn't alter it" with scenarios {
  with_year(year => {
    Year { school, ann, prints, film, .. } = year
    ann.plan(prints, `{"handed_in":"2026-12-07T12:00","mark":80}`)
    ann.plan(film, `{}`)
    planned = ann.forecast()
    expect planned.int_at("projects.1.days_late") == 4 and planned.json_at("total") == "67.000000"
    expect mark_at(planned, 1) == "80.00 plan" and mark_at(planned, 2) == "60.00 assumed"

    expect school.tutor.patch(year.prints_work, `{"mark":55.55}`).status() == 200
    marked = ann.forecast()
    expect mark_at(marked, 1) == "55.55 tutor" and mark_at(marked, 2) == "57.77 assumed"
    expect marked.json_at("total") == "56.328000"
    expect ann.plan_entries().json_at("items.0.mark") == "80.00"
  })
}

test "a planned time that has passed gives way to now" with scenarios {
  with_year(year => {
    Year { ann, film, .. } = year
    ann.plan(film, `{"mark":70}`)
    ann.plan(film, `{"handed_in":"2026-12-01T12:00"}`)
    hand_in = hand_in_at(ann.forecast(), 2)
    expect hand_in.starts_with("2027-03-01T09:00:") and hand_in.ends_with(" assumed")
    expect mark_at(ann.forecast(), 2) == "60.00 assumed"
  })
}

test "a student with no marks is forecast 100, even for a deadline that's extended past 2099"
    with scenarios {
  with_year(year => {
    bob = year.school.student("bob")
    expect days_spent(bob.forecast()).is_empty()
    bob.plan(year.film, `{}`)
    expect mark_at(bob.forecast(), 0) == "100.00 assumed"

    year.change_film(`{"due":"2099-12-31T23:59:59.999"}`)
    year.school.extend(year.ann, year.film, 365)
    year.ann.plan(year.film, `{}`)
    expect hand_in_at(year.ann.forecast(), 2) == "2100-12-31T23:59:59.999 assumed"
    expect year.film_free_until() == "2101-01-01T00:00:00"
  })
}
