// The names that each price takes in its query, on the real server.
import server/scenarios { anonymous, Reply }
import ./main
import ./school { open_school, School, school_settings, User }

table Price | path: Str  | knows_mark: Bool {
  standing  | "projects" | true
  forecast  | "forecast" | false
}

// Ann has one late day, and her work isn't in. The scene is given the path of her price for it.
fn with_price(price: Price, scene: fn(School, User, Text)) {
  scenarios.run(main.main, settings: school_settings, () => {
    school = open_school()
    ann = school.student_with("ann", late_days: 1)
    pots = school.add_project("2098-03-03T16:00", 40, [5])
    _ = school.set_work(pots, [ann.id])
    scene(school, ann, "/students/{ann.id}/{price.path}/{pots}/another-day")
  })
}

fn expect_refused(reply: Reply, name: Str) {
  expect reply.status() == 400
  expect reply.text_at("error") == "bad_request" and reply.text_at("field") == name
  expect reply.text_at("message").starts_with("{name}: ")
}

test "a price refuses a mistyped name just as it does a bad value" with scenarios {
  price = each(Price.all)
  with_price(price, (school, ann, path) => {
    expect ann.client.get(path).json_at("cost") == "0.000000"
    expect ann.client.get("{path}?days=3").json_at("cost") == "4.000000"
    for (query, name) in [
      ("days=0", "days"),
      ("day=3", "day"),
      ("Days=3", "Days"),
      ("days=3&marks=5", "marks"),
    ] {
      expect_refused(ann.client.get("{path}?{query}"), name)
      expect_refused(school.tutor.get("{path}?{query}"), name)
      expect anonymous().get("{path}?{query}").status() == 401
    }

    with_mark = ann.client.get("{path}?days=3&mark=5")
    if price.knows_mark {
      expect with_mark.json_at("cost") == "2.000000"
    } else {
      expect_refused(with_mark, "mark")
    }

    expect anonymous().get("{path}?days=3&mark=5").status() == 401
    expect ann.client.get("/projects?day=3").status() == 200
  })
}
