// The list of overdue work, on the real server.
import json { Json }
import server/scenarios { anonymous, move_clock, TestClient }
import ./helpers/school { open_school, School, set_clock, User, with_server }

data Term {
  school: School,
  ann: User,
  bob: User,
  cy: User,
  kiln: Text,
  pots: Text,
  prints: Text,
  group_work: Text,
}

// It's 2027-01-13T10:00. Bob and Ann's Pots aren't in, nor are Cy's Prints, and Ann's Film isn't
// due yet.
fn with_term(scene: fn(Term)) {
  with_server(() => {
    set_clock("2027-01-13T10:00")
    school = open_school()
    (ann, bob, cy) = (school.student("Ann"), school.student("Bob"), school.student("Cy"))
    kiln = school.add_workshop("Kiln")
    pots = school.add_project("2027-01-08T16:00", 20, [5], [kiln], title: "Pots")
    prints = school.add_project("2027-01-11T23:59", 20, [5], title: "Prints")
    film = school.add_project("2027-02-01T16:00", 20, [5], title: "Film")
    group_work = school.set_work(pots, [bob.id, ann.id])
    school.hand_in(school.set_work(pots, [cy.id]), "2027-01-11T09:00")
    _ = school.set_work(prints, [cy.id])
    _ = school.set_work(film, [ann.id])
    scene(Term { school, ann, bob, cy, kiln, pots, prints, group_work })
  })
}

// Each item on a page, as its name, its title and its days late.
fn chased(client: TestClient, query: Str = "") -> List<Text> {
  listing = json.parse(client.get("/overdue{query}").body)
  listing.at("items").items().map(item => {
    "{item.at("name").text()} {item.at("title").text()} {item.at("days_late").int()}"
  })
}

const at_first: List<Text> = ["Ann Pots 5", "Bob Pots 5", "Cy Prints 2"]

data Item is Json {
  student: Text,
  name: Text,
  project: Text,
  title: Text,
  due: Text,
  days_late: Int,
}

test "tutors and advisers see each student whose work is late and not in" with scenarios {
  with_term(term => {
    Term { school, ann, bob, cy, pots, prints, .. } = term
    anns = Item {
      student: ann.id,
      name: "Ann",
      project: pots,
      title: "Pots",
      due: "2027-01-08T16:00:00",
      days_late: 5,
    }

    cys = Item {
      student: cy.id,
      name: "Cy",
      project: prints,
      title: "Prints",
      due: "2027-01-11T23:59:00",
      days_late: 2,
    }

    items = json.encode([anns, Item { ..anns, student: bob.id, name: "Bob" }, cys])
    for client in [school.tutor, school.adviser] {
      expect client.get("/overdue").body == `{"items":` + items + `,"next":null}`
    }
  })
}

test "closed days don't make work overdue" with scenarios {
  with_term(term => {
    for date in ["2027-01-09", "2027-01-10"] { term.school.close(term.kiln, date) }
    expect chased(term.school.tutor) == ["Ann Pots 3", "Bob Pots 3", "Cy Prints 2"]

    for day in 8..=13 { term.school.close(term.kiln, "2027-01-{day.zero_pad(2)}") }
    expect chased(term.school.tutor) == ["Cy Prints 2"]
  })
}

test "work that's due by the end of a day isn't overdue until after midnight" with scenarios {
  with_term(term => {
    scenarios.host("server").set_clock_speed(0)  // so that it's midnight exactly
    set_clock("2027-01-12T00:00")
    expect chased(term.school.tutor) == ["Ann Pots 4", "Bob Pots 4"]

    for step in [1ms, 1m - 1ms] {
      move_clock(step)
      expect chased(term.school.tutor) == ["Ann Pots 4", "Bob Pots 4", "Cy Prints 1"]
    }
  })
}

test "a hand-in takes a group off the list, and late days or a plan don't" with scenarios {
  with_term(term => {
    Term { school, ann, pots, group_work, .. } = term
    ann.plan(pots, `{"handed_in":"2027-01-08T12:00"}`)
    for late_days in [5, 0, 100] {
      school.allow(ann, late_days)
      school.hand_in(group_work, "2027-01-13T09:00")
      expect chased(school.tutor) == ["Cy Prints 2"]

      expect school.tutor.patch(group_work, `{"handed_in":null}`).status() == 200
      expect chased(school.tutor) == at_first
    }
  })
}

test "an adviser's overdue list has the figures in the student's standing" with scenarios {
  with_term(term => {
    Term { school, ann, .. } = term
    school.extend(ann, term.pots, 2)
    expect chased(school.adviser) == ["Ann Pots 3", "Bob Pots 5", "Cy Prints 2"]
    expect school.adviser.get("/overdue").text_at("items.0.due") == "2027-01-10T16:00:00"

    // The first of these is inside her extension, so it only helps Bob.
    for date in ["2027-01-09", "2027-01-11"] { school.close(term.kiln, date) }
    expect chased(school.adviser) == ["Ann Pots 2", "Bob Pots 3", "Cy Prints 2"]
    for field in ["due", "days_late"] {
      expect school.adviser.get("/overdue").json_at("items.0.{field}")
        == ann.standing().json_at("projects.0.{field}")
    }

    school.extend(ann, term.pots, 5)
    expect chased(school.adviser) == ["Bob Pots 3", "Cy Prints 2"]
    expect chased(school.adviser, "?limit=1") == ["Bob Pots 3"]
  })
}

test "an extension changes no byte of a tutor's overdue list, even if the student isn't late"
    with scenarios {
  with_term(term => {
    paths = [1, 2, 3].map(limit => "/overdue?limit={limit}")
    before = paths.map(path => term.school.tutor.get(path).body)
    for days in [2, 365] {
      term.school.extend(term.ann, term.pots, days)
      expect paths.map(path => term.school.tutor.get(path).body) == before
    }
  })
}

test "a page of overdue work can end in the middle of a group" with scenarios {
  with_term(term => {
    tutor = term.school.tutor
    var query = "?limit=1"
    for at, item in at_first {
      if at > 0 {
        query = "?limit=1&from={tutor.get("/overdue{query}").text_at("next")}"
      }

      expect chased(tutor, query) == [item]
    }

    expect tutor.get("/overdue{query}").json_at("next") == "null"
    expect tutor.get("/overdue?limit=3").json_at("next") == "null"
    for limit in [0, 201] { expect tutor.get("/overdue?limit={limit}").status() == 400 }
  })
}

test "overdue work is in the order of the projects and the people, and of nothing else"
    with scenarios {
  with_term(term => {
    Term { school, ann, bob, cy, .. } = term
    abe = school.student("Abe")
    essay = school.add_project("2027-01-01T16:00", 20, [5], title: "Essay")
    for group in [[abe.id, bob.id], [cy.id, ann.id]] { _ = school.set_work(essay, group) }
    expect chased(school.tutor)
      == at_first + ["Ann Essay 12", "Bob Essay 12", "Cy Essay 12", "Abe Essay 12"]
  })
}

test "the next page skips nobody when the last one's student or project has gone" with scenarios {
  with_term(term => {
    Term { school, ann, pots, group_work, .. } = term
    after_ann = "?from={school.tutor.get("/overdue?limit=1").text_at("next")}"
    expect school.remove(ann).status() == 204
    expect chased(school.tutor, after_ann) == ["Bob Pots 5", "Cy Prints 2"]

    cys_work = school.tutor.get("/projects/{pots}/work").text_at("items.1.id")
    for path in [group_work, "/projects/{pots}/work/{cys_work}", "/projects/{pots}"] {
      expect school.tutor.delete(path).status() == 204
    }

    expect chased(school.tutor, after_ann) == ["Cy Prints 2"]
  })
}

test "a cursor that isn't the overdue list's gets its first page" with scenarios {
  with_term(term => {
    tutor = term.school.tutor
    for cursor in ["", "z", "z.z", "z.z.z", tutor.get("/projects?limit=1").text_at("next")] {
      expect chased(tutor, "?from={cursor}") == at_first
    }
  })
}

test "a student who leaves isn't overdue, and nor is anyone once the deadlines move"
    with scenarios {
  with_term(term => {
    Term { school, bob, pots, prints, .. } = term
    expect school.remove(bob).status() == 204
    expect chased(school.tutor) == ["Ann Pots 5", "Cy Prints 2"]

    for id in [pots, prints] {
      expect school.tutor.patch("/projects/{id}", `{"due":"2027-01-20T16:00"}`).status() == 200
    }

    expect school.tutor.get("/overdue").body == `{"items":[],"next":null}`
  })
}

test "nobody but tutors and advisers sees who is overdue" with scenarios {
  with_term(term => {
    for client in [term.ann.client, term.school.technician, term.school.admin] {
      expect client.get("/overdue").status() == 403
    }

    expect anonymous().get("/overdue").status() == 401
  })
}
