// The year that the tests of plans, forecasts and the forecast's price start from.
import json
import ./school { open_school, School, User, with_server }

pub data Year { school: School, ann: User, pots: Text, prints: Text, film: Text, prints_work: Text }

// Ann's Pots were two days late, and got 60. Her Prints were four days late, and aren't marked. She
// has no work in Film, which is due in 2098.
pub fn with_year(scene: fn(Year)) {
  with_server(() => {
    school = open_school()
    ann = school.student("ann")
    pots = school.add_project("2026-11-02T16:00", 20, [5])
    prints = school.add_project("2026-12-07T16:00", 40, [5])
    film = school.add_project("2098-03-03T16:00", 40, [5])
    (pots_work, prints_work) = (school.set_work(pots, [ann.id]), school.set_work(prints, [ann.id]))
    school.hand_in(pots_work, "2026-11-04T12:00")
    school.mark(pots_work, 60)
    school.hand_in(prints_work, "2026-12-11T12:00")
    scene(Year { school, ann, pots, prints, film, prints_work })
  })
}

// Adds Bob to Ann's group for Prints.
pub fn Year.add_bob(self) -> User {
  bob = @school.student("bob")
  group = json.object().put("students", [@ann.id, bob.id]).finish()
  expect @school.tutor.patch(@prints_work, group).status() == 200
  bob
}

pub fn Year.change_film(self, changes: Str) {
  expect @school.tutor.patch("/projects/{@film}", changes).status() == 200
}

pub fn Year.film_free_until(self) -> Text { @ann.forecast_price(@film).text_at("free_until") }
