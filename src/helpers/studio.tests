// A school with one student and one project, for tests of a single piece of work.
import server/scenarios { Reply }
import ./school { open_school, School, User, with_server }

pub data Studio { school: School, ann: User, kiln: Text, pots: Text, work: Text }

// Ann has no late days. Her Pots have weight 40, lose 5 marks a day, need the Kiln and aren't in.
pub fn with_studio(due: Str = "2026-11-02T16:00", scene: fn(Studio)) {
  with_server(() => {
    school = open_school()
    (ann, kiln) = (school.student_with("ann", late_days: 0), school.add_workshop("Kiln"))
    pots = school.add_project(due, 40, [5], [kiln], title: "Pots")
    scene(Studio { school, ann, kiln, pots, work: school.set_work(pots, [ann.id]) })
  })
}

// Her work gets a mark of 60. This returns her standing.
pub fn Studio.hand_in(self, at: Str) -> Reply {
  @school.hand_in(@work, at)
  @school.mark(@work, 60)
  @ann.standing()
}
