// Removing a student, on the real server.
import server/scenarios { Reply }
import ./main
import ./school { open_school, School, school_settings, User }

fn with_server(scene: fn()) { scenarios.run(main.main, settings: school_settings, scene) }

fn project_called(school: School, title: Str) -> Text {
  school.add_project("2026-11-02T16:00", 40, [5], title: title)
}

fn remove(school: School, student: User) -> Reply { school.admin.delete("/people/{student.id}") }

test "a student with solo work that's in can't be removed until a tutor deletes it" with scenarios {
  with_server(() => {
    school = open_school()
    (ann, pots) = (school.student_with("ann", late_days: 0), project_called(school, "Pots"))
    work = school.set_work(pots, [ann.id])
    school.hand_in(work, "2026-11-02T12:00")
    refusal = remove(school, ann)
    expect refusal.status() == 409
    expect refusal.text_at("message").contains("a tutor has to delete that work first")
    expect not refusal.contains(pots) and not refusal.contains("Pots")

    for mark in [30, 60] {
      school.mark(work, mark)
      expect remove(school, ann).body == refusal.body
    }

    _ = school.extend(ann, pots, 7)
    ann.plan(pots, `{"mark":70}`)
    (extensions, plan) = (ann.extensions().body, ann.plan_entries().body)
    again = remove(school, ann)
    expect again.status() == 409 and again.body == refusal.body
    expect ann.standing().json_at("total") == "24.000000"
    expect ann.extensions().body == extensions and ann.plan_entries().body == plan

    expect school.tutor.delete(work).status() == 204
    expect remove(school, ann).status() == 204
  })
}
