// The rules that every change to the tables has to pass, by subject. A `keeps_rule` is proved of
// every route, and a `guard_rule` is only checked as the server runs.
part of state

pub State is saved_state.Stored {
  keeps_members = true

  fn rules(before: State, after: State, edit tx: Tx) {
    // A new table won't compile until it's listed here, as a reminder to give it rules.
    State {
      people,
      workshops: _,
      closures: _,
      projects: _,
      deleted_projects: _,
      work: _,
      extensions: _,
      plans: _,
      school_zone,
    } = after

    kept_zone = tx.keeps_rule(
      "no user changes the school's zone, and it's never forgotten",
      school_zone == before.school_zone or (tx.user_id == "" and school_zone is not none),
    )
    proved require kept_zone

    by_admin = tx.role >= admin_role
    kept_people = tx.keeps_rule(
      "only the administrator changes people",
      people.all_changes(before.people, (_, _, _) => by_admin),
    )
    proved require kept_people

    role = before.role_of(tx.user_id)

    // Each route has to prove these groups' `proved require` lines too. They're only passed on to
    // the routes while this function has such a line of its own.
    workshop_rules(before, after, role, edit tx)
    project_rules(before, after, role, edit tx)
    work_rules(before, after, role, edit tx)
    extension_rules(before, after, role, edit tx)
    plan_rules(before, after, role, edit tx)
  }
}

fn workshop_rules(before: State, after: State, role: Role?, edit tx: Tx) {
  State { workshops, closures, projects, .. } = after

  kept_closures = tx.keeps_rule(
    "only technicians change workshops and closures",
    workshops.all_changes(before.workshops, (_, _, _) => role == :technician)
      and closures.all_changes(before.closures, (_, _, _) => role == :technician),
  )
  proved require kept_closures

  tx.guard_rule(
    "a workshop has at most 2,000 closed days",
    closures.all_changes(before.closures, ((id, _), _, _) => closures.count_under(id) <= 2_000),
    message: "That workshop has too many closed days.",
  )

  // Its closures would go with it, and those days would count as late again.
  tx.guard_rule(
    "a workshop stays while a project needs it",
    workshops.all_changes(before.workshops, (id, _, _) => {
      workshops.has(id) or projects.count_by(it => it.workshop, id) == 0
    }),
    message: "A project needs that workshop.",
  )
}

fn project_rules(before: State, after: State, role: Role?, edit tx: Tx) {
  State { workshops, projects, deleted_projects, work, .. } = after

  kept_projects_and_work = tx.keeps_rule(
    "only tutors change projects and work, except that a leaver is taken off",
    projects.all_changes(before.projects, (_, _, _) => role == :tutor)
      and work.all_changes(before.work, (_, was, now) => {
        role == :tutor or after.only_lost_leavers(was, now)
      }),
  )
  proved require kept_projects_and_work

  // A standing looks up the project of each piece of work.
  tx.guard_rule(
    "a project stays while it has work",
    projects.all_changes(
      before.projects,
      (id, _, _) => projects.has(id) or work.count_under(id) == 0,
    ),
    message: "That project has work, which has to be deleted first.",
  )

  // Otherwise a project could need a workshop whose closures can't be recorded.
  kept_workshops_exist = tx.keeps_rule(
    "a project's workshops exist",
    projects.all_new_values(
      before.projects,
      row => row.workshops,
      ids => ids.all(id => workshops.has(id)),
    ),
  )
  proved require kept_workshops_exist

  // An extension outlasts its project, and is still listed with a title.
  kept_titles = tx.keeps_rule(
    "a project's last title is saved as it's deleted, and then left alone",
    projects.all_changes(before.projects, (id, was, now) => {
      now is not none or deleted_projects.get(id)?.title == was?.title
    })
      and deleted_projects.all_changes(before.deleted_projects, (id, _, _) => {
        before.projects.has(id) and not projects.has(id)
      }),
  )
  proved require kept_titles
}

// Whether all that happened to a piece of work is that it lost students who have left the school.
fn State.only_lost_leavers(self, was: Work?, now: Work?) -> Bool {
  work = was else return false
  staying = StudentIds.of(work.students.filter(id => @people.has(id)))
  now == staying.map(students => Work { ..work, students })
}

fn work_rules(before: State, after: State, role: Role?, edit tx: Tx) {
  State { projects, work, .. } = after

  kept_hand_ins = tx.keeps_rule(
    "once work is in, only a tutor deletes it or changes its hand-in or mark",
    work.all_changes(before.work, (_, was, now) => {
      role == :tutor
        or was?.handed_in is none
        or (now?.handed_in == was?.handed_in and now?.mark == was?.mark)
    }),
  )
  proved require kept_hand_ins

  // A standing looks up the project of each piece of work.
  kept_project_exists = tx.keeps_rule(
    "work is for a project that exists",
    work.all_changes(
      before.work,
      ((project, _), was, _) => was is not none or projects.has(project),
    ),
  )
  proved require kept_project_exists

  tx.guard_rule(
    "a student has work in at most 200 projects",
    work.all_new_values(
      before.work,
      row => row.students,
      students => {
        students.all(id => work.count_by(it => it.student, id) <= 200)
      },
    ),
    message: "A student has too many projects.",
  )
}

fn extension_rules(before: State, after: State, role: Role?, edit tx: Tx) {
  State { people, projects, extensions, .. } = after

  kept_extensions = tx.keeps_rule(
    "only advisers change extensions, though one goes with its student",
    extensions.all_changes(before.extensions, ((student, _), _, new) => {
      role == :adviser or (new is none and not people.has(student))
    }),
  )
  proved require kept_extensions

  // Its owner decides who can read it.
  kept_owner = tx.keeps_rule(
    "an extension belongs to the student whom it's for",
    extensions.all_changes(before.extensions, ((student, _), _, new) => {
      new is none or new?.owner == student
    }),
  )
  proved require kept_owner

  // A reason may be medical.
  kept_none_for_leavers = tx.keeps_rule(
    "no extension outlasts its student",
    people.all_changes(before.people, (id, _, _) => {
      people.has(id) or extensions.count_under(id) == 0
    })
      and extensions.all_changes(before.extensions, ((student, _), _, new) => {
        new is none or people.has(student)
      }),
  )
  proved require kept_none_for_leavers

  // A list of extensions shows each one's title, which comes from its project.
  kept_granted = tx.keeps_rule(
    "an extension is granted for a project that exists",
    extensions.all_changes(before.extensions, ((_, project), _, new) => {
      new is none or projects.has(project)
    }),
  )
  proved require kept_granted
}

fn plan_rules(before: State, after: State, role: Role?, edit tx: Tx) {
  State { people, projects, plans, .. } = after

  kept_plans = tx.keeps_rule(
    "only a student changes their plan, though an entry goes with its project or its student",
    plans.all_changes(before.plans, ((student, project), _, new) => {
      (role == :student and tx.user_id == student)
        or (new is none and not (projects.has(project) and people.has(student)))
    }),
  )
  proved require kept_plans

  // A forecast reads each entry as its student, and looks up its project.
  kept_entries = tx.keeps_rule(
    "a plan's entry belongs to its student, and is for a project that exists",
    plans.all_changes(before.plans, ((student, project), _, new) => {
      new is none or (new?.owner == student and projects.has(project))
    }),
  )
  proved require kept_entries

  // This has no message, since a refusal would tell the tutor of a plan.
  tx.guard_rule(
    "no plan's entry outlasts its project or its student",
    projects.all_changes(before.projects, (id, _, _) => {
      projects.has(id) or plans.count_by(it => it.project, id) == 0
    })
      and people.all_changes(before.people, (id, _, _) => {
        people.has(id) or plans.count_under(id) == 0
      }),
  )

  tx.guard_rule(
    "a plan has at most 200 projects",
    plans.all_changes(before.plans, ((student, _), _, _) => plans.count_under(student) <= 200),
    message: "That plan has too many projects.",
  )
}
