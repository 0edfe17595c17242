// The stored data, and the rules that every change to it has to pass.
import error
import json { Json }
import time
import unicode
import server/private_rows { Private }
import server/saved_state { Tx }
import server/store
import ./calendar { SchoolTime }
import ./marks { Mark, Penalties, Weight }
import ./placement { Allowance }

pub type Role = student | tutor | technician | adviser

// Everyone but the administrator has one of these. A name and a role never change.
pub data Person { name: Text, role: Role, late_days: Allowance = 0 }
  where role is :student or late_days == 0

pub type Name = Text where not it.is_blank() and it.size <= 200

pub data Workshop { name: Name }

pub data WorkshopIndexes { name: store.Index<Text> }

pub WorkshopIndexes is store.Indexes<Text, Workshop> {
  fn add_keys(edit self, _id: Text, workshop: Workshop) {
    @name.add_unique(unicode.name_key(workshop.name))
  }
}

// Its key says it all: this workshop was closed on this date.
pub data Closure {}

pub type WorkshopIds = List<Text> where it.size <= 10

// Everyone in the school may see all of a project, so it's sent just as it's stored.
pub data Project is Json {
  title: Name,
  due: SchoolTime,
  weight: Weight,
  penalties: Penalties,
  workshops: WorkshopIds = [],  // the ones that it needs
}

pub data ProjectIndexes { workshop: store.Index<Text> }

pub ProjectIndexes is store.Indexes<Text, Project> {
  fn add_keys(edit self, _id: Text, project: Project) {
    for id in project.workshops { @workshop.add(id) }
  }
}

// All that's left of a project, so that its extensions can still be listed. Every deletion saves
// one, and so does the same whether or not there's an extension.
pub data DeletedProject { title: Name }

pub type StudentIds = List<Text> where 1 <= it.size <= 200

// One student's or one group's work for a project. The mark is the tutor's, before any penalty.
pub data Work { students: StudentIds, handed_in: SchoolTime? = none, mark: Mark? = none }
  where mark is none or handed_in is not none

pub data WorkIndexes { student: store.Index<Text>, student_and_project: store.Index<(Text, Text)> }

pub WorkIndexes is store.Indexes<(Text, Text), Work> {
  fn add_keys(edit self, key: (Text, Text), work: Work) {
    claim every id: Text {
      @student.has(id) == ((old @student).has(id) or work.students.has(id))
    }

    for id in work.students {
      @student.add(id)
      @student_and_project.add_unique((id, key.0))
    }
  }
}

pub type ExtensionDays = Int where 1 <= it <= 365
pub type Reason = Text where it.size <= 2_000

pub data Extension { days: ExtensionDays, reason: Reason = "" }

// What a student expects of one project. With neither field, it only says that they're taking it.
pub data PlanEntry { handed_in: SchoolTime? = none, mark: Mark? = none }

pub data PlanIndexes { project: store.Index<Text> }

pub PlanIndexes is store.Indexes<(Text, Text), Private<PlanEntry>> {
  fn add_keys(edit self, key: (Text, Text), _row: Private<PlanEntry>) { @project.add(key.1) }
}

pub type State {
  pub people: store.Table<Text, Person> = store.Table(),  // by member id
  pub workshops: store.Table<Text, Workshop, store.InMemory, WorkshopIndexes> = store.Table(),
  pub closures: store.Table<(Text, time.Date), Closure> = store.Table(),
  pub projects: store.Table<Text, Project, store.InMemory, ProjectIndexes> = store.Table(),
  pub deleted_projects: store.Table<Text, DeletedProject> = store.Table(),

  // By project, and then its own id.
  pub work: store.Table<(Text, Text), Work, store.InMemory, WorkIndexes> = store.Table(),

  // These two are by student and project. Only access.stet can look inside a row.
  pub extensions: store.Table<(Text, Text), Private<Extension>> = store.Table(),
  pub plans: store.Table<(Text, Text), Private<PlanEntry>, store.InMemory, PlanIndexes> =
    store.Table(),

  pub school_zone: Text? = none,  // the last that a start was given, such as Europe/London
}

pub State is store.Tables

pub fn State.role_of(self, id: Str) -> Role? { @people.get(id)?.role }

// Whether a technician has recorded that one of these workshops was closed on this day.
pub spec fn State.was_closed(self, workshops: [Text], day: Int) -> Bool {
  any workshop in workshops { @has_closure(workshop, day) }
}

spec fn State.has_closure(self, workshop: Text, day: Int) -> Bool {
  any date: time.Date {
    date.day_number() == day and @closures.row((workshop, date)) is not none
  }
}

// The days on which any of the project's workshops was closed, and no others.
pub spec fn State.are_closed_days(self, project: Project, days: Set<Int>) -> Bool {
  every day: Int { days.has(day) == @was_closed(project.workshops, day) }
}

pub fn State.closed_days(self, project: Project) -> Set<Int> {
  claim @are_closed_days(project, result)

  var days = Set<Int>()
  for workshop in project.workshops { days.extend(@closure_days(workshop)) }

  days
}

fn State.closure_days(self, workshop: Text) -> List<Int> {
  claim every day: Int { result.has(day) == @has_closure(workshop, day) }

  @closures.all().under(workshop).keys().map(key => key.1.day_number())
}

// The work with this key, if the student is one of those who are doing it.
pub spec fn State.own_work(self, student: Text, key: (Text, Text)) -> Work? {
  if @work.row(key) is some(work) and work.students.has(student) { work } else { none }
}

// All of a student's work and nobody else's, in the order that its projects were entered.
pub fn State.work_of(self, student: Text) -> List<((Text, Text), Work)> {
  claim every (key, work) in result { @own_work(student, key) == work }
  claim every key: (Text, Text) {
    if @own_work(student, key) is some(work) { result.has((key, work)) }
  }

  claim result.strictly_sorted((a, b) => a.0.0 < b.0.0)

  rows = @work.all_with_key(it => it.student, student).to_list()
  if any at in 1..rows.size { rows[at - 1].0.0 == rows[at].0.0 } {
    panic("a unique index keeps a student to one piece of work in each project")
  }

  rows
}

pub spec fn State.owes_work(self, student: Text, project: Text) -> Bool {
  any key: (Text, Text) {
    key.0 == project and @own_work(student, key) is some(work) and work.handed_in is none
  }
}

// The students who have work in this project with no hand-in, each once, in the order of their ids.
pub fn State.yet_to_hand_in(self, project: Text) -> List<Text> {
  claim every student: Text { result.has(student) == @owes_work(student, project) }
  claim result.strictly_sorted((a, b) => a < b)

  missing = @work.all().under(project).to_list().filter(((_, work)) => work.handed_in is none)
  students = missing.flat_map(((_, work)) => work.students)
  prove every student in students { @owes_work(student, project) }
  Set.of(students).keys().sorted()
}

// The projects in a student's plan, in the order that they were entered.
pub fn State.planned_projects(self, student: Text) -> List<Text> {
  claim every id: Text { result.has(id) == (@plans.row((student, id)) is not none) }
  claim result.strictly_sorted((a, b) => a < b)

  @plans.all().under(student).keys().map(key => key.1)
}

// A student's extensions, plan and solo work go with them, and their groups keep the rest. This
// fails if any of that solo work is in, and the change then has to fail too.
pub fn State.remove_person(edit self, id: Str) {
  @people.remove(id)
  _ = @extensions.remove_range(:under(id))
  _ = @plans.remove_range(:under(id))
  for (key, work) in @work.all_with_key(it => it.student, id).to_list() {
    match StudentIds.of(work.students.filter(student => @people.has(student))) {
      some(students) => @work.put(key, Work { ..work, students })
      none if work.handed_in is none => @work.remove(key)
      none => fail error.conflict(
        "that student is alone on work that's in, so a tutor has to delete that work first"
      )
    }
  }
}

// Whether all that happened to a piece of work is that it lost students who have left the school.
fn State.only_lost_leavers(self, was: Work?, now: Work?) -> Bool {
  work = was else return false
  staying = StudentIds.of(work.students.filter(id => @people.has(id)))
  now == staying.map(students => Work { ..work, students })
}

pub const database = saved_state.Database<State>.new()

// The administrator's role in the library's accounts. It gives none of the school's own roles.
pub const admin_role = 1

pub State is saved_state.Stored {
  keeps_members = true

  fn rules(before: State, after: State, edit tx: Tx) {
    // A new table won't compile until it's listed here.
    State {
      people,
      workshops,
      closures,
      projects,
      deleted_projects,
      work,
      extensions,
      plans,
      school_zone,
    } = after

    role = before.role_of(tx.user_id)

    kept_zone = tx.keeps_rule(
      "no user changes the school's zone, and it's never forgotten",
      school_zone == before.school_zone or (tx.user_id == "" and school_zone is not none),
    )
    proved require kept_zone

    by_admin = tx.role >= admin_role
    kept_people = tx.keeps_rule(
      "only the administrator changes people",
      people.all_changes(before.people, (_, _, _) => by_admin),
    )
    proved require kept_people

    kept_closures = tx.keeps_rule(
      "only technicians change workshops and closures",
      workshops.all_changes(before.workshops, (_, _, _) => role == :technician)
        and closures.all_changes(before.closures, (_, _, _) => role == :technician),
    )
    proved require kept_closures

    tx.guard_rule(
      "a workshop has at most 2,000 closed days",
      closures.all_changes(before.closures, ((id, _), _, _) => closures.count_under(id) <= 2_000),
      message: "That workshop has too many closed days.",
    )

    kept_marks = tx.keeps_rule(
      "only tutors change projects and work, except that a leaver is taken off",
      projects.all_changes(before.projects, (_, _, _) => role == :tutor)
        and work.all_changes(before.work, (_, was, now) => {
          role == :tutor or after.only_lost_leavers(was, now)
        }),
    )
    proved require kept_marks

    kept_hand_ins = tx.keeps_rule(
      "once work is in, only a tutor deletes it or changes its hand-in or mark",
      work.all_changes(before.work, (_, was, now) => {
        role == :tutor
          or was?.handed_in is none
          or (now?.handed_in == was?.handed_in and now?.mark == was?.mark)
      }),
    )
    proved require kept_hand_ins

    // Its closures would go with it, and those days would count as late again.
    tx.guard_rule(
      "a workshop stays while a project needs it",
      workshops.all_changes(before.workshops, (id, _, _) => {
        workshops.has(id) or projects.count_by(it => it.workshop, id) == 0
      }),
      message: "A project needs that workshop.",
    )

    tx.guard_rule(
      "a project stays while it has work",
      projects.all_changes(
        before.projects,
        (id, _, _) => projects.has(id) or work.count_under(id) == 0,
      ),
      message: "That project has work, which has to be deleted first.",
    )

    // With the two rules above, these keep a standing from meeting a project that isn't there, or
    // a workshop whose closures can't be recorded.
    kept_workshops_exist = tx.keeps_rule(
      "a project's workshops exist",
      projects.all_new_values(
        before.projects,
        row => row.workshops,
        ids => ids.all(id => workshops.has(id)),
      ),
    )
    proved require kept_workshops_exist

    kept_project_exists = tx.keeps_rule(
      "work is for a project that exists",
      work.all_changes(
        before.work,
        ((project, _), was, _) => was is not none or projects.has(project),
      ),
    )
    proved require kept_project_exists

    tx.guard_rule(
      "a student has work in at most 200 projects",
      work.all_new_values(
        before.work,
        row => row.students,
        students => {
          students.all(id => work.count_by(it => it.student, id) <= 200)
        },
      ),
      message: "A student has too many projects.",
    )

    kept_extensions = tx.keeps_rule(
      "only advisers change extensions, though one goes with its student",
      extensions.all_changes(before.extensions, ((student, _), _, new) => {
        role == :adviser or (new is none and not people.has(student))
      }),
    )
    proved require kept_extensions

    // Its owner decides who can read it.
    kept_owner = tx.keeps_rule(
      "an extension belongs to the student whom it's for",
      extensions.all_changes(before.extensions, ((student, _), _, new) => {
        new is none or new?.owner == student
      }),
    )
    proved require kept_owner

    // A reason may be medical.
    kept_none_for_leavers = tx.keeps_rule(
      "no extension outlasts its student",
      people.all_changes(before.people, (id, _, _) => {
        people.has(id) or extensions.count_under(id) == 0
      })
        and extensions.all_changes(before.extensions, ((student, _), _, new) => {
          new is none or people.has(student)
        }),
    )
    proved require kept_none_for_leavers

    // With the next rule, this gives every extension a title.
    kept_granted = tx.keeps_rule(
      "an extension is granted for a project that exists",
      extensions.all_changes(before.extensions, ((_, project), _, new) => {
        new is none or projects.has(project)
      }),
    )
    proved require kept_granted

    kept_titles = tx.keeps_rule(
      "a project's last title is saved as it's deleted, and then left alone",
      projects.all_changes(before.projects, (id, was, now) => {
        now is not none or deleted_projects.get(id)?.title == was?.title
      })
        and deleted_projects.all_changes(before.deleted_projects, (id, _, _) => {
          before.projects.has(id) and not projects.has(id)
        }),
    )
    proved require kept_titles

    kept_plans = tx.keeps_rule(
      "only a student changes their plan, though an entry goes with its project or its student",
      plans.all_changes(before.plans, ((student, project), _, new) => {
        (role == :student and tx.user_id == student)
          or (new is none and not (projects.has(project) and people.has(student)))
      }),
    )
    proved require kept_plans

    // With the next rule, this keeps a forecast from meeting an entry that it can't use.
    kept_entries = tx.keeps_rule(
      "a plan's entry belongs to its student, and is for a project that exists",
      plans.all_changes(before.plans, ((student, project), _, new) => {
        new is none or (new?.owner == student and projects.has(project))
      }),
    )
    proved require kept_entries

    // This has no message, since a refusal would tell the tutor of a plan.
    tx.guard_rule(
      "no plan's entry outlasts its project or its student",
      projects.all_changes(before.projects, (id, _, _) => {
        projects.has(id) or plans.count_by(it => it.project, id) == 0
      })
        and people.all_changes(before.people, (id, _, _) => {
          people.has(id) or plans.count_under(id) == 0
        }),
    )

    tx.guard_rule(
      "a plan has at most 200 projects",
      plans.all_changes(before.plans, ((student, _), _, _) => plans.count_under(student) <= 200),
      message: "That plan has too many projects.",
    )
  }
}
