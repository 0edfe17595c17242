// What the tables say about roles, closed days, work and plans.
part of state

pub fn State.role_of(self, id: Str) -> Role? { @people.get(id)?.role }

// The project that a piece of work or a plan's entry is for.
pub fn State.project_in_use(self, id: Str) -> Project {
  @projects.get(id) else panic("no work or plan outlasts its project")
}

// Whether a technician has recorded that one of these workshops was closed on this day.
pub spec fn State.was_closed(self, workshops: [Text], day: Int) -> Bool {
  any workshop in workshops { @has_closure(workshop, day) }
}

spec fn State.has_closure(self, workshop: Text, day: Int) -> Bool {
  any date: time.Date {
    date.day_number() == day and @closures.row((workshop, date)) is not none
  }
}

// The days on which any of the project's workshops was closed, and no others.
pub spec fn State.are_closed_days(self, project: Project, days: Set<Int>) -> Bool {
  every day: Int { days.has(day) == @was_closed(project.workshops, day) }
}

pub fn State.closed_days(self, project: Project) -> Set<Int> {
  claim @are_closed_days(project, result)

  var days = Set<Int>()
  for workshop in project.workshops { days.extend(@closure_days(workshop)) }

  days
}

fn State.closure_days(self, workshop: Text) -> List<Int> {
  claim every day: Int { result.has(day) == @has_closure(workshop, day) }

  @closures.all().under(workshop).keys().map(key => key.1.day_number())
}

// The work with this key, if the student is one of those who are doing it.
pub spec fn State.own_work(self, student: Text, key: (Text, Text)) -> Work? {
  if @work.row(key) is some(work) and work.students.has(student) { work } else { none }
}

// All of a student's work and nobody else's, in the order that its projects were entered.
pub fn State.work_of(self, student: Text) -> List<((Text, Text), Work)> {
  claim every (key, work) in result { @own_work(student, key) == work }
  claim every key: (Text, Text) {
    if @own_work(student, key) is some(work) { result.has((key, work)) }
  }

  claim result.strictly_sorted((a, b) => a.0.0 < b.0.0)

  rows = @work.all_with_key(it => it.student, student).to_list()
  if any at in 1..rows.size { rows[at - 1].0.0 == rows[at].0.0 } {
    panic("a unique index keeps a student to one piece of work in each project")
  }

  rows
}

pub spec fn State.owes_work(self, student: Text, project: Text) -> Bool {
  any key: (Text, Text) {
    key.0 == project and @own_work(student, key) is some(work) and work.handed_in is none
  }
}

// The students who have work in this project with no hand-in, each once, in the order of their ids.
pub fn State.yet_to_hand_in(self, project: Text) -> List<Text> {
  claim every student: Text { result.has(student) == @owes_work(student, project) }
  claim result.strictly_sorted((a, b) => a < b)

  missing = @work.all().under(project).to_list().filter(((_, work)) => work.handed_in is none)
  students = missing.flat_map(((_, work)) => work.students)
  prove every student in students { @owes_work(student, project) }
  Set.of(students).keys().sorted()
}

// The projects in a student's plan, in the order that they were entered.
pub fn State.planned_projects(self, student: Text) -> List<Text> {
  claim every id: Text { result.has(id) == (@plans.row((student, id)) is not none) }
  claim result.strictly_sorted((a, b) => a < b)

  @plans.all().under(student).keys().map(key => key.1)
}
