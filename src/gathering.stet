// Gathers what the tables say about one student's projects. The spec functions say what that is in
// terms of the stored rows, and the claims on a standing and a price start from them.
import ./access { granted, Student }
import ./calendar { ms_of, SchoolTime }
import ./lateness { closed_days_are_free, day_length, real_days_late, Time }
import ./marks { Mark }
import ./standing { Assignment }
import ./state { Project, State, Work }

// These are the student's projects, each once, in the order that they are due for that student.
pub spec fn are_assignments(state: State, student: Text, now: Int, list: [Assignment]) -> Bool {
  every it in list {
    has_work(state, student, it) and has_terms(state, student, now, it)
  }
    and misses_no_work(state, student, list)
    and list.strictly_sorted((a, b) => is_due_before(a, b))
}

// The hand-in and the mark are those of the student's own work.
pub spec fn has_work(state: State, student: Text, it: Assignment) -> Bool {
  any key: (Text, Text) {
    state.own_work(student, key) is some(work) and shows(it, key, work)
  }
}

pub spec fn misses_no_work(state: State, student: Text, list: [Assignment]) -> Bool {
  every key: (Text, Text) {
    if state.own_work(student, key) is some(work) {
      any it in list { shows(it, key, work) }
    }
  }
}

spec fn shows(it: Assignment, key: (Text, Text), work: Work) -> Bool {
  it.project == key.0 and it.has_entry(work.handed_in?.ms(), work.mark)
}

// The rest comes from the project, its closures and the student's own extension.
pub spec fn has_terms(state: State, student: Text, now: Int, it: Assignment) -> Bool {
  project = state.projects.row(it.project) else return false
  it.title == project.title
    and it.weight == project.weight
    and it.penalties == project.penalties
    and it.extension_days == days_granted(state, student, it.project)
    and ms_of(it.due) == project.due.ms() + it.extension_days * day_length
    and is_lateness(state, project, ms_of(it.due), it.clock_stops(now), it.days_late)
}

pub spec fn days_granted(state: State, student: Text, project: Text) -> Int {
  if granted(state.extensions, student, project) is some(extension) {
    Int(extension.days)
  } else {
    0
  }
}

// Work is `days` late, with the clock stopped on just the days when its workshops were closed.
pub spec fn is_lateness(
  state: State,
  project: Project,
  due: Int,
  handed_in: Int,
  days: Int,
) -> Bool {
  any closed: Set<Int> {
    state.are_closed_days(project, closed) and days == real_days_late(due, handed_in, closed)
  }
}

// Any set of the project's closed days gives the same lateness.
pub proof fn lateness_is_settled(
  state: State,
  project: Project,
  due: Int,
  handed_in: Int,
  closed: Set<Int>,
) {
  require state.are_closed_days(project, closed)
  claim every days: Int {
    is_lateness(state, project, due, handed_in, days)
      == (days == real_days_late(due, handed_in, closed))
  }
}

// Work that was due by the end of a day isn't late, if a workshop that it needs was closed on every
// day from then until it came in. A standing, a price and a tutor's list all claim `is_lateness`.
pub proof fn closed_since_due_is_on_time(
  state: State,
  project: Project,
  due: Time,
  handed_in: Time,
  days: Int,
) {
  require is_lateness(state, project, due, handed_in, days)
  require due % day_length >= (23 * 60 + 59) * 60_000
  require every day in due / day_length + 1..handed_in.ceil_div(day_length) {
    state.was_closed(project.workshops, day)
  }

  claim days == 0

  // The clock starts at midnight, and all of the time from then on is closed.
  prove every closed: Set<Int> {
    if state.are_closed_days(project, closed) { real_days_late(due, handed_in, closed) == 0 }
  } by {
    midnight = (due / day_length + 1) * day_length
    if midnight <= handed_in { closed_days_are_free(due, midnight, handed_in, closed) }
  }
}

// Ids rise, so the project that was entered first wins a tie.
pub spec fn is_due_before(a: Assignment, b: Assignment) -> Bool {
  ms_of(a.due) < ms_of(b.due) or (ms_of(a.due) == ms_of(b.due) and a.project < b.project)
}

// What the tables say of one of a student's projects. The hand-in and the mark are a tutor's.
pub data Known {
  project: Text,
  extension_days: Int,
  due: Time,  // with the extension
  handed_in: SchoolTime?,
  mark: Mark?,
}

pub spec fn has_own_deadline(state: State, student: Text, it: Known) -> Bool {
  project = state.projects.row(it.project) else return false
  it.extension_days == days_granted(state, student, it.project)
    and it.due == project.due.ms() + it.extension_days * day_length
}

pub spec fn Known.is_due_before(self, other: Known) -> Bool {
  @due < other.due or (@due == other.due and @project < other.project)
}

pub fn assignments_of(state: State, student: Student, now: Time) -> List<Assignment> {
  claim are_assignments(state, student.id, now, result)

  rows = state.work_of(student.id)
  known = rows.map((((id, _), work)) => look_up(state, student, id, work.handed_in, work.mark))
  by_deadline(known).map(it => assignment(state, it, it.handed_in?.ms(), it.mark, now))
}

// Every standing, forecast and price gets the student's own deadline from here.
pub fn look_up(
  state: State,
  student: Student,
  id: Text,
  handed_in: SchoolTime?,
  mark: Mark?,
) -> Known {
  claim result.project == id and result.handed_in == handed_in and result.mark == mark
  claim has_own_deadline(state, student.id, result)

  extension_days: Int = student.extension(state.extensions, id)?.days else 0
  due = deadline(state.project_in_use(id), extension_days)
  Known { project: id, extension_days, due, handed_in, mark }
}

pub fn deadline(project: Project, extension_days: Int) -> Time {
  project.due.ms() + extension_days * day_length
}

pub fn by_deadline(known: [Known]) -> List<Known> {
  proved require every i in 0..known.size {
    every j in 0..i { known[i].project != known[j].project }
  }

  claim is_permutation(result, known)
  claim result.strictly_sorted((a, b) => a.is_due_before(b))

  known.sorted_by(it => (it.due, it.project[..]))
}

// The project as it stands for its student, given this hand-in and this mark.
pub fn assignment(
  state: State,
  known: Known,
  handed_in: Time?,
  mark: Mark?,
  now: Time,
) -> Assignment {
  claim result.project == known.project and result.has_entry(handed_in, mark)
  claim every student: Text {
    if has_own_deadline(state, student, known) { has_terms(state, student, now, result) }
  }

  project = state.project_in_use(known.project)
  Assignment {
    project: known.project,
    title: project.title,
    weight: project.weight,
    penalties: project.penalties,
    due: calendar.shown(known.due),
    extension_days: known.extension_days,
    handed_in: handed_in.map(at => calendar.shown(at)),
    days_late: lateness.days_late(known.due, handed_in else now, state.closed_days(project)),
    mark,
  }
}
