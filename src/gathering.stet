// Gathers what the tables say about one student's projects. The spec functions say what that is in
// terms of the stored rows, and the claims on a standing and a price start from them.
import ./access { granted, Student }
import ./calendar { ms_of }
import ./lateness { closed_days_are_free, day_length, real_days_late, relief_never_hurts, Time }
import ./marks { Mark }
import ./standing { Assignment }
import ./state { Project, State, Work }

// These are the student's projects, each once, in the order that they are due for that student.
pub spec fn are_assignments(state: State, student: Text, now: Int, list: [Assignment]) -> Bool {
  every it in list {
    has_work(state, student, it) and has_terms(state, student, now, it)
  }
    and misses_no_work(state, student, list)
    and list.strictly_sorted((a, b) => is_due_before(a, b))
}

// The hand-in and the mark are those of the student's own work.
pub spec fn has_work(state: State, student: Text, it: Assignment) -> Bool {
  any key: (Text, Text) {
    state.own_work(student, key) is some(work) and shows(it, key, work)
  }
}

pub spec fn misses_no_work(state: State, student: Text, list: [Assignment]) -> Bool {
  every key: (Text, Text) {
    if state.own_work(student, key) is some(work) {
      any it in list { shows(it, key, work) }
    }
  }
}

spec fn shows(it: Assignment, key: (Text, Text), work: Work) -> Bool {
  it.project == key.0 and it.has_entry(work.handed_in?.ms(), work.mark)
}

// The rest comes from the project, its closures and the student's own extension.
pub spec fn has_terms(state: State, student: Text, now: Int, it: Assignment) -> Bool {
  project = state.projects.row(it.project) else return false
  it.title == project.title
    and it.weight == project.weight
    and it.penalties == project.penalties
    and it.extension_days == days_granted(state, student, it.project)
    and ms_of(it.due) == project.due.ms() + it.extension_days * day_length
    and is_lateness(state, project, ms_of(it.due), it.clock_stops(now), it.days_late)
}

pub spec fn days_granted(state: State, student: Text, project: Text) -> Int {
  if granted(state.extensions, student, project) is some(extension) {
    Int(extension.days)
  } else {
    0
  }
}

// Work is `days` late, with the clock stopped on just the days when its workshops were closed.
pub spec fn is_lateness(
  state: State,
  project: Project,
  due: Int,
  handed_in: Int,
  days: Int,
) -> Bool {
  any closed: Set<Int> {
    state.are_closed_days(project, closed) and days == real_days_late(due, handed_in, closed)
  }
}

// Any set of the project's closed days gives the same lateness.
pub proof fn lateness_is_settled(
  state: State,
  project: Project,
  due: Int,
  handed_in: Int,
  closed: Set<Int>,
) {
  require state.are_closed_days(project, closed)
  claim every days: Int {
    is_lateness(state, project, due, handed_in, days)
      == (days == real_days_late(due, handed_in, closed))
  }
}

// Work that was due by the end of a day isn't late, if a workshop that it needs was closed on every
// day from then until it came in. A standing, a quote and a tutor's list all claim `is_lateness`.
pub proof fn closed_since_due_is_on_time(
  state: State,
  project: Project,
  due: Time,
  handed_in: Time,
  days: Int,
) {
  require is_lateness(state, project, due, handed_in, days)
  require due % day_length >= (23 * 60 + 59) * 60_000
  require every day in due / day_length + 1..handed_in.ceil_div(day_length) {
    state.was_closed(project.workshops, day)
  }

  claim days == 0

  // The clock starts at midnight, and all of the time from then on is closed.
  prove every closed: Set<Int> {
    if state.are_closed_days(project, closed) { real_days_late(due, handed_in, closed) == 0 }
  } by {
    midnight = (due / day_length + 1) * day_length
    if midnight <= handed_in { closed_days_are_free(due, midnight, handed_in, closed) }
  }
}

// Ids rise, so the project that was entered first wins a tie.
pub spec fn is_due_before(a: Assignment, b: Assignment) -> Bool {
  ms_of(a.due) < ms_of(b.due) or (ms_of(a.due) == ms_of(b.due) and a.project < b.project)
}

pub fn assignments_of(state: State, student: Student, now: Time) -> List<Assignment> {
  claim are_assignments(state, student.id, now, result)

  rows = state.work_of(student.id)
  assignments = rows.map((((id, _), work)) => {
    assignment(state, student, id, work.handed_in?.ms(), work.mark, now)
  })

  prove every at in 0..rows.size { shows(assignments[at], rows[at].0, rows[at].1) }
  prove every it in assignments {
    has_work(state, student.id, it) and has_terms(state, student.id, now, it)
  }

  by_deadline(assignments)
}

fn by_deadline(assignments: [Assignment]) -> List<Assignment> {
  proved require assignments.strictly_sorted((a, b) => a.project < b.project)
  claim is_permutation(result, assignments)
  claim result.strictly_sorted((a, b) => is_due_before(a, b))

  assignments.sorted_by(it => (it.due.date, it.due.time))
}

// The project as it stands for the student, given this hand-in and this mark.
pub fn assignment(
  state: State,
  student: Student,
  id: Text,
  handed_in: Time?,
  mark: Mark?,
  now: Time,
) -> Assignment {
  claim result.project == id and result.has_entry(handed_in, mark)
  claim has_terms(state, student.id, now, result)

  project = state.projects.get(id) else panic("no work or plan outlasts its project")
  extension_days: Int = student.extension(state.extensions, id)?.days else 0
  due = deadline(project, extension_days)
  Assignment {
    project: id,
    title: project.title,
    weight: project.weight,
    penalties: project.penalties,
    due: calendar.shown(due),
    extension_days,
    handed_in: handed_in.map(at => calendar.shown(at)),
    days_late: lateness.days_late(due, handed_in else now, state.closed_days(project)),
    mark,
  }
}

pub fn deadline(project: Project, extension_days: Int) -> Time {
  project.due.ms() + extension_days * day_length
}
