// A student's year as it would stand if all of their work, and all that they've planned, were in
// and marked. This fills in what tutors haven't entered yet, and leaves the rest to standing.stet.
import format
import json { Json }
import ./access { Student }
import ./calendar { SchoolTime }
import ./gathering { assignment, deadline }
import ./lateness { Time }
import ./marks { Hundredths, Mark, Total }
import ./placement { Allowance }
import ./standing { Assignment, Line, Standing }
import ./state { PlanEntry, State }

pub type Source = tutor | plan | assumed

// What the tables say of one of a student's projects. The hand-in and the mark are a tutor's.
pub data Known {
  project: Text,
  due: Time,  // with any extension
  handed_in: SchoolTime?,
  mark: Mark?,
  plan: PlanEntry?,
}

// The same project with the hand-in and the mark that are forecast for it.
pub data Expected { assignment: Assignment, handed_in_from: Source, mark_from: Source }

pub data ForecastLine is Json { line: format.Flat<Line>, handed_in_from: Source, mark_from: Source }

pub data Forecast is Json {
  late_days: Allowance,
  late_days_left: Int,
  total: Total,
  weight_marked: Hundredths,
  projects: List<ForecastLine>,
}

pub fn forecast(expected: [Expected], allowance: Allowance) -> Forecast {
  Standing { late_days, late_days_left, total, weight_marked, projects } =
    standing.standing(expected.map(it => it.assignment), allowance)
  lines = List.filled_by(expected.size, at => ForecastLine {
    line: format.Flat(projects[at]),
    handed_in_from: expected[at].handed_in_from,
    mark_from: expected[at].mark_from,
  })

  Forecast { late_days, late_days_left, total, weight_marked, projects: lines }
}

pub fn expected_of(state: State, student: Student, now: Time) -> List<Expected> {
  known = known_of(state, student)
  usual = usual_mark(known)
  known.map(it => {
    (handed_in, handed_in_from) = it.expected_hand_in(now)
    (mark, mark_from) = it.expected_mark(usual)
    Expected {
      assignment: assignment(state, student, it.project, handed_in, mark, now),
      handed_in_from,
      mark_from,
    }
  })
}

// Each project in which the student has work or a plan's entry, in a standing's order.
fn known_of(state: State, student: Student) -> List<Known> {
  rows = state.work_of(student.id)
  with_work = rows.map((((id, _), work)) => look_up(state, student, id, work.handed_in, work.mark))
  only_planned = state.planned_projects(student.id)
    .filter(id => not rows.any(row => row.0.0 == id))
    .map(id => look_up(state, student, id, none, none))
  (with_work + only_planned).sorted_by(it => (it.due, it.project[..]))
}

fn look_up(state: State, student: Student, id: Text, handed_in: SchoolTime?, mark: Mark?) -> Known {
  project = state.projects.get(id) else panic("no work or plan outlasts its project")
  due = deadline(project, student.extension(state.extensions, id)?.days else 0)
  Known { project: id, due, handed_in, mark, plan: student.plan_entry(state.plans, id) }
}

fn Known.expected_hand_in(self, now: Time) -> (Time, Source) {
  if @handed_in is some(at) { return (at.ms(), :tutor) }
  planned = @plan?.handed_in else return (max(@due, now), :assumed)
  if planned.ms() < now { (now, :assumed) } else { (planned.ms(), :plan) }
}

fn Known.expected_mark(self, usual: Mark) -> (Mark, Source) {
  if @mark is some(mark) { return (mark, :tutor) }
  if @plan?.mark is some(mark) { (mark, :plan) } else { (usual, :assumed) }
}

// The mean of the marks that tutors have given, rounded down, or full marks if there are none yet.
fn usual_mark(known: [Known]) -> Mark {
  given = known.filter_map(it => it.mark)
  if given.is_empty() { return 100 }
  Hundredths.units(given.sum(mark => mark.units) / given.size)
}
