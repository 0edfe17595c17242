// A student's year as it would stand if all of their work, and all that they've planned, were in
// and marked. This fills in what tutors haven't entered yet, and leaves the rest to standing.stet.
import format
import json { Json }
import ./access { planned, Student }
import ./calendar { ms_of }
import ./gathering { assignment, by_deadline, has_own_deadline, has_terms, Known, look_up }
import ./lateness { Time }
import ./marks { Hundredths, Mark, Total }
import ./placement { Allowance }
import ./standing { Assignment, Line, Standing }
import ./state { PlanEntry, State, Work }

pub type Source = tutor | plan | assumed

// The same project with the hand-in and the mark that are forecast for it.
pub data Expected { assignment: Assignment, handed_in_from: Source, mark_from: Source }

pub data ForecastLine is Json { line: format.Flat<Line>, handed_in_from: Source, mark_from: Source }

pub data Forecast is Json {
  late_days: Allowance,
  late_days_left: Int,
  total: Total,
  weight_marked: Hundredths,
  projects: List<ForecastLine>,
}

pub spec fn Forecast.expected(self) -> [Expected] {
  @projects.map(it => Expected {
    assignment: it.line.value.assignment.value,
    handed_in_from: it.handed_in_from,
    mark_from: it.mark_from,
  })
}

pub spec fn Forecast.assignments(self) -> [Assignment] { @expected().map(it => it.assignment) }

// The forecast has every field of this standing.
pub spec fn Forecast.shows(self, standing: Standing) -> Bool {
  @late_days == standing.late_days
    and @late_days_left == standing.late_days_left
    and @total == standing.total
    and @weight_marked == standing.weight_marked
    and @projects.map(it => it.line.value) == standing.projects
}

// These are the projects in which the student has work or a plan's entry, each once, in the order
// that they are due for that student.
pub spec fn are_known(state: State, student: Text, list: [Known]) -> Bool {
  every it in list { is_known(state, student, it) }
    and every key: (Text, Text) {
      if state.own_work(student, key) is some(work) {
        any it in list { is_from(it, key, work) }
      }
    }
    and every project: Text {
      if planned(state.plans, student, project) is not none {
        any it in list { it.project == project }
      }
    }
    and list.strictly_sorted((a, b) => a.is_due_before(b))
}

pub spec fn is_known(state: State, student: Text, it: Known) -> Bool {
  has_own_deadline(state, student, it)
    and if has_work_in(state, student, it.project) {
      any key: (Text, Text) {
        state.own_work(student, key) is some(work) and is_from(it, key, work)
      }
    } else {
      planned(state.plans, student, it.project) is not none
        and it.handed_in is none
        and it.mark is none
    }
}

pub spec fn has_work_in(state: State, student: Text, project: Text) -> Bool {
  any key: (Text, Text) {
    key.0 == project and state.own_work(student, key) is not none
  }
}

spec fn is_from(it: Known, key: (Text, Text), work: Work) -> Bool {
  it.project == key.0 and it.handed_in == work.handed_in and it.mark == work.mark
}

// This is what's forecast for the student.
pub spec fn are_expected(state: State, student: Text, now: Int, list: [Expected]) -> Bool {
  any known: List<Known> { follow_from(state, student, now, known, list) }
}

pub spec fn follow_from(
  state: State,
  student: Text,
  now: Int,
  known: [Known],
  list: [Expected],
) -> Bool {
  are_known(state, student, known) and list.size == known.size and every at in 0..list.size {
    list[at].assignment.project == known[at].project
      and has_terms(state, student, now, list[at].assignment)
      and list[at].has_hand_in_for(known[at], planned(state.plans, student, known[at].project), now)
      and list[at].has_mark_for(
        known[at],
        planned(state.plans, student, known[at].project),
        mean_mark(known),
      )
  }
}

spec fn Expected.has_hand_in_for(self, known: Known, plan: PlanEntry?, now: Int) -> Bool {
  handed_in = @assignment.handed_in else return false
  at = ms_of(handed_in)
  match (known.handed_in, plan?.handed_in) {
    (some(entered), _) => @handed_in_from == :tutor and at == entered.ms()
    (none, some(hoped)) if hoped.ms() >= now => @handed_in_from == :plan and at == hoped.ms()
    (none, none) if known.due >= now => @handed_in_from == :assumed and at == known.due
    else => @handed_in_from == :assumed and at == now
  }
}

spec fn Expected.has_mark_for(self, known: Known, plan: PlanEntry?, mean: Int) -> Bool {
  mark = @assignment.mark else return false
  match (known.mark, plan?.mark) {
    (some(given), _) => @mark_from == :tutor and mark == given
    (none, some(hoped)) => @mark_from == :plan and mark == hoped
    (none, none) => @mark_from == :assumed and mark.units == mean
  }
}

// In hundredths of a mark.
spec fn mean_mark(known: [Known]) -> Int {
  count = known.count(it => it.mark is not none)
  if count == 0 { 10_000 } else { known.sum(it => it.mark?.units else 0) / count }
}

pub fn forecast(expected: [Expected], allowance: Allowance) -> Forecast {
  claim result.expected() == expected
  claim result.shows(standing.standing(expected.map(it => it.assignment), allowance))

  Standing { late_days, late_days_left, total, weight_marked, projects } =
    standing.standing(expected.map(it => it.assignment), allowance)
  lines = List.filled_by(expected.size, at => ForecastLine {
    line: format.Flat(projects[at]),
    handed_in_from: expected[at].handed_in_from,
    mark_from: expected[at].mark_from,
  })

  Forecast { late_days, late_days_left, total, weight_marked, projects: lines }
}

pub fn expected_of(state: State, student: Student, now: Time) -> List<Expected> {
  claim are_expected(state, student.id, now, result)

  known = known_of(state, student)
  usual = usual_mark(known)
  known.map(it => {
    plan = student.plan_entry(state.plans, it.project)
    (handed_in, handed_in_from) = expected_hand_in(it, plan, now)
    (mark, mark_from) = expected_mark(it, plan, usual)
    Expected { assignment: assignment(state, it, handed_in, mark, now), handed_in_from, mark_from }
  })
}

fn known_of(state: State, student: Student) -> List<Known> {
  claim are_known(state, student.id, result)

  rows = state.work_of(student.id)
  with_work = rows.map((((id, _), work)) => look_up(state, student, id, work.handed_in, work.mark))
  only_planned = state.planned_projects(student.id)
    .filter(id => not rows.any(row => row.0.0 == id))
    .map(id => look_up(state, student, id, none, none))
  prove with_work.strictly_sorted((a, b) => a.project < b.project)
  prove only_planned.strictly_sorted((a, b) => a.project < b.project)
  prove every a in with_work {
    every b in only_planned { a.project != b.project }
  }

  by_deadline(with_work + only_planned)
}

fn expected_hand_in(known: Known, plan: PlanEntry?, now: Time) -> (Time, Source) {
  if known.handed_in is some(at) { return (at.ms(), :tutor) }
  planned = plan?.handed_in else return (max(known.due, now), :assumed)
  if planned.ms() < now { (now, :assumed) } else { (planned.ms(), :plan) }
}

fn expected_mark(known: Known, plan: PlanEntry?, usual: Mark) -> (Mark, Source) {
  if known.mark is some(mark) { return (mark, :tutor) }
  if plan?.mark is some(mark) { (mark, :plan) } else { (usual, :assumed) }
}

// The mean of the marks that tutors have given, rounded down, or full marks if there are none yet.
fn usual_mark(known: [Known]) -> Mark {
  claim result.units == mean_mark(known)

  given = known.filter_map(it => it.mark)
  if given.is_empty() { return 100 }
  Hundredths.units(given.sum(mark => mark.units) / given.size)
}
