// A slow, plain model of a school with two students and three projects, written from SPEC.md,
// NOTES.md and README.md. It calls none of the server's code.
//
// Times are ticks since the start of 2027-02-20. A tick is seven and a half minutes, but each day's
// last is cut in four. Every day has the same ticks, so they round up to days just as time does.
import format
import json { Json }
import time

const last_ticks: List<Text> = ["23:52:30", "23:58:59", "23:59:00", "23:59:59"]
const ticks_a_day = 195

pub type ProjectNumber = Int where 0 <= it <= 2
pub type StudentNumber = Int where 0 <= it <= 1
pub type PieceNumber = Int where 0 <= it <= 1
pub type WorkshopNumber = Int where 0 <= it <= 1
pub type Few = Int where 0 <= it <= 4

// A scene starts on day 9, and a hand-in can't be in the future.
pub type Day = Int where 0 <= it <= 12
pub type PastDay = Int where 0 <= it <= 8
pub type PlannedDay = Int where 7 <= it <= 15

// There are only a few times and amounts, so that steps often land on a deadline or make a tie.
pub table Hour       | ticks: Int {
  midnight           | 0
  after_midnight     | 1
  half_past_nine     | 76
  four               | 128
  after_four         | 129
  before_midnight    | 191
  before_last_minute | 192
  last_minute        | 193
  last_second        | 194
}

pub type Hundredths = Decimal(2)
pub type Millionths = Decimal(6)

pub table Amount | value: Hundredths {
  five           | 5
  ten            | 10
  two_thirds     | 66.67
  a_third        | 33.33
  half_of_five   | 2.5
  least          | 0.01
  zero           | 0
  full           | 100
}

pub type Step =
  | move(StudentNumber, ProjectNumber, PieceNumber?)  // none takes them off the project
  | hand_in(StudentNumber, ProjectNumber, PastDay, Hour, Amount?)
  | take_back(StudentNumber, ProjectNumber)
  | set_due(ProjectNumber, Day, Hour)
  | set_weight(ProjectNumber, Amount)
  | set_penalties(ProjectNumber, Amount, Amount?, Amount?)
  | set_workshops(ProjectNumber, [Bool; 2])
  | rename(ProjectNumber)
  | enter_again(ProjectNumber)  // deletes the project and its work, and enters them again
  | close(WorkshopNumber, Day)
  | reopen(Few)                                // one of the days that are closed
  | extend(StudentNumber, ProjectNumber, Few)  // 0 withdraws the extension
  | allow(StudentNumber, Few)
  | plan(StudentNumber, ProjectNumber, PlannedDay?, Hour, Amount?)
  | unplan(StudentNumber, ProjectNumber)
  | ask(Few, Amount?)  // the ?days= and ?mark= of later prices, where 0 and none leave them out
  | wait_a_day
  | crash

// A piece of work that has no students doesn't exist.
pub data Piece { students: List<Int> = [], handed_in: Int? = none, mark: Hundredths? = none }

pub data Planned { handed_in: Int?, mark: Hundredths? }

pub data Brief {
  id: Text = "",
  title: Text,
  due: Int,
  weight: Hundredths,
  penalties: List<Hundredths>,
  workshops: List<Int> = [],
  pieces: List<Piece> = [Piece {}, Piece {}],
  extensions: [Int; 2] = [0, 0],
  plans: [Planned?; 2] = [none, none],
}

pub data Model {
  briefs: List<Brief> = [
    Brief { title: "Mural", due: tick(0, :four), weight: 20, penalties: [10], workshops: [0, 1] },
    Brief {
      title: "Print",
      due: tick(2, :midnight),
      weight: 30,
      penalties: [15, 0],
      workshops: [1],
    },
    Brief { title: "Essay", due: tick(3, :half_past_nine), weight: 50, penalties: [2, 2, 100] },
  ],
  deleted: List<Brief> = [],
  closed: List<(Int, Int)> = [],
  allowances: [Int; 2] = [5, 5],
  asked_days: Int? = none,
  asked_mark: Hundredths? = none,
  now: Int = 9 * ticks_a_day + 73,  // just after 09:00, rounded up
}

fn tick(day: Int, hour: Hour) -> Int { day * ticks_a_day + hour.ticks }

pub fn date_text(day: Int) -> Text {
  "{time.Date.from_day_number(time.Date { year: 2027, month: 2, day: 20 }.day_number() + day)}"
}

pub fn time_text(at: Int) -> Text {
  "{date_text(at / ticks_a_day)}T{clock_text(at % ticks_a_day)}"
}

fn clock_text(ticks: Int) -> Text {
  if last_ticks.get(ticks - Hour.before_midnight.ticks) is some(text) { return text }
  seconds = ticks * 450
  [seconds / 3_600, seconds / 60 % 60, seconds % 60].map(part => part.zero_pad(2)).join(":")
}

pub fn Brief.piece_of(self, student: Int) -> Size? {
  @pieces.find_where(piece => piece.students.has(student))
}

pub fn Model.apply(edit self, step: Step) {
  match step {
    :move(student, project, to) => {
      edit brief = @briefs[project]
      for edit piece in brief.pieces {
        piece.students.retain(it => it != student)
        if piece.students.is_empty() { piece = Piece {} }
      }

      if to is some(at) { brief.pieces[at].students.push(student) }
    }
    :hand_in(student, project, day, hour, mark) =>
      @briefs[project].enter(student, tick(day, hour), mark?.value)
    :take_back(student, project) => @briefs[project].enter(student, none, none)
    :set_due(project, day, hour) => @briefs[project].due = tick(day, hour)
    :set_weight(project, weight) => @briefs[project].weight = weight.value
    :set_penalties(project, first, second, third) => {
      @briefs[project].penalties = [some(first), second, third].filter_map(it => it?.value)
    }
    :set_workshops(project, needs) => @briefs[project].workshops = [0, 1].filter(at => needs[at])
    :rename(project) => @briefs[project].title += " II"
    :enter_again(project) => {
      brief = @briefs.remove(project)
      @briefs.push(Brief { ..brief, id: "", extensions: [0, 0], plans: [none, none] })
      @deleted.push(brief)
    }
    :close(workshop, day) => @closed.push_unique((workshop, day))
    :reopen(which) => if not @closed.is_empty() { @closed.remove(which % @closed.size) }
    :extend(student, project, days) => @briefs[project].extensions[student] = days
    :allow(student, days) => @allowances[student] = days
    :plan(student, project, day, hour, mark) => {
      handed_in = day.map(it => tick(it, hour))
      @briefs[project].plans[student] = Planned { handed_in, mark: mark?.value }
    }
    :unplan(student, project) => @briefs[project].plans[student] = none
    :ask(days, mark) => {
      @asked_days = if days == 0 { none } else { some(days) }
      @asked_mark = mark?.value
    }
    :wait_a_day => @now += ticks_a_day
    :crash => {}
  }
}

fn Brief.enter(edit self, student: Int, handed_in: Int?, mark: Hundredths?) {
  at = @piece_of(student) else return
  @pieces[at] = Piece { ..@pieces[at], handed_in, mark }
}

fn Brief.due_for(self, student: Int) -> Int { @due + @extensions[student] * ticks_a_day }

fn Model.days_late(self, brief: Brief, student: Int, handed_in: Int) -> Int {
  due = brief.due_for(student)
  is_by_end_of_day = time_text(due).contains("T23:59")
  var late_ticks = 0
  for at in due..handed_in {
    if is_by_end_of_day and at / ticks_a_day == due / ticks_a_day { continue }
    if not brief.workshops.any(it => @closed.has((it, at / ticks_a_day))) { late_ticks += 1 }
  }

  (late_ticks + ticks_a_day - 1) / ticks_a_day
}

pub data Line {
  project: Text,
  title: Text,
  weight: Hundredths,
  penalties: List<Hundredths>,
  due: Text,
  extension_days: Int,
  handed_in: Text?,
  days_late: Int,
  mark: Hundredths?,
  late_days_spent: Int = 0,
  final_mark: Hundredths? = none,
}

pub Line is Json { writes_null = true }

fn Line.spending(self, days: Int) -> Line {
  var mark = @mark else return Line { ..self, late_days_spent: days }
  for day in 0..@days_late - days { mark -= @penalties[min(day, @penalties.size - 1)] }
  Line { ..self, late_days_spent: days, final_mark: max(mark, 0) }
}

fn total_of(lines: [Line]) -> Millionths {
  Millionths.units(lines.sum(line => line.weight.units * (line.final_mark?.units else 0)))
}

// Every way to spend up to `days`, with those that give more to the earlier lines first.
fn placements(lines: [Line], days: Int) -> List<List<Line>> {
  line = lines.first() else return [[]]
  var found = List<List<Line>>()
  for spent in reverse 0..=days {
    first: List<Line> = [line.spending(spent)]
    for rest in placements(lines[1..], days - spent) { found.push(first + rest) }
  }

  found
}

pub data Standing is Json {
  late_days: Int,
  late_days_left: Int,
  total: Millionths,
  weight_marked: Hundredths,
  projects: List<Line>,
}

pub fn Model.standing(self, student: Int) -> Standing {
  lines = @briefs.sorted_by(brief => brief.due_for(student)).filter_map(brief => {
    piece = brief.pieces[try brief.piece_of(student)]
    Line {
      project: brief.id,
      title: brief.title,
      weight: brief.weight,
      penalties: brief.penalties,
      due: time_text(brief.due_for(student)),
      extension_days: brief.extensions[student],
      handed_in: piece.handed_in.map(at => time_text(at)),
      days_late: @days_late(brief, student, piece.handed_in else @now),
      mark: piece.mark,
    }
  })

  late_days = @allowances[student]
  standings = placements(lines, late_days).map(projects => Standing {
    late_days,
    late_days_left: late_days - projects.sum(line => line.late_days_spent),
    total: total_of(projects),
    weight_marked: projects.filter(line => line.mark is not none).sum(line => line.weight),
    projects,
  })

  standings.sorted_by(it => (-it.total, -it.late_days_left))[0]
}

pub data Overdue is Json {
  student: Text,
  name: Text,
  project: Text,
  title: Text,
  due: Text,
  days_late: Int,
}

// An adviser's list, read off the students' standings. `people` has their ids and names.
pub fn Model.overdue(self, people: [(Text, Text)]) -> List<Overdue> {
  standings = [0, 1].map(student => @standing(student))
  var items = List<Overdue>()
  for brief in @briefs {
    for number, (student, name) in people {
      Line { project, title, due, days_late, handed_in, .. } =
        standings[number].projects.first_where(it => it.project == brief.id) else continue
      if handed_in is none and days_late >= 1 {
        items.push(Overdue { student, name, project, title, due, days_late })
      }
    }
  }

  items
}

pub data Extension is Json {
  project: Text,
  title: Text,
  days: Int,
  reason: Text = "",
  project_deleted: Bool,
}

// Ids rise, so these are in the order that their projects were entered.
pub fn Model.extensions(self, student: Int) -> List<Extension> {
  extended = (@briefs + @deleted).filter(brief => brief.extensions[student] > 0)
  extended.sorted_by(brief => brief.id[..]).map(brief => Extension {
    project: brief.id,
    title: brief.title,
    days: brief.extensions[student],
    project_deleted: @deleted.has(brief),
  })
}

// The school as a tutor knows it.
pub fn Model.without_extensions(self) -> Model {
  Model { ..self, briefs: @briefs.map(brief => Brief { ..brief, extensions: [0, 0] }) }
}

pub data Outcome { handed_in: Text, days_late: Int, total: Millionths, late_days_left: Int }

pub data StandingPrice is Json {
  cost: Millionths,
  mark_assumed: Hundredths,
  before: Outcome,
  after: Outcome,
  other_late_work_unmarked: Int,
}

// This is none if the student has no work in the project.
pub fn Model.standing_price(self, student: Int, project: Int) -> StandingPrice? {
  brief = @briefs[project]
  piece = brief.pieces[try brief.piece_of(student)]
  mark = @asked_mark else piece.mark else 100
  from = max(piece.handed_in else @now, brief.due_for(student))
  before = @outcome(student, project, from, mark)
  after = @outcome(student, project, from + (@asked_days else 1) * ticks_a_day, mark)
  others = @standing(student).projects.filter(line => line.project != brief.id)
  StandingPrice {
    cost: before.total - after.total,
    mark_assumed: mark,
    before,
    after,
    other_late_work_unmarked: others.count(line => line.days_late > 0 and line.mark is none),
  }
}

// Really hands the work in and marks it, in a copy of the school.
fn Model.outcome(self, student: Int, project: Int, handed_in: Int, mark: Hundredths) -> Outcome {
  var supposed = copy self
  supposed.briefs[project].enter(student, handed_in, mark)
  Standing { total, late_days_left, .. } = supposed.standing(student)
  days_late = @days_late(@briefs[project], student, handed_in)
  Outcome { handed_in: time_text(handed_in), days_late, total, late_days_left }
}

// A copy of the school in which tutors have entered all that's forecast for the student.
fn Model.as_forecast(self, student: Int) -> Model {
  given = @standing(student).projects.filter_map(line => line.mark?.units)
  mean = if given.is_empty() { 10_000 } else { given.sum() / given.size }
  var supposed = copy self
  for edit brief in supposed.briefs {
    plan = brief.plans[student]
    if brief.piece_of(student) is none and plan is not none {
      brief.pieces.push(Piece { students: [student] })
    }

    piece = brief.pieces[brief.piece_of(student) else continue]
    handed_in = piece.handed_in else max(plan?.handed_in else brief.due_for(student), @now)
    brief.enter(student, handed_in, piece.mark else plan?.mark else Hundredths.units(mean))
  }

  supposed
}

pub data ForecastLine is Json { line: format.Flat<Line>, handed_in_from: Text, mark_from: Text }

pub data Forecast is Json {
  late_days: Int,
  late_days_left: Int,
  total: Millionths,
  weight_marked: Hundredths,
  projects: List<ForecastLine>,
}

pub fn Model.forecast(self, student: Int) -> Forecast {
  Standing { late_days, late_days_left, total, weight_marked, projects } =
    @as_forecast(student).standing(student)
  lines = projects.map(line => {
    brief = @briefs.first_where(it => it.id == line.project) else panic("it came from a brief")
    (piece, plan) = (brief.piece_of(student).map(at => brief.pieces[at]), brief.plans[student])
    ForecastLine {
      line: format.Flat(line),
      handed_in_from: source(
        piece?.handed_in is not none,
        plan?.handed_in is some(at) and at >= @now,
      ),
      mark_from: source(piece?.mark is not none, plan?.mark is not none),
    }
  })

  Forecast { late_days, late_days_left, total, weight_marked, projects: lines }
}

fn source(is_entered: Bool, is_planned: Bool) -> Text {
  if is_entered { "tutor" } else if is_planned { "plan" } else { "assumed" }
}

pub data ForecastPrice {
  cost: Millionths,
  mark_assumed: Hundredths,
  before: Outcome,
  after: Outcome,
  free_until: Text?,
}

pub ForecastPrice is Json { writes_null = true }

// This is none if the project isn't in the student's forecast.
pub fn Model.forecast_price(self, student: Int, project: Int) -> ForecastPrice? {
  supposed = Model { ..@as_forecast(student), asked_mark: none }
  StandingPrice { cost, mark_assumed, before, after, .. } =
    try supposed.standing_price(student, project)
  free_until = supposed.free_until(student, project, mark_assumed).map(at => time_text(at))
  ForecastPrice { cost, mark_assumed, before, after, free_until }
}

// Hands the work in later and later until the total falls: by days, and then by shorter steps.
fn Model.free_until(self, student: Int, project: Int, mark: Hundredths) -> Int? {
  (brief, total) = (@briefs[project], @standing(student).total)
  var at = max(try brief.pieces[try brief.piece_of(student)].handed_in, brief.due_for(student))
  if @outcome(student, project, at + 365 * ticks_a_day, mark).total == total { return none }
  for step in [ticks_a_day, 32, 6, 1] {
    while @outcome(student, project, at + step, mark).total == total { at += step }
  }

  at
}
