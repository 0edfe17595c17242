// A slow, plain model of a small school, written from the spec. It calls none of the server's code.
//
// Ann is in all three projects, and Bo shares the first two with her. Times are hours from the
// start of February 2027, and totals are whole marks times whole percents.

pub type ProjectNumber = Int where 0 <= it <= 2
pub type StudentNumber = Int where 0 <= it <= 1
pub type WorkshopNumber = Int where 0 <= it <= 1
pub type Day = Int where 0 <= it <= 9
pub type Hour = Int where 0 <= it <= 23
pub type WholeMark = Int where 0 <= it <= 100
pub type Few = Int where 0 <= it <= 4

pub type Step =
  | enter(ProjectNumber, Day, Hour, WholeMark?)
  | close(WorkshopNumber, Day)
  | extend(StudentNumber, ProjectNumber, Few)  // 0 withdraws the extension
  | allow(StudentNumber, Few)

pub data Brief {
  due: Int,
  weight: Int,
  penalties: List<Int>,
  workshops: List<Int>,
  students: List<Int>,
}

pub const briefs: List<Brief> = [
  Brief { due: 16, weight: 20, penalties: [10], workshops: [0, 1], students: [0, 1] },
  Brief { due: 48, weight: 30, penalties: [15, 0], workshops: [1], students: [0, 1] },
  Brief { due: 81, weight: 50, penalties: [2, 2, 100], workshops: [], students: [0] },
]

pub data Model {
  handed_in: [Int; 3] = [100, 120, 140],
  marks: [Int?; 3] = [70, 40, 55],
  closed: List<(Int, Int)> = [],
  extensions: [[Int; 3]; 2] = [[0; 3]; 2],
  allowances: [Int; 2] = [5, 5],
}

pub fn Model.apply(edit self, step: Step) {
  match step {
    :enter(project, day, hour, mark) => {
      @handed_in[project] = day * 24 + hour
      @marks[project] = mark.map(it => Int(it))
    }
    :close(workshop, day) => @closed.push((workshop, day))
    :extend(student, project, days) => @extensions[student][project] = days
    :allow(student, days) => @allowances[student] = days
  }
}

fn Model.due(self, student: Int, project: Int) -> Int {
  briefs[project].due + 24 * @extensions[student][project]
}

fn Model.worth(self, student: Int, project: Int, spent: Int) -> Int {
  brief = briefs[project]
  var mark = @marks[project] else return 0
  if not brief.students.has(student) { return 0 }
  var late_hours = 0
  for hour in @due(student, project)..@handed_in[project] {
    if not brief.workshops.any(workshop => @closed.has((workshop, hour / 24))) { late_hours += 1 }
  }

  for day in 0..(late_hours + 23) / 24 - spent {
    mark -= brief.penalties[min(day, brief.penalties.size - 1)]
  }

  brief.weight * max(mark, 0)
}

pub fn Model.best_total(self, student: Int) -> Int {
  days = @allowances[student]
  var best = 0
  for a in 0..=days {
    for b in 0..=days - a {
      best =
        max(best, @worth(student, 0, a) + @worth(student, 1, b) + @worth(student, 2, days - a - b))
    }
  }

  best
}

pub fn Model.cost_of_another_day(self, student: Int, project: Int) -> Int {
  var later = copy self
  later.marks[project] = @marks[project] else 100
  later.handed_in[project] = max(@handed_in[project], @due(student, project))
  total = later.best_total(student)
  later.handed_in[project] += 24
  total - later.best_total(student)
}
