// One student's year so far: their marks, with their late days where they save the most.
//
// A standing is never stored, but worked out from the latest marks whenever it's asked for. It's
// given one student's allowance and nobody else's, so in a group each member spends only their own.
import format
import json { Json }
import zone
import ./calendar { ms_of }
import ./lateness { Days, Time }
import ./marks { Hundredths, Mark, mark_left, Marked, Penalties, Total, Weight }
import ./placement { Allowance, best_placement, is_allowed, total_with, wins_ties }

// A project as it stands for one student. Until it's handed in, `days_late` counts up to now.
pub data Assignment {
  project: Text,
  title: Text,
  weight: Weight,
  penalties: Penalties,
  due: zone.LocalTime,  // with any extension
  extension_days: Int,
  handed_in: zone.LocalTime?,  // A forecast's may be an extended deadline, which can be after 2099.
  days_late: Days,
  mark: Mark?,
}

pub Assignment is Json { writes_null = true }

// `due` is kept as it's shown, since an assignment is sent in a reply. This is for arithmetic.
pub fn Assignment.deadline(self) -> Time { calendar.time_of(@due) }

pub spec fn Assignment.clock_stops(self, now: Int) -> Int {
  if @handed_in is some(at) { ms_of(at) } else { now }
}

pub spec fn Assignment.has_entry(self, handed_in: Time?, mark: Mark?) -> Bool {
  @mark == mark and match (@handed_in, handed_in) {
    (some(shown), some(at)) => ms_of(shown) == at
    (none, none) => true
    else => false
  }
}

// Work that has no mark yet is worth nothing so far, and has no use for a late day.
pub fn Assignment.so_far(self) -> Marked {
  // `standing`'s claims go through this function, so they need it to lose nothing.
  claim result.weight == @weight and result.penalties == @penalties
  claim result.mark == (@mark else 0)
  claim if @mark is not none { result.days_late == @days_late }

  match @mark {
    some(mark) => Marked { weight: @weight, mark, penalties: @penalties, days_late: @days_late }
    none => Marked { weight: @weight, mark: 0, penalties: @penalties, days_late: 0 }
  }
}

pub data Line { assignment: format.Flat<Assignment>, late_days_spent: Int, final_mark: Mark? }
pub Line is Json { writes_null = true }

// `total` is out of `weight_marked`.
pub data Standing is Json {
  late_days: Allowance,
  late_days_left: Int,
  total: Total,
  weight_marked: Hundredths,
  projects: List<Line>,
}

pub spec fn Standing.assignments(self) -> [Assignment] {
  @projects.map(line => line.assignment.value)
}

// Some placement gives this total, in millionths of a mark, and none gives more.
pub spec fn has_best_total(list: [Assignment], allowance: Int, total: Int) -> Bool {
  works = list.map(it => it.so_far())
  any days: [Int] {
    is_allowed(works, allowance, days) and total_with(works, days) == total
  }
    and every days: [Int] {
      if is_allowed(works, allowance, days) { total_with(works, days) <= total }
    }
}

pub fn standing(assignments: [Assignment], allowance: Allowance) -> Standing {
  spec marked = assignments.map(it => it.so_far())
  spec shown = result.projects.map(line => line.late_days_spent)

  // The days that are shown are the student's to spend, and give the total that's shown.
  claim is_allowed(marked, allowance, shown) and result.late_days_left == allowance - shown.sum()
  claim result.total.units == total_with(marked, shown)

  // No other placement gives more, or gives as much and leaves more days.
  claim every other: [Int] {
    if is_allowed(marked, allowance, other) {
      total_with(marked, other) < result.total.units
        or (total_with(marked, other) == result.total.units and other.sum() >= shown.sum())
    }
  }

  // If that still ties, the days go to the work that's earlier in the list.
  claim wins_ties(marked, allowance, shown)

  claim result.late_days == allowance
  claim result.weight_marked.units
    == assignments.sum(it => if it.mark is none { 0 } else { it.weight.units })

  // Each project is shown as it is, with the final mark that its days give it.
  claim every at, line in result.projects { line.assignment.value == assignments[at] }
  claim every at, line in result.projects {
    line.late_days_spent <= assignments[at].days_late and match line.final_mark {
      some(mark) => assignments[at].mark is not none
        and mark.units == mark_left(marked[at], line.late_days_spent)
      none => assignments[at].mark is none and line.late_days_spent == 0
    }
  }

  works = assignments.map(it => it.so_far())
  best = best_placement(works, allowance)
  projects = List.filled_by(assignments.size, at => Line {
    assignment: format.Flat(assignments[at]),
    late_days_spent: best.days[at],
    final_mark: if assignments[at].mark is none {
      none
    } else {
      works[at].final_mark(best.days[at])
    },
  })

  Standing {
    late_days: allowance,
    late_days_left: allowance - best.spent,
    total: best.total,
    weight_marked: assignments.filter(it => it.mark is not none).sum(it => Hundredths(it.weight)),
    projects,
  }
}
