// The standing's price, which answers "what would another day on this project cost me?" from the
// marks so far. A price is a whole reply, and its cost is the fall in the total.
import error
import json { Json }
import zone
import ./access { Student }
import ./calendar { ms_of }
import ./delay_cost { is_best }
import ./gathering { assignments_of, has_terms, is_lateness }
import ./lateness { day_length, Days, Time }
import ./marks { Mark, Marked, Total }
import ./placement { Placement }
import ./price_queries { StandingQuery }
import ./standing { Assignment }
import ./state { State }

pub data Outcome { handed_in: zone.LocalTime, days_late: Days, total: Total, late_days_left: Int }

// `other_late_work_unmarked` counts the projects that may yet want the days that seem to be left.
pub data StandingPrice is Json {
  cost: Total,
  mark_assumed: Mark,
  before: Outcome,
  after: Outcome,
  other_late_work_unmarked: Int,
}

// The price answers the query, for a student who has these projects and this allowance.
pub spec fn is_standing_price(
  state: State,
  list: [Assignment],
  allowance: Int,
  project: Text,
  query: StandingQuery,
  now: Int,
  price: StandingPrice,
) -> Bool {
  at = list.find_where(it => it.project == project) else return false
  is_price_at(state, list, at, allowance, query, now, price)
}

spec fn is_price_at(
  state: State,
  list: [Assignment],
  at: Int,
  allowance: Int,
  query: StandingQuery,
  now: Int,
  price: StandingPrice,
) -> Bool {
  asked = list.get(at) else return false
  ms_of(price.before.handed_in) == max(ms_of(asked.due), asked.clock_stops(now))
    and ms_of(price.after.handed_in) == ms_of(price.before.handed_in) + query.days * day_length
    and price.mark_assumed == (query.mark else asked.mark else 100)
    and is_outcome(state, list, at, allowance, price.mark_assumed, price.before)
    and is_outcome(state, list, at, allowance, price.mark_assumed, price.after)
    and price.cost.units == price.before.total.units - price.after.total.units
    and price.other_late_work_unmarked
      == list.count(it => it.project != asked.project and it.days_late > 0 and it.mark is none)
}

// If `list[at]` came in at the outcome's time and got this mark, that's how late it would be, and
// what the best placement would leave.
pub spec fn is_outcome(
  state: State,
  list: [Assignment],
  at: Int,
  allowance: Int,
  mark: Mark,
  outcome: Outcome,
) -> Bool {
  asked = list.get(at) else return false
  project = state.projects.row(asked.project) else return false
  work = Marked {
    weight: asked.weight,
    mark,
    penalties: asked.penalties,
    days_late: outcome.days_late,
  }

  is_lateness(state, project, ms_of(asked.due), ms_of(outcome.handed_in), outcome.days_late)
    and is_best_for(list.map(it => it.so_far()).with_item_at(at, work), allowance, outcome)
}

pub spec fn is_best_for(works: [Marked], allowance: Int, outcome: Outcome) -> Bool {
  any best: Placement {
    is_best(works, allowance, best)
      and outcome.total == best.total
      and outcome.late_days_left == allowance - best.spent
  }
}

pub fn standing_price(
  state: State,
  student: Student,
  id: Str,
  query: StandingQuery,
  now: Time,
) -> StandingPrice {
  spec list = assignments_of(state, student, now)
  claim succeeds == list.any(it => it.project == id)
  claim if succeeds {
    is_standing_price(state, list, student.allowance, id, query, now, result)
  }

  // With the tutor's mark, it starts from the total in the student's standing.
  claim if succeeds
      and query.mark is none
      and list.first_where(it => it.project == id)?.mark is not none {
    result.before.total == standing.standing(list, student.allowance).total
  }

  assignments = assignments_of(state, student, now)
  at = error.found(assignments.find_where(it => it.project == id))
  price_at(state, student, assignments, at, query, now)
}

// The price for `assignments[at]`, which may be a standing's or a forecast's.
pub fn price_at(
  state: State,
  student: Student,
  assignments: [Assignment],
  at: Size,
  query: StandingQuery,
  now: Time,
) -> StandingPrice {
  proved require at < assignments.size and has_terms(state, student.id, now, assignments[at])
  claim is_price_at(state, assignments, at, student.allowance, query, now, result)

  // With the mark that the work has, it starts from the best total for all of the work as it is.
  claim if query.mark is none and assignments[at].mark is not none {
    is_best_for(assignments.map(it => it.so_far()), student.allowance, result.before)
  }

  asked = assignments[at]
  (due, closed) = (asked.deadline(), state.closed_days(state.project_in_use(asked.project)))

  // The days before the deadline are free anyway, so the question is about one after it.
  from = max(due, asked.handed_in.map(local => calendar.time_of(local)) else now)
  to = from + query.days * day_length
  days_late = lateness.days_late(due, to, closed)

  // With no mark to go on, this supposes full marks, which have the most to lose.
  mark = query.mark else asked.mark else 100
  var works = assignments.map(it => it.so_far())
  works[at] = Assignment { ..asked, mark }.so_far()
  prove if asked.mark == mark { works == assignments.map(it => it.so_far()) }
  delay_cost.DelayCost { before, after, cost } =
    delay_cost.cost_of_delay(works, at, days_late, student.allowance)
  StandingPrice {
    cost,
    mark_assumed: mark,
    before: Outcome {
      handed_in: calendar.shown(from),
      days_late: asked.days_late,
      total: before.total,
      late_days_left: student.allowance - before.spent,
    },
    after: Outcome {
      handed_in: calendar.shown(to),
      days_late,
      total: after.total,
      late_days_left: student.allowance - after.spent,
    },
    other_late_work_unmarked: assignments.count(
      it => it.project != asked.project and it.days_late > 0 and it.mark is none
    ),
  }
}
