// What it means for two states of the tables to be alike for one student, and lemmas that such
// states allow only one answer. fairness.stet and predictions.stet both build on these.
import time
import ./access { granted, planned }
import ./calendar { ms_of }
import ./delay_cost { can_keep, sooner_keeps_too }
import ./forecast_prices { ForecastPrice, is_forecast_price, is_free }
import ./forecasts { are_expected, are_known, Expected, follow_from, is_known }
import ./gathering { are_assignments, has_terms, has_work, is_lateness, Known }
import ./lateness { real_days_late, relief_never_hurts }
import ./standing { Assignment }
import ./state { Project, State }

// The two states have the same projects and closures, and give this student the same allowance and
// extensions.
pub spec fn have_same_school(a: State, b: State, student: Text) -> Bool {
  every id: Text { a.projects.row(id) == b.projects.row(id) }
    and have_same_closures(a, b)
    and a.people.row(student) == b.people.row(student)
    and every project: Text {
      granted(a.extensions, student, project) == granted(b.extensions, student, project)
    }
}

// They give the student the same pieces of work too. Everyone else's rows may differ, and so may
// who is in each group, and anyone's plan.
pub spec fn have_same_terms(a: State, b: State, student: Text) -> Bool {
  have_same_school(a, b, student) and every key: (Text, Text) {
    (a.own_work(student, key) is none) == (b.own_work(student, key) is none)
  }
}

spec fn have_same_closures(a: State, b: State) -> Bool {
  every key: (Text, time.Date) { a.closures.row(key) == b.closures.row(key) }
}

pub spec fn have_same_entry(a: State, b: State, student: Text, key: (Text, Text)) -> Bool {
  (first, second) = (a.own_work(student, key), b.own_work(student, key))
  first?.handed_in == second?.handed_in and first?.mark == second?.mark
}

pub spec fn differ_only_for_others(a: State, b: State, student: Text) -> Bool {
  have_same_terms(a, b, student) and every key: (Text, Text) { have_same_entry(a, b, student, key) }
}

pub spec fn have_same_plan(a: State, b: State, student: Text) -> Bool {
  every project: Text {
    planned(a.plans, student, project) == planned(b.plans, student, project)
  }
}

pub proof fn same_assignments(
  a: State,
  b: State,
  student: Text,
  now: Int,
  first: [Assignment],
  second: [Assignment],
) {
  require differ_only_for_others(a, b, student)
  require are_assignments(a, student, now, first), are_assignments(b, student, now, second)
  claim first == second

  same_order(a, b, student, now, now, first, second)
  prove every at in 0..first.size { first[at] == second[at] } by {
    same_work(a, b, student, now, first[at], second, at)
    same_terms(a, b, student, now, now, first[at], second[at])
  }
}

// Both lists have the same projects with the same deadlines, and those have only one sorted order.
pub proof fn same_order(
  a: State,
  b: State,
  student: Text,
  now: Int,
  later: Int,
  first: [Assignment],
  second: [Assignment],
) {
  require have_same_terms(a, b, student)
  require are_assignments(a, student, now, first), are_assignments(b, student, later, second)
  claim first.size == second.size
  claim every at in 0..first.size { first[at].project == second[at].project }

  spec first_order = first.map(it => (it.due, it.project))
  spec second_order = second.map(it => (it.due, it.project))
  prove every it in first { second_order.has((it.due, it.project)) } by {
    is_listed(a, b, student, now, later, it, second)
  }

  prove every it in second { first_order.has((it.due, it.project)) } by {
    is_listed(b, a, student, later, now, it, first)
  }

  same_members_sorted(
    first_order,
    second_order,
    (x, y) => ms_of(x.0) < ms_of(y.0) or (ms_of(x.0) == ms_of(y.0) and x.1 < y.1),
  )
}

// A project in one state's list is in the other's too.
proof fn is_listed(
  a: State,
  b: State,
  student: Text,
  now: Int,
  later: Int,
  it: Assignment,
  list: [Assignment],
) {
  require have_same_terms(a, b, student), has_work(a, student, it), has_terms(a, student, now, it)
  require are_assignments(b, student, later, list)
  claim any other in list { other.project == it.project and other.due == it.due }
}

pub proof fn same_work(
  a: State,
  b: State,
  student: Text,
  now: Int,
  it: Assignment,
  list: [Assignment],
  at: Int,
) {
  require have_same_terms(a, b, student),
    has_work(a, student, it),
    are_assignments(b, student, now, list)
  require 0 <= at < list.size, list[at].project == it.project
  require every key: (Text, Text) {
    if key.0 == it.project { have_same_entry(a, b, student, key) }
  }

  claim list[at].handed_in == it.handed_in and list[at].mark == it.mark
}

// Two lines for one project would have the same deadline, so neither could come first.
pub proof fn is_listed_once(state: State, student: Text, now: Int, list: [Assignment], at: Int) {
  require are_assignments(state, student, now, list), 0 <= at < list.size
  claim every other in 0..list.size {
    if list[other].project == list[at].project { other == at }
  }
}

pub proof fn same_terms(
  a: State,
  b: State,
  student: Text,
  now: Int,
  later: Int,
  first: Assignment,
  second: Assignment,
) {
  require have_same_school(a, b, student), first.project == second.project
  require has_terms(a, student, now, first), has_terms(b, student, later, second)
  claim second == Assignment {
    ..first,
    handed_in: second.handed_in,
    mark: second.mark,
    days_late: second.days_late,
  }

  claim if first.clock_stops(now) == second.clock_stops(later) {
    first.days_late == second.days_late
  }

  if a.projects.row(first.project) is some(project)
      and first.clock_stops(now) == second.clock_stops(later) {
    same_lateness(
      a,
      b,
      project,
      ms_of(first.due),
      first.clock_stops(now),
      first.days_late,
      second.days_late,
    )
  }
}

pub proof fn same_lateness(
  a: State,
  b: State,
  project: Project,
  due: Int,
  handed_in: Int,
  first: Int,
  second: Int,
) {
  require have_same_closures(a, b)
  require is_lateness(a, project, due, handed_in, first),
    is_lateness(b, project, due, handed_in, second)
  claim first == second

  // Each set of closed days includes the other, so neither makes the work any later.
  prove every days: (Set<Int>, Set<Int>) {
    if a.are_closed_days(project, days.0) and b.are_closed_days(project, days.1) {
      real_days_late(due, handed_in, days.0) == real_days_late(due, handed_in, days.1)
    }
  } by {
    relief_never_hurts(due, handed_in, days.0, due, handed_in, days.1)
  }
}

proof fn same_known(a: State, b: State, student: Text, first: [Known], second: [Known]) {
  require differ_only_for_others(a, b, student), have_same_plan(a, b, student)
  require are_known(a, student, first), are_known(b, student, second)
  claim first == second

  // Each list has all of the other's projects, and those have only one sorted order.
  prove every it in first { second.has(it) } by { is_also_known(a, b, student, it, second) }
  prove every it in second { first.has(it) } by { is_also_known(b, a, student, it, first) }

  same_members_sorted(first, second, (x, y) => x.is_due_before(y))
}

proof fn is_also_known(a: State, b: State, student: Text, it: Known, list: [Known]) {
  require differ_only_for_others(a, b, student), have_same_plan(a, b, student)
  require is_known(a, student, it), are_known(b, student, list)
  claim list.has(it)
}

pub proof fn same_expected(
  a: State,
  b: State,
  student: Text,
  now: Int,
  first: [Expected],
  second: [Expected],
) {
  require differ_only_for_others(a, b, student), have_same_plan(a, b, student)
  require are_expected(a, student, now, first), are_expected(b, student, now, second)
  claim first == second

  prove every one: List<Known> {
    if follow_from(a, student, now, one, first) { first == second }
  } by {
    prove every other: List<Known> {
      if follow_from(b, student, now, other, second) { first == second }
    } by {
      same_known(a, b, student, one, other)
      prove every at in 0..first.size { first[at] == second[at] } by {
        same_terms(a, b, student, now, now, first[at].assignment, second[at].assignment)
      }
    }
  }
}

// A price that's right for some forecast in one state is right for this one, from the other.
pub proof fn forecast_price_is_for(
  a: State,
  b: State,
  student: Text,
  list: [Expected],
  allowance: Int,
  project: Text,
  days: Int,
  now: Int,
  price: ForecastPrice,
) {
  require differ_only_for_others(a, b, student), have_same_plan(a, b, student)
  require are_expected(b, student, now, list),
    any own: List<Expected> {
      are_expected(a, student, now, own)
        and is_forecast_price(a, own.map(it => it.assignment), allowance, project, days, now, price)
    }

  claim is_forecast_price(a, list.map(it => it.assignment), allowance, project, days, now, price)

  prove every own: List<Expected> {
    if are_expected(a, student, now, own) { own == list }
  } by {
    same_expected(a, b, student, now, own, list)
  }
}

pub proof fn sooner_is_free_too(
  a: State,
  b: State,
  student: Text,
  list: [Assignment],
  at: Int,
  allowance: Int,
  total: Int,
  sooner: Int,
  later: Int,
) {
  require have_same_school(a, b, student), is_free(a, list, at, allowance, total, later)
  claim if sooner <= later { is_free(b, list, at, allowance, total, sooner) }

  if sooner <= later
      and list.get(at) is some(asked)
      and a.projects.row(asked.project) is some(project) {
    spec due = ms_of(asked.due)
    spec works = list.map(it => it.so_far())
    prove every closed: Set<Int> {
      if a.are_closed_days(project, closed)
          and real_days_late(due, later, closed) <= 100_000
          and can_keep(works, at, real_days_late(due, later, closed), allowance, total) {
        is_free(b, list, at, allowance, total, sooner)
      }
    } by {
      relief_never_hurts(due, later, closed, due, sooner, closed)
      spec days = real_days_late(due, sooner, closed)
      sooner_keeps_too(works, at, days, real_days_late(due, later, closed), allowance, total)
      prove b.are_closed_days(project, closed)
    }
  }
}
