// Lemmas for fairness.stet. They show that `are_assignments` and `is_standing_price` each allow
// only one answer, and read nothing of anyone else's.
part of fairness

// The work that the outcome supposed is the work that the student then has.
proof fn same_marked_work(
  a: State,
  b: State,
  student: Text,
  key: (Text, Text),
  now: Int,
  later: Int,
  first: [Assignment],
  second: [Assignment],
  at: Int,
  allowance: Int,
  mark: Mark,
  outcome: Outcome,
) {
  require differ_only_in(a, b, student, key.0), was_entered(b, student, key, outcome, mark)
  require are_assignments(a, student, now, first), are_assignments(b, student, later, second)
  require 0 <= at < first.size,
    first[at].project == key.0,
    is_outcome(a, first, at, allowance, mark, outcome)
  claim is_best_for(second.map(it => it.so_far()), allowance, outcome)

  same_order(a, b, student, now, later, first, second)
  prove every other in 0..first.size {
    if other != at { first[other].so_far() == second[other].so_far() }
  } by {
    is_listed_once(a, student, now, first, at)
    same_work(a, b, student, later, first[other], second, other)
    same_terms(a, b, student, now, later, first[other], second[other])
  }

  is_listed_once(b, student, later, second, at)
  prove second[at].mark == mark and second[at].clock_stops(later) == ms_of(outcome.handed_in)
  if a.projects.row(key.0) is some(project) {
    same_lateness(
      a,
      b,
      project,
      ms_of(first[at].due),
      ms_of(outcome.handed_in),
      outcome.days_late,
      second[at].days_late,
    )
  }
}

proof fn same_standing_price(
  a: State,
  b: State,
  student: Text,
  list: [Assignment],
  allowance: Int,
  project: Text,
  query: StandingQuery,
  now: Int,
  first: StandingPrice,
  second: StandingPrice,
) {
  require have_same_terms(a, b, student)
  require is_standing_price(a, list, allowance, project, query, now, first)
  require is_standing_price(b, list, allowance, project, query, now, second)
  claim first == second

  if list.find_where(it => it.project == project) is some(at) {
    same_outcome(
      a, b, student, list, at, allowance, first.mark_assumed, first.before, second.before,
    )
    same_outcome(a, b, student, list, at, allowance, first.mark_assumed, first.after, second.after)
  }
}

proof fn same_outcome(
  a: State,
  b: State,
  student: Text,
  list: [Assignment],
  at: Int,
  allowance: Int,
  mark: Mark,
  first: Outcome,
  second: Outcome,
) {
  require have_same_terms(a, b, student), ms_of(first.handed_in) == ms_of(second.handed_in)
  require is_outcome(a, list, at, allowance, mark, first),
    is_outcome(b, list, at, allowance, mark, second)
  claim first == second

  if list.get(at) is some(asked) and a.projects.row(asked.project) is some(project) {
    same_lateness(
      a,
      b,
      project,
      ms_of(asked.due),
      ms_of(first.handed_in),
      first.days_late,
      second.days_late,
    )
  }
}

proof fn same_assignments(
  a: State,
  b: State,
  student: Text,
  now: Int,
  first: [Assignment],
  second: [Assignment],
) {
  require differ_only_for_others(a, b, student)
  require are_assignments(a, student, now, first), are_assignments(b, student, now, second)
  claim first == second

  same_order(a, b, student, now, now, first, second)
  prove every at in 0..first.size { first[at] == second[at] } by {
    same_work(a, b, student, now, first[at], second, at)
    same_terms(a, b, student, now, now, first[at], second[at])
  }
}

// Both lists have the same projects with the same deadlines, and those have only one sorted order.
proof fn same_order(
  a: State,
  b: State,
  student: Text,
  now: Int,
  later: Int,
  first: [Assignment],
  second: [Assignment],
) {
  require have_same_terms(a, b, student)
  require are_assignments(a, student, now, first), are_assignments(b, student, later, second)
  claim first.size == second.size
  claim every at in 0..first.size { first[at].project == second[at].project }

  spec first_order = first.map(it => (it.due, it.project))
  spec second_order = second.map(it => (it.due, it.project))
  prove every it in first { second_order.has((it.due, it.project)) } by {
    is_listed(a, b, student, now, later, it, second)
  }

  prove every it in second { first_order.has((it.due, it.project)) } by {
    is_listed(b, a, student, later, now, it, first)
  }

  same_members_sorted(
    first_order,
    second_order,
    (x, y) => ms_of(x.0) < ms_of(y.0) or (ms_of(x.0) == ms_of(y.0) and x.1 < y.1),
  )
}

// A project in one state's list is in the other's too.
proof fn is_listed(
  a: State,
  b: State,
  student: Text,
  now: Int,
  later: Int,
  it: Assignment,
  list: [Assignment],
) {
  require have_same_terms(a, b, student), has_work(a, student, it), has_terms(a, student, now, it)
  require are_assignments(b, student, later, list)
  claim any other in list { other.project == it.project and other.due == it.due }
}

proof fn same_work(
  a: State,
  b: State,
  student: Text,
  now: Int,
  it: Assignment,
  list: [Assignment],
  at: Int,
) {
  require have_same_terms(a, b, student),
    has_work(a, student, it),
    are_assignments(b, student, now, list)
  require 0 <= at < list.size, list[at].project == it.project
  require every key: (Text, Text) {
    if key.0 == it.project { have_same_entry(a, b, student, key) }
  }

  claim list[at].handed_in == it.handed_in and list[at].mark == it.mark
}

// Two lines for one project would have the same deadline, so neither could come first.
proof fn is_listed_once(state: State, student: Text, now: Int, list: [Assignment], at: Int) {
  require are_assignments(state, student, now, list), 0 <= at < list.size
  claim every other in 0..list.size {
    if list[other].project == list[at].project { other == at }
  }
}

proof fn same_terms(
  a: State,
  b: State,
  student: Text,
  now: Int,
  later: Int,
  first: Assignment,
  second: Assignment,
) {
  require have_same_school(a, b, student), first.project == second.project
  require has_terms(a, student, now, first), has_terms(b, student, later, second)
  claim second == Assignment {
    ..first,
    handed_in: second.handed_in,
    mark: second.mark,
    days_late: second.days_late,
  }

  claim if first.clock_stops(now) == second.clock_stops(later) {
    first.days_late == second.days_late
  }

  if a.projects.row(first.project) is some(project)
      and first.clock_stops(now) == second.clock_stops(later) {
    same_lateness(
      a,
      b,
      project,
      ms_of(first.due),
      first.clock_stops(now),
      first.days_late,
      second.days_late,
    )
  }
}

proof fn same_lateness(
  a: State,
  b: State,
  project: Project,
  due: Int,
  handed_in: Int,
  first: Int,
  second: Int,
) {
  require have_same_closures(a, b)
  require is_lateness(a, project, due, handed_in, first),
    is_lateness(b, project, due, handed_in, second)
  claim first == second

  // Each set of closed days includes the other, so neither makes the work any later.
  prove every days: (Set<Int>, Set<Int>) {
    if a.are_closed_days(project, days.0) and b.are_closed_days(project, days.1) {
      real_days_late(due, handed_in, days.0) == real_days_late(due, handed_in, days.1)
    }
  } by {
    relief_never_hurts(due, handed_in, days.0, due, handed_in, days.1)
  }
}
