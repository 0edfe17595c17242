// Proves two rules that compare the replies from different states of the tables: that nothing of
// anyone else's changes a student's marks, and that a quote comes true. Nothing calls this code.
import server/http { SignedIn }
import ./access { granted }
import ./calendar { ms_of }
import ./gathering { are_assignments, has_terms, has_work, is_lateness }
import ./lateness { real_days_late, relief_never_hurts, Time }
import ./marks { Mark, Marked }
import ./placement { Placement }
import ./price { is_best }
import ./quotes { is_best_for, is_outcome, is_quote, Outcome, Question, Quote }
import ./standing { Assignment, Standing }
import ./state { Project, State, Work }
import ./students { quote_of, standing_of }

// The two states have the same projects and closures, and give this student the same allowance,
// extensions and pieces of work. Everyone else's rows may differ, and so may who is in each group.
spec fn have_same_terms(a: State, b: State, student: Text) -> Bool {
  every id: Text { a.projects.row(id) == b.projects.row(id) }
    and identical(a.closures, b.closures)
    and a.people.row(student) == b.people.row(student)
    and every project: Text {
      granted(a.extensions, student, project) == granted(b.extensions, student, project)
    }
    and every key: (Text, Text) {
      (a.own_work(student, key) is none) == (b.own_work(student, key) is none)
    }
}

spec fn have_same_entry(a: State, b: State, student: Text, key: (Text, Text)) -> Bool {
  (first, second) = (a.own_work(student, key), b.own_work(student, key))
  first?.handed_in == second?.handed_in and first?.mark == second?.mark
}

pub spec fn differ_only_for_others(a: State, b: State, student: Text) -> Bool {
  have_same_terms(a, b, student) and every key: (Text, Text) { have_same_entry(a, b, student, key) }
}

// Nothing that a teammate or anyone else has, or spends, changes any part of a student's standing.
pub proof fn others_change_no_standing(
  a: State,
  b: State,
  caller: SignedIn<Text>,
  student: Text,
  now: Time,
) {
  require differ_only_for_others(a, b, student)
  claim if standing_of(a, caller, student, now) returns first
      and standing_of(b, caller, student, now) returns second {
    first == second
  }

  if standing_of(a, caller, student, now) returns first
      and standing_of(b, caller, student, now) returns second {
    same_assignments(a, b, student, now, first.assignments(), second.assignments())
  }
}

// Nor does it change any part of a quote.
pub proof fn others_change_no_quote(
  a: State,
  b: State,
  caller: SignedIn<Text>,
  student: Text,
  project: Text,
  question: Question,
  now: Time,
) {
  require differ_only_for_others(a, b, student)
  claim if quote_of(a, caller, student, project, question, now) returns first
      and quote_of(b, caller, student, project, question, now) returns second {
    first == second
  }

  if quote_of(a, caller, student, project, question, now) returns first
      and quote_of(b, caller, student, project, question, now) returns second
      and a.people.row(student) is some(person) {
    prove every one: List<Assignment> {
      if are_assignments(a, student, now, one)
          and is_quote(a, one, person.late_days, project, question, now, first) {
        first == second
      }
    } by {
      prove every other: List<Assignment> {
        if are_assignments(b, student, now, other)
            and is_quote(b, other, person.late_days, project, question, now, second) {
          first == second
        }
      } by {
        same_assignments(a, b, student, now, one, other)
        same_quote(a, b, student, one, person.late_days, project, question, now, first, second)
      }
    }
  }
}

// Say that a student gets a quote in state `a`, and then a tutor enters one of its two times and
// its mark, which makes state `b`. Whenever the student looks, their standing is as they were told.
pub proof fn quote_comes_true(
  a: State,
  b: State,
  caller: SignedIn<Text>,
  student: Text,
  key: (Text, Text),
  question: Question,
  now: Time,
  later: Time,
  outcome: Outcome,
) {
  require differ_only_in(a, b, student, key.0)
  claim if quote_of(a, caller, student, key.0, question, now) returns quote
      and (outcome == quote.before or outcome == quote.after)
      and was_entered(b, student, key, outcome, quote.mark_assumed)
      and standing_of(b, caller, student, later) returns standing {
    standing.total == outcome.total and standing.late_days_left == outcome.late_days_left
  }

  if quote_of(a, caller, student, key.0, question, now) returns quote
      and (outcome == quote.before or outcome == quote.after)
      and was_entered(b, student, key, outcome, quote.mark_assumed)
      and standing_of(b, caller, student, later) returns standing {
    prove every list: List<Assignment> {
      if are_assignments(a, student, now, list)
          and is_quote(a, list, standing.late_days, key.0, question, now, quote) {
        is_best_for(standing.assignments().map(it => it.so_far()), standing.late_days, outcome)
      }
    } by {
      if list.find_where(it => it.project == key.0) is some(at) {
        same_marked_work(
          a,
          b,
          student,
          key,
          now,
          later,
          list,
          standing.assignments(),
          at,
          standing.late_days,
          quote.mark_assumed,
          outcome,
        )
      }
    }
  }
}

// For this student, all that differs is their hand-in and mark in one project.
spec fn differ_only_in(a: State, b: State, student: Text, project: Text) -> Bool {
  have_same_terms(a, b, student)
    and every key: (Text, Text) { key.0 == project or have_same_entry(a, b, student, key) }
}

spec fn was_entered(
  state: State,
  student: Text,
  key: (Text, Text),
  outcome: Outcome,
  mark: Mark,
) -> Bool {
  work = state.own_work(student, key) else return false
  work.mark == mark and work.handed_in is some(at) and at.ms() == ms_of(outcome.handed_in)
}

// The work that the outcome supposed is the work that the student then has.
proof fn same_marked_work(
  a: State,
  b: State,
  student: Text,
  key: (Text, Text),
  now: Int,
  later: Int,
  first: [Assignment],
  second: [Assignment],
  at: Int,
  allowance: Int,
  mark: Mark,
  outcome: Outcome,
) {
  require differ_only_in(a, b, student, key.0), was_entered(b, student, key, outcome, mark)
  require are_assignments(a, student, now, first), are_assignments(b, student, later, second)
  require 0 <= at < first.size,
    first[at].project == key.0,
    is_outcome(a, first, at, allowance, mark, outcome)
  claim is_best_for(second.map(it => it.so_far()), allowance, outcome)

  same_order(a, b, student, now, later, first, second)
  prove every other in 0..first.size {
    if other != at { first[other].so_far() == second[other].so_far() }
  } by {
    is_listed_once(a, student, now, first, at)
    same_work(a, b, student, later, first[other], second, other)
    same_terms(a, b, student, now, later, first[other], second[other])
  }

  is_listed_once(b, student, later, second, at)
  prove second[at].mark == mark and second[at].clock_stops(later) == ms_of(outcome.handed_in)
  if a.projects.row(key.0) is some(project) {
    same_lateness(
      a,
      b,
      project,
      ms_of(first[at].due),
      ms_of(outcome.handed_in),
      outcome.days_late,
      second[at].days_late,
    )
  }
}

proof fn same_quote(
  a: State,
  b: State,
  student: Text,
  list: [Assignment],
  allowance: Int,
  project: Text,
  question: Question,
  now: Int,
  first: Quote,
  second: Quote,
) {
  require have_same_terms(a, b, student)
  require is_quote(a, list, allowance, project, question, now, first)
  require is_quote(b, list, allowance, project, question, now, second)
  claim first == second

  if list.find_where(it => it.project == project) is some(at) {
    same_outcome(
      a, b, student, list, at, allowance, first.mark_assumed, first.before, second.before,
    )
    same_outcome(a, b, student, list, at, allowance, first.mark_assumed, first.after, second.after)
  }
}

proof fn same_outcome(
  a: State,
  b: State,
  student: Text,
  list: [Assignment],
  at: Int,
  allowance: Int,
  mark: Mark,
  first: Outcome,
  second: Outcome,
) {
  require have_same_terms(a, b, student), ms_of(first.handed_in) == ms_of(second.handed_in)
  require is_outcome(a, list, at, allowance, mark, first),
    is_outcome(b, list, at, allowance, mark, second)
  claim first == second

  if list.get(at) is some(asked) and a.projects.row(asked.project) is some(project) {
    same_lateness(
      a,
      b,
      project,
      ms_of(asked.due),
      ms_of(first.handed_in),
      first.days_late,
      second.days_late,
    )
  }
}

proof fn same_assignments(
  a: State,
  b: State,
  student: Text,
  now: Int,
  first: [Assignment],
  second: [Assignment],
) {
  require differ_only_for_others(a, b, student)
  require are_assignments(a, student, now, first), are_assignments(b, student, now, second)
  claim first == second

  same_order(a, b, student, now, now, first, second)
  prove every at in 0..first.size { first[at] == second[at] } by {
    same_work(a, b, student, now, first[at], second, at)
    same_terms(a, b, student, now, now, first[at], second[at])
  }
}

proof fn same_order(
  a: State,
  b: State,
  student: Text,
  now: Int,
  later: Int,
  first: [Assignment],
  second: [Assignment],
) {
  require have_same_terms(a, b, student)
  require are_assignments(a, student, now, first), are_assignments(b, student, later, second)
  claim first.size == second.size
  claim every at in 0..first.size { first[at].project == second[at].project }

  spec first_order = first.map(it => (it.due, it.project))
  spec second_order = second.map(it => (it.due, it.project))
  prove every it in first { second_order.has((it.due, it.project)) } by {
    is_listed(a, b, student, now, later, it, second)
  }

  prove every it in second { first_order.has((it.due, it.project)) } by {
    is_listed(b, a, student, later, now, it, first)
  }

  same_members_sorted(
    first_order,
    second_order,
    (x, y) => ms_of(x.0) < ms_of(y.0) or (ms_of(x.0) == ms_of(y.0) and x.1 < y.1),
  )
}

proof fn is_listed(
  a: State,
  b: State,
  student: Text,
  now: Int,
  later: Int,
  it: Assignment,
  list: [Assignment],
) {
  require have_same_terms(a, b, student), has_work(a, student, it), has_terms(a, student, now, it)
  require are_assignments(b, student, later, list)
  claim any other in list { other.project == it.project and other.due == it.due }
}

proof fn same_work(
  a: State,
  b: State,
  student: Text,
  now: Int,
  it: Assignment,
  list: [Assignment],
  at: Int,
) {
  require have_same_terms(a, b, student),
    has_work(a, student, it),
    are_assignments(b, student, now, list)
  require 0 <= at < list.size, list[at].project == it.project
  require every key: (Text, Text) {
    if key.0 == it.project { have_same_entry(a, b, student, key) }
  }

  claim list[at].handed_in == it.handed_in and list[at].mark == it.mark

  is_listed_once(b, student, now, list, at)
}

proof fn is_listed_once(state: State, student: Text, now: Int, list: [Assignment], at: Int) {
  require are_assignments(state, student, now, list), 0 <= at < list.size
  claim every other in 0..list.size {
    if list[other].project == list[at].project { other == at }
  }

  prove every other in list {
    if other.project == list[at].project { ms_of(other.due) == ms_of(list[at].due) }
  }
}

proof fn same_terms(
  a: State,
  b: State,
  student: Text,
  now: Int,
  later: Int,
  first: Assignment,
  second: Assignment,
) {
  require have_same_terms(a, b, student), first.project == second.project
  require has_terms(a, student, now, first), has_terms(b, student, later, second)
  claim second == Assignment {
    ..first,
    handed_in: second.handed_in,
    mark: second.mark,
    days_late: second.days_late,
  }

  claim if first.clock_stops(now) == second.clock_stops(later) {
    first.days_late == second.days_late
  }

  if a.projects.row(first.project) is some(project)
      and first.clock_stops(now) == second.clock_stops(later) {
    same_lateness(
      a,
      b,
      project,
      ms_of(first.due),
      first.clock_stops(now),
      first.days_late,
      second.days_late,
    )
  }
}

proof fn same_lateness(
  a: State,
  b: State,
  project: Project,
  due: Int,
  handed_in: Int,
  first: Int,
  second: Int,
) {
  require identical(a.closures, b.closures)
  require is_lateness(a, project, due, handed_in, first),
    is_lateness(b, project, due, handed_in, second)
  claim first == second

  prove every days: (Set<Int>, Set<Int>) {
    if a.are_closed_days(project, days.0) and b.are_closed_days(project, days.1) {
      real_days_late(due, handed_in, days.0) == real_days_late(due, handed_in, days.1)
    }
  } by {
    relief_never_hurts(due, handed_in, days.0, due, handed_in, days.1)
  }
}
