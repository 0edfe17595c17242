// Proves two rules that compare the replies from different states of the tables: that nothing of
// anyone else's changes a student's marks, and that a quote comes true. Nothing calls this code.
part proofs/fairness

import time
import server/http { SignedIn }
import ./access { granted }
import ./calendar { ms_of }
import ./gathering { are_assignments, has_terms, has_work, is_lateness }
import ./lateness { real_days_late, relief_never_hurts, Time }
import ./marks { Mark, Marked }
import ./placement { Placement }
import ./price { is_best }
import ./quotes { is_best_for, is_outcome, is_quote, Outcome, Question, Quote }
import ./standing { Assignment, Standing }
import ./state { Project, State, Work }
import ./students { quote_of, standing_of }

// The two states have the same projects and closures, and give this student the same allowance,
// extensions and pieces of work. Everyone else's rows may differ, and so may who is in each group.
spec fn have_same_terms(a: State, b: State, student: Text) -> Bool {
  every id: Text { a.projects.row(id) == b.projects.row(id) }
    and have_same_closures(a, b)
    and a.people.row(student) == b.people.row(student)
    and every project: Text {
      granted(a.extensions, student, project) == granted(b.extensions, student, project)
    }
    and every key: (Text, Text) {
      (a.own_work(student, key) is none) == (b.own_work(student, key) is none)
    }
}

spec fn have_same_closures(a: State, b: State) -> Bool {
  every key: (Text, time.Date) { a.closures.row(key) == b.closures.row(key) }
}

spec fn have_same_entry(a: State, b: State, student: Text, key: (Text, Text)) -> Bool {
  (first, second) = (a.own_work(student, key), b.own_work(student, key))
  first?.handed_in == second?.handed_in and first?.mark == second?.mark
}

pub spec fn differ_only_for_others(a: State, b: State, student: Text) -> Bool {
  have_same_terms(a, b, student) and every key: (Text, Text) { have_same_entry(a, b, student, key) }
}

// Nothing that a teammate or anyone else has, or spends, changes any part of a student's standing.
pub proof fn others_change_no_standing(
  a: State,
  b: State,
  caller: SignedIn<Text>,
  student: Text,
  now: Time,
) {
  require differ_only_for_others(a, b, student)
  claim if standing_of(a, caller, student, now) returns first
      and standing_of(b, caller, student, now) returns second {
    first == second
  }

  if standing_of(a, caller, student, now) returns first
      and standing_of(b, caller, student, now) returns second {
    same_assignments(a, b, student, now, first.assignments(), second.assignments())
  }
}

// Nor does it change any part of a quote.
pub proof fn others_change_no_quote(
  a: State,
  b: State,
  caller: SignedIn<Text>,
  student: Text,
  project: Text,
  question: Question,
  now: Time,
) {
  require differ_only_for_others(a, b, student)
  claim if quote_of(a, caller, student, project, question, now) returns first
      and quote_of(b, caller, student, project, question, now) returns second {
    first == second
  }

  if quote_of(a, caller, student, project, question, now) returns first
      and quote_of(b, caller, student, project, question, now) returns second
      and a.people.row(student) is some(person) {
    prove every one: List<Assignment> {
      if are_assignments(a, student, now, one)
          and is_quote(a, one, person.late_days, project, question, now, first) {
        first == second
      }
    } by {
      prove every other: List<Assignment> {
        if are_assignments(b, student, now, other)
            and is_quote(b, other, person.late_days, project, question, now, second) {
          first == second
        }
      } by {
        same_assignments(a, b, student, now, one, other)
        same_quote(a, b, student, one, person.late_days, project, question, now, first, second)
      }
    }
  }
}

// Say that a student gets a quote in state `a`, and then a tutor enters one of its two times and
// its mark, which makes state `b`. Whenever the student looks, their standing is as they were told.
pub proof fn quote_comes_true(
  a: State,
  b: State,
  caller: SignedIn<Text>,
  student: Text,
  key: (Text, Text),
  question: Question,
  now: Time,
  later: Time,
  outcome: Outcome,
) {
  require differ_only_in(a, b, student, key.0)
  claim if quote_of(a, caller, student, key.0, question, now) returns quote
      and (outcome == quote.before or outcome == quote.after)
      and was_entered(b, student, key, outcome, quote.mark_assumed)
      and standing_of(b, caller, student, later) returns standing {
    standing.total == outcome.total and standing.late_days_left == outcome.late_days_left
  }

  if quote_of(a, caller, student, key.0, question, now) returns quote
      and (outcome == quote.before or outcome == quote.after)
      and was_entered(b, student, key, outcome, quote.mark_assumed)
      and standing_of(b, caller, student, later) returns standing {
    prove every list: List<Assignment> {
      if are_assignments(a, student, now, list)
          and is_quote(a, list, standing.late_days, key.0, question, now, quote) {
        is_best_for(standing.assignments().map(it => it.so_far()), standing.late_days, outcome)
      }
    } by {
      if list.find_where(it => it.project == key.0) is some(at) {
        same_marked_work(
          a,
          b,
          student,
          key,
          now,
          later,
          list,
          standing.assignments(),
          at,
          standing.late_days,
          quote.mark_assumed,
          outcome,
        )
      }
    }
  }
}

// For this student, all that differs is their hand-in and mark in one project.
spec fn differ_only_in(a: State, b: State, student: Text, project: Text) -> Bool {
  have_same_terms(a, b, student)
    and every key: (Text, Text) { key.0 == project or have_same_entry(a, b, student, key) }
}

spec fn was_entered(
  state: State,
  student: Text,
  key: (Text, Text),
  outcome: Outcome,
  mark: Mark,
) -> Bool {
  work = state.own_work(student, key) else return false
  work.mark == mark and work.handed_in is some(at) and at.ms() == ms_of(outcome.handed_in)
}
