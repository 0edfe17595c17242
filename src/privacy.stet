// Proves that no GET reveals anything about an extension, a mark or a plan that its caller may not
// see, even by a count, an order or a refusal. Nothing calls this code.
//
// It covers the functions that `reply_to` calls, so a GET's handler should only pass its inputs on.
import error
import json
import server/http { SignedIn }
import server/private_rows { Private }
import ./extensions
import ./fairness
import ./lateness { Time }
import ./overdue
import ./paging { Wanted }
import ./people
import ./plans
import ./price_queries { Delay, StandingQuery }
import ./price_routes
import ./projects
import ./standing_routes
import ./state { Extension, PlanEntry, State, Work }
import ./two_states
import ./work
import ./workshops

// Every GET route that reads the tables, with its inputs. Add a case for each new one.
pub type Get =
  | people(Wanted)
  | workshops(Wanted)
  | closures(workshop: Text, wanted: Wanted)
  | projects(Wanted)
  | project(Text)
  | work(project: Text, wanted: Wanted)
  | overdue(wanted: Wanted, now: Time)
  | extensions(student: Text, wanted: Wanted)
  | plan(student: Text, wanted: Wanted)
  | standing(student: Text, now: Time)
  | standing_price(student: Text, project: Text, query: StandingQuery, now: Time)
  | forecast(student: Text, now: Time)
  | forecast_price(student: Text, project: Text, days: Delay, now: Time)

// The routes that `Get` has a case for. main.stet claims that these are all of them.
pub spec fn covers(route: Text) -> Bool {
  route is "GET /people" | "GET /workshops" | "GET /workshops/:workshop/closures" | "GET /projects"
    | "GET /projects/:project" | "GET /projects/:project/work" | "GET /students/:student/extensions"
    | "GET /students/:student/standing" | "GET /students/:student/projects/:project/another-day"
    | "GET /students/:student/plan" | "GET /students/:student/forecast"
    | "GET /students/:student/forecast/:project/another-day" | "GET /overdue"
}

fn reply_to(state: State, caller: SignedIn<Text>, get: Get) -> Text {
  match get {
    :people(wanted) => json.encode(people.listing(state, caller, wanted))
    :workshops(wanted) => json.encode(workshops.listing(state, wanted))
    :closures(workshop, wanted) => json.encode(workshops.closures_of(state, workshop, wanted))
    :projects(wanted) => json.encode(projects.listing(state, wanted))
    :project(id) => json.encode(projects.find(state, id))
    :work(project, wanted) => json.encode(work.listing(state, caller, project, wanted))
    :overdue(wanted, now) => json.encode(overdue.listing(state, caller, wanted, now))
    :extensions(student, wanted) => json.encode(extensions.listing(state, caller, student, wanted))
    :plan(student, wanted) => json.encode(plans.listing(state, caller, student, wanted))
    :standing(student, now) => json.encode(standing_routes.standing_of(state, caller, student, now))
    :standing_price(student, project, query, now) =>
      json.encode(price_routes.standing_price_of(state, caller, student, project, query, now))
    :forecast(student, now) => json.encode(standing_routes.forecast_of(state, caller, student, now))
    :forecast_price(student, project, days, now) =>
      json.encode(price_routes.forecast_price_of(state, caller, student, project, days, now))
  }
}

type Answer = replied(Text) | refused(error.Error)

fn answer_to(state: State, caller: SignedIn<Text>, get: Get) -> Answer {
  :replied(reply_to(state, caller, get) catch refusal { return :refused(refusal) })
}

// Granting, changing or withdrawing an extension makes no difference to any GET, unless the caller
// is that student or an adviser.
pub fn extensions_are_hidden(
  edit state: State,
  caller: SignedIn<Text>,
  get: Get,
  student: Text,
  project: Text,
  extension: Extension?,
) -> ProofOnly<Bool> fails nothing {
  claim result

  if caller.id == student or state.people.get(caller.id)?.role == :adviser {
    return proof_only(true)
  }

  // A proof can't tell which rows are on a page. So of the caller's own list, all that's proved is
  // the claim on `extensions.listing` that each item is theirs.
  if get is :extensions(whose, _) and whose == caller.id { return proof_only(true) }

  before = answer_to(state, caller, get)
  match extension {
    some(granted) => state.extensions.put((student, project), Private(student, granted))
    none => state.extensions.remove((student, project))
  }

  after = answer_to(state, caller, get)
  proof others_are_hidden(old state, state, caller, get)

  // The proof is quicker if it takes the one route that walks this table by itself.
  prove if get is :extensions(_, _) { identical(before, after) }
  proof_only(identical(before, after))
}

// Entering, marking or deleting a piece of work makes no difference to any GET, unless the caller
// is in it, or is a tutor or an adviser.
pub fn marks_are_hidden(
  edit state: State,
  caller: SignedIn<Text>,
  get: Get,
  key: (Text, Text),
  entry: Work?,
) -> ProofOnly<Bool> fails nothing {
  claim result

  if state.people.get(caller.id)?.role is some(:tutor | :adviser) { return proof_only(true) }
  if is_in(caller.id, state.work.get(key)) or is_in(caller.id, entry) { return proof_only(true) }

  before = answer_to(state, caller, get)
  match entry {
    some(entered) => state.work.put(key, entered)
    none => state.work.remove(key)
  }

  after = answer_to(state, caller, get)
  proof others_are_hidden(old state, state, caller, get)

  // There are too many routes for the proof to take them all at once.
  prove identical(before, after) by { cases get }
  proof_only(identical(before, after))
}

fn is_in(student: Text, entry: Work?) -> Bool { entry is some(it) and it.students.has(student) }

// Saving or removing a plan's entry makes no difference to any GET, unless the caller is that
// student or an adviser.
pub fn plans_are_hidden(
  edit state: State,
  caller: SignedIn<Text>,
  get: Get,
  student: Text,
  project: Text,
  entry: PlanEntry?,
) -> ProofOnly<Bool> fails nothing {
  claim result

  if caller.id == student or state.people.get(caller.id)?.role == :adviser {
    return proof_only(true)
  }

  // As with extensions, the caller's own list is left to the claim on `plans.listing`.
  if get is :plan(whose, _) and whose == caller.id { return proof_only(true) }

  before = answer_to(state, caller, get)
  set_entry(edit state, student, project, entry)
  after = answer_to(state, caller, get)
  proof others_are_hidden(old state, state, caller, get)
  prove if get is :plan(_, _) { identical(before, after) }
  proof_only(identical(before, after))
}

// Even for them, it makes no difference to any GET but a plan, a forecast or a forecast's price.
pub fn plans_change_no_marks(
  edit state: State,
  caller: SignedIn<Text>,
  get: Get,
  student: Text,
  project: Text,
  entry: PlanEntry?,
) -> ProofOnly<Bool> fails nothing {
  claim result

  if get is :plan(_, _) | :forecast(_, _) | :forecast_price(_, _, _, _) { return proof_only(true) }

  before = answer_to(state, caller, get)
  set_entry(edit state, student, project, entry)
  proof_only(identical(before, answer_to(state, caller, get)))
}

fn set_entry(edit state: State, student: Text, project: Text, entry: PlanEntry?) {
  match entry {
    some(saved) => state.plans.put((student, project), Private(student, saved))
    none => state.plans.remove((student, project))
  }
}

// The caller's own standing, forecast and prices are the same in both states, and anyone else's are
// refused.
proof fn others_are_hidden(a: State, b: State, caller: SignedIn<Text>, get: Get) {
  require two_states.differ_only_for_others(a, b, caller.id),
    two_states.have_same_plan(a, b, caller.id),
    a.people.row(caller.id)?.role != :adviser
  claim if get is :standing(_, _)
        | :standing_price(_, _, _, _)
        | :forecast(_, _)
        | :forecast_price(_, _, _, _)
      and answer_to(a, caller, get) returns first
      and answer_to(b, caller, get) returns second {
    identical(first, second)
  }

  if get is :standing(_, now) {
    fairness.others_change_no_standing(a, b, caller, caller.id, now)
  }

  if get is :standing_price(_, project, query, now) {
    fairness.others_change_no_standing_price(a, b, caller, caller.id, project, query, now)
  }

  if get is :forecast(_, now) {
    fairness.others_change_no_forecast(a, b, caller, caller.id, now)
  }

  if get is :forecast_price(_, project, days, now) {
    fairness.others_change_no_forecast_price(a, b, caller, caller.id, project, days, now)
  }
}
