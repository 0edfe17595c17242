// Who may do what. Handlers ask these functions, and don't test the caller themselves.
import error
import server/http { SignedIn }
import server/private_rows { Private, Reader }
import server/store
import ./placement { Allowance }
import ./state { admin_role, Extension, PlanEntry, PlanIndexes, Role, State }

pub type Action = keep_workshops | keep_projects | keep_work | see_work | see_people | advise | plan

table may(role: Role, action: Action) -> Bool {
  :technician        | :keep_workshops              => true
  :tutor             | :keep_projects or :keep_work => true
  :tutor or :adviser | :see_work or :see_people     => true
  :adviser           | :advise                      => true
  :student           | :plan                        => true
  _                  | _                            => false
}

pub fn permit(state: State, user_id: Str, action: Action) {
  if not (state.role_of(user_id) is some(role) and may(role, action)) {
    fail error.forbidden("your role doesn't allow that", code: "not_allowed")
  }
}

pub fn permit_seeing_people(state: State, caller: SignedIn<Text>) {
  if caller.role < admin_role { permit(state, caller.id, :see_people) }
}

pub fn permit_planning(state: State, user_id: Str, student: Str) {
  permit(state, user_id, :plan)
  if user_id != student {
    fail error.forbidden("that isn't your plan", code: "not_allowed")
  }
}

// A student whose own affairs the caller may see.
pub check Student { pub readonly id: Text, pub readonly allowance: Allowance, reader: Reader }

// This doesn't use `may`, or a slip there would change the rule along with the code.
pub spec fn may_ask_about(state: State, caller: Text, student: Text) -> Bool {
  (caller == student or state.people.row(caller)?.role == :adviser)
    and state.people.row(student)?.role == :student
}

pub fn student(state: State, caller: SignedIn<Text>, id: Str) -> Student {
  claim succeeds == may_ask_about(state, caller.id, id)
  claim if succeeds { result.id == id and result.reader.owner == id }
  claim if succeeds { state.people.row(id)?.late_days == result.allowance }

  if caller.id != id { permit(state, caller.id, :advise) }
  person = error.found(state.people.get(id))
  if person.role is not :student { fail error.not_found() }
  Student { id, allowance: person.late_days, reader: private_rows.read_as(id) }
}

pub type Extensions = store.Table<(Text, Text), Private<Extension>>

// What an adviser has granted. Only a claim can call this, so it gives nothing away.
pub spec fn granted(extensions: Extensions, student: Text, project: Text) -> Extension? {
  stored = try extensions.row((student, project))
  stored.read(private_rows.read_as(stored.owner))
}

// This takes the table and not the State, so privacy.stet can tell that it reads no other.
pub fn Student.extension(self, extensions: Extensions, project: Str) -> Extension? {
  claim result == granted(extensions, @id, project)

  stored = try extensions.get((@id, project))
  stored.read(@reader) else panic("an extension belongs to the student whom it's for")
}

// The extensions that a list of many students may allow for. Anyone but an adviser gets none.
pub fn extensions_known_to(state: State, user_id: Str) -> read Extensions? {
  if state.role_of(user_id) is some(role) and may(role, :advise) { return state.extensions }
  none
}

pub type Plans = store.Table<(Text, Text), Private<PlanEntry>, store.InMemory, PlanIndexes>

// What a student has planned. As with `granted`, only a claim can call this.
pub spec fn planned(plans: Plans, student: Text, project: Text) -> PlanEntry? {
  stored = try plans.row((student, project))
  stored.read(private_rows.read_as(stored.owner))
}

pub fn Student.plan_entry(self, plans: Plans, project: Str) -> PlanEntry? {
  claim result == planned(plans, @id, project)

  stored = try plans.get((@id, project))
  stored.read(@reader) else panic("a plan's entry belongs to its student")
}
