// The stored data, and the rules that every change to it has to pass.
import server/saved_state { Tx }
import server/store
import ./placement { Allowance }

pub type Role = student | tutor | technician | adviser

// Everyone but the administrator has one of these. A name and a role never change.
pub data Person { name: Text, role: Role, late_days: Allowance = 0 }
  where role is :student or late_days == 0

pub type State {
  pub people: store.Table<Text, Person> = store.Table(),  // by member id
}

pub State is store.Tables

pub const database = saved_state.Database<State>.new()

// The administrator's role in the library's accounts. It gives none of the school's own roles.
pub const admin_role = 1

pub State is saved_state.Stored {
  keeps_members = true

  fn rules(before: State, after: State, edit tx: Tx) {
    // A new table won't compile until it's listed here.
    State { people } = after

    by_admin = tx.role >= admin_role
    tx.guard_rule(
      "only the administrator changes people",
      people.all_changes(before.people, (_, _, _) => by_admin),
    )
  }
}
