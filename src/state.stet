// The stored data. Its parts have the queries, what goes with a removal, and the rules.
part state/queries, state/removal, state/rules

import error
import json { Json }
import time
import unicode
import server/private_rows { Private }
import server/saved_state { Tx }
import server/store
import ./calendar { SchoolTime }
import ./marks { Mark, Penalties, Weight }
import ./placement { Allowance }

pub type Role = student | tutor | technician | adviser

// Everyone but the administrator has one of these. A name and a role never change.
pub data Person { name: Text, role: Role, late_days: Allowance = 0 }
  where role is :student or late_days == 0

pub type Name = Text where not it.is_blank() and it.size <= 200

pub data Workshop { name: Name }

pub data WorkshopIndexes { name: store.Index<Text> }

pub WorkshopIndexes is store.Indexes<Text, Workshop> {
  fn add_keys(edit self, _id: Text, workshop: Workshop) {
    @name.add_unique(unicode.name_key(workshop.name))
  }
}

// Its key says it all: this workshop was closed on this date.
pub data Closure {}

pub type WorkshopIds = List<Text> where it.size <= 10

// Everyone in the school may see all of a project, so it's sent just as it's stored.
pub data Project is Json {
  title: Name,
  due: SchoolTime,
  weight: Weight,
  penalties: Penalties,
  workshops: WorkshopIds = [],  // the ones that it needs
}

pub data ProjectIndexes { workshop: store.Index<Text> }

pub ProjectIndexes is store.Indexes<Text, Project> {
  fn add_keys(edit self, _id: Text, project: Project) {
    for id in project.workshops { @workshop.add(id) }
  }
}

// All that's left of a project, so that its extensions can still be listed. Every deletion saves
// one, and so does the same whether or not there's an extension.
pub data DeletedProject { title: Name }

pub type StudentIds = List<Text> where 1 <= it.size <= 200

// One student's or one group's work for a project. The mark is the tutor's, before any penalty.
pub data Work { students: StudentIds, handed_in: SchoolTime? = none, mark: Mark? = none }
  where mark is none or handed_in is not none

pub data WorkIndexes { student: store.Index<Text>, student_and_project: store.Index<(Text, Text)> }

pub WorkIndexes is store.Indexes<(Text, Text), Work> {
  fn add_keys(edit self, key: (Text, Text), work: Work) {
    claim every id: Text {
      @student.has(id) == ((old @student).has(id) or work.students.has(id))
    }

    for id in work.students {
      @student.add(id)
      @student_and_project.add_unique((id, key.0))
    }
  }
}

pub type ExtensionDays = Int where 1 <= it <= 365
pub type Reason = Text where it.size <= 2_000

pub data Extension { days: ExtensionDays, reason: Reason = "" }

// What a student expects of one project. With neither field, it only says that they're taking it.
pub data PlanEntry { handed_in: SchoolTime? = none, mark: Mark? = none }

pub data PlanIndexes { project: store.Index<Text> }

pub PlanIndexes is store.Indexes<(Text, Text), Private<PlanEntry>> {
  fn add_keys(edit self, key: (Text, Text), _row: Private<PlanEntry>) { @project.add(key.1) }
}

pub type State {
  pub people: store.Table<Text, Person> = store.Table(),  // by member id
  pub workshops: store.Table<Text, Workshop, store.InMemory, WorkshopIndexes> = store.Table(),
  pub closures: store.Table<(Text, time.Date), Closure> = store.Table(),
  pub projects: store.Table<Text, Project, store.InMemory, ProjectIndexes> = store.Table(),
  pub deleted_projects: store.Table<Text, DeletedProject> = store.Table(),

  // By project, and then its own id.
  pub work: store.Table<(Text, Text), Work, store.InMemory, WorkIndexes> = store.Table(),

  // These two are by student and project. Only access.stet can look inside a row.
  pub extensions: store.Table<(Text, Text), Private<Extension>> = store.Table(),
  pub plans: store.Table<(Text, Text), Private<PlanEntry>, store.InMemory, PlanIndexes> =
    store.Table(),

  pub school_zone: Text? = none,  // the last that a start was given, such as Europe/London
}

pub State is store.Tables

pub const database = saved_state.Database<State>.new()

// The administrator's role in the library's accounts. It gives none of the school's own roles.
pub const admin_role = 1
