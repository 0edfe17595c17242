// The list of work that's late and still not in, for the staff who chase it.
import json { Json }
import zone
import server/http { Request, SignedIn }
import server/verbs { Verbs }
import ./access
import ./calendar
import ./lateness { Days, Time }
import ./paging { Listing, Wanted }
import ./state { database, Project, State }

pub fn add_routes(edit router: http.Router<Text>) {
  // A page may have to look through every project, which a busy server would cut off.
  router.with(http.Options { slow: :finish }, group => group.read("GET /overdue", list))
}

pub data Overdue is Json {
  student: Text,
  name: Text,
  project: Text,
  title: Text,
  due: zone.LocalTime,
  days_late: Days,
}

// A project and a student. The list is in this order, and "" comes before every id.
type Place = (Text, Text)

fn Overdue.place(self) -> Place { (@project, @student) }

// The store's cursors can only point at a row, and a page may end in the middle of a group's.
fn cursor_at(place: Place) -> Text { "overdue.{place.0}.{place.1}" }

// Like the store, this starts again from the top if it's given anything but its own cursor.
fn place_of(cursor: Str) -> Place {
  ["overdue", project, student] = cursor.split('.').list() else return ("", "")
  (project, student)
}

fn list(caller: SignedIn<Text>, request: Request, wanted: Wanted) -> Listing<Overdue> {
  now = calendar.now().ms()
  database.read(request, state => listing(state, caller, wanted, now))
}

pub fn listing(
  state: State,
  caller: SignedIn<Text>,
  wanted: Wanted,
  now: Time,
) -> Listing<Overdue> {
  access.permit(state, caller.id, :see_work)
  var items = items_after(state, place_of(wanted.from), wanted.limit, now)
  if items.size <= wanted.limit { return Listing { items, next: none } }

  items.truncate(wanted.limit)
  next = cursor_at(items[wanted.limit - 1].place())
  Listing { items, next }
}

// This takes a project at a time, until it has more than `limit` items or there are no more.
fn items_after(state: State, after: Place, limit: Int, now: Time) -> List<Overdue> {
  var items = List<Overdue>()
  for id in state.projects.all().from(after.0).keys() {
    if items.size > limit { break }
    items.append(overdue_in(state, id, now).filter(it => it.place() > after))
  }

  items
}

fn overdue_in(state: State, id: Text, now: Time) -> List<Overdue> {
  students = state.yet_to_hand_in(id)
  if students.is_empty() { return [] }

  project = state.projects.get(id) else panic("no work outlasts its project")
  days_late = lateness.days_late(project.due.ms(), now, state.closed_days(project))
  if days_late == 0 { return [] }

  students.map(student => {
    person = state.people.get(student) else panic("a student who leaves is taken off their work")
    due = calendar.shown(project.due.ms())
    Overdue { student, name: person.name, project: id, title: project.title, due, days_late }
  })
}
