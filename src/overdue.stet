// The list of work that's late and still not in, for the staff who chase it.
//
// A later deadline, fewer days or a missing item would each give an extension away. So only an
// adviser's list allows for extensions, and a tutor's goes by each project's own deadline.
import json { Json }
import zone
import server/http { Request, SignedIn }
import server/verbs { Verbs }
import ./access { Extensions }
import ./calendar
import ./gathering { deadline }
import ./lateness { Days, Time }
import ./paging { Listing, Wanted }
import ./state { database, Project, State }

pub fn add_routes(edit router: http.Router<Text>) {
  // A page may have to look through every project, which a busy server would cut off.
  router.with(http.Options { slow: :finish }, group => group.read("GET /overdue", list))
}

pub data Overdue is Json {
  student: Text,
  name: Text,
  project: Text,
  title: Text,
  due: zone.LocalTime,
  days_late: Days,
}

// A project and a student. The list is in this order, and "" comes before every id.
type Place = (Text, Text)

fn Overdue.place(self) -> Place { (@project, @student) }

// The store's cursors can only point at a row, and a page may end in the middle of a group's.
fn cursor_at(place: Place) -> Text { "overdue.{place.0}.{place.1}" }

// Like the store, this starts again from the top if it's given anything but its own cursor.
fn place_of(cursor: Str) -> Place {
  ["overdue", project, student] = cursor.split('.').list() else return ("", "")
  (project, student)
}

fn list(caller: SignedIn<Text>, request: Request, wanted: Wanted) -> Listing<Overdue> {
  now = calendar.now().ms()
  database.read(request, state => listing(state, caller, wanted, now))
}

pub fn listing(
  state: State,
  caller: SignedIn<Text>,
  wanted: Wanted,
  now: Time,
) -> Listing<Overdue> {
  access.permit(state, caller.id, :see_work)
  known = access.extensions_known_to(state, caller.id)
  var items = items_after(state, caller, known, place_of(wanted.from), wanted.limit, now)
  if items.size <= wanted.limit { return Listing { items, next: none } }

  items.truncate(wanted.limit)
  next = cursor_at(items[wanted.limit - 1].place())
  Listing { items, next }
}

// This takes a project at a time, until it has more than `limit` items or there are no more.
fn items_after(
  state: State,
  caller: SignedIn<Text>,
  known: read Extensions?,
  after: Place,
  limit: Int,
  now: Time,
) -> List<Overdue> {
  var items = List<Overdue>()
  for id in state.projects.all().from(after.0).keys() {
    if items.size > limit { break }
    items.append(overdue_in(state, caller, known, id, now).filter(it => it.place() > after))
  }

  items
}

fn overdue_in(
  state: State,
  caller: SignedIn<Text>,
  known: read Extensions?,
  id: Text,
  now: Time,
) -> List<Overdue> {
  students = state.yet_to_hand_in(id)
  if students.is_empty() { return [] }

  project = state.projects.get(id) else panic("no work outlasts its project")
  closed = state.closed_days(project)
  usual_days_late = lateness.days_late(project.due.ms(), now, closed)
  if usual_days_late == 0 { return [] }  // An extension makes nobody later.

  items = students.map(student => {
    person = state.people.get(student) else panic("a student who leaves is taken off their work")
    extra = extension_days(state, caller, known, student, id)
    due = deadline(project, extra)
    Overdue {
      student,
      name: person.name,
      project: id,
      title: project.title,
      due: calendar.shown(due),
      days_late: if extra == 0 { usual_days_late } else { lateness.days_late(due, now, closed) },
    }
  })

  items.filter(it => it.days_late > 0)
}

fn extension_days(
  state: State,
  caller: SignedIn<Text>,
  known: read Extensions?,
  student: Text,
  project: Text,
) -> Int {
  extensions = known else return 0
  if not extensions.has((student, project)) { return 0 }
  found = access.student(state, caller, student) catch _ {
    panic("only a student has an extension, and only an adviser knows of it")
  }

  found.extension(extensions, project)?.days else 0
}
