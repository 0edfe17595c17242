// The list of work that's late and still not in, for the staff who chase it.
//
// A later deadline, fewer days or a missing item would each give an extension away. So only an
// adviser's list allows for extensions, and a tutor's goes by each project's own deadline.
import json { Json }
import zone
import server/http { Request, SignedIn }
import server/verbs { Verbs }
import ./access { Extensions, granted }
import ./calendar { is_now, ms_of }
import ./gathering { are_assignments, deadline, is_lateness }
import ./lateness { day_length, Days, real_days_late, relief_never_hurts, Time }
import ./paging { Listing, Wanted }
import ./standing { Assignment }
import ./state { database, State }

pub fn add_routes(edit router: http.Router<Text>) {
  // A page may have to look through every project, which a busy server would cut off.
  router.with(http.Options { slow: :finish }, group => group.read("GET /overdue", list))
}

pub data Overdue is Json {
  student: Text,
  name: Text,
  project: Text,
  title: Text,
  due: zone.LocalTime,
  days_late: Days,
}

// A project and a student. The list is in this order, and "" comes before every id.
type Place = (Text, Text)

fn Overdue.place(self) -> Place { (@project, @student) }

// The store's cursors can only point at a row, and a page may end in the middle of a group's.
fn cursor_at(place: Place) -> Text { "overdue.{place.0}.{place.1}" }

// Like the store, this starts again from the top if it's given anything but its own cursor.
fn place_of(cursor: Str) -> Place {
  ["overdue", project, student] = cursor.split('.').list() else return ("", "")
  (project, student)
}

spec fn days_known(known: Extensions?, student: Text, project: Text) -> Int {
  if known is some(extensions) and granted(extensions, student, project) is some(extension) {
    Int(extension.days)
  } else {
    0
  }
}

// The student's work isn't in, and wouldn't be on time if it came in now.
spec fn is_overdue(state: State, known: Extensions?, now: Int, id: Text, student: Text) -> Bool {
  project = state.projects.row(id) else return false
  due = project.due.ms() + days_known(known, student, id) * day_length
  state.owes_work(student, id) and not is_lateness(state, project, due, now, 0)
}

// The item is for work that isn't in and is late, and each of its fields is right.
spec fn is_item(state: State, known: Extensions?, now: Int, it: Overdue) -> Bool {
  project = state.projects.row(it.project) else return false
  state.owes_work(it.student, it.project)
    and state.people.row(it.student)?.name == it.name
    and it.title == project.title
    and ms_of(it.due) == project.due.ms() + days_known(known, it.student, it.project) * day_length
    and is_lateness(state, project, ms_of(it.due), now, it.days_late)
    and it.days_late >= 1
}

// Go by what the student sees in their standing. Work that's in is on no list, and work that's late
// and not in is overdue for tutors and advisers alike.
pub proof fn agrees_with_standing(
  state: State,
  student: Text,
  now: Int,
  standing: [Assignment],
  line: Assignment,
) {
  require are_assignments(state, student, now, standing), standing.has(line)
  claim if line.handed_in is not none { not state.owes_work(student, line.project) }
  claim if line.handed_in is none and line.days_late > 0 {
    is_overdue(state, some(state.extensions), now, line.project, student)
      and is_overdue(state, none, now, line.project, student)
  }

  if state.projects.row(line.project) is some(project) {
    prove every closed: Set<Int> {
      real_days_late(ms_of(line.due), now, closed) <= real_days_late(project.due.ms(), now, closed)
    } by {
      relief_never_hurts(project.due.ms(), now, closed, ms_of(line.due), now, closed)
    }
  }
}

spec fn lists(items: [Overdue], project: Text, student: Text) -> Bool {
  any it in items { it.project == project and it.student == student }
}

fn list(caller: SignedIn<Text>, request: Request, wanted: Wanted) -> Listing<Overdue> {
  claim if succeeds {
    any listing(_, asker, asked, at) returned reply {
      asker.id == caller.id and asked == wanted and is_now(at) and reply == result
    }
  }

  now = calendar.now().ms()
  database.read(request, state => listing(state, caller, wanted, now))
}

pub fn listing(
  state: State,
  caller: SignedIn<Text>,
  wanted: Wanted,
  now: Time,
) -> Listing<Overdue> {
  spec role = state.people.row(caller.id)?.role
  spec counted = if role == :adviser { some(state.extensions) } else { none }
  spec after = place_of(wanted.from)
  claim succeeds == (role is some(:tutor | :adviser))

  // Everyone on the page is overdue, and is there once, in order.
  claim if succeeds {
    every it in result.items { is_item(state, counted, now, it) and it.place() > after }
  }

  claim if succeeds {
    result.items.strictly_sorted((a, b) => a.place() < b.place())
  }

  // Anyone else who is overdue belongs on an earlier page or a later one.
  claim if succeeds {
    every project: Text {
      every student: Text {
        if is_overdue(state, counted, now, project, student) and (project, student) > after {
          lists(result.items, project, student)
            or (result.next is not none
              and every it in result.items { it.place() < (project, student) })
        }
      }
    }
  }

  // A page that isn't the last is full, and the next one starts after its last item.
  claim if succeeds { result.items.size <= wanted.limit }
  claim if succeeds and result.next is some(next) {
    result.items.size == wanted.limit and next == cursor_at(result.items[wanted.limit - 1].place())
  }

  access.permit(state, caller.id, :see_work)
  known = access.extensions_known_to(state, caller.id)
  var items = items_after(state, caller, known, place_of(wanted.from), wanted.limit, now)
  if items.size <= wanted.limit { return Listing { items, next: none } }

  items.truncate(wanted.limit)
  next = cursor_at(items[wanted.limit - 1].place())
  Listing { items, next }
}

// This takes a project at a time, until it has more than `limit` items or there are no more.
fn items_after(
  state: State,
  caller: SignedIn<Text>,
  known: read Extensions?,
  after: Place,
  limit: Int,
  now: Time,
) -> List<Overdue> {
  claim every it in result { is_item(state, known, now, it) and it.place() > after }
  claim result.strictly_sorted((a, b) => a.place() < b.place())
  claim every project: Text {
    every student: Text {
      if is_overdue(state, known, now, project, student) and (project, student) > after {
        lists(result, project, student)
          or (result.size > limit and every it in result { it.project < project })
      }
    }
  }

  ids = state.projects.all().from(after.0).keys()
  var items = List<Overdue>()
  for at, id in ids {
    invariant every it in items { is_item(state, known, now, it) and it.place() > after }
    invariant every it in items { at > 0 and it.project <= ids[at - 1] }
    invariant items.strictly_sorted((a, b) => a.place() < b.place())
    invariant every done in 0..at {
      every student: Text {
        if is_overdue(state, known, now, ids[done], student) and (ids[done], student) > after {
          lists(items, ids[done], student)
        }
      }
    }

    if items.size > limit { break }
    items.append(overdue_in(state, caller, known, id, now).filter(it => it.place() > after))
  }

  items
}

fn overdue_in(
  state: State,
  caller: SignedIn<Text>,
  known: read Extensions?,
  id: Text,
  now: Time,
) -> List<Overdue> {
  claim every it in result { is_item(state, known, now, it) and it.project == id }
  claim result.strictly_sorted((a, b) => a.student < b.student)
  claim every student: Text {
    if is_overdue(state, known, now, id, student) { lists(result, id, student) }
  }

  owing = state.yet_to_hand_in(id)
  if owing.is_empty() { return [] }

  project = state.project_in_use(id)
  closed = state.closed_days(project)
  usual_days_late = lateness.days_late(project.due.ms(), now, closed)
  if usual_days_late == 0 {
    // An extension makes nobody later.
    prove every student: Text { not is_overdue(state, known, now, id, student) }
    return []
  }

  items = owing.map(student => {
    person = state.people.get(student) else panic("a student who leaves is taken off their work")
    extra = extension_days(state, caller, known, student, id)
    due = deadline(project, extra)
    Overdue {
      student,
      name: person.name,
      project: id,
      title: project.title,
      due: calendar.shown(due),
      days_late: if extra == 0 { usual_days_late } else { lateness.days_late(due, now, closed) },
    }
  })

  items.filter(it => it.days_late > 0)
}

// Having the table only shows whether a row exists. To read one takes the student's own `Reader`,
// and main.stet claims that only `access.student` makes those, so this has to ask it too.
fn extension_days(
  state: State,
  caller: SignedIn<Text>,
  known: read Extensions?,
  student: Text,
  project: Text,
) -> Int {
  claim result == days_known(known, student, project)

  extensions = known else return 0
  if not extensions.has((student, project)) { return 0 }

  // A refusal here would be a bug, and passing it on would tell an adviser that they may not see
  // the list, or that it doesn't exist.
  found = access.student(state, caller, student) catch _ {
    panic("only a student has an extension, and only an adviser knows of it")
  }

  found.extension(extensions, project)?.days else 0
}
