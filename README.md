# Studio Late Days

Foundation students at an art school get a handful of penalty-free late days for the year. This HTTP
service works out how late each piece of work really was, and spends each student's days where they
save the most marks.

Tutors enter projects, hand-in times and marks. Technicians record the days when a workshop was
closed, which never count as late, and advisers grant private extensions. Tutors and advisers can
also list the work that's overdue. A student can ask for three things:

- Their **standing** is their marks so far, with their late days in the best places.
- Their **forecast** is the standing that they'd have if all of their work were in and marked. They
  can keep a **plan** of the hand-ins and marks that they expect.
- A **price** says what another day on one project would take off their total. There's one for the
  standing and one for the forecast.

## Try it

You need `stet`, `curl` and `python3`. Build the service, and start it on some throwaway data:

```sh
stet build
DATA=$(mktemp -d) ADMIN_NAME=admin ADMIN_PASSWORD='a long password' SCHOOL_ZONE=UTC tmp/main
```

Paste the rest into another shell. This part adds a tutor, a technician and a student called Ann,
who gets the usual five late days. It prints nothing.

```sh
api() { curl -s -X "$2" "127.0.0.1:8080$3" -H "Authorization: Bearer $1" ${4:+-d} ${4:+"$4"} \
  -H 'Content-Type: application/json'; }
field() { python3 -c "import json, sys; print(json.load(sys.stdin)['$1'])"; }
log_in() { curl -s 127.0.0.1:8080/login -d "name=$1&password=a+long+password"; }
enrol() {
  code=$(api $admin POST /people '{"name":"'$1'","role":"'$2'"}' | field code)
  curl -s 127.0.0.1:8080/join -d "code=$code&password=a+long+password"
  log_in $1 | field token
}

admin=$(log_in admin | field token)
tutor=$(enrol tom tutor); technician=$(enrol tess technician); ann=$(enrol ann student)
ann_id=$(log_in ann | field id)
```

Ann hands in two projects four days late, and each loses five marks a day. Pots needs the kiln, which
was closed on one of those days. Then she asks for her standing:

```sh
kiln=$(api $technician POST /workshops '{"name":"Kiln"}' | field id)
api $technician PUT /workshops/$kiln/closures/2026-11-10
drawing=$(api $tutor POST /projects \
  '{"title":"Drawing","due":"2026-11-02T16:00","weight":10,"penalties":[5]}' | field id)
pots=$(api $tutor POST /projects '{"title":"Pots","due":"2026-11-09T16:00","weight":40,
  "penalties":[5],"workshops":["'$kiln'"]}' | field id)
api $tutor POST /projects/$drawing/work \
  '{"students":["'$ann_id'"],"handed_in":"2026-11-06T12:00","mark":70}' > /dev/null
api $tutor POST /projects/$pots/work \
  '{"students":["'$ann_id'"],"handed_in":"2026-11-13T12:00","mark":60}' > /dev/null

api $ann GET /students/$ann_id/standing | python3 -c '
import json, sys
standing = json.load(sys.stdin)
for project in standing["projects"]:
    print("{title}: {days_late} days late, {late_days_spent} covered, mark {final_mark}".format(**project))
print("Total: {total} out of {weight_marked}".format(**standing))'
```

```text
Drawing: 4 days late, 2 covered, mark 60.0
Pots: 3 days late, 3 covered, mark 60.0
Total: 30.0 out of 50.0
```

Pots counts for more, so it gets all the days that it needs. Next Ann asks the price of another day
on Pots. She then plans a film, and asks for her forecast and for how late the film can be for free:

```sh
api $ann GET /students/$ann_id/projects/$pots/another-day | field cost

film=$(api $tutor POST /projects \
  '{"title":"Film","due":"2098-03-03T16:00","weight":20,"penalties":[0,5]}' | field id)
api $ann PUT /students/$ann_id/plan/$film '{"mark":70}'
api $ann GET /students/$ann_id/forecast | field total
api $ann GET /students/$ann_id/forecast/$film/another-day | field free_until
```

```text
0.5
44.0
2098-03-04T16:00:00
```

Another day on Pots would take a late day from Drawing, which costs half a mark. Her late days are
all in use, so only Film's first day, which has no penalty, is free.

## What's proved, and what's only tested

`stet prove` proves these of any data that the tables hold. The reference below defines the terms.

- **Lateness** is the time after a student's own deadline that falls on open days, rounded up to
  whole days. More closures or a later deadline never make anyone later. Work that was due by the
  end of a day isn't late if every day from then until its hand-in was closed.
- **A standing has the best placement.** It has each piece of that student's work once, in the order
  that it's due. No other placement of whole days within their allowance gives a higher total, or the
  same total for fewer days. If that still ties, the work that's due first gets the days.
- **Nothing of a teammate's** changes a student's standing, forecast or prices, apart from the
  hand-in and the mark that the group shares.
- **The standing's price comes true.** If a tutor enters one of its two times and its mark, and
  nothing else changes, the standing has the total and the days left that the price gave.
- **A forecast comes true.** It uses the hand-ins and marks that the reference describes. If tutors
  enter those, and nothing else changes, every field of the standing is as forecast.
- **The forecast's price** has the fall in the forecast's best total. With the rest entered as
  forecast, work that's in by `free_until` keeps that total, and work that's any later doesn't.
- **A plan changes no standing or mark,** even its own student's.
- **A page of the overdue list** has only work that's late and not in, with each student once for a
  project. It misses nobody from where it starts to its last item, and the last page misses nobody
  after that.
- **Only a student and the advisers can read** that student's standing, forecast, prices, plan and
  extensions. Only tutors and advisers can read the overdue list or a project's list of marks.
- **No GET gives away an extension, a plan or a mark.** An extension or a plan makes no difference to
  the reply for anyone but its student and the advisers. Nor does a mark, for anyone but its students,
  tutors and advisers. For a student's own lists of extensions and plan entries, it's only proved
  that each item is theirs.
- **Each role changes only its own data,** on every route. The administrator changes people,
  technicians change workshops and closures, tutors change projects and work, advisers change
  extensions, and a student changes their plan. The exceptions are what goes with a removed student
  or a deleted project. Even then, only a tutor deletes a hand-in or its mark.
- **Deleting a project leaves its extensions stored,** with its last title, and removing a student
  leaves none of theirs in the tables.
- **New work, extensions and plan entries are for a project that exists,** and a project is only
  given workshops that exist.

The proofs start from the stored rows and a request's parsed inputs, and end at the reply's fields.
They trust the library's store, sign-in and routing, and don't cover accounts, or a request that
panics or runs out of time or memory. The proof about leaks covers the functions that
src/privacy.stet lists, one for each GET that reads the tables. It doesn't cover a handler's own
lines, a write, the log or how long a reply takes.

Some rules aren't proved, but are checked on every change: that nobody is in two groups for one
project, that a project stays while it has work and a workshop while it's needed, that no plan's
entry outlasts its project or its student, and the limits on a student's projects and on closed days.

The rest is only tested, by `stet test`:

- Writes are accepted and save what was sent, and JSON, dates and the school's clock are read and
  written correctly. Standings, forecasts, prices and the lists of overdue work and extensions are
  compared with a slow model, for two students and three projects.
- No reply, even to a write, tells an outsider of an extension, a mark or a plan.
- A list's pages together have each of its rows once, and no others.
- Removing a student takes them off their work, and is refused just if they're alone on work that's
  in. An extension or a plan never stops its project or its student from being deleted.
- A price refuses any name in its query that it doesn't use.
- Invitations, passwords and sessions work, and only the right people can list people.
- A start shuts out every other administrator but never the last, and uses the right zone.
- What was acknowledged survives crashes and disk faults, and two tutors can write at once.

## Running a school

The service listens on 127.0.0.1:8080 and keeps its data in data/, unless you set `HOST`, `PORT` or
`DATA`. `ADMIN_PASSWORD` is only used the first time that the service sees that `ADMIN_NAME`, so
change it by `POST /password`. The administrator invites everyone else, and hands each a code.

**Names that look alike can be different people.** A name is unique whatever its case, so `ZOË` is
refused beside `Zoë`. But `аnn` with a Cyrillic а is accepted beside `ann`, as is `STRASSE` beside
`Straße`, and a tutor could pick the wrong one.

**The log shows who has a plan,** since its line for saving a plan's entry has the caller's id. It
doesn't show whose an extension is, or its reason.

### The school's zone

Times are written as the school's clock shows them, with no offset. `SCHOOL_ZONE`, such as
`Europe/London`, says what time it is now on that clock, and the data remembers it.

- A start with `SCHOOL_ZONE` unset or empty uses the remembered zone. If there's none, it uses UTC
  and warns in the log.
- A start with another zone uses and remembers it, and warns, naming both.
- If the zone can't be saved, the start still uses it, and warns. Give it to the next start too.
- A zone that doesn't exist stops the start, and changes nothing.

### Removing a student

`DELETE /people/:id` deletes a student's extensions, their plan and any solo work that isn't in.
Their groups keep their work. The store's files may hold what was deleted for a day, and backups for
longer. If the student is the only one on any work that has a hand-in, as the last of a group may be,
the request gets 409 and changes nothing, until a tutor has deleted that work. The refusal doesn't
say which project it is.

To shut such a student out and keep their marks, invite them again (`POST /people/:id/invitation`)
and keep the code. That ends their password and their sessions.

### Replacing the administrator

When `ADMIN_NAME` is a working administrator, whatever its case, every other administrator is shut
out for good before any request is served. Everyone else's accounts, sessions and invitation codes
stay, as does the school's data. So if the administrator's account is lost or stolen:

1. Stop the service. Start it on the same data with an `ADMIN_NAME` that nobody has had, and a new
   `ADMIN_PASSWORD` of at least 8 characters. Keep that name for later starts.
2. Log in by that name, and check that the reply's `role` is `administrator`. If it isn't, nobody
   has been shut out, and a warning in the log says why. That happens with someone else's name, a
   shut-out name, or a password that's too short. With no `ADMIN_NAME`, nobody is shut out either.
3. Look through the list of people (`GET /people`), since whoever had the old account could add
   people, take over their accounts and change their late days. Remove anyone who doesn't belong.
4. Invite again anyone whose account may have been taken (`POST /people/:id/invitation`). That ends
   their password, their sessions and any earlier code.

## Reference

SPEC.md is the brief. NOTES.md has the rules that must always hold, and finer ones that aren't here.

| Route | Who | Body, or what it's for |
|-|-|-|
| `POST /join` | anyone with a code | `code`, `password`. A code works once, within a week |
| `POST /login`, `POST /logout` | anyone | `name`, `password`. The reply has `id`, `role` and `token` |
| `POST /password` | anyone signed in | `password`, `new_password` |
| `GET /people` | administrator, tutor, adviser | |
| `POST /people` | administrator | `name`, `role` (student, tutor, technician or adviser), `late_days` (5). The reply has a `code` to hand over |
| `PATCH`, `DELETE /people/:id` | administrator | `late_days` |
| `POST /people/:id/invitation` | administrator | A new code, for a forgotten password |
| `GET /workshops`, `/workshops/:id/closures` | anyone signed in | |
| `POST /workshops`, `DELETE /workshops/:id` | technician | `name` |
| `PUT`, `DELETE /workshops/:id/closures/:date` | technician | Closes or reopens it for that day |
| `GET /projects`, `/projects/:id` | anyone signed in | |
| `POST /projects`, `PATCH`, `DELETE /projects/:id` | tutor | `title`, `due`, `weight`, `penalties`, `workshops` |
| `GET /projects/:id/work` | tutor, adviser | Its `days_late` allows for closures, but not extensions |
| `POST /projects/:id/work`, `PATCH`, `DELETE /projects/:id/work/:id` | tutor | `students` (several for a group), `handed_in`, `mark`. A null clears either of the last two |
| `GET /overdue` | tutor, adviser | Late work that isn't in: `student`, `name`, `project`, `title`, `due`, `days_late`. Only an adviser's list allows for extensions |
| `GET /students/:id/standing` | that student, adviser | Each project's lateness, late days and final mark, and the total |
| `GET /students/:id/projects/:id/another-day` | that student, adviser | The standing's price. `?days=` (1) and `?mark=` |
| `GET /students/:id/plan` | that student, adviser | |
| `PUT`, `DELETE /students/:id/plan/:project` | that student | `handed_in` and `mark`, both optional. It replaces the whole entry, and needs no work in the project |
| `GET /students/:id/forecast` | that student, adviser | Each project in which the student has work or a plan's entry |
| `GET /students/:id/forecast/:project/another-day` | that student, adviser | The forecast's price. `?days=` (1) |
| `GET /students/:id/extensions` | that student, adviser | Each has `project`, `title`, `days`, `reason` and `project_deleted` |
| `PUT`, `DELETE /students/:id/extensions/:project` | adviser | `days`, `reason` |

A list has `items` and `next`, which is the `?from=` of the following page. `?limit=` is up to 200.

- **Marks** are out of 100, and **weights** are percentages, each with up to two decimal places. The
  total is the sum of each final mark times its weight, and is never rounded.
- **A deadline** of 23:59:00 or later runs to the end of that day. Lateness counts from the midnight
  that follows, and work that's in at that midnight exactly is on time.
- **Penalties** are the marks lost for the first late day, the second and so on, and the last one
  repeats. So `[5]` is five a day, `[10, 0]` is a flat ten, and `[5, 5, 100]` leaves nothing after
  two days. A mark never falls below 0. A late day makes the work one day less late, so under
  `[10, 0]` one saves nothing on work that's two days late.
- **The overdue list** has an item for each student and project where the work has no hand-in and is
  at least a day late, before any late days are spent. It's in the order of `GET /projects`, and then
  of `GET /people`. An adviser sees the `due` and `days_late` in the student's standing. Extensions
  are private, so a tutor's list goes by the project's deadline, and **may have a student who isn't
  late because they have an extension.**
- **A second extension replaces the first,** for the same student and project, and replaces its
  reason too. Sending `{"days":2}` after 7 days for illness leaves 2 days, not 9, and no reason.
- **A deleted project's extension** keeps its place in its student's list, with the project's
  last title and `project_deleted` true, until an adviser withdraws it or the student is removed.
  Replacing it gets 404. It moves no deadline, so if a tutor enters the project again, even with the
  same title, **an adviser has to grant the extension again.**
- **The standing's price** is for a project in which the student has work. It compares two hand-ins.
  The first is the real one, or now if there's none yet, or the student's deadline if that's later,
  and the second is `?days=` after it. Its `cost` is the fall in the total once the late days have
  been placed again. It uses `?mark=`, or else the tutor's mark, or else 100. Other unmarked work
  isn't counted, so a day can cost 0 that such work will need, and `other_late_work_unmarked` warns
  of that.
- **A forecast** uses the tutor's hand-in, or else the planned time, or else the student's deadline,
  but now in place of either of the last two once it has passed. It uses the tutor's mark, or else
  the planned one, or else the mean of the student's marks from tutors, before penalties and rounded
  down, or else 100. `handed_in_from` and `mark_from` are `tutor`, `plan` or `assumed`.
- **The forecast's price** is the one to use in deciding when to hand something in, since it counts
  the late days that unmarked and planned work will want. It starts from the forecast's hand-in, or
  from the student's deadline if that's later, and uses the forecast's mark. `free_until` is the
  latest time at which the work could come in without lowering the forecast's total, or null if 365
  more days would cost nothing. It's for one project with the rest as forecast, so two projects'
  free time may rely on the same spare days.
- **A price's query** may only have the names in the table above, and case matters. Any other gets
  400, which names it as its `field`.
- **The limits** are 100 late days, 200 projects with work and 200 in a plan for a student, 200
  students in a group, 10 workshops and 100 penalties for a project, 2,000 closed days for a
  workshop, 365 days for an extension or a delay, 200 bytes for a title or a workshop's name, 2,000
  bytes for a reason, and the years from 2000 to 2099. With all of the counts at their limits, a
  standing takes about 0.6 seconds, and a forecast or its price about 1.5. A page of the overdue
  list usually takes about 0.01, and at worst took 3.6.
