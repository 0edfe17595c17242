# Studio Late Days

An HTTP service that spends each art student's late days where they save the most marks. Tutors enter
projects, hand-in times and marks, technicians record the days when a workshop was closed, and
advisers grant private extensions. A student sees their best placement, worked out afresh from the
latest marks, and can ask what another day would cost. They can also plan the rest of their year,
and see how late is free. Tutors and advisers can list the work that's overdue.

SPEC.md is the brief. NOTES.md has the rules that must always hold, and the finer ones.

## Running it

    stet build
    ADMIN_NAME=admin ADMIN_PASSWORD='a long password' SCHOOL_ZONE=Europe/London tmp/main

It listens on 127.0.0.1:8080 (`HOST`, `PORT`), and keeps its data in data/ (`DATA`). Times are
written as the school's clock shows them, with no offset. `SCHOOL_ZONE` says what time it is now on
that clock. The data remembers the last zone that a start was given:

- A start with `SCHOOL_ZONE` unset or empty uses that one. If there's none, it uses UTC and warns in
  the log.
- A start with another zone uses and remembers it, and warns, naming both.
- If the zone can't be saved, the start still uses it, and warns. Give it to the next start too.
- A zone that doesn't exist stops the start, and changes nothing.

`ADMIN_PASSWORD` is only used the first time that the server sees that `ADMIN_NAME`, so change it by
`POST /password`. A new `ADMIN_NAME` replaces the administrator, as described below.

In another shell:

```sh
api() { curl -s -X "$2" "127.0.0.1:8080$3" -H "Authorization: Bearer $1" ${4:+--json "$4"}; }
field() { python3 -c "import json, sys; print(json.load(sys.stdin)['$1'])"; }
log_in() { curl -s 127.0.0.1:8080/login -d "name=$1&password=a+long+password"; }
enrol() {
  code=$(api $admin POST /people '{"name":"'$1'","role":"'$2'"}' | field code)
  curl -s 127.0.0.1:8080/join -d "code=$code&password=a+long+password"
  log_in $1 | field token
}

admin=$(log_in admin | field token)
tutor=$(enrol tom tutor); technician=$(enrol tess technician); ann=$(enrol ann student)
ann_id=$(log_in ann | field id)

kiln=$(api $technician POST /workshops '{"name":"Kiln"}' | field id)
api $technician PUT /workshops/$kiln/closures/2026-11-03
pots=$(api $tutor POST /projects '{"title":"Pots","due":"2026-11-02T16:00","weight":40,
  "penalties":[5],"workshops":["'$kiln'"]}' | field id)
api $tutor POST /projects/$pots/work \
  '{"students":["'$ann_id'"],"handed_in":"2026-11-08T12:00","mark":60}'

api $ann GET /students/$ann_id/standing                    # 5 days late, all covered: total 24
api $ann GET /students/$ann_id/projects/$pots/another-day  # a sixth would cost 2
```

## Planning the rest of the year

Ann can plan any project, even before a tutor has entered work for her. To go on from above:

```sh
film=$(api $tutor POST /projects '{"title":"Film","due":"2098-03-03T16:00","weight":20,
  "penalties":[0,5]}' | field id)
api $ann PUT /students/$ann_id/plan/$film '{"mark":70}'

api $ann GET /students/$ann_id/forecast | field total  # 38, with Film in at its deadline
api $ann GET /students/$ann_id/forecast/$film/another-day | field free_until  # 2098-03-04T16:00:00
```

Pots has all of her late days, so only Film's first day, which has no penalty, is free.

There are two prices for another day:

- **To decide when to hand something in, use the forecast's,** `/forecast/:project/another-day`. It
  counts the late days that unmarked and planned work will want, so it's as good as the plan.
- **To see what a day does to the marks so far, use the standing's,**
  `/projects/:project/another-day`. It guesses nothing about other work, so it can say 0 for a day
  that unmarked work will need. It's only for a project in which the student has work.

Both take `?days=`, and only the standing's takes `?mark=`. Any other name in the query gets 400,
which names it as its `field`. Case matters.

## Removing a student

`DELETE /people/:id` deletes a student's extensions, their plan and any solo work that isn't in.
Their groups keep their work. If they're the only one on any work that has a hand-in, as the last of
a group may be, it gets 409 and changes nothing, until a tutor has deleted that work. The refusal
doesn't say which project it is.

To shut such a student out and keep their marks, invite them again (`POST /people/:id/invitation`)
and keep the code. That ends their password and their sessions.

## Replacing the administrator

When `ADMIN_NAME` is a working administrator, whatever its case, every other administrator is shut
out for good before any request is served. Everyone else's accounts, sessions and invitation codes
stay, as does the school's data. So if the administrator's account is lost or stolen:

1. Stop the service. Start it on the same data with an `ADMIN_NAME` that nobody has had, and a new
   `ADMIN_PASSWORD` of at least 8 characters. Keep that name for later starts.
2. Log in by that name, and check that the reply's `role` is `administrator`. If it isn't, nobody
   has been shut out, and a warning in the log says why. That happens with someone else's name, a
   shut-out name, or a password that's too short. With no `ADMIN_NAME`, nobody is shut out either.
3. Look through the list of people (`GET /people`), since whoever had the old account could add
   people, take over their accounts and change their late days. Remove anyone who doesn't belong.
4. Invite again anyone whose account may have been taken (`POST /people/:id/invitation`). That ends
   their password, their sessions and any earlier code.

## Routes

| Route | Who | Body, or what it's for |
|-|-|-|
| `POST /join` | anyone with a code | `code`, `password`. A code works once, within a week |
| `POST /login`, `POST /logout` | anyone | `name`, `password`. The reply has `id`, `role` and `token` |
| `POST /password` | anyone signed in | `password`, `new_password` |
| `GET /people` | administrator, tutor, adviser | |
| `POST /people` | administrator | `name`, `role` (student, tutor, technician or adviser), `late_days` (5). The reply has a `code` to hand over |
| `PATCH`, `DELETE /people/:id` | administrator | `late_days` |
| `POST /people/:id/invitation` | administrator | A new code, for a forgotten password |
| `GET /workshops`, `/workshops/:id/closures` | anyone signed in | |
| `POST /workshops`, `DELETE /workshops/:id` | technician | `name` |
| `PUT`, `DELETE /workshops/:id/closures/:date` | technician | Closes or reopens it for that day |
| `GET /projects`, `/projects/:id` | anyone signed in | |
| `POST /projects`, `PATCH`, `DELETE /projects/:id` | tutor | `title`, `due`, `weight`, `penalties`, `workshops` |
| `GET /projects/:id/work` | tutor, adviser | Its `days_late` allows for closures, but not extensions |
| `POST /projects/:id/work`, `PATCH`, `DELETE /projects/:id/work/:id` | tutor | `students` (several for a group), `handed_in`, `mark`. A null clears either of the last two |
| `GET /overdue` | tutor, adviser | Late work that isn't in: `student`, `name`, `project`, `title`, `due`, `days_late`. Only an adviser's list allows for extensions |
| `GET /students/:id/standing` | that student, adviser | Each project's lateness, late days and final mark, and the total |
| `GET /students/:id/projects/:id/another-day` | that student, adviser | `?days=` (1) and `?mark=` |
| `GET /students/:id/plan` | that student, adviser | |
| `PUT`, `DELETE /students/:id/plan/:project` | that student | `handed_in` and `mark`, both optional. It replaces the whole entry |
| `GET /students/:id/forecast` | that student, adviser | A standing as if all work and planned projects were in and marked |
| `GET /students/:id/forecast/:project/another-day` | that student, adviser | `?days=` (1). The reply has `free_until` |
| `GET /students/:id/extensions` | that student, adviser | Each has `project`, `title`, `days`, `reason` and `project_deleted` |
| `PUT`, `DELETE /students/:id/extensions/:project` | adviser | `days`, `reason` |

A list has `items` and `next`, which is the `?from=` of the following page. `?limit=` is up to 200.

- **Marks** are out of 100, and **weights** are percentages, each with up to two decimal places. The
  total is the sum of each final mark times its weight, and is never rounded.
- **A deadline** of 23:59:00 or later runs to the end of that day. Lateness counts from the midnight
  that follows, and work that's in at that midnight exactly is on time.
- **Penalties** are the marks lost for the first late day, the second and so on, and the last one
  repeats. So `[5]` is five a day, `[10, 0]` is a flat ten, and `[5, 5, 100]` leaves nothing after two
  days. A late day makes the work one day less late, and a mark never falls below 0.
- **The overdue list** has an item for each student and project where the work has no hand-in and is
  at least a day late, before any late days are spent. It's in the order of `GET /projects`, and then
  of `GET /people`. An adviser sees the `due` and `days_late` in the student's standing. Extensions
  are private, so a tutor's list goes by the project's deadline, and **may have a student who isn't
  late because they have an extension.**
- **A deleted project's extension** keeps its place in its student's list, with the project's
  last title and `project_deleted` true, until an adviser withdraws it or the student is removed.
  Replacing it gets 404. It moves no deadline, so if a tutor enters the project again, even with the
  same title, **an adviser has to grant the extension again.**
- **Another day** is 24 hours after the hand-in, or after now if there's none yet, or after the
  student's deadline if that's later. Its `cost` is the fall in the total once the late days have
  been placed again. It uses `?mark=`, or else the tutor's mark, or else 100. Other unmarked work
  isn't counted, so `other_late_work_unmarked` warns when some of it may yet want the days.
- **A forecast** uses the tutor's hand-in, or else the planned time, or else the student's deadline,
  but now in place of either of the last two once it has passed. It uses the tutor's mark, or else
  the planned one, or else the mean of the student's marks from tutors, before penalties and rounded
  down, or else 100. `handed_in_from` and `mark_from` are `tutor`, `plan` or `assumed`.
- **A forecast's price** starts from its hand-in, or from the student's deadline if that's later, and
  uses its mark. `free_until` is the latest time at which the work could come in without lowering the
  forecast's total, or null if 365 more days would cost nothing. It's for one project with the rest
  as forecast, so two projects' free time may rely on the same spare days.
- **Limits:** 100 late days, 200 projects with work and 200 in a plan for a student, 200 students in
  a group, 10 workshops and 100 penalties for a project, 2,000 closed days for a workshop, 365 days
  for an extension or a delay, 200 bytes for a title or a workshop's name, 2,000 bytes for a reason,
  and the years from 2000 to 2099. With all of the counts at their limits, a standing takes about
  0.6 seconds, and a forecast or its price about 1.5. With 200 students in 200 projects, a page of
  the overdue list takes about 0.01 seconds, or 0.6 if it has to look through every project. An
  adviser's took 3.6 when all of that work had an extension followed by 27 years of closures.

## What's proved, and what's only tested

Proved, whatever the tables hold:

- **Lateness** is the time after the student's deadline runs out that's on open days, rounded up to
  whole days. A day is closed if one of the project's workshops has a closure recorded for it, and
  not otherwise. More closures or a later deadline never make anyone later. Work that was due by the
  end of a day isn't late if every day from then until its hand-in was closed.
- **A standing** has each piece of that student's work once and nobody else's, in the order that it's
  due, with its project's weight and penalties and their own extension and allowance.
- **No other placement** gives a higher total than the one in the standing, or the same total for
  fewer days. If that still ties, the work that's due first gets the days. The days shown are whole,
  are within the allowance, and give the final marks and the total that are shown.
- **Nothing of a teammate's** changes any field of a student's standing, forecast or prices: not
  their allowance, extensions, plan or other work, or their joining or leaving the group. All that a
  group shares is its hand-in and its mark.
- **A quote** uses the times and the mark that are described above, and its cost is the difference
  between its two totals. If one of those times and that mark are then entered, and nothing else
  changes for that student, their standing has the total and the days left that were quoted. The cost
  is never negative, and it's 0 if the quote's own `before.late_days_left` covers the delay. A
  standing may show more days left than that, since it spends none on unmarked work.
- **A forecast** has each project in which the student has work or a plan's entry once, and no
  others, with the hand-in, the mark and the sources that are described above. If tutors enter those
  hand-ins and marks, and nothing else changes for that student, every field of their standing is as
  forecast.
- **A forecast's price** starts from the forecast's total, with the times and the mark that are
  described above, and its cost is the fall in the best total. With the rest entered as forecast,
  work that's in by `free_until` leaves the student's standing with at least that total, and work
  that's any later leaves it with less. `free_until` is null exactly when 365 more days are free.
- **A plan changes no standing or mark,** even its own student's. It makes no difference to any GET
  except a plan, a forecast and a forecast's price.
- **A page of the overdue list** has only work that's late and not in, each student once for a
  project, in order, with the fields that are described above. For an adviser, late means past the
  student's own deadline. For a tutor it means past the project's, even if the student has an
  extension. A page misses nobody between where it starts and its last item, and the last page misses
  nobody after that. Where a page starts is only tested.
- **Who is overdue.** Work that a student's standing shows as in isn't overdue. Work that it shows
  as late and not in is overdue for both tutors and advisers.
- **Who may read.** A standing, a forecast, either price, a plan or a list of extensions is given to
  that student and to advisers, and the overdue list and a project's list of marks to tutors and
  advisers. Anyone else is refused. Each piece of work in a project's list has the students, the
  hand-in and the mark that are stored for it.
- **No GET gives away an extension, a plan or a mark.** An extension or a plan makes no difference to
  the reply or the refusal, for anyone but its student and the advisers. Nor does a piece of work or
  its mark, for anyone but its students, tutors and advisers. Less is proved of a student's own lists
  of extensions and plan entries: each item is theirs, but that other people's rows don't affect the
  pages is only tested.
- **Who may write.** On every route, even one that's added later, only the administrator changes the
  list of people, with their roles and late days. Only technicians change workshops and closures,
  only tutors change projects and work, only advisers change extensions, and only a student changes
  their plan. There are two exceptions: removing a student may take them off their work and delete
  their extensions and plan, and deleting a project may delete its plan entries.
- **Work that's in stays in.** On every route, only a tutor deletes work that has a hand-in, or
  changes that hand-in or its mark. Removing a student is no exception.
- **Deleting a project leaves its extensions stored,** and saves its last title. Each item in a list
  of extensions has its project's title, or that last one, and says whether the project was deleted.
  That the list misses none of them is only tested.
- **A student who is removed has no extension left** in the tables, even for a deleted project. The
  store's files may still hold it for a day, and backups for longer.
- **New work, extensions and plan entries are for a project that exists,** and a project is only
  given workshops that exist.

Where the proofs stop:

- They trust the library's store, sign-in and routing, and are about requests that don't panic or run
  out of time or memory. They say nothing of how long a reply takes.
- They don't cover accounts: who can get an invitation code, set a password or be the administrator.
- They start from the stored rows and a request's parsed inputs, and end at the reply's fields.
- The proof about leaks covers the functions that src/privacy.stet lists, which today is one for each
  GET that reads the tables. A new route that only reads fails the proof until it's named there, but
  nothing checks that its function is listed too. The proof doesn't cover a handler's own lines
  around that call, or a write.

Checked on every change, as the server runs: that nobody is in two groups for one project, that a
project stays while it has work and a workshop while it's needed, that no plan's entry outlasts its
project or its student, and the limits on a student's projects, a plan and a workshop's closed days.
Every standing, forecast and price checks the first of these again, so that no project counts twice.

Only tested:

- That a write saves what was sent, and the reading and writing of JSON, dates and the school's
  clock. Every field of a standing, a forecast or a price is compared with a slow model that tries
  every placement, for two students and three projects, while groups, hand-ins, marks, projects,
  closures, extensions, plans and allowances change, days pass and the server crashes. So is each
  page of a tutor's and an adviser's overdue list, and each student's list of extensions.
- That no reply from any route, including writes, tells an outsider of an extension, a mark or a
  plan. The server is run in two worlds that differ in that secret, and the replies are compared byte
  for byte.
- That the overdue list's first page starts at the top, and that each `next` leads on from the page
  before. So it's only tested that the pages together have everyone who is overdue, exactly once.
- That a student who is removed is taken off their work, and that an extension or a plan never stops
  its project or its student being deleted.
- That a removal gets 409 just if the student is alone on work that's in, and then changes nothing.
- That a price refuses any name in its query that it doesn't use.
- That any other list has all of its rows, and that a project's list of work has no other project's.
- That a valid write is accepted, who may list people, and invitations, passwords and sessions.
- That a start shuts out every other administrator and never the last one, through random runs of
  starts, and with crashes and disk faults.
- That a start uses the last zone that was given, with its warnings, through random runs of starts,
  and with crashes and disk faults.
- That what was acknowledged survives crashes and disk faults, and that two tutors can write at once.
