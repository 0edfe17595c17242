// The school's zone from one start to the next, on the real server.
import server/scenarios {
  checkpoint, kill, power_loss, run_command, send_sigterm, set_disk_fault, start, start_command,
  wait,
}
import ./helpers/school { open_school, School, set_clock, User, with_server }

// It's 2027-01-13T03:00 in UTC, and Ann's work was due two hours ago in Tokyo. The scene is given
// its path. `start` would pass the zone on to later starts, and `start_command` leaves it unset.
fn in_tokyo(scene: fn(School, Text)) {
  with_server(autostart: false, () => {
    first = start_command("PORT={scenarios.port} SCHOOL_ZONE=Asia/Tokyo")
    wait(1s)
    set_clock("2027-01-13T03:00")
    school = open_school()
    pots = school.add_project("2027-01-13T10:00", 40, [5])
    work = school.set_work(pots, [school.student_with("ann", late_days: 0).id])
    expect_overdue(school)
    first.signal(:kill)
    _ = first.wait_for_exit(1s)
    scene(school, work)
  })
}

fn expect_overdue(school: School) {
  expect school.tutor.get("/overdue").int_at("items.0.days_late") == 1
}

// Returns what the start logs about the zone.
fn start_in(zone: Str) -> List<Text> {
  since = checkpoint()
  start(["SCHOOL_ZONE={zone}"])
  since.log_lines().filter(line => line.lower_ascii().contains("zone"))
}

fn expect_warning(lines: [Text], naming: [Str]) {
  expect lines.size == 1 and lines[0].lower_ascii().contains("warn")
  for name in naming { expect lines[0].contains(name) }
}

test "a start with the zone unset or empty leaves the school's clock alone" with scenarios {
  in_tokyo((school, work) => {
    start([])
    expect_overdue(school)
    expect start_in("").is_empty()
    expect_overdue(school)
    school.hand_in(work, "2027-01-13T11:00")
  })
}

test "a bad zone changes nothing, and a new one is remembered with a warning" with scenarios {
  in_tokyo((school, _) => {
    expect run_command("SCHOOL_ZONE=Mars/Olympus").exit_code == 2
    start([])
    expect_overdue(school)

    expect_warning(start_in("Europe/London"), naming: ["Asia/Tokyo", "Europe/London"])
    expect school.tutor.get("/overdue").int_at("items.size") == 0
    expect start_in("").is_empty()
    expect school.tutor.get("/overdue").int_at("items.size") == 0
  })
}

test "another name for the same zone is warned of once" with scenarios {
  with_server(autostart: false, () => {
    _ = start_in("Asia/Calcutta")
    expect_warning(start_in("Asia/Kolkata"), naming: ["Asia/Calcutta", "Asia/Kolkata"])
    expect start_in("Asia/Kolkata").is_empty()
  })
}

// `hour` is what the zone's clocks show as a scene begins.
table Place | typed: Text        | hour: Text {
  utc       | "UTC"              | "2027-03-01T09"
  tokyo     | "Asia/Tokyo"       | "2027-03-01T18"
  honolulu  | "Pacific/Honolulu" | "2027-02-28T23"
}

// This student is overdue, so their forecast shows the time on the school's clock.
fn clock_watcher() -> User {
  school = open_school()
  ann = school.student("ann")
  _ = school.set_work(school.add_project("2027-01-13T10:00", 40, [5]), [ann.id])
  ann
}

fn hour_seen_by(watcher: User) -> Text {
  watcher.forecast().text_at("projects.0.handed_in").cut(':').0
}

type Stop = sigterm | kill | power_loss
type Given = no_zone | bad_zone | zone(Place)

test "after any starts, the school is in the last zone that it was given, and was warned of a change" (
  restarts: [(Stop, Given); 6],
) with scenarios {
  with_server(() => {
    ann = clock_watcher()
    var last: Place? = none
    for (stop, given) in restarts {
      match stop {
        :sigterm => send_sigterm()
        :kill => kill()
        :power_loss => power_loss()
      }

      if given is :bad_zone {
        expect run_command("SCHOOL_ZONE=Mars/Olympus").exit_code == 2
      }

      zone = if given is :zone(it) { some(it) } else { none }
      logged = start_in(zone?.typed else "")
      expect hour_seen_by(ann) == (zone else last else Place.utc).hour
      match (last, zone) {
        (none, none) => expect_warning(logged, naming: ["SCHOOL_ZONE", "UTC"])
        (some(from), some(to)) if from != to =>
          expect_warning(logged, naming: [from.typed, to.typed])
        else => expect logged.is_empty()
      }

      last = zone else last
    }
  })
}

test "a zone that can't be saved is still used, with a warning" with scenarios {
  with_server(() => {
    ann = clock_watcher()
    send_sigterm()
    set_disk_fault(:full)
    expect_warning(start_in("Asia/Tokyo"), naming: ["Asia/Tokyo", "couldn't be saved"])
    expect hour_seen_by(ann) == Place.tokyo.hour
  })
}

// This runs many times, each with a different crash, power loss or disk fault inside `simulate`.
test "whatever fails in a start, its zone is used, and is only forgotten after a warning"
    with scenarios {
  with_server(() => {
    _ = start_in("Asia/Tokyo")
    ann = clock_watcher()
    send_sigterm()
    since = checkpoint()
    simulate(() => start(["SCHOOL_ZONE=Pacific/Honolulu"]))
    expect hour_seen_by(ann) == Place.honolulu.hour

    power_loss()
    _ = start_in("")
    hour = hour_seen_by(ann)
    expect hour == Place.honolulu.hour
      or (hour == Place.tokyo.hour and since.was_logged("couldn't be saved, so the next start"))
  })
}
