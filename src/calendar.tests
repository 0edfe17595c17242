// How times are shown, and the school's clock on the real server, even as it goes back or forward.
import json
import server/scenarios { day, move_clock, start, wait }
import ./helpers/school { open_school, with_server }

// A standing shows a hand-in by way of `shown`, and a tutor's list shows it as it's stored.
test "a time is shown just as it's stored" (at: SchoolTime) { expect "{shown(at.ms())}" == "{at}" }

test "the present is on the school's clock" with scenarios {
  with_server(() => {
    start(["SCHOOL_ZONE=Asia/Tokyo"])
    school = open_school()
    project = school.add_project("2027-02-01T16:00", 20, [5])
    work = school.set_work(project, [school.student("ann").id])
    school.hand_in(work, "2027-03-01T18:00")
    expect school.tutor.patch(work, `{"handed_in":"2027-03-01T19:00"}`).status() == 400
  })
}

test "work that came in just before the clocks went back can be marked just after" with scenarios {
  with_server(() => {
    start(["SCHOOL_ZONE=Europe/London"])
    move_clock(day * 243 + 15h + 50m)  // to 01:50 on 31 October, ten minutes before they go back
    school = open_school()
    project = school.add_project("2027-10-30T16:00", 20, [5])
    work = school.set_work(project, [school.student("ann").id])
    school.hand_in(work, "2027-10-31T01:45")

    wait(20m)
    school.mark(work, 60)
  })
}

// Some nights when a school's clocks change, written out by hand and not taken from the library.
// The offsets are minutes ahead of UTC.
table ClockChange   | zone: Str             | at: Str                | offset_before: Int | offset_after: Int {
  back_an_hour      | "Europe/London"       | "2027-10-31T01:00:00Z" | 60                 | 0
  forward_an_hour   | "Europe/London"       | "2027-03-28T01:00:00Z" | 0                  | 60
  back_to_yesterday | "America/Santiago"    | "2027-04-04T03:00:00Z" | -180               | -240
  back_half_an_hour | "Australia/Lord_Howe" | "2027-04-03T15:00:00Z" | 660                | 630
}

fn ClockChange.moment(self) -> Moment { time.parse(@at) else panic("the table has real times") }

// What the school's clock shows this many minutes after the change.
fn ClockChange.reading(self, minutes: Int) -> Text {
  offset = if minutes < 0 { @offset_before } else { @offset_after }
  time.format(@moment() + 1m * (minutes + offset)).first_bytes("2027-10-31T01:00".size)
}

test "through a clock change, a hand-in is accepted just if the clock has got that far"
    with scenarios {
  change = each(ClockChange.all)
  with_server(() => {
    start(["SCHOOL_ZONE={change.zone}"])
    move_clock(change.moment() - 90m - Clock.now())
    school = open_school()
    project = school.add_project("2027-02-01T16:00", 20, [5])
    work = school.set_work(project, [school.student("ann").id])
    readings = List.filled_by(13, quarter => change.reading(quarter * 15 - 90))
    for quarter in 0..readings.size {
      for at in readings {
        has_come = readings[..quarter + 1].any(shown => shown >= at)
        expect school.tutor.patch(work, json.object().put("handed_in", at).finish()).status()
          == if has_come { 200 } else { 400 }
      }

      move_clock(15m)
    }
  })
}
