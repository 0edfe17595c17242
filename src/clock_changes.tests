// Some nights when a school's clocks change, written out by hand and not taken from the library.
import time

// The offsets are minutes ahead of UTC.
pub table ClockChange | zone: Str             | at: Str                | offset_before: Int | offset_after: Int {
  back_an_hour        | "Europe/London"       | "2027-10-31T01:00:00Z" | 60                 | 0
  forward_an_hour     | "Europe/London"       | "2027-03-28T01:00:00Z" | 0                  | 60
  back_to_yesterday   | "America/Santiago"    | "2027-04-04T03:00:00Z" | -180               | -240
  back_half_an_hour   | "Australia/Lord_Howe" | "2027-04-03T15:00:00Z" | 660                | 630
}

pub fn ClockChange.moment(self) -> Moment { time.parse(@at) else panic("the table has real times") }

// What the school's clock shows this many minutes after the change.
pub fn ClockChange.reading(self, minutes: Int) -> Text {
  offset = if minutes < 0 { @offset_before } else { @offset_after }
  time.format(@moment() + 1m * (minutes + offset)).first_bytes("2027-10-31T01:00".size)
}
