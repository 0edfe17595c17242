// Dates and times as the school's own clocks show them.
import time

// A year outside this century is a slip of the keyboard.
pub type SchoolDate = time.Date where 2000 <= it.year <= 2099

// This isn't a zone.LocalTime, which would read a bare date as the start of that day. A tutor who
// meant "by the end of Friday" would then make the whole class a day late.
pub data SchoolTime { date: SchoolDate, time: time.TimeOfDay }

pub SchoolTime is Shown {
  fn text(self) -> Text { "{@date}T{@time}" }
}

pub SchoolTime is FromText {
  misfit = "must be a date and a time on the school's clock, such as 2027-03-05T16:00"

  fn read(text: Str) -> SchoolTime? {
    (date, rest) = text.cut('T')
    SchoolTime {
      date: try SchoolDate.of(try time.Date.parse(date)),
      time: try time.TimeOfDay.parse(try rest),
    }
  }
}
