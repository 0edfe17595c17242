// Dates and times as the school's own clocks show them.
import settings
import time
import zone
import ./lateness { day_length, Time }

// A year outside this century is a slip of the keyboard.
pub type SchoolDate = time.Date where 2000 <= it.year <= 2099

// This isn't a zone.LocalTime, which would read a bare date as the start of that day. A tutor who
// meant "by the end of Friday" would then make the whole class a day late.
pub data SchoolTime { date: SchoolDate, time: time.TimeOfDay }

pub SchoolTime is Shown {
  fn text(self) -> Text { "{@date}T{@time}" }
}

pub SchoolTime is FromText {
  misfit = "must be a date and a time on the school's clock, such as 2027-03-05T16:00"

  fn read(text: Str) -> SchoolTime? {
    (date, rest) = text.cut('T')
    SchoolTime {
      date: try SchoolDate.of(try time.Date.parse(date)),
      time: try time.TimeOfDay.parse(try rest),
    }
  }
}

pub fn SchoolTime.ms(self) -> Time {
  // The claims about lateness go through this function, so they need it to lose nothing.
  claim result / day_length == @date.day_number()
  claim result % day_length == @time.ms_since_midnight()

  @date.day_number() * day_length + @time.ms_since_midnight()
}

// The time on the school's clock, in the zone that main gives.
pub fn now() -> SchoolTime {
  school_time(settings.Given<zone.Zone>.get().to_local(Clock.now()))
}

// For a handler's claim, that this is a time that the handler read from the school's clock.
pub spec fn is_now(at: Time) -> Bool {
  any now() returned present { present.ms() == at }
}

// The latest time that the school's clock has shown, which is ahead of it just after it goes back.
pub fn latest_so_far() -> SchoolTime {
  (school_zone, moment) = (settings.Given<zone.Zone>.get(), Clock.now())
  present = school_zone.to_local(moment)
  change = school_zone.previous_change(moment + 1us) else return school_time(present)
  earlier = school_zone.to_local(change - 1ms)
  went_back = (present.date, present.time) < (earlier.date, earlier.time)
  school_time(if went_back { earlier } else { present })
}

fn school_time(local: zone.LocalTime) -> SchoolTime {
  date = SchoolDate.of(local.date) else panic("this machine's clock is in another century")
  SchoolTime { date, time: local.time }
}

pub spec fn ms_of(local: zone.LocalTime) -> Int {
  local.date.day_number() * day_length + local.time.ms_since_midnight()
}

pub fn shown(at: Time) -> zone.LocalTime {
  claim ms_of(result) == at

  zone.Zone.new_utc().to_local(Moment.from_ms(at))
}

pub fn time_of(local: zone.LocalTime) -> Time {
  claim result == ms_of(local)

  local.date.day_number() * day_length + local.time.ms_since_midnight()
}
