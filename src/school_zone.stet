// Which zone the school's clock is in. The data remembers the last one that a start was given.
import error
import logging
import settings
import tzdata
import zone { Zone }
import server/rules
import ./state { database }

// The name in SCHOOL_ZONE, or none if that's unset or empty. Fails if there's no such zone.
pub fn setting() -> Text? {
  settings.parsed(
    "SCHOOL_ZONE",
    name => tzdata.load(name).map(_ => Text(name)),
    "a time zone such as Europe/London",
  )
}

// Returns the zone for this start, and remembers it if it was given.
pub fn settle(given: Text?) -> Zone {
  remembered = copy database.state().school_zone
  name = given else remembered else {
    logging.warn("SCHOOL_ZONE isn't set and no zone is remembered, so the school is on UTC")
    return Zone.new_utc()
  }

  if remembered != name {
    if remembered is some(earlier) {
      logging.warn("SCHOOL_ZONE moves the school from {earlier} to {name}")
    }

    remember(name)
  }

  // Another build may have saved a zone that this one lacks.
  tzdata.load(name) else fail error.new(500, "the remembered zone isn't known, so set SCHOOL_ZONE")
}

fn remember(name: Text) {
  database.change(rules.no_caller(), (state, tx) => {
    tx.allow_when_full()
    state.school_zone = name
  }) catch e {
    logging.warn("the zone {name} couldn't be saved, so the next start needs SCHOOL_ZONE too: {e}")
  }
}
