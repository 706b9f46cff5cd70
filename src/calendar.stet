// The club's calendar, which says what week and month a match is in.
import settings
import time { Date }
import tzdata
import zone

pub type Calendar { zone: zone.Zone }

pub fn from_settings() -> Calendar {
  name = settings.text("TIME_ZONE") else return Calendar { zone: zone.Zone.new_utc() }
  Calendar {
    zone: tzdata.load(name)
      else fail settings.invalid("TIME_ZONE", "isn't a zone such as Europe/London"),
  }
}

// The club's date at that moment.
pub fn day_of(moment: Moment) -> Date { settings.Given<Calendar>.get().zone.to_local(moment).date }
