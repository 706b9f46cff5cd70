// The club's calendar, which says what week and month a match is in.
import settings
import time { Date }
import tzdata
import zone

pub type Calendar { zone: zone.Zone }

pub fn from_settings() -> Calendar {
  name = settings.text("TIME_ZONE") else return Calendar { zone: zone.Zone.new_utc() }
  Calendar {
    zone: tzdata.load(name)
      else fail settings.invalid("TIME_ZONE", "isn't a zone such as Europe/London"),
  }
}

// The club's date at that moment.
pub fn day_of(moment: Moment) -> Date { settings.Given<Calendar>.get().zone.to_local(moment).date }

// The day that decides a match's month, and the Monday that its round is known by.
pub data MatchDates { day: Date, round: Date }

pub fn dates_of(kickoff: Moment) -> MatchDates {
  day = day_of(kickoff)
  MatchDates { day, round: day.monday() }
}

// Any day of a round's week stands for that round. The two days before this have no Monday.
const first_monday = Date { year: 0, month: 1, day: 3 }

pub type RoundDay = Date where it >= first_monday, "must be a date, such as 2026-01-02"
