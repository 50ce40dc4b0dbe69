// The temple's clock, which says when one week ends and the next begins.
import tzdata
import zone { Zone }
import ../share/weeks
import ../share/weeks { Week }

pub data Calendar {
  zone_name: Text? = none,  // The temple is on UTC until the coordinator chooses.

  // Moving the clock west early on a Monday would otherwise bring back the week that has just
  // ended.
  earliest_week: Week = 0,
}

pub fn Calendar.week_at(self, now: Moment) -> Week {
  // The rules and the code both ask this, so only these claims would notice a mistake in it.
  claim result >= @earliest_week
  claim if tzdata.load(@zone_name else "UTC") is some(temple_zone) {
    local_week = weeks.containing(temple_zone.to_local(now).date)
    result == if local_week < @earliest_week { @earliest_week } else { local_week }
  }

  max(@earliest_week, weeks.containing(@zone().to_local(now).date))
}

// Returns none if there's no such zone.
pub fn Calendar.moved_to(self, zone_name: Str, now: Moment) -> Calendar? {
  claim if result is some(moved) { moved.week_at(now) >= @week_at(now) }

  if tzdata.load(zone_name) is none { return none }
  Calendar { zone_name: Text(zone_name), earliest_week: @week_at(now) }
}

// When a scheduled notice is mailed, so that nobody's phone wakes them at midnight.
pub fn Calendar.monday_morning(self, week: Week) -> Moment {
  @zone().start_of_day(weeks.monday(week)) + 7h
}

pub fn Calendar.zone(self) -> Zone {
  tzdata.load(@zone_name else "UTC") else panic("a zone is only saved if it loads")
}
