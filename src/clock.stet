// Setting the temple's clock.
import calls { Edit }
import tzdata
import server/backend { Now, Tx, User }
import ./access
import ./mailings
import ./state { State }

pub data TempleClock { zone_name: Text, local_time: Text, zone_names: List<Text> }

export query settings(user: User, db: State, now: Now) -> TempleClock {
  access.viewer(db, user, now).check_coordinator("set the temple's clock")
  TempleClock {
    zone_name: zone_name_in(db),
    local_time: db.calendar.zone().format("%A %-d %B, %H:%M", now),
    zone_names: tzdata.names().filter(name => name == "UTC" or is_named_for_a_city(name)),
  }
}

export mutation set_zone(edit db: State, edit tx: Tx, zone_name: Edit<Text>) -> Text {
  access.actor(db, tx).check_coordinator("set the temple's clock")
  chosen = zone_name.over(zone_name_in(db))
  moved = db.calendar.moved_to(chosen, tx.now)
    else fail calls.invalid("There's no time zone called “{chosen}”.")

  // Next week's notices would go out, and choosing again couldn't bring them back.
  if moved.week_at(tx.now) > db.calendar.week_at(tx.now) {
    fail calls.invalid(
      "It's already Monday there. Choose it again once this week has ended at the temple."
    )
  }

  db.calendar = moved
  mailings.follow_the_clock(edit db, tx.now)
  chosen
}

fn zone_name_in(db: State) -> Text { db.calendar.zone_name else "UTC" }

fn is_named_for_a_city(zone_name: Str) -> Bool {
  zone_name.has('/') and not zone_name.starts_with("Etc/")
}
