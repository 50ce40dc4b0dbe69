import time

fn moment(text: Str) -> Moment { time.parse(text) else panic("not a time") }

fn dates_at(calendar: Calendar, now: Str) -> Text { weeks.dates(calendar.week_at(moment(now))) }

test "a week begins at midnight at the temple" {
  chennai = Calendar { zone_name: "Asia/Kolkata" }
  expect dates_at(chennai, "2027-03-07T18:29:59Z") == "1–7 Mar"
  expect dates_at(chennai, "2027-03-07T18:30:00Z") == "8–14 Mar"
}

test "it's still midnight after the clocks have gone forward" {
  new_jersey = Calendar { zone_name: "America/New_York" }
  expect dates_at(new_jersey, "2027-03-08T04:59:59Z") == "1–7 Mar"
  expect dates_at(new_jersey, "2027-03-15T04:00:00Z") == "15–21 Mar"
}

test "moving the clock west doesn't bring back a week that has ended" {
  early_on_monday = "2027-03-08T01:00:00Z"
  moved = Calendar {}.moved_to("America/Los_Angeles", moment(early_on_monday)) else never
  expect dates_at(moved, early_on_monday) == "8–14 Mar"
  expect dates_at(moved, "2027-03-15T01:00:00Z") == "8–14 Mar"
}

// The rules take it that weeks only go forward. A zone that put its clocks back from just after
// midnight on a Monday would bring back a week that had ended, so this watches for one.
test "no zone's change of clocks brings back a week that has ended" {
  for zone_name in tzdata.names() {
    calendar = Calendar { zone_name }
    temple_zone = calendar.zone()
    var at = moment("2027-01-01T00:00:00Z")
    while temple_zone.next_change(at) is some(change) and change < moment("2040-01-01T00:00:00Z") {
      expect calendar.week_at(change) >= calendar.week_at(change - 1ms)
      at = change
    }
  }
}
