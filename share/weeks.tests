fn week_of(date: Str) -> Week { containing(time.Date.parse(date) else panic("not a date")) }

test "a week begins on the Monday on or before a date" (days: u16) {
  date = time.Date.from_day_number(days)
  week = containing(date)
  expect monday(week) == date.monday()
  expect sunday(week).weekday() == 7 and monday(week) <= date <= sunday(week)
}

test "New Year doesn't split a week" {
  expect week_of("2026-12-28") == week_of("2027-01-03")
  expect week_of("2027-01-04") == week_of("2027-01-03") + 1
}

expect dates(week_of("2027-03-10")) == "8–14 Mar"
expect dates(week_of("2027-04-01")) == "29 Mar – 4 Apr"
expect dates(week_of("9999-12-31")) == dates(last_week)
expect phrase(week_of("2027-03-08"), week_of("2027-03-07")) == "next week"
expect phrase(week_of("2027-03-17"), week_of("2027-03-07")) == "in the week of 15 Mar"
