// Weeks run from Monday to Sunday, and are known by number so that they're easy to count.
import time

// Week 0 began on Monday, December 29, 1969, and the last is in the year 9636.
pub type Week = Int where 0 <= it <= last_week

const last_week = 400_000

// Dates are numbered from the Thursday of week 0.
const days_to_thursday = 3

pub fn containing(date: time.Date) -> Week {
  // Every Monday begins a new week, and no other day does. Day 4 was Monday, January 5, 1970.
  claim if 0 <= date.day_number() <= 7 * last_week {
    date.monday().day_number() == 4 + 7 * (result - 1)
  }

  (date.day_number() + days_to_thursday).floor_div(7).clamp(0, last_week)
}

pub fn monday(week: Week) -> time.Date { time.Date.from_day_number(week * 7 - days_to_thursday) }

pub fn sunday(week: Week) -> time.Date {
  time.Date.from_day_number(week * 7 - days_to_thursday + 6)
}

// Gives a day as in "8 Mar".
pub fn day_label(date: time.Date) -> Text { "{date.day} {time.month_names[date.month - 1][..3]}" }

// Gives a week's days, as in "8–14 Mar" or "29 Mar – 4 Apr".
pub fn dates(week: Week) -> Text {
  (first, last) = (monday(week), sunday(week))
  if first.month == last.month { return "{first.day}–{day_label(last)}" }
  "{day_label(first)} – {day_label(last)}"
}

// Names a week in the middle of a sentence, as in "Anu is full in the week of 15 Mar".
pub fn phrase(week: Week, this_week: Week) -> Text {
  match week - this_week {
    -1 => "last week"
    0 => "this week"
    1 => "next week"
    else => "in the week of {day_label(monday(week))}"
  }
}
