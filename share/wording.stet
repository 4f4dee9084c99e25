// How days, counts and holds are written.
import time
import zone

pub fn day(date: time.Date) -> Text { zone.format("%A, %b %-d", date.start_of_day()) }

// The date is there even for today, since a page may have been open overnight.
pub fn day_from(date: time.Date, today: time.Date) -> Text {
  short = zone.format("%b %-d", date.start_of_day())
  match date.day_number() - today.day_number() {
    -1 => "Yesterday, {short}"
    0 => "Today, {short}"
    1 => "Tomorrow, {short}"
    else => if date.year == today.year { day(date) } else { "{day(date)}, {date.year}" }
  }
}

pub fn pieces(count: Int) -> Text { count.with_noun("piece", "pieces") }

pub fn hold(grower: Str) -> Text {
  "This pickup is on hold, since {grower}'s account is disabled."
}
