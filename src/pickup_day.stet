// A board serves one neighborhood, so its days are those of the server's time zone.
import calls
import time
import server/backend { ServerZone }

pub fn today(now: Moment, zone: ServerZone) -> time.Date { zone.to_local(now).date }

// Produce doesn't keep for longer than this, so a later day is most likely a slip of the finger.
const most_days_ahead = 90

pub fn check(day: time.Date, current_day: time.Date, field: Str) {
  if day < current_day {
    fail calls.invalid("That day has passed. Choose today or later.", field: field)
  }

  if day.day_number() - current_day.day_number() > most_days_ahead {
    fail calls.invalid("Choose a day in the next {most_days_ahead} days.", field: field)
  }
}
