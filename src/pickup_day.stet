// A board serves one neighborhood, so its days are those of the server's time zone.
import calls
import time
import server/backend { ServerZone, User }
import ./access
import ./state { State }

pub fn today(now: Moment, zone: ServerZone) -> time.Date { zone.to_local(now).date }

// Produce doesn't keep for longer than this, so a later day is most likely a slip of the finger.
const most_days_ahead = 90

// Everyone loads the whole board, so nobody may fill it. Closed and withdrawn offers count too,
// since they're kept for good. This is enough to post a dozen crops a day, each a week ahead.
const most_upcoming_offers = 100

// Refuses a day that the grower may not choose. If they're moving a pickup, `moved_from` is its
// day.
pub fn check(
  db: State,
  grower: User,
  day: time.Date,
  current_day: time.Date,
  field: Str,
  moved_from: time.Date? = none,
) {
  if day < current_day {
    fail calls.invalid("That day has passed. Choose today or later.", field: field)
  }

  if day.day_number() - current_day.day_number() > most_days_ahead {
    fail calls.invalid("Choose a day in the next {most_days_ahead} days.", field: field)
  }

  is_counted = moved_from is some(old_day) and old_day >= current_day
  if not is_counted and access.count_upcoming(db, grower, current_day) >= most_upcoming_offers {
    fail calls.invalid(
      "You already have {most_upcoming_offers} offers for today or later. Wait until one's day has passed."
    )
  }
}
