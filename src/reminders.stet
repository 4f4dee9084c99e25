// Reminds growers to close. Nobody learns where to come until an offer is closed, so a grower who
// forgets would strand them all.
import server/backend
import server/jobs
import ./access
import ./notices
import ./pickup_day
import ./state { database }

// This runs until the server stops.
pub fn remind_growers() {
  zone = backend.server_zone() catch _ { return }  // The server doesn't start without a zone.
  jobs.daily(database, "reminders", zone, (db, tx) => {
    today = pickup_day.today(tx.now, zone)
    for (offer_id, offer) in access.board(db, today) {
      notices.tell_of_time_to_close(edit tx, offer_id, offer, today)
    }
  }, hour: 8)
}
