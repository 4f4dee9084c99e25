// What a neighbor does with an open offer.
import calls { Seen }
import server/backend { Now, ServerZone, User }
import ../share/listing { Count }
import ./access
import ./offer_page { Terms }
import ./pickup_day
import ./state { State }

// Makes the user's request, or changes it.
export mutation ask(
  user: User,
  edit db: State,
  now: Now,
  zone: ServerZone,
  seen: Seen<Terms>,
  wanted: Count,
) {
  id = seen.value.id
  var offer = access.offer(db, user, id, :ask)
  if offer.listing.day < pickup_day.today(now, zone) {
    fail calls.invalid("The pickup day has passed, so this offer isn't taking requests.")
  }

  seen.check_unchanged(
    Terms(id, offer),
    message: "The grower has changed this offer. Take another look before you ask.",
  )
  offer.ask(user.id, wanted)
  db.offers.put(id, offer)
}

export mutation cancel(user: User, edit db: State, id: Text) {
  var offer = access.offer(db, user, id, :ask)
  offer.cancel(user.id)
  db.offers.put(id, offer)
}
