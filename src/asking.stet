// What a neighbor does with an open offer.
import calls { Seen }
import server/backend { Now, ServerZone, User }
import ../share/listing { Count }
import ./access
import ./offer { Request }
import ./offer_page { Terms }
import ./pickup_day
import ./state { State }

// Makes the user's request, or changes it.
export mutation ask(
  user: User,
  edit db: State,
  now: Now,
  zone: ServerZone,
  seen: Seen<Terms>,
  wanted: Count,
) {
  // Nobody can be turned down for any other reason.
  claim succeeds
    == ((old db).offers.row(seen.value.id) is some(was)
      and was.stage is :open
      and was.grower_id != user.id
      and was.listing.day >= zone.to_local(now).date
      and seen.value == Terms(seen.value.id, was))

  claim if succeeds {
    db.offers.row(seen.value.id) is some(saved)
      and saved.requests.has(Request { neighbor_id: user.id, wanted })
  }

  id = seen.value.id
  var offer = access.offer(db, user, id, :ask)
  if offer.listing.has_day_passed(pickup_day.today(now, zone)) {
    fail calls.invalid("The pickup day has passed, so this offer isn't taking requests.")
  }

  seen.check_unchanged(
    Terms(id, offer),
    message: "The grower has changed this offer. Take another look before you ask.",
  )
  offer.ask(user.id, wanted)
  db.offers.put(id, offer)
}

export mutation cancel(user: User, edit db: State, id: Text) {
  claim if succeeds {
    db.offers.row(id) is some(saved)
      and (every request in saved.requests { request.neighbor_id != user.id })
  }

  var offer = access.offer(db, user, id, :ask)
  offer.cancel(user.id)
  db.offers.put(id, offer)
}
