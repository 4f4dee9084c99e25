// What a grower does with an offer.
import calls { Seen }
import server/backend { ServerZone, Tx, User }
import server/private_rows { Private }
import ../share/listing { Address, Listing }
import ./access
import ./offer { Offer }
import ./offer_page { Deal }
import ./pickup_day
import ./state { PickupSpot, State }

// All that a grower types about an offer.
pub data Details { listing: Listing, address: Address }

// Returns the new offer's id.
export mutation post(
  user: User,
  edit db: State,
  edit tx: Tx,
  zone: ServerZone,
  details: Details,
) -> Text {
  pickup_day.check(details.listing.day, pickup_day.today(tx.now, zone), "listing.day")
  id = tx.new_id()
  db.offers.insert(id, Offer { grower_id: user.id, listing: details.listing })
  db.addresses.insert(id, Private(user.id, PickupSpot { address: details.address }))
  id
}

export mutation close(user: User, edit db: State, edit tx: Tx, zone: ServerZone, seen: Seen<Deal>) {
  id = seen.value.id
  offer = access.offer(db, user, id, :close)
  if offer.listing.day < pickup_day.today(tx.now, zone) {
    fail calls.invalid("The pickup day has passed. Choose a new one before you close.")
  }

  if offer.requests.is_empty() {
    fail calls.invalid("Nobody is asking, so there are no shares to fix.")
  }

  seen.check_unchanged(
    Deal(id, offer),
    message: "The shares have just changed. Look them over, and close again.",
  )
  db.offers.put(id, offer.closed())
}
