// What a grower does with an offer.
import server/backend { ServerZone, Tx, User }
import server/private_rows { Private }
import ../share/listing { Address, Listing }
import ./offer { Offer }
import ./pickup_day
import ./state { PickupSpot, State }

// All that a grower types about an offer.
pub data Details { listing: Listing, address: Address }

// Returns the new offer's id.
export mutation post(
  user: User,
  edit db: State,
  edit tx: Tx,
  zone: ServerZone,
  details: Details,
) -> Text {
  pickup_day.check(details.listing.day, pickup_day.today(tx.now, zone), "listing.day")
  id = tx.new_id()
  db.offers.insert(id, Offer { grower_id: user.id, listing: details.listing })
  db.addresses.insert(id, Private(user.id, PickupSpot { address: details.address }))
  id
}
