// What a grower does with an offer: posting, withdrawing and closing it here, and editing it in a
// part of its own.
import calls { Edit, Seen }
import server/backend { ServerZone, Tx, User }
import server/private_rows { Private }
import ../share/listing { Address, Count, Listing }
import ../share/wording
import ./access
import ./leftovers
import ./notices
import ./offer { Offer, Share }
import ./offer_page { Deal }
import ./pickup_day
import ./state { Offers, PickupSpot, State }

part editing

// All that a grower types about an offer.
pub data Details { listing: Listing, address: Address }

// Returns the new offer's id.
export mutation post(
  user: User,
  edit db: State,
  edit tx: Tx,
  zone: ServerZone,
  details: Details,
) -> Text {
  // Everyone sees the offer, so it has just the listing that was typed, and none of the address.
  claim if succeeds {
    db.offers.row(result) == some(Offer { grower_id: user.id, listing: details.listing })
  }

  pickup_day.check(db, user, details.listing.day, pickup_day.today(tx.now, zone), "listing.day")
  add_offer(edit db, edit tx, user, details)
}

pub fn add_offer(
  edit db: State,
  edit tx: Tx,
  grower: User,
  details: Details,
  inherited: Count? = none,
) -> Text {
  id = tx.new_id()
  db.offers.insert(id, Offer { grower_id: grower.id, listing: details.listing, inherited })
  db.addresses.insert(id, Private(grower.id, PickupSpot { address: details.address }))
  id
}

export mutation withdraw(user: User, edit db: State, edit tx: Tx, id: Text) {
  withdraw_offer(edit db, edit tx, id, access.offer(db, user, id, :withdraw))
}

pub fn withdraw_offer(edit db: State, edit tx: Tx, id: Str, offer: Offer) {
  db.offers.put(id, Offer { ..offer, stage: :withdrawn })
  notices.tell_everyone(edit tx, id, offer)
}

export mutation close(user: User, edit db: State, edit tx: Tx, zone: ServerZone, seen: Seen<Deal>) {
  claim succeeds
    == ((old db).offers.row(seen.value.id) is some(was)
      and was.stage is :open
      and was.grower_id == user.id
      and was.listing.day >= zone.to_local(old tx.now).date
      and not was.requests.is_empty()
      and seen.value == Deal(seen.value.id, was))

  // It fixes the shares that the grower was looking at, for the same people.
  claim if succeeds {
    db.offers.row(seen.value.id) is some(closed)
      and closed.stage is :closed
      and closed.requests.map(request => request.neighbor_id) == seen.value.neighbor_ids
      and closed.shares == seen.value.pieces.map(dealt => Share { dealt, pickup_state: :waiting })
  }

  claim db.offers.differs_only_at(old db.offers, seen.value.id)

  id = seen.value.id
  offer = access.offer(db, user, id, :close)
  if offer.listing.has_day_passed(pickup_day.today(tx.now, zone)) {
    fail calls.invalid("The pickup day has passed. Choose a new one before you close.")
  }

  if offer.requests.is_empty() {
    fail calls.invalid("Nobody is asking, so there are no shares to fix.")
  }

  seen.check_unchanged(
    Deal(id, offer),
    message: "The shares have just changed. Look them over, and close again.",
  )
  db.offers.put(id, offer.closed())
  notices.tell_everyone(edit tx, id, offer)
}
