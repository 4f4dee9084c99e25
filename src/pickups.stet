// What becomes of each share once an offer is closed. Each call names the outcome and not a toggle,
// so it's harmless to repeat from a screen that's out of date.
import calls
import server/backend { Tx, User }
import ./access
import ./notices
import ./offer { Offer }
import ./state { State }

pub data ShareId { offer_id: Text, neighbor_id: Text }

export mutation set_collected(user: User, edit db: State, share: ShareId, is_collected: Bool) {
  var offer = access.offer(db, user, share.offer_id, :hand_out)
  place = find_share(offer, share.neighbor_id)
  if offer.shares[place].pickup is :released {
    fail calls.invalid("That share has been released. Restore it first.")
  }

  offer.shares[place].pickup = if is_collected { :collected } else { :waiting }
  db.offers.put(share.offer_id, offer)
}

export mutation release(user: User, edit db: State, edit tx: Tx, share: ShareId) {
  var offer = access.offer(db, user, share.offer_id, :hand_out)
  if offer.share_of(share.neighbor_id)?.pickup == :released { return }

  release_share(edit offer, share.neighbor_id)
  db.offers.put(share.offer_id, offer)
  notices.tell(edit tx, share.offer_id, share.neighbor_id)
}

// A neighbor who can't come releases their own share.
export mutation give_back(user: User, edit db: State, id: Text) {
  var offer = access.offer(db, user, id, :give_back)
  release_share(edit offer, user.id)
  db.offers.put(id, offer)
}

// Undoes a release, for someone who turns up after all.
export mutation restore(user: User, edit db: State, edit tx: Tx, share: ShareId) {
  var offer = access.offer(db, user, share.offer_id, :hand_out)
  place = find_share(offer, share.neighbor_id)
  if offer.shares[place].pickup is not :released { return }
  if offer.shares[place].latest() > offer.spare() {
    fail calls.invalid(
      "Those pieces have been offered again or passed on, so the share can't be restored."
    )
  }

  offer.shares[place].pickup = :waiting
  db.offers.put(share.offer_id, offer)
  notices.tell(edit tx, share.offer_id, share.neighbor_id)
}

fn release_share(edit offer: Offer, neighbor_id: Str) {
  place = find_share(offer, neighbor_id)
  if offer.shares[place].pickup is :collected {
    fail calls.invalid("That share has already been collected.")
  }

  offer.shares[place].pickup = :released
}

fn find_share(offer: Offer, neighbor_id: Str) -> Size {
  if offer.place_of(neighbor_id) is some(place) and offer.shares[place].total() > 0 { return place }
  fail calls.not_found("There's no such share in this offer.")
}
