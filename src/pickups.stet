// What becomes of each share once an offer is closed. Each call names the outcome and not a toggle,
// so it's harmless to repeat. It also names the pickup as the screen showed it, since pieces may
// have been passed on since.
import calls { Seen }
import json { Json }
import server/backend { Tx, User }
import ./access
import ./notices
import ./offer { Pickup, Offer }
import ./state { State }

pub data ShareId { offer_id: Text, neighbor_id: Text, latest_pickup: Pickup }

// A tab that was opened before the field was renamed still sends the old name.
pub ShareId is Json { latest_pickup as "batch" }

// Whether that neighbor's latest pickup is the one that was shown, with as many pieces.
spec fn is_current(seen: ShareId, db: State) -> Bool {
  offer = db.offers.row(seen.offer_id) else return false
  share = offer.share_of(seen.neighbor_id) else return false
  share.collected_before == seen.latest_pickup.collected_before
    and share.dealt + share.passed_on
      == seen.latest_pickup.collected_before + seen.latest_pickup.pieces
}

export mutation set_collected(
  user: User,
  edit db: State,
  edit tx: Tx,
  share: ShareId,
  is_collected: Bool,
) {
  claim if succeeds { is_current(share, old db) }

  var offer = access.offer(db, user, share.offer_id, :hand_out)
  place = find_share(offer, share)
  if offer.shares[place].pickup_state is :released {
    fail calls.invalid("That share has been released. Restore it first.")
  }

  if offer.shares[place].has_missed_move and not is_collected {
    offer.shares[place].has_missed_move = false
    notices.tell_of_missed_move(edit tx, share.offer_id, share.neighbor_id)
  }

  offer.shares[place].pickup_state = if is_collected { :collected } else { :waiting }
  db.offers.put(share.offer_id, offer)
}

export mutation release(user: User, edit db: State, edit tx: Tx, share: ShareId) {
  claim if succeeds { is_current(share, old db) }

  var offer = access.offer(db, user, share.offer_id, :hand_out)
  place = find_share(offer, share)
  if offer.shares[place].pickup_state is :released { return }

  release_share(edit offer, place)
  db.offers.put(share.offer_id, offer)
  notices.tell_of_share(edit tx, share.offer_id, share.neighbor_id)
}

// A neighbor who can't come releases their own share. `batch` is their latest pickup, under the
// name that an open tab sends, since a parameter can't have two.
export mutation give_back(user: User, edit db: State, edit tx: Tx, id: Text, batch: Pickup) {
  claim if succeeds {
    is_current(ShareId { offer_id: id, neighbor_id: user.id, latest_pickup: batch }, old db)
  }

  var offer = access.offer(db, user, id, :give_back)
  place = find_share(offer, ShareId { offer_id: id, neighbor_id: user.id, latest_pickup: batch })
  if offer.shares[place].pickup_state is :released { return }

  release_share(edit offer, place)
  db.offers.put(id, offer)
  notices.tell_of_giving_back(edit tx, id, offer)
}

// Undoes a release, for someone who turns up after all.
export mutation restore(user: User, edit db: State, edit tx: Tx, share: ShareId) {
  claim if succeeds { is_current(share, old db) }

  var offer = access.offer(db, user, share.offer_id, :hand_out)
  place = find_share(offer, share)
  if offer.shares[place].pickup_state is not :released { return }
  if offer.shares[place].latest_pieces() > offer.spare() {
    fail calls.invalid(
      "Those pieces have been offered again, passed on or taken off the count, so the share can't be restored."
    )
  }

  offer.shares[place].pickup_state = :waiting
  db.offers.put(share.offer_id, offer)
  notices.tell_of_share(edit tx, share.offer_id, share.neighbor_id)
}

fn release_share(edit offer: Offer, place: Size) {
  if offer.shares[place].pickup_state is :collected {
    fail calls.invalid("That share has already been collected.")
  }

  offer.shares[place].pickup_state = :released
}

fn find_share(offer: Offer, seen: ShareId) -> Size {
  if offer.place_of(seen.neighbor_id) is some(place) and offer.shares[place].total() > 0 {
    Seen.of(seen.latest_pickup).check_unchanged(
      offer.shares[place].latest_pickup(),
      message: "Pieces have just been passed on, so that pickup has changed. Look at it again.",
    )
    return place
  }

  fail calls.not_found("There's no such share in this offer.")
}
