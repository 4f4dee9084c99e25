// A closed offer's spare pieces go back on the board as a new offer, with a deal of its own. That's
// how a latecomer gets some without anyone's fixed share being touched.
import calls { Seen }
import time
import server/backend { ServerZone, Tx, User }
import ../share/listing { Count, Listing }
import ./access
import ./growing
import ./offer { Offer }
import ./pickup_day
import ./state { Offers, State }

// Returns the new offer's id.
export mutation offer_again(
  user: User,
  edit db: State,
  edit tx: Tx,
  zone: ServerZone,
  id: Text,
  seen_spare: Seen<Int>,
  day: time.Date,
) -> Text {
  // The new offer has all the pieces that were spare, and the old one's shares are untouched.
  claim if succeeds {
    (old db).offers.row(id) is some(was)
      and db.offers.row(id) is some(now)
      and db.offers.row(result) is some(leftovers)
      and leftovers.listing == Listing { ..was.listing, pile: leftovers.listing.pile, day }
      and now.shares == was.shares
      and now.leftovers_ids == was.leftovers_ids + [result]
      and now.offered_again == was.offered_again + leftovers.listing.pile
      and now.offered_again + now.shares.sum(share => share.held()) == was.listing.pile
  }

  offer = access.offer(db, user, id, :offer_again)
  spare = Count.of(offer.spare()) else fail calls.invalid("There's nothing spare to offer.")
  seen_spare.check_unchanged(
    spare,
    message: "You now have {spare} spare. Check that, and try again.",
  )
  pickup_day.check(db, user, day, pickup_day.today(tx.now, zone), "day")

  var details = growing.saved_details(db, user, id, offer)
  details.listing.pile = spare
  details.listing.day = day
  leftovers_id = growing.add_offer(edit db, edit tx, user, details, inherited: spare)
  leftovers_ids = offer.leftovers_ids + [leftovers_id]
  db.offers.put(id, Offer { ..offer, offered_again: offer.offered_again + spare, leftovers_ids })
  leftovers_id
}

// The ids of an offer's leftovers, and of theirs, that are at `address` and can still be edited.
pub fn ids_at(db: State, grower: User, id: Str, address: Str) -> List<Text> {
  claim every key in result {
    db.offers.row(key) is some(leftovers)
      and leftovers.grower_id == grower.id
      and leftovers.stage is not :withdrawn
      and access.address(db, grower, key) == address
  }

  editable_ids(db.offers, grower, id)
    .map(key => (key, access.address(db, grower, key)))
    .filter(((_, theirs)) => theirs == address)
    .map(((key, _)) => key)
}

// This isn't given the addresses, since the proof in privacy.stet can't follow a loop that has
// them.
fn editable_ids(offers: Offers, grower: User, id: Str) -> List<Text> {
  var family: List<Text> = [id], done = 0
  while done < family.size {
    source = offers.get(family[done]) else panic("offers are never deleted")
    family.extend(source.leftovers_ids)
    done += 1
  }

  family[1..].filter(key => offers.get(key) is some(found) and access.may(grower, found, :update))
}
