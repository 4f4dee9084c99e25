// A closed offer's spare pieces go back on the board as a new offer, with a deal of its own. That's
// how a latecomer gets some without anyone's fixed share being touched.
import calls { Seen }
import time
import server/backend { ServerZone, Tx, User }
import ../share/listing { Count, Listing }
import ./access
import ./growing
import ./offer { Offer }
import ./pickup_day
import ./state { State }

// Returns the new offer's id.
export mutation offer_again(
  user: User,
  edit db: State,
  edit tx: Tx,
  zone: ServerZone,
  id: Text,
  seen_spare: Seen<Int>,
  day: time.Date,
) -> Text {
  // The new offer has all the pieces that were spare, and the old one's shares are untouched.
  claim if succeeds {
    (old db).offers.row(id) is some(was)
      and db.offers.row(id) is some(now)
      and db.offers.row(result) is some(leftovers)
      and leftovers.listing == Listing { ..was.listing, pile: leftovers.listing.pile, day }
      and now.shares == was.shares
      and now.leftovers_ids == was.leftovers_ids + [result]
      and now.offered_again == was.offered_again + leftovers.listing.pile
      and now.offered_again + now.shares.sum(share => share.held()) == was.listing.pile
  }

  offer = access.offer(db, user, id, :offer_again)
  spare = Count.of(offer.spare()) else fail calls.invalid("There's nothing spare to offer.")
  seen_spare.check_unchanged(
    spare,
    message: "You now have {spare} spare. Check that, and try again.",
  )
  pickup_day.check(db, user, day, pickup_day.today(tx.now, zone), "day")

  var details = growing.saved_details(db, user, id, offer)
  details.listing.pile = spare
  details.listing.day = day
  leftovers_id = growing.add_offer(edit db, edit tx, user, details, inherited: spare)
  leftovers_ids = offer.leftovers_ids + [leftovers_id]
  db.offers.put(id, Offer { ..offer, offered_again: offer.offered_again + spare, leftovers_ids })
  leftovers_id
}
