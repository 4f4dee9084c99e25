// A grower corrects a closed offer's count, when more turn up or some go soft.
import calls { Edit }
import server/backend { User }
import ../share/listing { Count }
import ../share/wording
import ./access
import ./offer { Offer }
import ./state { State }

// This takes no Tx, so it can't queue any mail.
export mutation correct(user: User, edit db: State, id: Text, change: Edit<Count>) -> Count {
  offer = access.offer(db, user, id, :correct_count)
  count = change.over(
    offer.listing.pile,
    message: "The count has just been corrected to {offer.listing.pile}. Check that, and try again.",
  )
  check_promises(offer, count)
  db.offers.put(id, offer.with_count(count))
  count
}

// No piece is promised twice, whether by this offer or by the one that it's the leftovers of.
fn check_promises(offer: Offer, count: Count) {
  promised = offer.listing.pile - offer.spare()
  if count < promised {
    advice = if offer.shares.any(share => share.is_waiting()) {
      " To go lower, release a pickup first."
    } else {
      ""
    }

    fail calls.invalid(
      "{promised} pieces are collected, waiting or offered again, so the count can't be less.{advice}"
    )
  }

  if offer.inherited is some(inherited) and count > inherited {
    fail calls.invalid(
      "The leftovers came to {wording.pieces(inherited)}. Add any more to the earlier offer's count, or post them as a new offer."
    )
  }
}
