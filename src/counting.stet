// A grower corrects a closed offer's count, when more turn up or some go soft.
import calls { Edit }
import server/backend { User }
import ../share/listing { Count }
import ../share/wording
import ./access
import ./offer { Offer }
import ./state { State }

// This takes no Tx, so it can't queue any mail.
export mutation correct(user: User, edit db: State, id: Text, change: Edit<Count>) -> Count {
  // It's refused from a screen that shows another count, and for no reason but these.
  claim every seen: Count {
    every typed: Count {
      if identical(change, Edit.of(seen, typed)) {
        (fails or result == typed)
          and succeeds
            == ((old db).offers.row(id) is some(was)
              and was.stage is :closed
              and was.grower_id == user.id
              and was.listing.pile == seen
              and typed >= was.offered_again + was.shares.sum(share => share.held())
              and typed <= (was.inherited else typed))
      }
    }
  }

  // Nobody gains or loses a piece, and there are still enough for all who were promised some.
  claim if succeeds {
    (old db).offers.row(id) is some(was)
      and db.offers.row(id) is some(now)
      and now.listing.pile == result
      and now.shares == was.shares
      and now.spare() == was.spare() + result - was.listing.pile
      and now.spare() >= 0
  }

  claim db.offers.differs_only_at(old db.offers, id)

  offer = access.offer(db, user, id, :correct_count)
  count = change.over(
    offer.listing.pile,
    message: "The count has just been corrected to {offer.listing.pile}. Check that, and try again.",
  )
  check_promises(offer, count)
  db.offers.put(id, offer.with_count(count))
  count
}

// No piece is promised twice, whether by this offer or by the one that it's the leftovers of.
fn check_promises(offer: Offer, count: Count) {
  promised = offer.listing.pile - offer.spare()
  if count < promised {
    advice = if offer.shares.any(share => share.is_waiting()) {
      " To go lower, release a pickup first."
    } else {
      ""
    }

    fail calls.invalid(
      "{promised} pieces are collected, waiting or offered again, so the count can't be less.{advice}"
    )
  }

  if offer.inherited is some(inherited) and count > inherited {
    fail calls.invalid(
      "The leftovers came to {wording.pieces(inherited)}. Add any more to the earlier offer's count, or post them as a new offer."
    )
  }
}
