// How an offer may change, whichever mutation changes it. `State.rules` holds every change to
// these. `was` is none for an offer that's being posted, and `now` for one that's being deleted.
import ./offer { Offer }

// An offer never changes hands and is never deleted.
pub fn only_grower_lists(was: Offer?, now: Offer?, user_id: Str) -> Bool {
  after = now else return false
  before = was else return after.grower_id == user_id
  after.grower_id == before.grower_id
    and (after.listing == before.listing or user_id == before.grower_id)
}
