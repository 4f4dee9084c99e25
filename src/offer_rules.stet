// How an offer may change, whichever mutation changes it. `State.rules` holds every change to
// these. `was` is none for an offer that's being posted, and `now` for one that's being deleted.
import server/members { Members }
import ../share/listing { Listing }
import ./offer { Offer, PickupState, Request, Share }

// ## Posting, editing and withdrawing

// An offer never changes hands and is never deleted.
pub fn only_grower_lists(was: Offer?, now: Offer?, user_id: Str) -> Bool {
  after = now else return false
  before = was else return after.grower_id == user_id
  after.grower_id == before.grower_id
    and (after.listing == before.listing or user_id == before.grower_id)
}

pub fn only_grower_or_staff_withdraw(
  was: Offer?,
  now: Offer?,
  user_id: Str,
  is_staff: Bool,
) -> Bool {
  now?.stage != :withdrawn or was?.stage == :withdrawn or was?.grower_id == user_id or is_staff
}

// ## Requests

// Everyone else's requests stay as they were, in the same order.
pub fn only_own_request_changes(was: Offer?, now: Offer?, user_id: Str) -> Bool {
  requests_of_others(now, user_id) == requests_of_others(was, user_id)
}

fn requests_of_others(saved: Offer?, user_id: Str) -> List<Request> {
  offer = saved else return []
  offer.requests.filter(request => request.neighbor_id != user_id)
}

// The one exception to that, and to `waits_their_turn`: a disabled member's request is taken out,
// and the rest keep their order.
pub fn drops_disabled_member(was: Offer?, now: Offer?, accounts: Members) -> Bool {
  before = was else return false
  after = now else return false
  before.requests.any(request => {
    accounts.get(request.neighbor_id)?.disabled == true
      and after.requests == requests_of_others(was, request.neighbor_id)
  })
}

// A second place in line would get a second share, and a grower's would take from the neighbors'.
pub fn joins_line_once(was: Offer?, now: Offer?, user_id: Str) -> Bool {
  places = places_held(now, user_id)
  places <= places_held(was, user_id) or (places == 1 and now?.grower_id != user_id)
}

fn places_held(saved: Offer?, user_id: Str) -> Int {
  offer = saved else return 0
  offer.requests.count(request => request.neighbor_id == user_id)
}

// The odd piece goes to whoever is earlier in line. So a new request goes behind all the others,
// and one that's changed stays where it was.
pub fn waits_their_turn(was: Offer?, now: Offer?, user_id: Str) -> Bool {
  place = place_in_line(now, user_id) else return true
  back_of_line = was?.requests.size else 0
  place == (place_in_line(was, user_id) else back_of_line)
}

// This doesn't call `Offer.place_of`, or a mistake there would be in the rule too.
fn place_in_line(saved: Offer?, user_id: Str) -> Size? {
  (try saved).requests.find_where(request => request.neighbor_id == user_id)
}

// ## Closing

pub fn only_grower_closes(was: Offer?, now: Offer?, user_id: Str) -> Bool {
  now?.stage != :closed or was?.stage == :closed or was?.grower_id == user_id
}

// A closing can't also change the pile or the requests, or it would fix a deal that nobody had
// seen.
pub fn closes_with_the_deal(was: Offer?, now: Offer?) -> Bool {
  after = now else return true
  if after.stage != :closed or was?.stage == :closed { return true }

  before = was else return false
  after.listing.pile == before.listing.pile
    and after.corrected_from is none
    and after.requests == before.requests
    and after.fixed_pieces() == after.preview()
    and after.shares.all(share => share.passed_on == 0 and share.collected_before == 0)
}

pub fn stays_fixed(was: Offer?, now: Offer?) -> Bool {
  before = was else return true
  if before.stage is :open { return true }

  after = now else return false
  after.stage == before.stage
    and count_on_record(after) == count_on_record(before)
    and after.requests == before.requests
    and after.fixed_pieces() == before.fixed_pieces()
}

// This doesn't call `Offer.pile_at_closing`, or a mistake there would be in the rule too.
fn count_on_record(offer: Offer) -> Int { offer.corrected_from else offer.listing.pile }

// ## Pickups and passing on

pub fn pickups_move_properly(was: Offer?, now: Offer?, user_id: Str) -> Bool {
  before = was else return true
  after = now else return false
  every place in 0..after.shares.size {
    may_move(
      before.shares.get(place)?.pickup_state else :waiting,
      after.shares[place].pickup_state,
      by_grower: before.grower_id == user_id,
      by_owner: after.requests[place].neighbor_id == user_id,
    )
  }
}

fn may_move(from: PickupState, to: PickupState, by_grower: Bool, by_owner: Bool) -> Bool {
  match (from, to) {
    (:waiting, :released) => by_grower or by_owner
    (:collected, :released) => false
    else => from == to or by_grower
  }
}

// What was passed on to someone stays theirs, and so do their earlier pickups.
pub fn takes_no_piece_back(was: Offer?, now: Offer?) -> Bool {
  before = was else return true
  after = now else return false
  every place, share in before.shares {
    after.shares.get(place) is some(later) and only_grows(share, later)
  }
}

// New pieces are left waiting, and those that had been collected are then collected for good.
fn only_grows(was: Share, now: Share) -> Bool {
  if now.passed_on == was.passed_on { return now.collected_before == was.collected_before }

  collected = if was.pickup_state is :collected { was.total() } else { was.collected_before }
  now.passed_on > was.passed_on
    and now.pickup_state is :waiting
    and now.collected_before == collected
}

// This doesn't call `Offer.gains`, or a mistake there would be in the rule too.
pub fn passes_on_fairly(was: Offer?, now: Offer?, user_id: Str, accounts: Members) -> Bool {
  before = was else return true
  if before.stage is not :closed { return true }

  after = now else return false
  if after.shares.size != before.shares.size { return false }

  every gainer, share in after.shares {
    share.passed_on == before.shares[gainer].passed_on
      or (before.grower_id == user_id
        and not sits_out(before, gainer, accounts)
        and share.total() <= before.requests[gainer].wanted
        and (every other, theirs in after.shares {
          share.total() <= theirs.total() + (if gainer < other { 1 } else { 0 })
            or theirs.total() >= before.requests[other].wanted
            or sits_out(before, other, accounts)
        }))
  }
}

fn sits_out(offer: Offer, place: Size, accounts: Members) -> Bool {
  offer.shares[place].pickup_state is :released
    or offer.shares[place].wants_no_more
    or accounts.get(offer.requests[place].neighbor_id)?.disabled == true
}

pub fn only_owner_declines_more(was: Offer?, now: Offer?, user_id: Str) -> Bool {
  after = now else return false
  every place, share in after.shares {
    share.wants_no_more == (was?.shares.get(place)?.wants_no_more else false)
      or after.requests[place].neighbor_id == user_id
  }
}

// ## Counts and leftovers

// A correction deals nothing, so the whole difference is in the spare pieces. `only_grower_lists`
// says who may make one, and `stays_within_pile` and `leftovers_never_grow` how far it may go.
pub fn corrects_only_the_count(was: Offer?, now: Offer?) -> Bool {
  before = was else return true
  after = now else return false
  if before.stage is :open or after.listing.pile == before.listing.pile { return true }

  after.listing == Listing { ..before.listing, pile: after.listing.pile }
    and after.shares == before.shares
    and after.offered_again == before.offered_again
}

// Every offer starts within its pile, and no change takes it over.
pub fn stays_within_pile(was: Offer?, now: Offer?) -> Bool {
  after = now else return true
  after.spare() >= 0 or (was is some(before) and before.spare() < 0)
}

// `stays_within_pile` trusts `offered_again`, so that count only moves when a new offer takes the
// pieces. Each such offer is listed after the earlier ones, for good. `posted` is the last that
// `now` lists, if this same change added it.
pub fn records_its_leftovers(was: Offer?, now: Offer?, posted: Offer?, user_id: Str) -> Bool {
  after = now else return false
  rise = after.offered_again - (was?.offered_again else 0)
  earlier_ids = was?.leftovers_ids else []
  if rise == 0 and after.leftovers_ids == earlier_ids { return true }

  leftovers = posted else return false
  after.leftovers_ids.size == earlier_ids.size + 1
    and after.leftovers_ids[..earlier_ids.size] == earlier_ids
    and after.grower_id == user_id
    and leftovers.grower_id == user_id
    and leftovers.listing.produce == after.listing.produce
    and leftovers.listing.pile == rise
    and leftovers.inherited == leftovers.listing.pile
}

// Any more than they were given would be pieces that the earlier offer is keeping for someone. They
// start with just that many, and no change takes them over it.
pub fn leftovers_never_grow(was: Offer?, now: Offer?) -> Bool {
  before = was else return true
  inherited = before.inherited else return true
  now is some(after)
    and after.inherited == inherited
    and after.listing.pile <= max(inherited, before.listing.pile)
}
