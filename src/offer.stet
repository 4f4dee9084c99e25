// An offer as it's saved, and the steps that it can take. access.stet says who may take them.
//
// These are the words for a neighbor's pieces, here and everywhere else:
// - A Request is the most that they can use.
// - Closing gives each request a Share. Its `total` is the pieces that were `dealt` then, and any
//   that have been `passed_on` since.
// - A share is handed over in a Pickup. Pieces that are passed on after that's been collected make
//   a further one. So every pickup but the latest has been collected, and a share keeps only their
//   sum, `collected_before`.
// - A PickupState is what has become of the latest pickup. If it's released, its pieces are still
//   in the share's `total`, but are no longer `held`.
// - A Portion, in offer_page.stet, is a request and its share as a screen shows them.
import server/members { Members }
import server/store
import ../share/dealing
import ../share/listing { Count, Listing }

pub data Request { neighbor_id: Text, wanted: Count }

// No two pickups of a share have the same `collected_before`, so that tells them apart.
pub data Pickup { collected_before: Size = 0, pieces: Size = 0 }

pub type PickupState = waiting | collected | released

// A released pickup keeps its pieces, so that they stay on record and it can be restored.
pub data Share {
  dealt: Size,
  pickup_state: PickupState = :waiting,
  passed_on: Size = 0,
  collected_before: Size = 0,     // These can't be unticked.
  wants_no_more: Bool = false,    // whether its owner has said "No more for me"
  has_missed_move: Bool = false,  // whether the latest pickup has moved since it was ticked off
}
  where collected_before <= dealt + passed_on
    and (pickup_state is :collected or not has_missed_move)

// The names that these fields are saved under.
pub Share is store.Row {
  dealt as "pieces"
  pickup_state as "pickup"
}

pub fn Share.total(self) -> Int { @dealt + @passed_on }

pub fn Share.latest_pieces(self) -> Int { @total() - @collected_before }

pub fn Share.latest_pickup(self) -> Pickup {
  Pickup { collected_before: @collected_before, pieces: @latest_pieces() }
}

pub fn Share.is_waiting(self) -> Bool { @latest_pieces() > 0 and @pickup_state is :waiting }

pub fn Share.collected(self) -> Int {
  if @pickup_state is :collected { @total() } else { @collected_before }
}

// How much of the pile this share takes up.
pub fn Share.held(self) -> Int {
  claim result
    == (if @pickup_state is :waiting | :collected {
      @dealt + @passed_on
    } else {
      @collected_before
    })

  if @pickup_state is :released { @collected_before } else { @total() }
}

// New pieces join a pickup that's waiting, and otherwise start a further one.
fn Share.plus(self, gain: Size) -> Share {
  if gain == 0 { return self }
  Share {
    ..self,
    pickup_state: :waiting,
    passed_on: @passed_on + gain,
    collected_before: @collected(),
    has_missed_move: false,
  }
}

pub type Stage = open | closed | withdrawn

pub data Offer {
  grower_id: Text,
  listing: Listing,
  stage: Stage = :open,
  requests: List<Request> = [],    // in the order that they were made
  shares: List<Share> = [],        // one for each request, from when the offer is closed
  offered_again: Size = 0,         // how many spare pieces have gone into later offers
  leftovers_ids: List<Text> = [],  // those offers, oldest first
  inherited: Count? = none,        // if this is such an offer, how many pieces it was given
  corrected_from: Count? = none,   // its count at closing, if that has ever been corrected
}
  where if stage is :closed {
    shares.size == requests.size
  } else {
    shares.is_empty() and offered_again == 0 and corrected_from is none
  }

pub Offer is store.Row {
  version = 2

  fn upgrade(take old: OfferV1) -> Offer {
    Offer {
      grower_id: old.grower_id,
      listing: old.listing,
      stage: old.stage,
      requests: old.requests,
      shares: old.shares,
      offered_again: old.offered_again,
      leftovers_ids: if old.leftovers_id is some(id) { [id] } else { [] },
      inherited: old.inherited,
    }
  }
}

// As older releases saved it, with only the latest offer of its leftovers.
data OfferV1 {
  grower_id: Text,
  listing: Listing,
  stage: Stage = :open,
  requests: List<Request> = [],
  shares: List<Share> = [],
  offered_again: Size = 0,
  leftovers_id: Text? = none,
  inherited: Count? = none,
}
  where if stage is :closed {
    shares.size == requests.size
  } else {
    shares.is_empty() and offered_again == 0
  }

pub OfferV1 is store.Row

pub fn Offer.place_of(self, neighbor_id: Str) -> Size? {
  @requests.find_where(request => request.neighbor_id == neighbor_id)
}

pub fn Offer.wants(self) -> List<Size> {
  claim result.size == @requests.size
  claim every place in 0..result.size { result[place] == @requests[place].wanted }

  @requests.map(request => Size(request.wanted))
}

// What each request would get if the offer were closed now.
pub fn Offer.preview(self) -> List<Size> {
  claim dealing.is_fair(@listing.pile, @wants(), result)

  dealing.deal(@listing.pile, @wants())
}

pub fn Offer.fixed_pieces(self) -> List<Size> {
  claim result.size == @shares.size
  claim every place in 0..result.size { result[place] == @shares[place].dealt }

  @shares.map(share => share.dealt)
}

// A closed offer's deal isn't worked out again, since its count may have been corrected.
pub fn Offer.dealt(self) -> List<Size> {
  if @stage is :closed { @fixed_pieces() } else { @preview() }
}

pub fn Offer.share_of(self, neighbor_id: Str) -> Share? { @shares.get(try @place_of(neighbor_id)) }

pub fn Offer.is_waiting_for(self, neighbor_id: Str) -> Bool {
  @share_of(neighbor_id)?.is_waiting() == true
}

pub fn Offer.has_disabled_grower(self, accounts: Members) -> Bool {
  accounts.get(@grower_id)?.disabled == true
}

// A waiting pickup is on hold while the grower is disabled, and is otherwise ready to collect. That
// isn't saved, but follows the grower's account.
pub fn Offer.is_on_hold_for(self, neighbor_id: Str, accounts: Members) -> Bool {
  @has_disabled_grower(accounts) and @is_waiting_for(neighbor_id)
}

pub fn Offer.is_ready_for(self, neighbor_id: Str, accounts: Members) -> Bool {
  @is_waiting_for(neighbor_id) and not @has_disabled_grower(accounts)
}

// Someone who has already asked keeps their place in line.
pub fn Offer.ask(edit self, neighbor_id: Str, wanted: Count) {
  require @stage is :open
  claim @requests.has(Request { neighbor_id, wanted })
  claim @requests.filter(request => request.neighbor_id != neighbor_id)
    == (old @requests).filter(request => request.neighbor_id != neighbor_id)
  claim every place in 0..(old @requests).size {
    @requests[place].neighbor_id == (old @requests)[place].neighbor_id
  }

  if @place_of(neighbor_id) is some(place) {
    @requests[place].wanted = wanted
  } else {
    @requests.push(Request { neighbor_id, wanted })
  }
}

pub fn Offer.cancel(edit self, neighbor_id: Str) {
  require @stage is :open

  @requests.retain(request => request.neighbor_id != neighbor_id)
}

pub fn Offer.closed(self) -> Offer {
  claim dealing.is_fair(@listing.pile, @wants(), result.fixed_pieces())

  Offer { ..self, stage: :closed, shares: @preview().map(dealt => Share { dealt }) }
}

// Nobody who is ticked off is mailed about a move, so this notes it in case the tick is undone.
pub fn Offer.moved(self) -> Offer {
  shares =
    @shares.map(share => Share { ..share, has_missed_move: share.pickup_state is :collected })
  Offer { ..self, shares }
}

// The count that the deal is made from. Until the offer is closed, that's the count as it stands.
pub fn Offer.pile_at_closing(self) -> Count { @corrected_from else @listing.pile }

pub fn Offer.with_count(self, pile: Count) -> Offer {
  require @stage is :closed

  Offer { ..self, listing: Listing { ..@listing, pile }, corrected_from: @pile_at_closing() }
}

// The pieces that nobody holds, and that haven't been offered again.
pub fn Offer.spare(self) -> Int {
  claim result + @offered_again + @shares.sum(share => share.held()) == @listing.pile

  @listing.pile - @shares.sum(share => share.held()) - @offered_again
}

// The most that passing on may bring each person up to. It's 0 for those who sit it out.
fn Offer.limits(self, accounts: Members) -> List<Size> {
  require @stage is :closed

  List.filled_by(@shares.size, place => {
    Request { neighbor_id, wanted } = @requests[place]
    share = @shares[place]
    is_out = share.pickup_state is :released
      or share.wants_no_more
      or accounts.get(neighbor_id)?.disabled == true
    if is_out { 0 } else { Size(wanted) }
  })
}

// How many pieces each request would gain if the spare ones were passed on now.
pub fn Offer.gains(self, accounts: Members) -> List<Size> {
  require @stage is :closed
  claim result.size == @shares.size and result.sum() <= @spare()
  claim every place, gain in result { gain == 0 or @shares[place].pickup_state is not :released }
  claim result.sum() == @spare()
    or (every place, gain in result { @shares[place].held() + gain >= @limits(accounts)[place] })

  had = @shares.map(share => Size(share.held()))
  totals = dealing.pass_on(@spare(), had, @limits(accounts))
  List.filled_by(had.size, place => totals[place] - had[place])
}

pub fn Offer.with_gains(self, gains: [Size]) -> Offer {
  require gains.size == @shares.size
  claim if (every place, gain in gains {
    gain == 0 or @shares[place].pickup_state is not :released
  }) {
    result.shares.sum(share => share.held()) == @shares.sum(share => share.held()) + gains.sum()
  }

  Offer { ..self, shares: List.filled_by(gains.size, place => @shares[place].plus(gains[place])) }
}
