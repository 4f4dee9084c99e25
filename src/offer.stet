// An offer as it's saved, and the steps that it can take. access.stet says who may take them.
import server/store
import ../share/dealing
import ../share/listing { Count, Listing }

pub data Request { neighbor_id: Text, wanted: Count }

pub type Pickup = waiting | collected | released

// A released share keeps its `pieces`, so that the deal stays on record and can be restored.
pub data Share { pieces: Size, pickup: Pickup = :waiting }

pub fn Share.is_waiting(self) -> Bool { @pieces > 0 and @pickup is :waiting }

// How much of the pile this share takes up.
pub fn Share.held(self) -> Size {
  claim result == (if @pickup is :waiting | :collected { @pieces } else { 0 })

  if @pickup is :released { 0 } else { @pieces }
}

pub type Stage = open | closed | withdrawn

pub data Offer {
  grower_id: Text,
  listing: Listing,
  stage: Stage = :open,
  requests: List<Request> = [],    // in the order that they were made
  shares: List<Share> = [],        // one for each request, from when the offer is closed
  offered_again: Size = 0,         // how many spare pieces have gone into later offers
  leftovers_ids: List<Text> = [],  // those offers, oldest first
  inherited: Count? = none,        // if this is such an offer, how many pieces it was given
}
  where if stage is :closed {
    shares.size == requests.size
  } else {
    shares.is_empty() and offered_again == 0
  }

pub Offer is store.Row {
  version = 2

  fn upgrade(take old: OfferV1) -> Offer {
    Offer {
      grower_id: old.grower_id,
      listing: old.listing,
      stage: old.stage,
      requests: old.requests,
      shares: old.shares,
      offered_again: old.offered_again,
      leftovers_ids: if old.leftovers_id is some(id) { [id] } else { [] },
      inherited: old.inherited,
    }
  }
}

// As older releases saved it, with only the latest offer of its leftovers.
data OfferV1 {
  grower_id: Text,
  listing: Listing,
  stage: Stage = :open,
  requests: List<Request> = [],
  shares: List<Share> = [],
  offered_again: Size = 0,
  leftovers_id: Text? = none,
  inherited: Count? = none,
}
  where if stage is :closed {
    shares.size == requests.size
  } else {
    shares.is_empty() and offered_again == 0
  }

pub OfferV1 is store.Row

pub fn Offer.place_of(self, neighbor_id: Str) -> Size? {
  @requests.find_where(request => request.neighbor_id == neighbor_id)
}

pub fn Offer.wants(self) -> List<Size> {
  claim result.size == @requests.size
  claim every place in 0..result.size { result[place] == @requests[place].wanted }

  @requests.map(request => Size(request.wanted))
}

// What each request would get if the offer were closed now.
pub fn Offer.preview(self) -> List<Size> {
  claim dealing.is_fair(@listing.pile, @wants(), result)

  dealing.deal(@listing.pile, @wants())
}

pub fn Offer.fixed_pieces(self) -> List<Size> {
  claim result.size == @shares.size
  claim every place in 0..result.size { result[place] == @shares[place].pieces }

  @shares.map(share => share.pieces)
}

pub fn Offer.share_of(self, neighbor_id: Str) -> Share? { @shares.get(try @place_of(neighbor_id)) }

// Someone who has already asked keeps their place in line.
pub fn Offer.ask(edit self, neighbor_id: Str, wanted: Count) {
  require @stage is :open
  claim @requests.has(Request { neighbor_id, wanted })
  claim @requests.filter(request => request.neighbor_id != neighbor_id)
    == (old @requests).filter(request => request.neighbor_id != neighbor_id)
  claim every place in 0..(old @requests).size {
    @requests[place].neighbor_id == (old @requests)[place].neighbor_id
  }

  if @place_of(neighbor_id) is some(place) {
    @requests[place].wanted = wanted
  } else {
    @requests.push(Request { neighbor_id, wanted })
  }
}

pub fn Offer.cancel(edit self, neighbor_id: Str) {
  require @stage is :open

  @requests.retain(request => request.neighbor_id != neighbor_id)
}

pub fn Offer.closed(self) -> Offer {
  claim dealing.is_fair(@listing.pile, @wants(), result.fixed_pieces())

  Offer { ..self, stage: :closed, shares: @preview().map(pieces => Share { pieces }) }
}

// The pieces that nobody holds, and that haven't been offered again.
pub fn Offer.spare(self) -> Int {
  claim result + @offered_again + @shares.sum(share => share.held()) == @listing.pile

  @listing.pile - @shares.sum(share => share.held()) - @offered_again
}
