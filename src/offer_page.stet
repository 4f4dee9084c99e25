// One offer, as its screen shows it to one person.
import json { Json }
import time
import server/backend { Now, Request, ServerZone, User }
import server/members { Members }
import ../share/listing { Count, Listing }
import ./access
import ./account
import ./offer { Pickup, Offer, PickupState, Share }
import ./pickup_day
import ./state { database, State }

// An offer is overdue if its pickup day ended while it was still open, and finished once no
// share is waiting to be collected.
pub type Status = open | overdue | closed | finished | withdrawn

// One neighbor's request and share, in the words of offer.stet. Until the offer is closed, `dealt`
// is what they would get. They only have a pickup once it's closed, and if they've been given a
// piece.
pub data Portion {
  key neighbor_id: Text,
  name: Text,
  wanted: Size,
  dealt: Size,
  shown: Size,  // the number on their row: what they hold, or if that's none, what was released
  pickup_state: PickupState? = none,
  latest_pickup: Pickup = Pickup {},
  wants_no_more: Bool = false,
  is_mine: Bool,
}

// A tab that was opened before these fields were renamed still reads the old names.
pub Portion is Json {
  shown as "pieces"
  pickup_state as "pickup"
  latest_pickup as "batch"
}

pub fn Portion.is_waiting(self) -> Bool { @latest_pickup.pieces > 0 and @pickup_state == :waiting }

// Whether `portion` tells the viewer the truth about the request at `place`. It has the fixed share
// if the offer is closed, and otherwise what the deal would give.
pub spec fn is_true_portion(portion: Portion, offer: Offer, place: Size, viewer_id: Str) -> Bool {
  request = offer.requests.get(place) else return false
  has_right_share = if offer.stage is :closed {
    share = offer.shares[place]
    total = share.dealt + share.passed_on
    is_partly_released = share.pickup_state is :released and share.collected_before > 0
    portion.dealt == share.dealt
      and portion.shown == (if is_partly_released { share.collected_before } else { total })
      and portion.pickup_state == (if total > 0 { some(share.pickup_state) } else { none })
      and portion.latest_pickup.collected_before == share.collected_before
      and portion.latest_pickup.pieces == total - share.collected_before
      and portion.wants_no_more == share.wants_no_more
  } else {
    portion.dealt == offer.preview()[place]
      and portion.shown == portion.dealt
      and portion.pickup_state is none
      and portion.latest_pickup == Pickup {}
      and not portion.wants_no_more
  }

  has_right_share
    and portion.neighbor_id == request.neighbor_id
    and portion.wanted == request.wanted
    and portion.is_mine == (request.neighbor_id == viewer_id)
}

// What a neighbor agrees to when they ask.
pub data Terms { id: Text, produce: Text, day: time.Date, hours: Text, area: Text }

pub fn Terms.new(id: Str, offer: Offer) -> Terms {
  Listing { produce, day, hours, area, .. } = offer.listing
  Terms { id, produce, day, hours, area }
}

// What a grower agrees to when they close.
pub data Deal { id: Text, neighbor_ids: List<Text>, pieces: List<Size> }

pub fn Deal.new(id: Str, offer: Offer) -> Deal {
  neighbor_ids = offer.requests.map(request => request.neighbor_id)
  Deal { id, neighbor_ids, pieces: offer.dealt() }
}

// A later offer that some of this one's spare pieces went into.
pub data Leftovers { key id: Text, pile: Count }

pub data OfferPage {
  key id: Text,
  listing: Listing,
  pile_at_closing: Count,  // Until the offer is closed, this is the listing's.
  grower: Text,
  is_mine: Bool,
  may_withdraw: Bool,
  status: Status,
  today: time.Date,
  terms: Terms,
  portions: List<Portion>,
  deal: Deal,
  spare: Int,
  offered_again: Size,
  leftovers: List<Leftovers>,  // oldest first
  address: Text?,
  is_on_hold: Bool,  // the viewer's own pickup
}

// Whether `page` has the offer's counts and leftovers, and a true portion for each request.
spec fn has_true_shares(page: OfferPage, offer: Offer, viewer_id: Str) -> Bool {
  page.listing == offer.listing
    and page.pile_at_closing == (offer.corrected_from else offer.listing.pile)
    and page.portions.size == offer.requests.size
    and (every place in 0..offer.requests.size {
      is_true_portion(page.portions[place], offer, place, viewer_id)
    })
    and page.offered_again == offer.offered_again
    and page.leftovers.map(leftovers => leftovers.id) == offer.leftovers_ids
    and page.spare + offer.offered_again + offer.shares.sum(share => share.held())
      == offer.listing.pile
}

spec fn has_true_hold(page: OfferPage, offer: Offer, accounts: Members, viewer_id: Str) -> Bool {
  page.is_on_hold
    == (accounts.get(offer.grower_id)?.disabled == true
      and offer.share_of(viewer_id) is some(share)
      and share.pickup_state is :waiting
      and share.dealt + share.passed_on > share.collected_before)
}

// Whether the deal that the grower sends back to close the offer is the one that their screen
// draws.
spec fn has_drawn_deal(page: OfferPage) -> Bool {
  page.deal.id == page.id
    and page.deal.neighbor_ids == page.portions.map(portion => portion.neighbor_id)
    and page.deal.pieces == page.portions.map(portion => portion.shown)
}

// This doesn't take `db`, since a query that does can't see who is disabled.
export query get(user: User, request: Request, now: Now, zone: ServerZone, id: Text) -> OfferPage {
  // These two carry the proof in privacy.stet over to this export.
  claim before page_for(viewer, db, accounts, _, _, _) {
    identical(viewer, user) and state.are_from_store(db, accounts)
  }

  claim if succeeds {
    any page_for(_, _, _, _, _, _) returned page { identical(result, page) }
  }

  claim if succeeds {
    any page_for(_, db, accounts, _, _, _) returned _ {
      db.offers.row(id) is some(offer)
        and result.id == id
        and has_true_shares(result, offer, user.id)
        and has_true_hold(result, offer, accounts, user.id)
        and (offer.stage is not :open or has_drawn_deal(result))
    }
  }

  accounts = database.members()
  database.read(request, db => page_for(user, db, accounts, now, zone, id))
}

pub fn page_for(
  user: User,
  db: State,
  accounts: Members,
  now: Now,
  zone: ServerZone,
  id: Str,
) -> OfferPage {
  claim succeeds == (db.offers.row(id) is not none)
  claim if succeeds and db.offers.row(id) is some(offer) {
    result.id == id and has_true_shares(result, offer, user.id)
  }

  claim if succeeds and db.offers.row(id) is some(offer) {
    has_true_hold(result, offer, accounts, user.id)
  }

  claim if succeeds and db.offers.row(id)?.stage == :open { has_drawn_deal(result) }

  today = pickup_day.today(now, zone)
  offer = access.offer(db, user, id, :read)
  OfferPage {
    id,
    listing: offer.listing,
    pile_at_closing: offer.pile_at_closing(),
    grower: account.name_of(db, offer.grower_id),
    is_mine: access.is_grower(user, offer),
    may_withdraw: access.may(user, offer, :withdraw),
    status: status_of(offer, today),
    today,
    terms: Terms(id, offer),
    portions: portions_of(db, user, offer),
    deal: Deal(id, offer),
    spare: offer.spare(),
    offered_again: offer.offered_again,
    leftovers: offer.leftovers_ids.map(leftovers_id => Leftovers {
      id: leftovers_id,
      pile: db.offers.get(leftovers_id)?.listing.pile else panic("offers are never deleted"),
    }),
    address: access.address(db, user, id),
    is_on_hold: offer.is_on_hold_for(user.id, accounts),
  }
}

pub fn status_of(offer: Offer, today: time.Date) -> Status {
  match offer.stage {
    :open => if offer.listing.has_day_passed(today) { :overdue } else { :open }
    :closed => if offer.shares.any(share => share.is_waiting()) { :closed } else { :finished }
    :withdrawn => :withdrawn
  }
}

pub fn portions_of(db: State, user: User, offer: Offer) -> List<Portion> {
  claim result.size == offer.requests.size
  claim every place in 0..result.size { is_true_portion(result[place], offer, place, user.id) }

  dealt = offer.dealt()
  var portions = List<Portion>()
  for place, request in offer.requests {
    portion = Portion {
      neighbor_id: request.neighbor_id,
      name: account.name_of(db, request.neighbor_id),
      wanted: request.wanted,
      dealt: dealt[place],
      shown: dealt[place],
      is_mine: request.neighbor_id == user.id,
    }

    portions.push(
      if offer.stage is :closed { portion.with_share(offer.shares[place]) } else { portion }
    )
  }

  portions
}

fn Portion.with_share(self, share: Share) -> Portion {
  Portion {
    ..self,
    shown: if share.held() > 0 { share.held() } else { share.total() },
    pickup_state: if share.total() > 0 { some(share.pickup_state) } else { none },
    latest_pickup: share.latest_pickup(),
    wants_no_more: share.wants_no_more,
  }
}
