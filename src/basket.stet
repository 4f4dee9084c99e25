// Everything that a neighbor has asked for.
import time
import server/backend { Now, Request, ServerZone, User }
import server/members { Members }
import ../share/listing { Listing }
import ./access
import ./account
import ./offer { Offer }
import ./offer_page { Portion, Status }
import ./pickup_day
import ./state { database, State }

pub data Entry {
  key id: Text,
  listing: Listing,
  grower: Text,
  status: Status,
  portion: Portion,
  address: Text?,
  is_on_hold: Bool,  // the viewer's own pickup
}

// The first three lists start with the soonest pickup, and `earlier` with the newest offer.
pub data Basket {
  today: time.Date,
  to_collect: List<Entry> = [],
  on_hold: List<Entry> = [],
  asked_for: List<Entry> = [],
  earlier: List<Entry> = [],
}

const most_earlier = 20

// Whether `entry` has the viewer's own share of the offer that it names.
spec fn is_true_entry(entry: Entry, db: State, viewer_id: Str) -> Bool {
  offer = db.offers.row(entry.id) else return false
  entry.listing == offer.listing
    and entry.portion.neighbor_id == viewer_id
    and (any place in 0..offer.requests.size {
      offer_page.is_true_portion(entry.portion, offer, place, viewer_id)
    })
}

spec fn is_from_disabled(entry: Entry, db: State, accounts: Members) -> Bool {
  db.offers.row(entry.id) is some(offer) and accounts.get(offer.grower_id)?.disabled == true
}

spec fn has_true_entries(basket: Basket, db: State, viewer_id: Str) -> Bool {
  (every entry in basket.to_collect { is_true_entry(entry, db, viewer_id) })
    and (every entry in basket.on_hold { is_true_entry(entry, db, viewer_id) })
    and (every entry in basket.asked_for { is_true_entry(entry, db, viewer_id) })
    and (every entry in basket.earlier { is_true_entry(entry, db, viewer_id) })
}

// Nobody is sent to collect a share that isn't being kept for them, nor to a disabled grower's
// door. And nobody is kept from any other.
spec fn has_true_shelves(basket: Basket, db: State, accounts: Members) -> Bool {
  (every entry in basket.to_collect { entry.portion.pickup_state == :waiting })
    and (every entry in basket.to_collect { not is_from_disabled(entry, db, accounts) })
    and (every entry in basket.on_hold { is_from_disabled(entry, db, accounts) })
}

// These queries don't take `db`, since one that does can't see who is disabled. Each one's first
// two claims carry its proof in privacy.stet over to the export.
export query mine(user: User, request: Request, now: Now, zone: ServerZone) -> Basket {
  claim before basket_for(viewer, db, accounts, _, _) {
    identical(viewer, user) and state.are_from_store(db, accounts)
  }

  claim if succeeds {
    any basket_for(_, _, _, _, _) returned basket { identical(result, basket) }
  }

  claim if succeeds {
    any basket_for(_, db, accounts, _, _) returned _ {
      has_true_entries(result, db, user.id) and has_true_shelves(result, db, accounts)
    }
  }

  accounts = database.members()
  database.read(request, db => basket_for(user, db, accounts, now, zone))
}

export query count_to_collect(user: User, request: Request) -> Int {
  claim before count_for(viewer, db, accounts) {
    identical(viewer, user) and state.are_from_store(db, accounts)
  }

  claim if succeeds {
    any count_for(_, _, _) returned count { result == count }
  }

  accounts = database.members()
  database.read(request, db => count_for(user, db, accounts))
}

pub fn basket_for(user: User, db: State, accounts: Members, now: Now, zone: ServerZone) -> Basket {
  claim succeeds and has_true_entries(result, db, user.id)
  claim succeeds and has_true_shelves(result, db, accounts)

  today = pickup_day.today(now, zone)
  entries = access.asked_for_by(db, user)
    .map(((id, offer)) => describe(db, accounts, user, id, offer, today))
  prove every entry in entries { is_true_entry(entry, db, user.id) }
  arrange(entries, today)
}

fn arrange(take entries: List<Entry>, today: time.Date) -> Basket {
  claim every entry in result.to_collect { entries.has(entry) and entry.portion.is_waiting() }
  claim every entry in result.on_hold { entries.has(entry) and entry.is_on_hold }
  claim every entry in result.to_collect { not entry.is_on_hold }
  claim every entry in result.asked_for { entries.has(entry) }
  claim every entry in result.earlier { entries.has(entry) }

  var basket = Basket { today }
  for entry in take entries {
    if entry.is_on_hold {
      basket.on_hold.push(entry)
    } else if entry.portion.is_waiting() {
      basket.to_collect.push(entry)
    } else if entry.status is :open | :overdue {
      basket.asked_for.push(entry)
    } else if basket.earlier.size < most_earlier {
      basket.earlier.push(entry)
    }
  }

  basket.to_collect.sort_by(entry => entry.listing.day)
  basket.on_hold.sort_by(entry => entry.listing.day)
  basket.asked_for.sort_by(entry => entry.listing.day)
  basket
}

pub fn count_for(user: User, db: State, accounts: Members) -> Int {
  access.asked_for_by(db, user).count(((_, offer)) => offer.is_ready_for(user.id, accounts))
}

fn describe(
  db: State,
  accounts: Members,
  user: User,
  id: Str,
  offer: Offer,
  today: time.Date,
) -> Entry {
  claim result.id == id
  claim if db.offers.row(id) == some(offer) { is_true_entry(result, db, user.id) }

  place = offer.place_of(user.id) else panic("they asked for this")
  portions = offer_page.portions_of(db, user, offer)
  Entry {
    id,
    listing: offer.listing,
    grower: account.name_of(db, offer.grower_id),
    status: offer_page.status_of(offer, today),
    portion: portions[place],
    address: access.address(db, user, id),
    is_on_hold: offer.is_on_hold_for(user.id, accounts),
  }
}
