// What a grower does with an offer.
import calls { Edit, Seen }
import time
import server/backend { ServerZone, Tx, User }
import server/private_rows { Private }
import ../share/listing { Address, Count, Listing }
import ../share/wording
import ./access
import ./notices
import ./offer { Offer, Share }
import ./offer_page { Deal }
import ./pickup_day
import ./state { Offers, PickupSpot, State }

// All that a grower types about an offer.
pub data Details { listing: Listing, address: Address }

// Returns the new offer's id.
export mutation post(
  user: User,
  edit db: State,
  edit tx: Tx,
  zone: ServerZone,
  details: Details,
) -> Text {
  // Everyone sees the offer, so it has just the listing that was typed, and none of the address.
  claim if succeeds {
    db.offers.row(result) == some(Offer { grower_id: user.id, listing: details.listing })
  }

  pickup_day.check(db, user, details.listing.day, pickup_day.today(tx.now, zone), "listing.day")
  add_offer(edit db, edit tx, user, details)
}

pub fn add_offer(
  edit db: State,
  edit tx: Tx,
  grower: User,
  details: Details,
  inherited: Count? = none,
) -> Text {
  id = tx.new_id()
  db.offers.insert(id, Offer { grower_id: grower.id, listing: details.listing, inherited })
  db.addresses.insert(id, Private(grower.id, PickupSpot { address: details.address }))
  id
}

export query details_of(user: User, db: State, id: Text) -> Details {
  saved_details(db, user, id, access.offer(db, user, id, :update))
}

pub fn saved_details(db: State, user: User, id: Str, offer: Offer) -> Details {
  address = access.address(db, user, id) else panic("every offer has an address")
  Details { listing: offer.listing, address }
}

// Whether the two differ at most in who has missed a move.
spec fn is_same_offer(was: Offer, now: Offer) -> Bool {
  now.shares.size == was.shares.size
    and now == Offer { ..was, shares: now.shares }
    and (every place, share in was.shares {
      Share { ..now.shares[place], has_missed_move: false }
        == Share { ..share, has_missed_move: false }
    })
}

// With `moves_leftovers`, a new address also goes to the leftovers that had the old one.
export mutation update(
  user: User,
  edit db: State,
  edit tx: Tx,
  zone: ServerZone,
  id: Text,
  change: Edit<Details>,
  moves_leftovers: Bool = false,
) -> Details {
  // Everyone sees the offer, so it gets just the listing that was typed, and none of the address.
  claim if succeeds {
    (old db).offers.row(id) is some(was)
      and db.offers.row(id) is some(now)
      and is_same_offer(Offer { ..was, listing: result.listing }, now)
  }

  claim if succeeds { access.address(db, user, id) == result.address }

  // At most an address reaches any other offer.
  claim every other: Text {
    if succeeds and other != id and (old db).offers.row(other) is some(was) {
      db.offers.row(other) is some(now) and is_same_offer(was, now)
    }
  }

  // That takes the box, and an offer that had exactly the old address and isn't withdrawn.
  claim every other: Text {
    if succeeds and other != id and db.addresses.row(other) != (old db).addresses.row(other) {
      moves_leftovers
        and (old db).offers.row(other)?.stage != :withdrawn
        and access.address(old db, user, other) == access.address(old db, user, id)
        and db.addresses.row(other) == db.addresses.row(id)
    }
  }

  // A closed offer's count only changes by a correction.
  claim if succeeds and (old db).offers.row(id) is some(was) and was.stage is :closed {
    result.listing.pile == was.listing.pile
  }

  claim every seen: Details {
    every typed: Details {
      if succeeds and identical(change, Edit.of(seen, typed)) { result == typed }
    }
  }

  today = pickup_day.today(tx.now, zone)
  (details, moved_ids) = save_edit(user, edit db, today, id, change, moves_leftovers)
  notices.tell_of_moves(edit tx, db.offers.get_all(moved_ids), today)
  details
}

// Returns what was saved, and the ids of the offers whose pickup that has moved.
pub fn save_edit(
  user: User,
  edit db: State,
  today: time.Date,
  id: Str,
  change: Edit<Details>,
  moves_leftovers: Bool,
) -> (Details, List<Text>) {
  offer = access.offer(db, user, id, :update)
  saved = saved_details(db, user, id, offer)
  details = change.over(saved)
  check_commitments(offer, details.listing)
  if details.listing.day != offer.listing.day {
    pickup_day.check(
      db,
      user,
      details.listing.day,
      today,
      "listing.day",
      moved_from: offer.listing.day,
    )
  }

  var moved_ids = List<Text>()
  if moves_leftovers and details.address != saved.address {
    moved_ids = leftovers_at(db, user, id, saved.address)
  }

  if has_pickup_moved(saved, details) { moved_ids.push(id) }  // A new address is a move.
  db.offers.put(id, Offer { ..offer, listing: details.listing })
  set_addresses(edit db, user, moved_ids, details.address)
  note_moves(edit db.offers, moved_ids)
  (details, moved_ids)
}

fn set_addresses(edit db: State, grower: User, ids: [Text], address: Address) {
  claim identical(db, State { ..old db, addresses: db.addresses })

  spot = Private(grower.id, PickupSpot { address })
  for done, id in ids {
    invariant every key: Text {
      db.addresses.row(key)
        == (if ids[..done].has(key) { some(spot) } else { (old db).addresses.row(key) })
    }

    db.addresses.put(id, spot)
  }
}

fn note_moves(edit offers: Offers, ids: [Text]) {
  for id in ids {
    invariant every key: Text {
      if (old offers).row(key) is some(was) {
        offers.row(key) is some(now) and is_same_offer(was, now)
      } else {
        offers.row(key) is none
      }
    }

    offer = offers.get(id) else panic("offers are never deleted")
    offers.put(id, offer.moved())
  }
}

// The ids of an offer's leftovers, and of theirs, that are at `address` and can still be edited.
fn leftovers_at(db: State, grower: User, id: Str, address: Str) -> List<Text> {
  claim every key in result {
    db.offers.row(key) is some(leftovers)
      and leftovers.grower_id == grower.id
      and leftovers.stage is not :withdrawn
      and access.address(db, grower, key) == address
  }

  access.editable_leftovers(db.offers, grower, id)
    .map(key => (key, access.address(db, grower, key)))
    .filter(((_, theirs)) => theirs == address)
    .map(((key, _)) => key)
}

fn has_pickup_moved(was: Details, now: Details) -> Bool {
  now.listing.day != was.listing.day
    or now.listing.hours != was.listing.hours
    or now.listing.area != was.listing.area
    or now.address != was.address
}

// Refuses an edit to anything that the neighbors are counting on.
fn check_commitments(offer: Offer, edited: Listing) {
  if edited.produce != offer.listing.produce and not offer.requests.is_empty() {
    fail calls.invalid(
      "Neighbors have asked for “{offer.listing.produce}”, so it has to stay that.",
      field: "listing.produce",
    )
  }

  if edited.pile != offer.listing.pile and offer.stage is :closed {
    fail calls.invalid(
      "The shares are fixed, so the count has to stay {offer.listing.pile} here. Correct it on the offer's screen.",
      field: "listing.pile",
    )
  }

  if offer.inherited is some(inherited) and edited.pile > inherited {
    fail calls.invalid(
      "The leftovers came to {wording.pieces(inherited)}. Post any more as a new offer.",
      field: "listing.pile",
    )
  }
}

export mutation withdraw(user: User, edit db: State, edit tx: Tx, id: Text) {
  withdraw_offer(edit db, edit tx, id, access.offer(db, user, id, :withdraw))
}

pub fn withdraw_offer(edit db: State, edit tx: Tx, id: Str, offer: Offer) {
  db.offers.put(id, Offer { ..offer, stage: :withdrawn })
  notices.tell_everyone(edit tx, id, offer)
}

export mutation close(user: User, edit db: State, edit tx: Tx, zone: ServerZone, seen: Seen<Deal>) {
  claim succeeds
    == ((old db).offers.row(seen.value.id) is some(was)
      and was.stage is :open
      and was.grower_id == user.id
      and was.listing.day >= zone.to_local(old tx.now).date
      and not was.requests.is_empty()
      and seen.value == Deal(seen.value.id, was))

  // It fixes the shares that the grower was looking at, for the same people.
  claim if succeeds {
    db.offers.row(seen.value.id) is some(closed)
      and closed.stage is :closed
      and closed.requests.map(request => request.neighbor_id) == seen.value.neighbor_ids
      and closed.shares == seen.value.pieces.map(pieces => Share { pieces, pickup: :waiting })
  }

  claim db.offers.differs_only_at(old db.offers, seen.value.id)

  id = seen.value.id
  offer = access.offer(db, user, id, :close)
  if offer.listing.has_day_passed(pickup_day.today(tx.now, zone)) {
    fail calls.invalid("The pickup day has passed. Choose a new one before you close.")
  }

  if offer.requests.is_empty() {
    fail calls.invalid("Nobody is asking, so there are no shares to fix.")
  }

  seen.check_unchanged(
    Deal(id, offer),
    message: "The shares have just changed. Look them over, and close again.",
  )
  db.offers.put(id, offer.closed())
  notices.tell_everyone(edit tx, id, offer)
}
