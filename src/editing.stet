// The form for editing an offer. This is a part and not a module, so that its exports keep the
// addresses under growing/ that an open tab calls.
part of growing

export query details_of(user: User, db: State, id: Text) -> Details {
  saved_details(db, user, id, access.offer(db, user, id, :update))
}

pub fn saved_details(db: State, user: User, id: Str, offer: Offer) -> Details {
  address = access.address(db, user, id) else panic("every offer has an address")
  Details { listing: offer.listing, address }
}

spec fn differs_only_in_missed_moves(was: Offer, now: Offer) -> Bool {
  now.shares.size == was.shares.size
    and now == Offer { ..was, shares: now.shares }
    and (every place, share in was.shares {
      Share { ..now.shares[place], has_missed_move: false }
        == Share { ..share, has_missed_move: false }
    })
}

// With `moves_leftovers`, a new address also goes to the leftovers that had the old one.
export mutation update(
  user: User,
  edit db: State,
  edit tx: Tx,
  zone: ServerZone,
  id: Text,
  change: Edit<Details>,
  moves_leftovers: Bool = false,
) -> Details {
  // Everyone sees the offer, so it gets just the listing that was typed, and none of the address.
  claim if succeeds {
    (old db).offers.row(id) is some(was)
      and db.offers.row(id) is some(now)
      and differs_only_in_missed_moves(Offer { ..was, listing: result.listing }, now)
  }

  claim if succeeds { access.address(db, user, id) == result.address }

  // At most an address reaches any other offer.
  claim every other: Text {
    if succeeds and other != id and (old db).offers.row(other) is some(was) {
      db.offers.row(other) is some(now) and differs_only_in_missed_moves(was, now)
    }
  }

  // That takes the box, and an offer that had exactly the old address and isn't withdrawn.
  claim every other: Text {
    if succeeds and other != id and db.addresses.row(other) != (old db).addresses.row(other) {
      moves_leftovers
        and (old db).offers.row(other)?.stage != :withdrawn
        and access.address(old db, user, other) == access.address(old db, user, id)
        and db.addresses.row(other) == db.addresses.row(id)
    }
  }

  // A closed offer's count only changes by a correction.
  claim if succeeds and (old db).offers.row(id) is some(was) and was.stage is :closed {
    result.listing.pile == was.listing.pile
  }

  claim every seen: Details {
    every typed: Details {
      if succeeds and identical(change, Edit.of(seen, typed)) { result == typed }
    }
  }

  offer = access.offer(db, user, id, :update)
  saved = saved_details(db, user, id, offer)
  details = change.over(saved)
  check_commitments(offer, details.listing)
  (day, today) = (details.listing.day, pickup_day.today(tx.now, zone))
  if day != offer.listing.day {
    pickup_day.check(db, user, day, today, "listing.day", moved_from: offer.listing.day)
  }

  is_readdressed = details.address != saved.address
  var reached_ids = List<Text>()
  if is_readdressed and moves_leftovers {
    reached_ids = leftovers.ids_at(db, user, id, saved.address)
  }

  reached_ids.push(id)

  db.offers.put(id, Offer { ..offer, listing: details.listing })
  if is_readdressed { set_addresses(edit db, user, reached_ids, details.address) }
  if has_pickup_moved(saved, details) {
    note_moves(edit db.offers, reached_ids)
    notices.tell_of_moves(edit tx, db.offers.get_all(reached_ids), today)
  }

  details
}

fn set_addresses(edit db: State, grower: User, ids: [Text], address: Address) {
  claim identical(db, State { ..old db, addresses: db.addresses })

  spot = Private(grower.id, PickupSpot { address })
  for done, id in ids {
    invariant every key: Text {
      db.addresses.row(key)
        == (if ids[..done].has(key) { some(spot) } else { (old db).addresses.row(key) })
    }

    db.addresses.put(id, spot)
  }
}

// This doesn't queue the mail too, since the proof in privacy.stet can't follow a loop that does
// both.
fn note_moves(edit offers: Offers, ids: [Text]) {
  for id in ids {
    invariant every key: Text {
      if (old offers).row(key) is some(was) {
        offers.row(key) is some(now) and differs_only_in_missed_moves(was, now)
      } else {
        offers.row(key) is none
      }
    }

    offer = offers.get(id) else panic("offers are never deleted")
    offers.put(id, offer.moved())
  }
}

fn has_pickup_moved(was: Details, now: Details) -> Bool {
  now.listing.day != was.listing.day
    or now.listing.hours != was.listing.hours
    or now.listing.area != was.listing.area
    or now.address != was.address
}

// Refuses an edit to anything that the neighbors are counting on.
fn check_commitments(offer: Offer, edited: Listing) {
  if edited.produce != offer.listing.produce and not offer.requests.is_empty() {
    fail calls.invalid(
      "Neighbors have asked for “{offer.listing.produce}”, so it has to stay that.",
      field: "listing.produce",
    )
  }

  if edited.pile != offer.listing.pile and offer.stage is :closed {
    fail calls.invalid(
      "The shares are fixed, so the count has to stay {offer.listing.pile} here. Correct it on the offer's screen.",
      field: "listing.pile",
    )
  }

  if offer.inherited is some(inherited) and edited.pile > inherited {
    fail calls.invalid(
      "The leftovers came to {wording.pieces(inherited)}. Post any more as a new offer.",
      field: "listing.pile",
    )
  }
}
