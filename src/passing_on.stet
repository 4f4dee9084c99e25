// A closed offer's spare pieces go to those already in its line who wanted more.
import calls { Seen }
import server/backend { ServerZone, Tx, User }
import server/members { Members }
import ./access
import ./account
import ./notices
import ./offer { Offer, Share }
import ./pickup_day
import ./state { database, State }

pub data Gain { key neighbor_id: Text, name: Text, pieces: Size }

// What a grower agrees to when they pass pieces on. It lists those who gain, in the line's order.
pub data Passing { id: Text, gains: List<Gain> }

fn Passing.new(db: State, id: Str, offer: Offer, gains: [Size]) -> Passing {
  everyone = List.filled_by(gains.size, place => {
    neighbor_id = offer.requests[place].neighbor_id
    Gain { neighbor_id, name: account.name_of(db, neighbor_id), pieces: gains[place] }
  })

  Passing { id, gains: everyone.filter(gain => gain.pieces > 0) }
}

// This isn't part of the offer's page, since a query that takes `db` can't see who is disabled.
export query preview(user: User, id: Text) -> Passing {
  // These two carry the proof in privacy.stet over to this export.
  claim before preview_for(viewer, db, accounts, _) {
    identical(viewer, user) and state.are_from_store(db, accounts)
  }

  claim if succeeds {
    any preview_for(_, _, _, _) returned passing { identical(result, passing) }
  }

  preview_for(user, database.state(), database.members(), id)
}

pub fn preview_for(user: User, db: State, accounts: Members, id: Str) -> Passing {
  offer = access.offer(db, user, id, :pass_on)
  Passing(db, id, offer, offer.gains(accounts))
}

// Whether each person's share grew by just what `passing` lists for them.
spec fn is_as_shown(passing: Passing, was: Offer, now: Offer) -> Bool {
  now.shares.size == was.shares.size
    and (every gain in passing.gains {
      any place, share in was.shares {
        was.requests[place].neighbor_id == gain.neighbor_id
          and now.shares[place].passed_on == share.passed_on + gain.pieces
      }
    })
    and (every place, share in was.shares {
      now.shares[place] == share
        or (any gain in passing.gains {
          was.requests[place].neighbor_id == gain.neighbor_id
            and now.shares[place].passed_on == share.passed_on + gain.pieces
        })
    })
}

spec fn has_taker(offer: Offer, accounts: Members) -> Bool {
  any place, share in offer.shares {
    share.dealt + share.passed_on < offer.requests[place].wanted
      and share.pickup_state is not :released
      and not share.wants_no_more
      and accounts.get(offer.requests[place].neighbor_id)?.disabled != true
  }
}

export mutation pass_on(
  user: User,
  edit db: State,
  edit tx: Tx,
  zone: ServerZone,
  seen: Seen<Passing>,
) {
  // It can't be refused for any other reason.
  claim succeeds
    == ((old db).offers.row(seen.value.id) is some(was)
      and was.stage is :closed
      and was.grower_id == user.id
      and was.listing.day >= zone.to_local(old tx.now).date
      and not seen.value.gains.is_empty()
      and seen.value == Passing(old db, seen.value.id, was, was.gains(old tx.members)))

  // It does what the grower was shown, and leaves no piece spare that someone would have taken.
  claim if succeeds {
    (old db).offers.row(seen.value.id) is some(was)
      and db.offers.row(seen.value.id) is some(now)
      and is_as_shown(seen.value, was, now)
      and (now.spare() == 0 or not has_taker(now, old tx.members))
  }

  claim db.offers.differs_only_at(old db.offers, seen.value.id)

  id = seen.value.id
  offer = access.offer(db, user, id, :pass_on)
  if offer.listing.has_day_passed(pickup_day.today(tx.now, zone)) {
    fail calls.invalid("The pickup day has passed. Choose a new one before you pass pieces on.")
  }

  gains = offer.gains(tx.members)
  passing = Passing(db, id, offer, gains)
  if passing.gains.is_empty() {
    fail calls.invalid("Nobody would get a piece, so there's nothing to pass on.")
  }

  seen.check_unchanged(
    passing,
    message: "Who would get what has just changed. Look it over, and try again.",
  )
  db.offers.put(id, offer.with_gains(gains))
  for gain in passing.gains { notices.tell_of_share(edit tx, id, gain.neighbor_id) }
}

// "No more for me", and taking that back.
export mutation set_wants_no_more(user: User, edit db: State, id: Text, wants_no_more: Bool) {
  // Everyone's pieces and pickups are left alone.
  claim if succeeds {
    (old db).offers.row(id) is some(was)
      and db.offers.row(id) is some(now)
      and now.share_of(user.id)?.wants_no_more == wants_no_more
      and (every place, share in was.shares {
        now.shares[place] == Share { ..share, wants_no_more: now.shares[place].wants_no_more }
      })
  }

  var offer = access.offer(db, user, id, :decline_more)
  place = offer.place_of(user.id) else fail calls.not_found("You aren't in line for this offer.")
  if wants_no_more and offer.shares[place].held() >= offer.requests[place].wanted {
    fail calls.invalid("You already have all that you asked for.")
  }

  offer.shares[place].wants_no_more = wants_no_more
  db.offers.put(id, offer)
}
