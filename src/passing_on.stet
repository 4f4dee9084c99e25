// A closed offer's spare pieces go to those already in its line who wanted more.
import calls { Seen }
import server/backend { ServerZone, Tx, User }
import server/members { Members }
import ./access
import ./account
import ./notices
import ./offer { Offer }
import ./pickup_day
import ./state { database, State }

pub data Gain { key neighbor_id: Text, name: Text, pieces: Size }

// What a grower agrees to when they pass pieces on. It lists those who gain, in the line's order.
pub data Passing { id: Text, gains: List<Gain> }

fn Passing.new(db: State, id: Str, offer: Offer, gains: [Size]) -> Passing {
  everyone = List.filled_by(gains.size, place => {
    neighbor_id = offer.requests[place].neighbor_id
    Gain { neighbor_id, name: account.name_of(db, neighbor_id), pieces: gains[place] }
  })

  Passing { id, gains: everyone.filter(gain => gain.pieces > 0) }
}

// This isn't part of the offer's page, since a query that takes `db` can't see who is disabled.
export query preview(user: User, id: Text) -> Passing {
  preview_for(user, database.state(), database.members(), id)
}

pub fn preview_for(user: User, db: State, accounts: Members, id: Str) -> Passing {
  offer = access.offer(db, user, id, :pass_on)
  Passing(db, id, offer, offer.gains(accounts))
}

export mutation pass_on(
  user: User,
  edit db: State,
  edit tx: Tx,
  zone: ServerZone,
  seen: Seen<Passing>,
) {
  id = seen.value.id
  offer = access.offer(db, user, id, :pass_on)
  if offer.listing.day < pickup_day.today(tx.now, zone) {
    fail calls.invalid("The pickup day has passed. Choose a new one before you pass pieces on.")
  }

  gains = offer.gains(tx.members)
  passing = Passing(db, id, offer, gains)
  if passing.gains.is_empty() {
    fail calls.invalid("Nobody would get a piece, so there's nothing to pass on.")
  }

  seen.check_unchanged(
    passing,
    message: "Who would get what has just changed. Look it over, and try again.",
  )
  db.offers.put(id, offer.with_gains(gains))
  for gain in passing.gains { notices.tell(edit tx, id, gain.neighbor_id) }
}

// "No more for me", and taking that back.
export mutation set_wants_no_more(user: User, edit db: State, id: Text, wants_no_more: Bool) {
  var offer = access.offer(db, user, id, :decline_more)
  place = offer.place_of(user.id) else fail calls.not_found("You aren't in line for this offer.")
  if wants_no_more and offer.shares[place].held() >= offer.requests[place].wanted {
    fail calls.invalid("You already have all that you asked for.")
  }

  offer.shares[place].wants_no_more = wants_no_more
  db.offers.put(id, offer)
}
