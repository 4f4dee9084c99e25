// The board, which lists the offers that are taking requests.
import time
import server/backend { Now, ServerZone, User }
import ../share/dealing
import ../share/listing { Listing }
import ./access
import ./account
import ./offer { Offer }
import ./pickup_day
import ./state { State }

// What an offer holds for the person who's looking, as things stand.
pub type Prospect = own_offer | asked(pieces: Size, wanted: Size) | could_get(pieces: Size)

pub data Card { key id: Text, listing: Listing, grower: Text, askers: Size, prospect: Prospect }
pub data Board { today: time.Date, cards: List<Card> }

// Whether `card` tells a viewer who has asked what the deal would give them.
spec fn is_true_card(card: Card, db: State, viewer_id: Str) -> Bool {
  offer = db.offers.row(card.id) else return false
  if card.listing != offer.listing { return false }

  :asked(pieces, wanted) = card.prospect
    else return offer.grower_id == viewer_id
      or (every request in offer.requests { request.neighbor_id != viewer_id })

  any place, request in offer.requests {
    request.neighbor_id == viewer_id
      and wanted == request.wanted
      and pieces == offer.preview()[place]
  }
}

export query list(user: User, db: State, now: Now, zone: ServerZone) -> Board {
  claim succeeds and (every card in result.cards { is_true_card(card, db, user.id) })

  today = pickup_day.today(now, zone)
  cards = access.board(db, today).map(((id, offer)) => Card {
    id,
    listing: offer.listing,
    grower: account.name_of(db, offer.grower_id),
    askers: offer.requests.size,
    prospect: prospect_of(user, offer),
  })

  Board { today, cards }
}

fn prospect_of(user: User, offer: Offer) -> Prospect {
  if access.is_grower(user, offer) { return :own_offer }
  if offer.place_of(user.id) is some(place) {
    return :asked(offer.preview()[place], offer.requests[place].wanted)
  }

  // The most that a newcomer can get is what they'd be dealt if they asked for the whole pile.
  var wants = offer.wants()
  wants.push(offer.listing.pile)
  :could_get(dealing.deal(offer.listing.pile, wants)[wants.size - 1])
}
