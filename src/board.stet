// The board, which lists the offers that are taking requests.
import time
import server/backend { Now, ServerZone, User }
import ../share/listing { Listing }
import ./access
import ./account
import ./pickup_day
import ./state { State }

pub data Card { key id: Text, listing: Listing, grower: Text }
pub data Board { today: time.Date, cards: List<Card> }

export query list(_user: User, db: State, now: Now, zone: ServerZone) -> Board {
  today = pickup_day.today(now, zone)
  cards = access.board(db, today).map(((id, offer)) => Card {
    id,
    listing: offer.listing,
    grower: account.name_of(db, offer.grower_id),
  })

  Board { today, cards }
}
