// Everything that a grower has offered.
import fields
import time
import server/backend { Now, ServerZone, User }
import ../share/listing { Crop }
import ./access
import ./offer_page { Status }
import ./pickup_day
import ./state { State }

pub data Harvest {
  key id: Text,
  produce: Text,
  crop: Crop,
  day: time.Date,
  status: Status,
  pile: Int,
  requests: Int,
  pickups_to_go: Int,
  pieces_collected: Int,
}

pub Harvest is fields.Fields

export query mine(user: User, db: State, now: Now, zone: ServerZone) -> List<Harvest> {
  today = pickup_day.today(now, zone)
  access.grown_by(db, user).map(((id, offer)) => Harvest {
    id,
    produce: offer.listing.produce,
    crop: offer.listing.crop,
    day: offer.listing.day,
    status: offer_page.status_of(offer, today),
    pile: offer.listing.pile,
    requests: offer.requests.size,
    pickups_to_go: offer.shares.count(share => share.is_waiting()),
    pieces_collected: offer.shares.sum(share => share.collected()),
  })
}
