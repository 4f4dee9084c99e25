// What a neighbor can do about an offer, at each of its stages.
import ../../src/asking
import ../../src/offer_page { OfferPage }
import ./request_form { RequestForm }

pub view NeighborPanel(offer: OfferPage) {
  live mine = offer.portions.first_where(portion => portion.is_mine)

  match offer.status {
    :open => <RequestForm offer={offer} asked={@mine?.wanted} key={@mine?.wanted else 0}/>
    :overdue => {
      <h2>"The pickup day has passed"</h2>
      <p>"This offer is on hold until {offer.grower} chooses a new day or withdraws it."</p>
    }
  }
  if @mine is not none {
    <button class="ghost" on.click={await Server.asking.cancel(offer.id)}>
      "Cancel my request"
    </button>
  }
}
