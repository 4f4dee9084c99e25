// Asking for a share, with a forecast that follows what's typed.
import calls
import ../../share/dealing
import ../../share/listing { Count }
import ../../src/asking
import ../../src/offer_page { OfferPage }
import ./layout { Field }

pub view RequestForm(offer: OfferPage, asked: Size?) {
  var wanted: Count? = Count.of(asked else 0)
  live decision = calls.deciding_on(offer.terms)

  <h2>
    if asked is some(count) { "You've asked for up to {count}" } else { "Would you like some?" }
  </h2>
  <form on.submit={await Server.asking.ask(@decision.seen, form)}>
    <Field
      label="The most you can use"
      name="wanted"
      inputmode="numeric"
      value={edit @wanted}
      required
    />
    <p class="forecast" role="status">
      if @wanted is some(count) {
        {forecast(offer, count)}
      } else {
        "Type a number to see what you'd get."
      }
    </p>
    <button class.primary={(@wanted else 0) != (asked else -1)}>
      if asked is none { "Ask for a share" } else { "Change my request" }
    </button>
  </form>
  <small class="muted">"Your share can go up or down until {offer.grower} closes the offer."</small>
}

fn forecast(offer: OfferPage, wanted: Count) -> Text {
  var wants = offer.portions.map(portion => portion.wanted)
  place = offer.portions.find_where(portion => portion.is_mine) else wants.size
  if place < wants.size { wants[place] = wanted } else { wants.push(wanted) }

  pieces = dealing.deal(offer.listing.pile, wants)[place]
  if pieces == 0 {
    return "As things stand, the pile runs out before your turn."
  }

  if pieces == wanted {
    return "As things stand, you'd get the {wanted} that you want."
  }

  "As things stand, you'd get {pieces} of the {wanted}."
}
