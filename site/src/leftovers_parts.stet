// Offering a closed offer's spare pieces again, and finding them afterward.
import calls
import router
import ../../share/wording
import ../../src/leftovers
import ../../src/offer_page { OfferPage }
import ./layout { Field }

pub view LeftoversForm(offer: OfferPage) {
  live decision = calls.deciding_on(offer.spare)

  <hr/>
  <h2>"{wording.pieces(offer.spare)} to spare"</h2>
  <form
    on.submit={
      id = await Server.leftovers.offer_again(offer.id, @decision.seen, form)
      router.push("/offers/{id}")
    }
  >
    <Field
      label="Pickup day for the leftovers"
      name="day"
      type="date"
      value="{max(offer.today, offer.listing.day)}"
      required
    />
    <button class="primary">"Offer the leftovers"</button>
  </form>
}

pub view LeftoversLinks(offer: OfferPage) {
  if offer.leftovers.is_empty() { return }

  <p>
    "{wording.pieces(offer.offered_again)} went back on the board. "
    for place, leftovers in offer.leftovers {
      if place > 0 { " · " }
      <a href="/offers/{leftovers.id}">
        if offer.leftovers.size == 1 {
          "See the leftovers"
        } else {
          "See the offer of {leftovers.pile}"
        }
      </a>
    }
  </p>
}
