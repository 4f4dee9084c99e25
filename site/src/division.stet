// Who gets what.
import ../../src/offer_page { OfferPage, Portion }

pub view Division(offer: OfferPage) {
  <section class="stack">
    <h2>"If it closed now"</h2>
    if offer.portions.is_empty() { <p class="empty">"Nobody has asked yet."</p> }
    <ol class="portions">
      for portion in offer.portions { <PortionRow portion={portion}/> }
    </ol>
  </section>
}

view PortionRow(portion: Portion) {
  <li class.mine={portion.is_mine}>
    <p class="who">
      {portion.name} if portion.is_mine { " (you)" }
    </p>
    <p class="gets"><strong>{portion.pieces}</strong>" of {portion.wanted}"</p>
  </li>
}
