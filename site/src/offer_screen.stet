// One offer: what it is, who gets what, and what the reader can do next.
import ../../src/offer_page { OfferPage }
import ./division { Division }
import ./grower_panel { GrowerPanel }
import ./layout { Shell }
import ./listing_parts { Picture, StatusBadge, WhenAndWhere }
import ./neighbor_panel { NeighborPanel }

view OfferScreen(id: Text) at "/offers/{id}" in Shell {
  live offer = await Server.offer_page.get(id)

  <title>"{@offer.listing.produce} from {@offer.grower}"</title>
  <main class="flow crop-{@offer.listing.crop.name}">
    <Banner offer={@offer}/>
    <div class="sides">
      <aside class="card stack">
        if @offer.is_mine { <GrowerPanel offer={@offer}/> } else { <NeighborPanel offer={@offer}/> }
      </aside>
      <Division offer={@offer}/>
    </div>
  </main>
}

view Banner(offer: OfferPage) {
  <div class="banner">
    <div class="stack">
      <div><StatusBadge status={offer.status}/></div>
      <hgroup>
        <h1>{offer.listing.produce}</h1>
        <p>"{offer.listing.pile} to share, from {offer.grower}"</p>
      </hgroup>
      <WhenAndWhere listing={offer.listing} today={offer.today}/>
      if not offer.listing.note.is_blank() { <p class="note">{offer.listing.note}</p> }
    </div>
    <Picture crop={offer.listing.crop}/>
  </div>
}
