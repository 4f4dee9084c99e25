// One offer: what it is, who gets what, and what the reader can do next.
import widgets/dialog
import ../../src/growing
import ../../src/offer_page { OfferPage }
import ./count_parts { CorrectCount }
import ./division { Division }
import ./grower_panel { GrowerPanel }
import ./layout { Shell }
import ./listing_parts { Picture, StatusBadge, WhenAndWhere }
import ./neighbor_panel { NeighborPanel }

view OfferScreen(id: Text) at "/offers/{id}" in Shell {
  live offer = await Server.offer_page.get(id)

  <title>"{@offer.listing.produce} from {@offer.grower}"</title>
  <main class="flow crop-{@offer.listing.crop.name}">
    <Banner offer={@offer}/>
    if @offer.status is :withdrawn {
      <div class="empty">
        <h2>"This offer was withdrawn"</h2>
        <a href="/">"See what else is going spare"</a>
      </div>
    } else {
      <div class="sides" class.checklist-first={@offer.is_mine and @offer.status is :closed}>
        <aside class="card stack">
          if @offer.is_mine {
            <GrowerPanel offer={@offer}/>
          } else {
            <NeighborPanel offer={@offer}/>
          }
          if @offer.may_withdraw { <WithdrawButton offer={@offer}/> }
        </aside>
        <Division offer={@offer}/>
      </div>
    }
  </main>
}

view WithdrawButton(offer: OfferPage) {
  action withdraw() {
    skip if running

    detail = "It leaves the board for good, and anyone who asked is told."
    if await dialog.confirm(
      "Withdraw this offer?",
      detail: detail,
      accept: "Withdraw it",
      decline: "Keep it",
      is_destructive: true,
    ) {
      await Server.growing.withdraw(offer.id)
    }
  }

  <button class="ghost danger" on.click={withdraw()}>
    if offer.is_mine { "Withdraw the offer" } else { "Withdraw as staff" }
  </button>
}

view Banner(offer: OfferPage) {
  <div class="banner">
    <div class="stack">
      <div><StatusBadge status={offer.status}/></div>
      <hgroup>
        <h1>{offer.listing.produce}</h1>
        <p>
          "{offer.listing.pile} to share"
          if offer.listing.pile != offer.pile_at_closing { " ({offer.pile_at_closing} at closing)" }
          ", from {offer.grower}"
        </p>
      </hgroup>
      // On a phone, the grower's panel comes after the whole checklist, so this isn't in it.
      if offer.is_mine and offer.status is :closed | :finished { <CorrectCount offer={offer}/> }
      <WhenAndWhere listing={offer.listing} today={offer.today}/>
      if not offer.listing.note.is_blank() { <p class="note">{offer.listing.note}</p> }
    </div>
    <Picture crop={offer.listing.crop}/>
  </div>
}
