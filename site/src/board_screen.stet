// The first screen, which has a card for each offer that's taking requests.
import icons { Icon }
import text_search
import time
import ../../src/board { Card }
import ./layout { Shell }
import ./listing_parts { Picture, WhenAndWhere }

view BoardScreen(edit search: Text = "") at "/" in Shell {
  live shown = await Server.board.list()
  live found = @shown.cards.filter(card => matches(card, @search))

  <main class="flow">
    <header>
      <hgroup>
        <h1>"Going spare"</h1>
        <p>
          "Ask for the most you can use. Small requests are filled, and the rest is split evenly."
        </p>
      </hgroup>
      <a class="button primary" href="/post"><Icon name={icons.plus}/>"Post a glut"</a>
    </header>
    if @shown.cards.is_empty() {
      <div class="empty">
        <Picture crop={:other}/>
        <h2>"Nothing is going spare just now"</h2>
        <p>"If your garden has got ahead of you, be the first to post."</p>
      </div>
    } else {
      <input
        type="search"
        aria-label="Search"
        placeholder="Search by produce, grower or street"
        value={edit @search}
      />
      if @found.is_empty() { <p class="empty">"Nothing on the board matches that."</p> }
    }
    <ul class="cards">
      for card in @found { <OfferCard card={card} today={@shown.today}/> }
    </ul>
  </main>
}

fn matches(card: Card, search: Str) -> Bool {
  about = "{card.listing.produce} {card.grower} {card.listing.area}"
  search.words().list().all(word => text_search.contains(about, word))
}

view OfferCard(card: Card, today: time.Date) {
  <li class="card offer-card">
    <div class="crate crop-{card.listing.crop.name}">
      <p class="pile"><strong>{card.listing.pile}</strong>" to share"</p>
      <div class="heap">
        for i in 0..min(card.listing.pile, 3) key i { <Picture crop={card.listing.crop}/> }
      </div>
    </div>
    <hgroup>
      <h2><a href="/offers/{card.id}">{card.listing.produce}</a></h2>
      <p>"From {card.grower}"</p>
    </hgroup>
    <WhenAndWhere listing={card.listing} today={today}/>
    <footer class="row">
      <small class="askers muted">
        if card.askers == 0 { "No requests" } else { "{card.askers} asking" }
      </small>
      match card.prospect {
        :own_offer => <span class="badge">"Your offer"</span>
        :asked(pieces, wanted) => <span class="badge hue-1">"You'd get {pieces} of {wanted}"</span>
        :could_get(0) => <span class="badge warning">"All spoken for"</span>
        :could_get(pieces) => <span class="badge success">"You could get {pieces}"</span>
      }
    </footer>
  </li>
}
