// Who gets what, drawn piece by piece. The deal can be replayed, so that anyone can see why.
import avatar { Avatar }
import icons { Icon }
import ../../share/dealing
import ../../share/listing { Crop }
import ../../src/offer_page { OfferPage, Portion }
import ./leftovers_parts { LeftoversLinks }
import ./listing_parts { Picture }
import ./pickup_parts { PickupBadge, PickupControls, PickupTotals }

// More pieces than this are hard to count, so then every row has a bar instead.
const most_drawn = 24

// A ring stands for a piece that someone wanted and didn't get. Any more than this are just
// counted.
const most_rings = 6

pub view Division(offer: OfferPage) {
  var replayed: Size? = none  // how many pieces a replay has dealt so far
  live is_fixed = offer.status is :closed | :finished
  live wants = offer.portions.map(portion => portion.wanted)
  live final = offer.portions.map(portion => portion.pieces)
  live shown = if @replayed is some(count) { dealing.deal(count, @wants) } else { @final }

  // A large pile goes several pieces at a time, so that no replay takes over eight seconds.
  action replay() {
    restart if running

    total = @final.sum()
    steps = min(total, 32)
    for step in 0..steps {
      @replayed = Size(total * step / steps)
      await sleep(250ms)
    }

    @replayed = none
  }

  <section class="stack">
    <header class="row">
      <h2>
        if @is_fixed { "The shares" } else { "If it closed now" }
      </h2>
      if not offer.portions.is_empty() {
        <button class="ghost small end" on.click={replay()}>
          <Icon name={icons.play}/>"Watch the deal"
        </button>
      }
    </header>
    if @is_fixed and @replayed is none {
      <PickupTotals offer={offer}/>
    } else {
      <dl class="stats">
        <div><dt>"Asked for"</dt><dd>{@wants.sum()}</dd></div>
        <div><dt>"Dealt"</dt><dd>{@shown.sum()}</dd></div>
        <div><dt>"Still in the pile"</dt><dd>{offer.listing.pile - @shown.sum()}</dd></div>
      </dl>
    }
    <LeftoversLinks offer={offer}/>
    if offer.portions.is_empty() { <p class="empty">"Nobody has asked yet."</p> }
    <ol class="portions">
      for place, portion in offer.portions {
        <PortionRow
          offer={offer}
          portion={portion}
          pieces={@shown[place]}
          largest={@final.max() else 0}
        />
      }
    </ol>
    <small class="muted">
      "Pieces are dealt one at a time, in the order that people asked, skipping anyone who has enough."
    </small>
  </section>
}

view PortionRow(offer: OfferPage, portion: Portion, pieces: Size, largest: Size) {
  <li class.mine={portion.is_mine} class.released={portion.pickup == :released}>
    <Avatar name={portion.name}/>
    <p class="who">
      {portion.name} if portion.is_mine { " (you)" }
    </p>
    <p class="gets"><strong>{pieces}</strong>" of {portion.wanted}"</p>
    if portion.wants_no_more { <small class="notes muted">"No more for me"</small> }
    <div class="below">
      <Drawing crop={offer.listing.crop} pieces={pieces} wanted={portion.wanted} largest={largest}/>
      if portion.pickup is some(pickup) {
        <div class="row pickup">
          if offer.is_mine {
            <PickupControls offer={offer} portion={portion}/>
          } else {
            <PickupBadge pickup={pickup}/>
          }
        </div>
      }
    </div>
  </li>
}

view Drawing(crop: Crop, pieces: Size, wanted: Size, largest: Size) {
  <div class="drawing" aria-hidden="true">
    if largest <= most_drawn {
      for i in 0..pieces key i { <Picture crop={crop}/> }
      unmet = wanted - pieces
      for i in 0..min(unmet, most_rings) key i { <span class="unmet"></span> }
      if unmet > most_rings { <small class="muted">"+{unmet - most_rings}"</small> }
    } else {
      <span class="bar" style.width="{100 * pieces / largest}%"></span>
    }
  </div>
}
