// Who gets what, drawn piece by piece. The deal can be replayed, so that anyone can see why.
import avatar { Avatar }
import icons { Icon }
import ../../share/dealing
import ../../share/listing { Crop }
import ../../src/offer_page { OfferPage, Portion }
import ./leftovers_parts { LeftoversLinks }
import ./listing_parts { Picture }
import ./pickup_parts { is_further, PickupBadge, PickupControls, PickupTotals }

// More pieces than this are hard to count, so then every row has a bar instead.
const most_drawn = 24

// A ring stands for a piece that someone wanted and didn't get. Any more than this are just
// counted.
const most_rings = 6

pub view Division(offer: OfferPage) {
  var replayed: Size? = none  // how many pieces a replay has dealt so far
  live is_fixed = offer.status is :closed | :finished
  live wants = offer.portions.map(portion => portion.wanted)
  live dealt = offer.portions.map(portion => portion.dealt)
  live final = offer.portions.map(portion => portion.shown)
  live has_changed = @dealt != @final or offer.listing.pile != offer.pile_at_closing
  live shown = if @replayed is some(count) { dealing.deal(count, @wants) } else { @final }

  // A large pile goes several pieces at a time, so that no deal takes over eight seconds.
  action replay() {
    restart if running

    total = @dealt.sum()
    steps = min(total, 32)
    for step in 0..steps {
      @replayed = Size(total * step / steps)
      await sleep(250ms)
    }

    // Without this pause, the end of the deal would never be seen.
    if @has_changed {
      @replayed = Size(total)
      await sleep(3s)
    }

    @replayed = none
  }

  <section class="stack">
    <header class="row">
      <h2>
        if not @is_fixed {
          "If it closed now"
        } else if @replayed is not none and @has_changed {
          "As it was closed"
        } else {
          "The shares"
        }
      </h2>
      if not offer.portions.is_empty() {
        <button class="ghost small end" on.click={replay()}>
          <Icon name={icons.play}/>"Watch the deal"
        </button>
      }
    </header>
    if @is_fixed and @replayed is none {
      <PickupTotals offer={offer}/>
    } else {
      <dl class="stats">
        <div><dt>"Asked for"</dt><dd>{@wants.sum()}</dd></div>
        <div><dt>"Dealt"</dt><dd>{@shown.sum()}</dd></div>
        <div><dt>"Still in the pile"</dt><dd>{offer.pile_at_closing - @shown.sum()}</dd></div>
      </dl>
    }
    <LeftoversLinks offer={offer}/>
    if offer.portions.is_empty() { <p class="empty">"Nobody has asked yet."</p> }
    <ol class="portions">
      for place, portion in offer.portions {
        <PortionRow
          offer={offer}
          portion={portion}
          pieces={@shown[place]}
          largest={@final.max() else 0}
          is_replayed={@replayed is not none}
        />
      }
    </ol>
    <small class="muted">
      "Pieces are dealt one at a time, in the order that people asked, skipping anyone who has enough."
    </small>
  </section>
}

view PortionRow(
  offer: OfferPage,
  portion: Portion,
  pieces: Size,
  largest: Size,
  is_replayed: Bool,
) {
  live notes = notes_on(portion, offer.is_on_hold).join(" · ")

  <li
    class.mine={portion.is_mine}
    class.released={portion.pickup_state == :released and not is_further(portion)}
  >
    <Avatar name={portion.name}/>
    <p class="who">
      {portion.name} if portion.is_mine { " (you)" }
    </p>
    <p class="gets"><strong>{pieces}</strong>" of {portion.wanted}"</p>
    if not @notes.is_empty() {
      <small class="notes muted" class.replayed={is_replayed}>{@notes}</small>
    }
    <div class="below">
      <Drawing crop={offer.listing.crop} pieces={pieces} wanted={portion.wanted} largest={largest}/>
      if portion.pickup_state is some(state) {
        <div class="row pickup">
          if offer.is_mine {
            <PickupControls offer={offer} portion={portion}/>
          } else {
            <PickupBadge state={state}/>
          }
        </div>
      }
    </div>
  </li>
}

fn notes_on(portion: Portion, is_on_hold: Bool) -> List<Text> {
  var notes = List<Text>()
  if portion.shown > portion.dealt { notes.push("{portion.shown - portion.dealt} passed on") }
  if is_further(portion) {
    if portion.pickup_state == :waiting {
      notes.push(
        "{portion.latest_pickup.pieces} {if is_on_hold { "on hold" } else { "to collect" }}"
      )
    }

    if portion.pickup_state == :released {
      notes.push("{portion.shown} collected, and {portion.latest_pickup.pieces} more released")
    }
  }

  if portion.wants_no_more { notes.push("No more for me") }
  notes
}

view Drawing(crop: Crop, pieces: Size, wanted: Size, largest: Size) {
  <div class="drawing" aria-hidden="true">
    if largest <= most_drawn {
      for i in 0..pieces key i { <Picture crop={crop}/> }
      unmet = wanted - pieces
      for i in 0..min(unmet, most_rings) key i { <span class="unmet"></span> }
      if unmet > most_rings { <small class="muted">"+{unmet - most_rings}"</small> }
    } else {
      <span class="bar" style.width="{100 * pieces / largest}%"></span>
    }
  </div>
}
