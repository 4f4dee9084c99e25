// What a grower can do about their offer, at each of its stages.
import calls
import widgets/dialog
import widgets/toasts
import ../../share/wording
import ../../src/growing
import ../../src/offer_page { OfferPage }
import ./leftovers_parts { LeftoversForm }
import ./listing_parts { PickupAddress }
import ./passing_parts { PassingOn }
import ./pickup_parts { pieces_that_are }

pub view GrowerPanel(offer: OfferPage) {
  match offer.status {
    :open => <Closing offer={offer}/>
    :overdue => {
      <h2>"The pickup day has passed"</h2>
      <p>"This is off the board until you choose a new day. Any requests are kept."</p>
    }
    :closed => {
      waiting = offer.portions.count(portion => portion.pickup_state == :waiting)
      <h2>"{waiting.with_noun("pickup", "pickups")} to go"</h2>
      <p>"Tick off each share as it's collected. If someone doesn't come, release theirs."</p>
    }
    :finished => {
      <h2>"No more pickups"</h2>
      <p>"Your neighbors took home {wording.pieces(pieces_that_are(:collected, offer))}."</p>
    }
    :withdrawn => {}
  }
  if offer.status is :closed | :finished and offer.spare > 0 {
    <PassingOn offer={offer}/>
    <LeftoversForm offer={offer}/>
  }
  if offer.address is some(address) {
    <hr/>
    <PickupAddress address={address}/>
    <small class="muted">"Only you and those with a share can see this address."</small>
  }
  <a class="button" class.primary={offer.status is :overdue} href="/offers/{offer.id}/edit">
    if offer.status is :overdue { "Choose a new day" } else { "Edit the details" }
  </a>
}

view Closing(offer: OfferPage) {
  live decision = calls.deciding_on(offer.deal)
  live takers = offer.deal.pieces.count(pieces => pieces > 0).with_noun("neighbor", "neighbors")
  live outcome = "Closing now gives {wording.pieces(offer.deal.pieces.sum())} to {@takers}."

  action close() {
    skip if running

    detail = "{@outcome} Nobody else can ask, and it can't be reopened."
    if await dialog.confirm(
      "Fix these shares?",
      detail: detail,
      accept: "Fix the shares",
      decline: "Not yet",
    ) {
      await Server.growing.close(@decision.seen)
      toasts.show("The shares are fixed, and everyone who asked will get an email.", kind: :success)
    }
  }

  if offer.portions.is_empty() {
    <h2>"It's on the board"</h2>
    <p>"Requests show here as they come. Close the offer by the pickup day to fix the shares."</p>
  } else {
    <h2>"Ready to share it out?"</h2>
    <p>{@outcome}</p>
    <button class="primary" on.click={close()}>"Close the offer"</button>
  }
}
