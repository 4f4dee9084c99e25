// What a neighbor can do about an offer, at each of its stages.
import widgets/dialog
import ../../share/wording
import ../../src/asking
import ../../src/offer_page { OfferPage, Portion }
import ../../src/passing_on
import ../../src/pickups
import ./listing_parts { PickupAddress }
import ./pickup_parts { is_further }
import ./request_form { RequestForm }

pub view NeighborPanel(offer: OfferPage) {
  live mine = offer.portions.first_where(portion => portion.is_mine)

  match offer.status {
    :open => <RequestForm offer={offer} asked={@mine?.wanted} key={@mine?.wanted else 0}/>
    :overdue => {
      <h2>"The pickup day has passed"</h2>
      <p>"This offer is on hold until {offer.grower} chooses a new day or withdraws it."</p>
    }
    :closed | :finished => if @mine is some(portion) {
      <MyShare offer={offer} portion={portion}/>
      <NoMoreForMe offer={offer} portion={portion}/>
    } else {
      <h2>"This one has been shared out"</h2>
      <a href="/">"See what else is going spare"</a>
    }
    :withdrawn => {}
  }
  if @mine is not none and offer.status is :open | :overdue {
    <button class="ghost" on.click={await Server.asking.cancel(offer.id)}>
      "Cancel my request"
    </button>
  }
}

view MyShare(offer: OfferPage, portion: Portion) {
  action give_back() {
    skip if running

    asked_about = copy portion.latest_pickup  // It may change while the dialog is open.
    kept = if is_further(portion) { "You keep what you've collected. " } else { "" }
    detail = "{kept}{offer.grower} can then offer it to someone else."
    if await dialog.confirm(
      if is_further(portion) { "Give this pickup back?" } else { "Give your share back?" },
      detail: detail,
      accept: "Give it back",
      decline: "Keep it",
    ) {
      await Server.pickups.give_back(offer.id, asked_about)
    }
  }

  match portion.pickup_state {
    none => {
      <h2>"None for you this time"</h2>
      <p>"The pile ran out before your turn."</p>
    }
    some(:waiting) => {
      if is_further(portion) {
        <h2>
          {portion.latest_pickup.pieces.with_noun("more piece", "more pieces")}
          if offer.is_on_hold { " for you" } else { " to collect" }
        </h2>
      } else {
        <h2>"Your share is {wording.pieces(portion.shown)}"</h2>
      }
      if offer.is_on_hold {
        <p class="warning">{wording.hold(offer.grower)}</p>
      } else if offer.listing.has_day_passed(offer.today) {
        <p class="warning">"The pickup day has passed, so {offer.grower} may release it soon."</p>
      } else {
        them = if is_further(portion) and portion.latest_pickup.pieces > 1 { "them" } else { "it" }
        <p>"Collect {them} on {wording.day(offer.listing.day)}, from:"</p>
      }
      if offer.address is some(address) { <PickupAddress address={address}/> }
      <button on.click={give_back()}>"I can't make it"</button>
    }
    some(:collected) => {
      <h2>"You collected {wording.pieces(portion.shown)}"</h2>
      <p>"Thanks for helping {offer.grower} out."</p>
      if is_further(portion) and offer.address is some(address) {
        <PickupAddress address={address}/>
      }
    }
    some(:released) if is_further(portion) => {
      <h2>"You collected {wording.pieces(portion.shown)}"</h2>
      <p>"Your further pickup of {wording.pieces(portion.latest_pickup.pieces)} was released."</p>
      if offer.address is some(address) { <PickupAddress address={address}/> }
    }
    some(:released) => {
      <h2>"Your share was released"</h2>
      <p>"It's no longer being kept for you."</p>
    }
  }
}

view NoMoreForMe(offer: OfferPage, portion: Portion) {
  live is_released = portion.pickup_state == :released

  if portion.wants_no_more {
    <hr/>
    <p>"You've said “No more for me”, so spare pieces won't be passed on to you."</p>
    <button on.click={await Server.passing_on.set_wants_no_more(offer.id, false)}>
      "I'd take more after all"
    </button>
  } else if portion.shown < portion.wanted or @is_released {
    <hr/>
    <p>
      if @is_released { "If {offer.grower} restores your pickup, spare" } else { "Spare" }
      " pieces may yet be passed on to you. Saying no to more doesn't change what you have."
    </p>
    <button on.click={await Server.passing_on.set_wants_no_more(offer.id, true)}>
      "No more for me"
    </button>
  }
}
