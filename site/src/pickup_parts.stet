// A closed offer's pickups: the grower's checklist, and what the neighbors see of it.
import widgets/dialog
import ../../src/offer { PickupState }
import ../../src/offer_page { OfferPage, Portion }
import ../../src/pickups { ShareId }

pub fn pieces_that_are(state: PickupState, offer: OfferPage) -> Int {
  offer.portions.sum(portion => {
    latest = if portion.pickup_state == state { portion.latest_pickup.pieces } else { 0 }
    if state is :collected { latest + portion.latest_pickup.collected_before } else { latest }
  })
}

// Whether their latest pickup follows one that they've collected.
pub fn is_further(portion: Portion) -> Bool { portion.latest_pickup.collected_before > 0 }

pub view PickupTotals(offer: OfferPage) {
  <dl class="stats">
    <div><dt>"Collected"</dt><dd>{pieces_that_are(:collected, offer)}</dd></div>
    <div><dt>"Waiting"</dt><dd>{pieces_that_are(:waiting, offer)}</dd></div>
    <div><dt>"Spare"</dt><dd>{offer.spare}</dd></div>
  </dl>
}

pub view PickupBadge(state: PickupState) {
  match state {
    :waiting => <span class="badge warning">"Waiting"</span>
    :collected => <span class="badge success">"Collected"</span>
    :released => <span class="badge">"Released"</span>
  }
}

pub view PickupControls(offer: OfferPage, portion: Portion) {
  live share = ShareId {
    offer_id: offer.id,
    neighbor_id: portion.neighbor_id,
    latest_pickup: portion.latest_pickup,
  }

  // A tick shows at once, and goes back if the server refuses it.
  live is_collected = Server.pickups.set_collected.pending_for(@share)?.is_collected
    else (portion.pickup_state == :collected)

  action release() {
    skip if running

    asked_about = copy @share  // It may change while the dialog is open.
    early = if offer.listing.has_day_passed(offer.today) {
      ""
    } else {
      "The pickup day isn't over yet. "
    }

    pieces = if is_further(portion) {
      "The pieces that they haven't collected"
    } else {
      "Their pieces"
    }

    detail = "{early}{pieces} become spare, and you can pass them on or offer them again."
    if await dialog.confirm(
      "Release {portion.name}'s share?",
      detail: detail,
      accept: "Release it",
      decline: "Keep it",
    ) {
      await Server.pickups.release(asked_about)
    }
  }

  if portion.pickup_state == :released {
    <PickupBadge state={:released}/>
    if portion.latest_pickup.pieces <= offer.spare {
      <button
        class="ghost small"
        aria-label="Restore {portion.name}'s share"
        on.click={await Server.pickups.restore(@share)}
      >
        "Restore"
      </button>
    }
  } else {
    <label>
      <input
        type="checkbox"
        aria-label="Collected by {portion.name}"
        checked={@is_collected}
        on.change={Server.pickups.set_collected(@share, checked)}
      />
      "Collected"
    </label>
    <button
      class="ghost small"
      aria-label="Release {portion.name}'s share"
      disabled={@is_collected}
      on.click={release()}
    >
      "Release"
    </button>
  }
}
