// Passing a closed offer's spare pieces on to those in line who wanted more.
import calls
import widgets/dialog
import widgets/toasts
import ../../share/wording
import ../../src/offer_page { OfferPage }
import ../../src/passing_on { Passing }

pub view PassingOn(offer: OfferPage) {
  live preview = Server.passing_on.preview(offer.id)

  <hr/>
  <h2>"Pass spare pieces on"</h2>
  if @preview is some(passing) {
    <Proposal offer={offer} passing={passing}/>
  } else {
    <p class="muted">"Seeing who wanted more…"</p>
  }
}

view Proposal(offer: OfferPage, passing: Passing) {
  live decision = calls.deciding_on(passing)
  live pieces = wording.pieces(passing.gains.sum(gain => gain.pieces))

  action pass_on() {
    skip if running

    takers = passing.gains.size.with_noun("neighbor", "neighbors")
    if await dialog.confirm(
      "Pass {@pieces} on to {takers}?",
      detail: "This can't be undone. A released share can't be restored without enough spare pieces.",
      accept: "Yes, pass on",
      decline: "Not yet",
    ) {
      await Server.passing_on.pass_on(@decision.seen)
      toasts.show("Passed on. Everyone who gained will get an email.", kind: :success)
    }
  }

  if passing.gains.is_empty() {
    <p>"Nobody in line can take more just now."</p>
    return
  }

  <ul class="list gains">
    for gain in passing.gains {
      <li><div>{gain.name}</div><strong>"+{gain.pieces}"</strong></li>
    }
  </ul>
  if offer.listing.has_day_passed(offer.today) {
    <p class="warning">"The pickup day has passed. Choose a new one before you pass pieces on."</p>
    <a class="button" href="/offers/{offer.id}/edit">"Choose a new day"</a>
  } else {
    <small class="muted">"Pieces go to whoever has the fewest. This can't be undone."</small>
    <button class="primary" on.click={pass_on()}>"Pass on {@pieces}"</button>
  }
}
