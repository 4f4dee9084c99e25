// Correcting a closed offer's count.
import editing { Draft }
import icons { Icon }
import widgets/dialog
import ../../src/counting
import ../../src/offer_page { OfferPage }
import ./layout { Field }

pub view CorrectCount(offer: OfferPage) {
  var is_open = false

  <div>
    <button class="small" on.click={@is_open = true}>
      <Icon name={icons.pencil}/>"Correct the count"
    </button>
  </div>
  if @is_open {
    <dialog.Dialog aria-label="Correcting the count" on.close={@is_open = false}>
      <CountForm offer={offer} on.done={@is_open = false}/>
    </dialog.Dialog>
  }
}

view CountForm(offer: OfferPage, on.done) {
  var draft = Draft.of(offer.listing.pile)

  <form
    edits={edit @draft}
    key={offer.id}
    on.submit={
      await Server.counting.correct(offer.id, form)
      await on.done()
    }
  >
    <h2>"How many are there in all?"</h2>
    <p id="count-hint">
      "Count the whole pile, including pieces that have already gone. "
      "It's now {offer.listing.pile}, with {offer.spare} spare."
    </p>
    <Field
      label="The whole pile"
      value={edit @draft}
      inputmode="numeric"
      aria-describedby="count-hint"
      required
    />
    <small class="muted">
      "This only changes how many are spare. Nobody's share changes, and nobody is emailed."
    </small>
    <footer>
      <button type="button" on.click={on.done()}>"Cancel"</button>
      <button class="primary">"Save the count"</button>
    </footer>
  </form>
}
