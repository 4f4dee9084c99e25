// The screens on which a grower posts an offer and edits one.
import editing { Draft }
import router
import ../../share/listing { Crop }
import ../../src/growing { Details }
import ../../src/offer_page
import ./layout { Field, NarrowShell }
import ./listing_parts { Picture }

view PostScreen() at "/post" in NarrowShell {
  var draft = Draft<Details>.blank()

  <title>"Post a glut"</title>
  <h1>"What have you got too much of?"</h1>
  <form
    class="card"
    edits={edit @draft}
    key={1}
    on.submit={
      id = await Server.growing.post(form)
      router.replace("/offers/{id}")
    }
  >
    <PileFields draft={edit @draft}/>
    <PickupFields draft={edit @draft}/>
    <footer>
      <button type="button" on.click={router.push("/")}>"Cancel"</button>
      <button class="primary">"Post to the board"</button>
    </footer>
  </form>
}

view EditScreen(id: Text) at "/offers/{id}/edit" in NarrowShell {
  live details = await Server.growing.details_of(id)
  live offer = await Server.offer_page.get(id)
  var draft = Draft.of(@details)

  <title>"Edit your offer"</title>
  <h1>"Edit your offer"</h1>
  <form
    class="card"
    edits={edit @draft}
    key={id}
    on.submit={
      await Server.growing.update(id, form)
      router.return_to("/offers/{id}")
    }
  >
    <PileFields
      draft={edit @draft}
      fixed_produce={if not @offer.portions.is_empty() { @offer.listing.produce } else { none }}
      fixed_pile={if @offer.status is :closed | :finished { @offer.listing.pile } else { none }}
    />
    <PickupFields draft={edit @draft}/>
    if not @offer.leftovers.is_empty() {
      <label>
        <input type="checkbox" name="moves_leftovers" checked/>
        "Change the leftovers' address too"
      </label>
    }
    <footer>
      <button type="button" on.click={router.return_to("/offers/{id}")}>"Cancel"</button>
      <button class="primary">"Save"</button>
    </footer>
  </form>
}

// A field is only locked while it has its fixed value. Otherwise a request that came in while the
// grower was typing would leave them with a form that they could neither save nor correct.
view PileFields(edit draft: Draft<Details>, fixed_produce: Text? = none, fixed_pile: Int? = none) {
  <h2>"The pile"</h2>
  <div class="pair">
    <Field
      label="Produce"
      value={edit @draft.listing.produce}
      disabled={fixed_produce == @draft.listing.produce.text()}
      placeholder="Zucchini, or bunches of kale"
      required
    />
    <Field
      label="How many"
      value={edit @draft.listing.pile}
      disabled={fixed_pile is some(pile) and @draft.listing.pile.text() == "{pile}"}
      inputmode="numeric"
      placeholder="Pieces, bunches or bags"
      required
    />
  </div>
  if fixed_pile is not none {
    <small class="muted">
      "The shares are fixed, so the produce can't change. Correct the count on the offer's screen."
    </small>
  } else if fixed_produce is not none {
    <small class="muted">"Neighbors have asked for this, so the produce can't change."</small>
  }
  <fieldset class="crops">
    <legend>"Picture"</legend>
    for crop in Crop.all {
      <label class="crop-{crop.name}" title={crop.label}>
        <input
          type="radio"
          class="sr-only"
          aria-label={crop.label}
          value={crop}
          checked={edit @draft.listing.crop}
        />
        <Picture crop={crop}/>
      </label>
    }
  </fieldset>
  <div>
    <label>
      "Note (optional)"
      <textarea
        value={edit @draft.listing.note}
        placeholder="Picked this morning. The big ones are best stuffed."
      ></textarea>
    </label>
  </div>
}

view PickupFields(edit draft: Draft<Details>) {
  <h2>"The pickup"</h2>
  <div class="pair">
    <Field label="Pickup day" type="date" value={edit @draft.listing.day} required/>
    <Field label="Hours (optional)" value={edit @draft.listing.hours} placeholder="4 to 7 pm"/>
  </div>
  <Field
    label="Street or area"
    value={edit @draft.listing.area}
    placeholder="Everyone on the board sees this"
    required
  />
  <div>
    <label>
      "Pickup address"
      <textarea
        value={edit @draft.address}
        aria-describedby="address-hint"
        placeholder="14 Elm Street, in the crate on the porch"
        required
      ></textarea>
    </label>
    <small id="address-hint" class="muted">
      "Only neighbors who get a share see this, once you close the offer."
    </small>
  </div>
}
