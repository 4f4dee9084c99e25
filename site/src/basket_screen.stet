// What a neighbor has to collect, what they're waiting to hear about, and what came of the rest.
import time
import ../../share/wording
import ../../src/basket { Entry }
import ./layout { NarrowShell }
import ./listing_parts { PickupAddress, Picture, WhenAndWhere }
import ./pickup_parts { is_further }

view BasketScreen() at "/basket" in NarrowShell {
  live mine = await Server.basket.mine()

  <title>"My basket"</title>
  <h1>"My basket"</h1>
  if @mine.to_collect.is_empty() and @mine.on_hold.is_empty() and @mine.asked_for.is_empty() {
    <div class="empty">
      <Picture crop={:other}/>
      <h2>"Your basket is empty"</h2>
      <a href="/">"See what's going spare"</a>
    </div>
  }
  <Shelf id="to-collect" heading="Ready to collect" entries={@mine.to_collect} today={@mine.today}/>
  <Shelf id="on-hold" heading="On hold" entries={@mine.on_hold} today={@mine.today}/>
  <Shelf
    id="asked-for"
    heading="Waiting for the grower to close"
    entries={@mine.asked_for}
    today={@mine.today}
  />
  <Shelf id="earlier" heading="Earlier" entries={@mine.earlier} today={@mine.today}/>
}

view Shelf(heading: Str, entries: [Entry], today: time.Date, ...section) {
  if entries.is_empty() { return }
  <section ...>
    <h2>{heading}</h2>
    for entry in entries { <EntryCard entry={entry} today={today}/> }
  </section>
}

view EntryCard(entry: Entry, today: time.Date) {
  live is_waiting = entry.portion.pickup_state == :waiting

  <article class="card entry crop-{entry.listing.crop.name}">
    <div class="tile"><Picture crop={entry.listing.crop}/></div>
    <div class="stack">
      <div class="row">
        <h3><a href="/offers/{entry.id}">"{entry.listing.produce} from {entry.grower}"</a></h3>
        <span class="badge" class.success={@is_waiting and not entry.is_on_hold}>
          {outcome(entry)}
        </span>
      </div>
      <WhenAndWhere listing={entry.listing} today={today}/>
      if entry.is_on_hold { <p class="warning">{wording.hold(entry.grower)}</p> }
      if @is_waiting and entry.address is some(address) { <PickupAddress address={address}/> }
    </div>
  </article>
}

fn outcome(entry: Entry) -> Text {
  pieces = entry.portion.shown
  match (entry.status, entry.portion.pickup_state) {
    (:open, _) => "You'd get {pieces} of {entry.portion.wanted}"
    (:overdue, _) => "Pickup day passed"
    (:withdrawn, _) => "Withdrawn"
    (_, some(:waiting)) if is_further(entry.portion) =>
      "{entry.portion.latest_pickup.pieces} more for you"
    (_, some(:waiting)) => "{pieces} for you"
    (_, some(:collected)) => "Collected {pieces}"
    (_, some(:released)) if is_further(entry.portion) => "Collected {pieces}"
    (_, some(:released)) => "Released"
    (_, none) => "The pile ran out"
  }
}
