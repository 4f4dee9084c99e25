// What the tests share. A scene starts on Monday, March 1, 2027.
import calls { Edit, ExportCall, Seen }
import test_tabs { BrowserTab, css }
import time
import server/scenarios { Checkpoint, TestClient, checkpoint, wait }
import ../share/listing { Count, Listing }
import ./account { joined, signed_in }
import ./asking
import ./board
import ./growing { Details }
import ./leftovers
import ./offer { Pickup }
import ./offer_page { OfferPage }
import ./passing_on
import ./people { id_of }
import ./pickups { ShareId }

pub fn march(day: Int) -> time.Date { time.Date.of(2027, 3, day) else panic("not a day in March") }

// Its pickup is on the first Saturday.
pub fn zucchini(pile: Count) -> Listing {
  Listing { produce: "Zucchini", pile, day: march(6), area: "Elm Street" }
}

pub const porch = "14 Elm Street, on the porch"

// ## The calls that a screen would make, for a test to send as anyone, or in a race

pub fn asking_for(seen: OfferPage, wanted: Count) -> ExportCall<()> {
  Server.asking.ask(Seen.of(seen.terms), wanted)
}

pub fn closing(seen: OfferPage) -> ExportCall<()> { Server.growing.close(Seen.of(seen.deal)) }

pub fn giving_back(seen: OfferPage) -> ExportCall<()> {
  Server.pickups.give_back(
    seen.id,
    seen.portions.first_where(it => it.is_mine)?.latest_pickup else Pickup {},
  )
}

pub fn passing(grower: TestClient, id: Str) -> ExportCall<()> {
  Server.passing_on.pass_on(Seen.of(grower.send(Server.passing_on.preview(id))))
}

// Offers the leftovers, from a screen that shows `spare` pieces.
pub fn offering(id: Str, spare: Int, day: time.Date = march(8)) -> ExportCall<Text> {
  Server.leftovers.offer_again(id, Seen.of(spare), day)
}

// Saves the form for editing. `moves_leftovers` is its box.
pub fn revising(
  grower: TestClient,
  id: Str,
  moves_leftovers: Bool = false,
  change: fn(edit Details),
) -> ExportCall<Details> {
  saved = grower.send(Server.growing.details_of(id))
  var edited = copy saved
  change(edit edited)
  Server.growing.update(id, Edit.of(saved, edited), moves_leftovers)
}

// ## What one person does and is sent

pub fn post(grower: TestClient, listing: Listing) -> Text {
  grower.send(Server.growing.post(Details { listing, address: porch }))
}

pub fn ask(neighbor: TestClient, id: Str, wanted: Count) {
  neighbor.send(asking_for(look(neighbor, id), wanted))
}

pub fn revise(
  grower: TestClient,
  id: Str,
  moves_leftovers: Bool = false,
  change: fn(edit Details),
) {
  _ = grower.send(revising(grower, id, moves_leftovers, change))
}

// The admin does this.
pub fn set_disabled(name: Str, is_disabled: Bool) {
  admin = signed_in("admin")
  admin.send(Server.people.set_disabled(id_of(admin, name), is_disabled))
}

pub fn look(person: TestClient, id: Str) -> OfferPage { person.send(Server.offer_page.get(id)) }

pub fn shares(person: TestClient, id: Str) -> List<Size> {
  look(person, id).portions.map(portion => portion.shown)
}

pub fn piles_on_board(person: TestClient) -> List<Count> {
  person.send(Server.board.list()).cards.map(card => card.listing.pile)
}

// ## The cast

// Gus, one of his offers, and his neighbors by name. For another of his offers, write
// `Street { ..street, id }`.
pub data Street { id: Text, gus: TestClient, neighbors: Map<Text, TestClient> }

// Gus and these neighbors join, and he posts `listing`. Nobody has asked yet.
pub fn Street.new(listing: Listing, names: [Text]) -> Street {
  gus = joined("Gus")
  var neighbors = Map<Text, TestClient>()
  for name in names { neighbors[name] = joined(name) }
  Street { id: post(gus, listing), gus, neighbors }
}

// Ann, Bo, Cy and Di ask for `wants`, in that order. Only those who ask have joined.
pub fn open_street(pile: Count, wants: [Count]) -> Street {
  names: List<Text> = ["Ann", "Bo", "Cy", "Di"]
  street = Street(zucchini(pile), names[..wants.size])
  for place, wanted in wants { street.ask(names[place], wanted) }
  street
}

pub fn closed_street(pile: Count, wants: [Count]) -> Street {
  street = open_street(pile, wants)
  street.close()
  street
}

// Ann, Bo and Cy are due 5, 2 and 4.
pub fn busy_street() -> Street { open_street(11, [50, 2, 6]) }

pub fn closed_busy_street() -> Street {
  street = busy_street()
  street.close()
  street
}

pub fn Street.who(self, name: Str) -> TestClient {
  if name == "Gus" {
    @gus
  } else {
    @neighbors.get(name) else panic("they aren't on this street")
  }
}

pub fn Street.page(self, name: Str) -> OfferPage { look(@who(name), @id) }
pub fn Street.tab(self, name: Str) -> BrowserTab { @who(name).open_tab("/offers/{@id}") }

// Their latest pickup, as Gus's screen now shows it.
pub fn Street.share(self, name: Str) -> ShareId {
  seen = @page("Gus")
  portion = seen.portions.first_where(it => it.name == name) else panic("they didn't ask")
  ShareId { offer_id: @id, neighbor_id: portion.neighbor_id, latest_pickup: portion.latest_pickup }
}

pub fn Street.ask(self, name: Str, wanted: Count) { ask(@who(name), @id, wanted) }
pub fn Street.close(self) { @gus.send(closing(@page("Gus"))) }
pub fn Street.release(self, name: Str) { @gus.send(Server.pickups.release(@share(name))) }
pub fn Street.restore(self, name: Str) { @gus.send(Server.pickups.restore(@share(name))) }
pub fn Street.give_back(self, name: Str) { @who(name).send(giving_back(@page(name))) }
pub fn Street.pass_on(self) { @gus.send(passing(@gus, @id)) }

pub fn Street.tick(self, name: Str, is_collected: Bool = true) {
  @gus.send(Server.pickups.set_collected(@share(name), is_collected))
}

pub fn Street.move_to(self, day: time.Date) {
  revise(@gus, @id, details => { details.listing.day = day })
}

// Who would gain if the spare pieces were passed on, as in "Di 1".
pub fn Street.previewed(self) -> List<Text> {
  @gus.send(Server.passing_on.preview(@id)).gains.map(gain => "{gain.name} {gain.pieces}")
}

// ## What a screen shows

// Each row of the division, as in "Ann: 4 of 50".
pub fn division(tab: BrowserTab) -> List<Text> {
  (names, amounts) = (tab.texts(css(".who")), tab.texts(css(".gets")))
  List.filled_by(names.size, i => "{names[i]}: {amounts[i]}")
}

pub fn totals(tab: BrowserTab) -> List<Text> { tab.texts(css(".stats dd")) }

// Each row of the preview of passing on, as in "Di +1".
pub fn gains_shown(tab: BrowserTab) -> List<Text> {
  (names, amounts) = (tab.texts(css(".gains li div")), tab.texts(css(".gains strong")))
  List.filled_by(names.size, i => "{names[i]} {amounts[i]}")
}

// ## Mail

// Lets earlier mail go out first.
pub fn quiet_moment() -> Checkpoint {
  wait(1m)
  checkpoint()
}

// The first line of each mail that they've been sent.
pub fn news_for(name: Str, since: Checkpoint) -> List<Text> {
  wait(1m)
  since.outgoing_calls("MAIL {name}@example.com").map(sent => Text(sent.body.lines()[0]))
}
