// What the tests share. A scene starts on Monday, March 1, 2027.
import calls { Edit, ExportCall, Seen }
import test_tabs { BrowserTab, css }
import time
import server/scenarios { Checkpoint, TestClient, checkpoint, wait }
import ../share/listing { Count, Listing }
import ./account { joined, signed_in }
import ./asking
import ./board
import ./growing { Details }
import ./leftovers
import ./offer { Batch }
import ./offer_page { OfferPage }
import ./passing_on
import ./people { id_of }
import ./pickups { ShareId }

pub fn march(day: Int) -> time.Date { time.Date.of(2027, 3, day) else panic("not a day in March") }

// Its pickup is on the first Saturday.
pub fn zucchini(pile: Count) -> Listing {
  Listing { produce: "Zucchini", pile, day: march(6), area: "Elm Street" }
}

pub const porch = "14 Elm Street, on the porch"

pub fn post(grower: TestClient, listing: Listing) -> Text {
  grower.send(Server.growing.post(Details { listing, address: porch }))
}

pub fn look(person: TestClient, id: Str) -> OfferPage { person.send(Server.offer_page.get(id)) }

pub fn asking_for(seen: OfferPage, wanted: Count) -> ExportCall<()> {
  Server.asking.ask(Seen.of(seen.terms), wanted)
}

pub fn ask(neighbor: TestClient, id: Str, wanted: Count) {
  neighbor.send(asking_for(look(neighbor, id), wanted))
}

// Each row of the division on the screen, as in "Ann: 4 of 50".
pub fn division(tab: BrowserTab) -> List<Text> {
  (names, amounts) = (tab.texts(css(".who")), tab.texts(css(".gets")))
  List.filled_by(names.size, i => "{names[i]}: {amounts[i]}")
}

pub data Street { id: Text, gus: TestClient, ann: TestClient, bo: TestClient, cy: TestClient }

// Gus has 11 zucchini. Ann asks for 50, Bo for 2 and Cy for 6, so they're due 5, 2 and 4.
pub fn busy_street() -> Street {
  (gus, ann, bo, cy) = (joined("Gus"), joined("Ann"), joined("Bo"), joined("Cy"))
  id = post(gus, zucchini(11))
  ask(ann, id, 50)
  ask(bo, id, 2)
  ask(cy, id, 6)
  Street { id, gus, ann, bo, cy }
}

pub fn closing(seen: OfferPage) -> ExportCall<()> { Server.growing.close(Seen.of(seen.deal)) }

// The same street, once Gus has closed the offer.
pub fn closed_street() -> Street {
  street = busy_street()
  street.gus.send(closing(look(street.gus, street.id)))
  street
}

pub fn shares(person: TestClient, id: Str) -> List<Size> {
  look(person, id).portions.map(portion => portion.pieces)
}

pub fn share_id(street: Street, name: Str) -> ShareId {
  share_on(look(street.gus, street.id), name)
}

fn share_on(seen: OfferPage, name: Str) -> ShareId {
  portion = seen.portions.first_where(it => it.name == name) else panic("they didn't ask")
  ShareId { offer_id: seen.id, neighbor_id: portion.neighbor_id, batch: portion.batch }
}

pub fn giving_back(seen: OfferPage) -> ExportCall<()> {
  Server.pickups.give_back(
    seen.id,
    seen.portions.first_where(it => it.is_mine)?.batch else Batch {},
  )
}

// The call that the form for editing would make. `moves_leftovers` is its box.
pub fn revising(
  grower: TestClient,
  id: Str,
  moves_leftovers: Bool = false,
  change: fn(edit Details),
) -> ExportCall<Details> {
  saved = grower.send(Server.growing.details_of(id))
  var edited = copy saved
  change(edit edited)
  Server.growing.update(id, Edit.of(saved, edited), moves_leftovers)
}

pub fn revise(
  grower: TestClient,
  id: Str,
  moves_leftovers: Bool = false,
  change: fn(edit Details),
) {
  _ = grower.send(revising(grower, id, moves_leftovers, change))
}

// The call that offers the leftovers, from a screen that shows `spare` pieces.
pub fn offering(id: Str, spare: Int, day: time.Date = march(8)) -> ExportCall<Text> {
  Server.leftovers.offer_again(id, Seen.of(spare), day)
}

pub fn piles_on_board(person: TestClient) -> List<Count> {
  person.send(Server.board.list()).cards.map(card => card.listing.pile)
}

pub fn set_disabled(name: Str, is_disabled: Bool) {
  admin = signed_in("admin")
  admin.send(Server.people.set_disabled(id_of(admin, name), is_disabled))
}

// Lets earlier mail go out first.
pub fn quiet_moment() -> Checkpoint {
  wait(1m)
  checkpoint()
}

// The first line of each mail that they've been sent.
pub fn news_for(name: Str, since: Checkpoint) -> List<Text> {
  wait(1m)
  since.outgoing_calls("MAIL {name}@example.com").map(sent => Text(sent.body.lines()[0]))
}

const line_names: List<Text> = ["Ann", "Bo", "Cy", "Di"]

pub data Line { id: Text, gus: TestClient, neighbors: List<TestClient> }

// Ann, Bo, Cy and Di ask for `wants` in that order, and then Gus closes the offer.
pub fn closed_line(pile: Count, wants: [Count]) -> Line {
  (gus, neighbors) = (joined("Gus"), line_names[..wants.size].map(name => joined(name)))
  id = post(gus, zucchini(pile))
  for place, wanted in wants { ask(neighbors[place], id, wanted) }
  gus.send(closing(look(gus, id)))
  Line { id, gus, neighbors }
}

pub fn Line.who(self, name: Str) -> TestClient {
  @neighbors[line_names.find(name) else panic("they aren't in line")]
}

pub fn Line.share(self, name: Str) -> ShareId { share_on(look(@gus, @id), name) }
pub fn Line.release(self, name: Str) { @gus.send(Server.pickups.release(@share(name))) }
pub fn Line.give_back(self, name: Str) { @who(name).send(giving_back(look(@who(name), @id))) }

pub fn Line.tick(self, name: Str, is_collected: Bool = true) {
  @gus.send(Server.pickups.set_collected(@share(name), is_collected))
}

// The call that the grower's screen would make as things stand.
pub fn passing(grower: TestClient, id: Str) -> ExportCall<()> {
  Server.passing_on.pass_on(Seen.of(grower.send(Server.passing_on.preview(id))))
}

pub fn pass_spare_on(line: Line) { line.gus.send(passing(line.gus, line.id)) }

// Who would gain if the spare pieces were passed on, as in "Di 1".
pub fn previewed(line: Line) -> List<Text> {
  line.gus.send(Server.passing_on.preview(line.id)).gains.map(gain => "{gain.name} {gain.pieces}")
}

pub fn offer_tab(line: Line, person: TestClient) -> BrowserTab {
  person.open_tab("/offers/{line.id}")
}

pub fn totals(tab: BrowserTab) -> List<Text> { tab.texts(css(".stats dd")) }

// Each row of the preview, as in "Di +1".
pub fn gains_shown(tab: BrowserTab) -> List<Text> {
  (names, amounts) = (tab.texts(css(".gains li div")), tab.texts(css(".gains strong")))
  List.filled_by(names.size, i => "{names[i]} {amounts[i]}")
}
