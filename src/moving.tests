// Whom a move of the pickup reaches.
import calls { Edit }
import test_tabs { BrowserTab }
import server/scenarios { TestClient, checkpoint, kill, start, wait }
import ./account { joined }
import ./fixtures {
  Line, ask, closed_line, closing, look, march, news_for, offering, passing, quiet_moment, revise,
  revising, zucchini,
}
import ./growing { Details }
import ./main { play }
import ./offer_page { OfferPage }
import ./pickups
import ./counting

with scenarios, test_tabs

// ## The leftovers' address

// Ann has 3 of the first offer, and Di 1 of its leftovers. Bo has asked for 1 of their leftovers.
data Chain { gus: TestClient, neighbors: List<TestClient>, ids: List<Text> }

fn chain_at_41_elm() -> Chain {
  (gus, ann, di, bo) = (joined("Gus"), joined("Ann"), joined("Di"), joined("Bo"))
  anns = gus.send(Server.growing.post(Details { listing: zucchini(6), address: "41 Elm" }))
  ask(ann, anns, 3)
  gus.send(closing(look(gus, anns)))
  dis = gus.send(offering(anns, 3, march(6)))
  ask(di, dis, 1)
  gus.send(closing(look(gus, dis)))
  bos = gus.send(offering(dis, 2, march(6)))
  ask(bo, bos, 1)
  Chain { gus, neighbors: [ann, di, bo], ids: [anns, dis, bos] }
}

fn Chain.addresses(self) -> List<Text> { @ids.map(id => look(@gus, id).address else "") }
fn Chain.form(self, place: Size) -> BrowserTab { @gus.open_tab("/offers/{@ids[place]}/edit") }

const box = "Change the leftovers' address too"
const moved = "The pickup's time or place has changed. It's on Saturday, Mar 6."

test "a corrected address reaches the leftovers, and theirs" {
  play(() => {
    chain = chain_at_41_elm()
    (tab, since) = (chain.form(0), quiet_moment())
    expect tab.is_checked(box)
    tab.type("Pickup address", "14 Elm")
    tab.click("Save")

    expect chain.addresses() == ["14 Elm", "14 Elm", "14 Elm"]
    expect List.filled_by(3, i => look(chain.neighbors[i], chain.ids[i]).address)
      == [some("14 Elm"), some("14 Elm"), none]
    expect news_for("Ann", since) == ["Your share is 3 pieces. {moved}"]
    expect news_for("Di", since) == ["Your share is 1 piece. {moved}"]
    expect news_for("Bo", since) == [moved]
    expect since.outgoing_calls("MAIL").all(sent => not sent.body.contains("Elm"))

    chain.gus.send(closing(look(chain.gus, chain.ids[2])))
    expect look(chain.neighbors[2], chain.ids[2]).address == "14 Elm"
  })
}

test "a correction skips leftovers that are somewhere else, and still reaches theirs" {
  play(() => {
    chain = chain_at_41_elm()
    (dis, since) = (chain.form(1), quiet_moment())
    dis.type("Pickup address", "7 Oak")
    dis.click(box)
    dis.click("Save")
    expect chain.addresses() == ["41 Elm", "7 Oak", "41 Elm"]
    expect ["Ann", "Di", "Bo"].map(name => news_for(name, since).size) == [0, 1, 0]

    anns = chain.form(0)
    anns.type("Pickup address", "14 Elm")
    anns.click("Save")
    expect chain.addresses() == ["14 Elm", "7 Oak", "14 Elm"]
    expect ["Ann", "Di", "Bo"].map(name => news_for(name, since).size) == [1, 1, 1]
    expect not chain.form(2).is_visible(box)
  })
}

test "the leftovers get only the address, and hear of nothing else" {
  is_readdressed = each(false, true)
  play(() => {
    chain = chain_at_41_elm()
    before = chain.ids[1..].map(id => look(chain.neighbors[0], id))
    (tab, since) = (chain.form(0), quiet_moment())
    tab.type("Pickup day", "2027-03-09")
    tab.type("Street or area", "Mill Lane")
    if is_readdressed { tab.type("Pickup address", "2 Mill Lane") }
    tab.click("Save")

    expect news_for("Ann", since).size == 1
    expect chain.ids[1..].map(id => look(chain.neighbors[0], id)) == before
    expect news_for("Bo", since) == (if is_readdressed { [moved] } else { [] })
  })
}

test "an offer and its leftovers move together, even if the server crashes" {
  play(() => {
    chain = chain_at_41_elm()
    call = revising(chain.gus, chain.ids[0], moves_leftovers: true, details => {
      details.address = "14 Elm"
    })

    _ = simulate(() => chain.gus.post_call(call))
    expect chain.addresses() == List.filled(3, chain.addresses()[0])
  })
}

// ## A move while a pickup is ticked off

test "someone who was ticked off by mistake hears of a move once they're unticked" {
  play(() => {
    line = closed_line(6, [3, 3])
    since = quiet_moment()
    line.tick("Ann")
    revise(line.gus, line.id, details => { details.listing.day = march(3) })
    news =
      "Your share is 3 pieces. The pickup's time or place has changed. It's on Wednesday, Mar 3."
    expect news_for("Ann", since).is_empty() and news_for("Bo", since) == [news]

    kill()
    start([])
    line.tick("Ann", is_collected: false)
    expect news_for("Ann", since) == [news]
    for is_collected in [true, false] { line.tick("Ann", is_collected) }
    expect news_for("Ann", since) == [news] and news_for("Bo", since) == [news]
  })
}

// These are done to Ann's share of the leftovers. With `:first_address`, the new address is typed
// for the first offer. `:note` moves nothing.
type Handling =
  | tick
  | untick
  | release
  | restore
  | pass_on
  | day
  | hours
  | area
  | address
  | first_address
  | note

// Nothing that's refused changes anything, so the replies are ignored.
fn handle(line: Line, first_id: Str, handling: Handling, round: Int) {
  Line { id, gus, .. } = line
  match handling {
    :tick => _ = gus.post_call(Server.pickups.set_collected(line.share("Ann"), true))
    :untick => _ = gus.post_call(Server.pickups.set_collected(line.share("Ann"), false))
    :release => _ = gus.post_call(Server.pickups.release(line.share("Ann")))
    :restore => _ = gus.post_call(Server.pickups.restore(line.share("Ann")))
    :pass_on => {
      pile = look(gus, id).listing.pile
      _ = gus.post_call(Server.counting.correct(id, Edit.of(pile, pile + 1)))
      _ = gus.post_call(passing(gus, id))
    }
    :day => revise(gus, id, details => { details.listing.day = march(7 + round) })
    :hours => revise(gus, id, details => { details.listing.hours = "from {round}" })
    :area => revise(gus, id, details => { details.listing.area = "Plot {round}" })
    :address => revise(gus, id, details => { details.address = "{round} Mill Lane" })
    :note => revise(gus, id, details => { details.listing.note = "Crate {round}" })
    :first_address => revise(gus, first_id, moves_leftovers: true, details => {
      details.address = "{round} Ash Way"
    })
  }
}

fn when_and_where(line: Line) -> List<Text> {
  OfferPage { listing, address, .. } = look(line.gus, line.id)
  ["{listing.day}", listing.hours, listing.area, address else never]
}

// Ann starts out ticked off, with 1 of the 9 leftovers that she wants.
fn expect_ann_is_kept_informed(handlings: [Handling]) {
  first = closed_line(10, [1])
  id = first.gus.send(offering(first.id, 9, march(6)))
  line = Line { ..first, id }
  revise(line.gus, id, details => { details.listing.pile = 1 })
  ask(line.who("Ann"), id, 9)
  line.gus.send(closing(look(line.gus, id)))
  wait(1s)
  line.tick("Ann")

  var known = when_and_where(line)  // as it was when she was last told to come
  for round, handling in handlings {
    kill()  // This also resets the pacing.
    start([])
    since = checkpoint()
    handle(line, first.id, handling, round)
    wait(1s)

    mails = since.outgoing_calls("MAIL Ann@example.com").filter(sent => sent.body.contains(id))
    pickup = look(line.gus, id).portions[0].pickup
    if handling is :untick {
      expect mails.size == Int(pickup == :waiting and known != when_and_where(line))
    }

    if pickup == :waiting {
      if not mails.is_empty() { known = when_and_where(line) }
      expect known == when_and_where(line)
    }
  }
}

test "nobody is left waiting without word of a move, and unticking mails nothing else" (
  handlings: [Handling; 8],
) {
  set_time_limit(5m)
  play(() => expect_ann_is_kept_informed(handlings))
}

test "whatever happens while a pickup is ticked off, unticking it tells of just a move" {
  set_time_limit(5m)
  (first, second) = (each(Handling.all), each(Handling.tick, :pass_on))
  play(() => expect_ann_is_kept_informed([first, second, :tick, :untick, :tick, :untick]))
}
