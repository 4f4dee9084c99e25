// Whom a move of the pickup reaches.
import calls { Edit }
import test_tabs { BrowserTab }
import server/scenarios { checkpoint, kill, set_peer, start, wait }
import ./fixtures {
  Street, ask, closed_street, closing, look, march, news_for, offering, passing, quiet_moment,
  revise, revising, zucchini,
}
import ./main { play }
import ./offer_page { OfferPage }
import ./pickups
import ./counting

with scenarios, test_tabs

// ## The leftovers' address

// Ann has 3 of the first offer, and Di 1 of its leftovers. Bo has asked for 1 of their leftovers.
// Returns the street at each of those three offers.
fn chain_at_41_elm() -> List<Street> {
  anns = Street(zucchini(6), ["Ann", "Di", "Bo"])
  revise(anns.gus, anns.id, details => { details.address = "41 Elm" })
  anns.ask("Ann", 3)
  anns.close()
  dis = Street { ..anns, id: anns.gus.send(offering(anns.id, 3, march(6))) }
  dis.ask("Di", 1)
  dis.close()
  bos = Street { ..dis, id: dis.gus.send(offering(dis.id, 2, march(6))) }
  bos.ask("Bo", 1)
  [anns, dis, bos]
}

fn addresses(chain: [Street]) -> List<Text> {
  chain.map(street => street.page("Gus").address else "")
}

fn form(street: Street) -> BrowserTab { street.gus.open_tab("/offers/{street.id}/edit") }

const box = "Change the leftovers' address too"
const moved = "The pickup's time or place has changed. It's on Saturday, Mar 6."

test "a corrected address reaches the leftovers, and theirs" {
  play(() => {
    chain = chain_at_41_elm()
    (tab, since) = (form(chain[0]), quiet_moment())
    expect tab.is_checked(box)
    tab.type("Pickup address", "14 Elm")
    tab.click("Save")

    expect addresses(chain) == ["14 Elm", "14 Elm", "14 Elm"]
    expect [chain[0].page("Ann"), chain[1].page("Di"), chain[2].page("Bo")].map(
      page => page.address
    ) == [some("14 Elm"), some("14 Elm"), none]
    expect news_for("Ann", since) == ["Your share is 3 pieces. {moved}"]
    expect news_for("Di", since) == ["Your share is 1 piece. {moved}"]
    expect news_for("Bo", since) == [moved]
    expect since.outgoing_calls("MAIL").all(sent => not sent.body.contains("Elm"))

    chain[2].close()
    expect chain[2].page("Bo").address == "14 Elm"
  })
}

test "a correction skips leftovers that are somewhere else, and still reaches theirs" {
  play(() => {
    chain = chain_at_41_elm()
    (dis, since) = (form(chain[1]), quiet_moment())
    dis.type("Pickup address", "7 Oak")
    dis.click(box)
    dis.click("Save")
    expect addresses(chain) == ["41 Elm", "7 Oak", "41 Elm"]
    expect ["Ann", "Di", "Bo"].map(name => news_for(name, since).size) == [0, 1, 0]

    anns = form(chain[0])
    anns.type("Pickup address", "14 Elm")
    anns.click("Save")
    expect addresses(chain) == ["14 Elm", "7 Oak", "14 Elm"]
    expect ["Ann", "Di", "Bo"].map(name => news_for(name, since).size) == [1, 1, 1]
    expect not form(chain[2]).is_visible(box)
  })
}

test "the leftovers get only the address, and hear of nothing else" {
  is_readdressed = each(false, true)
  play(() => {
    chain = chain_at_41_elm()
    before = chain[1..].map(street => street.page("Ann"))
    (tab, since) = (form(chain[0]), quiet_moment())
    tab.type("Pickup day", "2027-03-09")
    tab.type("Street or area", "Mill Lane")
    if is_readdressed { tab.type("Pickup address", "2 Mill Lane") }
    tab.click("Save")

    expect news_for("Ann", since).size == 1
    expect chain[1..].map(street => street.page("Ann")) == before
    expect news_for("Bo", since) == (if is_readdressed { [moved] } else { [] })
  })
}

test "an offer and its leftovers move together, even if the server crashes" {
  play(() => {
    chain = chain_at_41_elm()
    call = revising(chain[0].gus, chain[0].id, moves_leftovers: true, details => {
      details.address = "14 Elm"
    })

    _ = simulate(() => chain[0].gus.post_call(call))
    expect addresses(chain) == List.filled(3, addresses(chain)[0])
  })
}

// ## A move while a pickup is ticked off

test "someone who was ticked off by mistake hears of a move once they're unticked" {
  play(() => {
    street = closed_street(6, [3, 3])
    since = quiet_moment()
    street.tick("Ann")
    street.move_to(march(3))
    news =
      "Your share is 3 pieces. The pickup's time or place has changed. It's on Wednesday, Mar 3."
    expect news_for("Ann", since).is_empty() and news_for("Bo", since) == [news]

    kill()
    start([])
    street.tick("Ann", is_collected: false)
    expect news_for("Ann", since) == [news]
    for is_collected in [true, false] { street.tick("Ann", is_collected) }
    expect news_for("Ann", since) == [news] and news_for("Bo", since) == [news]
  })
}

test "a pickup that's moved there and back while it's ticked off has moved" {
  play(() => {
    street = closed_street(6, [3, 3])
    since = quiet_moment()
    street.tick("Ann")
    for day in [3, 6] { street.move_to(march(day)) }
    expect news_for("Ann", since).is_empty()
    street.tick("Ann", is_collected: false)
    expect news_for("Ann", since) == ["Your share is 3 pieces. {moved}"]
  })
}

test "a held-up mail that's dropped during a tick isn't sent on unticking" {
  play(() => {
    street = closed_street(6, [3, 3])
    wait(1m)
    set_peer("smtp", :down)
    street.move_to(march(3))
    street.tick("Ann")
    since = quiet_moment()
    set_peer("smtp", :ok)
    wait(30m)
    expect news_for("Ann", since).is_empty() and news_for("Bo", since).size == 1

    street.tick("Ann", is_collected: false)
    wait(30m)
    expect since.outgoing_calls("MAIL").size == 1
    expect street.tab("Ann").is_visible("Collect it on Wednesday, Mar 3, from:")
  })
}

// These are done to Ann's share of the leftovers. With `:first_address`, the new address is typed
// for the first offer. `:note` moves nothing.
type Handling =
  | tick
  | untick
  | release
  | restore
  | pass_on
  | day
  | hours
  | area
  | address
  | first_address
  | note

// Nothing that's refused changes anything, so the replies are ignored.
fn handle(street: Street, first_id: Str, handling: Handling, round: Int) {
  Street { id, gus, .. } = street
  match handling {
    :tick => _ = gus.post_call(Server.pickups.set_collected(street.share("Ann"), true))
    :untick => _ = gus.post_call(Server.pickups.set_collected(street.share("Ann"), false))
    :release => _ = gus.post_call(Server.pickups.release(street.share("Ann")))
    :restore => _ = gus.post_call(Server.pickups.restore(street.share("Ann")))
    :pass_on => {
      pile = look(gus, id).listing.pile
      _ = gus.post_call(Server.counting.correct(id, Edit.of(pile, pile + 1)))
      _ = gus.post_call(passing(gus, id))
    }
    :day => revise(gus, id, details => { details.listing.day = march(7 + round) })
    :hours => revise(gus, id, details => { details.listing.hours = "from {round}" })
    :area => revise(gus, id, details => { details.listing.area = "Plot {round}" })
    :address => revise(gus, id, details => { details.address = "{round} Mill Lane" })
    :note => revise(gus, id, details => { details.listing.note = "Crate {round}" })
    :first_address => revise(gus, first_id, moves_leftovers: true, details => {
      details.address = "{round} Ash Way"
    })
  }
}

fn when_and_where(street: Street) -> List<Text> {
  OfferPage { listing, address, .. } = street.page("Gus")
  ["{listing.day}", listing.hours, listing.area, address else never]
}

// Ann starts out ticked off, with 1 of the 9 leftovers that she wants.
fn expect_ann_is_kept_informed(handlings: [Handling]) {
  first = closed_street(10, [1])
  id = first.gus.send(offering(first.id, 9, march(6)))
  street = Street { ..first, id }
  revise(street.gus, id, details => { details.listing.pile = 1 })
  ask(street.who("Ann"), id, 9)
  street.gus.send(closing(look(street.gus, id)))
  wait(1s)
  street.tick("Ann")

  var known = when_and_where(street)  // as it was when she was last told to come
  for round, handling in handlings {
    kill()  // This also resets the pacing.
    start([])
    since = checkpoint()
    handle(street, first.id, handling, round)
    wait(1s)

    mails = since.outgoing_calls("MAIL Ann@example.com").filter(sent => sent.body.contains(id))
    state = look(street.gus, id).portions[0].pickup_state
    if handling is :untick {
      expect mails.size == Int(state == :waiting and known != when_and_where(street))
    }

    if state == :waiting {
      if not mails.is_empty() { known = when_and_where(street) }
      expect known == when_and_where(street)
    }
  }
}

test "nobody is left waiting without word of a move, and unticking mails nothing else" (
  handlings: [Handling; 8],
) {
  set_time_limit(5m)
  play(() => expect_ann_is_kept_informed(handlings))
}

test "whatever happens while a pickup is ticked off, unticking it tells of just a move" {
  set_time_limit(5m)
  (first, second) = (each(Handling.all), each(Handling.tick, :pass_on))
  play(() => expect_ann_is_kept_informed([first, second, :tick, :untick, :tick, :untick]))
}
