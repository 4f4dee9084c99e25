// Whom a move of the pickup reaches.
import calls { Seen }
import test_tabs
import server/scenarios { TestClient }
import ./account { joined }
import ./fixtures { ask, closing, look, march, zucchini }
import ./growing { Details }
import ./leftovers
import ./main { play }
import ./notices { news_for, quiet_moment }

with scenarios, test_tabs

// ## The leftovers' address

// Ann has 3 of the first offer, and Di 1 of its leftovers. Bo has asked for 1 of their leftovers.
data Chain { gus: TestClient, neighbors: List<TestClient>, ids: List<Text> }

fn chain_at_41_elm() -> Chain {
  (gus, ann, di, bo) = (joined("Gus"), joined("Ann"), joined("Di"), joined("Bo"))
  anns = gus.send(Server.growing.post(Details { listing: zucchini(6), address: "41 Elm" }))
  ask(ann, anns, 3)
  gus.send(closing(look(gus, anns)))
  dis = gus.send(Server.leftovers.offer_again(anns, Seen.of(3), march(6)))
  ask(di, dis, 1)
  gus.send(closing(look(gus, dis)))
  bos = gus.send(Server.leftovers.offer_again(dis, Seen.of(2), march(6)))
  ask(bo, bos, 1)
  Chain { gus, neighbors: [ann, di, bo], ids: [anns, dis, bos] }
}

fn Chain.addresses(self) -> List<Text> { @ids.map(id => look(@gus, id).address else "") }

const moved = "The pickup's time or place has changed. It's on Saturday, Mar 6."

test "a corrected address reaches the leftovers, and theirs" {
  play(() => {
    chain = chain_at_41_elm()
    (tab, since) = (chain.gus.open_tab("/offers/{chain.ids[0]}/edit"), quiet_moment())
    tab.type("Pickup address", "14 Elm")
    tab.click("Save")

    expect chain.addresses() == ["14 Elm", "14 Elm", "14 Elm"]
    expect List.filled_by(3, i => look(chain.neighbors[i], chain.ids[i]).address)
      == [some("14 Elm"), some("14 Elm"), none]
    expect news_for("Ann", since) == ["Your share is 3 pieces. {moved}"]
    expect news_for("Di", since) == ["Your share is 1 piece. {moved}"]
    expect news_for("Bo", since) == [moved]
    expect since.outgoing_calls("MAIL").all(sent => not sent.body.contains("Elm"))

    chain.gus.send(closing(look(chain.gus, chain.ids[2])))
    expect look(chain.neighbors[2], chain.ids[2]).address == "14 Elm"
  })
}
