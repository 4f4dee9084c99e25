import test_tabs { css }
import server/scenarios { wait }
import ./account { joined }
import ./fixtures { ask, closed_busy_street, closing, look, march, porch, post, zucchini }
import ./growing
import ./main { play }

with scenarios, test_tabs

test "a basket sorts a neighbor's requests by what they have to do next" {
  play(() => {
    street = closed_busy_street()
    for (produce, day) in [("Pears", 2), ("Figs", 9), ("Kale", 5)] {
      id = post(street.gus, Listing { ..zucchini(3), produce, day: march(day) })
      ask(street.who("Cy"), id, 7)
      if produce == "Kale" { street.gus.send(Server.growing.withdraw(id)) }
    }

    wait(48h)
    tab = street.who("Cy").open_tab("/basket")
    expect tab.texts(css(".to-collect")) == ["1"] and tab.texts(css(".address")) == [porch]
    expect tab.texts(css("#to-collect h3")) == ["Zucchini from Gus"]
    expect tab.texts(css("#asked-for h3")) == ["Pears from Gus", "Figs from Gus"]
    expect tab.texts(css("#earlier h3")) == ["Kale from Gus"]
    expect tab.texts(css(".badge"))
      == ["4 for you", "Pickup day passed", "You'd get 3 of 7", "Withdrawn"]
  })
}

test "a share that's collected or released is no longer there to collect" {
  play(() => {
    street = closed_busy_street()
    street.tick("Ann")
    street.give_back("Bo")
    (anns, bos) = (street.who("Ann").open_tab("/basket"), street.who("Bo").open_tab("/basket"))
    expect anns.texts(css("#earlier .badge")) == ["Collected 5"]
    expect bos.texts(css("#earlier .badge")) == ["Released"]
    expect anns.count(css(".to-collect")) == 0 and bos.count(css(".to-collect")) == 0
  })
}

test "a basket has nobody else's requests" {
  play(() => {
    _ = closed_busy_street()
    tab = joined("Di").open_tab("/basket")
    expect tab.is_visible("Your basket is empty") and tab.count(css("article")) == 0
  })
}

test "the share that has to be collected soonest comes first" {
  play(() => {
    street = closed_busy_street()
    id = post(street.gus, Listing { ..zucchini(3), produce: "Figs", day: march(9) })
    ask(street.who("Cy"), id, 7)
    street.gus.send(closing(look(street.gus, id)))
    tab = street.who("Cy").open_tab("/basket")
    expect tab.texts(css("#to-collect h3")) == ["Zucchini from Gus", "Figs from Gus"]
    expect tab.texts(css(".to-collect")) == ["2"]
  })
}

test "a basket keeps every live request, and the 20 newest of the rest" {
  play(() => {
    street = closed_busy_street()
    var ids = List<Text>()
    for _ in 0..22 {
      id = post(street.gus, zucchini(3))
      ask(street.who("Cy"), id, 1)
      ids.push(id)
    }

    expect street.who("Cy").send(Server.basket.mine()).asked_for.size == 22
    for id in ids[1..] { street.gus.send(Server.growing.withdraw(id)) }

    cys = street.who("Cy").send(Server.basket.mine())
    expect cys.to_collect.map(entry => entry.id) == [street.id]
    expect cys.asked_for.map(entry => entry.id) == ids[..1]
    expect cys.earlier.map(entry => entry.id) == ids[2..].reversed()
  })
}
