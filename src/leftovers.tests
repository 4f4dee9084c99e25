import tasks
import test_tabs { css }
import server/scenarios
import ./account { joined }
import ./fixtures {
  Street, ask, closed_busy_street, closing, giving_back, look, march, offering, piles_on_board,
  porch, post, revise, shares, zucchini,
}
import ./main { play }
import ./pickups

with scenarios

fn street_with_four_spare() -> Street {
  street = closed_busy_street()
  street.give_back("Cy")
  street
}

test "a latecomer gets a released share, and the fixed ones stay as they were" with test_tabs {
  play(() => {
    street = street_with_four_spare()
    tab = street.tab("Gus")
    expect tab.is_visible("4 pieces to spare")
    tab.type("Pickup day for the leftovers", "2027-03-08")
    tab.click("Offer the leftovers")
    expect tab.is_visible("4 to share, from Gus") and tab.is_visible("Monday, Mar 8")

    di = joined("Di")
    late = di.open_tab("/offers/{street.id}")
    expect late.has_text(css("main"), "4 pieces went back on the board.")
    expect late.texts(css(".stats dd")) == ["0", "7", "0"]
    late.click("See the leftovers")
    id = copy look(di, street.id).leftovers[0].id
    expect late.address() == "/offers/{id}"

    ask(di, id, 99)
    street.gus.send(closing(look(street.gus, id)))
    expect shares(di, id) == [4] and look(di, id).address == porch
    expect shares(di, street.id) == [5, 2, 4]
  })
}

test "an offer leads to each offer of its leftovers, oldest first" with test_tabs {
  play(() => {
    (gus, ann, bo) = (joined("Gus"), joined("Ann"), joined("Bo"))
    id = post(gus, zucchini(6))
    ask(ann, id, 2)
    ask(bo, id, 1)
    gus.send(closing(look(gus, id)))
    three = gus.send(offering(id, 3))
    bo.send(giving_back(look(bo, id)))
    one = gus.send(offering(id, 1, march(7)))

    tab = ann.open_tab("/offers/{id}")
    expect tab.has_text(css("main"), "4 pieces went back on the board.")
    expect tab.texts(css("main a[href^='/offers/']"))
      == ["See the offer of 3", "See the offer of 1"]
    expect tab.attribute("See the offer of 3", "href") == "/offers/{three}"
    expect tab.attribute("See the offer of 1", "href") == "/offers/{one}"
  })
}

test "a share can't be restored once its pieces have been offered again" with test_tabs {
  play(() => {
    street = street_with_four_spare()
    _ = street.gus.send(offering(street.id, 4))
    expect street.restore("Cy") fails e
      and e.message.starts_with("Those pieces have been offered again")
    expect not street.tab("Gus").is_visible("Restore Cy's share")

    street.give_back("Bo")
    _ = street.gus.send(offering(street.id, 2))
    expect piles_on_board(street.gus) == [4, 2] and street.page("Gus").spare == 0
  })
}

test "a grower who counts the whole crate can't promise the fixed shares again" with test_tabs {
  play(() => {
    street = street_with_four_spare()
    id = street.gus.send(offering(street.id, 4))
    tab = street.gus.open_tab("/offers/{id}/edit")
    tab.type("How many", "11")
    tab.click("Save")

    ask(joined("Di"), id, 99)
    expect shares(street.gus, id) == [4]
    expect tab.is_visible("The leftovers came to 4 pieces. Post any more as a new offer.")
  })
}

test "recounting or withdrawing the leftovers gives nothing back to the first offer" {
  play(() => {
    street = street_with_four_spare()
    id = street.gus.send(offering(street.id, 4))
    for pile in [1, 4, 3] {
      revise(street.gus, id, details => { details.listing.pile = pile })
      expect piles_on_board(street.gus) == [pile]
    }

    street.gus.send(Server.growing.withdraw(id))

    first = street.page("Gus")
    expect first.offered_again == 4 and first.spare == 0
    expect street.restore("Cy") fails e
      and e.message.starts_with("Those pieces have been offered again")
  })
}

test "only the grower offers leftovers, for a day to come and as many as they saw" {
  play(() => {
    street = street_with_four_spare()
    expect street.who("Cy").send(offering(street.id, 4)) fails e and e.kind is :forbidden
    expect street.gus.send(offering(street.id, 9)) fails e
      and e.message.starts_with("You now have 4 spare.")
    yesterday = march(1).plus_days(-1) else never
    expect street.gus.send(offering(street.id, 4, yesterday)) fails e and e.field == "day"
  })
}

test "leftovers that are offered from three devices at once reach the board once" {
  play(() => {
    street = street_with_four_spare()
    _ = simulate(
      only: [],
      () => tasks.map_index(3, _ => street.gus.post_call(offering(street.id, 4))),
    )
    expect piles_on_board(street.gus) == [4]
  })
}

test "if restoring a share races offering it again, its pieces go to just one of them" {
  play(() => {
    street = street_with_four_spare()
    restoring = Server.pickups.restore(street.share("Cy"))
    replies = simulate(only: [], () => tasks.map_index(2, i => {
      if i == 0 {
        street.gus.post_call(restoring)
      } else {
        street.gus.post_call(offering(street.id, 4))
      }
    }))

    (is_restored, is_offered) = (replies[0].status() == 200, replies[1].status() == 200)
    expect is_restored != is_offered
    cys = street.page("Gus").portions[2].pickup_state
    if is_restored {
      expect cys == :waiting and piles_on_board(street.gus).is_empty()
    } else {
      expect cys == :released and piles_on_board(street.gus) == [4]
    }
  })
}

test "leftovers reach the board once, even if the server crashes or its disk fails" {
  play(() => {
    street = street_with_four_spare()
    same_call = street.gus.with_header("idempotency-key", "leftovers")
    _ = simulate(() => same_call.post_call(offering(street.id, 4)))
    _ = same_call.send(offering(street.id, 4))
    expect piles_on_board(street.gus) == [4] and street.page("Gus").spare == 0
  })
}
