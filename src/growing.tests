import tasks
import test_tabs { BrowserTab, css }
import server/scenarios { kill, start, wait }
import ./account { joined, signed_in }
import ./asking
import ./board
import ./fixtures {
  Street, ask, asking_for, busy_street, closed_busy_street, closing, division, look, march, porch,
  post, revise, shares, zucchini,
}
import ./main { play }

with scenarios

// ## Posting

fn fill_in_plums(tab: BrowserTab) {
  tab.type("Produce", "Victoria plums")
  tab.type("How many", "40")
  tab.click(css("label[title=Plum]"))
  tab.type("Pickup day", "2027-03-02")
  tab.type("Hours (optional)", "4 to 7 pm")
  tab.type("Street or area", "Elm Street")
  tab.type("Pickup address", porch)
}

test "a glut is posted once, whatever the network does" with test_tabs {
  play(() => {
    gus = joined("Gus")
    tab = gus.open_tab("/")
    tab.click("Post a glut")
    fill_in_plums(tab)
    tab.set_network(each(:ok, :lost_request(1), :lost_reply(1), :repeat(5s)))
    tab.click("Post to the board")
    wait(45s)

    plums = Listing {
      produce: "Victoria plums",
      crop: :plum,
      pile: 40,
      day: march(2),
      hours: "4 to 7 pm",
      area: "Elm Street",
    }

    expect gus.send(Server.board.list()).cards.map(card => card.listing) == [plums]
  })
}

test "a mistake in the form is explained, and what was typed stays" with test_tabs {
  play(() => {
    gus = joined("Gus")
    tab = gus.open_tab("/post")
    mistakes = [
      ("How many", "0", "Enter a whole number from 1 to 999."),
      ("How many", "1000", "Enter a whole number from 1 to 999."),
      ("Produce", " ", "Say what it is, in up to 60 characters."),
      ("Pickup day", "2027-02-28", "That day has passed. Choose today or later."),
      ("Pickup day", "2027-05-31", "Choose a day in the next 90 days."),
    ]
    for (field, typed, message) in mistakes {
      fill_in_plums(tab)
      tab.type(field, typed)
      tab.click("Post to the board")
      expect tab.is_visible(message) and tab.value(field) == typed and tab.is_focused(field)
    }

    expect gus.send(Server.board.list()).cards.is_empty()
  })
}

test "today is the day in the server's time zone" {
  play(() => {
    gus = joined("Gus")
    kill()
    start(["TZ=PST8"])
    wait(20h)  // It's now Tuesday in UTC, but still Monday evening here.
    _ = post(gus, Listing { ..zucchini(5), day: march(1) })
    expect gus.send(Server.board.list()).cards.size == 1
  })
}

// ## Closing

test "closing fixes the previewed shares, and tells each neighbor where to come" with test_tabs {
  play(() => {
    street = busy_street()
    (tab, neighbors) = (street.tab("Gus"), street.tab("Cy"))
    expect tab.is_visible("Closing now gives 11 pieces to 3 neighbors.")
    expect not neighbors.is_visible("Close the offer") and not neighbors.is_visible(porch)

    tab.click("Close the offer")
    tab.click("Not yet")
    expect street.page("Gus").status is :open
    tab.click("Close the offer")
    tab.set_network(each(:ok, :lost_reply(1)))
    tab.click("Fix the shares")
    wait(45s)
    expect tab.is_visible("Shares fixed")
    expect division(tab) == ["Ann: 5 of 50", "Bo: 2 of 2", "Cy: 4 of 6"]
    expect neighbors.is_visible("Your share is 4 pieces") and neighbors.is_visible(porch)
    expect street.who("Cy").send(Server.board.list()).cards.is_empty()
  })
}

test "a request that comes while the grower is deciding stops the closing" with test_tabs {
  play(() => {
    Street { id, gus, .. } = busy_street()
    (tab, outdated) = (gus.open_tab("/offers/{id}"), look(gus, id))
    tab.click("Close the offer")
    ask(joined("Di"), id, 9)
    wait(10s)
    tab.click("Fix the shares")
    expect tab.has_text(css("body"), "this has changed since you opened it")
    expect gus.send(closing(outdated)) fails e
      and e.message == "The shares have just changed. Look them over, and close again."
    expect look(gus, id).status is :open

    tab.click("Close the offer")
    tab.click("Fix the shares")
    expect look(gus, id).status is :closed and shares(gus, id) == [3, 2, 3, 3]
  })
}

test "a closing is stopped if the same shares would go to other people" {
  play(() => {
    street = busy_street()
    outdated = street.page("Gus")
    street.who("Cy").send(Server.asking.cancel(street.id))
    ask(joined("Di"), street.id, 6)
    expect shares(street.gus, street.id) == outdated.deal.pieces
    expect street.gus.send(closing(outdated)) fails e
      and e.message.starts_with("The shares have just changed.")
  })
}

test "the grower's summary leaves out unwanted pieces, and neighbors who'd get none"
    with test_tabs {
  play(() => {
    Street { id, gus, .. } = busy_street()
    revise(gus, id, details => { details.listing.pile = 100 })
    expect gus.open_tab("/offers/{id}").is_visible("Closing now gives 58 pieces to 3 neighbors.")
    revise(gus, id, details => { details.listing.pile = 1 })
    expect gus.open_tab("/offers/{id}").is_visible("Closing now gives 1 piece to 1 neighbor.")
  })
}

test "only the grower can close" {
  play(() => {
    street = busy_street()
    for person in [street.who("Ann"), signed_in("admin")] {
      expect person.send(closing(street.page("Gus"))) fails e
        and e.message == "Only the grower can close an offer."
    }
  })
}

test "an offer can't be closed with no requests, or for a day that has passed" {
  play(() => {
    Street { id, gus, .. } = busy_street()
    expect gus.send(closing(look(gus, post(gus, zucchini(3))))) fails e
      and e.message.starts_with("Nobody is asking")
    wait(144h)
    expect gus.send(closing(look(gus, id))) fails e
      and e.message.starts_with("The pickup day has passed")
  })
}

test "nothing that comes later changes a fixed share, and nor does a restart" {
  play(() => {
    street = closed_busy_street()
    too_late = "This offer has been closed, and its shares are fixed."
    expect ask(joined("Di"), street.id, 9) fails e and e.message == too_late
    expect street.ask("Bo", 9) fails e and e.message == too_late
    expect street.who("Ann").send(Server.asking.cancel(street.id)) fails e and e.message == too_late
    expect street.close() fails e and e.message == too_late
    kill()
    start([])
    expect street.page("Gus").status is :closed and shares(street.gus, street.id) == [5, 2, 4]
  })
}

test "if a request races the closing, exactly one of them wins" {
  play(() => {
    Street { id, gus, .. } = busy_street()
    (di, seen) = (joined("Di"), look(gus, id))
    replies = simulate(only: [], () => tasks.map_index(2, i => {
      if i == 0 { gus.post_call(closing(seen)) } else { di.post_call(asking_for(seen, 9)) }
    }))

    (has_closed, has_asked) = (replies[0].status() == 200, replies[1].status() == 200)
    expect has_closed != has_asked and has_closed == (look(gus, id).status is :closed)
    if has_closed {
      expect shares(gus, id) == [5, 2, 4]
    } else {
      expect shares(gus, id) == [3, 2, 3, 3]
    }
  })
}

// ## Editing and withdrawing

test "a grower revives an overdue offer with a new day and a recount" with test_tabs {
  play(() => {
    Street { id, gus, .. } = busy_street()
    wait(144h)
    tab = gus.open_tab("/offers/{id}")
    tab.click("Choose a new day")
    expect tab.value("Pickup address") == porch and tab.is_disabled("Produce")
    tab.type("How many", "20")
    tab.type("Pickup day", "2027-03-05")
    tab.click("Save")
    expect tab.is_visible("That day has passed. Choose today or later.")
    tab.type("Pickup day", "2027-03-09")
    tab.click("Save")
    expect tab.is_visible("Taking requests") and tab.is_visible("Tuesday, Mar 9")
    expect division(tab) == ["Ann: 12 of 50", "Bo: 2 of 2", "Cy: 6 of 6"]
  })
}

test "editing a closed offer can move its pickup, but not change its produce or count"
    with test_tabs {
  play(() => {
    street = closed_busy_street()
    tab = street.gus.open_tab("/offers/{street.id}/edit")
    expect tab.is_disabled("Produce") and tab.is_disabled("How many")
    tab.type("Pickup address", "By the shed")
    tab.click("Save")
    expect street.page("Ann").address == "By the shed"
    expect revise(street.gus, street.id, details => { details.listing.pile = 3 }) fails e
      and e.message
        == "The shares are fixed, so the count has to stay 11 here. Correct it on the offer's screen."
    expect revise(street.gus, street.id, details => { details.listing.produce = "Turnips" }) fails e
      and e.message == "Neighbors have asked for “Zucchini”, so it has to stay that."
  })
}

test "nobody asks for a pickup day that they haven't seen" {
  play(() => {
    street = busy_street()
    outdated = street.page("Ann")
    street.move_to(march(9))
    expect street.who("Ann").send(asking_for(outdated, 3)) fails e
      and e.message.starts_with("The grower has changed this offer.")
  })
}

test "nobody asks for produce, hours or an area that they haven't seen" {
  play(() => {
    (gus, ann) = (joined("Gus"), joined("Ann"))
    outdated = look(ann, post(gus, zucchini(5)))
    edited = each(
      Listing { ..outdated.listing, produce: "Turnips" },
      Listing { ..outdated.listing, hours: "At dawn" },
      Listing { ..outdated.listing, area: "Mill Lane" },
    )

    revise(gus, outdated.id, details => { details.listing = edited })
    expect ann.send(asking_for(outdated, 3)) fails e
      and e.message.starts_with("The grower has changed this offer.")
  })
}

test "nobody else can edit an offer, or open its form" {
  play(() => {
    id = post(joined("Gus"), zucchini(5))
    saved = Details { listing: zucchini(5), address: porch }
    change = Edit.of(saved, Details { ..saved, address: "My place" })
    for person in [joined("Ann"), signed_in("admin")] {
      expect person.send(Server.growing.details_of(id)) fails e and e.kind is :forbidden
      expect person.send(Server.growing.update(id, change)) fails e and e.kind is :forbidden
    }
  })
}

test "the grower or staff withdraw an offer, and that's the end of it" with test_tabs {
  play(() => {
    street = busy_street()
    by_staff = each(false, true)
    tab = (if by_staff { signed_in("admin") } else { copy street.gus }).open_tab(
      "/offers/{street.id}"
    )
    tab.click(if by_staff { "Withdraw as staff" } else { "Withdraw the offer" })
    tab.click("Withdraw it")
    expect street.tab("Ann").is_visible("This offer was withdrawn")
    expect street.who("Ann").send(Server.board.list()).cards.is_empty()
    expect street.ask("Ann", 1) fails e and e.message == "This offer has been withdrawn."
    expect street.close() fails e and e.message == "This offer has been withdrawn."
  })
}

test "a neighbor can't withdraw an offer, and nobody can once it's closed" {
  play(() => {
    street = busy_street()
    expect not street.page("Ann").may_withdraw
    expect street.who("Ann").send(Server.growing.withdraw(street.id)) fails e
      and e.kind is :forbidden
    street.close()
    for person in [street.gus, signed_in("admin")] {
      expect person.send(Server.growing.withdraw(street.id)) fails e and e.kind is :forbidden
    }
  })
}
