import tasks
import test_tabs { css }
import server/scenarios { wait }
import ./account { joined, signed_in }
import ./fixtures {
  ask, busy_street, closed_busy_street, closed_street, closing, division, giving_back, look,
  passing, porch, post, shares, zucchini,
}
import ./main { play }

with scenarios

test "the grower ticks off two pickups and releases the third" with test_tabs {
  play(() => {
    street = closed_busy_street()
    tab = street.tab("Gus")
    expect tab.is_visible("3 pickups to go") and tab.texts(css(".stats dd")) == ["0", "11", "0"]

    tab.click("Collected by Bo")
    expect tab.is_disabled("Release Bo's share")
    tab.click("Release Cy's share")
    expect tab.has_text(css("dialog"), "The pickup day isn't over yet.")
    tab.click("Release it")
    expect tab.is_visible("1 pickup to go") and tab.texts(css(".stats dd")) == ["2", "5", "4"]

    cys = street.tab("Cy")
    expect cys.texts(css(".pickup")) == ["Waiting", "Collected", "Released"]
    expect cys.is_visible("Your share was released") and street.page("Cy").address is none

    tab.click("Collected by Ann")
    expect tab.is_visible("Finished") and tab.is_visible("Your neighbors took home 7 pieces.")
    expect street.tab("Ann").is_visible("You collected 5 pieces")
    expect shares(street.gus, street.id) == [5, 2, 4]
  })
}

test "a neighbor gives their share back, and the grower can undo that or a tick" with test_tabs {
  play(() => {
    street = closed_busy_street()
    anns = street.tab("Ann")
    anns.click("I can't make it")
    anns.click("Give it back")
    expect anns.texts(css(".stats dd")) == ["0", "6", "5"]

    tab = street.tab("Gus")
    tab.click("Restore Ann's share")
    tab.click("Collected by Ann")
    tab.click("Collected by Ann")
    expect tab.texts(css(".stats dd")) == ["0", "11", "0"]
    expect street.page("Ann").address == porch
  })
}

test "a latecomer sees just the shares, and someone who gives theirs back may yet get some"
    with test_tabs {
  play(() => {
    street = closed_street(6, [3, 3])
    dis = joined("Di").open_tab("/offers/{street.id}")
    expect dis.is_visible("This one has been shared out")
    expect division(dis) == ["Ann: 3 of 3", "Bo: 3 of 3"]
    expect not dis.is_visible(porch) and not dis.is_visible("No more for me")

    street.give_back("Bo")
    bos = street.tab("Bo")
    expect bos.is_visible("Your share was released")
    expect bos.has_text(
      css("aside"),
      "If Gus restores your pickup, spare pieces may yet be passed on to you.",
    )
  })
}

test "a tick goes back if it can't be saved" with test_tabs {
  play(() => {
    street = closed_busy_street()
    tab = street.tab("Gus")
    tab.set_network(:offline)
    tab.click("Collected by Bo")
    expect tab.is_checked("Collected by Bo")
    wait(1m)
    expect not tab.is_checked("Collected by Bo")
  })
}

test "a share outlasts its pickup day, until the grower releases it" with test_tabs {
  play(() => {
    street = closed_busy_street()
    wait(144h)
    tab = street.tab("Bo")
    expect tab.is_visible("The pickup day has passed, so Gus may release it soon.")
    street.tick("Bo")
  })
}

test "nobody but the grower marks a pickup, even their own" {
  play(() => {
    street = closed_busy_street()
    anns = street.share("Ann")
    for person in [street.who("Ann"), street.who("Bo"), signed_in("admin")] {
      for call in [
        Server.pickups.set_collected(anns, true),
        Server.pickups.release(anns),
        Server.pickups.restore(anns),
      ] {
        expect person.send(call) fails e and e.message == "Only the grower can mark pickups."
      }
    }

    di = joined("Di")
    expect di.send(giving_back(look(di, street.id))) fails e and e.kind is :not_found
  })
}

test "there's nothing to pick up before the closing" {
  play(() => {
    street = busy_street()
    expect street.tick("Ann") fails e and e.message == "This offer hasn't been closed yet."
    expect street.give_back("Ann") fails e and e.kind is :forbidden
  })
}

test "someone whom the pile didn't reach has no pickup, and no address" with test_tabs {
  play(() => {
    (gus, ann, bo) = (joined("Gus"), joined("Ann"), joined("Bo"))
    id = post(gus, zucchini(1))
    ask(ann, id, 1)
    ask(bo, id, 1)
    gus.send(closing(look(gus, id)))
    expect bo.open_tab("/offers/{id}").is_visible("None for you this time")
    expect look(bo, id).address is none
    expect bo.send(giving_back(look(bo, id))) fails e and e.kind is :not_found
    ann.send(giving_back(look(ann, id)))
    expect look(gus, id).status is :finished
  })
}

test "if a tick races a giving back, the share ends up one or the other" {
  play(() => {
    street = closed_busy_street()
    ticking = Server.pickups.set_collected(street.share("Ann"), true)
    giving = giving_back(street.page("Ann"))
    replies = simulate(only: [], () => tasks.map_index(2, i => {
      if i == 0 { street.gus.post_call(ticking) } else { street.who("Ann").post_call(giving) }
    }))

    after = street.page("Gus")
    if replies[0].status() == 200 {
      expect replies[1].contains("That share has already been collected.") and after.spare == 0
    } else {
      expect replies[0].contains("That share has been released.") and after.spare == 5
    }
  })
}

test "an offer can be closed on its pickup day, which isn't treated as over" with test_tabs {
  play(() => {
    street = busy_street()
    wait(120h)
    street.close()
    bos = street.tab("Bo")
    expect bos.is_visible("Collect it on Saturday, Mar 6, from:")
    bos.close()

    is_next_day = each(false, true)
    if is_next_day { wait(24h) }
    tab = street.tab("Gus")
    tab.click("Release Bo's share")
    expect tab.has_text(css("dialog"), "The pickup day isn't over yet.") != is_next_day
  })
}

// ## Screens from before pieces were passed on

const changed = "Pieces have just been passed on, so that pickup has changed. Look at it again."

test "nothing is marked from a screen that shows another pickup, or another number of pieces" {
  has_collected = each(false, true)
  play(() => {
    street = closed_street(2, [2, 2])
    if has_collected { street.tick("Ann") }  // Her further pickup is then of one piece too.
    (stale, anns) = (street.share("Ann"), street.page("Ann"))
    street.release("Bo")
    street.pass_on()

    before = street.page("Gus")
    for call in [
      Server.pickups.set_collected(stale, true),
      Server.pickups.set_collected(stale, false),
      Server.pickups.release(stale),
      Server.pickups.restore(stale),
    ] {
      expect street.gus.send(call) fails e and e.message == changed
    }

    expect street.who("Ann").send(giving_back(anns)) fails e and e.message == changed
    expect street.page("Gus") == before
  })
}

test "a release is refused if pieces are passed on while its dialog is open" with test_tabs {
  is_grower = each(false, true)
  play(() => {
    street = closed_street(2, [2, 2])
    street.release("Bo")
    person = if is_grower { street.gus } else { street.who("Ann") }
    tab = person.open_tab("/offers/{street.id}")
    tab.click(if is_grower { "Release Ann's share" } else { "I can't make it" })
    street.pass_on()
    wait(5s)
    expect tab.texts(css(".gets"))[0] == "2 of 2"
    tab.click(if is_grower { "Release it" } else { "Give it back" })
    expect tab.screen().contains(changed) and street.page("Gus").spare == 0
  })
}

test "if a tick races passing on, only the piece that was handed over counts as collected" {
  play(() => {
    street = closed_street(2, [2, 2])
    street.release("Bo")
    racing = [
      Server.pickups.set_collected(street.share("Ann"), true),
      passing(street.gus, street.id),
    ]
    replies = simulate(only: [], () => tasks.map_index(2, i => street.gus.post_call(racing[i])))

    anns = copy street.page("Gus").portions[0]
    expect replies[1].status() == 200 and anns.pickup_state == :waiting
    if replies[0].status() == 200 {
      expect anns.latest_pickup == Pickup { collected_before: 1, pieces: 1 }
    } else {
      expect replies[0].contains(changed) and anns.latest_pickup == Pickup { pieces: 2 }
    }
  })
}
