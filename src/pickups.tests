import tasks
import test_tabs { css }
import server/scenarios { wait }
import ./account { joined, signed_in }
import ./fixtures {
  ask, busy_street, closed_line, closed_street, closing, giving_back, look, pass_spare_on, passing,
  porch, post, share_id, shares, zucchini,
}
import ./main { play }

with scenarios

test "the grower ticks off two pickups and releases the third" with test_tabs {
  play(() => {
    street = closed_street()
    tab = street.gus.open_tab("/offers/{street.id}")
    expect tab.is_visible("3 pickups to go") and tab.texts(css(".stats dd")) == ["0", "11", "0"]

    tab.click("Collected by Bo")
    expect tab.is_disabled("Release Bo's share")
    tab.click("Release Cy's share")
    expect tab.has_text(css("dialog"), "The pickup day isn't over yet.")
    tab.click("Release it")
    expect tab.is_visible("1 pickup to go") and tab.texts(css(".stats dd")) == ["2", "5", "4"]

    cys = street.cy.open_tab("/offers/{street.id}")
    expect cys.texts(css(".pickup")) == ["Waiting", "Collected", "Released"]
    expect cys.is_visible("Your share was released") and look(street.cy, street.id).address is none

    tab.click("Collected by Ann")
    expect tab.is_visible("Finished") and tab.is_visible("Your neighbors took home 7 pieces.")
    expect street.ann.open_tab("/offers/{street.id}").is_visible("You collected 5 pieces")
    expect shares(street.gus, street.id) == [5, 2, 4]
  })
}

test "a neighbor gives their share back, and the grower can undo that or a tick" with test_tabs {
  play(() => {
    street = closed_street()
    anns = street.ann.open_tab("/offers/{street.id}")
    anns.click("I can't make it")
    anns.click("Give it back")
    expect anns.texts(css(".stats dd")) == ["0", "6", "5"]

    tab = street.gus.open_tab("/offers/{street.id}")
    tab.click("Restore Ann's share")
    tab.click("Collected by Ann")
    tab.click("Collected by Ann")
    expect tab.texts(css(".stats dd")) == ["0", "11", "0"]
    expect look(street.ann, street.id).address == porch
  })
}

test "a tick goes back if it can't be saved" with test_tabs {
  play(() => {
    street = closed_street()
    tab = street.gus.open_tab("/offers/{street.id}")
    tab.set_network(:offline)
    tab.click("Collected by Bo")
    expect tab.is_checked("Collected by Bo")
    wait(1m)
    expect not tab.is_checked("Collected by Bo")
  })
}

test "a share outlasts its pickup day, until the grower releases it" with test_tabs {
  play(() => {
    street = closed_street()
    wait(144h)
    tab = street.bo.open_tab("/offers/{street.id}")
    expect tab.is_visible("The pickup day has passed, so Gus may release it soon.")
    street.gus.send(Server.pickups.set_collected(share_id(street, "Bo"), true))
  })
}

test "nobody but the grower marks a pickup, even their own" {
  play(() => {
    street = closed_street()
    anns = share_id(street, "Ann")
    for person in [street.ann, street.bo, signed_in("admin")] {
      for call in [
        Server.pickups.set_collected(anns, true),
        Server.pickups.release(anns),
        Server.pickups.restore(anns),
      ] {
        expect person.send(call) fails e and e.message == "Only the grower can mark pickups."
      }
    }

    di = joined("Di")
    expect di.send(giving_back(look(di, street.id))) fails e and e.kind is :not_found
  })
}

test "there's nothing to pick up before the closing" {
  play(() => {
    street = busy_street()
    expect street.gus.send(Server.pickups.set_collected(share_id(street, "Ann"), true)) fails e
      and e.message == "This offer hasn't been closed yet."
    expect street.ann.send(giving_back(look(street.ann, street.id))) fails e
      and e.kind is :forbidden
  })
}

test "someone whom the pile didn't reach has no pickup, and no address" with test_tabs {
  play(() => {
    (gus, ann, bo) = (joined("Gus"), joined("Ann"), joined("Bo"))
    id = post(gus, zucchini(1))
    ask(ann, id, 1)
    ask(bo, id, 1)
    gus.send(closing(look(gus, id)))
    expect bo.open_tab("/offers/{id}").is_visible("None for you this time")
    expect look(bo, id).address is none
    expect bo.send(giving_back(look(bo, id))) fails e and e.kind is :not_found
    ann.send(giving_back(look(ann, id)))
    expect look(gus, id).status is :finished
  })
}

test "if a tick races a giving back, the share ends up one or the other" {
  play(() => {
    street = closed_street()
    ticking = Server.pickups.set_collected(share_id(street, "Ann"), true)
    giving = giving_back(look(street.ann, street.id))
    replies = simulate(only: [], () => tasks.map_index(2, i => {
      if i == 0 { street.gus.post_call(ticking) } else { street.ann.post_call(giving) }
    }))

    after = look(street.gus, street.id)
    if replies[0].status() == 200 {
      expect replies[1].contains("That share has already been collected.") and after.spare == 0
    } else {
      expect replies[0].contains("That share has been released.") and after.spare == 5
    }
  })
}

test "an offer can be closed on its pickup day, which isn't treated as over" with test_tabs {
  play(() => {
    street = busy_street()
    wait(120h)
    street.gus.send(closing(look(street.gus, street.id)))
    bos = street.bo.open_tab("/offers/{street.id}")
    expect bos.is_visible("Collect it on Saturday, Mar 6, from:")
    bos.close()

    is_next_day = each(false, true)
    if is_next_day { wait(24h) }
    tab = street.gus.open_tab("/offers/{street.id}")
    tab.click("Release Bo's share")
    expect tab.has_text(css("dialog"), "The pickup day isn't over yet.") != is_next_day
  })
}

// ## Screens from before pieces were passed on

const changed = "Pieces have just been passed on, so that pickup has changed. Look at it again."

test "nothing is marked from a screen that shows another pickup, or another number of pieces" {
  has_collected = each(false, true)
  play(() => {
    line = closed_line(2, [2, 2])
    if has_collected { line.tick("Ann") }  // Her further pickup is then of one piece too.
    (stale, anns) = (line.share("Ann"), look(line.who("Ann"), line.id))
    line.release("Bo")
    pass_spare_on(line)

    before = look(line.gus, line.id)
    for call in [
      Server.pickups.set_collected(stale, true),
      Server.pickups.set_collected(stale, false),
      Server.pickups.release(stale),
      Server.pickups.restore(stale),
    ] {
      expect line.gus.send(call) fails e and e.message == changed
    }

    expect line.who("Ann").send(giving_back(anns)) fails e and e.message == changed
    expect look(line.gus, line.id) == before
  })
}

test "a release is refused if pieces are passed on while its dialog is open" with test_tabs {
  is_grower = each(false, true)
  play(() => {
    line = closed_line(2, [2, 2])
    line.release("Bo")
    person = if is_grower { line.gus } else { line.who("Ann") }
    tab = person.open_tab("/offers/{line.id}")
    tab.click(if is_grower { "Release Ann's share" } else { "I can't make it" })
    pass_spare_on(line)
    wait(5s)
    expect tab.texts(css(".gets"))[0] == "2 of 2"
    tab.click(if is_grower { "Release it" } else { "Give it back" })
    expect tab.screen().contains(changed) and look(line.gus, line.id).spare == 0
  })
}

test "if a tick races passing on, only the piece that was handed over counts as collected" {
  play(() => {
    line = closed_line(2, [2, 2])
    line.release("Bo")
    racing = [Server.pickups.set_collected(line.share("Ann"), true), passing(line.gus, line.id)]
    replies = simulate(only: [], () => tasks.map_index(2, i => line.gus.post_call(racing[i])))

    anns = copy look(line.gus, line.id).portions[0]
    expect replies[1].status() == 200 and anns.pickup == :waiting
    if replies[0].status() == 200 {
      expect anns.batch == Batch { collected_before: 1, pieces: 1 }
    } else {
      expect replies[0].contains(changed) and anns.batch == Batch { pieces: 2 }
    }
  })
}
