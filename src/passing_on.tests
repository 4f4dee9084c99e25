import calls { ExportCall }
import tasks
import test_tabs { BrowserTab, css }
import server/scenarios { TestClient, kill, start, wait }
import ./account { signed_in }
import ./fixtures {
  Line, ask, busy_street, closed_line, division, gains_shown, look, march, offer_tab, offering,
  pass_spare_on, passing, piles_on_board, porch, post, previewed, revise, set_disabled, shares,
  totals, zucchini,
}
import ./growing
import ./main { play }
import ./pickups

with scenarios

// Ann, Bo, Cy and Di each asked for all three, and Bo has given his one back.
fn line_with_one_spare() -> Line {
  line = closed_line(3, [3, 3, 3, 3])
  line.give_back("Bo")
  line
}

test "a piece that's given back goes to the neighbor who got none, and can't be restored" {
  play(() => {
    line = line_with_one_spare()
    expect previewed(line) == ["Di 1"] and look(line.who("Di"), line.id).address is none
    pass_spare_on(line)
    expect shares(line.gus, line.id) == [1, 1, 1, 1]
    expect look(line.who("Di"), line.id).address == porch
    expect line.gus.send(Server.pickups.restore(line.share("Bo"))) fails e
      and e.message
        == "Those pieces have been offered again, passed on or taken off the count, so the share can't be restored."
  })
}

test "what nobody in line can use stays spare, and can be offered as leftovers" {
  play(() => {
    line = closed_line(10, [4, 9, 4])
    line.release("Bo")
    pass_spare_on(line)
    expect shares(line.gus, line.id) == [4, 3, 4] and look(line.gus, line.id).spare == 2
    expect pass_spare_on(line) fails e and e.message.starts_with("Nobody would get a piece")
    expect line.gus.send(Server.pickups.restore(line.share("Bo"))) fails e and e.kind is :invalid
    _ = line.gus.send(offering(line.id, 2))
    expect piles_on_board(line.gus) == [2]
  })
}

test "someone whose share is restored catches up first" {
  play(() => {
    line = closed_line(12, [12, 12, 12, 12])
    line.release("Ann")
    pass_spare_on(line)
    expect shares(line.gus, line.id) == [3, 4, 4, 4]
    line.give_back("Bo")
    line.gus.send(Server.pickups.restore(line.share("Ann")))
    expect look(line.gus, line.id).spare == 1 and previewed(line) == ["Ann 1"]
    pass_spare_on(line)
    expect shares(line.gus, line.id) == [4, 4, 4, 4] and look(line.gus, line.id).spare == 0
  })
}

test "only the grower passes pieces on, or sees who would get them" {
  play(() => {
    line = line_with_one_spare()
    for person in [line.who("Di"), signed_in("admin")] {
      expect person.send(passing(line.gus, line.id)) fails e
        and e.message == "Only the grower can pass pieces on."
      expect person.send(Server.passing_on.preview(line.id)) fails e and e.kind is :forbidden
    }
  })
}

test "there's nothing to pass on before the closing, or after a withdrawal" {
  play(() => {
    street = busy_street()
    call = Server.passing_on.pass_on(Seen.of(Passing { id: street.id, gains: [] }))
    expect street.gus.send(call) fails e and e.message == "This offer hasn't been closed yet."
    street.gus.send(Server.growing.withdraw(street.id))
    expect street.gus.send(call) fails e and e.message == "This offer has been withdrawn."
  })
}

test "a disabled neighbor is skipped, and a screen from before that is refused" {
  play(() => {
    line = line_with_one_spare()
    stale = passing(line.gus, line.id)
    set_disabled("Di", true)
    expect line.gus.send(stale) fails e and e.message.starts_with("Who would get what has just")
    expect previewed(line) == ["Ann 1"]

    set_disabled("Di", false)
    line.gus.send(stale)
    expect shares(line.gus, line.id) == [1, 1, 1, 1]
  })
}

test "pieces can be passed on until the pickup day ends, and then once there's a new day" {
  is_next_day = each(false, true)
  play(() => {
    line = line_with_one_spare()
    wait(if is_next_day { 135h } else { 134h })  // until just after midnight, or 11 pm
    if is_next_day {
      expect pass_spare_on(line) fails e and e.message.starts_with("The pickup day has passed.")
      revise(line.gus, line.id, details => { details.listing.day = march(9) })
    }

    pass_spare_on(line)
    expect shares(line.gus, line.id) == [1, 1, 1, 1]
  })
}

test "if passing a piece on races offering it again, just one of them works" {
  play(() => {
    line = line_with_one_spare()
    passing_it = passing(line.gus, line.id)
    replies = simulate(only: [], () => tasks.map_index(2, i => {
      if i == 0 { line.gus.post_call(passing_it) } else { line.gus.post_call(offering(line.id, 1)) }
    }))

    statuses = replies.map(reply => reply.status())
    if statuses[0] == 200 {
      expect 400 <= statuses[1] < 500
      expect shares(line.gus, line.id)[3] == 1 and piles_on_board(line.gus).is_empty()
    } else {
      expect 400 <= statuses[0] < 500 and statuses[1] == 200
      expect shares(line.gus, line.id)[3] == 0 and piles_on_board(line.gus) == [1]
    }
  })
}

test "pieces are passed on once, even if the server crashes or its disk fails" {
  play(() => {
    line = line_with_one_spare()
    (same_call, call) = (line.gus.with_header("idempotency-key", "on"), passing(line.gus, line.id))
    _ = simulate(() => same_call.post_call(call))
    same_call.send(call)
    expect shares(line.gus, line.id) == [1, 1, 1, 1] and look(line.gus, line.id).spare == 0
  })
}

// ## No more for me

fn declining(line: Line) -> ExportCall<()> { Server.passing_on.set_wants_no_more(line.id, true) }

test "someone who wants no more is skipped, and catches up once they take that back"
    with test_tabs {
  play(() => {
    (line, admin) = (closed_line(8, [8, 8, 8, 8]), signed_in("admin"))
    for meddler in [line.gus, admin] {
      expect meddler.send(declining(line)) fails e and e.kind is :not_found
      expect not meddler.open_tab("/offers/{line.id}").is_visible("No more for me")
    }

    anns = line.who("Ann").open_tab("/offers/{line.id}")
    anns.click("No more for me")
    expect anns.texts(css(".notes")) == ["No more for me"]
      and anns.has_text(css(".mine"), "No more")
    set_disabled("Bo", true)
    line.give_back("Cy")
    pass_spare_on(line)
    expect shares(line.gus, line.id) == [2, 2, 2, 4]

    anns.click("I'd take more after all")
    expect not anns.has_text(css(".mine"), "No more")
    line.release("Bo")
    pass_spare_on(line)
    expect shares(line.gus, line.id) == [4, 2, 2, 4] and look(line.gus, line.id).spare == 0
  })
}

test "a screen that's out of date neither passes pieces on nor ticks them off" {
  play(() => {
    line = line_with_one_spare()
    (stale, anns) = (passing(line.gus, line.id), line.share("Ann"))
    line.who("Di").send(declining(line))
    expect line.gus.send(stale) fails e and e.message.starts_with("Who would get what has just")
    expect previewed(line) == ["Ann 1"]

    wait(144h)
    expect pass_spare_on(line) fails e and e.message.starts_with("The pickup day has passed.")
    revise(line.gus, line.id, details => { details.listing.day = march(9) })
    pass_spare_on(line)
    expect line.gus.send(Server.pickups.set_collected(anns, true)) fails e
      and e.message.contains("that pickup has changed")
    expect look(line.gus, line.id).portions[0].pickup == :waiting
    expect line.share("Ann").batch.pieces == 2
  })
}

test "only someone who has fewer than they asked for can say that they want no more"
    with test_tabs {
  play(() => {
    line = closed_line(3, [1, 5])
    (ann, anns) = (line.who("Ann"), line.who("Ann").open_tab("/offers/{line.id}"))
    expect ann.send(declining(line)) fails e and e.message.starts_with("You already have all")
    expect not anns.is_visible("No more for me")

    line.release("Ann")
    anns.reload()
    anns.click("No more for me")
    line.gus.send(Server.pickups.restore(line.share("Ann")))
    anns.reload()
    anns.click("I'd take more after all")
    expect not anns.is_visible("No more for me")

    open_id = post(line.gus, zucchini(1))
    ask(ann, open_id, 5)
    expect ann.send(Server.passing_on.set_wants_no_more(open_id, true)) fails e
      and e.message == "This offer hasn't been closed yet."
  })
}

test "if wanting no more races passing on, the piece never goes to someone who wasn't shown" {
  play(() => {
    line = line_with_one_spare()
    passing_it = passing(line.gus, line.id)
    replies = simulate(only: [], () => tasks.map_index(2, i => {
      if i == 0 {
        line.gus.post_call(passing_it)
      } else {
        line.who("Di").post_call(declining(line))
      }
    }))

    expect replies[1].status() == 200
    if replies[0].status() == 200 {
      expect shares(line.gus, line.id) == [1, 1, 1, 1]
    } else {
      expect replies[0].contains("has just changed") and shares(line.gus, line.id) == [1, 1, 1, 0]
    }
  })
}

// ## What the screens then show

fn basket_badges(person: TestClient) -> List<Text> {
  person.open_tab("/basket").texts(css(".badge"))
}

test "someone who had none has a share like any other" with test_tabs {
  play(() => {
    line = line_with_one_spare()
    expect basket_badges(line.who("Di")) == ["The pile ran out"]
    pass_spare_on(line)

    dis = line.who("Di").open_tab("/basket")
    expect dis.texts(css("#to-collect .badge")) == ["1 for you"]
    expect dis.texts(css(".to-collect")) == ["1"] and dis.texts(css(".address")) == [porch]
    dis.click("Zucchini from Gus")
    expect dis.is_visible("Your share is 1 piece") and dis.texts(css(".address")) == [porch]
    expect dis.texts(css(".notes")) == ["1 passed on"] and totals(dis) == ["0", "3", "0"]
    expect not offer_tab(line, line.gus).is_visible("Restore Bo's share")
  })
}

test "new pieces join a waiting pickup, and the deal is still replayed as it was closed"
    with test_tabs {
  play(() => {
    line = closed_line(15, [9, 2, 9, 9])
    line.release("Bo")
    pass_spare_on(line)
    for name in ["Ann", "Cy", "Di"] { expect basket_badges(line.who(name)) == ["5 for you"] }
    line.give_back("Di")
    expect look(line.gus, line.id).spare == 5
    pass_spare_on(line)
    offer_tab(line, line.gus).click("Collected by Ann")
    kill()
    start([])

    tab = offer_tab(line, line.gus)
    rows: List<Text> = ["Ann: 8 of 9", "Bo: 2 of 2", "Cy: 7 of 9", "Di: 5 of 9"]
    expect division(tab) == rows and totals(tab) == ["8", "7", "0"]
    expect tab.texts(css(".notes")) == ["3 passed on", "3 passed on", "1 passed on"]
    expect tab.texts(css(".released .who")) == ["Bo", "Di"]

    tab.click("Watch the deal")
    wait(5s)
    expect division(tab) == ["Ann: 5 of 9", "Bo: 2 of 2", "Cy: 4 of 9", "Di: 4 of 9"]
    expect tab.is_visible("As it was closed") and totals(tab) == ["29", "15", "0"]
    wait(2s)
    expect division(tab) == rows
  })
}

fn pickups_and_pieces_given(line: Line) -> List<Text> { totals(line.gus.open_tab("/garden"))[1..] }

test "someone who has collected gets a further pickup of just the new pieces" with test_tabs {
  play(() => {
    line = closed_line(9, [9, 9, 9])
    for name in ["Ann", "Bo"] { line.tick(name) }
    line.release("Cy")
    expect look(line.gus, line.id).status is :finished
    pass_spare_on(line)

    tab = offer_tab(line, line.gus)
    expect division(tab)[..2] == ["Ann: 5 of 9", "Bo: 4 of 9"] and totals(tab) == ["6", "3", "0"]
    expect tab.texts(css(".notes")) == ["2 passed on · 2 to collect", "1 passed on · 1 to collect"]
    expect tab.is_visible("Shares fixed") and tab.is_visible("2 pickups to go")
    expect basket_badges(line.who("Ann")) == ["2 more for you"]
    expect pickups_and_pieces_given(line) == ["2", "6"]
    for (pickups, given) in [("1", "8"), ("2", "6"), ("1", "8")] {
      tab.click("Collected by Ann")
      expect pickups_and_pieces_given(line) == [pickups, given]
    }

    bos = offer_tab(line, line.who("Bo"))
    expect bos.is_visible("1 more piece to collect")
    bos.click("I can't make it")
    bos.click("Give it back")
    expect bos.is_visible("You collected 3 pieces") and bos.texts(css(".address")) == [porch]
    expect division(bos)[1] == "Bo (you): 3 of 9" and totals(bos) == ["8", "0", "1"]
    expect bos.texts(css(".notes")) == ["2 passed on", "3 collected, and 1 more released"]
    expect bos.texts(css(".released .who")) == ["Cy"]
    expect basket_badges(line.who("Bo")) == ["Collected 3"]

    tab.reload()
    expect tab.is_visible("Your neighbors took home 8 pieces.")
    tab.click("Restore Bo's share")
    expect totals(tab) == ["8", "1", "0"]
    tab.click("Release Bo's share")
    tab.click("Release it")
    pass_spare_on(line)
    tab.reload()
    expect division(tab)[0] == "Ann: 6 of 9" and totals(tab) == ["8", "1", "0"]
    expect tab.texts(css(".notes"))[0] == "3 passed on · 1 to collect"
  })
}

// ## The grower's screen

test "the grower sees who would get how many above the leftovers, and is warned" with test_tabs {
  play(() => {
    line = closed_line(15, [9, 2, 9, 9])
    tab = offer_tab(line, line.gus)
    expect not tab.is_visible("Pass spare pieces on")
    tab.click("Release Di's share")
    tab.click("Release it")
    expect gains_shown(tab) == ["Ann +2", "Cy +2"]
    expect tab.texts(css("aside h2"))
      == ["3 pickups to go", "Pass spare pieces on", "4 pieces to spare"]
    expect not offer_tab(line, line.who("Ann")).is_visible("Pass spare pieces on")

    tab.click("Pass on 4 pieces")
    expect tab.is_visible("Pass 4 pieces on to 2 neighbors?")
    expect tab.has_text(css("dialog"), "This can't be undone.")
    tab.click("Not yet")
    expect shares(line.gus, line.id) == [5, 2, 4, 4]

    tab.click("Pass on 4 pieces")
    tab.click("Yes, pass on")
    expect division(tab) == ["Ann: 7 of 9", "Bo: 2 of 2", "Cy: 6 of 9", "Di: 4 of 9"]
    expect tab.texts(css("aside h2")) == ["3 pickups to go"]
    expect tab.is_visible("Passed on. Everyone who gained will get an email.")
    tab.click("Collected by Ann")
    expect totals(tab) == ["7", "8", "0"]
  })
}

test "once nobody can take more, the grower is left with the leftovers" with test_tabs {
  play(() => {
    line = closed_line(10, [4, 9, 4])
    line.release("Bo")
    tab = offer_tab(line, line.gus)
    expect gains_shown(tab) == ["Cy +1"]
    tab.click("Pass on 1 piece")
    tab.click("Yes, pass on")
    expect tab.is_visible("Nobody in line can take more just now.") and gains_shown(tab).is_empty()
    tab.click("Offer the leftovers")
    expect tab.is_visible("2 to share, from Gus")
  })
}

test "if the takers change while the grower is being asked, nothing is passed on" with test_tabs {
  is_disabled = each(false, true)
  play(() => {
    line = line_with_one_spare()
    tab = offer_tab(line, line.gus)
    expect gains_shown(tab) == ["Di +1"]
    tab.click("Pass on 1 piece")
    if is_disabled { set_disabled("Di", true) } else { line.who("Di").send(declining(line)) }

    wait(5s)
    tab.click("Yes, pass on")
    expect gains_shown(tab) == ["Ann +1"] and shares(line.gus, line.id) == [1, 1, 1, 0]

    tab.click("Pass on 1 piece")
    tab.click("Yes, pass on")
    expect shares(line.gus, line.id) == [2, 1, 1, 0]
  })
}

test "after the pickup day, the grower is led to choose a new one first" with test_tabs {
  play(() => {
    line = line_with_one_spare()
    wait(144h)
    tab = offer_tab(line, line.gus)
    expect gains_shown(tab) == ["Di +1"] and not tab.is_visible("Pass on 1 piece")
    tab.click("Choose a new day")
    tab.type("Pickup day", "2027-03-09")
    tab.click("Save")
    tab.click("Pass on 1 piece")
    tab.click("Yes, pass on")
    expect division(tab)[3] == "Di: 1 of 3"
  })
}
