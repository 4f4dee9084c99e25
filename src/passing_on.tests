import calls { ExportCall }
import tasks
import test_tabs { css }
import server/scenarios { TestClient, kill, start, wait }
import ./account { signed_in }
import ./fixtures {
  Street, ask, busy_street, closed_street, division, gains_shown, march, offering, passing,
  piles_on_board, porch, post, set_disabled, shares, totals, zucchini,
}
import ./growing
import ./main { play }
import ./pickups

with scenarios

// Ann, Bo, Cy and Di each asked for all three, and Bo has given his one back.
fn street_with_one_spare() -> Street {
  street = closed_street(3, [3, 3, 3, 3])
  street.give_back("Bo")
  street
}

test "a piece that's given back goes to the neighbor who got none, and can't be restored" {
  play(() => {
    street = street_with_one_spare()
    expect street.previewed() == ["Di 1"] and street.page("Di").address is none
    street.pass_on()
    expect shares(street.gus, street.id) == [1, 1, 1, 1]
    expect street.page("Di").address == porch
    expect street.restore("Bo") fails e
      and e.message
        == "Those pieces have been offered again, passed on or taken off the count, so the share can't be restored."
  })
}

test "what nobody in line can use stays spare, and can be offered as leftovers" {
  play(() => {
    street = closed_street(10, [4, 9, 4])
    street.release("Bo")
    street.pass_on()
    expect shares(street.gus, street.id) == [4, 3, 4] and street.page("Gus").spare == 2
    expect street.pass_on() fails e and e.message.starts_with("Nobody would get a piece")
    expect street.restore("Bo") fails e and e.kind is :invalid
    _ = street.gus.send(offering(street.id, 2))
    expect piles_on_board(street.gus) == [2]
  })
}

test "someone whose share is restored catches up first" {
  play(() => {
    street = closed_street(12, [12, 12, 12, 12])
    street.release("Ann")
    street.pass_on()
    expect shares(street.gus, street.id) == [3, 4, 4, 4]
    street.give_back("Bo")
    street.restore("Ann")
    expect street.page("Gus").spare == 1 and street.previewed() == ["Ann 1"]
    street.pass_on()
    expect shares(street.gus, street.id) == [4, 4, 4, 4] and street.page("Gus").spare == 0
  })
}

test "only the grower passes pieces on, or sees who would get them" {
  play(() => {
    street = street_with_one_spare()
    for person in [street.who("Di"), signed_in("admin")] {
      expect person.send(passing(street.gus, street.id)) fails e
        and e.message == "Only the grower can pass pieces on."
      expect person.send(Server.passing_on.preview(street.id)) fails e and e.kind is :forbidden
    }
  })
}

test "there's nothing to pass on before the closing, or after a withdrawal" {
  play(() => {
    street = busy_street()
    call = Server.passing_on.pass_on(Seen.of(Passing { id: street.id, gains: [] }))
    expect street.gus.send(call) fails e and e.message == "This offer hasn't been closed yet."
    street.gus.send(Server.growing.withdraw(street.id))
    expect street.gus.send(call) fails e and e.message == "This offer has been withdrawn."
  })
}

test "a disabled neighbor is skipped, and a screen from before that is refused" {
  play(() => {
    street = street_with_one_spare()
    stale = passing(street.gus, street.id)
    set_disabled("Di", true)
    expect street.gus.send(stale) fails e and e.message.starts_with("Who would get what has just")
    expect street.previewed() == ["Ann 1"]

    set_disabled("Di", false)
    street.gus.send(stale)
    expect shares(street.gus, street.id) == [1, 1, 1, 1]
  })
}

test "pieces can be passed on until the pickup day ends, and then once there's a new day" {
  is_next_day = each(false, true)
  play(() => {
    street = street_with_one_spare()
    wait(if is_next_day { 135h } else { 134h })  // until just after midnight, or 11 pm
    if is_next_day {
      expect street.pass_on() fails e and e.message.starts_with("The pickup day has passed.")
      street.move_to(march(9))
    }

    street.pass_on()
    expect shares(street.gus, street.id) == [1, 1, 1, 1]
  })
}

test "if passing a piece on races offering it again, just one of them works" {
  play(() => {
    street = street_with_one_spare()
    passing_it = passing(street.gus, street.id)
    replies = simulate(only: [], () => tasks.map_index(2, i => {
      if i == 0 {
        street.gus.post_call(passing_it)
      } else {
        street.gus.post_call(offering(street.id, 1))
      }
    }))

    statuses = replies.map(reply => reply.status())
    if statuses[0] == 200 {
      expect 400 <= statuses[1] < 500
      expect shares(street.gus, street.id)[3] == 1 and piles_on_board(street.gus).is_empty()
    } else {
      expect 400 <= statuses[0] < 500 and statuses[1] == 200
      expect shares(street.gus, street.id)[3] == 0 and piles_on_board(street.gus) == [1]
    }
  })
}

test "pieces are passed on once, even if the server crashes or its disk fails" {
  play(() => {
    street = street_with_one_spare()
    (same_call, call) =
      (street.gus.with_header("idempotency-key", "on"), passing(street.gus, street.id))
    _ = simulate(() => same_call.post_call(call))
    same_call.send(call)
    expect shares(street.gus, street.id) == [1, 1, 1, 1] and street.page("Gus").spare == 0
  })
}

// ## No more for me

fn declining(street: Street) -> ExportCall<()> {
  Server.passing_on.set_wants_no_more(street.id, true)
}

test "someone who wants no more is skipped, and catches up once they take that back"
    with test_tabs {
  play(() => {
    (street, admin) = (closed_street(8, [8, 8, 8, 8]), signed_in("admin"))
    for meddler in [street.gus, admin] {
      expect meddler.send(declining(street)) fails e and e.kind is :not_found
      expect not meddler.open_tab("/offers/{street.id}").is_visible("No more for me")
    }

    anns = street.tab("Ann")
    anns.click("No more for me")
    expect anns.texts(css(".notes")) == ["No more for me"]
      and anns.has_text(css(".mine"), "No more")
    set_disabled("Bo", true)
    street.give_back("Cy")
    street.pass_on()
    expect shares(street.gus, street.id) == [2, 2, 2, 4]

    anns.click("I'd take more after all")
    expect not anns.has_text(css(".mine"), "No more")
    street.release("Bo")
    street.pass_on()
    expect shares(street.gus, street.id) == [4, 2, 2, 4] and street.page("Gus").spare == 0
  })
}

test "a screen that's out of date neither passes pieces on nor ticks them off" {
  play(() => {
    street = street_with_one_spare()
    (stale, anns) = (passing(street.gus, street.id), street.share("Ann"))
    street.who("Di").send(declining(street))
    expect street.gus.send(stale) fails e and e.message.starts_with("Who would get what has just")
    expect street.previewed() == ["Ann 1"]

    wait(144h)
    expect street.pass_on() fails e and e.message.starts_with("The pickup day has passed.")
    street.move_to(march(9))
    street.pass_on()
    expect street.gus.send(Server.pickups.set_collected(anns, true)) fails e
      and e.message.contains("that pickup has changed")
    expect street.page("Gus").portions[0].pickup_state == :waiting
    expect street.share("Ann").latest_pickup.pieces == 2
  })
}

test "only someone who has fewer than they asked for can say that they want no more"
    with test_tabs {
  play(() => {
    street = closed_street(3, [1, 5])
    (ann, anns) = (street.who("Ann"), street.tab("Ann"))
    expect ann.send(declining(street)) fails e and e.message.starts_with("You already have all")
    expect not anns.is_visible("No more for me")

    street.release("Ann")
    anns.reload()
    anns.click("No more for me")
    street.restore("Ann")
    anns.reload()
    anns.click("I'd take more after all")
    expect not anns.is_visible("No more for me")

    open_id = post(street.gus, zucchini(1))
    ask(ann, open_id, 5)
    expect ann.send(Server.passing_on.set_wants_no_more(open_id, true)) fails e
      and e.message == "This offer hasn't been closed yet."
  })
}

test "if wanting no more races passing on, the piece never goes to someone who wasn't shown" {
  play(() => {
    street = street_with_one_spare()
    passing_it = passing(street.gus, street.id)
    replies = simulate(only: [], () => tasks.map_index(2, i => {
      if i == 0 {
        street.gus.post_call(passing_it)
      } else {
        street.who("Di").post_call(declining(street))
      }
    }))

    expect replies[1].status() == 200
    if replies[0].status() == 200 {
      expect shares(street.gus, street.id) == [1, 1, 1, 1]
    } else {
      expect replies[0].contains("has just changed")
        and shares(street.gus, street.id) == [1, 1, 1, 0]
    }
  })
}

// ## What the screens then show

fn basket_badges(person: TestClient) -> List<Text> {
  person.open_tab("/basket").texts(css(".badge"))
}

test "someone who had none has a share like any other" with test_tabs {
  play(() => {
    street = street_with_one_spare()
    expect basket_badges(street.who("Di")) == ["The pile ran out"]
    street.pass_on()

    dis = street.who("Di").open_tab("/basket")
    expect dis.texts(css("#to-collect .badge")) == ["1 for you"]
    expect dis.texts(css(".to-collect")) == ["1"] and dis.texts(css(".address")) == [porch]
    dis.click("Zucchini from Gus")
    expect dis.is_visible("Your share is 1 piece") and dis.texts(css(".address")) == [porch]
    expect dis.texts(css(".notes")) == ["1 passed on"] and totals(dis) == ["0", "3", "0"]
    expect not street.tab("Gus").is_visible("Restore Bo's share")
  })
}

test "new pieces join a waiting pickup, and the deal is still replayed as it was closed"
    with test_tabs {
  play(() => {
    street = closed_street(15, [9, 2, 9, 9])
    street.release("Bo")
    street.pass_on()
    for name in ["Ann", "Cy", "Di"] { expect basket_badges(street.who(name)) == ["5 for you"] }
    street.give_back("Di")
    expect street.page("Gus").spare == 5
    street.pass_on()
    street.tab("Gus").click("Collected by Ann")
    kill()
    start([])

    tab = street.tab("Gus")
    rows: List<Text> = ["Ann: 8 of 9", "Bo: 2 of 2", "Cy: 7 of 9", "Di: 5 of 9"]
    expect division(tab) == rows and totals(tab) == ["8", "7", "0"]
    expect tab.texts(css(".notes")) == ["3 passed on", "3 passed on", "1 passed on"]
    expect tab.texts(css(".released .who")) == ["Bo", "Di"]

    tab.click("Watch the deal")
    wait(5s)
    expect division(tab) == ["Ann: 5 of 9", "Bo: 2 of 2", "Cy: 4 of 9", "Di: 4 of 9"]
    expect tab.is_visible("As it was closed") and totals(tab) == ["29", "15", "0"]
    wait(2s)
    expect division(tab) == rows
  })
}

fn pickups_and_pieces_given(street: Street) -> List<Text> {
  totals(street.gus.open_tab("/garden"))[1..]
}

test "someone who has collected gets a further pickup of just the new pieces" with test_tabs {
  play(() => {
    street = closed_street(9, [9, 9, 9])
    for name in ["Ann", "Bo"] { street.tick(name) }
    street.release("Cy")
    expect street.page("Gus").status is :finished
    street.pass_on()

    tab = street.tab("Gus")
    expect division(tab)[..2] == ["Ann: 5 of 9", "Bo: 4 of 9"] and totals(tab) == ["6", "3", "0"]
    expect tab.texts(css(".notes")) == ["2 passed on · 2 to collect", "1 passed on · 1 to collect"]
    expect tab.is_visible("Shares fixed") and tab.is_visible("2 pickups to go")
    expect basket_badges(street.who("Ann")) == ["2 more for you"]
    expect pickups_and_pieces_given(street) == ["2", "6"]
    for (pickups, given) in [("1", "8"), ("2", "6"), ("1", "8")] {
      tab.click("Collected by Ann")
      expect pickups_and_pieces_given(street) == [pickups, given]
    }

    bos = street.tab("Bo")
    expect bos.is_visible("1 more piece to collect")
    bos.click("I can't make it")
    bos.click("Give it back")
    expect bos.is_visible("You collected 3 pieces") and bos.texts(css(".address")) == [porch]
    expect division(bos)[1] == "Bo (you): 3 of 9" and totals(bos) == ["8", "0", "1"]
    expect bos.texts(css(".notes")) == ["2 passed on", "3 collected, and 1 more released"]
    expect bos.texts(css(".released .who")) == ["Cy"]
    expect basket_badges(street.who("Bo")) == ["Collected 3"]

    tab.reload()
    expect tab.is_visible("Your neighbors took home 8 pieces.")
    tab.click("Restore Bo's share")
    expect totals(tab) == ["8", "1", "0"]
    tab.click("Release Bo's share")
    tab.click("Release it")
    street.pass_on()
    tab.reload()
    expect division(tab)[0] == "Ann: 6 of 9" and totals(tab) == ["8", "1", "0"]
    expect tab.texts(css(".notes"))[0] == "3 passed on · 1 to collect"
  })
}

// ## The grower's screen

test "the grower sees who would get how many above the leftovers, and is warned" with test_tabs {
  play(() => {
    street = closed_street(15, [9, 2, 9, 9])
    tab = street.tab("Gus")
    expect not tab.is_visible("Pass spare pieces on")
    tab.click("Release Di's share")
    tab.click("Release it")
    expect gains_shown(tab) == ["Ann +2", "Cy +2"]
    expect tab.texts(css("aside h2"))
      == ["3 pickups to go", "Pass spare pieces on", "4 pieces to spare"]
    expect not street.tab("Ann").is_visible("Pass spare pieces on")

    tab.click("Pass on 4 pieces")
    expect tab.is_visible("Pass 4 pieces on to 2 neighbors?")
    expect tab.has_text(css("dialog"), "This can't be undone.")
    tab.click("Not yet")
    expect shares(street.gus, street.id) == [5, 2, 4, 4]

    tab.click("Pass on 4 pieces")
    tab.click("Yes, pass on")
    expect division(tab) == ["Ann: 7 of 9", "Bo: 2 of 2", "Cy: 6 of 9", "Di: 4 of 9"]
    expect tab.texts(css("aside h2")) == ["3 pickups to go"]
    expect tab.is_visible("Passed on. Everyone who gained will get an email.")
    tab.click("Collected by Ann")
    expect totals(tab) == ["7", "8", "0"]
  })
}

test "once nobody can take more, the grower is left with the leftovers" with test_tabs {
  play(() => {
    street = closed_street(10, [4, 9, 4])
    street.release("Bo")
    tab = street.tab("Gus")
    expect gains_shown(tab) == ["Cy +1"]
    tab.click("Pass on 1 piece")
    tab.click("Yes, pass on")
    expect tab.is_visible("Nobody in line can take more just now.") and gains_shown(tab).is_empty()
    tab.click("Offer the leftovers")
    expect tab.is_visible("2 to share, from Gus")
  })
}

test "if the takers change while the grower is being asked, nothing is passed on" with test_tabs {
  is_disabled = each(false, true)
  play(() => {
    street = street_with_one_spare()
    tab = street.tab("Gus")
    expect gains_shown(tab) == ["Di +1"]
    tab.click("Pass on 1 piece")
    if is_disabled { set_disabled("Di", true) } else { street.who("Di").send(declining(street)) }

    wait(5s)
    tab.click("Yes, pass on")
    expect gains_shown(tab) == ["Ann +1"] and shares(street.gus, street.id) == [1, 1, 1, 0]

    tab.click("Pass on 1 piece")
    tab.click("Yes, pass on")
    expect shares(street.gus, street.id) == [2, 1, 1, 0]
  })
}

test "after the pickup day, the grower is led to choose a new one first" with test_tabs {
  play(() => {
    street = street_with_one_spare()
    wait(144h)
    tab = street.tab("Gus")
    expect gains_shown(tab) == ["Di +1"] and not tab.is_visible("Pass on 1 piece")
    tab.click("Choose a new day")
    tab.type("Pickup day", "2027-03-09")
    tab.click("Save")
    tab.click("Pass on 1 piece")
    tab.click("Yes, pass on")
    expect division(tab)[3] == "Di: 1 of 3"
  })
}
