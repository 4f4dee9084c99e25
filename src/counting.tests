import calls { ExportCall }
import tasks
import test_tabs { BrowserTab, css }
import server/scenarios { kill, start, wait }
import ./account { signed_in }
import ./fixtures {
  Street, busy_street, closed_street, division, gains_shown, look, march, news_for, offering,
  passing, quiet_moment, shares, totals,
}
import ./garden
import ./growing
import ./main { play }
import ./pickups

with scenarios

// Ann, Bo and Cy each asked for nine, and have four.
fn street_of_twelve() -> Street { closed_street(12, [9, 9, 9]) }

fn correcting(id: Str, seen: Count, count: Count) -> ExportCall<Count> {
  Server.counting.correct(id, Edit.of(seen, count))
}

fn correct_to(street: Street, count: Count) {
  _ = street.gus.send(correcting(street.id, street.page("Gus").listing.pile, count))
}

fn count_and_spare(street: Street) -> (Int, Int) {
  seen = street.page("Gus")
  (seen.listing.pile, seen.spare)
}

test "extra pieces are spare until they're passed on, and nobody is mailed before that" {
  play(() => {
    street = street_of_twelve()
    since = quiet_moment()
    correct_to(street, 15)
    expect count_and_spare(street) == (15, 3) and shares(street.gus, street.id) == [4, 4, 4]
    for name in ["Gus", "Ann", "Bo", "Cy"] { expect news_for(name, since).is_empty() }

    street.pass_on()
    kill()
    start([])
    expect count_and_spare(street) == (15, 0) and shares(street.gus, street.id) == [5, 5, 5]
  })
}

test "the leftovers have what's spare after a correction, and a later one leaves them alone" {
  play(() => {
    street = closed_street(10, [2, 3])
    correct_to(street, 7)
    expect count_and_spare(street) == (7, 2)
    expect street.gus.send(offering(street.id, 5)) fails e
      and e.message.starts_with("You now have 2 spare.")
    leftovers = look(street.gus, street.gus.send(offering(street.id, 2)))
    expect leftovers.listing.pile == 2

    correct_to(street, 8)
    expect count_and_spare(street) == (8, 1) and look(street.gus, leftovers.id) == leftovers
  })
}

test "a released share can be restored only while the count leaves enough spare" {
  play(() => {
    street = closed_street(9, [9, 9, 9])
    street.release("Cy")
    correct_to(street, 8)
    expect count_and_spare(street) == (8, 2) and street.previewed() == ["Ann 1", "Bo 1"]
    expect street.restore("Cy") fails e and e.message.contains("or taken off the count")

    correct_to(street, 9)
    street.restore("Cy")
    expect count_and_spare(street) == (9, 0)
      and street.page("Gus").portions[2].pickup_state == :waiting
  })
}

test "only the grower corrects the count, and only to 1 to 999" {
  play(() => {
    street = street_of_twelve()
    for person in [street.who("Ann"), signed_in("admin")] {
      expect person.send(correcting(street.id, 12, 15)) fails e
        and e.message == "Only the grower can correct the count."
    }

    status_for = each((1000, 400), (0, 400), (999, 200))
    body = "\{\"id\": \"{street.id}\", \"change\": \{\"was\": 12, \"now\": {status_for.0}}}"
    expect street.gus.post("/_calls/counting/correct", body).status() == status_for.1
    expect count_and_spare(street).0 == (if status_for.1 == 200 { 999 } else { 12 })
  })
}

test "there's no count to correct before the closing, or after a withdrawal" {
  play(() => {
    street = busy_street()
    call = correcting(street.id, 11, 15)
    expect street.gus.send(call) fails e and e.message == "This offer hasn't been closed yet."
    street.gus.send(Server.growing.withdraw(street.id))
    expect street.gus.send(call) fails e and e.message == "This offer has been withdrawn."
  })
}

test "a screen from before a correction neither corrects the count nor passes pieces on" {
  play(() => {
    street = street_of_twelve()
    correct_to(street, 14)
    expect street.gus.send(correcting(street.id, 12, each(12, 13, 14))) fails e
      and e.message.starts_with("The count has just been corrected to 14.")
    expect count_and_spare(street) == (14, 2) and street.previewed() == ["Ann 1", "Bo 1"]

    stale = passing(street.gus, street.id)
    correct_to(street, 15)
    expect street.gus.send(stale) fails e and e.message.starts_with("Who would get what has just")
    seen = street.page("Gus")
    expect shares(street.gus, street.id) == [4, 4, 4] and seen.deal.pieces == [4, 4, 4]
    expect seen.pile_at_closing == 12
  })
}

test "the count can be corrected after the pickup day, but passing on needs a new one" {
  play(() => {
    street = closed_street(6, [5, 5])
    for name in ["Ann", "Bo"] { street.tick(name) }
    wait(144h)
    correct_to(street, 8)
    expect count_and_spare(street) == (8, 2)
    expect street.gus.send(Server.garden.mine())[0].pieces_collected == 6
    expect street.pass_on() fails e and e.message.starts_with("The pickup day has passed.")

    street.move_to(march(9))
    street.pass_on()
    expect street.page("Gus").portions
        .map(it => (it.shown, it.latest_pickup.pieces, it.pickup_state))
      == [(4, 1, :waiting), (4, 1, :waiting)]
  })
}

test "the count can't go below the pieces that are collected, waiting or offered again" {
  play(() => {
    street = closed_street(10, [2, 3])
    street.tick("Ann")
    _ = street.gus.send(offering(street.id, 5))
    expect correct_to(street, 9) fails e
      and e.message
        == "10 pieces are collected, waiting or offered again, so the count can't be less. To go lower, release a pickup first."

    street.release("Bo")
    expect correct_to(street, 6) fails e
      and e.message
        == "7 pieces are collected, waiting or offered again, so the count can't be less."
    correct_to(street, 7)
    expect count_and_spare(street) == (7, 0)
  })
}

test "a closed offer of leftovers can be corrected, up to what it was given" {
  play(() => {
    first = closed_street(6, [2])
    street = Street { ..first, id: first.gus.send(offering(first.id, 4)) }
    street.ask("Ann", 1)
    street.close()
    for count in [2, 4] { correct_to(street, count) }
    expect correct_to(street, 5) fails e
      and e.message.starts_with("The leftovers came to 4 pieces.")
    expect count_and_spare(street) == (4, 3) and count_and_spare(first) == (6, 0)
  })
}

test "if lowering the count races another use of the spare pieces, just one of them works" {
  rival = each(0..4)
  play(() => {
    street = closed_street(9, [9, 9, 9])
    street.release("Cy")
    (passing_them, cys) = (passing(street.gus, street.id), street.share("Cy"))
    replies = simulate(only: [], () => tasks.map_index(2, i => match (i, rival) {
      (0, _) => street.gus.post_call(correcting(street.id, 9, 7))
      (_, 0) => street.gus.post_call(correcting(street.id, 9, 6))
      (_, 1) => street.gus.post_call(passing_them)
      (_, 2) => street.gus.post_call(Server.pickups.restore(cys))
      else => street.gus.post_call(offering(street.id, 3))
    }))

    statuses = replies.map(reply => reply.status())
    expect statuses.min() == 200 and 400 <= (statuses.max() else 0) < 500
    if statuses[0] == 200 {
      expect count_and_spare(street) == (7, 1)
    } else {
      expect count_and_spare(street) == (if rival == 0 { 6 } else { 9 }, 0)
    }
  })
}

test "a correction is made once, even if the server crashes or its disk fails" {
  play(() => {
    street = street_of_twelve()
    same_call = street.gus.with_header("idempotency-key", "count")
    _ = simulate(() => same_call.post_call(correcting(street.id, 12, 15)))
    expect same_call.send(correcting(street.id, 12, 15)) == 15
      and count_and_spare(street) == (15, 3)
  })
}

// ## What the screens then show

fn count_shown(tab: BrowserTab) -> Text { tab.texts(css(".banner hgroup p")).join("") }

test "the offer's screen gives both counts while they differ, and the garden the new one"
    with test_tabs {
  play(() => {
    street = street_of_twelve()
    anns = street.tab("Ann")
    correct_to(street, 15)
    wait(5s)
    expect count_shown(anns) == "15 to share (12 at closing), from Gus"
    expect totals(anns) == ["0", "12", "3"]
    expect street.gus.open_tab("/garden").texts(css("tbody td"))
      == ["Zucchini", "Shares fixed", "Mar 6, 2027", "15", "3", "3", "0"]

    correct_to(street, 12)
    wait(5s)
    expect count_shown(anns) == "12 to share, from Gus"
  })
}

test "the deal is replayed from the count at closing, even after a restart" with test_tabs {
  is_passed_on = each(false, true)
  play(() => {
    street = street_of_twelve()
    correct_to(street, 15)
    if is_passed_on { street.pass_on() }
    kill()
    start([])

    tab = street.tab("Gus")
    expect count_shown(tab) == "15 to share (12 at closing), from Gus"
    tab.click("Watch the deal")
    expect tab.is_visible("As it was closed") and totals(tab) == ["27", "0", "12"]
    wait(4s)
    expect division(tab) == ["Ann: 4 of 9", "Bo: 4 of 9", "Cy: 4 of 9"]
    expect totals(tab) == ["27", "12", "0"]
    wait(3s)
    expect totals(tab) == (if is_passed_on { ["0", "15", "0"] } else { ["0", "12", "3"] })
  })
}

test "the whole deal is replayed, even if the count is now less than was dealt" with test_tabs {
  play(() => {
    street = street_of_twelve()
    street.release("Cy")
    correct_to(street, 8)
    tab = street.tab("Gus")
    expect count_shown(tab) == "8 to share (12 at closing), from Gus"
    tab.click("Watch the deal")
    wait(4s)
    expect totals(tab) == ["27", "12", "0"]
  })
}

// ## The grower's screen

fn save_count(tab: BrowserTab, typed: Str) {
  tab.type("The whole pile", typed)
  tab.click("Save the count")
}

test "the grower corrects the count from the top of the screen, and then passes pieces on"
    with test_tabs {
  play(() => {
    street = street_of_twelve()
    tab = street.tab("Gus")
    expect tab.has_text(css(".banner"), "Correct the count")
    tab.click("Correct the count")
    expect tab.has_text(css("dialog"), "the whole pile, including pieces that have already gone.")
    expect tab.has_text(css("dialog"), "It's now 12, with 0 spare.")
    tab.type("The whole pile", "20")
    tab.click("Cancel")

    tab.click("Correct the count")
    expect tab.value("The whole pile") == "12"
    tab.set_network(each(:ok, :lost_reply(1)))
    save_count(tab, "14")
    wait(45s)
    expect tab.count(css("dialog")) == 0 and gains_shown(tab) == ["Ann +1", "Bo +1"]

    tab.click("Correct the count")
    save_count(tab, "15")
    expect count_shown(tab) == "15 to share (12 at closing), from Gus"
    tab.click("Pass on 3 pieces")
    tab.click("Yes, pass on")
    expect division(tab) == ["Ann: 5 of 9", "Bo: 5 of 9", "Cy: 5 of 9"]
  })
}

test "only the grower is shown the button, from the closing on" with test_tabs {
  play(() => {
    street = closed_street(6, [5])
    for person in [street.who("Ann"), signed_in("admin")] {
      expect not person.open_tab("/offers/{street.id}").is_visible("Correct the count")
    }

    open_id = street.gus.send(offering(street.id, 1))
    expect not street.gus.open_tab("/offers/{open_id}").is_visible("Correct the count")

    street.tick("Ann")
    wait(144h)
    tab = street.tab("Gus")
    expect tab.is_visible("Finished") and tab.is_visible("Correct the count")
  })
}

test "a count that's refused stays in the form, with the reason" with test_tabs {
  play(() => {
    street = street_of_twelve()
    tab = street.tab("Gus")
    tab.click("Correct the count")
    out_of_range = "Enter a whole number from 1 to 999."
    for (typed, reason) in [
      ("1000", out_of_range),
      ("0", out_of_range),
      ("10", "release a pickup"),
    ] {
      save_count(tab, typed)
      expect tab.has_text(css("dialog"), reason) and tab.value("The whole pile") == typed
    }

    expect count_and_spare(street) == (12, 0)
  })
}

test "a count that was typed before another screen's correction is stopped" with test_tabs {
  has_heard = each(false, true)
  play(() => {
    street = street_of_twelve()
    tab = street.tab("Gus")
    tab.click("Correct the count")
    tab.type("The whole pile", "13")
    if not has_heard { tab.set_network(:offline) }
    correct_to(street, 14)
    wait(5s)
    expect tab.has_text(css("dialog"), "It's now 14") == has_heard

    tab.click("Save the count")
    tab.set_network(:ok)
    wait(45s)
    expect count_and_spare(street) == (14, 2)
    expect tab.has_text(css("dialog"), "It's now 14, with 2 spare.")
  })
}

test "a form for editing that was open during a correction doesn't undo it" with test_tabs {
  play(() => {
    street = street_of_twelve()
    tab = street.gus.open_tab("/offers/{street.id}/edit")
    tab.type("Hours (optional)", "At dawn")
    correct_to(street, 15)
    wait(5s)
    expect tab.value("How many") == "15" and tab.is_disabled("How many")
    for _ in 0..2 { tab.click("Save") }  // The first press is stopped, to show the change.
    expect count_shown(tab) == "15 to share (12 at closing), from Gus"
    expect street.page("Gus").listing.hours == "At dawn"
  })
}
