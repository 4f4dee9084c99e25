import calls { ExportCall }
import tasks
import test_tabs { BrowserTab, css }
import server/scenarios { kill, start, wait }
import ./account { signed_in }
import ./fixtures {
  Line, ask, busy_street, closed_line, closing, division, gains_shown, look, march, news_for,
  offer_tab, offering, pass_spare_on, passing, previewed, quiet_moment, revise, shares, totals,
}
import ./garden
import ./growing
import ./main { play }
import ./pickups

with scenarios

// Ann, Bo and Cy each asked for nine, and have four.
fn line_of_twelve() -> Line { closed_line(12, [9, 9, 9]) }

fn correcting(id: Str, seen: Count, count: Count) -> ExportCall<Count> {
  Server.counting.correct(id, Edit.of(seen, count))
}

fn correct_to(line: Line, count: Count) {
  _ = line.gus.send(correcting(line.id, look(line.gus, line.id).listing.pile, count))
}

fn count_and_spare(line: Line) -> (Int, Int) {
  seen = look(line.gus, line.id)
  (seen.listing.pile, seen.spare)
}

test "extra pieces are spare until they're passed on, and nobody is mailed before that" {
  play(() => {
    line = line_of_twelve()
    since = quiet_moment()
    correct_to(line, 15)
    expect count_and_spare(line) == (15, 3) and shares(line.gus, line.id) == [4, 4, 4]
    for name in ["Gus", "Ann", "Bo", "Cy"] { expect news_for(name, since).is_empty() }

    pass_spare_on(line)
    kill()
    start([])
    expect count_and_spare(line) == (15, 0) and shares(line.gus, line.id) == [5, 5, 5]
  })
}

test "the leftovers have what's spare after a correction, and a later one leaves them alone" {
  play(() => {
    line = closed_line(10, [2, 3])
    correct_to(line, 7)
    expect count_and_spare(line) == (7, 2)
    expect line.gus.send(offering(line.id, 5)) fails e
      and e.message.starts_with("You now have 2 spare.")
    leftovers = look(line.gus, line.gus.send(offering(line.id, 2)))
    expect leftovers.listing.pile == 2

    correct_to(line, 8)
    expect count_and_spare(line) == (8, 1) and look(line.gus, leftovers.id) == leftovers
  })
}

test "a released share can be restored only while the count leaves enough spare" {
  play(() => {
    line = closed_line(9, [9, 9, 9])
    line.release("Cy")
    correct_to(line, 8)
    expect count_and_spare(line) == (8, 2) and previewed(line) == ["Ann 1", "Bo 1"]
    expect line.gus.send(Server.pickups.restore(line.share("Cy"))) fails e
      and e.message.contains("or taken off the count")

    correct_to(line, 9)
    line.gus.send(Server.pickups.restore(line.share("Cy")))
    expect count_and_spare(line) == (9, 0)
      and look(line.gus, line.id).portions[2].pickup == :waiting
  })
}

test "only the grower corrects the count, and only to 1 to 999" {
  play(() => {
    line = line_of_twelve()
    for person in [line.who("Ann"), signed_in("admin")] {
      expect person.send(correcting(line.id, 12, 15)) fails e
        and e.message == "Only the grower can correct the count."
    }

    status_for = each((1000, 400), (0, 400), (999, 200))
    body = "\{\"id\": \"{line.id}\", \"change\": \{\"was\": 12, \"now\": {status_for.0}}}"
    expect line.gus.post("/_calls/counting/correct", body).status() == status_for.1
    expect count_and_spare(line).0 == (if status_for.1 == 200 { 999 } else { 12 })
  })
}

test "there's no count to correct before the closing, or after a withdrawal" {
  play(() => {
    street = busy_street()
    call = correcting(street.id, 11, 15)
    expect street.gus.send(call) fails e and e.message == "This offer hasn't been closed yet."
    street.gus.send(Server.growing.withdraw(street.id))
    expect street.gus.send(call) fails e and e.message == "This offer has been withdrawn."
  })
}

test "a screen from before a correction neither corrects the count nor passes pieces on" {
  play(() => {
    line = line_of_twelve()
    correct_to(line, 14)
    expect line.gus.send(correcting(line.id, 12, each(12, 13, 14))) fails e
      and e.message.starts_with("The count has just been corrected to 14.")
    expect count_and_spare(line) == (14, 2) and previewed(line) == ["Ann 1", "Bo 1"]

    stale = passing(line.gus, line.id)
    correct_to(line, 15)
    expect line.gus.send(stale) fails e and e.message.starts_with("Who would get what has just")
    seen = look(line.gus, line.id)
    expect shares(line.gus, line.id) == [4, 4, 4] and seen.deal.pieces == [4, 4, 4]
    expect seen.pile_at_closing == 12
  })
}

test "the count can be corrected after the pickup day, but passing on needs a new one" {
  play(() => {
    line = closed_line(6, [5, 5])
    for name in ["Ann", "Bo"] { line.tick(name) }
    wait(144h)
    correct_to(line, 8)
    expect count_and_spare(line) == (8, 2)
    expect line.gus.send(Server.garden.mine())[0].pieces_collected == 6
    expect pass_spare_on(line) fails e and e.message.starts_with("The pickup day has passed.")

    revise(line.gus, line.id, details => { details.listing.day = march(9) })
    pass_spare_on(line)
    expect look(line.gus, line.id).portions.map(it => (it.pieces, it.batch.pieces, it.pickup))
      == [(4, 1, :waiting), (4, 1, :waiting)]
  })
}

test "the count can't go below the pieces that are collected, waiting or offered again" {
  play(() => {
    line = closed_line(10, [2, 3])
    line.tick("Ann")
    _ = line.gus.send(offering(line.id, 5))
    expect correct_to(line, 9) fails e
      and e.message
        == "10 pieces are collected, waiting or offered again, so the count can't be less. To go lower, release a pickup first."

    line.release("Bo")
    expect correct_to(line, 6) fails e
      and e.message
        == "7 pieces are collected, waiting or offered again, so the count can't be less."
    correct_to(line, 7)
    expect count_and_spare(line) == (7, 0)
  })
}

test "a closed offer of leftovers can be corrected, up to what it was given" {
  play(() => {
    first = closed_line(6, [2])
    line = Line { ..first, id: first.gus.send(offering(first.id, 4)) }
    ask(line.who("Ann"), line.id, 1)
    line.gus.send(closing(look(line.gus, line.id)))
    for count in [2, 4] { correct_to(line, count) }
    expect correct_to(line, 5) fails e and e.message.starts_with("The leftovers came to 4 pieces.")
    expect count_and_spare(line) == (4, 3) and count_and_spare(first) == (6, 0)
  })
}

test "if lowering the count races another use of the spare pieces, just one of them works" {
  rival = each(0..4)
  play(() => {
    line = closed_line(9, [9, 9, 9])
    line.release("Cy")
    (passing_them, cys) = (passing(line.gus, line.id), line.share("Cy"))
    replies = simulate(only: [], () => tasks.map_index(2, i => match (i, rival) {
      (0, _) => line.gus.post_call(correcting(line.id, 9, 7))
      (_, 0) => line.gus.post_call(correcting(line.id, 9, 6))
      (_, 1) => line.gus.post_call(passing_them)
      (_, 2) => line.gus.post_call(Server.pickups.restore(cys))
      else => line.gus.post_call(offering(line.id, 3))
    }))

    statuses = replies.map(reply => reply.status())
    expect statuses.min() == 200 and 400 <= (statuses.max() else 0) < 500
    if statuses[0] == 200 {
      expect count_and_spare(line) == (7, 1)
    } else {
      expect count_and_spare(line) == (if rival == 0 { 6 } else { 9 }, 0)
    }
  })
}

test "a correction is made once, even if the server crashes or its disk fails" {
  play(() => {
    line = line_of_twelve()
    same_call = line.gus.with_header("idempotency-key", "count")
    _ = simulate(() => same_call.post_call(correcting(line.id, 12, 15)))
    expect same_call.send(correcting(line.id, 12, 15)) == 15 and count_and_spare(line) == (15, 3)
  })
}

// ## What the screens then show

fn count_shown(tab: BrowserTab) -> Text { tab.texts(css(".banner hgroup p")).join("") }

test "the offer's screen gives both counts while they differ, and the garden the new one"
    with test_tabs {
  play(() => {
    line = line_of_twelve()
    anns = offer_tab(line, line.who("Ann"))
    correct_to(line, 15)
    wait(5s)
    expect count_shown(anns) == "15 to share (12 at closing), from Gus"
    expect totals(anns) == ["0", "12", "3"]
    expect line.gus.open_tab("/garden").texts(css("tbody td"))
      == ["Zucchini", "Shares fixed", "Mar 6, 2027", "15", "3", "3", "0"]

    correct_to(line, 12)
    wait(5s)
    expect count_shown(anns) == "12 to share, from Gus"
  })
}

test "the deal is replayed from the count at closing, even after a restart" with test_tabs {
  is_passed_on = each(false, true)
  play(() => {
    line = line_of_twelve()
    correct_to(line, 15)
    if is_passed_on { pass_spare_on(line) }
    kill()
    start([])

    tab = offer_tab(line, line.gus)
    expect count_shown(tab) == "15 to share (12 at closing), from Gus"
    tab.click("Watch the deal")
    expect tab.is_visible("As it was closed") and totals(tab) == ["27", "0", "12"]
    wait(4s)
    expect division(tab) == ["Ann: 4 of 9", "Bo: 4 of 9", "Cy: 4 of 9"]
    expect totals(tab) == ["27", "12", "0"]
    wait(3s)
    expect totals(tab) == (if is_passed_on { ["0", "15", "0"] } else { ["0", "12", "3"] })
  })
}

test "the whole deal is replayed, even if the count is now less than was dealt" with test_tabs {
  play(() => {
    line = line_of_twelve()
    line.release("Cy")
    correct_to(line, 8)
    tab = offer_tab(line, line.gus)
    expect count_shown(tab) == "8 to share (12 at closing), from Gus"
    tab.click("Watch the deal")
    wait(4s)
    expect totals(tab) == ["27", "12", "0"]
  })
}

// ## The grower's screen

fn save_count(tab: BrowserTab, typed: Str) {
  tab.type("The whole pile", typed)
  tab.click("Save the count")
}

test "the grower corrects the count from the top of the screen, and then passes pieces on"
    with test_tabs {
  play(() => {
    line = line_of_twelve()
    tab = offer_tab(line, line.gus)
    expect tab.has_text(css(".banner"), "Correct the count")
    tab.click("Correct the count")
    expect tab.has_text(css("dialog"), "the whole pile, including pieces that have already gone.")
    expect tab.has_text(css("dialog"), "It's now 12, with 0 spare.")
    tab.type("The whole pile", "20")
    tab.click("Cancel")

    tab.click("Correct the count")
    expect tab.value("The whole pile") == "12"
    tab.set_network(each(:ok, :lost_reply(1)))
    save_count(tab, "14")
    wait(45s)
    expect tab.count(css("dialog")) == 0 and gains_shown(tab) == ["Ann +1", "Bo +1"]

    tab.click("Correct the count")
    save_count(tab, "15")
    expect count_shown(tab) == "15 to share (12 at closing), from Gus"
    tab.click("Pass on 3 pieces")
    tab.click("Yes, pass on")
    expect division(tab) == ["Ann: 5 of 9", "Bo: 5 of 9", "Cy: 5 of 9"]
  })
}

test "only the grower is shown the button, from the closing on" with test_tabs {
  play(() => {
    line = closed_line(6, [5])
    for person in [line.who("Ann"), signed_in("admin")] {
      expect not offer_tab(line, person).is_visible("Correct the count")
    }

    open_id = line.gus.send(offering(line.id, 1))
    expect not line.gus.open_tab("/offers/{open_id}").is_visible("Correct the count")

    line.tick("Ann")
    wait(144h)
    tab = offer_tab(line, line.gus)
    expect tab.is_visible("Finished") and tab.is_visible("Correct the count")
  })
}

test "a count that's refused stays in the form, with the reason" with test_tabs {
  play(() => {
    line = line_of_twelve()
    tab = offer_tab(line, line.gus)
    tab.click("Correct the count")
    out_of_range = "Enter a whole number from 1 to 999."
    for (typed, reason) in [
      ("1000", out_of_range),
      ("0", out_of_range),
      ("10", "release a pickup"),
    ] {
      save_count(tab, typed)
      expect tab.has_text(css("dialog"), reason) and tab.value("The whole pile") == typed
    }

    expect count_and_spare(line) == (12, 0)
  })
}

test "a count that was typed before another screen's correction is stopped" with test_tabs {
  has_heard = each(false, true)
  play(() => {
    line = line_of_twelve()
    tab = offer_tab(line, line.gus)
    tab.click("Correct the count")
    tab.type("The whole pile", "13")
    if not has_heard { tab.set_network(:offline) }
    correct_to(line, 14)
    wait(5s)
    expect tab.has_text(css("dialog"), "It's now 14") == has_heard

    tab.click("Save the count")
    tab.set_network(:ok)
    wait(45s)
    expect count_and_spare(line) == (14, 2)
    expect tab.has_text(css("dialog"), "It's now 14, with 2 spare.")
  })
}

test "a form for editing that was open during a correction doesn't undo it" with test_tabs {
  play(() => {
    line = line_of_twelve()
    tab = line.gus.open_tab("/offers/{line.id}/edit")
    tab.type("Hours (optional)", "At dawn")
    correct_to(line, 15)
    wait(5s)
    expect tab.value("How many") == "15" and tab.is_disabled("How many")
    for _ in 0..2 { tab.click("Save") }  // The first press is stopped, to show the change.
    expect count_shown(tab) == "15 to share (12 at closing), from Gus"
    expect look(line.gus, line.id).listing.hours == "At dawn"
  })
}
