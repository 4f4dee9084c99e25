import server/scenarios { kill, set_peer, start, wait }
import ../share/listing { Listing }
import ./account { joined }
import ./fixtures {
  Street, ask, busy_street, closed_busy_street, closed_street, closing, look, march, news_for,
  open_street, porch, post, quiet_moment, revise, zucchini,
}
import ./growing
import ./main { play }
import ./pickups
import ./asking

with scenarios

test "closing mails each neighbor their share and a link, but not the address" {
  play(() => {
    street = busy_street()
    since = quiet_moment()
    street.close()
    expect news_for("Ann", since) == ["Your share is 5 pieces. Pickup is on Saturday, Mar 6."]
    expect news_for("Bo", since) == ["Your share is 2 pieces. Pickup is on Saturday, Mar 6."]

    body = copy since.outgoing_calls("MAIL Cy@example.com")[0].body
    expect body.contains("https://app.example/offers/{street.id}") and not body.contains(porch)
  })
}

test "a release, a restoring and a new day are mailed to just those whom they affect" {
  play(() => {
    street = closed_busy_street()
    since = quiet_moment()
    street.tick("Ann")
    for _ in 0..2 { street.release("Bo") }

    revise(street.gus, street.id, details => { details.listing.note = "Bring a bag." })
    street.move_to(march(7))

    expect news_for("Ann", since).is_empty()
    expect news_for("Bo", since)
      == ["Your share has been released, so it's no longer being kept for you."]
    expect news_for("Cy", since)
      == ["Your share is 4 pieces. The pickup's time or place has changed. It's on Sunday, Mar 7."]

    street.restore("Bo")
    expect news_for("Bo", since).last() == "Your share is 2 pieces. Pickup is on Sunday, Mar 7."
  })
}

test "any change to when or where is mailed, even while the offer is open" {
  play(() => {
    street = busy_street()
    since = quiet_moment()
    revise(street.gus, street.id, details => { details.address = "By the shed" })
    revise(street.gus, street.id, details => { details.listing.area = "Mill Lane" })
    expect news_for("Bo", since).size == 2
    revise(street.gus, street.id, details => { details.listing.hours = "at noon" })
    expect news_for("Bo", since).last()
      == "The pickup's time or place has changed. It's on Saturday, Mar 6 (at noon)."
  })
}

test "a withdrawal is mailed, even if the server is killed straight after it" {
  play(() => {
    street = busy_street()
    since = quiet_moment()
    street.gus.send(Server.growing.withdraw(street.id))
    kill()
    start([])
    expect news_for("Cy", since).last()
      == "This offer has been withdrawn, so there's nothing to collect from this offer."
  })
}

test "someone who misses out is told, whatever the produce is called" {
  play(() => {
    gus = joined("Gus")
    id = post(gus, Listing { ..zucchini(1), produce: "Äpfel\r\nBcc: eve@example.com" })
    for name in ["Ann", "Bo"] { ask(joined(name), id, 1) }
    since = quiet_moment()
    gus.send(closing(look(gus, id)))
    expect news_for("Bo", since) == [
      "The pile ran out before your turn, so there's nothing to collect from this offer. If pieces become spare, they may yet be passed on to you.",
    ]
    expect news_for("eve", since).is_empty()
  })
}

test "a grower whom neighbors are waiting for is reminded until they close" {
  play(() => {
    street = busy_street()
    _ = post(street.gus, zucchini(3))  // Nobody asks for this one.
    since = quiet_moment()
    wait(94h)  // until 7 am on the day before the pickup
    expect news_for("Gus", since).is_empty()
    wait(1h)
    expect news_for("Gus", since) == [
      "Pickup is on Saturday, Mar 6. Close the offer, so that your neighbors get their shares and your address.",
    ]

    has_closed = each(false, true)
    if has_closed { street.close() }
    wait(72h)
    expect news_for("Gus", since).size == (if has_closed { 1 } else { 2 })
  })
}

test "no mail has the pickup address, as it was or as it is" {
  play(() => {
    street = busy_street()
    since = quiet_moment()
    wait(96h)  // until Gus has been reminded
    street.close()
    wait(1m)
    street.release("Bo")
    wait(1m)
    revise(street.gus, street.id, details => { details.address = "By the shed" })
    street.restore("Bo")

    for (name, count) in [("Gus", 1), ("Ann", 2), ("Bo", 3)] {
      expect news_for(name, since).size == count
      for sent in since.outgoing_calls("MAIL {name}@example.com") {
        expect not sent.body.contains("porch") and not sent.body.contains("shed")
      }
    }
  })
}

// ## Spare pieces

fn given_back(spare: Str) -> Text {
  "A neighbor has given pieces back. You now have {spare} to spare."
}

fn passed_on(waiting: Str) -> Text {
  "Spare pieces have been passed on to you, and you now have {waiting} waiting. Pickup is on Saturday, Mar 6."
}

test "the grower hears of a piece that's given back, and only its gainer that it's passed on" {
  play(() => {
    street = closed_street(3, [3, 3, 3, 3])
    since = quiet_moment()
    for _ in 0..2 {
      street.give_back("Bo")
      expect news_for("Gus", since) == [given_back("1 piece")]
    }

    street.pass_on()
    expect news_for("Di", since) == [passed_on("1 piece")] and news_for("Gus", since).size == 1
    for name in ["Ann", "Bo", "Cy"] { expect news_for(name, since).is_empty() }
    for name in ["Gus", "Di"] {
      expect not since.outgoing_calls("MAIL {name}@example.com")[0].body.contains("porch")
    }
  })
}

test "a gainer is told all that's waiting, and not what they've collected" {
  play(() => {
    street = closed_street(9, [9, 9, 9])
    street.tick("Ann")
    since = quiet_moment()
    street.release("Cy")
    street.pass_on()
    expect news_for("Ann", since) == [passed_on("2 pieces")]
    expect news_for("Bo", since) == [passed_on("4 pieces")] and news_for("Gus", since).is_empty()

    street.move_to(march(7))
    expect news_for("Ann", since)[1].ends_with("has changed. It's on Sunday, Mar 7.")
    street.release("Ann")
    expect news_for("Ann", since).last()
      == "Your further pickup of 2 pieces has been released, so it's no longer being kept for you."
    street.give_back("Bo")
    expect news_for("Gus", since) == [given_back("6 pieces")]
  })
}

test "mail about pieces that are given back is paced, and ends with the latest count" {
  play(() => {
    street = closed_street(4, [1, 3])
    since = quiet_moment()
    for _ in 0..10 {
      street.give_back("Ann")
      wait(1m)
      street.restore("Ann")
    }

    street.give_back("Bo")
    expect news_for("Gus", since) == List.filled(5, given_back("1 piece"))
    wait(3h)
    expect news_for("Gus", since)[5..] == [given_back("3 pieces")]
  })
}

// ## Mail that's held up

test "someone who has canceled isn't then told when to come" {
  play(() => {
    street = busy_street()
    since = quiet_moment()
    set_peer("smtp", :down)
    street.move_to(march(7))
    street.who("Bo").send(Server.asking.cancel(street.id))
    set_peer("smtp", :ok)
    wait(30m)
    expect news_for("Ann", since).size == 1
    expect news_for("Bo", since) == []
  })
}

test "someone who collects before they've been mailed their share is told that they have" {
  play(() => {
    street = open_street(6, [3, 3])
    set_peer("smtp", :down)
    street.close()
    street.tick("Ann")
    since = quiet_moment()
    set_peer("smtp", :ok)
    wait(30m)
    expect news_for("Ann", since) == ["You've collected your share of 3 pieces."]
    expect news_for("Bo", since) == ["Your share is 3 pieces. Pickup is on Saturday, Mar 6."]
  })
}

type Meanwhile =
  | nothing
  | canceled
  | withdrawn
  | postponed
  | day_over
  | closed
  | collected
  | released

fn let_happen(street: Street, meanwhile: Meanwhile) {
  Street { id, gus, neighbors } = street
  if meanwhile is :closed | :collected | :released { street.close() }
  match meanwhile {
    :nothing | :closed => {}
    :canceled => for _, neighbor in neighbors { neighbor.send(Server.asking.cancel(id)) }
    :withdrawn => gus.send(Server.growing.withdraw(id))
    :postponed => street.move_to(march(20))
    :day_over => wait(48h)
    :collected => street.tick("Bo")
    :released => street.give_back("Bo")
  }
}

test "a held-up reminder or change of pickup is sent only if it still calls for action" {
  meanwhile = each(Meanwhile.all)
  play(() => {
    street = busy_street()
    wait(94h)  // until an hour before Gus is reminded
    since = quiet_moment()
    set_peer("smtp", :down)
    revise(street.gus, street.id, details => { details.address = "By the shed" })
    wait(2h)
    let_happen(street, meanwhile)
    set_peer("smtp", :ok)
    wait(30m)

    expect news_for("Gus", since).any(news => news.contains("Close the offer"))
      == (meanwhile is :nothing)
    expect news_for("Bo", since).any(news => news.contains("has changed"))
      == (meanwhile is :nothing | :postponed | :closed)
  })
}

// ## Too much mail

test "a grower can't flood a neighbor by restoring and releasing their share" {
  play(() => {
    street = closed_busy_street()
    street.give_back("Bo")
    (bos, since) = (street.share("Bo"), quiet_moment())
    for _ in 0..20 {
      street.gus.send(Server.pickups.restore(bos))
      street.gus.send(Server.pickups.release(bos))
    }

    expect news_for("Bo", since).size == 4  // The closing was the first of their five.
  })
}

type Fuss = release | restore | new_day | new_hours | new_area | new_address | pause
type Fussing = List<Fuss> where it.size <= 4

fn make_fuss(street: Street, fuss: Fuss, round: Int) {
  Street { id, gus, .. } = street
  match fuss {
    :release => street.release("Bo")
    :restore => street.restore("Bo")
    :new_day => revise(gus, id, details => { details.listing.day = march(10 + round) })
    :new_hours => revise(gus, id, details => { details.listing.hours = "from {round}" })
    :new_area => revise(gus, id, details => { details.listing.area = "Plot {round}" })
    :new_address => revise(gus, id, details => { details.address = "{round} Mill Lane" })
    :pause => wait(1m)
  }
}

test "whatever a grower keeps doing, a neighbor gets a few mails, which end with the latest news" (
  fussing: Fussing,
) {
  set_time_limit(5m)
  play(() => {
    street = closed_busy_street()
    since = quiet_moment()
    for round in 0..15 {
      for fuss in fussing { make_fuss(street, fuss, round) }
    }

    street.move_to(march(31))
    make_fuss(street, :release, 0)
    expect news_for("Ann", since).size <= 5 and news_for("Bo", since).size <= 10

    // What had to wait comes as one mail, and not as a backlog.
    wait(70m)
    (anns, bos) = (news_for("Ann", since), news_for("Bo", since))
    expect anns.size <= 6 and anns[anns.size - 1].contains("It's on Wednesday, Mar 31")
    expect bos.size <= 11 and bos[bos.size - 1].starts_with("Your share has been released")
    wait(3h)
    expect news_for("Ann", since) == anns and news_for("Bo", since) == bos
  })
}

test "tries that the relay refuses don't count as mail" {
  play(() => {
    street = closed_busy_street()
    since = quiet_moment()
    set_peer("smtp", :down)
    make_fuss(street, :new_hours, 0)
    wait(20m)
    set_peer("smtp", :ok)
    wait(15m)
    for round in 1..=5 {
      expect news_for("Bo", since).size == round
      make_fuss(street, :new_hours, round)
    }
  })
}
