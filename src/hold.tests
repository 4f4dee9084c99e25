// While a grower is disabled, their waiting pickups are on hold.
import test_tabs { css }
import server/scenarios { kill, set_peer, start, wait }
import ../share/listing { Listing }
import ../share/wording
import ./account { joined, signed_in }
import ./people { id_of, invited }
import ./fixtures {
  Street, ask, closed_street, closing, look, march, news_for, porch, post, quiet_moment, revise,
  set_disabled, shares, zucchini,
}
import ./main { play }

with scenarios, test_tabs

const on_hold = "This pickup is on hold, since Gus's account is disabled."
const come = "Collect it on Saturday, Mar 6, from:"

test "disabling a grower puts a waiting pickup on hold, and enabling them ends that" {
  is_late = each(false, true)
  play(() => {
    street = closed_street(9, [3, 3, 3])
    street.tick("Bo")
    street.release("Cy")
    if is_late { wait(144h) }  // until March 7
    (ann, since) = (street.who("Ann"), quiet_moment())

    set_disabled("Gus", true)
    expect news_for("Ann", since) == (if is_late { [] } else { [on_hold] })
    kill()
    start([])
    (screen, basket) = (street.tab("Ann"), ann.open_tab("/basket"))
    for tab in [screen, basket] {
      expect tab.is_visible(on_hold) and tab.is_visible(porch)
      expect not tab.screen().lower_ascii().contains("collect it")
      expect tab.count(css("#to-collect, .to-collect")) == 0
    }

    expect screen.is_visible("Your share is 3 pieces") and shares(ann, street.id) == [3, 3, 3]
    expect not screen.screen().contains("may release it soon")
    for name in ["Bo", "Cy"] { expect not street.tab(name).is_visible(on_hold) }

    set_disabled("Gus", false)
    share = "Your share is 3 pieces. Pickup is on Saturday, Mar 6."
    expect news_for("Ann", since) == (if is_late { [] } else { [on_hold, share] })
    expect since.outgoing_calls("MAIL").size == news_for("Ann", since).size
    expect not screen.is_visible(on_hold) and screen.is_visible(come) != is_late
    expect not basket.is_visible(on_hold) and basket.texts(css(".to-collect")) == ["1"]
    expect basket.texts(css("#to-collect h3")) == ["Zucchini from Gus"]
  })
}

test "open screens follow a hold, under which a further pickup can still be given back" {
  play(() => {
    street = closed_street(6, [6, 6])
    street.tick("Ann")
    let_happen(street, :passing_on)
    (screen, basket) = (street.tab("Ann"), street.who("Ann").open_tab("/basket"))
    set_disabled("Gus", true)
    wait(5s)
    for tab in [screen, basket] {
      expect tab.is_visible(on_hold) and not tab.screen().contains("to collect")
    }

    expect screen.is_visible("3 more pieces for you") and basket.is_visible("3 more for you")
    expect not basket.is_visible("Your basket is empty")

    screen.click("I can't make it")
    screen.click("Give it back")
    expect screen.is_visible("You collected 3 pieces") and not screen.is_visible(on_hold)
    since = quiet_moment()
    set_disabled("Gus", false)
    expect news_for("Ann", since).is_empty()
  })
}

test "a basket holds all of a disabled grower's pickups, soonest first, and nobody else's" {
  play(() => {
    (street, hal) = (closed_street(6, [3]), joined("Hal"))
    figs = Listing { ..zucchini(1), produce: "Figs", day: march(9) }
    for (grower, listing) in [(street.gus, figs), (hal, zucchini(2))] {
      id = post(grower, listing)
      ask(street.who("Ann"), id, listing.pile)
      grower.send(closing(look(grower, id)))
    }

    set_disabled("Gus", true)
    basket = street.who("Ann").open_tab("/basket")
    expect basket.texts(css("#to-collect h3")) == ["Zucchini from Hal"]
    expect basket.texts(css(".to-collect")) == ["1"]
    expect basket.texts(css("#on-hold h3")) == ["Zucchini from Gus", "Figs from Gus"]
  })
}

// What Ann hasn't been mailed yet when Gus is disabled.
type Unsent = closing | restoring | passing_on | move | withdrawal | missing_out

fn let_happen(street: Street, unsent: Unsent) {
  (gus, ann, bo) = (street.gus, street.who("Ann"), street.who("Bo"))
  match unsent {
    :restoring => {
      street.release("Ann")
      street.restore("Ann")
    }
    :passing_on => {
      street.release("Bo")
      street.pass_on()
    }
    :move => street.move_to(march(7))
    :closing | :withdrawal | :missing_out => {
      id = post(gus, zucchini(if unsent is :missing_out { 1 } else { 2 }))
      for neighbor in [bo, ann] { ask(neighbor, id, 1) }
      if unsent is not :withdrawal { gus.send(closing(look(gus, id))) }  // Disabling withdraws it.
    }
  }
}

test "whatever mail was held up, none that's worded during the hold tells anyone to come" {
  set_time_limit(5m)
  unsent = each(Unsent.all)
  play(() => {
    street = closed_street(6, [6, 6])
    since = quiet_moment()
    set_peer("smtp", :down)
    let_happen(street, unsent)
    set_disabled("Gus", true)
    wait(1m)
    set_peer("smtp", :ok)
    wait(5m)

    mails = news_for("Ann", since)
    expect mails.all(news => not news.contains("Mar ") and not news.contains("waiting"))
    expect mails.has(on_hold)
    expect mails.any(news => news.contains("has changed")) == (unsent is :move)

    set_disabled("Gus", false)
    day = wording.day(street.page("Ann").listing.day)
    expect news_for("Ann", since).last()?.ends_with("Pickup is on {day}.") == true
  })
}

test "only a change of the grower's own account is mailed, and only once" {
  play(() => {
    street = closed_street(6, [3, 3])
    since = quiet_moment()
    set_disabled("Gus", false)
    for is_disabled in [true, false] { set_disabled("Bo", is_disabled) }
    (clerk, _) = invited("clerk", :staff)
    admin = signed_in("admin")
    admin.send(Server.people.set_role(id_of(admin, "Gus"), :staff))
    expect clerk.send(Server.people.set_disabled(id_of(admin, "Gus"), true)) fails e
      and e.kind is :forbidden
    expect news_for("Ann", since).is_empty() and news_for("Bo", since).is_empty()

    for _ in 0..2 {
      set_disabled("Gus", true)
      expect news_for("Ann", since) == [on_hold]
    }
  })
}

test "a hold is mailed on the pickup day, even if the grower has used up their mail" {
  play(() => {
    street = closed_street(6, [3, 3])
    wait(120h)  // until March 6
    for round in 0..6 {
      let_happen(street, :restoring)
      revise(street.gus, street.id, details => { details.listing.hours = "from {round}" })
    }

    since = quiet_moment()
    set_disabled("Gus", true)
    expect news_for("Ann", since) == [on_hold]
  })
}
