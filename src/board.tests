import test_tabs { css, open_tab }
import server/scenarios { anonymous, wait }
import ./account { join_by_form, joined }
import ./fixtures { ask, busy_street, march, post, zucchini }
import ./main { play }

test "a newcomer finds an empty board, and signing out clears every tab" with scenarios, test_tabs {
  play(() => {
    tab = open_tab("/")
    join_by_form(tab, "ann")
    expect tab.is_visible("Nothing is going spare just now")

    other = open_tab("/")
    other.click("Your account")
    other.click("Sign out")
    expect tab.is_visible("Sign in") and not tab.is_visible("Nothing is going spare just now")
  })
}

test "a visitor can't read the board" with scenarios {
  play(() => {
    expect anonymous().send(Server.board.list()) fails e and e.kind is :signed_out
  })
}

test "the board shows the soonest pickup first, and can be searched" with scenarios, test_tabs {
  play(() => {
    _ = post(joined("Gus"), zucchini(10))
    _ = post(joined("Hal"), Listing {
      produce: "Pears",
      pile: 25,
      day: march(2),
      hours: "At noon",
      area: "Mill Lane",
    })

    tab = joined("Ann").open_tab("/")
    expect tab.texts(css(".offer-card h2")) == ["Pears", "Zucchini"]
    expect tab.texts(css(".offer-card hgroup p")) == ["From Hal", "From Gus"]
    expect tab.texts(css(".pile strong")) == ["25", "10"]
    expect tab.texts(css(".facts li"))
      == ["Tomorrow, Mar 2 · At noon", "Mill Lane", "Saturday, Mar 6", "Elm Street"]

    for search in ["zucc", "gus elm"] {
      tab.type("Search", search)
      expect tab.texts(css(".offer-card h2")) == ["Zucchini"]
    }

    tab.type("Search", "gus pears")
    expect tab.is_visible("Nothing on the board matches that.")
  })
}

test "an offer stays on the board until its pickup day ends" with scenarios {
  play(() => {
    gus = joined("Gus")
    _ = post(gus, Listing { ..zucchini(10), day: march(1) })
    wait(14h)
    expect gus.send(Server.board.list()).cards.size == 1
    wait(1h)
    expect gus.send(Server.board.list()).cards.is_empty()
  })
}

test "a card says what the offer holds for whoever is looking" with scenarios, test_tabs {
  play(() => {
    street = busy_street()
    ask(street.who("Ann"), post(street.gus, Listing { ..zucchini(1), day: march(9) }), 1)
    badges = css(".offer-card .badge")
    expect street.gus.open_tab("/").texts(badges) == ["Your offer", "Your offer"]
    expect street.who("Cy").open_tab("/").texts(badges) == ["You'd get 4 of 6", "All spoken for"]
    newcomer = joined("Di").open_tab("/")
    expect newcomer.texts(badges) == ["You could get 3", "All spoken for"]
    expect newcomer.texts(css(".askers")) == ["3 asking", "1 asking"]
  })
}

test "a visitor who follows a link sees the idea, and the offer once they've joined"
    with scenarios, test_tabs {
  play(() => {
    tab = open_tab("/offers/{post(joined("Gus"), zucchini(7))}")
    expect tab.texts(css("figure p")) == [
      "Rosa asks for 40, gets 4",
      "Theo asks for 1, gets 1",
      "June asks for 6, gets 4",
      "Sam asks for 3, gets 3",
    ]
    expect not tab.has_text(css("body"), "Gus")
    join_by_form(tab, "ann")
    expect tab.is_visible("7 to share, from Gus")
  })
}

test "one member can't bury the board" with scenarios {
  play(() => {
    (eve, gus) = (joined("Eve"), joined("Gus"))
    for _ in 0..100 { _ = post(eve, zucchini(1)) }
    expect post(eve, zucchini(1)) fails e and e.message.starts_with("You already have 100 offers")
    _ = post(gus, zucchini(5))
    expect gus.send(Server.board.list()).cards.size == 101
  })
}
