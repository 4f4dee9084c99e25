import test_tabs { BrowserTab, css }
import server/scenarios { kill, start, wait }
import ./account { joined }
import ./board
import ./fixtures { march, porch, post, zucchini }
import ./main { play }

with scenarios

// ## Posting

fn fill_in_plums(tab: BrowserTab) {
  tab.type("Produce", "Victoria plums")
  tab.type("How many", "40")
  tab.click(css("label[title=Plum]"))
  tab.type("Pickup day", "2027-03-02")
  tab.type("Hours (optional)", "4 to 7 pm")
  tab.type("Street or area", "Elm Street")
  tab.type("Pickup address", porch)
}

test "a glut is posted once, whatever the network does" with test_tabs {
  play(() => {
    gus = joined("Gus")
    tab = gus.open_tab("/")
    tab.click("Post a glut")
    fill_in_plums(tab)
    tab.set_network(each(:ok, :lost_request(1), :lost_reply(1), :repeat(5s)))
    tab.click("Post to the board")
    wait(45s)

    plums = Listing {
      produce: "Victoria plums",
      crop: :plum,
      pile: 40,
      day: march(2),
      hours: "4 to 7 pm",
      area: "Elm Street",
    }

    expect gus.send(Server.board.list()).cards.map(card => card.listing) == [plums]
  })
}

test "a mistake in the form is explained, and what was typed stays" with test_tabs {
  play(() => {
    gus = joined("Gus")
    tab = gus.open_tab("/post")
    mistakes = [
      ("How many", "0", "Enter a whole number from 1 to 999."),
      ("How many", "1000", "Enter a whole number from 1 to 999."),
      ("Produce", " ", "Say what it is, in up to 60 characters."),
      ("Pickup day", "2027-02-28", "That day has passed. Choose today or later."),
      ("Pickup day", "2027-05-31", "Choose a day in the next 90 days."),
    ]
    for (field, typed, message) in mistakes {
      fill_in_plums(tab)
      tab.type(field, typed)
      tab.click("Post to the board")
      expect tab.is_visible(message) and tab.value(field) == typed and tab.is_focused(field)
    }

    expect gus.send(Server.board.list()).cards.is_empty()
  })
}

test "today is the day in the server's time zone" {
  play(() => {
    gus = joined("Gus")
    kill()
    start(["TZ=PST8"])
    wait(20h)  // It's now Tuesday in UTC, but still Monday evening here.
    _ = post(gus, Listing { ..zucchini(5), day: march(1) })
    expect gus.send(Server.board.list()).cards.size == 1
  })
}
