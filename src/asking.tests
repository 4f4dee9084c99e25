import tasks
import test_tabs { css }
import server/scenarios { becomes_true, wait }
import ./account { joined }
import ./fixtures { Street, asking_for, busy_street, division, look, post, zucchini }
import ./main { play }

with scenarios

test "a neighbor sees what they'd get before they ask, and everyone sees it after" with test_tabs {
  play(() => {
    Street { id, gus, .. } = busy_street()
    (growers, tab) = (gus.open_tab("/offers/{id}"), joined("Di").open_tab("/"))
    tab.click("Zucchini")
    expect tab.is_visible("11 to share, from Gus")
    expect division(tab) == ["Ann: 5 of 50", "Bo: 2 of 2", "Cy: 4 of 6"]

    tab.type("The most you can use", "2")
    expect tab.is_visible("As things stand, you'd get the 2 that you want.")
    tab.type("The most you can use", "9")
    expect tab.is_visible("As things stand, you'd get 3 of the 9.")
    tab.click("Ask for a share")
    expect division(tab) == ["Ann: 3 of 50", "Bo: 2 of 2", "Cy: 3 of 6", "Di (you): 3 of 9"]
    expect becomes_true(15s, () => division(growers).last() == "Di: 3 of 9")
  })
}

test "changing a request keeps its place, and canceling it gives that up" with test_tabs {
  play(() => {
    street = busy_street()
    tab = street.tab("Ann")
    tab.type("The most you can use", "7")
    expect tab.is_visible("As things stand, you'd get 5 of the 7.")
    tab.click("Change my request")
    expect tab.is_visible("You've asked for up to 7")
    expect division(tab) == ["Ann (you): 5 of 7", "Bo: 2 of 2", "Cy: 4 of 6"]

    tab.click("Cancel my request")
    expect division(tab) == ["Bo: 2 of 2", "Cy: 6 of 6"]
    tab.type("The most you can use", "7")
    tab.click("Ask for a share")
    expect division(tab) == ["Bo: 2 of 2", "Cy: 5 of 6", "Ann (you): 4 of 7"]
  })
}

test "a neighbor is told of a bad number, and of a pile that won't reach them" with test_tabs {
  play(() => {
    id = post(joined("Gus"), zucchini(1))
    fixtures.ask(joined("Ann"), id, 1)
    tab = joined("Bo").open_tab("/offers/{id}")
    tab.type("The most you can use", "0")
    tab.click("Ask for a share")
    expect tab.is_visible("Enter a whole number from 1 to 999.") and division(tab).size == 1
    tab.type("The most you can use", "1")
    expect tab.is_visible("As things stand, the pile runs out before your turn.")
  })
}

test "five neighbors who each ask twice at the same moment get one place each" {
  play(() => {
    gus = joined("Gus")
    neighbors = ["Ann", "Bo", "Cy", "Di", "Ed"].map(name => joined(name))
    seen = look(gus, post(gus, zucchini(12)))
    simulate(only: [], () => {
      _ = tasks.map_index(10, i => neighbors[i % 5].post_call(asking_for(seen, 9)))
    })

    expect look(gus, seen.id).portions.map(portion => portion.shown) == [3, 3, 2, 2, 2]
  })
}

test "nobody can ask for their own produce, or after the pickup day" with test_tabs {
  play(() => {
    street = busy_street()
    expect street.ask("Gus", 1) fails e and e.message == "You can't ask for your own produce."
    wait(134h)  // until 11 pm on the pickup day
    street.ask("Ann", 3)
    expect street.page("Ann").status is :open
    wait(1h)
    expect street.ask("Ann", 4) fails e and e.message.starts_with("The pickup day has passed")
    tab = street.tab("Ann")
    expect tab.is_visible("Pickup day passed") and not tab.is_visible("Change my request")
  })
}

test "an offer that's never closed keeps its requests, which can still be canceled" with test_tabs {
  play(() => {
    street = Street(zucchini(6), ["Bo"])
    street.ask("Bo", 3)
    wait(144h)  // until March 7
    (screen, basket) = (street.tab("Bo"), street.who("Bo").open_tab("/basket"))
    expect screen.is_visible("This offer is on hold until Gus chooses a new day or withdraws it.")
    expect basket.texts(css("section > h2")) == ["Waiting for the grower to close"]
    expect basket.texts(css("#asked-for h3")) == ["Zucchini from Gus"]
    expect street.tab("Gus")
      .is_visible("This is off the board until you choose a new day. Any requests are kept.")

    screen.click("Cancel my request")
    expect screen.is_visible("Nobody has asked yet.")
  })
}
