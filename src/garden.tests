import test_tabs { css }
import server/scenarios
import ./fixtures { ask, closed_busy_street, march, post, zucchini }
import ./main { play }

with scenarios, test_tabs

test "a garden lists its grower's offers, newest first, and adds them up" {
  play(() => {
    street = closed_busy_street()
    street.tick("Ann")
    street.give_back("Bo")
    for produce in ["Figs", "Pears"] {
      ask(
        street.who("Ann"),
        post(street.gus, listing.Listing { ..zucchini(30), produce, day: march(9) }),
        4,
      )
    }

    tab = street.gus.open_tab("/garden")
    expect tab.texts(css(".stats dd")) == ["2", "1", "5"]
    expect tab.texts(css("tbody tr:first-child td"))
      == ["Pears", "Taking requests", "Mar 9, 2027", "30", "1", "0", "0"]
    expect tab.texts(css("tbody tr:last-child td"))
      == ["Zucchini", "Shares fixed", "Mar 6, 2027", "11", "3", "1", "5"]
    tab.click("Zucchini")
    expect tab.address() == "/offers/{street.id}"

    expect street.who("Ann").open_tab("/garden").is_visible("You haven't offered anything yet")
  })
}
