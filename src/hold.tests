// While a grower is disabled, their waiting pickups are on hold.
import test_tabs { css }
import server/scenarios { kill, start, wait }
import ./disabling { set_disabled }
import ./fixtures { closed_line, offer_tab, porch, shares }
import ./main { play }
import ./notices { news_for, quiet_moment }

with scenarios, test_tabs

const on_hold = "This pickup is on hold, since Gus's account is disabled."
const come = "Collect it on Saturday, Mar 6, from:"

test "disabling a grower puts a waiting pickup on hold, and enabling them ends that" {
  is_late = each(false, true)
  play(() => {
    line = closed_line(9, [3, 3, 3])
    line.tick("Bo")
    line.release("Cy")
    if is_late { wait(144h) }  // until March 7
    (ann, since) = (line.who("Ann"), quiet_moment())

    set_disabled("Gus", true)
    expect news_for("Ann", since) == (if is_late { [] } else { [on_hold] })
    kill()
    start([])
    (screen, basket) = (offer_tab(line, ann), ann.open_tab("/basket"))
    for tab in [screen, basket] {
      expect tab.is_visible(on_hold) and tab.is_visible(porch)
      expect not tab.screen().lower_ascii().contains("collect it")
      expect tab.count(css("#to-collect, .to-collect")) == 0
    }

    expect screen.is_visible("Your share is 3 pieces") and shares(ann, line.id) == [3, 3, 3]
    expect not screen.screen().contains("may release it soon")
    for name in ["Bo", "Cy"] {
      expect not offer_tab(line, line.who(name)).is_visible(on_hold)
    }

    set_disabled("Gus", false)
    share = "Your share is 3 pieces. Pickup is on Saturday, Mar 6."
    expect news_for("Ann", since) == (if is_late { [] } else { [on_hold, share] })
    expect since.outgoing_calls("MAIL").size == news_for("Ann", since).size
    expect not screen.is_visible(on_hold) and screen.is_visible(come) != is_late
    expect not basket.is_visible(on_hold) and basket.texts(css(".to-collect")) == ["1"]
    expect basket.texts(css("#to-collect h3")) == ["Zucchini from Gus"]
  })
}
