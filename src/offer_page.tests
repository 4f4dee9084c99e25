import json
import test_tabs { BrowserTab, css }
import server/scenarios { wait }
import ./account { joined }
import ./fixtures { Street, ask, busy_street, closed_street, post, zucchini }
import ./main { play }

with scenarios, test_tabs

fn drawn(tab: BrowserTab, shape: Str) -> List<Int> {
  [1, 2, 3].map(row => tab.count(css(".portions > li:nth-child({row}) .drawing {shape}")))
}

test "each share is drawn in pieces, with rings for what's still wanted" {
  play(() => {
    Street { id, gus, .. } = busy_street()
    tab = gus.open_tab("/offers/{id}")
    expect tab.texts(css(".stats dd")) == ["58", "11", "0"]
    expect drawn(tab, "img") == [5, 2, 4]
    expect drawn(tab, ".unmet") == [6, 0, 2] and tab.texts(css(".drawing small")) == ["+39"]
  })
}

test "a replay deals one piece at a time, and skips whoever has enough" {
  play(() => {
    street = busy_street()
    tab = street.tab("Bo")
    tab.click("Watch the deal")
    wait(1100ms)
    expect drawn(tab, "img") == [2, 1, 1] and tab.texts(css(".stats dd")) == ["58", "4", "7"]
    wait(1s)
    expect drawn(tab, "img") == [3, 2, 3]
    wait(1s)
    expect drawn(tab, "img") == [5, 2, 4]
  })
}

test "large shares are drawn as bars, to one scale" {
  play(() => {
    (id, ann) = (post(joined("Gus"), zucchini(200)), joined("Ann"))
    ask(ann, id, 30)
    ask(joined("Bo"), id, 120)
    tab = ann.open_tab("/offers/{id}")
    expect tab.texts(css(".stats dd")) == ["150", "150", "50"]
    widths = [1, 2].map(row => tab.attribute(css("li:nth-child({row}) .bar"), "style") else "")
    expect widths == ["width: 25%;", "width: 100%;"]
  })
}

// A tab that was opened before a deploy goes on reading and sending these names.
test "a portion and a pickup keep their names in JSON" {
  play(() => {
    street = closed_street(6, [3])
    page = street.gus.post("/_calls/offer_page/get", json.fill(`{"id": ?}`, street.id))
    expect page.int_at("portions.0.pieces") == 3 and page.text_at("portions.0.pickup") == "waiting"
    batch = `{"collected_before":0,"pieces":3}`
    expect page.json_at("portions.0.batch") == batch

    neighbor_id = page.text_at("portions.0.neighbor_id")
    share =
      "\{\"offer_id\": \"{street.id}\", \"neighbor_id\": \"{neighbor_id}\", \"batch\": {batch}}"
    expect street.gus.post("/_calls/pickups/release", "\{\"share\": {share}}").status() == 200
    giving = "\{\"id\": \"{street.id}\", \"batch\": {batch}}"
    expect street.who("Ann").post("/_calls/pickups/give_back", giving).status() == 200
  })
}

test "a link to an offer that doesn't exist says so" {
  play(() => {
    expect joined("Ann").open_tab("/offers/nothing").is_visible("There's no such offer.")
  })
}
