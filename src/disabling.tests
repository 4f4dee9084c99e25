// What disabling a member does to the offers that they posted or asked for.
import test_tabs
import server/scenarios
import ./account { joined, signed_in }
import ./board
import ./fixtures { ask, asking_for, closing, division, look, porch, post, zucchini }
import ./main { play }
import ./notices { news_for, quiet_moment }
import ./people { id_of }
import ./pickups { ShareId }

with scenarios

fn set_disabled(name: Str, is_disabled: Bool) {
  admin = signed_in("admin")
  admin.send(Server.people.set_disabled(id_of(admin, name), is_disabled))
}

test "a disabled member leaves the line, and starts at the back if they return" with test_tabs {
  play(() => {
    (gus, cy, ann, bo) = (joined("gus"), joined("cy"), joined("ann"), joined("bo"))
    id = post(gus, zucchini(9))
    for neighbor in [cy, ann, bo] { ask(neighbor, id, 9) }
    (tab, stale) = (gus.open_tab("/offers/{id}"), look(gus, id))
    expect division(tab) == ["cy: 3 of 9", "ann: 3 of 9", "bo: 3 of 9"]

    set_disabled("cy", true)
    tab.reload()
    expect division(tab) == ["ann: 5 of 9", "bo: 4 of 9"]
    expect gus.send(closing(stale)) fails e
      and e.message.starts_with("The shares have just changed")

    set_disabled("cy", false)
    tab.reload()
    expect division(tab) == ["ann: 5 of 9", "bo: 4 of 9"]
    ask(signed_in("cy"), id, 9)
    tab.reload()
    expect division(tab) == ["ann: 3 of 9", "bo: 3 of 9", "cy: 3 of 9"]
  })
}

const withdrawal = "This offer has been withdrawn, so there's nothing to collect."

test "a disabled member's open offer is withdrawn for good, with the usual mail" {
  play(() => {
    (cy, ann, bo) = (joined("cy"), joined("ann"), joined("bo"))
    id = post(cy, zucchini(5))
    ask(ann, id, 2)
    (stale, since) = (look(bo, id), quiet_moment())

    set_disabled("cy", true)
    expect look(ann, id).status is :withdrawn and bo.send(Server.board.list()).cards.is_empty()
    expect bo.send(asking_for(stale, 1)) fails e and e.message == "This offer has been withdrawn."

    set_disabled("cy", false)
    expect look(signed_in("cy"), id).status is :withdrawn
    expect news_for("ann", since) == [withdrawal]
  })
}

test "disabling a member changes no fixed share" {
  play(() => {
    (gus, cy, ann) = (joined("gus"), joined("cy"), joined("ann"))
    (guss, cys) = (post(gus, zucchini(7)), post(cy, zucchini(2)))
    ask(cy, guss, 7)
    ask(ann, guss, 7)
    ask(ann, cys, 2)
    gus.send(closing(look(gus, guss)))
    cy.send(closing(look(cy, cys)))
    before = [look(ann, guss), look(ann, cys)]
    expect before.flat_map(page => page.portions.map(portion => portion.pieces)) == [4, 3, 2]

    set_disabled("cy", true)
    expect [look(ann, guss), look(ann, cys)] == before
    expect before.all(page => page.address == porch)

    cy_id = copy before[0].portions[0].neighbor_id
    gus.send(Server.pickups.release(ShareId { offer_id: guss, neighbor_id: cy_id }))
    expect look(gus, guss).spare == 4
  })
}
