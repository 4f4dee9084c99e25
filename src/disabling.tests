// What disabling a member does to the offers that they posted or asked for.
import tasks
import test_tabs { css }
import server/scenarios { wait }
import ../share/listing { Listing }
import ./account { joined, signed_in }
import ./board
import ./fixtures {
  ask, asking_for, closing, division, look, march, news_for, porch, post, quiet_moment,
  set_disabled, shares, zucchini,
}
import ./growing { Details }
import ./main { play }
import ./offer_page { OfferPage, Portion }
import ./people { id_of, invited }
import ./pickups { ShareId }

with scenarios

test "a disabled member leaves the line, and starts at the back if they return" with test_tabs {
  play(() => {
    (gus, cy, ann, bo) = (joined("gus"), joined("cy"), joined("ann"), joined("bo"))
    id = post(gus, zucchini(9))
    for neighbor in [cy, ann, bo] { ask(neighbor, id, 9) }
    (tab, stale) = (gus.open_tab("/offers/{id}"), look(gus, id))
    expect division(tab) == ["cy: 3 of 9", "ann: 3 of 9", "bo: 3 of 9"]

    set_disabled("cy", true)
    tab.reload()
    expect division(tab) == ["ann: 5 of 9", "bo: 4 of 9"]
    expect gus.send(closing(stale)) fails e
      and e.message.starts_with("The shares have just changed")

    set_disabled("cy", false)
    tab.reload()
    expect division(tab) == ["ann: 5 of 9", "bo: 4 of 9"]
    ask(signed_in("cy"), id, 9)
    tab.reload()
    expect division(tab) == ["ann: 3 of 9", "bo: 3 of 9", "cy: 3 of 9"]
  })
}

const withdrawal = "This offer has been withdrawn, so there's nothing to collect from this offer."

test "a disabled member's open offer is withdrawn for good, with the usual mail" {
  play(() => {
    (cy, ann, bo) = (joined("cy"), joined("ann"), joined("bo"))
    id = post(cy, zucchini(5))
    ask(ann, id, 2)
    (stale, since) = (look(bo, id), quiet_moment())

    set_disabled("cy", true)
    expect look(ann, id).status is :withdrawn and bo.send(Server.board.list()).cards.is_empty()
    expect bo.send(asking_for(stale, 1)) fails e and e.message == "This offer has been withdrawn."

    set_disabled("cy", false)
    expect look(signed_in("cy"), id).status is :withdrawn
    expect news_for("ann", since) == [withdrawal]
  })
}

test "disabling a member changes no fixed share" {
  play(() => {
    (gus, cy, ann) = (joined("gus"), joined("cy"), joined("ann"))
    (guss, cys) = (post(gus, zucchini(7)), post(cy, zucchini(2)))
    ask(cy, guss, 7)
    ask(ann, guss, 7)
    ask(ann, cys, 2)
    gus.send(closing(look(gus, guss)))
    cy.send(closing(look(cy, cys)))
    before = [look(ann, guss), look(ann, cys)]
    expect before.flat_map(page => page.portions.map(portion => portion.shown)) == [4, 3, 2]

    set_disabled("cy", true)
    expect [look(ann, guss), look(ann, cys)]
      == [before[0], OfferPage { ..before[1], is_on_hold: true }]
    expect before.all(page => page.address == porch)

    Portion { neighbor_id, latest_pickup, .. } = before[0].portions[0]
    gus.send(Server.pickups.release(ShareId { offer_id: guss, neighbor_id, latest_pickup }))
    expect look(gus, guss).spare == 4
  })
}

test "disabling reaches every open offer, even one whose day has passed" {
  play(() => {
    (gus, cy, ann) = (joined("gus"), joined("cy"), joined("ann"))
    days = [march(1), march(6)]
    guss = days.map(day => post(gus, Listing { ..zucchini(4), day }))
    cys = days.map(day => post(cy, Listing { ..zucchini(4), day }))
    for id in guss { ask(cy, id, 4) }
    for id in guss + cys { ask(ann, id, 4) }
    wait(24h)
    expect look(ann, guss[0]).status is :overdue and look(ann, cys[0]).status is :overdue

    since = quiet_moment()
    set_disabled("cy", true)
    expect guss.all(id => shares(ann, id) == [4])
    expect cys.all(id => look(ann, id).status is :withdrawn)
    expect news_for("ann", since) == [withdrawal, withdrawal]
  })
}

test "staff who can't disable someone can't touch their offers or requests by trying" {
  play(() => {
    ((ann, _), (cy, cy_id), gus) = (invited("ann", :staff), invited("cy", :staff), joined("gus"))
    (guss, cys) = (post(gus, zucchini(4)), post(cy, zucchini(4)))
    ask(cy, guss, 3)
    expect ann.send(Server.people.set_disabled(cy_id, true)) fails e and e.kind is :forbidden
    expect shares(gus, guss) == [3] and look(gus, cys).status is :open
  })
}

test "nothing that a member sends while they're being disabled stays on the board" {
  play(() => {
    (gus, cy, admin) = (joined("gus"), joined("cy"), signed_in("admin"))
    id = post(gus, zucchini(9))
    asking = asking_for(look(cy, id), 9)
    disabling = Server.people.set_disabled(id_of(admin, "cy"), true)
    posting = Server.growing.post(Details { listing: zucchini(5), address: porch })
    _ = simulate(only: [], () => tasks.map_index(3, i => match i {
      0 => cy.post_call(asking)
      1 => admin.post_call(disabling)
      else => cy.post_call(posting)
    }))

    expect gus.send(Server.board.list()).cards.map(card => (card.id, card.askers)) == [(id, 0)]
  })
}

test "a member is disabled and leaves the board together, even if the server crashes" {
  play(() => {
    (gus, cy, admin) = (joined("gus"), joined("cy"), signed_in("admin"))
    (guss, cys, cy_id) = (post(gus, zucchini(4)), post(cy, zucchini(4)), id_of(admin, "cy"))
    ask(cy, guss, 3)
    _ = simulate(() => admin.post_call(Server.people.set_disabled(cy_id, true)))

    is_disabled = admin.send(Server.people.list()).any(person => person.is_disabled)
    expect shares(gus, guss).is_empty() == is_disabled
    expect (look(gus, cys).status is :withdrawn) == is_disabled
  })
}

test "the People screen says what disabling will do, and asks first" with test_tabs {
  play(() => {
    (gus, cy) = (joined("gus"), joined("cy"))
    (id, office) = (post(cy, zucchini(4)), signed_in("admin").open_tab("/people"))
    office.click("Disable cy@example.com")
    expect office.is_visible("Disable cy (cy@example.com)?")
    for warning in [
      "open offers are withdrawn",
      "requests come out",
      "brings none of those back",
      "on hold",
    ] {
      expect office.has_text(css("dialog"), warning)
    }

    office.click("Cancel")
    expect look(cy, id).status is :open

    office.click("Disable cy@example.com")
    office.click("Disable")
    expect look(gus, id).status is :withdrawn
    office.click("Enable cy@example.com")
    expect look(signed_in("cy"), id).status is :withdrawn
  })
}
