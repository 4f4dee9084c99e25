import calls { Edit }
import server/access_test { Customer }
import server/scenarios { Reply, TestClient, anonymous }
import server/two_worlds
import ./account { joined, signed_in }
import ./board
import ./fixtures {
  ask, closed_busy_street, closing, giving_back, look, offering, passing, post, revising, zucchini,
}
import ./growing { Details }
import ./main { play }
import ./offer { Pickup }
import ./people { invited }
import ./pickups { ShareId }
import ./passing_on
import ./counting

// This fails if a user can see or change what's another's, or use what's only for staff. It finds
// each export by itself. What the app is meant to share is listed here.
test "each route keeps users apart" with scenarios {
  set_time_limit(5m)
  access_test.run(play, set_up_users, [
    :shared("/_calls/account/join"),
    :shared("/_calls/account/anyone_may_join"),
    :shared("/_calls/reset/*"),
    :shared("/_calls/board/list"),
    :shared("/_calls/offer_page/get"),
    :shared("/_calls/asking/*"),
  ])
}

// The test above lets a `:shared` route send anything. This one plays a scene twice, changing only
// a secret, and fails if any route then sends an outsider something different.
test "only staff can tell what a member's email address is" with scenarios {
  set_time_limit(5m)
  two_worlds.run(play, worlds => {
    (admin, (bo, _)) = (signed_in("admin"), invited("bo"))
    _ = worlds.secretly_either(
      owner: admin,
      outsiders: [bo, anonymous()],
      () => admin.post_call(Server.people.invite("Ann", "ann@example.com", :member)),
      () => admin.post_call(Server.people.invite("Ann", "amy@example.com", :member)),
    )
  })
}

test "nobody without a share can tell what a pickup address is" with scenarios {
  set_time_limit(5m)
  two_worlds.run(play, worlds => {
    (gus, ann, unlucky, admin) = (joined("gus"), joined("ann"), joined("bo"), signed_in("admin"))
    _ = worlds.secretly_either(
      owner: gus,
      outsiders: [copy unlucky, admin, anonymous()],
      () => gus.post_call(Server.growing.post(Details {
        listing: zucchini(1),
        address: "1 Ash Way",
      })),
      () => gus.post_call(Server.growing.post(Details {
        listing: zucchini(1),
        address: "2 Oak Row",
      })),
    )

    id = copy gus.send(Server.board.list()).cards[0].id
    ask(ann, id, 1)
    ask(unlucky, id, 1)
    gus.send(closing(look(gus, id)))
  })
}

fn move_pickup(grower: TestClient, id: Str, address: Str, moves_leftovers: Bool) -> Reply {
  grower.post_call(revising(grower, id, moves_leftovers, details => { details.address = address }))
}

// The two worlds differ in the address that the grower gives this offer now.
fn move_secretly(
  edit worlds: two_worlds.Worlds,
  grower: TestClient,
  id: Str,
  outsiders: [TestClient],
  moves_leftovers: Bool = false,
) {
  _ = worlds.secretly_either(
    owner: grower,
    outsiders: outsiders,
    () => move_pickup(grower, id, "1 Ash Way", moves_leftovers),
    () => move_pickup(grower, id, "2 Oak Row, behind the shed", moves_leftovers),
  )
}

test "a released share doesn't reveal a later address, and nor do its leftovers" with scenarios {
  set_time_limit(5m)
  two_worlds.run(play, worlds => {
    street = closed_busy_street()
    street.release("Bo")
    street.give_back("Cy")
    move_secretly(edit worlds, street.gus, street.id, [
      street.who("Bo"), street.who("Cy"), signed_in("admin"), anonymous(),
    ])

    leftovers_id = street.gus.send(offering(street.id, 6))
    ask(street.who("Bo"), leftovers_id, 1)
  })
}

test "a share of an offer or of its leftovers doesn't reveal where the other has moved"
    with scenarios {
  set_time_limit(5m)
  do_leftovers_move = each(false, true)
  two_worlds.run(play, worlds => {
    street = closed_busy_street()
    street.give_back("Cy")
    leftovers_id = street.gus.send(offering(street.id, 4))
    ask(street.who("Cy"), leftovers_id, 4)
    street.gus.send(closing(look(street.gus, leftovers_id)))
    if do_leftovers_move {
      move_secretly(edit worlds, street.gus, leftovers_id, [street.who("Ann")])
    } else {
      move_secretly(edit worlds, street.gus, street.id, [street.who("Cy")])
    }
  })
}

test "asking for the leftovers doesn't reveal an address that has reached them" with scenarios {
  set_time_limit(5m)
  two_worlds.run(play, worlds => {
    street = closed_busy_street()
    street.give_back("Cy")
    ask(street.who("Cy"), street.gus.send(offering(street.id, 4)), 4)
    move_secretly(edit worlds, street.gus, street.id, [street.who("Cy")], moves_leftovers: true)
  })
}

test "a visitor can't read an offer, or tell whether it exists" with scenarios {
  play(() => {
    for id in [post(joined("gus"), zucchini(5)), "nothing"] {
      expect look(anonymous(), id) fails e and e.kind is :signed_out
    }
  })
}

// What staff may use is listed after `except`, so that a route that's added later is refused too.
const only_for_admins = """
  /_calls/people/* except /_calls/people/list /_calls/people/invite /_calls/people/withdraw
  /_calls/people/set_disabled
  """

// This is called for each of two users, on one server. If the test can't make an export work, it
// prints a line to add here, and a release waits for that.
fn set_up_users(name: Str) -> Customer {
  (user, signed_out, admin) = (joined(name), joined("old-{name}"), signed_in("admin"))
  expect signed_out.post("/_calls/sign_out", "").status() == 204
  ((clerk, _), (leaver, leaver_id)) =
    (invited("clerk-{name}", :staff), invited("left-{name}", :staff))

  (neighbor, neighbor_id) = invited("next-to-{name}")
  share_some_out(name, user, neighbor, neighbor_id)
  unlucky = joined("behind-{name}")
  pass_one_on(name, user, neighbor, unlucky)

  Customer {
    people: [user, neighbor, unlucky],
    staff: [copy admin, copy clerk],  // They may see every user's data.
    staff_only: ["/_calls/people/*"],
    refused: [(signed_out, "/_calls/account/my_name"), (clerk, only_for_admins)],
    leavers: [(leaver, admin.new_call(Server.people.set_disabled(leaver_id, true)))],
  }
}

// The test can't make up the calls that need a closed offer, so this shows it one of each.
fn share_some_out(name: Str, grower: TestClient, neighbor: TestClient, neighbor_id: Str) {
  id = grower.send(Server.growing.post(Details { listing: zucchini(5), address: "{name} house" }))
  ask(neighbor, id, 2)
  grower.send(closing(look(grower, id)))

  share = ShareId { offer_id: id, neighbor_id, latest_pickup: Pickup { pieces: 2 } }
  neighbor.send(giving_back(look(neighbor, id)))
  grower.send(Server.pickups.release(share))
  grower.send(Server.pickups.restore(share))
  grower.send(Server.pickups.set_collected(share, false))
  _ = grower.send(offering(id, 3))
  _ = grower.send(Server.counting.correct(id, Edit.of(5, 6)))
}

fn pass_one_on(name: Str, grower: TestClient, first: TestClient, second: TestClient) {
  id = grower.send(Server.growing.post(Details { listing: zucchini(1), address: "{name} shed" }))
  for neighbor in [first, second] { ask(neighbor, id, 1) }
  grower.send(closing(look(grower, id)))
  first.send(giving_back(look(first, id)))
  second.send(Server.passing_on.set_wants_no_more(id, false))
  grower.send(passing(grower, id))
}
