// These tests break each rule in `State.rules` on purpose. The mutations never do, so nothing else
// would notice if a rule were weakened or removed.
import ../share/listing { Count, Listing }
import ./fixtures { zucchini }
import ./offer { PickupState, Request, Share, Stage }

fn is_allowed(before: State, user_id: Str, role: Role = :member, change: fn(edit State)) -> Bool {
  var after = copy before, tx = saved_state.fake_tx(user_id, Moment.epoch(), role.rank())
  change(edit after)
  saved_state.run_rules(before, after, edit tx)
  tx.broken_rule is none
}

fn holding(offer: Offer) -> State {
  var db = State {}
  db.offers.insert("1", offer)
  db
}

fn may_change(offer: Offer, user_id: Str, role: Role = :member, change: fn(edit Offer)) -> Bool {
  var changed = copy offer
  change(edit changed)
  is_allowed(holding(offer), user_id, role, db => db.offers.put("1", changed))
}

fn posted(pile: Count = 10) -> Offer { Offer { grower_id: "gus", listing: zucchini(pile) } }

test "only staff can set someone else's name" {
  expect is_allowed(State {}, "ann", db => db.names.put("ann", "Ann"))
  expect not is_allowed(State {}, "bo", db => db.names.put("ann", "Ann"))
  expect is_allowed(State {}, "bo", :staff, db => db.names.put("ann", "Ann"))
}

test "nobody is given a name that's taken" {
  var before = State {}
  before.names.put("ann", "Ann Lée")
  before.names.put("bo", "Bo")
  id = each("bo", "newcomer")
  for name in ["Ann Lée", " ann  LÉE ", "Ann\u{a0}Lée\t", "Ann Le\u{301}e"] {
    expect not is_allowed(before, id, :admin, db => db.names.put(id, name))
  }

  for name in ["Ann", "AnnLée", "Ann Lee", "Ann Lée (Oak St)"] {
    expect is_allowed(before, id, db => db.names.put(id, name))
  }
}

test "only an admin chooses who may join" {
  (role, was_allowed) = (each(Role.all), each(false, true))
  before = State { anyone_may_join: was_allowed }
  expect is_allowed(before, "ann", role, db => { db.anyone_may_join = not was_allowed })
    == (role is :admin)
}

test "nobody joins uninvited while it's by invitation" {
  by_invitation = State { anyone_may_join: false }
  expect not is_allowed(by_invitation, "ann", db => db.names.put("ann", "Ann"))
  expect is_allowed(by_invitation, "bo", :staff, db => db.names.put("ann", "Ann"))
}

test "only its grower posts or edits an offer" {
  expect is_allowed(State {}, "gus", db => db.offers.put("1", posted()))
  expect not is_allowed(State {}, "ann", :admin, db => db.offers.put("1", posted()))
  expect may_change(posted(), "gus", offer => { offer.listing.pile = 3 })
  expect not may_change(posted(), "ann", :admin, offer => { offer.listing.pile = 3 })
}

test "an offer never changes hands, and is never deleted" {
  expect not may_change(posted(), each("gus", "ann"), offer => { offer.grower_id = "ann" })
  expect not is_allowed(holding(posted()), "gus", db => db.offers.remove("1"))
}

test "only its grower sets an offer's address" {
  spot = PickupSpot { address: "2 Mill Lane" }
  expect is_allowed(holding(posted()), "gus", db => db.addresses.put("1", Private("gus", spot)))
  forged = Private(each("ann", "gus"), spot)
  expect not is_allowed(holding(posted()), "ann", :admin, db => db.addresses.put("1", forged))
}

// Of Gus's ten, Ann is due seven and Bo three.
fn asked_for() -> Offer {
  var offer = posted()
  offer.ask("ann", 50)
  offer.ask("bo", 3)
  offer
}

test "nobody changes someone else's request" {
  expect may_change(asked_for(), "ann", offer => offer.ask("ann", 1))
  meddler = each("bo", "gus")
  expect not may_change(asked_for(), meddler, :admin, offer => offer.ask("ann", 1))
  expect not may_change(asked_for(), meddler, :admin, offer => offer.cancel("ann"))
  expect not may_change(asked_for(), meddler, :admin, offer => offer.ask("cy", 1))
  expect not may_change(asked_for(), "gus", offer => offer.requests.reverse())
}

// Ann, Bo and Cy are in line, and Bo's account is disabled. `change` is given their line.
fn may_change_line(role: Role, stage: Stage = :open, change: fn(edit List<Request>)) -> Bool {
  var tx = saved_state.fake_tx("clerk", Moment.epoch(), role.rank()), offer = posted()
  for name in ["ann", "bo", "cy"] {
    member = members.add_account(edit tx, name, members.no_password(), database)
    offer.ask(member.id, 5)
    if name == "bo" {
      members.disable(edit tx, member.id, members.allowed_by_app(), database)
    }
  }

  offer = if stage is :closed { offer.closed() } else { Offer { ..offer, stage } }
  var line = copy offer.requests
  change(edit line)
  changed = Offer {
    ..offer,
    requests: line,
    shares: offer.shares[..min(line.size, offer.shares.size)],
  }

  saved_state.run_rules(holding(offer), holding(changed), edit tx)
  tx.broken_rule is none
}

test "only staff take a request out, only a disabled member's, and only from an open offer" {
  (role, stage, place) = (each(Role.all), each(Stage.all), each(0..3))
  expect may_change_line(role, stage: stage, line => { _ = line.remove(place) })
    == (role is not :member and stage is :open and place == 1)
}

test "staff do nothing else to a disabled member's request, or to the rest of the line" {
  expect not may_change_line(:admin, line => { line[1].wanted = 1 })
  expect not may_change_line(:admin, line => line.swap(1, 2))
  expect not may_change_line(:admin, line => line.truncate(1))
  expect not may_change_line(:admin, line => { line = [line[2], line[0]] })
}

test "nobody asks twice, or for their own produce" {
  again = Request { neighbor_id: "ann", wanted: 1 }
  expect may_change(posted(), "ann", offer => offer.requests.push(again))
  expect not may_change(asked_for(), "ann", offer => offer.requests.push(again))
  expect not may_change(asked_for(), "gus", offer => offer.ask("gus", 1))
}

test "a new request goes to the back of the line" {
  (cys, place) = (Request { neighbor_id: "cy", wanted: 5 }, each(0..=2))
  expect may_change(asked_for(), "cy", :admin, offer => offer.requests.insert(place, cys))
    == (place == 2)
}

test "a request stays in its place until it's canceled" {
  var line = asked_for()
  line.ask("cy", 5)
  (bos, place) = (Request { neighbor_id: "bo", wanted: each(3, 4) }, each(0..=2))
  may_move = may_change(line, "bo", :admin, offer => {
    offer.cancel("bo")
    offer.requests.insert(place, bos)
  })

  expect may_move == (place == 1)
  expect may_change(line, "bo", offer => offer.cancel("bo"))
}

test "only its grower closes an offer" {
  expect may_change(asked_for(), "gus", offer => { offer = offer.closed() })
  expect not may_change(asked_for(), "ann", :admin, offer => { offer = offer.closed() })
}

fn closed_with(anns: Size, bos: Size) -> Offer {
  Offer { ..asked_for(), stage: :closed, shares: [Share { dealt: anns }, Share { dealt: bos }] }
}

test "closing fixes the shares as they are dealt" {
  (anns, bos) = (each(0..=10), each(0..=5))
  expect may_change(asked_for(), "gus", offer => { offer = closed_with(anns, bos) })
    == (anns == 7 and bos == 3)
}

test "a closing can't recount the pile" {
  var recounted = asked_for()
  recounted.listing.pile = 4
  expect not may_change(asked_for(), "gus", offer => { offer = recounted.closed() })
}

test "a fixed share never changes" {
  closed = asked_for().closed()
  expect not may_change(closed, "gus", offer => { offer = closed_with(6, 3) })
  expect not may_change(closed, "gus", offer => { offer = asked_for() })
  expect not may_change(closed, "gus", offer => { offer.listing.pile = 11 })
  expect not may_change(closed, "ann", offer => { offer.requests[0].wanted = 1 })
}

fn with_anns_share(pickup_state: PickupState) -> Offer {
  var offer = asked_for().closed()
  offer.shares[0].pickup_state = pickup_state
  offer
}

fn who_may_move(from: PickupState, to: PickupState) -> List<Text> {
  everyone: List<Text> = ["gus", "ann", "bo"]
  everyone.filter(id => may_change(with_anns_share(from), id, :admin, offer => {
    offer = with_anns_share(to)
  }))
}

test "only the right person marks a pickup" {
  expect who_may_move(:waiting, :collected) == ["gus"]
  expect who_may_move(:waiting, :released) == ["gus", "ann"]
  expect who_may_move(each(:collected, :released), :waiting) == ["gus"]
  expect who_may_move(:collected, :released).is_empty()
}

test "only its grower or staff withdraw an offer, and only while it's open" {
  withdrawn = Offer { ..asked_for(), stage: :withdrawn }
  expect may_change(asked_for(), "gus", offer => { offer = withdrawn })
  expect may_change(asked_for(), "ann", :staff, offer => { offer = withdrawn })
  expect not may_change(asked_for(), "ann", offer => { offer = withdrawn })
  expect not may_change(asked_for().closed(), "gus", :admin, offer => { offer = withdrawn })
}

fn leftovers_of(pile: Count) -> Offer { Offer { ..posted(pile: pile), inherited: pile } }

// Adds `count` to what `source` has offered again, and saves `leftovers` as the offer that has
// them.
fn may_offer_again(source: Offer, user_id: Str, count: Size, leftovers: Offer) -> Bool {
  offered_again = source.offered_again + count
  is_allowed(holding(source), user_id, :admin, db => {
    db.offers.put("1", Offer {
      ..source,
      offered_again,
      leftovers_ids: source.leftovers_ids + ["2"],
    })

    db.offers.put("2", leftovers)
  })
}

test "no piece is promised twice" {
  released = with_anns_share(:released)
  expect may_offer_again(released, "gus", 7, leftovers_of(7))
  expect not may_offer_again(released, "gus", 8, leftovers_of(8))
  offered_again = Offer { ..released, offered_again: 1 }
  expect not may_change(offered_again, "gus", offer => { offer.shares[0].pickup_state = :waiting })
}

// Ann's seven have been released, and Gus has offered two of them again.
fn partly_offered_again() -> Offer {
  Offer { ..with_anns_share(:released), offered_again: 2, leftovers_ids: ["0"] }
}

test "pieces that were offered again are never taken back" {
  expect not may_change(partly_offered_again(), each("gus", "ann"), :admin, offer => {
    offer.offered_again = 1
  })

  expect not may_change(partly_offered_again(), "gus", offer => {
    offer.offered_again = 0
    offer.shares[0].pickup_state = :waiting
  })
}

test "pieces that are offered again go into an offer of just that many" {
  (count, pile) = (each(0..=5), each(1..=7))
  expect may_offer_again(partly_offered_again(), "gus", count, leftovers_of(pile))
    == (count == pile)
}

test "an offer of leftovers is the same grower's, and of the same produce" {
  (source, three) = (partly_offered_again(), leftovers_of(3))
  expect not may_offer_again(source, "ann", 3, Offer { ..three, grower_id: each("ann", "gus") })
  turnips = Offer { ..three, listing: Listing { ..three.listing, produce: "Turnips" } }
  expect not may_offer_again(source, "gus", 3, turnips)
}

test "leftovers aren't recorded without a new offer" {
  var before = holding(partly_offered_again())
  before.offers.insert("2", leftovers_of(3))
  leftovers_ids: List<Text> = each(["0", "2"], ["0", "no such offer"], [])
  changed = Offer { ..partly_offered_again(), offered_again: each(2, 5), leftovers_ids }
  expect not is_allowed(before, "gus", db => db.offers.put("1", changed))
  expect not may_change(partly_offered_again(), "gus", offer => { offer.offered_again = 5 })
}

test "new leftovers are listed after the earlier ones, which all stay" {
  leftovers_ids: List<Text> = each(["0", "2"], ["2"], ["2", "0"], ["9", "2"], ["0", "9", "2"])
  may_list = is_allowed(holding(partly_offered_again()), "gus", db => {
    db.offers.put("1", Offer { ..partly_offered_again(), offered_again: 5, leftovers_ids })
    db.offers.put("2", leftovers_of(3))
  })

  expect may_list == (leftovers_ids == ["0", "2"])
}

test "leftovers record how many pieces they were given, for good" {
  inherited: Count? = each(none, some(2), some(4))
  misrecorded = Offer { ..leftovers_of(3), inherited }
  expect not may_offer_again(partly_offered_again(), "gus", 3, misrecorded)
  expect not may_change(leftovers_of(3), "gus", offer => { offer = misrecorded })
}

test "leftovers never have more pieces than they were given" {
  var recounted = leftovers_of(4)
  recounted.listing.pile = each(1, 4)
  pile = each(1..=6)
  expect may_change(recounted, "gus", offer => { offer.listing.pile = pile }) == (pile <= 4)
}

// ## Passing on

// Of Gus's 14, Ann and Bo have four each and Cy three. Di's three have been released. Bo asked for
// five, and the others for nine.
fn with_three_spare(ids: [Text] = ["ann", "bo", "cy", "di"]) -> Offer {
  var offer = posted(pile: 14)
  for place, id in ids {
    offer.ask(id, if place == 1 { 5 } else { 9 })
  }

  offer = offer.closed()
  offer.shares[3].pickup_state = :released
  offer
}

fn may_pass_on(offer: Offer, gains: [Size], user_id: Str = "gus") -> Bool {
  may_change(offer, user_id, :admin, changed => { changed = offer.with_gains(gains) })
}

test "only its grower passes pieces on" {
  user_id = each("gus", "cy", "clerk")
  expect may_pass_on(with_three_spare(), [0, 0, 1, 0], user_id: user_id) == (user_id == "gus")
}

test "spare pieces go to whoever has the fewest, and on a tie to the earliest" {
  gains: List<Size> = [each(0..=2), each(0..=2), each(0..=2), each(0, 1)]
  in_turn: List<List<Size>> = [[0, 0, 0, 0], [0, 0, 1, 0], [1, 0, 1, 0], [1, 1, 1, 0]]
  expect may_pass_on(with_three_spare(), gains) == in_turn.has(gains)
}

test "passing on takes nobody above their request, and nothing from a released pickup" {
  var offer = with_three_spare()
  for place in [0, 2] { offer.shares[place].pickup_state = :released }
  expect may_pass_on(offer, [0, 1, 0, 0])
  expect not may_pass_on(offer, [0, 2, 0, 0])
  expect not may_pass_on(offer, [0, 1, 1, 0])
}

test "passing on skips a disabled member" {
  var tx = saved_state.fake_tx("gus", Moment.epoch(), Role.member.rank()), ids = List<Text>()
  for name in ["ann", "bo", "cy", "di"] {
    ids.push(members.add_account(edit tx, name, members.no_password(), database).id)
  }

  members.disable(edit tx, ids[2], members.allowed_by_app(), database)
  (offer, gainer) = (with_three_spare(ids: ids), each(0..=2))
  changed = offer.with_gains(List.filled_by(4, place => if place == gainer { 1 } else { 0 }))
  saved_state.run_rules(holding(offer), holding(changed), edit tx)
  expect (tx.broken_rule is none) == (gainer == 0)
}

test "passing on skips someone who wants no more" {
  var offer = with_three_spare()
  offer.shares[2].wants_no_more = true
  expect may_pass_on(offer, [1, 0, 0, 0]) and not may_pass_on(offer, [0, 0, 1, 0])
}

test "nobody declines more for someone else, or takes that back" {
  (user_id, had_declined) = (each("ann", "bo", "gus", "clerk"), each(false, true))
  var before = with_three_spare()
  before.shares[0].wants_no_more = had_declined
  may_say = may_change(before, user_id, :admin, offer => {
    offer.shares[0].wants_no_more = not had_declined
  })

  expect may_say == (user_id == "ann")
}

test "a closing passes nothing on, has no earlier pickups, and declines nothing" {
  anns = each(
    Share { dealt: 4, passed_on: 1 },
    Share { dealt: 4, collected_before: 4 },
    Share { dealt: 4, wants_no_more: true },
  )
  var open = posted()
  open.ask("ann", 4)
  expect not may_change(open, "gus", offer => {
    offer = Offer { ..open, stage: :closed, shares: [anns] }
  })
}

test "new pieces join a waiting pickup, or start a further one after a collected one" {
  (was, now, collected_before) =
    (each(PickupState.waiting, :collected), each(PickupState.all), each(0..=4))
  var before = with_three_spare()
  before.shares[2].pickup_state = was
  may_gain = may_change(before, "gus", offer => {
    offer.shares[2] = Share { dealt: 3, pickup_state: now, passed_on: 1, collected_before }
  })

  expect may_gain == (now is :waiting and collected_before == (if was is :waiting { 0 } else { 3 }))
}

test "what was passed on or collected earlier stays so" {
  var before = with_three_spare()
  before.shares[2] = Share { dealt: 3, passed_on: 1, collected_before: 3 }
  user_id = each("gus", "cy")
  expect may_change(before, user_id, offer => { offer.shares[2].pickup_state = :released })
  expect not may_change(before, user_id, offer => { offer.shares[2].passed_on = 0 })
  for count in [0, 2, 4] {
    expect not may_change(before, user_id, offer => { offer.shares[2].collected_before = count })
  }
}

test "pieces that were passed on aren't also restored or offered again" {
  offer = with_three_spare().with_gains([0, 0, 1, 0])
  expect not may_change(offer, "gus", changed => { changed.shares[3].pickup_state = :waiting })
  expect may_offer_again(offer, "gus", 2, leftovers_of(2))
  expect not may_offer_again(offer, "gus", 3, leftovers_of(3))
}

// ## Correcting the count

fn may_correct(offer: Offer, pile: Count, user_id: Str = "gus") -> Bool {
  may_change(offer, user_id, :admin, changed => { changed = offer.with_count(pile) })
}

test "only its grower corrects the count" {
  user_id = each("gus", "ann", "clerk")
  expect may_correct(asked_for().closed(), 11, user_id: user_id) == (user_id == "gus")
}

test "the count at closing stays on record" {
  corrected = asked_for().closed().with_count(12)
  (pile, corrected_from) = (each(10, 12, 13), each(none, some(10), some(12)))
  may_record = may_change(corrected, "gus", offer => {
    offer.listing.pile = pile
    offer.corrected_from = Count.of(corrected_from else 0)
  })

  expect may_record == (corrected_from == 10 or (corrected_from is none and pile == 10))
}

test "a closing records no other count, and a withdrawn offer's count stays as it was" {
  expect not may_change(asked_for(), "gus", offer => {
    offer = Offer { ..offer.closed(), corrected_from: 9 }
  })

  withdrawn = Offer { ..asked_for(), stage: :withdrawn }
  expect not may_change(withdrawn, "gus", offer => { offer.listing.pile = 11 })
}

test "a correction changes nothing but the count" {
  before = with_three_spare()
  corrected = before.with_count(15)
  expect may_correct(before, 15)
  expect not may_change(before, "gus", offer => { offer = corrected.with_gains([0, 0, 1, 0]) })
  expect not may_change(before, "gus", offer => {
    offer = Offer { ..corrected, listing: Listing { ..corrected.listing, hours: "At dawn" } }
  })

  expect not is_allowed(holding(before), "gus", db => {
    db.offers.put("1", Offer { ..corrected, offered_again: 4, leftovers_ids: ["2"] })
    db.offers.put("2", leftovers_of(4))
  })
}

test "a corrected count covers the pieces that are collected, waiting or offered again" {
  var offer = partly_offered_again()
  offer.shares[1].pickup_state = each(PickupState.waiting, :collected)
  pile = each(1..=11)
  expect may_correct(offer, pile) == (pile >= 5)
}

test "a correction doesn't take leftovers above what they were given" {
  (leftovers, pile) = (Offer { ..with_anns_share(:released), inherited: 10 }, each(8..=12))
  expect may_correct(leftovers.with_count(9), pile) == (pile <= 10)
}
