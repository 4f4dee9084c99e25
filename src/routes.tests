// Takes generated steps on the server and on a plain model, which is written from NOTES.md and
// calls none of the server's code. They have to accept the same steps, and show each person the
// same.
import calls { Edit, Seen }
import server/scenarios { Reply, TestClient, kill, start }
import ./account { joined, signed_in }
import ./counting
import ./fixtures {
  asking_for, closing, giving_back, look, offering, passing, porch, post, zucchini,
}
import ./growing { Details }
import ./main { play }
import ./offer { Pickup, PickupState, Stage }
import ./offer_page { Portion }
import ./passing_on { Passing }
import ./pickups { ShareId }

// Gus grows everything.
type Person = gus | ann | bo | admin
type Asker = ann | bo | admin
type Few = Int where 1 <= it <= 6

table House | address: Str {
  elm       | porch
  oak       | "7 Oak"
  small_oak | "7 oak"
}

type NeighborAction = ask(Few) | cancel | give_back | no_more(Bool)
type ShareAction = tick | untick | release | restore

// To recount is to change the count on the form for editing.
type GrowerAction =
  | recount(Few)
  | correct(Few)
  | readdress(House, with_leftovers: Bool)
  | close
  | withdraw
  | pass_on
  | offer_again
  | mark(Person, ShareAction)

// The first five are about the offer that's in view, which is the first until someone turns to
// another. To suspend someone is to disable them and then enable them.
type Step =
  | neighbor(Person, NeighborAction)
  | grower(GrowerAction)
  | meddler(Person, GrowerAction)
  | pass_on_while_suspended(Person)
  | while_gus_is_suspended(Asker, NeighborAction)
  | suspend(Person)
  | next_offer
  | crash

// ## The model

data Trip { pieces: Size, state: PickupState = :waiting }

// `pieces` is what the deal gives. `trips` has each of their pickups, and ends with the latest.
data Place {
  person: Person,
  wanted: Size,
  pieces: Size = 0,
  trips: List<Trip> = [],
  wants_no_more: Bool = false,
}

fn Place.pickup_state(self) -> PickupState? { @trips.last()?.state }

fn Place.count(self, state: PickupState) -> Int {
  @trips.filter(trip => trip.state == state).sum(trip => trip.pieces)
}

fn Place.has(self) -> Int { @count(:waiting) + @count(:collected) }

data Model {
  pile: Int,
  house: House = :elm,
  pile_at_closing: Int? = none,
  stage: Stage = :open,
  line: List<Place> = [],
  offered_again: Int = 0,
  largest_pile: Int = 999,
  leftovers: List<Size> = [],  // their places in `Town.offers`
}

fn Model.spare(self) -> Int { @pile - @offered_again - @line.sum(place => place.has()) }

// Each piece goes to whoever has the fewest and wants more, or on a tie, to the earliest of them.
fn Model.deal(edit self) {
  for edit place in @line { place.pieces = 0 }
  for _ in 0..@pile {
    hungry = List.filled_by(@line.size, i => i).filter(i => @line[i].pieces < @line[i].wanted)
    turn = hungry.min_by(i => (@line[i].pieces, i)) else return
    @line[turn].pieces += 1
  }
}

fn Model.disable(edit self, person: Person) {
  if @stage is not :open { return }
  if person is :gus { @stage = :withdrawn }
  @line.retain(place => place.person != person)
  @deal()
}

// These return whether the action is accepted.
fn Model.pass_on(edit self, disabled: Person?) -> Bool {
  if @stage is not :closed { return false }

  spare = @spare()
  for _ in 0..spare {
    takers = List.filled_by(@line.size, i => i).filter(i => {
      place = @line[i]
      place.has() < place.wanted
        and place.pickup_state() != :released
        and disabled != place.person
        and not place.wants_no_more
    })

    turn = takers.min_by(i => (@line[i].has(), i)) else break
    edit taker = @line[turn]
    if taker.pickup_state() != :waiting { taker.trips.push(Trip { pieces: 0 }) }
    taker.trips[taker.trips.size - 1].pieces += 1
  }

  @spare() < spare
}

fn Model.set_no_more(edit self, person: Person, wants_no_more: Bool) -> Bool {
  i = @line.find_where(place => place.person == person) else return false
  if @stage is not :closed or (wants_no_more and @line[i].has() == @line[i].wanted) { return false }
  @line[i].wants_no_more = wants_no_more
  true
}

fn Model.act_as_neighbor(edit self, person: Person, action: NeighborAction) -> Bool {
  if action is :give_back { return @mark(person, :release) }
  if action is :no_more(is_said) { return @set_no_more(person, is_said) }
  if person is :gus or @stage is not :open { return false }

  if action is not :ask(wanted) {
    @line.retain(place => place.person != person)
  } else if @line.find_where(place => place.person == person) is some(i) {
    @line[i].wanted = wanted
  } else {
    @line.push(Place { person, wanted })
  }

  @deal()
  true
}

fn Model.act_as_grower(edit self, person: Person, action: GrowerAction) -> Bool {
  if person is not :gus and not (person is :admin and action is :withdraw) { return false }

  match (@stage, action) {
    (:open, :recount(pile)) if pile <= @largest_pile => {
      @pile = pile
      @deal()
    }
    (:open | :closed, :readdress(house, _)) => @house = house
    (:open, :withdraw) => @stage = :withdrawn
    (:open, :close) if not @line.is_empty() => {
      @stage = :closed
      @pile_at_closing = @pile
      for edit place in @line {
        if place.pieces > 0 { place.trips.push(Trip { pieces: place.pieces }) }
      }
    }
    (:closed, :recount(pile)) => return pile == @pile
    (:closed, :correct(pile)) if pile <= @largest_pile and @spare() + pile - @pile >= 0 =>
      @pile = pile
    (:closed, :offer_again) if @spare() > 0 => @offered_again += @spare()
    (:closed, :pass_on) => return @pass_on(none)
    (:closed, :mark(owner, marking)) => return @mark(owner, marking)
    else => return false
  }

  true
}

fn Model.mark(edit self, owner: Person, action: ShareAction) -> Bool {
  i = @line.find_where(place => place.person == owner) else return false
  Trip { pieces, state } = @line[i].trips.last() else return false
  next: PickupState = match (action, state) {
    (:tick | :untick, :released) | (:release, :collected) => return false
    (:tick, _) => :collected
    (:untick, _) => :waiting
    (:release, _) => :released
    (:restore, :released) => if pieces <= @spare() { :waiting } else { return false }
    (:restore, _) => state
  }

  @line[i].trips[@line[i].trips.size - 1].state = next
  true
}

// ## The server

data Member { client: TestClient, id: Text, name: Text }

// `members` is in the order of `Person.all`, and `offers` starts with the oldest.
data Town {
  members: List<Member>,
  offers: List<(Text, Model)>,
  in_view: Size = 0,
  disabled: Person? = none,
}

fn Town.new(pile: Few) -> Town {
  clients = [joined("gus"), joined("ann"), joined("bo"), signed_in("admin")]
  accounts = clients[3].send(Server.people.list())
  members = Person.all.map(person => {
    found = accounts.first_where(it => it.email == "{person.name}@example.com") else never
    Member { client: clients[Int(person)], id: found.id, name: found.name }
  })

  Town { members, offers: [(post(clients[0], zucchini(pile)), Model { pile })] }
}

// What a new address does to the leftovers of the offer at `source`, and to theirs.
fn Town.readdress_leftovers(edit self, source: Size, from: House, to: House) {
  for i in copy @offers[source].1.leftovers {
    edit model = @offers[i].1
    if model.house == from and model.stage is not :withdrawn { model.house = to }
    @readdress_leftovers(i, from, to)
  }
}

fn Town.client(self, person: Person) -> TestClient { @members[Int(person)].client }

fn Town.call_as_neighbor(self, person: Person, id: Str, action: NeighborAction) -> Reply {
  client = @client(person)
  match action {
    :ask(wanted) => client.post_call(asking_for(look(client, id), wanted))
    :cancel => client.post_call(Server.asking.cancel(id))
    :give_back => client.post_call(giving_back(look(client, id)))
    :no_more(is_said) => client.post_call(Server.passing_on.set_wants_no_more(id, is_said))
  }
}

fn Town.call_as_grower(self, person: Person, id: Str, action: GrowerAction) -> Reply {
  client = @client(person)
  seen = look(client, id)
  saved = Details { listing: seen.listing, address: look(@client(:gus), id).address else never }
  match action {
    :recount(pile) => {
      var edited = copy saved
      edited.listing.pile = pile
      client.post_call(Server.growing.update(id, Edit.of(saved, edited)))
    }
    :readdress(house, with_leftovers) => {
      change = Edit.of(saved, Details { ..saved, address: house.address })
      client.post_call(Server.growing.update(id, change, with_leftovers))
    }
    :correct(pile) =>
      client.post_call(Server.counting.correct(id, Edit.of(seen.listing.pile, pile)))
    :close => client.post_call(closing(seen))
    :withdraw => client.post_call(Server.growing.withdraw(id))
    :pass_on => client.post_call(
      if seen.status is :closed | :finished {
        passing(@client(:gus), id)
      } else {
        Server.passing_on.pass_on(Seen.of(Passing { id, gains: [] }))
      }
    )
    :offer_again => client.post_call(offering(id, seen.spare))
    :mark(owner, marking) => {
      neighbor_id = @members[Int(owner)].id
      latest_pickup = seen.portions.first_where(it => it.neighbor_id == neighbor_id)?.latest_pickup
        else Pickup {}
      share = ShareId { offer_id: id, neighbor_id, latest_pickup }
      client.post_call(match marking {
        :tick => Server.pickups.set_collected(share, true)
        :untick => Server.pickups.set_collected(share, false)
        :release => Server.pickups.release(share)
        :restore => Server.pickups.restore(share)
      })
    }
  }
}

// ## Comparing them

fn Town.take_step(edit self, step: Step) {
  id = copy @offers[@in_view].0
  match step {
    :neighbor(person, action) => {
      reply = @call_as_neighbor(person, id, action)
      expect_verdict(reply, @offers[@in_view].1.act_as_neighbor(person, action))
    }
    :grower(action) => @take_step(:meddler(:gus, action))
    :meddler(person, action) => {
      (reply, spare) = (@call_as_grower(person, id, action), @offers[@in_view].1.spare())
      house = copy @offers[@in_view].1.house
      is_accepted = @offers[@in_view].1.act_as_grower(person, action)
      expect_verdict(reply, is_accepted)
      if is_accepted and action is :readdress(to, true) {
        @readdress_leftovers(@in_view, house, to)
      }

      if is_accepted and action is :offer_again {
        leftovers_id = copy @client(:gus).send(Server.garden.mine())[0].id
        @offers[@in_view].1.leftovers.push(@offers.size)
        @offers.push((leftovers_id, Model { pile: spare, house, largest_pile: spare }))
      }
    }
    :pass_on_while_suspended(person) => {
      @set_disabled(person, true)
      if person is :ann | :bo {
        reply = @call_as_grower(:gus, id, :pass_on)
        expect_verdict(reply, @offers[@in_view].1.pass_on(person))
      }

      @set_disabled(person, false)
    }
    :while_gus_is_suspended(asker, action) => {
      @set_disabled(:gus, true)
      @take_step(:neighbor(asker.person(), action))
      @expect_same_view(asker.person())
      @set_disabled(:gus, false)
    }
    :suspend(person) => for is_disabled in [true, false] { @set_disabled(person, is_disabled) }
    :next_offer => @in_view = (@in_view + 1) % @offers.size
    :crash => {
      kill()
      start([])
    }
  }
}

// The admin does this, and can't do it to themselves.
fn Town.set_disabled(edit self, person: Person, is_disabled: Bool) {
  call = Server.people.set_disabled(@members[Int(person)].id, is_disabled)
  expect_verdict(@client(:admin).post_call(call), person is not :admin)
  if person is :admin { return }

  @disabled = if is_disabled { person } else { none }
  if is_disabled {
    for edit offer in @offers { offer.1.disable(person) }
    for viewer in Person.all.filter(other => other != person) { @expect_same_view(viewer) }
  } else {
    @members[Int(person)].client = signed_in(person.name)
  }
}

// A 500 isn't a refusal, but a panic or a change that only `State.rules` stopped.
fn expect_verdict(reply: Reply, is_accepted: Bool) {
  if is_accepted { expect reply.status() == 200 } else { expect 400 <= reply.status() < 500 }
}

fn Town.portion(self, place: Place, viewer: Person) -> Portion {
  Member { id, name, .. } = @members[Int(place.person)]
  Place { wanted, pieces, wants_no_more, .. } = place
  is_mine = place.person == viewer
  dealt = Portion {
    neighbor_id: id,
    name,
    wanted,
    dealt: pieces,
    shown: pieces,
    wants_no_more,
    is_mine,
  }

  latest = place.trips.last() else return dealt
  collected_before = place.trips[..place.trips.size - 1].sum(trip => trip.pieces)
  Portion {
    ..dealt,
    shown: if place.trips.size == 1 { latest.pieces } else { place.has() },
    pickup_state: latest.state,
    latest_pickup: Pickup { collected_before, pieces: latest.pieces },
  }
}

fn Town.expect_same_view(self, viewer: Person) {
  client = @client(viewer)
  mine = client.send(Server.basket.mine())
  entries = mine.to_collect + mine.on_hold + mine.asked_for + mine.earlier
  cards = client.send(Server.board.list()).cards
  expect client.send(Server.basket.count_to_collect()) == mine.to_collect.size

  for (id, model) in @offers {
    own = model.line.filter(place => place.person == viewer)
    may_know = viewer is :gus or own.any(place => place.has() > 0)
    address: Text? = if may_know { model.house.address } else { none }

    page = look(client, id)
    expect page.portions == model.line.map(place => @portion(place, viewer))
    expect page.listing.pile == model.pile and page.spare == model.spare()
    expect page.pile_at_closing == (model.pile_at_closing else model.pile)
    expect page.address == address
    expect page.leftovers.map(link => (link.id, Int(link.pile)))
      == model.leftovers.map(i => (@offers[i].0, @offers[i].1.pile))
    expect cards.any(card => card.id == id) == (model.stage is :open)

    expect entries.filter(entry => entry.id == id).map(entry => (entry.portion, entry.address))
      == own.map(place => (@portion(place, viewer), address))
    is_waiting = own.any(place => place.pickup_state() == :waiting)
    is_on_hold = is_waiting and @disabled == :gus
    expect mine.to_collect.any(entry => entry.id == id) == (is_waiting and not is_on_hold)
    expect mine.on_hold.any(entry => entry.id == id) == is_on_hold and page.is_on_hold == is_on_hold
    expect mine.asked_for.any(entry => entry.id == id) == (model.stage is :open and own.size > 0)
  }
}

fn Town.expect_same_garden(self) {
  harvests = @client(:gus).send(Server.garden.mine()).reversed()
  for i, (_, model) in @offers {
    to_go = model.line.count(place => place.count(:waiting) > 0)
    expect harvests[i].pickups_to_go == to_go and (harvests[i].status is :closed) == (to_go > 0)
    expect harvests[i].pile == model.pile
    expect harvests[i].pieces_collected == model.line.sum(place => place.count(:collected))
  }
}

fn Town.follow(edit self, steps: [Step]) {
  for step in steps {
    @take_step(step)
    for viewer in Person.all { @expect_same_view(viewer) }
    @expect_same_garden()
  }
}

type Steps = List<Step> where it.size <= 24

test "from an offer's posting, the server agrees with a plain model" (pile: Few, steps: Steps)
    with scenarios {
  set_time_limit(5m)
  play(() => {
    var town = Town(pile)
    town.follow(steps)
  })
}

// Generated steps seldom get this far by themselves.
test "from a released share, the server agrees with a plain model" (
  pile: Few,
  wanted: Few,
  steps: Steps,
) with scenarios {
  set_time_limit(5m)
  play(() => {
    var town = Town(pile)
    for person in [Person.ann, :bo, :admin] { town.take_step(:neighbor(person, :ask(wanted))) }
    town.follow([:grower(:close), :neighbor(:ann, :give_back)])
    town.follow(steps)
  })
}

// Only the steps that move a closed offer's pieces, so that they're passed on several times.
type Handling =
  | mark(Asker, ShareAction)
  | no_more(Asker, Bool)
  | pass_on
  | pass_on_without(Asker)
  | correct(Few)

type Handlings = List<Handling> where it.size <= 12

fn Asker.person(self) -> Person {
  Person.from_name(@name) else panic("every asker is a person")
}

fn Handling.step(self) -> Step {
  match self {
    :mark(asker, action) => :grower(:mark(asker.person(), action))
    :no_more(asker, is_said) => :neighbor(asker.person(), :no_more(is_said))
    :pass_on => :grower(:pass_on)
    :correct(pile) => :grower(:correct(pile))
    :pass_on_without(asker) => :pass_on_while_suspended(asker.person())
  }
}

test "from pieces that can be passed on, the server agrees with a plain model" (
  pile: Few,
  wants: [Few; 3],
  handlings: Handlings,
) with scenarios {
  set_time_limit(5m)
  play(() => {
    var town = Town(pile)
    for i, asker in Asker.all { town.take_step(:neighbor(asker.person(), :ask(wants[i]))) }
    town.follow([:grower(:close), :grower(:mark(:bo, :tick)), :neighbor(:ann, :give_back)])
    town.follow(handlings.map(handling => handling.step()))
  })
}

test "any two markings of a further pickup agree with the model" with scenarios {
  set_time_limit(5m)
  (first, second) = (each(ShareAction.all), each(ShareAction.all))
  play(() => {
    var town = Town(6)
    for asker in Asker.all { town.take_step(:neighbor(asker.person(), :ask(6))) }
    town.follow([:grower(:close), :grower(:mark(:ann, :tick)), :neighbor(:bo, :give_back)])
    town.follow([:grower(:pass_on), :grower(:mark(:ann, first)), :neighbor(:admin, :give_back)])
    town.follow([:grower(:pass_on), :grower(:mark(:ann, second)), :crash, :grower(:pass_on)])
  })
}

test "any two markings of one share agree with the model" with scenarios {
  set_time_limit(5m)
  (first, second) = (each(ShareAction.all), each(ShareAction.all))
  is_offered_between = each(false, true)
  play(() => {
    var town = Town(5)
    town.follow([:neighbor(:ann, :ask(3)), :grower(:close), :grower(:mark(:ann, first))])
    if is_offered_between { town.follow([:grower(:offer_again)]) }
    town.follow([:grower(:mark(:ann, second))])
  })
}

test "any two recounts of leftovers agree with the model" with scenarios {
  set_time_limit(5m)
  (first, second) = (each(1..=3), each(1..=3))
  play(() => {
    var town = Town(5)
    town.follow([:neighbor(:ann, :ask(3)), :grower(:close), :grower(:offer_again), :next_offer])
    town.follow([:grower(:recount(first)), :grower(:recount(second))])
  })
}

test "any two corrections agree with the model, for an offer and for its leftovers" with scenarios {
  set_time_limit(5m)
  (first, second, is_leftovers) = (each(1, 2, 4), each(2, 3, 6), each(false, true))
  play(() => {
    var town = Town(5)
    town.follow([:neighbor(:ann, :ask(2)), :grower(:close)])
    if is_leftovers {
      town.follow([:grower(:offer_again), :next_offer, :neighbor(:bo, :ask(2)), :grower(:close)])
    }

    town.follow([:grower(:correct(first)), :grower(:offer_again), :grower(:correct(second))])
  })
}

test "leftovers that are offered several times agree with the model" with scenarios {
  play(() => {
    var town = Town(6)
    for asker in [Person.ann, :bo] { town.take_step(:neighbor(asker, :ask(2))) }
    town.follow([:grower(:close), :grower(:offer_again)])
    for asker in [Person.ann, :bo] {
      town.follow([:neighbor(asker, :give_back), :grower(:offer_again)])
    }

    town.follow([:next_offer, :grower(:recount(1)), :grower(:withdraw), :crash])
  })
}

// The first offer has three of leftovers. One is withdrawn, one is open, and one is closed and has
// its own. The sixth offer has the same address, but is nobody's leftovers.
fn town_of_six_offers() -> Town {
  var town = Town(6)
  for asker in [Person.ann, :bo] { town.take_step(:neighbor(asker, :ask(2))) }
  steps: List<Step> = [
    :grower(:close), :grower(:offer_again), :neighbor(:ann, :give_back), :grower(:offer_again),
    :neighbor(:bo, :give_back), :grower(:offer_again),
    :next_offer, :neighbor(:ann, :ask(1)), :grower(:close), :grower(:offer_again),
    :next_offer, :grower(:withdraw),
  ]

  for step in steps { town.take_step(step) }
  town.offers.push((post(town.client(:gus), zucchini(2)), Model { pile: 2 }))
  town
}

type OneOfSix = Size where it < 6
type Readdressings = List<(OneOfSix, House, Bool)> where it.size <= 6

test "however a family of offers is readdressed, the server agrees with a plain model" (
  readdressings: Readdressings,
) with scenarios {
  set_time_limit(5m)
  play(() => {
    var town = town_of_six_offers()
    for (offer, house, with_leftovers) in readdressings {
      town.in_view = offer
      town.follow([:grower(:readdress(house, with_leftovers))])
    }
  })
}

test "disabling anyone in a line, or its grower, agrees with the model" with scenarios {
  set_time_limit(5m)
  (person, next) = (each(Person.all), each(GrowerAction.recount(6), :close, :withdraw))
  play(() => {
    var town = Town(5)
    for asker in [Person.ann, :admin, :bo] { town.take_step(:neighbor(asker, :ask(3))) }
    town.follow([:grower(next), :suspend(person), :neighbor(:ann, :ask(2))])
  })
}
