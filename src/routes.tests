// Takes generated steps on the server and on a plain model, which is written from NOTES.md and
// calls none of the server's code. They have to accept the same steps, and show each person the
// same.
import calls { Edit, Seen }
import server/scenarios { Reply, TestClient, kill, start }
import ./account { joined, signed_in }
import ./fixtures { asking_for, closing, giving_back, look, march, porch, post, zucchini }
import ./growing { Details }
import ./main { play }
import ./offer { Batch, Pickup, Stage }
import ./offer_page { Portion }
import ./pickups { ShareId }

// Gus grows everything.
type Person = gus | ann | bo | admin
type Few = Int where 1 <= it <= 6

type NeighborAction = ask(Few) | cancel | give_back
type ShareAction = tick | untick | release | restore
type GrowerAction = recount(Few) | close | withdraw | offer_again | mark(Person, ShareAction)

// The first three are about the offer that's in view, which is the first until someone turns to
// another. To suspend someone is to disable them and then enable them.
type Step =
  | neighbor(Person, NeighborAction)
  | grower(GrowerAction)
  | meddler(Person, GrowerAction)
  | suspend(Person)
  | next_offer
  | crash

// ## The model

data Place { person: Person, wanted: Size, pieces: Size = 0, pickup: Pickup? = none }

fn Place.is_held(self) -> Bool { @pickup == :waiting or @pickup == :collected }

data Model {
  pile: Int,
  stage: Stage = :open,
  line: List<Place> = [],
  passed_on: Int = 0,
  largest_pile: Int = 999,
  leftovers: List<Size> = [],  // their places in `Town.offers`
}

fn Model.spare(self) -> Int {
  @pile - @passed_on - @line.filter(place => place.is_held()).sum(place => place.pieces)
}

// Each piece goes to whoever has the fewest and wants more, or on a tie, to the earliest of them.
fn Model.deal(edit self) {
  for edit place in @line { place.pieces = 0 }
  for _ in 0..@pile {
    hungry = List.filled_by(@line.size, i => i).filter(i => @line[i].pieces < @line[i].wanted)
    turn = hungry.min_by(i => (@line[i].pieces, i)) else return
    @line[turn].pieces += 1
  }
}

fn Model.disable(edit self, person: Person) {
  if @stage is not :open { return }
  if person is :gus { @stage = :withdrawn }
  @line.retain(place => place.person != person)
  @deal()
}

// These return whether the action is accepted.
fn Model.act_as_neighbor(edit self, person: Person, action: NeighborAction) -> Bool {
  if action is :give_back { return @mark(person, :release) }
  if person is :gus or @stage is not :open { return false }

  if action is not :ask(wanted) {
    @line.retain(place => place.person != person)
  } else if @line.find_where(place => place.person == person) is some(i) {
    @line[i].wanted = wanted
  } else {
    @line.push(Place { person, wanted })
  }

  @deal()
  true
}

fn Model.act_as_grower(edit self, person: Person, action: GrowerAction) -> Bool {
  if person is not :gus and not (person is :admin and action is :withdraw) { return false }

  match (@stage, action) {
    (:open, :recount(pile)) if pile <= @largest_pile => {
      @pile = pile
      @deal()
    }
    (:open, :withdraw) => @stage = :withdrawn
    (:open, :close) if not @line.is_empty() => {
      @stage = :closed
      for edit place in @line {
        if place.pieces > 0 { place.pickup = :waiting }
      }
    }
    (:closed, :recount(pile)) => return pile == @pile
    (:closed, :offer_again) if @spare() > 0 => @passed_on += @spare()
    (:closed, :mark(owner, marking)) => return @mark(owner, marking)
    else => return false
  }

  true
}

fn Model.mark(edit self, owner: Person, action: ShareAction) -> Bool {
  i = @line.find_where(place => place.person == owner) else return false
  pickup = @line[i].pickup else return false
  next: Pickup = match (action, pickup) {
    (:tick | :untick, :released) | (:release, :collected) => return false
    (:tick, _) => :collected
    (:untick, _) => :waiting
    (:release, _) => :released
    (:restore, :released) => if @line[i].pieces <= @spare() { :waiting } else { return false }
    (:restore, _) => pickup
  }

  @line[i].pickup = next
  true
}

// ## The server

data Member { client: TestClient, id: Text, name: Text }

// `members` is in the order of `Person.all`, and `offers` starts with the oldest.
data Town { members: List<Member>, offers: List<(Text, Model)>, in_view: Size = 0 }

fn Town.new(pile: Few) -> Town {
  clients = [joined("gus"), joined("ann"), joined("bo"), signed_in("admin")]
  accounts = clients[3].send(Server.people.list())
  members = Person.all.map(person => {
    found = accounts.first_where(it => it.email == "{person.name}@example.com") else never
    Member { client: clients[Int(person)], id: found.id, name: found.name }
  })

  Town { members, offers: [(post(clients[0], zucchini(pile)), Model { pile })] }
}

fn Town.client(self, person: Person) -> TestClient { @members[Int(person)].client }

fn Town.call_as_neighbor(self, person: Person, id: Str, action: NeighborAction) -> Reply {
  client = @client(person)
  match action {
    :ask(wanted) => client.post_call(asking_for(look(client, id), wanted))
    :cancel => client.post_call(Server.asking.cancel(id))
    :give_back => client.post_call(giving_back(look(client, id)))
  }
}

fn Town.call_as_grower(self, person: Person, id: Str, action: GrowerAction) -> Reply {
  client = @client(person)
  seen = look(client, id)
  match action {
    :recount(pile) => {
      saved = Details { listing: seen.listing, address: porch }
      var edited = copy saved
      edited.listing.pile = pile
      client.post_call(Server.growing.update(id, Edit.of(saved, edited)))
    }
    :close => client.post_call(closing(seen))
    :withdraw => client.post_call(Server.growing.withdraw(id))
    :offer_again =>
      client.post_call(Server.leftovers.offer_again(id, Seen.of(seen.spare), march(8)))
    :mark(owner, marking) => {
      neighbor_id = @members[Int(owner)].id
      batch = seen.portions.first_where(it => it.neighbor_id == neighbor_id)?.batch else Batch {}
      share = ShareId { offer_id: id, neighbor_id, batch }
      client.post_call(match marking {
        :tick => Server.pickups.set_collected(share, true)
        :untick => Server.pickups.set_collected(share, false)
        :release => Server.pickups.release(share)
        :restore => Server.pickups.restore(share)
      })
    }
  }
}

// ## Comparing them

fn Town.take_step(edit self, step: Step) {
  id = copy @offers[@in_view].0
  match step {
    :neighbor(person, action) => {
      reply = @call_as_neighbor(person, id, action)
      expect_verdict(reply, @offers[@in_view].1.act_as_neighbor(person, action))
    }
    :grower(action) => @take_step(:meddler(:gus, action))
    :meddler(person, action) => {
      (reply, spare) = (@call_as_grower(person, id, action), @offers[@in_view].1.spare())
      is_accepted = @offers[@in_view].1.act_as_grower(person, action)
      expect_verdict(reply, is_accepted)
      if is_accepted and action is :offer_again {
        leftovers_id = copy @client(:gus).send(Server.garden.mine())[0].id
        @offers[@in_view].1.leftovers.push(@offers.size)
        @offers.push((leftovers_id, Model { pile: spare, largest_pile: spare }))
      }
    }
    :suspend(person) => @suspend(person)
    :next_offer => @in_view = (@in_view + 1) % @offers.size
    :crash => {
      kill()
      start([])
    }
  }
}

// The admin does this, and can't do it to themselves.
fn Town.suspend(edit self, person: Person) {
  for is_disabled in [true, false] {
    call = Server.people.set_disabled(@members[Int(person)].id, is_disabled)
    expect_verdict(@client(:admin).post_call(call), person is not :admin)
  }

  if person is :admin { return }
  @members[Int(person)].client = signed_in(person.name)
  for edit offer in @offers { offer.1.disable(person) }
}

// A 500 isn't a refusal, but a panic or a change that only `State.rules` stopped.
fn expect_verdict(reply: Reply, is_accepted: Bool) {
  if is_accepted { expect reply.status() == 200 } else { expect 400 <= reply.status() < 500 }
}

fn Town.portion(self, place: Place, viewer: Person) -> Portion {
  Member { id, name, .. } = @members[Int(place.person)]
  Place { wanted, pieces, pickup, .. } = place
  batch = Batch { pieces: if pickup is none { 0 } else { pieces } }
  is_mine = place.person == viewer
  Portion { neighbor_id: id, name, wanted, dealt: pieces, pieces, pickup, batch, is_mine }
}

fn Town.expect_same_view(self, viewer: Person) {
  client = @client(viewer)
  mine = client.send(Server.basket.mine())
  entries = mine.to_collect + mine.asked_for + mine.earlier
  cards = client.send(Server.board.list()).cards
  expect client.send(Server.basket.count_to_collect()) == mine.to_collect.size

  for (id, model) in @offers {
    own = model.line.filter(place => place.person == viewer)
    may_know = viewer is :gus or own.any(place => place.is_held())
    address: Text? = if may_know { porch } else { none }

    page = look(client, id)
    expect page.portions == model.line.map(place => @portion(place, viewer))
    expect page.listing.pile == model.pile and page.spare == model.spare()
    expect page.address == address
    expect page.leftovers.map(link => (link.id, Int(link.pile)))
      == model.leftovers.map(i => (@offers[i].0, @offers[i].1.pile))
    expect cards.any(card => card.id == id) == (model.stage is :open)

    expect entries.filter(entry => entry.id == id).map(entry => (entry.portion, entry.address))
      == own.map(place => (@portion(place, viewer), address))
    expect mine.to_collect.any(entry => entry.id == id)
      == own.any(place => place.pickup == :waiting)
    expect mine.asked_for.any(entry => entry.id == id) == (model.stage is :open and own.size > 0)
  }
}

fn Town.follow(edit self, steps: [Step]) {
  for step in steps {
    @take_step(step)
    for viewer in Person.all { @expect_same_view(viewer) }
  }
}

type Steps = List<Step> where it.size <= 24

test "from an offer's posting, the server agrees with a plain model" (pile: Few, steps: Steps)
    with scenarios {
  set_time_limit(5m)
  play(() => {
    var town = Town(pile)
    town.follow(steps)
  })
}

// Generated steps seldom get this far by themselves.
test "from a released share, the server agrees with a plain model" (
  pile: Few,
  wanted: Few,
  steps: Steps,
) with scenarios {
  set_time_limit(5m)
  play(() => {
    var town = Town(pile)
    for person in [Person.ann, :bo, :admin] { town.take_step(:neighbor(person, :ask(wanted))) }
    town.follow([:grower(:close), :neighbor(:ann, :give_back)])
    town.follow(steps)
  })
}

test "any two markings of one share agree with the model" with scenarios {
  set_time_limit(5m)
  (first, second) = (each(ShareAction.all), each(ShareAction.all))
  is_offered_between = each(false, true)
  play(() => {
    var town = Town(5)
    town.follow([:neighbor(:ann, :ask(3)), :grower(:close), :grower(:mark(:ann, first))])
    if is_offered_between { town.follow([:grower(:offer_again)]) }
    town.follow([:grower(:mark(:ann, second))])
  })
}

test "any two recounts of leftovers agree with the model" with scenarios {
  set_time_limit(5m)
  (first, second) = (each(1..=3), each(1..=3))
  play(() => {
    var town = Town(5)
    town.follow([:neighbor(:ann, :ask(3)), :grower(:close), :grower(:offer_again), :next_offer])
    town.follow([:grower(:recount(first)), :grower(:recount(second))])
  })
}

test "leftovers that are offered several times agree with the model" with scenarios {
  play(() => {
    var town = Town(6)
    for asker in [Person.ann, :bo] { town.take_step(:neighbor(asker, :ask(2))) }
    town.follow([:grower(:close), :grower(:offer_again)])
    for asker in [Person.ann, :bo] {
      town.follow([:neighbor(asker, :give_back), :grower(:offer_again)])
    }

    town.follow([:next_offer, :grower(:recount(1)), :grower(:withdraw), :crash])
  })
}

test "disabling anyone in a line, or its grower, agrees with the model" with scenarios {
  set_time_limit(5m)
  (person, next) = (each(Person.all), each(GrowerAction.recount(6), :close, :withdraw))
  play(() => {
    var town = Town(5)
    for asker in [Person.ann, :admin, :bo] { town.take_step(:neighbor(asker, :ask(3))) }
    town.follow([:grower(next), :suspend(person), :neighbor(:ann, :ask(2))])
  })
}
