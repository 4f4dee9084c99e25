// Proves that no export tells an outsider anything about a pickup address. Nothing calls this code.
// Add a function here for each new query of offers, and for each mutation that handles an address.
import calls { Edit, Seen }
import time
import server/backend { Now, ServerZone, Tx, User }
import server/members { Members }
import server/private_rows { Private }
import ./access
import ./basket
import ./board
import ./garden
import ./growing { Details }
import ./leftovers
import ./offer { Offer }
import ./offer_page
import ./passing_on
import ./state { PickupSpot, State }

// This doesn't call access.stet, or a mistake there would change the rule along with the code.
fn is_outsider(offer: Offer, user_id: Str) -> Bool {
  offer.grower_id != user_id
    and (every place, share in offer.shares {
      offer.requests[place].neighbor_id != user_id
        or (share.dealt == 0 and share.passed_on == 0)
        or (share.pickup_state is :released and share.collected_before == 0)
    })
}

// Another address that one offer might have had.
pub data Secret { offer_id: Text, spot: Private<PickupSpot> }

fn change_if_hidden(secret: Secret, user: User, edit db: State) {
  claim identical(db, State { ..old db, addresses: db.addresses })
  claim every id: Text {
    identical(access.address(db, user, id), access.address(old db, user, id))
  }

  // Editing goes on to loop over these, so its proof needs to know that they're the same list.
  claim every id: Text {
    every address: Text {
      if leftovers.ids_at(old db, user, id, address) returns was
          and leftovers.ids_at(db, user, id, address) returns now {
        identical(was, now)
      }
    }
  }

  if db.offers.get(secret.offer_id) is some(offer) and not is_outsider(offer, user.id) { return }
  db.addresses.put(secret.offer_id, secret.spot)
}

// A refusal could give an address away too.
type Outcome<T, E> = replied(T) | refused(E)

fn outcome<T, E>(call: fn() -> T fails E) -> Outcome<T, E> {
  :replied(call() catch refusal { return :refused(refusal) })
}

// Whether `reply` ends the same way with either address, if `user` is an outsider to that offer.
fn is_hidden<T: Owned, E: Owned>(
  secret: Secret,
  user: User,
  edit db: State,
  reply: fn(State) -> T fails E,
) -> ProofOnly<Bool> {
  before = outcome(() => reply(db))
  change_if_hidden(secret, user, edit db)
  after = outcome(() => reply(db))
  proof_only(identical(before, after))
}

// A query that has to see who is disabled reads the store through a port, so it can't be run here
// on a changed State. For these four, the proof is of the function that the export calls. The
// export claims that it calls that as the user, on what the store gave it, and returns the result
// as it is.
pub fn offer_page_hides(
  secret: Secret,
  user: User,
  edit db: State,
  accounts: Members,
  now: Now,
  zone: ServerZone,
  id: Text,
) -> ProofOnly<Bool> fails nothing {
  claim result

  is_hidden(
    secret,
    user,
    edit db,
    world => offer_page.page_for(user, world, accounts, now, zone, id),
  )
}

pub fn passing_preview_hides(
  secret: Secret,
  user: User,
  edit db: State,
  accounts: Members,
  id: Text,
) -> ProofOnly<Bool> fails nothing {
  claim result

  is_hidden(secret, user, edit db, world => passing_on.preview_for(user, world, accounts, id))
}

pub fn basket_hides(
  secret: Secret,
  user: User,
  edit db: State,
  accounts: Members,
  now: Now,
  zone: ServerZone,
) -> ProofOnly<Bool> fails nothing {
  claim result

  is_hidden(secret, user, edit db, world => basket.basket_for(user, world, accounts, now, zone))
}

pub fn basket_count_hides(
  secret: Secret,
  user: User,
  edit db: State,
  accounts: Members,
) -> ProofOnly<Bool> fails nothing {
  claim result

  is_hidden(secret, user, edit db, world => basket.count_for(user, world, accounts))
}

// The rest run the exports themselves.
pub fn edit_form_hides(secret: Secret, user: User, edit db: State, id: Text) -> ProofOnly<Bool>
    fails nothing {
  claim result

  is_hidden(secret, user, edit db, world => growing.details_of(user, world, id))
}

pub fn board_hides(
  secret: Secret,
  user: User,
  edit db: State,
  now: Now,
  zone: ServerZone,
) -> ProofOnly<Bool> fails nothing {
  claim result

  is_hidden(secret, user, edit db, world => board.list(user, world, now, zone))
}

pub fn garden_hides(
  secret: Secret,
  user: User,
  edit db: State,
  now: Now,
  zone: ServerZone,
) -> ProofOnly<Bool> fails nothing {
  claim result

  is_hidden(secret, user, edit db, world => garden.mine(user, world, now, zone))
}

// These mutations handle an address, so the offers that they save are compared too.
pub fn posting_hides(
  secret: Secret,
  user: User,
  edit db: State,
  tx: Tx,
  zone: ServerZone,
  details: Details,
) -> ProofOnly<Bool> fails nothing {
  claim result

  is_hidden(secret, user, edit db, world => {
    var saved = copy world, own_tx = copy tx

    // allow(lost-edit): this is a dry run.
    reply = growing.post(user, edit saved, edit own_tx, zone, details)
    (reply, saved.offers)
  })
}

pub fn editing_hides(
  secret: Secret,
  user: User,
  edit db: State,
  tx: Tx,
  zone: ServerZone,
  id: Text,
  change: Edit<Details>,
  moves_leftovers: Bool,
) -> ProofOnly<Bool> fails nothing {
  claim result

  is_hidden(secret, user, edit db, world => {
    var saved = copy world, own_tx = copy tx

    // allow(lost-edit): this is a dry run, and the mail that it queues is only tested.
    reply = growing.update(user, edit saved, edit own_tx, zone, id, change, moves_leftovers)
    (reply, saved.offers)
  })
}

pub fn offering_again_hides(
  secret: Secret,
  user: User,
  edit db: State,
  tx: Tx,
  zone: ServerZone,
  id: Text,
  spare: Seen<Int>,
  day: time.Date,
) -> ProofOnly<Bool> fails nothing {
  claim result

  is_hidden(secret, user, edit db, world => {
    var saved = copy world, own_tx = copy tx

    // allow(lost-edit): this is a dry run.
    reply = leftovers.offer_again(user, edit saved, edit own_tx, zone, id, spare, day)
    (reply, saved.offers)
  })
}
