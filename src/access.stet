// Who may see and do what. Queries and mutations get their rows from these functions, and don't
// test the user themselves.
import calls
import error
import time
import server/backend { User }
import server/private_rows
import ./offer { Offer, Stage }
import ./roles { Role }
import ./state { State }

pub fn check_may_join(db: State) {
  if not db.anyone_may_join { fail error.forbidden("Joining is by invitation only.") }
}

// The offers that every member may ask for, with their ids. The soonest pickup comes first.
pub fn board(db: State, today: time.Date) -> List<(Text, Offer)> {
  db.offers.all_by(it => it.open_until).from(today).to_list()
}

// The newest offer comes first.
pub fn asked_for_by(db: State, user: User) -> List<(Text, Offer)> {
  db.offers.all_with_key(it => it.neighbor, user.id).reversed().to_list()
}

// The newest offer comes first.
pub fn grown_by(db: State, user: User) -> List<(Text, Offer)> {
  db.offers.all_with_key(it => it.grower, user.id).reversed().to_list()
}

// The ids of every offer that a member has posted or asked for, for staff who are disabling them.
pub fn ids_involving(db: State, member_id: Str) -> List<Text> {
  claim every id: Text {
    if db.offers.row(id) is some(row)
        and (row.grower_id == member_id or row.place_of(member_id) is not none) {
      result.has(id)
    }
  }

  db.offers.all_with_key(it => it.grower, member_id).keys()
    + db.offers.all_with_key(it => it.neighbor, member_id).keys()
}

// Whether any of that grower's offers has a pickup waiting for the neighbor, for their mail.
pub fn has_pickup_from(db: State, neighbor_id: Str, grower_id: Str) -> Bool {
  db.offers.all_with_key(it => it.neighbor, neighbor_id).any(row => {
    row.value().grower_id == grower_id and row.value().is_waiting_for(neighbor_id)
  })
}

// How many of the user's offers, at any stage, have a pickup day of today or later.
pub fn count_upcoming(db: State, user: User, today: time.Date) -> Int {
  db.offers.all_by(it => it.grower_and_day).under(user.id).from((user.id, today)).count()
}

pub type Action =
  | read
  | ask
  | update
  | withdraw
  | close
  | hand_out
  | give_back
  | decline_more
  | pass_on
  | offer_again
  | correct_count

// Returns why `user` may not do this to the offer, or none if they may.
fn refusal(user: User, saved: Offer, action: Action) -> Str? {
  claim if action is :close {
    (result is none) == (saved.grower_id == user.id and saved.stage is :open)
  }

  is_staff = user.role >= Role.staff.rank()
  if refusal_by_person(action, is_grower(user, saved), is_staff) is some(reason) { return reason }
  refusal_by_stage(action, saved.stage)
}

// In these tables, the first row that matches wins.
table refusal_by_person(action: Action, is_grower: Bool, is_staff: Bool) -> Str? {
  :read or :give_back or :decline_more | _     | _     => none
  :ask                                 | false | _     => none
  :ask                                 | true  | _     => "You can't ask for your own produce."
  _                                    | true  | _     => none
  :withdraw                            | false | true  => none
  :withdraw                            | false | false => "Only the grower or staff can withdraw an offer."
  :update                              | false | _     => "Only the grower can edit an offer."
  :close                               | false | _     => "Only the grower can close an offer."
  :hand_out                            | false | _     => "Only the grower can mark pickups."
  :pass_on                             | false | _     => "Only the grower can pass pieces on."
  :offer_again                         | false | _     => "Only the grower can offer the leftovers."
  :correct_count                       | false | _     => "Only the grower can correct the count."
}

table refusal_by_stage(action: Action, stage: Stage) -> Str? {
  :read                       | _          => none
  _                           | :withdrawn => "This offer has been withdrawn."
  :update                     | _          => none
  :ask or :withdraw or :close | :open      => none
  :ask or :withdraw or :close | :closed    => "This offer has been closed, and its shares are fixed."
  _                           | :open      => "This offer hasn't been closed yet."
  _                           | :closed    => none
}

pub fn may(user: User, saved: Offer, action: Action) -> Bool {
  refusal(user, saved, action) is none
}

pub fn is_grower(user: User, saved: Offer) -> Bool { saved.grower_id == user.id }

// Returns the offer if `user` may do this to it, and otherwise tells them why not.
pub fn offer(db: State, user: User, id: Str, action: Action) -> Offer {
  saved = db.offers.get(id) else fail calls.not_found("There's no such offer.")
  if refusal(user, saved, action) is some(reason) { fail calls.forbidden(reason) }
  saved
}

// Returns the offer's pickup address, if `user` may know it. Only the server library can make a
// User, so a caller can't ask on behalf of someone else, and a job that sends mail can't ask at
// all.
pub fn address(db: State, user: User, id: Str) -> Text? {
  claim if result is not none {
    db.offers.row(id) is some(row)
      and (row.grower_id == user.id
        or (any place in 0..row.shares.size {
          row.requests[place].neighbor_id == user.id and row.shares[place].held() > 0
        }))
  }

  saved = try db.offers.get(id)
  has_share = saved.share_of(user.id) is some(share) and share.held() > 0
  if saved.grower_id != user.id and not has_share { return none }

  stored = try db.addresses.get(id)
  Text((try stored.read(private_rows.read_as(saved.grower_id))).address)
}
