// Who may see and do what. Queries and mutations get their rows from these functions, and don't
// test the user themselves.
import calls
import time
import server/backend { User }
import ./offer { Offer }
import ./state { State }

// The offers that every member may ask for, with their ids. The soonest pickup comes first.
pub fn board(db: State, today: time.Date) -> List<(Text, Offer)> {
  db.offers.all_by(it => it.open_until).from(today).to_list()
}

pub type Action = read | ask

// Returns why `user` may not do this to the offer, or none if they may.
fn refusal(user: User, saved: Offer, action: Action) -> Str? {
  refusal_by_person(action, is_grower: is_grower(user, saved))
}

table refusal_by_person(action: Action, is_grower: Bool) -> Str? {
  :read | _     => none
  :ask  | false => none
  :ask  | true  => "You can't ask for your own produce."
}

pub fn is_grower(user: User, saved: Offer) -> Bool { saved.grower_id == user.id }

// Returns the offer if `user` may do this to it, and otherwise tells them why not.
pub fn offer(db: State, user: User, id: Str, action: Action) -> Offer {
  saved = db.offers.get(id) else fail calls.not_found("There's no such offer.")
  if refusal(user, saved, action) is some(reason) { fail calls.forbidden(reason) }
  saved
}
