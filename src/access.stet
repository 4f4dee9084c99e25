// Who may see and do what. Queries and mutations get their rows from these functions, and don't
// test the user themselves.
import time
import ./offer { Offer }
import ./state { State }

// The offers that every member may ask for, with their ids. The soonest pickup comes first.
pub fn board(db: State, today: time.Date) -> List<(Text, Offer)> {
  db.offers.all_by(it => it.open_until).from(today).to_list()
}
