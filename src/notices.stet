// Who is to be mailed about an offer, on what topic, and when. A notice is queued in the same
// change as its news, so that a crash can't lose it. notice_mail.stet sends it, in the words of
// notice_wording.stet.
import json { Json }
import time
import server/backend { Tx }
import server/jobs
import ./offer { Offer }

pub type Topic =
  | share          // for a neighbor, on a closing, a withdrawal, a release, a restoring or a gain
  | pickup_change  // for a neighbor, when the pickup's time or place has moved
  | time_to_close  // for the grower, from reminders.stet
  | given_back     // for the grower, when a neighbor gives pieces back
  | hold           // for a neighbor, when the grower is disabled or enabled

pub Topic is Json { is_saved = true }

// The words are chosen when it's sent, so a mail that was held up never gives old news.
pub data Notice { offer_id: Text, recipient_id: Text, topic: Topic }
pub Notice is Json { is_saved = true }

// This is asked again when it's sent, since the offer may have moved on by then.
pub fn Notice.applies(self, offer: Offer, today: time.Date) -> Bool {
  is_upcoming = not offer.listing.has_day_passed(today)
  match (@topic, offer.stage) {
    (:share | :given_back, _) => true
    (:pickup_change, :open) => offer.place_of(@recipient_id) is not none and is_upcoming
    (:pickup_change, :closed) => offer.is_waiting_for(@recipient_id)
    (:hold, :closed) => offer.is_waiting_for(@recipient_id) and is_upcoming
    (:time_to_close, :open) => {
      days_left = offer.listing.day.day_number() - today.day_number()
      not offer.requests.is_empty() and days_left is 0 | 1
    }
    else => false
  }
}

// Names what one person is told about one topic of one offer.
pub fn Notice.thread(self) -> Text { "{@offer_id}/{@recipient_id}/{@topic.name}" }

pub data Notices {}

pub Notices is jobs.Queue {
  name = "notices"
  Value = Notice
}

// This replaces any that's waiting in its thread, since they would say the same thing.
fn enqueue(edit tx: Tx, notice: Notice) {
  Notices {}.remove_for(edit tx, notice.thread())
  Notices {}.add(edit tx, notice.thread(), notice)
}

pub fn tell_of_share(edit tx: Tx, offer_id: Str, neighbor_id: Str) {
  enqueue(edit tx, Notice { offer_id, recipient_id: neighbor_id, topic: :share })
}

pub fn tell_everyone(edit tx: Tx, offer_id: Str, offer: Offer) {
  for request in offer.requests { tell_of_share(edit tx, offer_id, request.neighbor_id) }
}

pub fn tell_of_giving_back(edit tx: Tx, offer_id: Str, offer: Offer) {
  enqueue(edit tx, Notice { offer_id, recipient_id: offer.grower_id, topic: :given_back })
}

pub fn tell_of_moves(edit tx: Tx, offers: [(Text, Offer)], today: time.Date) {
  for (offer_id, offer) in offers {
    tell_those_affected(edit tx, offer_id, offer, :pickup_change, today)
  }
}

pub fn tell_of_missed_move(edit tx: Tx, offer_id: Str, neighbor_id: Str) {
  enqueue(edit tx, Notice { offer_id, recipient_id: neighbor_id, topic: :pickup_change })
}

pub fn tell_of_hold(edit tx: Tx, offer_id: Str, offer: Offer, today: time.Date) {
  tell_those_affected(edit tx, offer_id, offer, :hold, today)
}

pub fn tell_of_time_to_close(edit tx: Tx, offer_id: Str, offer: Offer, today: time.Date) {
  notice = Notice { offer_id, recipient_id: offer.grower_id, topic: :time_to_close }
  if notice.applies(offer, today) { enqueue(edit tx, notice) }
}

fn tell_those_affected(edit tx: Tx, offer_id: Str, offer: Offer, topic: Topic, today: time.Date) {
  for request in offer.requests {
    notice = Notice { offer_id, recipient_id: request.neighbor_id, topic }
    if notice.applies(offer, today) { enqueue(edit tx, notice) }
  }
}
