// The email that tells a neighbor what has become of their request, or a grower that it's time to
// close or that pieces have come back. A job is saved in the same change as the news, so that a
// crash can't lose it.
import error
import json { Json }
import smtp
import time
import server/backend { ServerZone, Tx }
import server/jobs
import server/mail
import server/members { Members }
import server/rate
import server/slots
import ../share/wording
import ./access
import ./account
import ./mail_settings { Mailer }
import ./offer { Offer }
import ./pickup_day
import ./state { database, State }

// `hold` is for both the start and the end of one.
type Topic = share | pickup_change | time_to_close | given_back | hold
Topic is Json { is_saved = true }

// The words are chosen when it's sent, so a mail that was held up never gives old news.
data Notice { offer_id: Text, recipient_id: Text, topic: Topic }
Notice is Json { is_saved = true }

// This is asked again when it's sent, since the offer may have moved on by then.
fn Notice.applies(self, offer: Offer, today: time.Date) -> Bool {
  days_left = offer.listing.day.day_number() - today.day_number()
  match (@topic, offer.stage) {
    (:share | :given_back, _) => true
    (:pickup_change, :open) =>
      offer.place_of(@recipient_id) is not none and not offer.listing.has_day_passed(today)
    (:pickup_change, :closed) => offer.is_waiting_for(@recipient_id)
    (:hold, :closed) =>
      offer.is_waiting_for(@recipient_id) and not offer.listing.has_day_passed(today)
    (:time_to_close, :open) => not offer.requests.is_empty() and days_left is 0 | 1
    else => false
  }
}

// Names what one person is told about one topic of one offer.
fn Notice.thread(self) -> Text { "{@offer_id}/{@recipient_id}/{@topic.name}" }

// A grower's changes cause mail, so without this they could flood anyone who had asked them.
const mail_per_thread = rate.Rate { name: "notices", n: 1, per: 1h, burst: 5 }

data Notices {}

Notices is jobs.Queue {
  name = "notices"
  Value = Notice
}

// This replaces any that's waiting in its thread, since they would say the same thing.
fn enqueue(edit tx: Tx, notice: Notice) {
  Notices {}.remove_for(edit tx, notice.thread())
  Notices {}.add(edit tx, notice.thread(), notice)
}

pub fn tell(edit tx: Tx, offer_id: Str, neighbor_id: Str) {
  enqueue(edit tx, Notice { offer_id, recipient_id: neighbor_id, topic: :share })
}

pub fn tell_everyone(edit tx: Tx, offer_id: Str, offer: Offer) {
  for request in offer.requests { tell(edit tx, offer_id, request.neighbor_id) }
}

pub fn tell_of_giving_back(edit tx: Tx, offer_id: Str, offer: Offer) {
  enqueue(edit tx, Notice { offer_id, recipient_id: offer.grower_id, topic: :given_back })
}

pub fn tell_of_moves(edit tx: Tx, offers: [(Text, Offer)], today: time.Date) {
  for (offer_id, offer) in offers {
    tell_those_affected(edit tx, offer_id, offer, :pickup_change, today)
  }
}

pub fn tell_of_missed_move(edit tx: Tx, offer_id: Str, neighbor_id: Str) {
  enqueue(edit tx, Notice { offer_id, recipient_id: neighbor_id, topic: :pickup_change })
}

pub fn tell_of_hold(edit tx: Tx, offer_id: Str, offer: Offer, today: time.Date) {
  tell_those_affected(edit tx, offer_id, offer, :hold, today)
}

fn tell_those_affected(edit tx: Tx, offer_id: Str, offer: Offer, topic: Topic, today: time.Date) {
  for request in offer.requests {
    notice = Notice { offer_id, recipient_id: request.neighbor_id, topic }
    if notice.applies(offer, today) { enqueue(edit tx, notice) }
  }
}

// Nobody learns where to come until an offer is closed, so a grower who forgets would strand them
// all. This runs until the server stops.
pub fn remind_growers() {
  zone = backend.server_zone() catch _ { return }  // The server doesn't start without a zone.
  jobs.daily(database, "reminders", zone, (db, tx) => {
    today = pickup_day.today(tx.now, zone)
    for (offer_id, offer) in access.board(db, today) {
      notice = Notice { offer_id, recipient_id: offer.grower_id, topic: :time_to_close }
      if notice.applies(offer, today) { enqueue(edit tx, notice) }
    }
  }, hour: 8)
}

// Sends notices until the server stops. account_mail logs what's wrong with the settings.
pub fn send_all() {
  (mailer, site_url) = (mail_settings.mailer(), mail_settings.site_url()) catch _ { return }
  zone = backend.server_zone() catch _ { return }
  Notices {}.run_calls(database, :one_peer, job => {
    in_turn(job.value, () => send(mailer, site_url, zone, job.value))
  })
}

const mail_in_flight = slots.Limit { name: "notices", max_per_key: 1 }

// One person's mails about an offer are worded and sent one at a time, so that none overtakes an
// earlier one. A job doesn't wait here for its turn, since it would take up one of the few tries
// that the queue makes at once.
fn in_turn(notice: Notice, word_and_send: fn() fails error.Error) {
  key = "{notice.offer_id}/{notice.recipient_id}"
  if slots.try_run(mail_in_flight, key, word_and_send) is none { fail jobs.again_in(1s) }
}

// The pickup address stays out of the mail, and behind the link.
fn send(mailer: Mailer, site_url: Href, zone: ServerZone, notice: Notice) {
  member = database.members().get(notice.recipient_id) else return
  if member.disabled { return }
  address = smtp.Address.parse_international(member.name) else return
  offer = database.state().offers.get(notice.offer_id) else panic("offers are never deleted")
  if not notice.applies(offer, pickup_day.today(Clock.now(), zone)) { return }

  grower = account.name_of(database.state(), offer.grower_id)
  prefix = if offer.inherited is none { "" } else { "Leftovers: " }
  link: Href = "{site_url}/offers/{notice.offer_id}"
  words = news(database.state(), database.members(), offer, notice)
  message = smtp.Mail {
    sender: smtp.Mailbox { name: "Too Many Zucchini", address: mailer.sender },
    to: [smtp.Mailbox { name: "", address }],
    subject: on_one_line("{prefix}{offer.listing.produce} from {grower}"),
    text: "{words}\n\nThe details are here:\n{link}\n",
  }

  receipt = rate.try_charge(mail_per_thread, notice.thread(), 1) else fail jobs.again_in(5m)
  with mail.Transport = mailer.relay {
    jobs.require_sent(mail.try_send("", message)) catch failure {
      rate.refund(mail_per_thread, take receipt)
      fail failure
    }
  }

  rate.commit(take receipt)
}

// A subject can't have a line break or any other control character.
fn on_one_line(text: Str) -> Text {
  var line = ""
  for character in text.chars {
    line.push_char(if character < ' ' or Int(character) == 0x7f { ' ' } else { character })
  }

  line
}

const moved = "The pickup's time or place has changed."

fn news(db: State, accounts: Members, offer: Offer, notice: Notice) -> Text {
  if offer.stage is :withdrawn {
    other = other_share(db, accounts, offer, notice)
    return "This offer has been withdrawn, so there's nothing to collect from this offer.{other}"
  }

  if notice.topic is :given_back {
    return "A neighbor has given pieces back. You now have {wording.pieces(offer.spare())} to spare."
  }

  if offer.is_on_hold_for(notice.recipient_id, accounts) {
    hold = wording.hold(account.name_of(db, offer.grower_id))
    return if notice.topic is :pickup_change { "{moved} {hold}" } else { hold }
  }

  lead = if notice.topic is :pickup_change { "{moved} It's" } else { "Pickup is" }
  hours = if offer.listing.hours.is_blank() { "" } else { " ({offer.listing.hours})" }
  pickup = "{lead} on {wording.day(offer.listing.day)}{hours}."
  if notice.topic is :time_to_close {
    return "{pickup} Close the offer, so that your neighbors get their shares and your address."
  }

  share = offer.share_of(notice.recipient_id) else return pickup
  if share.total() == 0 {
    other = other_share(db, accounts, offer, notice)
    return "The pile ran out before your turn, so there's nothing to collect from this offer. If pieces become spare, they may yet be passed on to you.{other}"
  }

  latest = wording.pieces(share.latest())
  match share.pickup {
    :waiting if share.passed_on > 0 =>
      "Spare pieces have been passed on to you, and you now have {latest} waiting. {pickup}"
    :waiting => "Your share is {latest}. {pickup}"
    :collected => "You've collected your share of {wording.pieces(share.total())}."
    :released if share.collected_before > 0 =>
      "Your further pickup of {latest} has been released, so it's no longer being kept for you."
    :released => "Your share has been released, so it's no longer being kept for you."
  }
}

// What's added for someone who gets nothing from `offer`, so that they still come for the rest. A
// hold covers all of a grower's offers.
fn other_share(db: State, accounts: Members, offer: Offer, notice: Notice) -> Text {
  if offer.has_disabled_grower(accounts)
      or not access.has_pickup_from(db, notice.recipient_id, offer.grower_id) {
    return ""
  }

  " Your other share from {account.name_of(db, offer.grower_id)} is still waiting."
}
