// What each notice says. The pickup address stays out of the mail, and behind the link.
import server/members { Members }
import ../share/listing { Listing }
import ../share/wording
import ./access
import ./account
import ./notices { Notice }
import ./offer { Offer, Share }
import ./state { State }

pub fn subject(db: State, offer: Offer) -> Text {
  prefix = if offer.inherited is none { "" } else { "Leftovers: " }
  on_one_line("{prefix}{offer.listing.produce} from {account.name_of(db, offer.grower_id)}")
}

// A subject can't have a line break or any other control character.
fn on_one_line(text: Str) -> Text {
  var line = ""
  for character in text.chars {
    line.push_char(if character < ' ' or Int(character) == 0x7f { ' ' } else { character })
  }

  line
}

pub fn body(db: State, accounts: Members, offer: Offer, notice: Notice, site_url: Href) -> Text {
  link: Href = "{site_url}/offers/{notice.offer_id}"
  "{news(db, accounts, offer, notice)}\n\nThe details are here:\n{link}\n"
}

// What an offer holds for the reader, as the mail is sent.
type Standing =
  | undealt  // It's still open, or they're its grower.
  | withdrawn
  | missed_out  // The pile ran out before their turn.
  | ready(Share)
  | on_hold
  | collected(Share)
  | released(Share)

fn standing_of(offer: Offer, reader_id: Str, accounts: Members) -> Standing {
  if offer.stage is :withdrawn { return :withdrawn }
  share = offer.share_of(reader_id) else return :undealt
  if share.total() == 0 { return :missed_out }

  match share.pickup_state {
    :waiting => if offer.is_on_hold_for(reader_id, accounts) { :on_hold } else { :ready(share) }
    :collected => :collected(share)
    :released => :released(share)
  }
}

const moved = "The pickup's time or place has changed."

// Each row is one mail. No two overlap, so their order doesn't matter.
fn news(db: State, accounts: Members, offer: Offer, notice: Notice) -> Text {
  day = day_and_hours(offer.listing)
  hold = wording.hold(account.name_of(db, offer.grower_id))
  match (notice.topic, standing_of(offer, notice.recipient_id, accounts)) {
    (:share, :ready(share)) => "{waiting(share)} Pickup is on {day}."
    (:share, :on_hold) => hold
    (:share, :collected(share)) => "You've collected your share of {wording.pieces(share.total())}."
    (:share, :released(share)) => released(share)
    (:share, :missed_out) => "The pile ran out before your turn, so there's nothing to collect from this offer. If pieces become spare, they may yet be passed on to you.{other_share(db, accounts, offer, notice)}"
    (:share, :withdrawn) => "This offer has been withdrawn, so there's nothing to collect from this offer.{other_share(db, accounts, offer, notice)}"

    (:pickup_change, :undealt) => "{moved} It's on {day}."
    (:pickup_change, :ready(share)) => "{waiting(share)} {moved} It's on {day}."
    (:pickup_change, :on_hold) => "{moved} {hold}"

    // The start of a hold, and its end.
    (:hold, :on_hold) => hold
    (:hold, :ready(share)) => "{waiting(share)} Pickup is on {day}."

    (:time_to_close, _) => "Pickup is on {day}. Close the offer, so that your neighbors get their shares and your address."

    (:given_back, _) =>
      "A neighbor has given pieces back. You now have {wording.pieces(offer.spare())} to spare."

    else => panic("no other notice is queued, or passes `Notice.applies`")
  }
}

fn day_and_hours(listing: Listing) -> Text {
  day = wording.day(listing.day)
  if listing.hours.is_blank() { day } else { "{day} ({listing.hours})" }
}

fn waiting(share: Share) -> Text {
  pieces = wording.pieces(share.latest_pieces())
  if share.passed_on > 0 {
    "Spare pieces have been passed on to you, and you now have {pieces} waiting."
  } else {
    "Your share is {pieces}."
  }
}

fn released(share: Share) -> Text {
  pickup = if share.collected_before > 0 {
    "further pickup of {wording.pieces(share.latest_pieces())}"
  } else {
    "share"
  }

  "Your {pickup} has been released, so it's no longer being kept for you."
}

// What's added for someone who gets nothing from `offer`, so that they still come for the rest. If
// the grower is disabled, all that's waiting is on hold, so there's no need to look.
fn other_share(db: State, accounts: Members, offer: Offer, notice: Notice) -> Text {
  if offer.has_disabled_grower(accounts)
      or not access.has_pickup_from(db, notice.recipient_id, offer.grower_id) {
    return ""
  }

  " Your other share from {account.name_of(db, offer.grower_id)} is still waiting."
}
