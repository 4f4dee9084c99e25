// What the server saves, and the rules that it follows. Rows are held in memory, and each change is
// synced to a log on disk before the reply is sent.
import time
import unicode
import server/members
import server/private_rows { Private }
import server/saved_state
import server/store
import ../share/listing { Address }
import ./offer { Offer }
import ./offer_rules
import ./roles { Role }

// A form shows the message that follows each `where`.
pub type UserName = Text
  where not it.is_blank() and it.char_count() <= 100, "Enter a name of up to 100 characters."

// Two names that have the same key are one name, since a grower couldn't tell them apart.
pub fn name_key(name: Str) -> Text { unicode.name_key(unicode.words(name).join(" ")) }

// This isn't a unique index, since accounts from older releases may share a name.
pub data NameIndexes { name_key: store.Index<Text> }

pub NameIndexes is store.Indexes<Text, UserName> {
  fn add_keys(edit self, _id: Text, name: UserName) { @name_key.add(name_key(name)) }
}

pub data OfferIndexes {
  open_until: store.Index<time.Date>,
  grower: store.Index<Text>,
  grower_and_day: store.Index<(Text, time.Date)>,
  neighbor: store.Index<Text>,
}

pub OfferIndexes is store.Indexes<Text, Offer> {
  fn add_keys(edit self, _id: Text, offer: Offer) {
    claim @grower.has(offer.grower_id)
    claim every request in offer.requests { @neighbor.has(request.neighbor_id) }

    if offer.stage is :open { @open_until.add(offer.listing.day) }
    @grower.add(offer.grower_id)
    @grower_and_day.add((offer.grower_id, offer.listing.day))
    for request in offer.requests { @neighbor.add(request.neighbor_id) }
  }
}

pub type Offers = store.Table<Text, Offer, store.InMemory, OfferIndexes>

pub data PickupSpot { address: Address }

pub type State {
  // By user id. Show these to others, and not email addresses.
  pub names: store.Table<Text, UserName, store.InMemory, NameIndexes> = store.Table(),
  pub offers: Offers = store.Table(),  // by id
  // By offer id. Each is owned by the offer's grower.
  pub addresses: store.Table<Text, Private<PickupSpot>> = store.Table(),
  pub anyone_may_join: Bool = true,  // If not, staff have to invite each member.
}

pub State is store.Tables

pub const database = saved_state.Database<State>.new()

// For a claim on a query that reads the store itself: whether these are what the store gave it.
pub spec fn are_from_store(db: State, accounts: members.Members) -> Bool {
  (any saved_state.Store<State>.state returned saved { identical(db, saved.value) })
    and (any saved_state.Store<State>.members returned saved { identical(accounts, saved.value) })
}

// Users sign in with an email address that they've shown is theirs. Their session is in a cookie.
pub const store_options: saved_state.Options = saved_state.Options {
  members: members.Options {
    token_transport: :cookie,
    names: :confirmed_emails,
    // So that an admin who leaves can be removed by another. Any admin can then demote or disable
    // the rest.
    top_role: Role.admin.rank(),
  },
}

pub State is saved_state.Stored {
  keeps_members = true
  keeps_jobs = true
  staff_role = Role.staff.rank()  // The lowest rank for an export that takes `Staff`.

  // This runs after every change, and nothing is saved if a rule is broken. Each `proved require`
  // also proves that no mutation ever breaks its rule.
  //
  // The prover needs each rule written out. It only asks the mutations for a `proved require` that
  // stands in this function. One in a helper, even an inline one, has to hold for any two States.
  fn rules(before: State, after: State, edit tx: saved_state.Tx) {
    State { names, offers, addresses, anyone_may_join } = after
    is_staff = tx.role >= Role.staff.rank()

    // ## Accounts

    only_own_name = names.all_changes(before.names, (member_id, _, _) => member_id == tx.user_id)
    kept_own_name =
      tx.keeps_rule("only staff can set someone else's name", only_own_name or is_staff)
    proved require kept_own_name

    distinct_names = names.all_new_values(
      before.names,
      name => name_key(name),
      key => { names.count_by(it => it.name_key, key) <= 1 },
    )

    kept_distinct_names = tx.keeps_rule("nobody is given a name that's taken", distinct_names)
    proved require kept_distinct_names

    admins_choice = anyone_may_join == before.anyone_may_join or tx.role >= Role.admin.rank()
    kept_admins_choice = tx.keeps_rule("only an admin chooses who may join", admins_choice)
    proved require kept_admins_choice

    // Every account gets its name as it's made, so a new name is a new member.
    is_let_in = before.anyone_may_join
      or is_staff
      or names.all_changes(before.names, (_, was, _) => was is not none)
    kept_let_in = tx.keeps_rule("nobody joins uninvited while it's by invitation", is_let_in)
    proved require kept_let_in

    // ## Posting, editing and withdrawing

    own_listings = offers.all_changes(before.offers, (_, was, now) => {
      offer_rules.only_grower_lists(was, now, tx.user_id)
    })

    kept_own_listings = tx.keeps_rule("only its grower posts or edits an offer", own_listings)
    proved require kept_own_listings

    own_withdrawal = offers.all_changes(before.offers, (_, was, now) => {
      offer_rules.only_grower_or_staff_withdraw(was, now, tx.user_id, is_staff)
    })

    kept_own_withdrawal =
      tx.keeps_rule("only its grower or staff withdraw an offer", own_withdrawal)
    proved require kept_own_withdrawal

    own_addresses = addresses.all_changes(before.addresses, (id, _, now) => {
      now?.owner == tx.user_id and offers.get(id)?.grower_id == tx.user_id
    })

    kept_own_addresses = tx.keeps_rule("only its grower sets an offer's address", own_addresses)
    proved require kept_own_addresses

    // ## Requests

    own_requests = offers.all_changes(before.offers, (_, was, now) => {
      offer_rules.only_own_request_changes(was, now, tx.user_id)
        or (is_staff and offer_rules.drops_disabled_member(was, now, tx.members))
    })

    kept_own_requests = tx.keeps_rule("nobody changes someone else's request", own_requests)
    proved require kept_own_requests

    one_place = offers.all_changes(before.offers, (_, was, now) => {
      offer_rules.joins_line_once(was, now, tx.user_id)
    })

    kept_one_place = tx.keeps_rule("nobody asks twice, or for their own produce", one_place)
    proved require kept_one_place

    in_turn = offers.all_changes(before.offers, (_, was, now) => {
      offer_rules.waits_their_turn(was, now, tx.user_id)
        or (is_staff and offer_rules.drops_disabled_member(was, now, tx.members))
    })

    kept_in_turn = tx.keeps_rule("the line stays in order of arrival", in_turn)
    proved require kept_in_turn

    // ## Closing

    own_closing = offers.all_changes(before.offers, (_, was, now) => {
      offer_rules.only_grower_closes(was, now, tx.user_id)
    })

    kept_own_closing = tx.keeps_rule("only its grower closes an offer", own_closing)
    proved require kept_own_closing

    fair_deal = offers.all_changes(before.offers, (_, was, now) => {
      offer_rules.closes_with_the_deal(was, now)
    })

    kept_fair_deal = tx.keeps_rule("closing fixes the shares as they are dealt", fair_deal)
    proved require kept_fair_deal

    fixed_shares =
      offers.all_changes(before.offers, (_, was, now) => { offer_rules.stays_fixed(was, now) })
    kept_fixed_shares = tx.keeps_rule("a fixed share never changes", fixed_shares)
    proved require kept_fixed_shares

    // ## Pickups and passing on

    proper_pickups = offers.all_changes(before.offers, (_, was, now) => {
      offer_rules.pickups_move_properly(was, now, tx.user_id)
    })

    kept_proper_pickups = tx.keeps_rule("only the right person marks a pickup", proper_pickups)
    proved require kept_proper_pickups

    growing_shares = offers.all_changes(before.offers, (_, was, now) => {
      offer_rules.takes_no_piece_back(was, now)
    })

    kept_growing_shares =
      tx.keeps_rule("what was passed on or collected earlier stays so", growing_shares)
    proved require kept_growing_shares

    fair_passing = offers.all_changes(before.offers, (_, was, now) => {
      offer_rules.passes_on_fairly(was, now, tx.user_id, tx.members)
    })

    kept_fair_passing =
      tx.keeps_rule("only its grower passes pieces on, to those with the fewest", fair_passing)
    proved require kept_fair_passing

    own_declining = offers.all_changes(before.offers, (_, was, now) => {
      offer_rules.only_owner_declines_more(was, now, tx.user_id)
    })

    kept_own_declining = tx.keeps_rule("nobody declines more for someone else", own_declining)
    proved require kept_own_declining

    // ## Counts and leftovers

    plain_corrections = offers.all_changes(before.offers, (_, was, now) => {
      offer_rules.corrects_only_the_count(was, now)
    })

    kept_plain_corrections =
      tx.keeps_rule("correcting the count changes nothing else", plain_corrections)
    proved require kept_plain_corrections

    within_pile = offers.all_changes(before.offers, (_, was, now) => {
      offer_rules.stays_within_pile(was, now)
    })

    kept_within_pile = tx.keeps_rule("no piece is promised twice", within_pile)
    proved require kept_within_pile

    true_leftovers = offers.all_changes(before.offers, (_, was, now) => {
      offer_rules.records_its_leftovers(was, now, new_leftovers(before, after, now), tx.user_id)
    })

    kept_true_leftovers =
      tx.keeps_rule("pieces are offered again for good, in an offer of that size", true_leftovers)
    proved require kept_true_leftovers

    bounded_leftovers = offers.all_changes(before.offers, (_, was, now) => {
      offer_rules.leftovers_never_grow(was, now)
    })

    kept_bounded_leftovers =
      tx.keeps_rule("leftovers never have more pieces than they were given", bounded_leftovers)
    proved require kept_bounded_leftovers
  }
}

// The last offer that `source` lists as its leftovers, if this change posted it.
fn new_leftovers(before: State, after: State, source: Offer?) -> Offer? {
  id = try (try source).leftovers_ids.last()
  if before.offers.has(id) { none } else { after.offers.get(id) }
}
