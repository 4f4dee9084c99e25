// What staff and admins do to other people's accounts. Each can change those of a lower rank, and
// admins can also demote or disable each other. Nobody can change their own, so an admin is always
// left.
//
// Nothing here sets a password or an address, since whoever can do that can sign in as anyone, and
// read what's private to them. People choose their own passwords, by a link that's mailed to them.
import time
import server/backend { After, ServerZone, Staff, Tx }
import server/members
import server/password_reset
import ./access
import ./account
import ./account { UserName }
import ./account_mail
import ./growing
import ./notices
import ./offer { Offer }
import ./offer_rules
import ./pickup_day
import ./roles
import ./roles { Role }
import ./state { database, State }

// If the role went to whoever joined first, a stranger could take over a new server. If no admin
// can sign in, a new ADMIN_EMAIL adds another, who can then disable the old ones.
pub fn add_first_admin() {
  members.add_admin_from_env_with(
    "ADMIN_EMAIL",
    "ADMIN_PASSWORD",
    database,
    Role.admin.rank(),
    (draft, admin) => {
      draft.state.names.insert(admin.id, free_admin_name(draft.state))
    },
  )
}

// Refusing a taken name here could leave the board with no admin who can sign in.
fn free_admin_name(db: State) -> UserName {
  var name: UserName = "Admin", number = 1
  while account.is_name_taken(db, name) {
    number += 1
    name = "Admin {number}"
  }

  name
}

pub data Person {
  key id: Text,
  name: Text,
  email: Text,
  role: Role,
  is_invited: Bool,
  is_disabled: Bool,
  may_change: Bool,
}

export query list(staff: Staff) -> List<Person> {
  database.members().list().items.map(member => Person {
    id: member.id,
    name: account.name_of(database.state(), member.id),
    email: member.name,
    role: roles.with_rank(member.role),
    is_invited: member.invited,
    is_disabled: member.disabled,
    may_change: member.role < staff.role
      or (member.role == staff.role and staff.role >= Role.admin.rank() and member.id != staff.id),
  })
}

// Adds a member, and mails them a link. Until they've used it, inviting them again sends a new one.
// Checking the mail settings needs a port, which a transaction can't use. So this returns `After`,
// and Invitation's `save` is the transaction.
export mutation invite(_: Staff, name: UserName, email: Text, role: Role) -> After<Invitation, ()> {
  account_mail.check_can_send()
  After(Invitation { name, email, role })
}

data Invitation { name: UserName, email: Text, role: Role }

Invitation is backend.Change {
  fn save(self, staff: Staff, edit db: State, edit tx: Tx) {
    if @role is not :member { roles.check_at_least(staff.role, :admin) }
    member = password_reset.invite(edit tx, @email, members.as_staff(staff), database)
    members.set_role(edit tx, member.id, @role.rank(), members.as_staff(staff), database)
    account.set_name(edit db, member.id, @name)
  }
}

// Removes someone who hasn't accepted, which ends their link and frees their address.
export mutation withdraw(staff: Staff, edit db: State, edit tx: Tx, id: Text) {
  members.withdraw_invitation(edit tx, id, members.as_staff(staff), database)
  db.names.remove(id)
}

export mutation set_role(staff: Staff, edit _db: State, edit tx: Tx, id: Text, role: Role) {
  roles.check_at_least(staff.role, :admin)
  members.set_role(edit tx, id, role.rank(), members.as_staff(staff), database)
}

export mutation set_anyone_may_join(staff: Staff, edit db: State, is_allowed: Bool) {
  roles.check_at_least(staff.role, :admin)
  db.anyone_may_join = is_allowed
}

spec fn once_disabled(offer: Offer, member_id: Str) -> Offer {
  if offer.stage is not :open { return offer }
  if offer.grower_id == member_id { return Offer { ..offer, stage: :withdrawn } }
  Offer { ..offer, requests: offer.requests.filter(request => request.neighbor_id != member_id) }
}

// For someone who has left. They're signed out and can't sign in, their open offers are withdrawn,
// and their requests come out of other open offers. Pickups from them are on hold meanwhile.
export mutation set_disabled(
  staff: Staff,
  edit db: State,
  edit tx: Tx,
  zone: ServerZone,
  id: Text,
  is_disabled: Bool,
) {
  // No open offer is left waiting for someone who can't sign in, or keeping pieces for them.
  claim every offer_id: Text {
    if succeeds and is_disabled and db.offers.row(offer_id) is some(now) and now.stage is :open {
      now.grower_id != id and (every request in now.requests { request.neighbor_id != id })
    }
  }

  // Nothing else about any offer changes, and enabling changes nothing.
  claim every offer_id: Text {
    if succeeds and (old db).offers.row(offer_id) is some(was) {
      db.offers.row(offer_id) == some(if is_disabled { once_disabled(was, id) } else { was })
    }
  }

  // Nothing is saved or mailed if `members` refuses below.
  if tx.members.get(id)?.disabled != is_disabled {
    tell_of_holds(db, edit tx, id, pickup_day.today(tx.now, zone))
  }

  if is_disabled {
    leave_open_offers(edit db, edit tx, id)
    members.disable(edit tx, id, members.as_staff(staff), database)

    // The proofs of `State.rules` need this, and the library doesn't claim it.
    if tx.members.get(id)?.disabled != true { panic("they've just been disabled") }
    prove every key: Text {
      if (old db).offers.row(key) is some(was) and db.offers.row(key) is some(now) {
        now.requests == was.requests or offer_rules.drops_disabled_member(was, now, tx.members)
      }
    }
  } else {
    members.enable(edit tx, id, members.as_staff(staff), database)
  }
}

fn tell_of_holds(db: State, edit tx: Tx, member_id: Str, today: time.Date) {
  for id in access.ids_involving(db, member_id) {
    offer = db.offers.get(id) else panic("offers are never deleted")
    if offer.grower_id == member_id { notices.tell_of_hold(edit tx, id, offer, today) }
  }
}

fn leave_open_offers(edit db: State, edit tx: Tx, member_id: Str) {
  claim every key: Text {
    db.offers.row(key) == (old db).offers.row(key).map(was => once_disabled(was, member_id))
  }

  ids = access.ids_involving(db, member_id)
  for done, id in ids {
    invariant every key: Text {
      db.offers.row(key) == (old db).offers.row(key)
        .map(was => if ids[..done].has(key) { once_disabled(was, member_id) } else { was })
    }

    var offer = db.offers.get(id) else panic("offers are never deleted")
    if offer.stage is not :open { continue }

    if offer.grower_id == member_id {
      growing.withdraw_offer(edit db, edit tx, id, offer)
    } else {
      offer.cancel(member_id)
      db.offers.put(id, offer)
    }
  }
}
