// Joining, signing in, and a user's own account.
import error
import unicode
import server/backend { Password, Session, User }
import server/members { Members }
import ./access
import ./account_mail
import ./roles { Role }
import ./state { database, State }

pub type UserName = state.UserName

pub fn name_of(db: State, user_id: Str) -> Text { db.names.get(user_id) else "" }

pub fn is_name_taken(db: State, name: Str) -> Bool {
  db.names.count_by(it => it.name_key, state.name_key(name)) > 0
}

// Someone who is invited again may keep their own name.
pub fn set_name(edit db: State, user_id: Str, name: UserName) {
  is_own = db.names.get(user_id) is some(own) and state.name_key(own) == state.name_key(name)
  if not is_own and is_name_taken(db, name) {
    taken = error.conflict("That name is taken. Try adding a surname or a street.")
    fail error.with_field(taken, "name")
  }

  db.names.put(user_id, name)
}

export query my_name(user: User, db: State) -> Text { name_of(db, user.id) }

export query is_staff(user: User) -> Bool { user.role >= Role.staff.rank() }
export query is_admin(user: User) -> Bool { user.role >= Role.admin.rank() }

export query anyone_may_join(_: User?, db: State) -> Bool by anyone { db.anyone_may_join }

// The page calls this twice: the first call mails a code, and the second brings it. Without that, a
// stranger could take someone's address, and be given their records by staff who go by it. The
// function that's passed last runs in the transaction that adds the user, once their code is known
// to be right. Test what's taken only there, or any visitor could find out who is a member.
export mutation join(
  edit session: Session,
  name: UserName,
  email: Text,
  password: Password,
  code: Text?,
) by anyone {
  safe to repeat

  access.check_may_join(database.state())
  account_mail.check_can_send()
  backend.sign_up_with_code(edit session, email, password, code, database, (draft, user) => {
    access.check_may_join(draft.state)  // An admin may have chosen while the password was hashed.
    check_mailbox_is_free(draft.tx.members, user.id, user.name)
    set_name(edit draft.state, user.id, name)
  })
}

// Invited and disabled accounts count too, or a member who was disabled could just join again.
fn check_mailbox_is_free(accounts: Members, new_id: Str, email: Str) {
  mailbox = mailbox_of(email)
  if accounts.list().items.any(other => other.id != new_id and mailbox_of(other.name) == mailbox) {
    message: error.Sentence =
      "That mailbox already has an account. If you share it with someone, ask to be invited."
    fail error.with_field(error.conflict(message), "email")
  }
}

// Mail to Ann+2@example.com goes to ann@example.com. Other aliases depend on the provider.
fn mailbox_of(email: Str) -> Text {
  (local, domain) = email.cut('@')
  unicode.fold_simple("{local.cut('+').0}@{domain else ""}")
}

export mutation sign_in(edit session: Session, email: Text, password: Password) by anyone {
  safe to repeat

  backend.sign_in(edit session, email, password, database)
}

export mutation change_password(
  edit session: Session,
  user: User,
  old_password: Password,
  new_password: Password,
) {
  backend.change_password(edit session, user, old_password, new_password, database, (_, _) => {})
}
