// Who gets an account.
import tasks
import test_tabs { open_tab }
import server/scenarios { Reply, anonymous, checkpoint, kill, set_peer, start, wait }
import ./account { code_mailed_to, join_by_form, joined, mailed_code, post_join, signed_in }
import ./fixtures { news_for, quiet_moment }
import ./main { play }
import ./people { id_of, invited }
import ./reset

with scenarios

const by_invitation = "Joining is by invitation only."

fn allow_anyone(is_allowed: Bool) {
  signed_in("admin").send(Server.people.set_anyone_may_join(is_allowed))
}

fn code_for(name: Str) -> Text {
  since = checkpoint()
  _ = post_join(name, none)
  mailed_code(name, since)
}

test "an admin makes joining by invitation, at once and until they undo it" with test_tabs {
  play(() => {
    ((clerk, _), code) = (invited("clerk", :staff), code_for("di"))
    expect clerk.send(Server.people.set_anyone_may_join(false)) fails e and e.kind is :forbidden
    expect not clerk.open_tab("/people").is_visible("By invitation only")

    office = signed_in("admin").open_tab("/people")
    expect office.attribute("Anyone can join", "aria-pressed") == "true"
    office.click("By invitation only")
    expect office.attribute("By invitation only", "aria-pressed") == "true"
    expect office.attribute("Anyone can join", "aria-pressed") == "false"

    for is_restarted in [false, true] {
      if is_restarted {
        kill()
        start([])
      }

      since = quiet_moment()
      expect post_join("di", code).contains(by_invitation)
      expect post_join("ed", none).contains(by_invitation) and news_for("ed", since).is_empty()
      visitor = open_tab("/", browser: "visitor")
      expect visitor.is_visible(by_invitation) and not visitor.is_visible("Create an account")
      visitor.click("Forgot your password?")
      expect visitor.is_visible(by_invitation)
    }

    expect invited("di").0.send(Server.account.my_name()) == "di"

    office.click("Anyone can join")
    ed = open_tab("/", browser: "ed")
    expect not ed.is_visible(by_invitation)
    join_by_form(ed, "ed")
    expect ed.is_visible("Your account")
  })
}

test "a password can still be reset while joining is by invitation" {
  play(() => {
    _ = joined("ann")
    allow_anyone(false)
    since = checkpoint()
    anonymous().send(Server.reset.send_link("ann@example.com"))
    anonymous().send(Server.reset.set_password(mailed_code("ann", since), "another-password"))
    anonymous().send(Server.account.sign_in("ann@example.com", "another-password"))
  })
}

test "someone who is halfway through the form is told that joining is by invitation"
    with test_tabs {
  play(() => {
    tab = open_tab("/")
    tab.click("Create an account")
    tab.type("Email", "di@example.com")
    tab.type("Name", "di")
    tab.type("Password", "a-password")
    allow_anyone(false)
    tab.click("Join")
    expect tab.is_visible(by_invitation) and not tab.is_visible("Code")
    tab.click("Back")
    expect tab.is_visible("Sign in")
  })
}

test "the form for a session that has ended says who may join" with test_tabs {
  is_allowed = each(false, true)
  play(() => {
    (ann, ann_id) = invited("ann")
    tab = ann.open_tab("/")
    allow_anyone(is_allowed)
    signed_in("admin").send(Server.people.set_disabled(ann_id, true))
    wait(1m)
    expect tab.is_visible("Your session has ended.")
    expect tab.is_visible("Create an account") == is_allowed
    expect tab.is_visible(by_invitation) != is_allowed
  })
}

test "a code that was held up isn't mailed once joining is by invitation" {
  is_allowed = each(false, true)
  play(() => {
    set_peer("smtp", :down)
    _ = post_join("di", none)
    wait(1m)
    allow_anyone(is_allowed)
    since = checkpoint()
    set_peer("smtp", :ok)
    wait(30m)
    expect news_for("di", since).size == (if is_allowed { 1 } else { 0 })
  })
}

test "nobody joins after the admin's choice, even if their call was under way" {
  play(() => {
    (admin, code) = (signed_in("admin"), code_for("di"))
    outcomes = simulate(only: [], () => tasks.map_index(2, i => {
      if i == 0 { return Int(post_join("di", code).status()) }
      admin.send(Server.people.set_anyone_may_join(false))
      admin.send(Server.people.list()).size
    }))

    expect outcomes == [200, 2] or outcomes == [403, 1]
  })
}

// ## Mailboxes

fn send_form(name: Str, email: Str, code: Text?) -> Reply {
  anonymous().post_call(Server.account.join(name, email, "a-password", code))
}

// Takes both steps, with the right code. The first has to work, whatever is taken.
fn join_as(name: Str, email: Str) -> Reply {
  since = checkpoint()
  expect send_form(name, email, none).status() == 200
  send_form(name, email, code_mailed_to(email, since))
}

fn everyones_names() -> List<Text> {
  signed_in("admin").send(Server.people.list()).map(person => person.name)
}

const mailbox_taken = "That mailbox already has an account."

test "one mailbox can't join twice, though staff can invite a second person at it" {
  is_disabled = each(false, true)
  play(() => {
    (_, admin) = (joined("ann"), signed_in("admin"))
    admin.send(Server.people.set_disabled(id_of(admin, "ann"), is_disabled))
    expect join_as("Nan", "Ann+2@example.com").contains(mailbox_taken)
    expect everyones_names() == ["Admin", "ann"]

    expect join_as("Annie", "ann2@example.com").status() == 200
    expect join_as("Anna", "ann@example.org").status() == 200
    since = checkpoint()
    admin.send(Server.people.invite("Joe", "ann+joe@example.com", :member))
    anonymous().send(Server.reset.set_password(mailed_code("ann+joe", since), "a-password"))
    expect signed_in("ann+joe").send(Server.account.my_name()) == "Joe"
  })
}

test "a plain address can't join once a tagged one at its mailbox has" {
  play(() => {
    expect join_as("Bo", "bo+veg@example.com").status() == 200
    expect join_as("Bob", "bo@example.com").contains(mailbox_taken)
  })
}

// An address is built from its parts, so the test knows its mailbox without parsing it.
table Owner | local: Str {
  ann       | "ann"
  annie     | "annie"
  dotted    | "a.nn"
  dashed    | "ann-2"
}

table Tag  | text: Str {
  plain    | ""
  bare     | "+"
  numbered | "+2"
  double   | "+veg+ann"
}

table Host | domain: Str {
  com      | "example.com"
  org      | "example.org"
  sub      | "mail.example.com"
}

data Email { owner: Owner, tag: Tag, host: Host, is_shouted: Bool }

fn Email.text(self) -> Text {
  text: Text = "{@owner.local}{@tag.text}@{@host.domain}"
  if @is_shouted { text.upper_ascii() } else { text }
}

type Standing = member | invited | disabled

fn add_account(name: Str, email: Str, standing: Standing) {
  admin = signed_in("admin")
  if standing is :invited {
    return admin.send(Server.people.invite(name, email, :member))
  }

  expect join_as(name, email).status() == 200
  newest = admin.send(Server.people.list()).last() else never
  admin.send(Server.people.set_disabled(newest.id, standing is :disabled))
}

// Two drawn addresses seldom share a mailbox, so each draw also tries one that does.
test "joining works just when the mailbox has no account" (
  first: Email,
  drawn: Email,
  standing: Standing,
) {
  set_time_limit(5m)
  second = each(drawn, Email { ..drawn, owner: first.owner, host: first.host })
  play(() => {
    add_account("Ann", first.text(), standing)
    is_free = (second.owner, second.host) != (first.owner, first.host)
    status = join_as("Nan", second.text()).status()
    if is_free { expect status == 200 } else { expect 400 <= status < 500 }
    expect everyones_names().has("Nan") == is_free
  })
}

test "of three addresses at one mailbox that join at once, one gets in" {
  play(() => {
    names = ["ann", "ann+2", "ann+3"]
    codes = names.map(name => code_for(name))
    replies = simulate(only: [], () => tasks.map_index(3, i => post_join(names[i], codes[i])))
    expect replies.count(reply => reply.status() == 200) == 1 and everyones_names().size == 2
  })
}

// ## Names

const name_taken = "That name is taken. Try adding a surname or a street."

test "someone whose name is taken is told once they give their code, and can finish"
    with test_tabs {
  play(() => {
    expect join_as("Ann Lee", "ann@example.com").status() == 200
    (tab, since) = (open_tab("/"), checkpoint())
    tab.click("Create an account")
    tab.type("Email", "lee@example.com")
    tab.type("Name", " ann  LEE ")
    tab.type("Password", "a-password")
    tab.click("Join")
    tab.type("Code", "a-wrong-code")
    tab.click("Join")
    expect tab.screen().contains("That code is wrong") and not tab.is_visible(name_taken)

    tab.type("Code", mailed_code("lee", since))
    tab.click("Join")
    expect tab.is_visible(name_taken)
    tab.type("Name", "Ann Lee (Oak St)")
    tab.click("Join")
    expect tab.is_visible("Your account")
    expect everyones_names() == ["Admin", "Ann Lee", "Ann Lee (Oak St)"]
  })
}

test "an invitation holds its name until it's deleted, and can be sent again" {
  play(() => {
    (admin, since) = (signed_in("admin"), checkpoint())
    for _ in 0..2 {
      admin.send(Server.people.invite("Bo", "bo@example.com", :member))
      wait(1m)
    }

    expect news_for("bo", since).size == 2
    inviting = Server.people.invite("bo", "other@example.com", :member)
    expect admin.send(inviting) fails e and e.message == name_taken and e.field == "name"
    expect news_for("other", since).is_empty() and everyones_names() == ["Admin", "Bo"]

    admin.send(Server.people.withdraw(id_of(admin, "bo")))
    admin.send(inviting)
    expect news_for("other", since).size == 1 and everyones_names() == ["Admin", "bo"]
  })
}

test "neither joining nor inviting takes the name of any kind of account" {
  standing = each(Standing.all)
  play(() => {
    add_account("Ann Lee", "ann@example.com", standing)
    add_account("Bo", "bo@example.com", :invited)
    expect join_as(" ann  LEE ", "nan@example.com").contains(name_taken)
    for email in ["nan@example.com", "bo@example.com"] {
      inviting = Server.people.invite(" ann  LEE ", email, :member)
      expect signed_in("admin").send(inviting) fails e and e.message == name_taken
    }

    expect everyones_names() == ["Admin", "Ann Lee", "Bo"]
  })
}

test "of those who join or are invited under one name at once, one gets it" {
  play(() => {
    (admin, codes) = (signed_in("admin"), [code_for("ann"), code_for("nan")])
    replies = simulate(only: [], () => tasks.map_index(3, i => match i {
      0 => send_form("Ann", "ann@example.com", codes[0])
      1 => send_form("ann", "nan@example.com", codes[1])
      else => admin.post_call(Server.people.invite("ANN", "annie@example.com", :member))
    }))

    expect replies.map(reply => reply.status()).sorted() == [200, 409, 409]
    expect everyones_names().size == 2
  })
}

test "the settings add another admin, whatever is taken and whoever may join" {
  play(() => {
    expect join_as("admin 2", "ann@example.com").status() == 200
    allow_anyone(false)
    start(["ADMIN_EMAIL=admin+new@example.com"])
    expect signed_in("admin+new").send(Server.account.is_admin())
    expect everyones_names() == ["Admin", "admin 2", "Admin 3"]
  })
}

// ## What a visitor can find out

test "without the right code, nothing tells a visitor what's taken" {
  standing = each(Standing.all)
  play(() => {
    add_account("Ann Lee", "ann@example.com", standing)
    codes: List<Text?> = [none, "", "k7qm-2x9d-ht4b", code_for("eve")]
    for code in codes {
      free = send_form("Nan", "nan@example.com", code)
      for name in ["Nan", "Ann Lee", " ann  LEE "] {
        for email in ["nan@example.com", "ann@example.com", "Ann+2@example.com"] {
          reply = send_form(name, email, code)
          expect (reply.status(), reply.body) == (free.status(), free.body)
        }
      }
    }
  })
}
