// Mail about one of a grower's offers mustn't read as if it were about another.
import server/scenarios { Checkpoint, TestClient, checkpoint, wait }
import ../share/listing { Listing }
import ./account { joined }
import ./fixtures {
  Street, ask, closed_street, closing, look, march, news_for, offering, post, quiet_moment,
  zucchini,
}
import ./growing
import ./main { play }

with scenarios

fn subjects_for(name: Str, since: Checkpoint) -> List<Text> {
  wait(1m)
  since.outgoing_calls("MAIL {name}@example.com").map(sent => sent.header("subject"))
}

const withdrawn = "This offer has been withdrawn, so there's nothing to collect from this offer."
const still_waiting = "Your other share from Gus is still waiting."

test "when leftovers are withdrawn, someone with a share waiting is told that it still is" {
  has_collected = each(false, true)
  play(() => {
    since = checkpoint()
    street = closed_street(6, [3])
    (id, bo) = (street.gus.send(offering(street.id, 3, march(6))), joined("Bo"))
    for neighbor in [street.who("Ann"), bo] { ask(neighbor, id, 1) }
    expect subjects_for("Ann", since).last() == "Zucchini from Gus"
    if has_collected { street.tick("Ann") }

    later = quiet_moment()
    street.gus.send(Server.growing.withdraw(id))
    expect news_for("Ann", later)
      == [if has_collected { withdrawn } else { "{withdrawn} {still_waiting}" }]
    expect news_for("Bo", later) == [withdrawn]
    for name in ["Ann", "Bo"] {
      expect subjects_for(name, later) == ["Leftovers: Zucchini from Gus"]
    }
  })
}

test "someone who gets none of the leftovers is told that their other share is waiting" {
  play(() => {
    street = closed_street(4, [3])
    id = street.gus.send(offering(street.id, 1, march(6)))
    for neighbor in [joined("Bo"), street.who("Ann")] { ask(neighbor, id, 1) }
    since = quiet_moment()
    street.gus.send(closing(look(street.gus, id)))
    expect news_for("Bo", since) == ["Your share is 1 piece. Pickup is on Saturday, Mar 6."]
    expect news_for("Ann", since) == [
      "The pile ran out before your turn, so there's nothing to collect from this offer. If pieces become spare, they may yet be passed on to you. {still_waiting}",
    ]
  })
}

// What Ann has of another offer.
type OtherShare = waiting | overdue | further | collected | released | unlucky | undealt

// `grower` plays Gus's part in that offer.
fn set_up(street: Street, grower: TestClient, other: OtherShare) {
  day = march(if other is :overdue { 1 } else { 6 })
  id = post(grower, Listing { ..zucchini(if other is :unlucky { 1 } else { 4 }), day })
  theirs = Street { ..street, id, gus: grower }
  for name in ["Bo", "Ann"] { theirs.ask(name, 4) }
  if other is :undealt { return }

  theirs.close()
  if other is :collected | :further { theirs.tick("Ann") }
  if other is :released { theirs.release("Ann") }
  if other is :overdue { wait(24h, jumps: 10) }
  if other is :further {
    theirs.release("Bo")
    theirs.pass_on()
  }
}

test "whatever else someone has, they're told of another share just if that grower keeps one" {
  set_time_limit(5m)
  (other, is_guss, is_withdrawn) = (each(OtherShare.all), each(true, false), each(true, false))
  play(() => {
    street = Street(zucchini(1), ["Ann", "Bo"])
    set_up(street, if is_guss { copy street.gus } else { joined("Hal") }, other)
    for name in ["Bo", "Ann"] { street.ask(name, 1) }
    since = quiet_moment()
    if is_withdrawn { street.gus.send(Server.growing.withdraw(street.id)) } else { street.close() }

    mails = news_for("Ann", since)
    expect mails.size == 1 and mails[0].contains("nothing to collect from this offer")
    expect mails[0].ends_with(still_waiting)
      == (is_guss and other is :waiting | :overdue | :further)
  })
}

test "every kind of mail says in its subject whether it's about leftovers" {
  set_time_limit(5m)
  depth = each(0..3)
  play(() => {
    var street = Street(zucchini(9), ["Ann", "Bo", "Cy"])
    for _ in 0..depth {
      street.ask("Cy", 1)
      street.close()
      street.id = street.gus.send(offering(street.id, street.page("Gus").spare, march(6)))
    }

    for name in ["Ann", "Bo"] { street.ask(name, 9) }
    since = quiet_moment()
    wait(96h)  // until Gus has been reminded
    street.close()
    street.move_to(march(7))
    wait(1m)
    street.give_back("Bo")
    street.pass_on()

    subject = if depth == 0 { "Zucchini from Gus" } else { "Leftovers: Zucchini from Gus" }
    for (name, count) in [("Gus", 2), ("Ann", 3), ("Bo", 2)] {
      expect subjects_for(name, since) == List.filled(count, Text(subject))
    }
  })
}
