// Mail about one of a grower's offers mustn't read as if it were about another.
import server/scenarios { Checkpoint, TestClient, checkpoint, wait }
import ../share/listing { Listing }
import ./account { joined }
import ./fixtures {
  Line, ask, closed_line, closing, look, march, news_for, offering, pass_spare_on, post,
  quiet_moment, revise, zucchini,
}
import ./growing
import ./main { play }

with scenarios

fn subjects_for(name: Str, since: Checkpoint) -> List<Text> {
  wait(1m)
  since.outgoing_calls("MAIL {name}@example.com").map(sent => sent.header("subject"))
}

const withdrawn = "This offer has been withdrawn, so there's nothing to collect from this offer."
const still_waiting = "Your other share from Gus is still waiting."

test "when leftovers are withdrawn, someone with a share waiting is told that it still is" {
  has_collected = each(false, true)
  play(() => {
    since = checkpoint()
    line = closed_line(6, [3])
    (id, bo) = (line.gus.send(offering(line.id, 3, march(6))), joined("Bo"))
    for neighbor in [line.who("Ann"), bo] { ask(neighbor, id, 1) }
    expect subjects_for("Ann", since).last() == "Zucchini from Gus"
    if has_collected { line.tick("Ann") }

    later = quiet_moment()
    line.gus.send(Server.growing.withdraw(id))
    expect news_for("Ann", later)
      == [if has_collected { withdrawn } else { "{withdrawn} {still_waiting}" }]
    expect news_for("Bo", later) == [withdrawn]
    for name in ["Ann", "Bo"] {
      expect subjects_for(name, later) == ["Leftovers: Zucchini from Gus"]
    }
  })
}

test "someone who gets none of the leftovers is told that their other share is waiting" {
  play(() => {
    line = closed_line(4, [3])
    id = line.gus.send(offering(line.id, 1, march(6)))
    for neighbor in [joined("Bo"), line.who("Ann")] { ask(neighbor, id, 1) }
    since = quiet_moment()
    line.gus.send(closing(look(line.gus, id)))
    expect news_for("Bo", since) == ["Your share is 1 piece. Pickup is on Saturday, Mar 6."]
    expect news_for("Ann", since) == [
      "The pile ran out before your turn, so there's nothing to collect from this offer. If pieces become spare, they may yet be passed on to you. {still_waiting}",
    ]
  })
}

// What Ann has of an earlier offer.
type OtherShare = waiting | overdue | further | collected | released | unlucky | undealt

fn set_up(grower: TestClient, ann: TestClient, bo: TestClient, other: OtherShare) {
  day = march(if other is :overdue { 1 } else { 6 })
  id = post(grower, Listing { ..zucchini(if other is :unlucky { 1 } else { 4 }), day })
  for neighbor in [bo, ann] { ask(neighbor, id, 4) }
  if other is :undealt { return }

  line = Line { id, gus: grower, neighbors: [ann, bo] }
  grower.send(closing(look(grower, id)))
  if other is :collected | :further { line.tick("Ann") }
  if other is :released { line.release("Ann") }
  if other is :overdue { wait(24h, jumps: 10) }
  if other is :further {
    line.release("Bo")
    pass_spare_on(line)
  }
}

test "whatever else someone has, they're told of another share just if that grower keeps one" {
  set_time_limit(5m)
  (other, is_guss, is_withdrawn) = (each(OtherShare.all), each(true, false), each(true, false))
  play(() => {
    (gus, ann, bo) = (joined("Gus"), joined("Ann"), joined("Bo"))
    set_up(if is_guss { copy gus } else { joined("Hal") }, ann, bo, other)
    id = post(gus, zucchini(1))
    for neighbor in [bo, ann] { ask(neighbor, id, 1) }
    since = quiet_moment()
    gus.send(if is_withdrawn { Server.growing.withdraw(id) } else { closing(look(gus, id)) })

    mails = news_for("Ann", since)
    expect mails.size == 1 and mails[0].contains("nothing to collect from this offer")
    expect mails[0].ends_with(still_waiting)
      == (is_guss and other is :waiting | :overdue | :further)
  })
}

test "every kind of mail says in its subject whether it's about leftovers" {
  set_time_limit(5m)
  depth = each(0..3)
  play(() => {
    (gus, ann, bo, cy) = (joined("Gus"), joined("Ann"), joined("Bo"), joined("Cy"))
    var line = Line { id: post(gus, zucchini(9)), gus, neighbors: [ann, bo] }
    for _ in 0..depth {
      ask(cy, line.id, 1)
      gus.send(closing(look(gus, line.id)))
      line.id = gus.send(offering(line.id, look(gus, line.id).spare, march(6)))
    }

    for neighbor in [ann, bo] { ask(neighbor, line.id, 9) }
    since = quiet_moment()
    wait(96h)  // until Gus has been reminded
    gus.send(closing(look(gus, line.id)))
    revise(gus, line.id, details => { details.listing.day = march(7) })
    wait(1m)
    line.give_back("Bo")
    pass_spare_on(line)

    subject = if depth == 0 { "Zucchini from Gus" } else { "Leftovers: Zucchini from Gus" }
    for (name, count) in [("Gus", 2), ("Ann", 3), ("Bo", 2)] {
      expect subjects_for(name, since) == List.filled(count, Text(subject))
    }
  })
}
