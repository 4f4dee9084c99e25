// Mail about one of a grower's offers mustn't read as if it were about another.
import calls { Seen }
import server/scenarios { Checkpoint, checkpoint, wait }
import ./account { joined }
import ./fixtures { Line, ask, closed_line, closing, look, march }
import ./growing
import ./leftovers
import ./main { play }
import ./notices { news_for, quiet_moment }

with scenarios

fn subjects_for(name: Str, since: Checkpoint) -> List<Text> {
  wait(1m)
  since.outgoing_calls("MAIL {name}@example.com").map(sent => sent.header("subject"))
}

fn offer_leftovers(line: Line) -> Text {
  spare = Seen.of(look(line.gus, line.id).spare)
  line.gus.send(Server.leftovers.offer_again(line.id, spare, march(6)))
}

const withdrawn = "This offer has been withdrawn, so there's nothing to collect from this offer."
const still_waiting = "Your other share from Gus is still waiting."

test "when leftovers are withdrawn, someone with a share waiting is told that it still is" {
  has_collected = each(false, true)
  play(() => {
    since = checkpoint()
    line = closed_line(6, [3])
    (id, bo) = (offer_leftovers(line), joined("Bo"))
    for neighbor in [line.who("Ann"), bo] { ask(neighbor, id, 1) }
    expect subjects_for("Ann", since).last() == "Zucchini from Gus"
    if has_collected { line.tick("Ann") }

    later = quiet_moment()
    line.gus.send(Server.growing.withdraw(id))
    expect news_for("Ann", later)
      == [if has_collected { withdrawn } else { "{withdrawn} {still_waiting}" }]
    expect news_for("Bo", later) == [withdrawn]
    for name in ["Ann", "Bo"] {
      expect subjects_for(name, later) == ["Leftovers: Zucchini from Gus"]
    }
  })
}

test "someone who gets none of the leftovers is told that their other share is waiting" {
  play(() => {
    line = closed_line(4, [3])
    id = offer_leftovers(line)
    for neighbor in [joined("Bo"), line.who("Ann")] { ask(neighbor, id, 1) }
    since = quiet_moment()
    line.gus.send(closing(look(line.gus, id)))
    expect news_for("Bo", since) == ["Your share is 1 piece. Pickup is on Saturday, Mar 6."]
    expect news_for("Ann", since) == [
      "The pile ran out before your turn, so there's nothing to collect from this offer. If pieces become spare, they may yet be passed on to you. {still_waiting}",
    ]
  })
}
