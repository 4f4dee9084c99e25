import calls { ExportCall }
import tasks
import server/scenarios { wait }
import ./account { signed_in }
import ./board
import ./fixtures {
  Line, busy_street, closed_line, look, march, pass_spare_on, passing, porch, revise, shares,
}
import ./growing
import ./leftovers
import ./main { play }
import ./people { id_of }
import ./pickups

with scenarios

// Ann, Bo, Cy and Di each asked for all three, and Bo has given his one back.
fn line_with_one_spare() -> Line {
  line = closed_line(3, [3, 3, 3, 3])
  line.give_back("Bo")
  line
}

fn previewed(line: Line) -> List<Text> {
  line.gus.send(Server.passing_on.preview(line.id)).gains.map(gain => "{gain.name} {gain.pieces}")
}

fn offering(line: Line, spare: Int) -> ExportCall<Text> {
  Server.leftovers.offer_again(line.id, Seen.of(spare), march(8))
}

fn piles_on_board(line: Line) -> List<Int> {
  line.gus.send(Server.board.list()).cards.map(card => Int(card.listing.pile))
}

test "a piece that's given back goes to the neighbor who got none, and can't be restored" {
  play(() => {
    line = line_with_one_spare()
    expect previewed(line) == ["Di 1"] and look(line.who("Di"), line.id).address is none
    pass_spare_on(line)
    expect shares(line.gus, line.id) == [1, 1, 1, 1]
    expect look(line.who("Di"), line.id).address == porch
    expect line.gus.send(Server.pickups.restore(line.share("Bo"))) fails e
      and e.message
        == "Those pieces have been offered again or passed on, so the share can't be restored."
  })
}

test "what nobody in line can use stays spare, and can be offered as leftovers" {
  play(() => {
    line = closed_line(10, [4, 9, 4])
    line.release("Bo")
    pass_spare_on(line)
    expect shares(line.gus, line.id) == [4, 3, 4] and look(line.gus, line.id).spare == 2
    expect pass_spare_on(line) fails e and e.message.starts_with("Nobody would get a piece")
    expect line.gus.send(Server.pickups.restore(line.share("Bo"))) fails e and e.kind is :invalid
    _ = line.gus.send(offering(line, 2))
    expect piles_on_board(line) == [2]
  })
}

test "someone whose share is restored catches up first" {
  play(() => {
    line = closed_line(12, [12, 12, 12, 12])
    line.release("Ann")
    pass_spare_on(line)
    expect shares(line.gus, line.id) == [3, 4, 4, 4]
    line.give_back("Bo")
    line.gus.send(Server.pickups.restore(line.share("Ann")))
    expect look(line.gus, line.id).spare == 1 and previewed(line) == ["Ann 1"]
    pass_spare_on(line)
    expect shares(line.gus, line.id) == [4, 4, 4, 4] and look(line.gus, line.id).spare == 0
  })
}

test "only the grower passes pieces on, or sees who would get them" {
  play(() => {
    line = line_with_one_spare()
    for person in [line.who("Di"), signed_in("admin")] {
      expect person.send(passing(line.gus, line.id)) fails e
        and e.message == "Only the grower can pass pieces on."
      expect person.send(Server.passing_on.preview(line.id)) fails e and e.kind is :forbidden
    }
  })
}

test "there's nothing to pass on before the closing, or after a withdrawal" {
  play(() => {
    street = busy_street()
    call = Server.passing_on.pass_on(Seen.of(Passing { id: street.id, gains: [] }))
    expect street.gus.send(call) fails e and e.message == "This offer hasn't been closed yet."
    street.gus.send(Server.growing.withdraw(street.id))
    expect street.gus.send(call) fails e and e.message == "This offer has been withdrawn."
  })
}

test "a disabled neighbor is skipped, and a screen from before that is refused" {
  play(() => {
    (line, admin) = (line_with_one_spare(), signed_in("admin"))
    stale = passing(line.gus, line.id)
    admin.send(Server.people.set_disabled(id_of(admin, "Di"), true))
    expect line.gus.send(stale) fails e and e.message.starts_with("Who would get what has just")
    expect previewed(line) == ["Ann 1"]

    admin.send(Server.people.set_disabled(id_of(admin, "Di"), false))
    line.gus.send(stale)
    expect shares(line.gus, line.id) == [1, 1, 1, 1]
  })
}

test "pieces can be passed on until the pickup day ends, and then once there's a new day" {
  is_next_day = each(false, true)
  play(() => {
    line = line_with_one_spare()
    wait(if is_next_day { 135h } else { 134h })  // until just after midnight, or 11 pm
    if is_next_day {
      expect pass_spare_on(line) fails e and e.message.starts_with("The pickup day has passed.")
      revise(line.gus, line.id, details => { details.listing.day = march(9) })
    }

    pass_spare_on(line)
    expect shares(line.gus, line.id) == [1, 1, 1, 1]
  })
}

test "if passing a piece on races offering it again, just one of them works" {
  play(() => {
    line = line_with_one_spare()
    passing_it = passing(line.gus, line.id)
    replies = simulate(only: [], () => tasks.map_index(2, i => {
      if i == 0 { line.gus.post_call(passing_it) } else { line.gus.post_call(offering(line, 1)) }
    }))

    statuses = replies.map(reply => reply.status())
    if statuses[0] == 200 {
      expect 400 <= statuses[1] < 500
      expect shares(line.gus, line.id)[3] == 1 and piles_on_board(line).is_empty()
    } else {
      expect 400 <= statuses[0] < 500 and statuses[1] == 200
      expect shares(line.gus, line.id)[3] == 0 and piles_on_board(line) == [1]
    }
  })
}

test "pieces are passed on once, even if the server crashes or its disk fails" {
  play(() => {
    line = line_with_one_spare()
    (same_call, call) = (line.gus.with_header("idempotency-key", "on"), passing(line.gus, line.id))
    _ = simulate(() => same_call.post_call(call))
    same_call.send(call)
    expect shares(line.gus, line.id) == [1, 1, 1, 1] and look(line.gus, line.id).spare == 0
  })
}
