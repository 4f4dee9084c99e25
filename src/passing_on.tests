import calls { ExportCall }
import tasks
import test_tabs { css }
import server/scenarios { wait }
import ./account { signed_in }
import ./board
import ./fixtures {
  Line, ask, busy_street, closed_line, look, march, pass_spare_on, passing, porch, post, revise,
  shares, zucchini,
}
import ./growing
import ./leftovers
import ./main { play }
import ./people { id_of }
import ./pickups

with scenarios

// Ann, Bo, Cy and Di each asked for all three, and Bo has given his one back.
fn line_with_one_spare() -> Line {
  line = closed_line(3, [3, 3, 3, 3])
  line.give_back("Bo")
  line
}

fn previewed(line: Line) -> List<Text> {
  line.gus.send(Server.passing_on.preview(line.id)).gains.map(gain => "{gain.name} {gain.pieces}")
}

fn offering(line: Line, spare: Int) -> ExportCall<Text> {
  Server.leftovers.offer_again(line.id, Seen.of(spare), march(8))
}

fn piles_on_board(line: Line) -> List<Int> {
  line.gus.send(Server.board.list()).cards.map(card => Int(card.listing.pile))
}

test "a piece that's given back goes to the neighbor who got none, and can't be restored" {
  play(() => {
    line = line_with_one_spare()
    expect previewed(line) == ["Di 1"] and look(line.who("Di"), line.id).address is none
    pass_spare_on(line)
    expect shares(line.gus, line.id) == [1, 1, 1, 1]
    expect look(line.who("Di"), line.id).address == porch
    expect line.gus.send(Server.pickups.restore(line.share("Bo"))) fails e
      and e.message
        == "Those pieces have been offered again or passed on, so the share can't be restored."
  })
}

test "what nobody in line can use stays spare, and can be offered as leftovers" {
  play(() => {
    line = closed_line(10, [4, 9, 4])
    line.release("Bo")
    pass_spare_on(line)
    expect shares(line.gus, line.id) == [4, 3, 4] and look(line.gus, line.id).spare == 2
    expect pass_spare_on(line) fails e and e.message.starts_with("Nobody would get a piece")
    expect line.gus.send(Server.pickups.restore(line.share("Bo"))) fails e and e.kind is :invalid
    _ = line.gus.send(offering(line, 2))
    expect piles_on_board(line) == [2]
  })
}

test "someone whose share is restored catches up first" {
  play(() => {
    line = closed_line(12, [12, 12, 12, 12])
    line.release("Ann")
    pass_spare_on(line)
    expect shares(line.gus, line.id) == [3, 4, 4, 4]
    line.give_back("Bo")
    line.gus.send(Server.pickups.restore(line.share("Ann")))
    expect look(line.gus, line.id).spare == 1 and previewed(line) == ["Ann 1"]
    pass_spare_on(line)
    expect shares(line.gus, line.id) == [4, 4, 4, 4] and look(line.gus, line.id).spare == 0
  })
}

test "only the grower passes pieces on, or sees who would get them" {
  play(() => {
    line = line_with_one_spare()
    for person in [line.who("Di"), signed_in("admin")] {
      expect person.send(passing(line.gus, line.id)) fails e
        and e.message == "Only the grower can pass pieces on."
      expect person.send(Server.passing_on.preview(line.id)) fails e and e.kind is :forbidden
    }
  })
}

test "there's nothing to pass on before the closing, or after a withdrawal" {
  play(() => {
    street = busy_street()
    call = Server.passing_on.pass_on(Seen.of(Passing { id: street.id, gains: [] }))
    expect street.gus.send(call) fails e and e.message == "This offer hasn't been closed yet."
    street.gus.send(Server.growing.withdraw(street.id))
    expect street.gus.send(call) fails e and e.message == "This offer has been withdrawn."
  })
}

test "a disabled neighbor is skipped, and a screen from before that is refused" {
  play(() => {
    (line, admin) = (line_with_one_spare(), signed_in("admin"))
    stale = passing(line.gus, line.id)
    admin.send(Server.people.set_disabled(id_of(admin, "Di"), true))
    expect line.gus.send(stale) fails e and e.message.starts_with("Who would get what has just")
    expect previewed(line) == ["Ann 1"]

    admin.send(Server.people.set_disabled(id_of(admin, "Di"), false))
    line.gus.send(stale)
    expect shares(line.gus, line.id) == [1, 1, 1, 1]
  })
}

test "pieces can be passed on until the pickup day ends, and then once there's a new day" {
  is_next_day = each(false, true)
  play(() => {
    line = line_with_one_spare()
    wait(if is_next_day { 135h } else { 134h })  // until just after midnight, or 11 pm
    if is_next_day {
      expect pass_spare_on(line) fails e and e.message.starts_with("The pickup day has passed.")
      revise(line.gus, line.id, details => { details.listing.day = march(9) })
    }

    pass_spare_on(line)
    expect shares(line.gus, line.id) == [1, 1, 1, 1]
  })
}

test "if passing a piece on races offering it again, just one of them works" {
  play(() => {
    line = line_with_one_spare()
    passing_it = passing(line.gus, line.id)
    replies = simulate(only: [], () => tasks.map_index(2, i => {
      if i == 0 { line.gus.post_call(passing_it) } else { line.gus.post_call(offering(line, 1)) }
    }))

    statuses = replies.map(reply => reply.status())
    if statuses[0] == 200 {
      expect 400 <= statuses[1] < 500
      expect shares(line.gus, line.id)[3] == 1 and piles_on_board(line).is_empty()
    } else {
      expect 400 <= statuses[0] < 500 and statuses[1] == 200
      expect shares(line.gus, line.id)[3] == 0 and piles_on_board(line) == [1]
    }
  })
}

test "pieces are passed on once, even if the server crashes or its disk fails" {
  play(() => {
    line = line_with_one_spare()
    (same_call, call) = (line.gus.with_header("idempotency-key", "on"), passing(line.gus, line.id))
    _ = simulate(() => same_call.post_call(call))
    same_call.send(call)
    expect shares(line.gus, line.id) == [1, 1, 1, 1] and look(line.gus, line.id).spare == 0
  })
}

// ## No more for me

fn declining(line: Line) -> ExportCall<()> { Server.passing_on.set_wants_no_more(line.id, true) }

test "someone who wants no more is skipped, and catches up once they take that back"
    with test_tabs {
  play(() => {
    (line, admin) = (closed_line(8, [8, 8, 8, 8]), signed_in("admin"))
    for meddler in [line.gus, admin] {
      expect meddler.send(declining(line)) fails e and e.kind is :not_found
      expect not meddler.open_tab("/offers/{line.id}").is_visible("No more for me")
    }

    anns = line.who("Ann").open_tab("/offers/{line.id}")
    anns.click("No more for me")
    expect anns.texts(css(".notes")) == ["No more for me"]
      and anns.has_text(css(".mine"), "No more")
    admin.send(Server.people.set_disabled(id_of(admin, "Bo"), true))
    line.give_back("Cy")
    pass_spare_on(line)
    expect shares(line.gus, line.id) == [2, 2, 2, 4]

    anns.click("I'd take more after all")
    expect not anns.has_text(css(".mine"), "No more")
    line.release("Bo")
    pass_spare_on(line)
    expect shares(line.gus, line.id) == [4, 2, 2, 4] and look(line.gus, line.id).spare == 0
  })
}

test "a screen that's out of date neither passes pieces on nor ticks them off" {
  play(() => {
    line = line_with_one_spare()
    (stale, anns) = (passing(line.gus, line.id), line.share("Ann"))
    line.who("Di").send(declining(line))
    expect line.gus.send(stale) fails e and e.message.starts_with("Who would get what has just")
    expect previewed(line) == ["Ann 1"]

    wait(144h)
    expect pass_spare_on(line) fails e and e.message.starts_with("The pickup day has passed.")
    revise(line.gus, line.id, details => { details.listing.day = march(9) })
    pass_spare_on(line)
    expect line.gus.send(Server.pickups.set_collected(anns, true)) fails e
      and e.message.contains("that pickup has changed")
    expect look(line.gus, line.id).portions[0].pickup == :waiting
    expect line.share("Ann").batch.pieces == 2
  })
}

test "only someone who has fewer than they asked for can say that they want no more"
    with test_tabs {
  play(() => {
    line = closed_line(3, [1, 5])
    (ann, anns) = (line.who("Ann"), line.who("Ann").open_tab("/offers/{line.id}"))
    expect ann.send(declining(line)) fails e and e.message.starts_with("You already have all")
    expect not anns.is_visible("No more for me")

    line.release("Ann")
    anns.reload()
    anns.click("No more for me")
    line.gus.send(Server.pickups.restore(line.share("Ann")))
    anns.reload()
    anns.click("I'd take more after all")
    expect not anns.is_visible("No more for me")

    open_id = post(line.gus, zucchini(1))
    ask(ann, open_id, 5)
    expect ann.send(Server.passing_on.set_wants_no_more(open_id, true)) fails e
      and e.message == "This offer hasn't been closed yet."
  })
}

test "if wanting no more races passing on, the piece never goes to someone who wasn't shown" {
  play(() => {
    line = line_with_one_spare()
    passing_it = passing(line.gus, line.id)
    replies = simulate(only: [], () => tasks.map_index(2, i => {
      if i == 0 {
        line.gus.post_call(passing_it)
      } else {
        line.who("Di").post_call(declining(line))
      }
    }))

    expect replies[1].status() == 200
    if replies[0].status() == 200 {
      expect shares(line.gus, line.id) == [1, 1, 1, 1]
    } else {
      expect replies[0].contains("has just changed") and shares(line.gus, line.id) == [1, 1, 1, 0]
    }
  })
}
