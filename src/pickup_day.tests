import server/scenarios { move_clock }
import ../share/listing { Listing }
import ./fixtures { Street, closed_busy_street, look, march, offering, post, revise, zucchini }
import ./garden
import ./growing
import ./main { play }

// Each way that a grower can set a pickup day.
type Way = post | post_and_withdraw | offer_leftovers | move_closed | move_overdue | move_open
type Step = schedule(Way) | next_day
type Steps = List<Step> where it.size <= 8

data Garden { street: Street, overdue_id: Text, open_id: Text }

// It's March 7. Two of Gus's offers were for yesterday, and `upcoming` more are for today.
fn Garden.new(upcoming: Int) -> Garden {
  street = closed_busy_street()
  street.give_back("Cy")
  overdue_id = post(street.gus, zucchini(1))
  move_clock(144h)
  ids = List.filled_by(upcoming, _ => post(street.gus, Listing { ..zucchini(1), day: march(7) }))
  Garden { street, overdue_id, open_id: ids[0] }
}

fn Garden.offer_for(self, way: Way) -> Text {
  match way {
    :move_overdue => @overdue_id
    :move_open => @open_id
    else => @street.id
  }
}

fn Garden.schedule(self, way: Way, day: time.Date) {
  (gus, id) = (@street.gus, @offer_for(way))
  match way {
    :post => _ = post(gus, Listing { ..zucchini(1), day })
    :post_and_withdraw =>
      gus.send(Server.growing.withdraw(post(gus, Listing { ..zucchini(1), day })))
    :offer_leftovers => _ = gus.send(offering(id, 4, day))
    else => revise(gus, id, details => { details.listing.day = day })
  }
}

fn Garden.expect_limit(self, way: Way) {
  seen = look(@street.gus, @offer_for(way))
  if way is :offer_leftovers and seen.spare == 0 { return }

  upcoming = @street.gus.send(Server.garden.mine()).count(harvest => harvest.day >= seen.today)
  is_counted = way is :move_closed | :move_overdue | :move_open and seen.listing.day >= seen.today
  tomorrow = march(seen.today.day + 1)
  if upcoming < 100 or is_counted {
    @schedule(way, tomorrow)
  } else {
    expect @schedule(way, tomorrow) fails e and e.message.starts_with("You already have 100 offers")
  }
}

test "a grower can have 100 offers to come, and no more, however they go about it" (
  first: Way,
  steps: Steps,
) with scenarios {
  set_time_limit(5m)
  upcoming = each(99, 100)
  play(() => {
    plot = Garden(upcoming)
    plot.expect_limit(first)
    for step in steps {
      if step is :schedule(way) { plot.expect_limit(way) } else { move_clock(24h) }
    }
  })
}
