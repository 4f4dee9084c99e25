// The last mail that someone gets about an offer has its latest news, however slow the relay is.
import server/scenarios { Checkpoint, checkpoint, set_peer, wait }
import ../share/wording
import ./fixtures { closed_street, march, news_for, quiet_moment }
import ./main { play }

with scenarios

// A scene lists a mail as soon as the relay starts on it. This notes how long each then took, to
// work out the order that they arrived in.
data Relay { since: Checkpoint, delay: Duration = 0s, delays: List<Duration> = [] }

fn Relay.set_delay(edit self, delay: Duration) {
  while @delays.size < @since.outgoing_calls("MAIL").size { @delays.push(@delay) }
  @delay = delay
  set_peer("smtp", if delay == 0s { :ok } else { :slow(delay) }, optional: true)
}

// The first line of each mail that they've been sent, in order of arrival.
fn Relay.arrivals(edit self, name: Str) -> List<Text> {
  @set_delay(@delay)
  var arrivals = List<(Int, Text)>()
  for i, sent in @since.outgoing_calls("MAIL") {
    if sent.header("to").contains("{name}@example.com") {
      arrivals.push((sent.at + @delays[i].ms(), sent.body.lines()[0]))
    }
  }

  arrivals.sorted_by(arrival => arrival.0).map(arrival => arrival.1)
}

// The relay takes 8 seconds over the mail that `change` causes. This returns after 3 of them.
fn slow_over(change: fn()) -> Relay {
  var relay = Relay { since: quiet_moment() }
  relay.set_delay(8s)
  change()
  wait(3s)
  relay.set_delay(0s)
  relay
}

const released = "Your share has been released, so it's no longer being kept for you."

test "a slow release doesn't arrive after the restoring, or hold up someone else's mail" {
  play(() => {
    street = closed_street(8, [4, 4])
    var relay = slow_over(() => street.release("Ann"))
    street.restore("Ann")
    street.release("Bo")
    wait(1s)
    expect relay.arrivals("Bo") == [released]
    wait(1m)
    expect relay.arrivals("Ann")
      == [released, "Your share is 4 pieces. Pickup is on Saturday, Mar 6."]
  })
}

test "a slow move doesn't arrive after a later move, or a release" {
  is_released = each(false, true)
  play(() => {
    street = closed_street(8, [4, 4])
    var relay = slow_over(() => street.move_to(march(7)))
    if is_released { street.release("Ann") } else { street.move_to(march(8)) }
    wait(1m)
    moved = "Your share is 4 pieces. The pickup's time or place has changed. It's on"
    expect relay.arrivals("Ann")
      == ["{moved} Sunday, Mar 7.", if is_released { released } else { "{moved} Monday, Mar 8." }]
  })
}

test "mail that waits for a slow one holds up nobody else's, and isn't counted until it's sent" {
  play(() => {
    street = closed_street(8, [4, 4])
    var relay = Relay { since: quiet_moment() }
    relay.set_delay(90s)
    street.release("Ann")
    wait(1s)
    relay.set_delay(0s)
    for _ in 0..10 {
      street.restore("Ann")
      street.release("Ann")
    }

    street.release("Bo")
    wait(1s)
    expect relay.arrivals("Bo") == [released]
    wait(2m)
    expect relay.arrivals("Ann") == [released, released]
  })
}

// Bo's giving back is mailed to Gus, and the rest to the neighbors.
type News = release | restore | move | bo_gives_back

table Delay | time: Duration {
  instant   | 0s
  slow      | 8s
  very_slow | 90s
}

type Pause = Int where 0 <= it <= 9

// Each has the relay's delay from then on, and the seconds until the next. With the mail about the
// closing, these are too few to be paced.
type Flurry = [(News, Delay, Pause); 4]

test "whatever happens, and however slow each mail is, none overtakes an earlier one" (
  flurry: Flurry,
) {
  set_time_limit(5m)
  play(() => {
    var relay = Relay { since: checkpoint() }
    street = closed_street(8, [4, 4])
    for round, (news, delay, pause) in flurry {
      relay.set_delay(delay.time)
      match news {
        :release => street.release("Ann")
        :restore => street.restore("Ann")
        :move => street.move_to(march(7 + round))
        :bo_gives_back => {
          street.restore("Bo")
          street.give_back("Bo")
        }
      }

      wait(1s * pause)
    }

    relay.set_delay(0s)
    wait(100s)
    for name in ["Ann", "Bo", "Gus"] { expect relay.arrivals(name) == news_for(name, relay.since) }

    (last, page) = (relay.arrivals("Ann").last() else never, street.page("Gus"))
    if page.portions[0].pickup_state == :released {
      expect last == released
    } else {
      expect last.starts_with("Your share is 4") and last.contains(wording.day(page.listing.day))
    }
  })
}
