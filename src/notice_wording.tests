// Tries every topic against every standing, so that no notice that's sent lacks words.
import server/members
import server/saved_state
import ./fixtures { march, zucchini }
import ./notices { Topic }
import ./offer { Request, Stage }
import ./state { database }

const shares: List<Share> = [
  Share { dealt: 0 },
  Share { dealt: 3 },
  Share { dealt: 3, pickup_state: :collected },
  Share { dealt: 3, pickup_state: :released },
  Share { dealt: 3, passed_on: 2, collected_before: 3 },
  Share { dealt: 3, passed_on: 2, collected_before: 3, pickup_state: :released },
]

test "every notice to a neighbor has words, which give a day just if they may come" {
  (topic, stage) = (each(Topic.share, :pickup_change, :hold), each(Stage.all))
  (share, is_disabled) = (each(shares), each(false, true))
  var tx = saved_state.fake_tx("clerk", Moment.epoch(), 0)
  gus = members.add_account(edit tx, "gus", members.no_password(), database)
  if is_disabled {
    members.disable(edit tx, gus.id, members.allowed_by_app(), database)
  }

  offer = Offer {
    grower_id: gus.id,
    listing: zucchini(6),
    stage,
    requests: [Request { neighbor_id: "ann", wanted: 6 }],
    shares: if stage is :closed { [share] } else { [] },
  }

  notice = Notice { offer_id: "1", recipient_id: "ann", topic }
  is_queued = topic is not :share or stage is not :open
  if not is_queued or not notice.applies(offer, march(1)) { return }

  words = news(State {}, tx.members, offer, notice)
  is_waiting = stage is :closed and share.dealt > 0 and share.pickup_state is :waiting
  expect words.contains("Saturday, Mar 6") == (stage is :open or (is_waiting and not is_disabled))
  expect words.contains("on hold") == (is_waiting and is_disabled)
  expect words.contains("has changed") == (topic is :pickup_change)
}
