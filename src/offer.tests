import ./fixtures { zucchini }

test "an offer from an older release keeps all that it had, with its one link if any" {
  leftovers_id: Text? = each(none, some("2"))
  (listing, requests) = (zucchini(6), [Request { neighbor_id: "ann", wanted: 2 }])
  shares = [Share { dealt: 2, pickup_state: :collected }]
  saved = OfferV1 {
    grower_id: "gus",
    listing,
    stage: :closed,
    requests,
    shares,
    offered_again: 4,
    leftovers_id,
    inherited: 7,
  }

  leftovers_ids: List<Text> = if leftovers_id is none { [] } else { ["2"] }
  expect Offer.upgrade(saved) == Offer {
    grower_id: "gus",
    listing,
    stage: :closed,
    requests,
    shares,
    offered_again: 4,
    leftovers_ids,
    inherited: 7,
  }
}
