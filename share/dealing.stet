// Dividing a pile. The server fixes shares with this, and the page previews them with it.

// Deals one piece at a time to each person in order, skipping anyone who has enough, until the pile
// is gone or everyone is content. `wants` is the most that each can use, and the result is what
// each gets.
pub fn deal(pile: Size, wants: [Size]) -> List<Size> {
  claim is_fair(pile, wants, result)

  var shares: List<Size> = List.filled(wants.size, 0)
  var left = pile, round = 0
  while left > 0 and wants.any(wanted => wanted > round) {
    invariant shares.size == wants.size and shares.sum() + left == pile and round >= 0
    invariant every i in 0..wants.size { shares[i] <= wants[i] }
    invariant if left > 0 {
      every i in 0..wants.size { shares[i] == min(wants[i], round) }
    }

    invariant is_even(wants, shares)

    for turn, wanted in wants {
      invariant shares.size == wants.size and shares.sum() + left == pile
      invariant every i in turn..wants.size { shares[i] == min(wants[i], round) }
      invariant every i in 0..turn {
        min(wants[i], round) <= shares[i] <= min(wants[i], round + 1)
      }

      invariant if left > 0 {
        every i in 0..turn { shares[i] == min(wants[i], round + 1) }
      }

      invariant is_even(wants, shares)

      if left > 0 and shares[turn] < wanted {
        shares[turn] += 1
        left -= 1
      }
    }

    round += 1
  }

  shares
}

// What the neighbors are promised, without saying how to get there. Only one division passes.
pub spec fn is_fair(pile: Size, wants: [Size], shares: [Size]) -> Bool {
  shares.size == wants.size
    and (every i in 0..wants.size { shares[i] <= wants[i] })
    and shares.sum() <= pile
    and (shares.sum() == pile or shares == wants)
    and is_even(wants, shares)
}

// Someone who wanted more is at most one piece behind anyone who asked earlier, and isn't behind
// anyone who asked later.
spec fn is_even(wants: [Size], shares: [Size]) -> Bool {
  every me in 0..wants.size {
    every other in 0..wants.size {
      shares[me] >= wants[me] or shares[other] <= shares[me] + (if other < me { 1 } else { 0 })
    }
  }
}

// However much the others ask for, each person gets all that they asked for, or else at least an
// even split of the pile, rounded down.
pub proof fn nobody_is_crowded_out(pile: Size, wants: [Size], shares: [Size], me: Size) {
  require is_fair(pile, wants, shares) and me < wants.size
  claim shares[me] >= min(wants[me], pile / wants.size)
}

pub proof fn those_who_wanted_more_are_within_one(
  pile: Size,
  wants: [Size],
  shares: [Size],
  a: Size,
  b: Size,
) {
  require is_fair(pile, wants, shares) and a < wants.size and b < wants.size
  claim if shares[a] < wants[a] and shares[b] < wants[b] { -1 <= shares[a] - shares[b] <= 1 }
}

// Hands out spare pieces one at a time, each to whoever has the fewest and wants more, or on a tie,
// to the earliest of them. The result is what each then has. To skip someone, say that they want 0.
pub fn pass_on(spare: Size, had: [Size], wants: [Size]) -> List<Size> {
  require had.size == wants.size
  claim is_passed_fairly(spare, had, wants, result)

  var totals: List<Size> = had
  for given in 0..spare {
    invariant totals.size == had.size and totals.sum() == had.sum() + given
    invariant every i in 0..had.size { had[i] <= totals[i] <= max(had[i], wants[i]) }
    invariant gains_are_even(had, wants, totals)

    turn = next_turn(totals, wants) else break
    totals[turn] += 1
  }

  totals
}

fn next_turn(totals: [Size], wants: [Size]) -> Size? {
  claim if result is some(next) { next < totals.size and totals[next] < wants[next] }
  claim every i in 0..totals.size {
    totals[i] >= wants[i]
      or (result is some(next) and totals[next] + (if i < next { 1 } else { 0 }) <= totals[i])
  }

  var turn: Size? = none
  for place, total in totals {
    if total >= wants[place] { continue }
    if turn is some(earlier) and totals[earlier] <= total { continue }
    turn = place
  }

  turn
}

// What passing on promises, without saying how to get there. Only one outcome passes.
pub spec fn is_passed_fairly(spare: Size, had: [Size], wants: [Size], totals: [Size]) -> Bool {
  totals.size == had.size
    and wants.size == had.size
    and (every i in 0..had.size { had[i] <= totals[i] <= max(had[i], wants[i]) })
    and totals.sum() <= had.sum() + spare
    and (totals.sum() == had.sum() + spare or (every i in 0..had.size { totals[i] >= wants[i] }))
    and gains_are_even(had, wants, totals)
}

// Someone who still wants more is at most one piece behind a gainer who asked earlier, and isn't
// behind a gainer who asked later.
spec fn gains_are_even(had: [Size], wants: [Size], totals: [Size]) -> Bool {
  every me in 0..had.size {
    every other in 0..had.size {
      totals[me] >= wants[me]
        or totals[other] == had[other]
        or totals[other] <= totals[me] + (if other < me { 1 } else { 0 })
    }
  }
}
