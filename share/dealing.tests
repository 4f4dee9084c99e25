test "small requests are filled, and the rest is split evenly" {
  expect deal(20, [100, 2, 30, 3]) == [8, 2, 7, 3]
}

test "the odd pieces go to those who asked first" {
  expect deal(8, [5, 5, 5]) == [3, 3, 2]
  expect deal(2, [1, 9, 1]) == [1, 1, 0]
}

test "nobody is given more than they can use" {
  expect deal(999, [4, 1]) == [4, 1]
  expect deal(5, []).is_empty()
}

test "of all the ways to divide a small pile, only the deal is fair" {
  pile: Size = each(0..=7)
  wants: List<Size> = [each(1..=3), each(1..=3), each(1..=3)]
  for a in 0..=4 {
    for b in 0..=4 {
      for c in 0..=4 {
        shares: List<Size> = [a, b, c]
        claim is_fair(pile, wants, shares) == (shares == deal(pile, wants))
      }
    }
  }
}

test "asking for more than I can use never gets me more that I can use" (
  pile: u8,
  others: List<u8>,
  need: u8,
  extra: u8,
) {
  rest = others.map(wanted => Size(wanted))
  honest = deal(pile, rest + [Size(need)])[rest.size]
  greedy = deal(pile, rest + [Size(Int(need) + extra)])[rest.size]
  expect min(greedy, need) == honest
}

test "spare pieces go to whoever has the fewest, and on a tie to the earliest" {
  expect pass_on(1, [1, 1, 0], [3, 3, 3]) == [1, 1, 1]
  expect pass_on(3, [4, 4], [9, 9]) == [6, 5]
  expect pass_on(4, [5, 1, 4], [9, 9, 9]) == [5, 5, 4]
}

test "passing on stops when the takers run out, and takes nothing from those whom it skips" {
  expect pass_on(999, [4, 3, 3], [4, 0, 4]) == [4, 3, 4]
  expect pass_on(5, [], []).is_empty()
}

test "of all the ways to pass a few pieces on, only one is fair" {
  spare: Size = each(0..=4)
  had: List<Size> = [each(0, 2), each(0, 1), each(0, 1)]
  wants: List<Size> = [each(0, 3), each(0, 1, 3), each(2, 3)]
  for a in 0..=4 {
    for b in 0..=4 {
      for c in 0..=4 {
        totals: List<Size> = [a, b, c]
        claim is_passed_fairly(spare, had, wants, totals) == (totals == pass_on(spare, had, wants))
      }
    }
  }
}

test "passing on with nobody skipped is like having dealt a larger pile" (
  pile: u8,
  spare: u8,
  asked: List<u8>,
) {
  wants = asked.map(wanted => Size(wanted))
  expect pass_on(spare, deal(pile, wants), wants) == deal(Int(pile) + spare, wants)
}
