test "small requests are filled, and the rest is split evenly" {
  expect deal(20, [100, 2, 30, 3]) == [8, 2, 7, 3]
}

test "the odd pieces go to those who asked first" {
  expect deal(8, [5, 5, 5]) == [3, 3, 2]
  expect deal(2, [1, 9, 1]) == [1, 1, 0]
}

test "nobody is given more than they can use" {
  expect deal(999, [4, 1]) == [4, 1]
  expect deal(5, []).is_empty()
}

test "of all the ways to divide a small pile, only the deal is fair" {
  pile: Size = each(0..=7)
  wants: List<Size> = [each(1..=3), each(1..=3), each(1..=3)]
  for a in 0..=4 {
    for b in 0..=4 {
      for c in 0..=4 {
        shares: List<Size> = [a, b, c]
        claim is_fair(pile, wants, shares) == (shares == deal(pile, wants))
      }
    }
  }
}

test "asking for more than I can use never gets me more that I can use" (
  pile: u8,
  others: List<u8>,
  need: u8,
  extra: u8,
) {
  rest = others.map(wanted => Size(wanted))
  honest = deal(pile, rest + [Size(need)])[rest.size]
  greedy = deal(pile, rest + [Size(Int(need) + extra)])[rest.size]
  expect min(greedy, need) == honest
}
