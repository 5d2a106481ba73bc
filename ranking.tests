test "equal items share a rank, and stay in the order that they were given" {
  ranking = rank(["pear", "fig", "pear", "apple"], (a, b) => a < b)
  expect ranking.order == [3, 1, 0, 2]
  expect ranking.ranks == [2, 1, 2, 0]
}

test "ranks compare as their items do" (items: List<u8>) {
  ranks = rank(items, (a, b) => a / 4 > b / 4).ranks
  for i, a in items {
    for j, b in items { expect (ranks[i] < ranks[j]) == (a / 4 > b / 4) }
  }
}

test "<= is refused where it would change the answer" {
  expect rank([5, 1, 5], (a, b) => a <= b) fails BadComparison { .. }
  expect rank([5, 1, 3], (a, b) => a <= b).ranks == [2, 0, 1]
}
