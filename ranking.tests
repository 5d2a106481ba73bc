test "equal items share a rank, and stay in the order that they were given" {
  ranking = rank(["pear", "fig", "pear", "apple"], (a, b) => a < b)
  expect ranking.order == [3, 1, 0, 2]
  expect ranking.ranks == [2, 1, 2, 0]
}

// Checking the claims on each call takes cubic time, so the lists are short.
type Items = List<u8> where it.size <= 24

test "ranks compare as their items do" (items: Items) {
  ranks = rank(items, (a, b) => a / 4 > b / 4).ranks
  for i, a in items {
    for j, b in items { expect (ranks[i] < ranks[j]) == (a / 4 > b / 4) }
  }
}
