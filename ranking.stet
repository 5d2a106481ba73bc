// Turns the caller's items and comparison into whole numbers, so that the other modules need
// neither.

pub data Ranking {
  // The items' indexes in sorted order. Equal items are in the order that they were given.
  order: List<Int>,
  // For each item, the number of different values that come before it. Equal items share a rank.
  ranks: List<Int>,
}

// The comparison contradicted itself. It sorted the item at index `first` just ahead of the one at
// `second`, but its answers about those two don't put them in that order.
pub data BadComparison { first: Int, second: Int }

BadComparison is Shown {
  fn text(self) -> Text {
    "the comparison is inconsistent about items {@first} and {@second} (it has to work like <, not <=)"
  }
}

pub fn rank<T>(items: [T], before: fn(T, T) -> Bool) -> Ranking fails BadComparison {
  order = items.sorted_indexes(before)
  var ranks = List.filled(items.size, 0), current = 0
  for at in 1..order.size {
    (first, second) = (order[at - 1], order[at])

    // A comparison such as <= would give equal items different ranks, and a wrong answer would
    // follow with no warning.
    if before(items[second], items[first]) { fail BadComparison { first, second } }
    if before(items[first], items[second]) {
      current += 1
    } else if first > second {
      // A stable sort never swaps equal items. Carrying on could make a kept item a stray too.
      fail BadComparison { first, second }
    }

    ranks[second] = current
  }

  Ranking { order, ranks }
}

// An item may follow those whose rank is below this limit.
pub fn rank_limit(rank: Int, strict: Bool) -> Int {
  if strict { rank } else { rank + 1 }
}
