// Turns the caller's items and comparison into whole numbers, so that the other modules need
// neither.

pub data Ranking {
  // The items' indexes in sorted order. Equal items are in the order that they were given.
  order: List<Int>,
  // For each item, the number of different values that come before it. Equal items share a rank.
  ranks: List<Int>,
}

// The comparison contradicted itself. It sorted the item at index `first` just ahead of the one at
// `second`, but its answers about those two don't put them in that order.
pub data BadComparison { first: Int, second: Int }

BadComparison is Shown {
  fn text(self) -> Text {
    "the comparison is inconsistent about items {@first} and {@second} (it has to work like <, not <=)"
  }
}

pub fn rank<T>(items: [T], before: fn(T, T) -> Bool) -> Ranking fails BadComparison {
  claim if is_strict_weak_order(items, before) {
    succeeds and are_ranks_of(result.ranks, items, before)
  }

  claim if succeeds { result.ranks.size == items.size and are_ranks(result.ranks) }
  claim if succeeds {
    lists_each_index(result.order, items.size) and is_by_rank(result.order, result.ranks)
  }

  claim if fails BadComparison { first, second } { is_contradiction(items, before, first, second) }

  order = items.sorted_indexes(before)
  var ranks = List.filled(items.size, 0), current = 0
  for at in 1..order.size {
    invariant order.size == 0 or ranks[order[at - 1]] == current

    invariant every j in 0..min(at, order.size) {
      every i in 0..j { sorts_before(ranks, order[i], order[j]) }
    }

    invariant if is_strict_weak_order(items, before) {
      every j in 0..min(at, order.size) {
        every i in 0..j {
          (ranks[order[i]] < ranks[order[j]]) == before(items[order[i]], items[order[j]])
        }
      }
    }

    (first, second) = (order[at - 1], order[at])

    // A comparison such as <= would give equal items different ranks, and a wrong answer would
    // follow with no warning.
    if before(items[second], items[first]) { fail BadComparison { first, second } }
    if before(items[first], items[second]) {
      current += 1
    } else if first > second {
      // A stable sort never swaps equal items. Carrying on could make a kept item a stray too.
      fail BadComparison { first, second }
    }

    ranks[second] = current
  }

  Ranking { order, ranks }
}

// An item may follow those whose rank is below this limit.
pub fn rank_limit(rank: Size, strict: Bool) -> Int {
  if strict { rank } else { rank + 1 }
}

pub spec fn are_ranks(ranks: [Int]) -> Bool {
  every rank in ranks { 0 <= rank < ranks.size }
}

// The ranks compare just as the items do.
pub spec fn are_ranks_of<T: Exact>(ranks: [Int], items: [T], before: fn(T, T) -> Bool) -> Bool {
  ranks.size == items.size and every i in 0..items.size {
    every j in 0..items.size { (ranks[i] < ranks[j]) == before(items[i], items[j]) }
  }
}

// These are two different items, and a stable sort by this comparison can't put `first` ahead.
pub spec fn is_contradiction<T: Exact>(
  items: [T],
  before: fn(T, T) -> Bool,
  first: Int,
  second: Int,
) -> Bool {
  0 <= first < items.size
    and 0 <= second < items.size
    and first != second
    and (before(items[second], items[first])
      or (second < first and not before(items[first], items[second])))
}

pub spec fn differ<T: Exact>(a: T, b: T, before: fn(T, T) -> Bool) -> Bool {
  before(a, b) or before(b, a)
}

// One item ties with all the others, as a NaN does, and yet some item differs from its neighbor or
// from the first. Finding any two items that differ would take quadratic time, since they could be
// the only numbers in a list of NaNs.
pub spec fn has_exposed_nan<T: Exact>(items: [T], before: fn(T, T) -> Bool) -> Bool {
  (any nan in items {
    every item in items { not differ(nan, item, before) }
  })
    and any at in 1..items.size {
      differ(items[at - 1], items[at], before) or differ(items[0], items[at], before)
    }
}

// The list has each number from 0 up to `count` once, and nothing else.
pub spec fn lists_each_index(indexes: [Int], count: Int) -> Bool {
  indexes.size == count
    and (every index in indexes { 0 <= index < count })
    and (every index in 0..count { indexes.has(index) })
    and indexes.all_distinct(index => index)
}

// Item a has a lower rank than item b, or the same rank and a lower index.
pub spec fn sorts_before(ranks: [Int], a: Int, b: Int) -> Bool {
  0 <= a < ranks.size
    and 0 <= b < ranks.size
    and (ranks[a] < ranks[b] or (ranks[a] == ranks[b] and a < b))
}

pub spec fn is_by_rank(indexes: [Int], ranks: [Int]) -> Bool {
  every j in 0..indexes.size {
    every i in 0..j { sorts_before(ranks, indexes[i], indexes[j]) }
  }
}

// Item `later` stands after item `earlier`, and the two are in order.
pub spec fn follows(ranks: [Int], strict: Bool, earlier: Int, later: Int) -> Bool {
  0 <= earlier < later < ranks.size
    and if strict { ranks[earlier] < ranks[later] } else { ranks[earlier] <= ranks[later] }
}

// The picks are the indexes of a subsequence that's in order.
pub spec fn is_chain(ranks: [Int], strict: Bool, picks: [Int]) -> Bool {
  (every pick in picks { 0 <= pick < ranks.size }) and every j in 0..picks.size {
    every i in 0..j { follows(ranks, strict, picks[i], picks[j]) }
  }
}
