// Turns the caller's items and comparison into whole numbers, so that the other modules need
// neither.

part comparison, proofs/ranking

import ./index_lists { lists_each_index, rising_indexes_are_in_place }

pub type Ranking {
  // The items' indexes in sorted order. Equal items are in the order that they were given.
  pub readonly order: List<Int>,
  // For each item, the number of different values that come before it. Equal items share a rank.
  pub readonly ranks: List<Int>,
}
  // An importer's check can't use the claims below to remove a guard in generic code.
  where every index in order { 0 <= index < ranks.size }
  // These hold whatever the comparison was.
  claim are_ranks(@ranks)
  claim lists_each_index(@order, @ranks.size)
  claim is_by_rank(@order, @ranks)

// Sorts and ranks the items, and refuses a comparison that's seen to contradict itself.
pub fn rank<T>(items: [T], before: fn(T, T) -> Bool) -> Ranking fails BadComparison {
  claim if is_strict_weak_order(items, before) {
    succeeds and are_ranks_of(result.ranks, items, before)
  }

  claim if succeeds { result.ranks.size == items.size }
  claim if fails BadComparison { first, second } { goes_wrong_at(items, before, first, second) }

  // This doesn't mention `before`, so it's known even of a comparison that has effects.
  claim if fails BadComparison { first, second } {
    0 <= first < items.size and 0 <= second < items.size
  }

  claim if has_exposed_nan(items, before) { fails }
  claim if succeeds { agree_nearby(items, before, result) }

  // Each of these three catches comparisons that the others miss. If several would, the first
  // names the two items, so changing their order changes what callers are told.
  ranked = rank_by_neighbors(items, before)
  proof disagreeing_is_going_wrong(items, before, ranked)
  check_firsts_of_ranks(items, before, ranked)
  check_nearby(items, before, ranked)
  proof checks_leave_no_exposed_nan(items, before, ranked)
  ranked
}

// Sorts the items, and gives each a new rank if it differs from the one ahead of it. It refuses
// neighbors that the comparison would have the other way round, as <= does with equal items.
fn rank_by_neighbors<T>(items: [T], before: fn(T, T) -> Bool) -> Ranking fails BadComparison {
  claim if is_strict_weak_order(items, before) {
    succeeds and are_ranks_of(result.ranks, items, before)
  }

  claim if succeeds { result.ranks.size == items.size }
  claim if fails BadComparison { first, second } { goes_wrong_at(items, before, first, second) }
  claim if succeeds {
    result.order == items.sorted_indexes(before) and are_ranks_by_neighbors(items, before, result)
  }

  claim if succeeds {
    every at in 1..items.size {
      agree(items, before, result.ranks, result.order[at - 1], result.order[at])
    }
  }

  claim if succeeds and is_one_rank(result) { all_tie_with_previous(items, before, result.order) }

  order = items.sorted_indexes(before)
  var ranks = List.filled(items.size, 0), current = 0
  for at in 1..order.size {
    invariant order.size == 0 or ranks[order[at - 1]] == current

    invariant every j in 0..min(at, order.size) {
      every i in 0..j { sorts_before(ranks, order[i], order[j]) }
    }

    invariant if is_strict_weak_order(items, before) {
      every j in 0..min(at, order.size) {
        every i in 0..j {
          (ranks[order[i]] < ranks[order[j]]) == before(items[order[i]], items[order[j]])
        }
      }
    }

    // Neighbors that share a rank tie.
    invariant every k in 1..min(at, order.size) {
      ranks[order[k - 1]] != ranks[order[k]]
        or not differ(items[order[k - 1]], items[order[k]], before)
    }

    invariant every j in 0..min(at, order.size) {
      every i in 0..j {
        (ranks[order[i]] < ranks[order[j]]) == rises_between(items, before, order, i, j)
      }
    }

    (first, second) = (order[at - 1], order[at])

    // A comparison such as <= would give equal items different ranks, and a wrong answer would
    // follow with no warning.
    if before(items[second], items[first]) { fail BadComparison { first, second } }
    if before(items[first], items[second]) {
      current += 1
    } else if first > second {
      // A stable sort never swaps equal items. Carrying on could make a kept item a stray too.
      fail BadComparison { first, second }
    }

    ranks[second] = current
  }

  Ranking { order, ranks }
}

// An item may follow those whose rank is below this limit.
pub fn rank_limit(rank: Size, strict: Bool) -> Int {
  if strict { rank } else { rank + 1 }
}

pub spec fn are_ranks(ranks: [Int]) -> Bool {
  every rank in ranks { 0 <= rank < ranks.size }
}

// The ranks compare just as the items do.
pub spec fn are_ranks_of<T: Exact>(ranks: [Int], items: [T], before: fn(T, T) -> Bool) -> Bool {
  ranks.size == items.size and every i in 0..items.size {
    every j in 0..items.size { (ranks[i] < ranks[j]) == before(items[i], items[j]) }
  }
}

// Item a has a lower rank than item b, or the same rank and a lower index.
pub spec fn sorts_before(ranks: [Int], a: Int, b: Int) -> Bool {
  0 <= a < ranks.size
    and 0 <= b < ranks.size
    and (ranks[a] < ranks[b] or (ranks[a] == ranks[b] and a < b))
}

pub spec fn is_by_rank(indexes: [Int], ranks: [Int]) -> Bool {
  every j in 0..indexes.size {
    every i in 0..j { sorts_before(ranks, indexes[i], indexes[j]) }
  }
}

// Item `later` stands after item `earlier`, and the two are in order.
pub spec fn follows(ranks: [Int], strict: Bool, earlier: Int, later: Int) -> Bool {
  0 <= earlier < later < ranks.size
    and if strict { ranks[earlier] < ranks[later] } else { ranks[earlier] <= ranks[later] }
}

// The picks are the indexes of a subsequence that's in order.
pub spec fn is_chain(ranks: [Int], strict: Bool, picks: [Int]) -> Bool {
  (every pick in picks { 0 <= pick < ranks.size }) and every j in 0..picks.size {
    every i in 0..j { follows(ranks, strict, picks[i], picks[j]) }
  }
}
