// Turns the caller's items and comparison into whole numbers, so that the other modules need
// neither.

import ./index_lists { lists_each_index, rising_indexes_are_in_place }

pub type Ranking {
  // The items' indexes in sorted order. Equal items are in the order that they were given.
  pub readonly order: List<Int>,
  // For each item, the number of different values that come before it. Equal items share a rank.
  pub readonly ranks: List<Int>,
}
  // These hold whatever the comparison was.
  claim are_ranks(@ranks)
  claim lists_each_index(@order, @ranks.size)
  claim is_by_rank(@order, @ranks)

// The comparison contradicted itself. It sorted the item at index `first` ahead of the one at
// `second`, but its answers about those two don't agree with its answers about the others.
pub data BadComparison { first: Int, second: Int }

BadComparison is Shown {
  fn text(self) -> Text {
    "the comparison is inconsistent about items {@first} and {@second} (is it <=, or is there a NaN?)"
  }
}

pub fn rank<T>(items: [T], before: fn(T, T) -> Bool) -> Ranking fails BadComparison {
  claim if is_strict_weak_order(items, before) {
    succeeds and are_ranks_of(result.ranks, items, before)
  }

  claim if succeeds { result.ranks.size == items.size }
  claim if fails BadComparison { first, second } { goes_wrong_at(items, before, first, second) }
  claim if fails BadComparison { first, second } {
    0 <= first < items.size and 0 <= second < items.size
  }

  claim if has_exposed_nan(items, before) { fails }
  claim if succeeds { agree_nearby(items, before, result) }

  ranked = rank_by_neighbors(items, before)
  cross_check(items, before, ranked)
  check_nearby(items, before, ranked)
  proof if is_one_rank(ranked) { one_rank_exposes_no_nan(items, before, ranked) }
  ranked
}

// Sorts the items, and gives each a new rank if it differs from the one ahead of it.
fn rank_by_neighbors<T>(items: [T], before: fn(T, T) -> Bool) -> Ranking fails BadComparison {
  claim if is_strict_weak_order(items, before) {
    succeeds and are_ranks_of(result.ranks, items, before)
  }

  // These three are kept short, so that an importer's check can use them to remove guards.
  claim if fails BadComparison { first, second } {
    0 <= first < items.size and 0 <= second < items.size
  }

  claim if succeeds { result.ranks.size == items.size }
  claim if succeeds {
    every index in result.order { 0 <= index < items.size }
  }

  claim if fails BadComparison { first, second } { goes_wrong_at(items, before, first, second) }
  claim if succeeds {
    result.order == items.sorted_indexes(before) and are_ranks_by_neighbors(items, before, result)
  }

  claim if succeeds {
    every at in 1..items.size {
      agree(items, before, result.ranks, result.order[at - 1], result.order[at])
    }
  }

  claim if succeeds and is_one_rank(result) { all_tie_with_previous(items, before, result.order) }

  order = items.sorted_indexes(before)
  var ranks = List.filled(items.size, 0), current = 0
  for at in 1..order.size {
    invariant order.size == 0 or ranks[order[at - 1]] == current

    invariant every j in 0..min(at, order.size) {
      every i in 0..j { sorts_before(ranks, order[i], order[j]) }
    }

    invariant if is_strict_weak_order(items, before) {
      every j in 0..min(at, order.size) {
        every i in 0..j {
          (ranks[order[i]] < ranks[order[j]]) == before(items[order[i]], items[order[j]])
        }
      }
    }

    // Neighbors that share a rank tie.
    invariant every k in 1..min(at, order.size) {
      ranks[order[k - 1]] != ranks[order[k]]
        or not differ(items[order[k - 1]], items[order[k]], before)
    }

    invariant every j in 0..min(at, order.size) {
      every i in 0..j {
        (ranks[order[i]] < ranks[order[j]]) == rises_between(items, before, order, i, j)
      }
    }

    (first, second) = (order[at - 1], order[at])

    // A comparison such as <= would give equal items different ranks, and a wrong answer would
    // follow with no warning.
    if before(items[second], items[first]) { fail BadComparison { first, second } }
    if before(items[first], items[second]) {
      current += 1
    } else if first > second {
      // A stable sort never swaps equal items. Carrying on could make a kept item a stray too.
      fail BadComparison { first, second }
    }

    ranks[second] = current
  }

  Ranking { order, ranks }
}

// Neighbors can all agree in a list that's out of order, such as [3, NaN, 1], since a NaN ties with
// everything. So each item also has to tie with the first item of its own rank, and be in order
// with the first of a neighboring rank.
fn cross_check<T>(items: [T], before: fn(T, T) -> Bool, ranked: Ranking) fails BadComparison {
  require ranked.ranks.size == items.size
  require every index in ranked.order { 0 <= index < items.size }
  claim if are_ranks_of(ranked.ranks, items, before) { succeeds }
  claim if fails BadComparison { first, second } {
    0 <= first < items.size and 0 <= second < items.size
  }

  claim if are_ranks_by_neighbors(items, before, ranked) and fails BadComparison { first, second } {
    goes_wrong_in(items, before, ranked.order, first, second)
  }

  // Either every item ties with the first, or each differs from some other.
  claim if succeeds and is_one_rank(ranked) { all_tie_with_first(items, before, ranked.order) }
  claim if succeeds and not is_one_rank(ranked) {
    every index in ranked.order {
      any other in items { differ(items[index], other, before) }
    }
  }

  Ranking { order, ranks } = ranked
  var peer = order.first() else return

  // The lowest rank is checked against the next one up, and each of the others against the one
  // below.
  var neighbor = order.first_where(index => ranks[index] != ranks[peer])
  for at, index in order {
    invariant 0 <= peer < items.size
    invariant any k in 0..max(at, 1) { order[k] == peer }
    invariant if neighbor is some(other) { order.has(other) }
    invariant if neighbor is some(other) { 0 <= other < items.size and ranks[other] != ranks[peer] }
    invariant (neighbor is none) == is_one_rank(ranked)
    invariant if neighbor is none { peer == order[0] }
    invariant if neighbor is none {
      every k in 0..at {
        order[k] == peer or not differ(items[peer], items[order[k]], before)
      }
    }

    invariant if neighbor is not none {
      every k in 0..at {
        any other in items { differ(items[order[k]], other, before) }
      }
    }

    if ranks[index] != ranks[peer] {
      neighbor = peer
      peer = index
    } else if index != peer
        and (before(items[peer], items[index]) or before(items[index], items[peer])) {
      fail BadComparison { first: peer, second: index }
    }

    if neighbor is some(other) {
      (first, second) = if ranks[other] < ranks[index] { (other, index) } else { (index, other) }
      if not before(items[first], items[second]) { fail BadComparison { first, second } }
    }
  }
}

// An odd item can agree with both its neighbors and hide that they're out of order, as the second
// of (900, 1), (NaN, 2), (100, 3) does by its copy number. So each item also has to agree with
// those two and three places back. With up to two odd items, that links each of the others to the
// next, and a comparison that's valid on them carries the order along those links.
fn check_nearby<T>(items: [T], before: fn(T, T) -> Bool, ranked: Ranking) fails BadComparison {
  require ranked.ranks.size == items.size
  require every index in ranked.order { 0 <= index < items.size }
  claim if are_ranks_of(ranked.ranks, items, before) { succeeds }
  claim if fails BadComparison { first, second } {
    0 <= first < items.size and 0 <= second < items.size
  }

  claim if are_ranks_by_neighbors(items, before, ranked) and fails BadComparison { first, second } {
    goes_wrong_in(items, before, ranked.order, first, second)
  }

  claim if succeeds {
    every to in 0..items.size {
      every from in max(to - 3, 0)..to - 1 {
        agree(items, before, ranked.ranks, ranked.order[from], ranked.order[to])
      }
    }
  }

  Ranking { order, ranks } = ranked
  for to, second in order {
    for from in max(to - 3, 0)..to - 1 {
      first = order[from]
      is_consistent = if ranks[first] < ranks[second] {
        before(items[first], items[second])
      } else {
        not before(items[first], items[second]) and not before(items[second], items[first])
      }

      if not is_consistent { fail BadComparison { first, second } }
    }
  }
}

// An item may follow those whose rank is below this limit.
pub fn rank_limit(rank: Size, strict: Bool) -> Int {
  if strict { rank } else { rank + 1 }
}

pub spec fn are_ranks(ranks: [Int]) -> Bool {
  every rank in ranks { 0 <= rank < ranks.size }
}

// The ranks compare just as the items do.
pub spec fn are_ranks_of<T: Exact>(ranks: [Int], items: [T], before: fn(T, T) -> Bool) -> Bool {
  ranks.size == items.size and every i in 0..items.size {
    every j in 0..items.size { (ranks[i] < ranks[j]) == before(items[i], items[j]) }
  }
}

// Sorting by the comparison puts item `first` ahead of item `second`, and yet its answers about
// those two deny it, or differ from what its answers about the items in between add up to.
pub spec fn goes_wrong_at<T>(
  items: [T],
  before: fn(T, T) -> Bool,
  first: Int,
  second: Int,
) -> Bool {
  goes_wrong_in(items, before, items.sorted_indexes(before), first, second)
}

pub spec fn goes_wrong_in<T: Exact>(
  items: [T],
  before: fn(T, T) -> Bool,
  order: [Int],
  first: Int,
  second: Int,
) -> Bool {
  from = order.find(first) else return false
  to = order.find(second) else return false
  if not (from < to and 0 <= first < items.size and 0 <= second < items.size) { return false }

  is_below = before(items[first], items[second])
  before(items[second], items[first])
    or (not is_below and second < first)
    or is_below != rises_between(items, before, order, from, to)
}

// Some item from place `from` of the order up to place `to` comes before the next one.
pub spec fn rises_between<T: Exact>(
  items: [T],
  before: fn(T, T) -> Bool,
  order: [Int],
  from: Int,
  to: Int,
) -> Bool {
  (every index in order { 0 <= index < items.size }) and any at in 1..order.size {
    from < at <= to and before(items[order[at - 1]], items[order[at]])
  }
}

pub spec fn differ<T: Exact>(a: T, b: T, before: fn(T, T) -> Bool) -> Bool {
  before(a, b) or before(b, a)
}

// Item `first` comes before item `second` if its rank is lower, and otherwise they tie.
pub spec fn agree<T: Exact>(
  items: [T],
  before: fn(T, T) -> Bool,
  ranks: [Int],
  first: Int,
  second: Int,
) -> Bool {
  ranks.size == items.size
    and 0 <= first < items.size
    and 0 <= second < items.size
    and if ranks[first] < ranks[second] {
      before(items[first], items[second])
    } else {
      not differ(items[first], items[second], before)
    }
}

// Each item agrees with the three that are sorted just ahead of it.
pub spec fn agree_nearby<T: Exact>(items: [T], before: fn(T, T) -> Bool, ranked: Ranking) -> Bool {
  ranked.ranks.size == items.size and every to in 0..ranked.order.size {
    every from in max(to - 3, 0)..to {
      agree(items, before, ranked.ranks, ranked.order[from], ranked.order[to])
    }
  }
}

// One item ties with all the others, as a NaN does, and yet some item differs from its neighbor or
// from the first. Finding any two items that differ would take quadratic time, since they could be
// the only numbers in a list of NaNs.
pub spec fn has_exposed_nan<T: Exact>(items: [T], before: fn(T, T) -> Bool) -> Bool {
  (any nan in items {
    every item in items { not differ(nan, item, before) }
  })
    and any at in 1..items.size {
      differ(items[at - 1], items[at], before) or differ(items[0], items[at], before)
    }
}

// Item a has a lower rank than item b, or the same rank and a lower index.
pub spec fn sorts_before(ranks: [Int], a: Int, b: Int) -> Bool {
  0 <= a < ranks.size
    and 0 <= b < ranks.size
    and (ranks[a] < ranks[b] or (ranks[a] == ranks[b] and a < b))
}

pub spec fn is_by_rank(indexes: [Int], ranks: [Int]) -> Bool {
  every j in 0..indexes.size {
    every i in 0..j { sorts_before(ranks, indexes[i], indexes[j]) }
  }
}

// Item `later` stands after item `earlier`, and the two are in order.
pub spec fn follows(ranks: [Int], strict: Bool, earlier: Int, later: Int) -> Bool {
  0 <= earlier < later < ranks.size
    and if strict { ranks[earlier] < ranks[later] } else { ranks[earlier] <= ranks[later] }
}

// The picks are the indexes of a subsequence that's in order.
pub spec fn is_chain(ranks: [Int], strict: Bool, picks: [Int]) -> Bool {
  (every pick in picks { 0 <= pick < ranks.size }) and every j in 0..picks.size {
    every i in 0..j { follows(ranks, strict, picks[i], picks[j]) }
  }
}

spec fn are_ranks_by_neighbors<T: Exact>(
  items: [T],
  before: fn(T, T) -> Bool,
  ranked: Ranking,
) -> Bool {
  Ranking { order, ranks } = ranked
  (every index in order { 0 <= index < ranks.size }) and every j in 0..order.size {
    every i in 0..j {
      (ranks[order[i]] < ranks[order[j]]) == rises_between(items, before, order, i, j)
    }
  }
}

spec fn is_one_rank(ranked: Ranking) -> Bool {
  every index in ranked.order { ranked.ranks.get(index) == ranked.ranks.get(ranked.order[0]) }
}

spec fn all_tie_with_previous<T: Exact>(
  items: [T],
  before: fn(T, T) -> Bool,
  order: [Int],
) -> Bool {
  (every index in order { 0 <= index < items.size })
    and every at in 1..order.size { not differ(items[order[at - 1]], items[order[at]], before) }
}

spec fn all_tie_with_first<T: Exact>(items: [T], before: fn(T, T) -> Bool, order: [Int]) -> Bool {
  (every index in order { 0 <= index < items.size }) and every index in order {
    index == order[0] or not differ(items[order[0]], items[index], before)
  }
}

// If all the items share a rank, the sort moved none, so its neighbors are the list's own.
proof fn one_rank_exposes_no_nan<T: Exact>(items: [T], before: fn(T, T) -> Bool, ranked: Ranking) {
  require ranked.ranks.size == items.size
  require is_one_rank(ranked) and all_tie_with_previous(items, before, ranked.order)
  require all_tie_with_first(items, before, ranked.order)
  claim not has_exposed_nan(items, before)

  rising_indexes_are_in_place(ranked.order)
}
