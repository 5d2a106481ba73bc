// Why the checks on the comparison add up to what `rank` claims.

part of ranking

// A rank is higher than another just if some neighbors between the two rise.
spec fn are_ranks_by_neighbors<T: Exact>(
  items: [T],
  before: fn(T, T) -> Bool,
  ranked: Ranking,
) -> Bool {
  Ranking { order, ranks } = ranked
  (every index in order { 0 <= index < ranks.size }) and every j in 0..order.size {
    every i in 0..j {
      (ranks[order[i]] < ranks[order[j]]) == rises_between(items, before, order, i, j)
    }
  }
}

// Item `first` was sorted ahead of item `second`, and they don't agree with their ranks.
spec fn disagree<T: Exact>(
  items: [T],
  before: fn(T, T) -> Bool,
  ranked: Ranking,
  first: Int,
  second: Int,
) -> Bool {
  sorts_before(ranked.ranks, first, second)
    and not agree(items, before, ranked.ranks, first, second)
}

spec fn is_one_rank(ranked: Ranking) -> Bool {
  every index in ranked.order { ranked.ranks.get(index) == ranked.ranks.get(ranked.order[0]) }
}

spec fn all_tie_with_previous<T: Exact>(
  items: [T],
  before: fn(T, T) -> Bool,
  order: [Int],
) -> Bool {
  (every index in order { 0 <= index < items.size })
    and every at in 1..order.size { not differ(items[order[at - 1]], items[order[at]], before) }
}

spec fn all_tie_with_first<T: Exact>(items: [T], before: fn(T, T) -> Bool, order: [Int]) -> Bool {
  (every index in order { 0 <= index < items.size }) and every index in order {
    index == order[0] or not differ(items[order[0]], items[index], before)
  }
}

spec fn each_differs_from_another<T: Exact>(items: [T], before: fn(T, T) -> Bool) -> Bool {
  every item in items {
    any other in items { differ(item, other, before) }
  }
}

proof fn checks_leave_no_exposed_nan<T: Exact>(
  items: [T],
  before: fn(T, T) -> Bool,
  ranked: Ranking,
) {
  require ranked.ranks.size == items.size
  require if is_one_rank(ranked) {
    all_tie_with_previous(items, before, ranked.order)
      and all_tie_with_first(items, before, ranked.order)
  } else {
    each_differs_from_another(items, before)
  }

  claim not has_exposed_nan(items, before)

  // If all the items share a rank, the sort moved none, so its neighbors are the list's own.
  if is_one_rank(ranked) { rising_indexes_are_in_place(ranked.order) }
}

// So a check only has to find two items that disagree with their ranks.
proof fn disagreeing_is_going_wrong<T: Exact>(
  items: [T],
  before: fn(T, T) -> Bool,
  ranked: Ranking,
) {
  require ranked.ranks.size == items.size, are_ranks_by_neighbors(items, before, ranked)
  claim every first in 0..items.size {
    every second in 0..items.size {
      if disagree(items, before, ranked, first, second) {
        goes_wrong_in(items, before, ranked.order, first, second)
      }
    }
  }
}
