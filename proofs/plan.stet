// Why the search's answer for the remaining items is also right in their original numbers. Those
// rise with the indexes that the search uses, so chains of the one match chains of the other.

part of chains

// The task that `best_of_remaining` gives to the search.
spec fn task_for(
  lineup: Lineup,
  ranked: Ranking,
  weights: [Int]?,
  is_required: [Bool],
  strict: Bool,
) -> search.Task {
  search.Task {
    ranks: ranked.ranks.first_items(lineup.remaining.size),
    rank_count: lineup.numbers.size,
    weights: weights.map(given => lineup.remaining.map(number => given.get(number) else 0)),
    is_required: lineup.remaining.map(number => is_required.get(number) else false),
    strict,
  }
}

// What the search claims of the chain that it finds.
spec fn is_best_for(task: search.Task, kept: [Int]) -> Bool {
  task.allows(kept)
    and (every picks: List<Int> {
      if task.allows(picks) { task.is_no_better(picks, task.total(kept), kept.size) }
    })
    and every picks: List<Int> {
      if task.allows(picks) and task.total(picks) == task.total(kept) and picks.size == kept.size {
        ends_no_later(kept, picks)
      }
    }
}

// The task has the weights and the required items of the shelf without those that are going.
spec fn is_task_for(
  task: search.Task,
  remaining: [Int],
  item_count: Int,
  weights: [Int]?,
  required: [Int],
  going: [Int],
) -> Bool {
  task.is_valid()
    and task.ranks.size == remaining.size
    and is_rising(remaining)
    and (every number in remaining { 0 <= number < item_count and not going.has(number) })
    and (every number in 0..item_count { going.has(number) or remaining.has(number) })
    and has_all(remaining, required)
    and (weights is none) == (task.weights is none)
    and every at, number in remaining {
      task.is_required[at] == required.has(number)
        and weight_at(task.weights, at) == weight_at(weights, number)
    }
}

spec fn has_ranks_for<T: Exact>(
  task: search.Task,
  remaining: [Int],
  items: [T],
  before: fn(T, T) -> Bool,
) -> Bool {
  task.ranks.size == remaining.size
    and (every number in remaining { 0 <= number < items.size })
    and every i, a in remaining {
      every j, b in remaining {
        (task.ranks[i] < task.ranks[j]) == before(items[a], items[b])
      }
    }
}

proof fn renumbered_chain_is_allowed<T: Exact>(
  task: search.Task,
  remaining: [Int],
  items: [T],
  before: fn(T, T) -> Bool,
  weights: [Int]?,
  required: [Int],
  going: [Int],
  picks: [Int],
) {
  require is_task_for(task, remaining, items.size, weights, required, going), task.allows(picks)
  claim has_all(renumbered(picks, remaining), required)
    and has_none(renumbered(picks, remaining), going)
  claim total(weights, renumbered(picks, remaining)) == task.total(picks)
  claim if has_ranks_for(task, remaining, items, before) {
    is_in_order(items, before, task.strict, renumbered(picks, remaining))
  }

  totals_agree(task, remaining, weights, picks)
}

proof fn totals_agree(task: search.Task, remaining: [Int], weights: [Int]?, picks: [Int]) {
  require every pick in picks { 0 <= pick < remaining.size }
  require every at, number in remaining {
    weight_at(task.weights, at) == weight_at(weights, number)
  }

  claim total(weights, renumbered(picks, remaining)) == task.total(picks)

  if picks.size > 0 {
    rest = picks[..picks.size - 1]
    totals_agree(task, remaining, weights, rest)
  }
}

spec fn indexes_in(remaining: [Int], numbers: [Int]) -> List<Int> {
  numbers.map(number => remaining.find(number) else 0)
}

proof fn every_chain_is_renumbered<T: Exact>(
  task: search.Task,
  remaining: [Int],
  items: [T],
  before: fn(T, T) -> Bool,
  weights: [Int]?,
  required: [Int],
  going: [Int],
  other: [Int],
) {
  require is_task_for(task, remaining, items.size, weights, required, going),
    has_ranks_for(task, remaining, items, before)
  require is_in_order(items, before, task.strict, other),
    has_all(other, required),
    has_none(other, going)
  claim task.allows(indexes_in(remaining, other))
  claim renumbered(indexes_in(remaining, other), remaining) == other

  picks = indexes_in(remaining, other)
  prove picks.size == other.size
    and every at, pick in picks { 0 <= pick < remaining.size and remaining[pick] == other[at] }
}

proof fn renumbering_keeps_ties(remaining: [Int], picks: [Int], other: [Int]) {
  require is_rising(remaining), ends_no_later(picks, other)
  require every pick in picks { 0 <= pick < remaining.size }
  require every pick in other { 0 <= pick < remaining.size }
  claim ends_no_later(renumbered(picks, remaining), renumbered(other, remaining))

  if picks.size > 0 and other.size > 0 and picks[picks.size - 1] == other[other.size - 1] {
    renumbering_keeps_ties(remaining, picks[..picks.size - 1], other[..other.size - 1])
  }
}

proof fn renumbered_chain_is_best<T: Exact>(
  task: search.Task,
  remaining: [Int],
  items: [T],
  before: fn(T, T) -> Bool,
  weights: [Int]?,
  required: [Int],
  going: [Int],
  kept: [Int],
) {
  require is_task_for(task, remaining, items.size, weights, required, going),
    has_ranks_for(task, remaining, items, before)
  require is_best_for(task, kept)
  claim every other: List<Int> {
    if is_in_order(items, before, task.strict, other)
        and has_all(other, required)
        and has_none(other, going) {
      is_as_good(weights, renumbered(kept, remaining), other)
    }
  } by {
    picks = indexes_in(remaining, other)
    every_chain_is_renumbered(task, remaining, items, before, weights, required, going, other)
    totals_agree(task, remaining, weights, picks)
    prove task.is_no_better(picks, task.total(kept), kept.size)
    if task.total(picks) == task.total(kept) and picks.size == kept.size {
      renumbering_keeps_ties(remaining, kept, picks)
    }
  }
}

proof fn renumbered_conflict_is_first<T: Exact>(
  task: search.Task,
  remaining: [Int],
  items: [T],
  before: fn(T, T) -> Bool,
  weights: [Int]?,
  required: [Int],
  going: [Int],
  first: Int,
  second: Int,
) {
  require is_task_for(task, remaining, items.size, weights, required, going),
    has_ranks_for(task, remaining, items, before)
  require task.is_first_conflict(first, second)
  claim is_first_conflict(items, before, task.strict, required, remaining[first], remaining[second])
}

proof fn numbers_are_those_that_stay(numbers: [Int], count: Int, going: [Int], arrival_count: Int) {
  require count >= 0, arrival_count >= 0, every number in going { number < count }
  require numbers == remaining_numbers(count, going) + range_list(count, count + arrival_count)
  claim is_rising(numbers)
  claim every item: Int {
    numbers.has(item) == (0 <= item < count + arrival_count and not going.has(item))
  }

  prove every item in count..count + arrival_count {
    numbers[remaining_numbers(count, going).size + item - count] == item
  }
}

// The lineup has the shelf items that aren't going, and then the arrivals.
proof fn lineup_has_all_that_stays<T: Exact>(
  lineup: Lineup,
  items: [T],
  arrivals: [T],
  required: [Int],
  going: [Int],
) {
  require lineup.is_going.size == items.size
  require lineup.numbers.size == lineup.remaining.size + arrivals.size
  require every index, goes in lineup.is_going { goes == going.has(index) }
  require every number in going { number < items.size }
  require every index in required { 0 <= index < items.size and not going.has(index) }

  spec all = items + arrivals
  spec compared = picked(items, lineup.remaining) + arrivals

  claim lineup.remaining == remaining_numbers(items.size, going)
  claim has_all(lineup.remaining, required)
  claim every item: Int {
    lineup.numbers.has(item) == (0 <= item < all.size and not going.has(item))
  }

  claim every at, number in lineup.numbers {
    0 <= number < all.size and identical(compared[at], all[number])
  }

  numbers_are_those_that_stay(lineup.numbers, items.size, going, arrivals.size)
}

// The final order has each item of the lineup once, and is sorted if the ranks are right.
proof fn order_carries_over<T: Exact>(
  lineup: Lineup,
  ranked: Ranking,
  all: [T],
  compared: [T],
  before: fn(T, T) -> Bool,
) {
  require ranked.ranks.size == lineup.numbers.size, compared.size == lineup.numbers.size
  require every at, number in lineup.numbers {
    0 <= number < all.size and identical(compared[at], all[number])
  }

  spec sorted = renumbered(ranked.order, lineup.numbers)
  claim sorted.all_distinct(item => item)
  claim every item: Int { sorted.has(item) == lineup.numbers.has(item) }
  claim if are_ranks_of(ranked.ranks, compared, before) { is_stably_sorted(all, before, sorted) }
}

// The search is asked about the remaining items, so its first conflict is the shelf's.
proof fn task_matches_the_shelf<T: Exact>(
  lineup: Lineup,
  ranked: Ranking,
  items: [T],
  compared: [T],
  before: fn(T, T) -> Bool,
  weights: [Int]?,
  required: [Int],
  is_required: [Bool],
  going: [Int],
  strict: Bool,
) {
  spec remaining = lineup.remaining
  spec task = task_for(lineup, ranked, weights, is_required, strict)

  require ranked.ranks.size == lineup.numbers.size, compared.size == lineup.numbers.size
  require remaining == remaining_numbers(items.size, going), has_all(remaining, required)
  require every at, number in remaining { identical(compared[at], items[number]) }
  require weights is none or weights?.size == items.size
  require is_required.size == items.size,
    every index, stays in is_required { stays == required.has(index) }

  claim is_task_for(task, remaining, items.size, weights, required, going)
  claim if are_ranks_of(ranked.ranks, compared, before) {
    has_ranks_for(task, remaining, items, before)
  }

  claim every i, first in remaining {
    every j, second in remaining {
      if has_ranks_for(task, remaining, items, before) and task.is_first_conflict(i, j) {
        is_first_conflict(items, before, strict, required, first, second)
      }
    }
  } by {
    renumbered_conflict_is_first(task, remaining, items, before, weights, required, going, i, j)
  }
}

// The search's chain has the required items and none that are going, and is the best if the ranks
// are right.
proof fn chain_carries_over<T: Exact>(
  task: search.Task,
  lineup: Lineup,
  items: [T],
  before: fn(T, T) -> Bool,
  weights: [Int]?,
  required: [Int],
  going: [Int],
  kept: [Int],
) {
  spec remaining = lineup.remaining
  spec numbers = renumbered(kept, lineup.numbers)

  require is_task_for(task, remaining, items.size, weights, required, going),
    is_best_for(task, kept)

  claim numbers == renumbered(kept, remaining)
  claim has_all(numbers, required) and has_none(numbers, going)
  claim total(weights, numbers) == task.total(kept)
  claim if has_ranks_for(task, remaining, items, before) {
    is_in_order(items, before, task.strict, numbers) and every other: List<Int> {
      if is_in_order(items, before, task.strict, other)
          and has_all(other, required)
          and has_none(other, going) {
        is_as_good(weights, numbers, other)
      }
    }
  }

  renumbered_chain_is_allowed(task, remaining, items, before, weights, required, going, kept)
  if has_ranks_for(task, remaining, items, before) {
    renumbered_chain_is_best(task, remaining, items, before, weights, required, going, kept)
  }
}
