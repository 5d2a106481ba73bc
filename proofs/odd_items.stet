// Why one or two odd items can't put the others out of order. Each of the others is sorted at most
// three places from the next, so their ranks agree with the comparison all the way along.

part of chains

// Apart from the odd items, the ranks compare just as the items do.
spec fn are_ranks_without<T: Exact>(
  ranks: [Int],
  items: [T],
  before: fn(T, T) -> Bool,
  odd: [Int],
) -> Bool {
  ranks.size == items.size and every i in 0..items.size {
    every j in 0..items.size {
      odd.has(i) or odd.has(j) or (ranks[i] < ranks[j]) == before(items[i], items[j])
    }
  }
}

proof fn others_agree<T: Exact>(
  items: [T],
  before: fn(T, T) -> Bool,
  ranked: Ranking,
  odd: [Int],
  from: Int,
  to: Int,
) {
  require agree_nearby(items, before, ranked)
  require odd.size <= 2, is_valid_without(items, before, odd)
  require 0 <= from < to < items.size,
    not odd.has(ranked.order[from]),
    not odd.has(ranked.order[to])
  claim agree(items, before, ranked.ranks, ranked.order[from], ranked.order[to])
  decreases to

  if to - from > 3 {
    order = ranked.order
    link = if not odd.has(order[to - 1]) {
      to - 1
    } else if not odd.has(order[to - 2]) {
      to - 2
    } else {
      to - 3
    }

    // Three items can't all be odd, so one of them links `from` to `to`.
    prove not odd.has(order[link])
    others_agree(items, before, ranked, odd, from, link)
  }
}

proof fn others_have_their_ranks<T: Exact>(
  items: [T],
  before: fn(T, T) -> Bool,
  ranked: Ranking,
  odd: [Int],
) {
  require agree_nearby(items, before, ranked)
  require odd.size <= 2, is_valid_without(items, before, odd)
  claim are_ranks_without(ranked.ranks, items, before, odd)

  prove every i in 0..items.size {
    every j in 0..items.size {
      if not odd.has(i) and not odd.has(j) {
        (ranked.ranks[i] < ranked.ranks[j]) == before(items[i], items[j])
      }
    }
  } by {
    (p, q) = (ranked.order.find(i) else 0, ranked.order.find(j) else 0)
    if p != q {
      others_agree(items, before, ranked, odd, min(p, q), max(p, q))
    }
  }
}

proof fn others_are_in_order<T: Exact>(
  items: [T],
  before: fn(T, T) -> Bool,
  ranks: [Int],
  odd: [Int],
  strict: Bool,
  picks: [Int],
) {
  require are_ranks_without(ranks, items, before, odd), is_chain(ranks, strict, picks)
  claim is_in_order(items, before, strict, without(picks, odd))
}

proof fn others_are_sorted<T: Exact>(
  items: [T],
  before: fn(T, T) -> Bool,
  ranked: Ranking,
  odd: [Int],
) {
  require are_ranks_without(ranked.ranks, items, before, odd)
  claim is_stably_sorted(items, before, without(ranked.order, odd))
}

proof fn odd_items_spoil_no_chain<T: Exact>(
  items: [T],
  before: fn(T, T) -> Bool,
  ranked: Ranking,
  strict: Bool,
  kept: [Int],
) {
  require agree_nearby(items, before, ranked), is_chain(ranked.ranks, strict, kept)
  claim every odd: List<Int> {
    if odd.size <= 2 and is_valid_without(items, before, odd) {
      is_in_order(items, before, strict, without(kept, odd))
        and is_stably_sorted(items, before, without(ranked.order, odd))
    }
  } by {
    others_have_their_ranks(items, before, ranked, odd)
    others_are_in_order(items, before, ranked.ranks, odd, strict, kept)
  }
}

proof fn odd_items_spoil_no_pile<T: Exact>(
  items: [T],
  before: fn(T, T) -> Bool,
  ranked: Ranking,
  strict: Bool,
  dealt: [List<Int>],
) {
  require agree_nearby(items, before, ranked)
  require every pile in dealt { is_chain(ranked.ranks, strict, pile) }
  claim every odd: List<Int> {
    if odd.size <= 2 and is_valid_without(items, before, odd) {
      every pile in dealt { is_in_order(items, before, strict, without(pile, odd)) }
    }
  } by {
    others_have_their_ranks(items, before, ranked, odd)
  }
}

proof fn renumbering_keeps_others(picks: [Int], numbers: [Int], odd: [Int], odd_at: [Int]) {
  require every pick in picks { 0 <= pick < numbers.size }
  require every at, number in numbers { odd_at.has(at) == odd.has(number) }
  claim without(renumbered(picks, numbers), odd) == renumbered(without(picks, odd_at), numbers)
}

proof fn odd_items_spoil_no_plan<T: Exact>(
  items: [T],
  all: [T],
  compared: [T],
  before: fn(T, T) -> Bool,
  numbers: [Int],
  remaining: [Int],
  going: [Int],
  ranked: Ranking,
  strict: Bool,
  kept: [Int],
) {
  require agree_nearby(compared, before, ranked), compared.size == numbers.size, is_rising(numbers)
  require every at, number in numbers {
    0 <= number < all.size and not going.has(number) and identical(compared[at], all[number])
  }

  require remaining.size <= numbers.size, is_chain(ranked.ranks[..remaining.size], strict, kept)
  require every at, number in remaining {
    0 <= number < items.size and number == numbers[at] and identical(compared[at], items[number])
  }

  claim every odd: List<Int> {
    if odd.size <= 2 and is_valid_without(all, before, going + odd) {
      is_in_order(items, before, strict, without(renumbered(kept, remaining), odd))
        and is_stably_sorted(all, before, without(renumbered(ranked.order, numbers), odd))
    }
  } by {
    odd_at = odd.map(number => numbers.find(number) else -1)
    prove every at, number in numbers { odd_at.has(at) == odd.has(number) }
    prove every at, number in numbers { odd_at.has(at) == (going + odd).has(number) }
    prove is_valid_without(compared, before, odd_at)
    others_have_their_ranks(compared, before, ranked, odd_at)
    prove is_chain(ranked.ranks, strict, kept)
    others_are_in_order(compared, before, ranked.ranks, odd_at, strict, kept)
    others_are_sorted(compared, before, ranked, odd_at)
    renumbering_keeps_others(kept, remaining, odd, odd_at)
    renumbering_keeps_others(ranked.order, numbers, odd, odd_at)
    prove is_in_order(items, before, strict, renumbered(without(kept, odd_at), remaining))
    prove is_stably_sorted(all, before, renumbered(without(ranked.order, odd_at), numbers))
  }
}
