// Checks the caller's comparison against a ranking, and says what it means for one to go wrong.
// Checking every pair would take quadratic time, so each item is only checked against a few others.

part of ranking

// The comparison contradicted itself. It sorted the item at index `first` ahead of the one at
// `second`, but its answers about those two don't agree with its answers about the others.
pub data BadComparison { first: Int, second: Int }

BadComparison is Shown {
  fn text(self) -> Text {
    "the comparison is inconsistent about items {@first} and {@second} (is it <=, or is there a NaN?)"
  }
}

// Checks each item against the first item of its own rank, and the first of a neighboring rank.
// Those can be any distance away, so this sees past a run of ties. `check_nearby` would miss
// [3, NaN, NaN, NaN, 1], in which each item ties with the three ahead of it.
fn check_firsts_of_ranks<T>(items: [T], before: fn(T, T) -> Bool, ranked: Ranking)
    fails BadComparison {
  require ranked.ranks.size == items.size
  claim if fails BadComparison { first, second } { disagree(items, before, ranked, first, second) }

  // Either every item ties with the first, or each differs from some other.
  claim if succeeds and is_one_rank(ranked) { all_tie_with_first(items, before, ranked.order) }
  claim if succeeds and not is_one_rank(ranked) { each_differs_from_another(items, before) }

  Ranking { order, ranks } = ranked
  var peer = order.first() else return

  // The lowest rank is checked against the next one up, and each of the others against the one
  // below.
  var neighbor = order.first_where(index => ranks[index] != ranks[peer])
  for at, index in order {
    invariant 0 <= peer < items.size
    invariant any k in 0..max(at, 1) { order[k] == peer }
    invariant if neighbor is some(other) { order.has(other) }
    invariant if neighbor is some(other) { 0 <= other < items.size and ranks[other] != ranks[peer] }
    invariant (neighbor is none) == is_one_rank(ranked)
    invariant if neighbor is none { peer == order[0] }
    invariant if neighbor is none {
      every k in 0..at {
        order[k] == peer or not differ(items[peer], items[order[k]], before)
      }
    }

    invariant if neighbor is not none {
      every k in 0..at {
        any other in items { differ(items[order[k]], other, before) }
      }
    }

    if ranks[index] != ranks[peer] {
      neighbor = peer
      peer = index
    } else if index != peer {
      check_pair(items, before, peer, index, is_lower: false)
    }

    if neighbor is some(other) {
      (first, second) = if ranks[other] < ranks[index] { (other, index) } else { (index, other) }
      check_pair(items, before, first, second, is_lower: true)
    }
  }
}

// Checks each item against those sorted two and three places ahead of it. With up to two odd items,
// that links each of the others to the next, and a comparison that's valid on them carries the
// order along those links. `check_firsts_of_ranks` would miss (900, 1), (NaN, 2), (100, 3) compared
// a part at a time, in which the NaN gets a rank between the other two by its second part.
fn check_nearby<T>(items: [T], before: fn(T, T) -> Bool, ranked: Ranking) fails BadComparison {
  require ranked.ranks.size == items.size
  claim if fails BadComparison { first, second } { disagree(items, before, ranked, first, second) }
  claim if succeeds {
    every to in 0..items.size {
      every from in max(to - 3, 0)..to - 1 {
        agree(items, before, ranked.ranks, ranked.order[from], ranked.order[to])
      }
    }
  }

  Ranking { order, ranks } = ranked
  for to, second in order {
    for from in max(to - 3, 0)..to - 1 {
      first = order[from]
      check_pair(items, before, first, second, is_lower: ranks[first] < ranks[second])
    }
  }
}

// Refuses the comparison unless these two items agree with their ranks: `first` has to come before
// `second` if its rank is lower, and otherwise they have to tie.
fn check_pair<T>(items: [T], before: fn(T, T) -> Bool, first: Int, second: Int, is_lower: Bool)
    fails BadComparison {
  require 0 <= first < items.size and 0 <= second < items.size

  is_consistent = if is_lower {
    before(items[first], items[second])
  } else {
    not before(items[first], items[second]) and not before(items[second], items[first])
  }

  if not is_consistent { fail BadComparison { first, second } }
}

// Sorting by the comparison puts item `first` ahead of item `second`, and yet its answers about
// those two deny it, or differ from what its answers about the items in between add up to.
pub spec fn goes_wrong_at<T>(
  items: [T],
  before: fn(T, T) -> Bool,
  first: Int,
  second: Int,
) -> Bool {
  goes_wrong_in(items, before, items.sorted_indexes(before), first, second)
}

pub spec fn goes_wrong_in<T: Exact>(
  items: [T],
  before: fn(T, T) -> Bool,
  order: [Int],
  first: Int,
  second: Int,
) -> Bool {
  from = order.find(first) else return false
  to = order.find(second) else return false
  if not (from < to and 0 <= first < items.size and 0 <= second < items.size) { return false }

  is_below = before(items[first], items[second])
  before(items[second], items[first])
    or (not is_below and second < first)
    or is_below != rises_between(items, before, order, from, to)
}

// Some item from place `from` of the order up to place `to` comes before the next one.
pub spec fn rises_between<T: Exact>(
  items: [T],
  before: fn(T, T) -> Bool,
  order: [Int],
  from: Int,
  to: Int,
) -> Bool {
  (every index in order { 0 <= index < items.size }) and any at in 1..order.size {
    from < at <= to and before(items[order[at - 1]], items[order[at]])
  }
}

pub spec fn differ<T: Exact>(a: T, b: T, before: fn(T, T) -> Bool) -> Bool {
  before(a, b) or before(b, a)
}

// Item `first` comes before item `second` if its rank is lower, and otherwise they tie.
pub spec fn agree<T: Exact>(
  items: [T],
  before: fn(T, T) -> Bool,
  ranks: [Int],
  first: Int,
  second: Int,
) -> Bool {
  ranks.size == items.size
    and 0 <= first < items.size
    and 0 <= second < items.size
    and if ranks[first] < ranks[second] {
      before(items[first], items[second])
    } else {
      not differ(items[first], items[second], before)
    }
}

// Each item agrees with the three that are sorted just ahead of it.
pub spec fn agree_nearby<T: Exact>(items: [T], before: fn(T, T) -> Bool, ranked: Ranking) -> Bool {
  ranked.ranks.size == items.size and every to in 0..ranked.order.size {
    every from in max(to - 3, 0)..to {
      agree(items, before, ranked.ranks, ranked.order[from], ranked.order[to])
    }
  }
}

// One item ties with all the others, as a NaN does, and yet some item differs from its neighbor or
// from the first. Finding any two items that differ would take quadratic time, since they could be
// the only numbers in a list of NaNs.
pub spec fn has_exposed_nan<T: Exact>(items: [T], before: fn(T, T) -> Bool) -> Bool {
  (any nan in items {
    every item in items { not differ(nan, item, before) }
  })
    and any at in 1..items.size {
      differ(items[at - 1], items[at], before) or differ(items[0], items[at], before)
    }
}
