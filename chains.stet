// Finds the best subsequence of a list that's already in order, says where the other items belong,
// plans the steps that put them there, and splits a list into the fewest ordered piles.
//
// Items are always named by their index in the caller's list, so they're never copied.

pub module

must only panic explicitly

part plan, proofs/odd_items, proofs/plan

import ./index_lists { is_rising, lists_each_index, renumbered }
import ./lineups { Lineup }
import ./patience { are_disjoint, cover }
import ./ranking {
  Ranking, agree, agree_nearby, are_ranks_of, goes_wrong_at, has_exposed_nan, is_chain,
}
import ./search { ends_no_later, weight_at }
import ./steps { are_economical, carried_out }
import ./strays { reshelved }

pub type Stray = strays.Stray
pub type Conflict = search.Conflict
pub type BadComparison = ranking.BadComparison

pub data Chain {
  // The items that stay where they are, from first to last.
  kept: List<Int>,
  // Their total weight, or their number if no weights were given. It's too wide to overflow.
  weight: i128,
  // All the other items, in sorted order. Take them out, and put each in turn just before
  // kept[gap], or at the end if there's no such item. The list is then sorted.
  strays: List<Stray>,
  // Every item, as they stand once that's done. Equal items are in the order that they were given.
  sorted: List<Int>,
}

// There has to be one weight for each item.
pub data WrongWeightCount { items: Int, weights: Int }

WrongWeightCount is Shown {
  fn text(self) -> Text {
    "got {@weights.with_noun("weight", "weights")} for {@items.with_noun("item", "items")}"
  }
}

// A required index isn't in the list.
pub data NoSuchItem { index: Int }

NoSuchItem is Shown {
  fn text(self) -> Text { "item {@index} is required, but there's no such item" }
}

// Finds the longest subsequence that's in order, and says where the other items belong. It takes
// O(n log n) time.
//
// - `before(a, b)` says whether a sorts before b, as `a < b` does.
// - With `weights`, it finds the heaviest subsequence, and the longest of those if several tie.
// - `required` has the indexes of the items that must stay, in any order.
// - Equal items are in order, unless `strict` is true.
pub fn best<T>(
  items: [T],
  before: fn(T, T) -> Bool,
  weights: [Int]? = none,
  required: [Int] = [],
  strict: Bool = false,
) -> Chain fails Conflict | NoSuchItem | WrongWeightCount | BadComparison {
  spec is_valid_order = is_strict_weak_order(items, before)

  // The kept items are in order, and include the required ones.
  claim if is_valid_order and succeeds {
    is_in_order(items, before, strict, result.kept) and has_all(result.kept, required)
  }

  claim if succeeds { result.weight == total(weights, result.kept) }

  // No other such subsequence is heavier, or as heavy and longer, or ties and ends sooner.
  claim if is_valid_order and succeeds {
    every other: List<Int> {
      if is_in_order(items, before, strict, other) and has_all(other, required) {
        is_as_good(weights, result.kept, other)
      }
    }
  }

  // With no weights, none has fewer strays.
  claim if is_valid_order and succeeds and weights is none {
    every other: List<Int> {
      if is_in_order(items, before, strict, other) and has_all(other, required) {
        result.strays.size <= items.size - other.size
      }
    }
  }

  // Following the directions gives `sorted`, and no item is lost or doubled, even if the
  // comparison is nonsense.
  claim if succeeds {
    reshelved(result.kept, result.strays) == result.sorted
      and result.kept.size + result.strays.size == items.size
      and lists_each_index(result.sorted, items.size)
  }

  claim if is_valid_order and succeeds { is_stably_sorted(items, before, result.sorted) }

  // If just one or two items make the comparison invalid, the others are still in order.
  claim if succeeds {
    every odd: List<Int> {
      if odd.size <= 2 and is_valid_without(items, before, odd) {
        is_in_order(items, before, strict, without(result.kept, odd))
          and is_stably_sorted(items, before, without(result.sorted, odd))
      }
    }
  }

  // A conflict names the first two required items that are out of order.
  claim if is_valid_order and fails Conflict { first, second } {
    is_first_conflict(items, before, strict, required, first, second)
  }

  // Nobody is told of a conflict if their required items could all have stayed.
  claim if is_valid_order and fails Conflict(_) {
    every other: List<Int> {
      not (is_in_order(items, before, strict, other) and has_all(other, required))
    }
  }

  // It only fails in other ways if its arguments are wrong.
  claim if fails NoSuchItem { index } { required.has(index) and not 0 <= index < items.size }
  claim (fails WrongWeightCount) == (weights is some(given) and given.size != items.size)
  claim if fails BadComparison(_) { not is_valid_order }
  claim if fails BadComparison { first, second } { goes_wrong_at(items, before, first, second) }

  // A NaN is reported, unless another argument is wrong too.
  claim if has_exposed_nan(items, before) {
    (fails BadComparison) or (fails NoSuchItem) or (fails WrongWeightCount)
  }

  // A required index that isn't in the list is always reported, unless the weights are wrong too.
  claim (fails NoSuchItem)
    == (not (fails WrongWeightCount) and any index in required { not 0 <= index < items.size })

  check_weight_count(weights, items.size)
  is_required = mark(required, items.size)
  ranked = ranking.rank(items, before)
  task = search.Task { ranks: ranked.ranks, rank_count: items.size, weights, is_required, strict }
  search.Found { kept, weight } = search.best_chain(task)
  proof odd_items_spoil_no_chain(items, before, ranked, strict, kept)
  Chain { kept, weight, strays: strays.find(ranked, kept), sorted: ranked.order }
}

// Splits a list into the fewest subsequences that are each in order, and returns their indexes. It
// takes O(n log n) time. `before` and `strict` are as they are for `best`.
pub fn piles<T>(items: [T], before: fn(T, T) -> Bool, strict: Bool = false) -> List<List<Int>>
    fails BadComparison {
  spec is_valid_order = is_strict_weak_order(items, before)

  // Each item is in exactly one pile, and each pile is in order.
  claim if succeeds { cover(result, items.size) and are_disjoint(result) }
  claim if succeeds {
    every pile in result {
      pile.all_distinct(index => index) and every index in pile { 0 <= index < items.size }
    }
  }

  claim if is_valid_order {
    succeeds and every pile in result { is_in_order(items, before, strict, pile) }
  }

  claim if fails BadComparison { first, second } { goes_wrong_at(items, before, first, second) }
  claim if has_exposed_nan(items, before) { fails }

  // If just one or two items make the comparison invalid, the others are still in order.
  claim if succeeds {
    every odd: List<Int> {
      if odd.size <= 2 and is_valid_without(items, before, odd) {
        every pile in result { is_in_order(items, before, strict, without(pile, odd)) }
      }
    }
  }

  // No split has fewer piles.
  claim if is_valid_order and succeeds {
    every other: List<List<Int>> {
      if cover(other, items.size)
          and every pile in other { is_in_order(items, before, strict, pile) } {
        result.size <= other.size
      }
    }
  }

  // Each item is on the first pile that it may follow: every earlier pile already had an item that
  // it may not.
  claim if is_valid_order and succeeds {
    every j in 0..result.size {
      every i in 0..j {
        every index in result[j] {
          any blocker in result[i] {
            blocker < index and not may_follow(items[blocker], items[index], before, strict)
          }
        }
      }
    }
  }

  // No pile is empty, and they're listed by their first items.
  claim if succeeds {
    (every pile in result { pile.size > 0 }) and every j in 0..result.size {
      every i in 0..j { result[i][0] < result[j][0] }
    }
  }

  ranked = ranking.rank(items, before)
  dealt = patience.deal(ranked.ranks, strict)
  proof odd_items_spoil_no_pile(items, before, ranked, strict, dealt)
  dealt
}

fn check_weight_count(weights: [Int]?, item_count: Size) fails WrongWeightCount {
  if weights is some(given) and given.size != item_count {
    fail WrongWeightCount { items: item_count, weights: given.size }
  }
}

// Returns whether each of the items is picked.
fn mark(picks: [Int], item_count: Size) -> List<Bool> fails NoSuchItem {
  claim if succeeds {
    result.size == item_count
      and (every index in picks { 0 <= index < item_count and result[index] })
      and every index, is_picked in result { is_picked == picks.has(index) }
  }

  claim if fails NoSuchItem { index } { picks.has(index) and not 0 <= index < item_count }
  claim if fails NoSuchItem { index } {
    picks.first_where(pick => not 0 <= pick < item_count) == index
  }

  var is_picked = List.filled(item_count, false)
  for index in picks {
    if not 0 <= index < item_count { fail NoSuchItem { index } }
    is_picked[index] = true
  }

  is_picked
}

// The claims above are written in terms of these definitions, which are never compiled.

pub spec fn may_follow<T: Exact>(
  earlier: T,
  later: T,
  before: fn(T, T) -> Bool,
  strict: Bool,
) -> Bool {
  if strict { before(earlier, later) } else { not before(later, earlier) }
}

// The picks are the indexes of a subsequence, and each of its items may follow all the earlier
// ones.
pub spec fn is_in_order<T: Exact>(
  items: [T],
  before: fn(T, T) -> Bool,
  strict: Bool,
  picks: [Int],
) -> Bool {
  (every pick in picks { 0 <= pick < items.size }) and every j in 0..picks.size {
    every i in 0..j {
      picks[i] < picks[j] and may_follow(items[picks[i]], items[picks[j]], before, strict)
    }
  }
}

pub spec fn has_all(picks: [Int], required: [Int]) -> Bool {
  every index in required { picks.has(index) }
}

pub spec fn without(picks: [Int], left_out: [Int]) -> List<Int> {
  picks.filter(pick => not left_out.has(pick))
}

// The comparison would be a strict weak order if the items at these indexes were left out.
pub spec fn is_valid_without<T: Exact>(
  items: [T],
  before: fn(T, T) -> Bool,
  left_out: [Int],
) -> Bool {
  every i, a in items {
    every j, b in items {
      every k, c in items {
        left_out.has(i)
          or left_out.has(j)
          or left_out.has(k)
          or (not (before(a, b) and before(b, a))
            and (not before(a, c) or before(a, b) or before(b, c)))
      }
    }
  }
}

pub spec fn total(weights: [Int]?, picks: [Int]) -> Int {
  if weights is some(given) { picks.sum(pick => given.get(pick) else 0) } else { picks.size }
}

// The picks are heavier, or as heavy and longer, or tie with the others and end no later.
pub spec fn is_as_good(weights: [Int]?, picks: [Int], other: [Int]) -> Bool {
  if total(weights, picks) != total(weights, other) {
    return total(weights, picks) > total(weights, other)
  }

  if picks.size != other.size { return picks.size > other.size }
  ends_no_later(picks, other)
}

// The two are required but out of order, and no required item stands between them. The required
// items ahead of the second are all in order.
pub spec fn is_first_conflict<T: Exact>(
  items: [T],
  before: fn(T, T) -> Bool,
  strict: Bool,
  required: [Int],
  first: Int,
  second: Int,
) -> Bool {
  required.has(first)
    and required.has(second)
    and 0 <= first < second < items.size
    and not may_follow(items[first], items[second], before, strict)
    and (every index in required { 0 <= index < items.size and not first < index < second })
    and every later in required {
      every earlier in required {
        if earlier < later < second { may_follow(items[earlier], items[later], before, strict) }
      }
    }
}

// No item comes before one to its left, and equal items are in the order that they were given.
pub spec fn is_stably_sorted<T: Exact>(
  items: [T],
  before: fn(T, T) -> Bool,
  indexes: [Int],
) -> Bool {
  (every index in indexes { 0 <= index < items.size }) and every j in 0..indexes.size {
    every i in 0..j {
      (left, right) = (items[indexes[i]], items[indexes[j]])
      not before(right, left) and (before(left, right) or indexes[i] < indexes[j])
    }
  }
}
