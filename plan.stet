// Turns the best chain into a work plan, with the positions that a person at the shelf would see.
//
// The leavers are the items that the caller lists. Those and the ones that the range shuts out are
// "going", and the shelf's other items are "remaining".

part of chains

pub type Step = steps.Step

pub data Plan {
  // The items that no step touches, from first to last.
  kept: List<Int>,
  // Their total weight, or their number if no weights were given.
  weight: i128,
  // The final order, which has everything that isn't taken off. Equal items are in the order of
  // their numbers.
  sorted: List<Int>,
  // The take-offs from left to right, then the moves and then the arrivals, both in sorted order.
  steps: List<Step>,
}

// A leaver's index isn't on the shelf.
pub data NoSuchLeaver { index: Int }

NoSuchLeaver is Shown {
  fn text(self) -> Text { "item {@index} is leaving, but isn't on the shelf" }
}

// An item can't both stay and go.
pub data RequiredLeaver { index: Int }

RequiredLeaver is Shown {
  fn text(self) -> Text { "item {@index} is both required and leaving" }
}

// The highest label sorts before the lowest, which would empty the shelf.
pub data SwappedRange {}

SwappedRange is Shown {
  fn text(self) -> Text {
    "the highest label sorts before the lowest (are they swapped?)"
  }
}

// Returns the steps that sort a shelf, and don't touch the items that `best` would keep of those
// that remain on it. It takes O(n log n) time.
//
// - `leavers` has the indexes of the items that must go, in any order. They're never compared.
// - `arrivals` has new items, which are numbered from `items.size` up. They don't affect what's
//   kept.
// - `lowest` and `highest` are the ends of the shelf's range. A shelf item that sorts before the
//   one or after the other is taken off too, unless it's required. One that equals a label is
//   inside, even if `before` is <=.
// - The other arguments are as they are for `best`, so the items taken off have weights too.
pub fn plan<T>(
  items: [T],
  before: fn(T, T) -> Bool,
  weights: [Int]? = none,
  required: [Int] = [],
  strict: Bool = false,
  leavers: [Int] = [],
  arrivals: [T] = [],
  lowest: read T? = none,
  highest: read T? = none,
) -> Plan
    fails Conflict | NoSuchItem | NoSuchLeaver | RequiredLeaver | WrongWeightCount | BadComparison | SwappedRange {
  spec all = items + arrivals
  spec going = leavers + shut_out(items, before, required, lowest, highest)
  spec compared = picked(items, remaining_numbers(items.size, going)) + arrivals
  spec is_valid_order = is_strict_weak_order(compared, before)
  spec is_swapped =
    lowest is some(low) and highest is some(high) and before(high, low) and not before(low, high)
  spec are_lists_valid = (weights is none or weights?.size == items.size)
    and (every index in required { 0 <= index < items.size and not leavers.has(index) })
    and every index in leavers { 0 <= index < items.size }
  spec are_arguments_valid = are_lists_valid and not is_swapped

  // Each item is where its step says, and the steps end with the final order. That has the arrivals
  // and all that isn't going, once each, even if the comparison is nonsense.
  claim if succeeds {
    carried_out(range_list(0, items.size), result.steps) == some(result.sorted)
  }

  claim if succeeds {
    result.sorted.all_distinct(item => item) and every item: Int {
      result.sorted.has(item) == (0 <= item < all.size and not going.has(item))
    }
  }

  claim if is_valid_order and succeeds { is_stably_sorted(all, before, result.sorted) }

  // An item from one label up to the other stays, and labels that are in order aren't called
  // swapped. Both include equals, however the comparison answers for those.
  claim if succeeds {
    every index, item in items {
      if is_within(item, before, lowest, highest) { result.sorted.has(index) or leavers.has(index) }
    }
  }

  claim if fails SwappedRange(_) {
    lowest is some(low) and highest is some(high) and not is_at_most(low, high, before)
  }

  // With neither label, all that's claimed here is about the leavers alone.
  claim if lowest is none and highest is none { going == leavers and not (fails SwappedRange) }

  // No item has two steps, no step does nothing, and none touches a kept or required item.
  claim if succeeds {
    are_economical(result.steps) and has_all(result.kept, required)
  }

  claim if succeeds {
    every step in result.steps { not result.kept.has(step.item()) }
  }

  // The kept items are in order, and none of them is going or arriving.
  claim if is_valid_order and succeeds {
    is_in_order(items, before, strict, result.kept) and has_none(result.kept, going)
  }

  claim if succeeds { result.weight == total(weights, result.kept) }

  // No other chain of what remains is heavier, or as heavy and longer, or ties and ends sooner.
  claim if is_valid_order and succeeds {
    every other: List<Int> {
      if is_in_order(items, before, strict, other)
          and has_all(other, required)
          and has_none(other, going) {
        is_as_good(weights, result.kept, other)
      }
    }
  }

  // If just one or two items make the comparison invalid, the others are still in order.
  claim if succeeds {
    every odd: List<Int> {
      if odd.size <= 2 and is_valid_without(all, before, going + odd) {
        is_in_order(items, before, strict, without(result.kept, odd))
          and is_stably_sorted(all, before, without(result.sorted, odd))
      }
    }
  }

  // A conflict names the first two required items that are out of order.
  claim if is_valid_order and fails Conflict { first, second } {
    is_first_conflict(items, before, strict, required, first, second)
  }

  // Each wrong argument is reported, unless one that's listed above it is wrong too.
  claim (fails WrongWeightCount) == (weights is some(given) and given.size != items.size)
  claim (fails NoSuchItem)
    == (not (fails WrongWeightCount) and any index in required { not 0 <= index < items.size })
  claim (fails NoSuchLeaver)
    == (not (fails WrongWeightCount)
      and not (fails NoSuchItem)
      and any index in leavers { not 0 <= index < items.size })
  claim (fails SwappedRange) == (are_lists_valid and is_swapped)
  claim are_arguments_valid == (succeeds or (fails BadComparison) or (fails Conflict))

  claim if fails NoSuchItem { index } { required.has(index) and not 0 <= index < items.size }
  claim if fails NoSuchLeaver { index } {
    leavers.first_where(leaver => not 0 <= leaver < items.size) == index
  }

  claim if fails RequiredLeaver { index } {
    required.has(index)
      and leavers.has(index)
      and every other in leavers { other >= index or not required.has(other) }
  }

  // The comparison is checked as `best` checks it, on the remaining items and then the arrivals.
  claim if fails BadComparison(_) { not is_valid_order }
  claim if are_arguments_valid and has_exposed_nan(compared, before) { fails BadComparison }
  claim if fails BadComparison { first, second } {
    first != second
      and every item in [first, second] { 0 <= item < all.size and not going.has(item) }
  }

  // Check the arguments, in the order that their failures are reported.
  check_weight_count(weights, items.size)
  is_required = mark(required, items.size)
  is_leaver = mark_leavers(leavers, is_required)
  check_labels(before, lowest, highest)

  // Decide what's going, and line up everything else.
  is_going = mark_going(is_leaver, items, before, is_required, lowest, highest)
  lineup = Lineup.new(is_going, arrivals.size)
  proof lineup_has_all_that_stays(lineup, items, arrivals, required, going)

  // Sort the lineup.
  ranked = rank_lineup(lineup, items, arrivals, before)
  proof order_carries_over(lineup, ranked, all, compared, before)

  // Choose the items to keep.
  spec task = task_for(lineup, ranked, weights, is_required, strict)
  proof task_matches_the_shelf(
    lineup, ranked, items, compared, before, weights, required, is_required, going, strict,
  )
  search.Found { kept, weight } = best_of_remaining(lineup, ranked, weights, is_required, strict)
  proof chain_carries_over(task, lineup, items, before, weights, required, going, kept)
  proof odd_items_spoil_no_plan(
    items, all, compared, before, lineup.numbers, lineup.remaining, going, ranked, strict, kept,
  )

  // Go back to the caller's numbers, and work out the steps.
  sorted = lineup.numbers_at(ranked.order)
  Plan {
    kept: lineup.numbers_at(kept),
    weight,
    sorted,
    steps: steps.list(lineup, ranked, kept, sorted),
  }
}

// Returns whether each of the items is a leaver.
fn mark_leavers(leavers: [Int], is_required: [Bool]) -> List<Bool>
    fails NoSuchLeaver | RequiredLeaver {
  spec count = is_required.size

  claim if succeeds { result.size == is_required.size }
  claim if succeeds {
    every index, is_leaver in result { is_leaver == leavers.has(index) }
  }

  claim succeeds == every index in leavers { 0 <= index < count and not is_required[index] }
  claim (fails NoSuchLeaver) == any index in leavers { not 0 <= index < count }
  claim if fails NoSuchLeaver { index } {
    leavers.first_where(leaver => not 0 <= leaver < count) == index
  }

  claim if fails RequiredLeaver { index } {
    leavers.has(index)
      and is_required[index]
      and every other in leavers { other >= index or not is_required[other] }
  }

  is_leaver = mark(leavers, is_required.size) catch NoSuchItem { index } {
    fail NoSuchLeaver { index }
  }

  if leavers.filter(index => is_required[index]).min() is some(index) {
    fail RequiredLeaver { index }
  }

  is_leaver
}

fn check_labels<T>(before: fn(T, T) -> Bool, lowest: read T?, highest: read T?) fails SwappedRange {
  if lowest is some(low) and highest is some(high) and is_below(high, low, before) {
    fail SwappedRange {}
  }
}

// Returns whether each of the items is going: it's a leaver, or is outside the range and isn't
// required.
fn mark_going<T>(
  take is_leaver: List<Bool>,
  items: [T],
  before: fn(T, T) -> Bool,
  is_required: [Bool],
  lowest: read T?,
  highest: read T?,
) -> List<Bool> {
  require is_leaver.size == items.size and is_required.size == items.size
  claim result.size == items.size

  // This doesn't mention `before`, so it's known even of a comparison that has effects.
  claim every index, stays in is_required {
    if stays { result[index] == is_leaver[index] }
  }

  claim every index, item in items {
    result[index]
      == (is_leaver[index]
        or (not is_required[index] and is_outside(item, before, lowest, highest)))
  }

  var is_going = is_leaver
  for index, item in items {
    // A leaver mustn't be compared, since its label may be unreadable.
    if is_going[index] or is_required[index] { continue }
    is_going[index] = (lowest is some(low) and is_below(item, low, before))
      or (highest is some(high) and is_below(high, item, before))
  }

  is_going
}

// The labels aren't part of the check on the comparison, so <= isn't refused at one. Two things
// that each sort before the other count as equal instead.
fn is_below<T>(a: T, b: T, before: fn(T, T) -> Bool) -> Bool { before(a, b) and not before(b, a) }

// Ranks the items of the lineup, without copying any.
fn rank_lineup<T>(lineup: Lineup, items: [T], arrivals: [T], before: fn(T, T) -> Bool) -> Ranking
    fails BadComparison {
  require lineup.is_going.size == items.size
  proved require lineup.numbers.size == lineup.remaining.size + arrivals.size
  spec compared = picked(items, lineup.remaining) + arrivals

  claim if is_strict_weak_order(compared, before) {
    succeeds and are_ranks_of(result.ranks, compared, before)
  }

  claim if has_exposed_nan(compared, before) { fails }
  claim if succeeds { agree_nearby(compared, before, result) }
  claim if fails BadComparison { first, second } {
    first != second and lineup.numbers.has(first) and lineup.numbers.has(second)
  }

  claim if succeeds { result.ranks.size == lineup.numbers.size }

  var borrowed = List<read T>()
  for at, number in lineup.remaining {
    invariant identical(borrowed, compared[..at])

    borrowed.push(items[number])
  }

  for at, arrival in arrivals {
    invariant identical(borrowed, compared[..lineup.remaining.size + at])

    borrowed.push(arrival)
  }

  prove identical(borrowed, compared)
  rank_or_blame_by_number(borrowed, lineup, before)
}

// Ranks the items as `best` does, but a refusal names its two by their numbers. It's apart from
// `rank_lineup` so that its claim can be about the very list that's sorted.
fn rank_or_blame_by_number<T>(items: [T], lineup: Lineup, before: fn(T, T) -> Bool) -> Ranking
    fails BadComparison {
  proved require lineup.numbers.size == items.size
  spec numbers = lineup.numbers

  claim if succeeds { result.ranks.size == items.size }
  claim if fails BadComparison { first, second } {
    any i in 0..numbers.size {
      any j in 0..numbers.size {
        numbers[i] == first and numbers[j] == second and goes_wrong_at(items, before, i, j)
      }
    }
  }

  ranking.rank(items, before) catch BadComparison { first, second } {
    fail BadComparison { first: lineup.number_at(first), second: lineup.number_at(second) }
  }
}

// Finds the best chain of the remaining items, as indexes into the lineup. A conflict names its two
// by their numbers.
fn best_of_remaining(
  lineup: Lineup,
  ranked: Ranking,
  weights: [Int]?,
  is_required: [Bool],
  strict: Bool,
) -> search.Found fails Conflict {
  proved require ranked.ranks.size == lineup.numbers.size
  proved require is_required.size == lineup.is_going.size
  proved require weights is none or weights?.size == lineup.is_going.size
  spec task = task_for(lineup, ranked, weights, is_required, strict)

  claim if succeeds {
    is_best_for(task, result.kept) and result.weight == task.total(result.kept)
  }

  // The lemmas about `task` mention the comparison, so this is for one that has effects.
  claim if succeeds {
    every number in lineup.remaining {
      if is_required[number] { renumbered(result.kept, lineup.numbers).has(number) }
    }
  }

  claim if fails Conflict { first, second } {
    any i, a in lineup.remaining {
      any j, b in lineup.remaining { a == first and b == second and task.is_first_conflict(i, j) }
    }
  }

  remaining_weights = weights.map(given => lineup.remaining.map(number => given[number]))
  remaining_required = lineup.remaining.map(number => is_required[number])
  remaining_task = search.Task {
    ranks: ranked.ranks[..lineup.remaining.size],
    rank_count: lineup.numbers.size,
    weights: remaining_weights,
    is_required: remaining_required,
    strict,
  }

  prove identical(remaining_task, task)
  search.best_chain(remaining_task) catch Conflict { first, second } {
    fail Conflict { first: lineup.number_at(first), second: lineup.number_at(second) }
  }
}

// Two items are equal if the answer is the same both ways: no under <, and yes under <=.
pub spec fn is_at_most<T: Exact>(a: T, b: T, before: fn(T, T) -> Bool) -> Bool {
  before(a, b) or before(a, b) == before(b, a)
}

// This is the opposite of `is_outside`, and is kept apart on purpose. That one restates the rule
// that the code follows, so it would share a mistake in the rule. This one is worded from the
// caller's side, to claim that an item which belongs is never lost.
pub spec fn is_within<T: Exact>(
  item: T,
  before: fn(T, T) -> Bool,
  lowest: T?,
  highest: T?,
) -> Bool {
  is_at_most(lowest else item, item, before) and is_at_most(item, highest else item, before)
}

// The rule that decides what the range shuts out.
pub spec fn is_outside<T: Exact>(
  item: T,
  before: fn(T, T) -> Bool,
  lowest: T?,
  highest: T?,
) -> Bool {
  if lowest is some(label) and before(item, label) and not before(label, item) { return true }
  highest is some(label) and before(label, item) and not before(item, label)
}

// The shelf items that are outside the range, and aren't required.
pub spec fn shut_out<T: Exact>(
  items: [T],
  before: fn(T, T) -> Bool,
  required: [Int],
  lowest: T?,
  highest: T?,
) -> List<Int> {
  claim every index: Int {
    result.has(index)
      == (0 <= index < items.size
        and is_outside(items[index], before, lowest, highest)
        and not required.has(index))
  }

  range_list(0, items.size)
    .filter(index => is_outside(items[index], before, lowest, highest) and not required.has(index))
}

pub spec fn remaining_numbers(item_count: Int, going: [Int]) -> List<Int> {
  claim is_rising(result)
  claim every number: Int {
    result.has(number) == (0 <= number < item_count and not going.has(number))
  }

  range_list(0, item_count).filter(index => not going.has(index))
}

pub spec fn picked<T: Exact>(items: [T], picks: [Int]) -> List<T> {
  require every pick in picks { 0 <= pick < items.size }

  picks.map(pick => items[pick])
}

pub spec fn has_none(picks: [Int], left_out: [Int]) -> Bool {
  every pick in picks { not left_out.has(pick) }
}
