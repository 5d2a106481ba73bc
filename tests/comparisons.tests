// What both calls do with the caller's comparison. The lists are long enough to take std's sort
// past its way of sorting a few items.

import chains { BadComparison }
import random
import ./helpers { counted_less, indexes, most_comparisons, nan }

fn shuffled(size: Size, edit rng: random.Rng) -> List<Int> {
  var items = indexes(size)
  rng.shuffle(edit items)
  items
}

test "<= works as < does, until any two items are equal" (seed: u64, strict: Bool) {
  var rng = random.new(seed)
  var items = shuffled(1 + rng.below(200), edit rng)
  expect chains.best(items, (a, b) => a <= b, strict: strict)
    == chains.best(items, (a, b) => a < b, strict: strict)
  expect chains.piles(items, (a, b) => a <= b, strict)
    == chains.piles(items, (a, b) => a < b, strict)

  twin = rng.below(items.size)
  items.insert(rng.below(items.size + 1), twin)
  expect chains.piles(items, (a, b) => a <= b, strict) fails BadComparison { .. }
  _ = chains.best(items, (a, b) => a <= b, strict: strict) catch BadComparison(pair) {
    expect pair.first != pair.second and items[pair.first] == twin and items[pair.second] == twin
    return
  }

  panic("best accepted <= on equal items")
}

test "so it does with a range, whose labels may equal an item or each other" (seed: u64) {
  var rng = random.new(seed)
  items = shuffled(1 + rng.below(20), edit rng)
  ends = List.filled_by(2, _ => rng.below(items.size)).sorted()
  (lowest, highest) = (each(none, some(ends[0])), each(none, some(ends[1])))
  expect chains.plan(items, (a, b) => a <= b, lowest: lowest, highest: highest)
    == chains.plan(items, (a, b) => a < b, lowest: lowest, highest: highest)

  twin = ends[rng.below(2)]
  expect chains.plan(
    items + [twin],
    (a, b) => a <= b,
    lowest: lowest,
    highest: highest,
  ) fails BadComparison { .. }
}

fn all_tie(readings: [F64]) -> Bool { not readings.any(a => readings.any(b => a < b)) }

// A list of floats has to be refused if it has a NaN and two numbers that differ, and otherwise
// answered. The one exception is in README.md.
fn check_readings(readings: [F64], strict: Bool) {
  numbers = readings.filter(reading => not reading.is_nan())
  is_invalid = numbers.size < readings.size and numbers.any(number => number != numbers[0])
  is_hidden = is_invalid
    and readings[0].is_nan()
    and indexes(readings.size).all(at => all_tie(readings[at..].first_items(4)))

  if is_invalid and not is_hidden {
    expect chains.best(readings, (a, b) => a < b, strict: strict) fails BadComparison { .. }
    expect chains.piles(readings, (a, b) => a < b, strict) fails BadComparison { .. }
  } else if not is_invalid {
    sorted = chains.best(readings, (a, b) => a < b, strict: strict).sorted.map(i => readings[i])
    expect sorted.filter(reading => not reading.is_nan()) == numbers.sorted_by(number => number)
    expect chains.piles(readings, (a, b) => a < b, strict).flatten().size == readings.size
  }
}

test "a NaN is refused wherever it stands in a short list" {
  size = each(0..=6)
  for digits in 0..4.pow(size) {
    check_readings(indexes(size).map(at => [nan, 1.0, 2.0, 3.0][digits / 4.pow(at) % 4]), false)
  }
}

test "NaNs are refused in a list that's nearly sorted" (seed: u64, strict: Bool) {
  var rng = random.new(seed)
  (size, run_size) = (1 + rng.below(200), 1 + rng.below(50))
  places = indexes(size).map(i => if rng.below(10) == 0 { rng.below(size) } else { i })
  var readings = places.map(place => F64(place / run_size))
  for _ in 0..rng.below(4) { readings[rng.below(size)] = nan }
  check_readings(readings, strict)
}

// The proofs leave this out, since they take a comparison to be a table of answers.
test "a comparison that sometimes lies loses no item" (seed: u64, strict: Bool) {
  var rng = random.new(seed)
  items = List.filled_by(rng.below(100), _ => rng.below(20))
  {
    chain = chains.best(items, (a, b) => (a < b) != (rng.below(200) == 0), strict: strict)
    expect chain.sorted.sorted() == indexes(items.size)
    expect (chain.kept + chain.strays.map(stray => stray.index)).sorted() == indexes(items.size)
  } catch BadComparison(_) {}

  piles = chains.piles(
    items,
    (a, b) => (a < b) != (rng.below(200) == 0),
    strict,
  ) catch BadComparison(_) {
    return
  }

  expect piles.flatten().sorted() == indexes(items.size)
}

// Neither call may ask more than a sort does, two questions about each pair of sorted neighbors,
// three to cross-check each item, and four to check it against those two and three places back.
fn check_comparisons(items: [Int], strict: Bool) {
  var by_sort = 0, by_best = 0, by_piles = 0
  _ = items.sorted_indexes((a, b) => counted_less(a, b, edit by_sort))
  limit = by_sort + 9 * max(items.size - 1, 0)
  expect limit <= most_comparisons(items.size)

  _ = chains.piles(items, (a, b) => counted_less(a, b, edit by_piles), strict)
  expect by_piles <= limit

  // A whole chain is required, since a check of each pair of its items would be quadratic.
  required = chains.best(items, (a, b) => a < b, strict: strict).kept
  _ = chains.best(items, (a, b) => counted_less(a, b, edit by_best), items, required, strict)
  expect by_best <= limit
}

test "any list takes O(n log n) comparisons" (seed: u64, spread: u8, strict: Bool) {
  var rng = random.new(seed)
  check_comparisons(List.filled_by(rng.below(200), _ => rng.below(Int(spread) + 1)), strict)
}

type Pattern = rising | falling | falling_pairs | equal | peak | sawtooth | worst_pivots

fn Pattern.items(self, size: Size) -> List<Int> {
  match self {
    :rising => indexes(size)
    :falling => indexes(size).reversed()
    :falling_pairs => indexes(size).map(i => -(i / 2))
    :equal => indexes(size).map(_ => 7)
    :peak => indexes(size).map(i => min(i, size - i))
    :sawtooth => indexes(size).map(i => i % 17)
    :worst_pivots => worst_pivots(size)
  }
}

// McIlroy's adversary, which makes a plain quicksort quadratic. It watches a sort, and only gives
// an item its value when it has to, so that each pivot turns out to be among the lowest.
fn worst_pivots(size: Size) -> List<Int> {
  undecided = Int(size)

  // Every eighth item is low from the start, or the sort would find one long run and stop.
  var values = List.filled_by(size, i => if i % 8 == 0 { -1 - i } else { undecided })
  var next = 0, likely_pivot = 0
  _ = indexes(size).sorted_indexes((a, b) => {
    if values[a] == undecided and values[b] == undecided {
      values[if a == likely_pivot { a } else { b }] = next
      next += 1
    }

    if values[a] == undecided {
      likely_pivot = a
    } else if values[b] == undecided {
      likely_pivot = b
    }

    values[a] < values[b]
  })

  values
}

// A falling list of 20 comes closest to the limit, since the sort does that many by insertion.
test "so do the patterns that slow a sort down" {
  pattern = each(Pattern.all)
  for size in indexes(70) + [1023, 20_000] { check_comparisons(pattern.items(size), false) }
}
