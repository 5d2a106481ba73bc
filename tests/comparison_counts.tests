// How often `best` and `piles` run the caller's comparison. The lists are long enough to take std's
// sort past its way of sorting a few items.

import chains
import random
import ./helpers { counted_less, indexes, most_comparisons }

// Neither call may ask more than a sort does, two questions about each pair of sorted neighbors,
// three to check each item against the firsts of ranks, and four against those two and three places
// back.
fn check_comparisons(items: [Int], strict: Bool) {
  var by_sort = 0, by_best = 0, by_piles = 0
  _ = items.sorted_indexes((a, b) => counted_less(a, b, edit by_sort))
  limit = by_sort + 9 * max(items.size - 1, 0)
  expect limit <= most_comparisons(items.size)

  _ = chains.piles(items, (a, b) => counted_less(a, b, edit by_piles), strict)
  expect by_piles <= limit

  // A whole chain is required, since a check of each pair of its items would be quadratic.
  required = chains.best(items, (a, b) => a < b, strict: strict).kept
  _ = chains.best(items, (a, b) => counted_less(a, b, edit by_best), items, required, strict)
  expect by_best <= limit
}

test "any list takes O(n log n) comparisons" (seed: u64, spread: u8, strict: Bool) {
  var rng = random.new(seed)
  check_comparisons(List.filled_by(rng.below(200), _ => rng.below(Int(spread) + 1)), strict)
}

type Pattern = rising | falling | falling_pairs | equal | peak | sawtooth | worst_pivots

fn Pattern.items(self, size: Size) -> List<Int> {
  match self {
    :rising => indexes(size)
    :falling => indexes(size).reversed()
    :falling_pairs => indexes(size).map(i => -(i / 2))
    :equal => indexes(size).map(_ => 7)
    :peak => indexes(size).map(i => min(i, size - i))
    :sawtooth => indexes(size).map(i => i % 17)
    :worst_pivots => worst_pivots(size)
  }
}

// McIlroy's adversary, which makes a plain quicksort quadratic. It watches a sort, and only gives
// an item its value when it has to, so that each pivot turns out to be among the lowest.
fn worst_pivots(size: Size) -> List<Int> {
  undecided = Int(size)

  // Every eighth item is low from the start, or the sort would find one long run and stop.
  var values = List.filled_by(size, i => if i % 8 == 0 { -1 - i } else { undecided })
  var next = 0, likely_pivot = 0
  _ = indexes(size).sorted_indexes((a, b) => {
    if values[a] == undecided and values[b] == undecided {
      values[if a == likely_pivot { a } else { b }] = next
      next += 1
    }

    if values[a] == undecided {
      likely_pivot = a
    } else if values[b] == undecided {
      likely_pivot = b
    }

    values[a] < values[b]
  })

  values
}

// A falling list of 20 comes closest to the limit, since the sort does that many by insertion.
test "the patterns that slow a sort down take O(n log n) comparisons" {
  pattern = each(Pattern.all)
  for size in indexes(70) + [1023, 20_000] { check_comparisons(pattern.items(size), false) }
}
