// Tries `piles` on a few lists, and compares it with a model that tries every split, and one that
// deals the items by hand.

import chains
import random
import ./helpers { Value, indexes, less }

test "each item goes on the first pile that it may follow" {
  expect chains.piles([10, 80, 20, 30, 5, 90], less) == [[0, 1, 5], [2, 3], [4]]
  expect chains.piles(List<Int>(), less).is_empty()
}

test "equal items share a pile, unless the piles have to be strict" {
  expect chains.piles([4, 4, 4], less) == [[0, 1, 2]]
  expect chains.piles([4, 4, 4], less, strict: true) == [[0], [1], [2]]
}

// The model tries every split, so it needs a shorter shelf than the one for `best` does.
type ShortShelf = List<Value> where it.size <= 8

fn may_follow(earlier: Int, later: Int, strict: Bool) -> Bool {
  if strict { earlier < later } else { earlier <= later }
}

// The fewest piles that hold the rest of a shelf, given the last value of each pile so far.
fn fewest_piles(tops: [Int], rest: [Value], strict: Bool) -> Int {
  value = rest.first() else return tops.size
  var fewest = fewest_piles(tops + [Int(value)], rest[1..], strict)
  for pile, top in tops {
    if may_follow(top, value, strict) {
      var next = copy tops
      next[pile] = value
      fewest = min(fewest, fewest_piles(next, rest[1..], strict))
    }
  }

  fewest
}

test "no split has fewer piles" (shelf: ShortShelf, strict: Bool) {
  expect chains.piles(shelf, (a, b) => a < b, strict).size == fewest_piles([], shelf, strict)
}

test "every item is in one pile, and each pile is in order" (shelf: List<Value>, strict: Bool) {
  piles = chains.piles(shelf, (a, b) => a < b, strict)
  expect piles.flatten().sorted() == indexes(shelf.size)
  for pile in piles {
    expect pile.is_sorted()
    expect every i in 1..pile.size { may_follow(shelf[pile[i - 1]], shelf[pile[i]], strict) }
  }
}

// Dilworth's theorem, which reaches longer lists than the model can.
test "there's a pile for each item of the longest falling chain" (shelf: List<i8>, strict: Bool) {
  falling = chains.best(shelf, (a, b) => a > b, strict: not strict)
  expect chains.piles(shelf, (a, b) => a < b, strict).size == falling.kept.size
}

// Deals the shelf as a person would, by looking at the last item of each pile in turn.
fn deal_by_hand(shelf: [Int], strict: Bool) -> List<List<Int>> {
  var piles = List<List<Int>>()
  for index, value in shelf {
    match piles.find_where(pile => may_follow(shelf[pile[pile.size - 1]], value, strict)) {
      some(at) => piles[at].push(index)
      none => piles.push([index])
    }
  }

  piles
}

// The spread runs from lists that are all ties to lists that have few.
test "the piles are those that dealing by hand gives" (seed: u64, spread: u8, strict: Bool) {
  var rng = random.new(seed)
  shelf = List.filled_by(rng.below(200), _ => rng.below(Int(spread) + 1))
  expect chains.piles(shelf, (a, b) => a < b, strict) == deal_by_hand(shelf, strict)
}
