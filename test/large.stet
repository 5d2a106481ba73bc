// Runs long lists through the built package, checks the answers and prints the times. A quadratic
// step would keep it from finishing. It takes the number of items, which is a million by default.

import chains { Chain }
import random

fn less(a: Int, b: Int) -> Bool { a < b }

fn counted_less(a: Int, b: Int, edit calls: Int) -> Bool {
  calls += 1
  a < b
}

fn check(is_true: Bool, what: Str) {
  if not is_true { panic("wrong answer: {what}") }
}

// Merges the strays into their gaps, and checks that the result is the sorted list.
fn check_directions(items: [Int], chain: Chain) {
  var shelf = List<Int>(), placed = 0
  for stray in chain.strays {
    shelf.extend(chain.kept[placed..stray.gap])
    shelf.push(stray.index)
    placed = stray.gap
  }

  shelf.extend(chain.kept[placed..])
  check(chain.kept.is_sorted(), "the kept items are a subsequence")
  check(shelf == List.filled_by(items.size, i => i).sorted_by(i => items[i]), "the shelf is sorted")
}

fn try_list(name: Str, items: [Int]) {
  start = Clock.monotonic()
  longest = chains.best(items, less)
  middle = Clock.monotonic()
  piles = chains.piles(items, (a, b) => a > b, strict: true)
  Console.print("{name}: best took {middle - start}, and piles {Clock.monotonic() - middle}")

  // These come from different algorithms, and are equal by Dilworth's theorem.
  check(longest.kept.size == piles.size, "the chain is as long as the falling piles are many")
  check_directions(items, longest)

  weights = List.filled_by(items.size, i => Int.max_value() - i % 1000)
  var comparisons = 0
  heaviest = chains.best(items, (a, b) => counted_less(a, b, edit comparisons), weights)
  check(comparisons <= 3 * items.size * items.size.bit_width(), "it compares O(n log n) times")

  // Requiring half of the best chain can't change its weight.
  required = heaviest.kept.filter(index => index % 2 == 0)
  pinned = chains.best(items, less, weights, required)
  check(pinned.weight == heaviest.weight, "the required items cost nothing")
  check(pinned.weight == pinned.kept.sum(index => i128(weights[index])), "the weight adds up")
  check_directions(items, pinned)
}

fn main() {
  size = match Env.args() {
    [count] => count.to_int() else panic("the argument has to be a number")
    else => 1_000_000
  }

  var rng = random.new(1)
  try_list("rising", List.filled_by(size, i => i))
  try_list("falling", List.filled_by(size, i => -i))
  try_list("equal", List.filled(size, 7))
  try_list("1% astray", List.filled_by(size, i => if rng.below(100) == 0 {
    rng.below(size)
  } else {
    i
  }))

  try_list("random", List.filled_by(size, _ => rng.below(size)))
}
