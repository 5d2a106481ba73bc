// What both calls do with the caller's comparison. The lists are long enough to take std's sort
// past its way of sorting a few items.

import chains { BadComparison }
import random

fn indexes(size: Size) -> List<Int> { List.filled_by(size, i => i) }

fn shuffled(size: Size, edit rng: random.Rng) -> List<Int> {
  var items = indexes(size)
  rng.shuffle(edit items)
  items
}

test "<= works as < does, until any two items are equal" (seed: u64, strict: Bool) {
  var rng = random.new(seed)
  var items = shuffled(1 + rng.below(200), edit rng)
  expect chains.best(items, (a, b) => a <= b, strict: strict)
    == chains.best(items, (a, b) => a < b, strict: strict)
  expect chains.piles(items, (a, b) => a <= b, strict)
    == chains.piles(items, (a, b) => a < b, strict)

  twin = rng.below(items.size)
  items.insert(rng.below(items.size + 1), twin)
  expect chains.piles(items, (a, b) => a <= b, strict) fails BadComparison { .. }
  _ = chains.best(items, (a, b) => a <= b, strict: strict) catch BadComparison(pair) {
    expect pair.first != pair.second and items[pair.first] == twin and items[pair.second] == twin
    return
  }

  panic("best accepted <= on equal items")
}

// The proofs leave this out, since they take a comparison to be a table of answers.
test "a comparison that sometimes lies loses no item" (seed: u64, strict: Bool) {
  var rng = random.new(seed)
  items = List.filled_by(rng.below(100), _ => rng.below(20))
  {
    chain = chains.best(items, (a, b) => (a < b) != (rng.below(200) == 0), strict: strict)
    expect chain.sorted.sorted() == indexes(items.size)
    expect (chain.kept + chain.strays.map(stray => stray.index)).sorted() == indexes(items.size)
  } catch BadComparison(_) {}

  piles = chains.piles(
    items,
    (a, b) => (a < b) != (rng.below(200) == 0),
    strict,
  ) catch BadComparison(_) {
    return
  }

  expect piles.flatten().sorted() == indexes(items.size)
}
