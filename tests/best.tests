// Compares `best` with a model that tries every subsequence.

import chains { Chain }

// With so few values, most lists have ties.
type Value = Int where 0 <= it <= 6
type Shelf = List<Value> where it.size <= 9

fn is_in_order(values: [Value], strict: Bool) -> Bool {
  every i in 1..values.size {
    values[i - 1] < values[i] or (values[i - 1] == values[i] and not strict)
  }
}

// Every subsequence's indexes. Those that end sooner come first.
fn subsequences(size: Size) -> List<List<Int>> {
  indexes = List.filled_by(size, i => i)
  List.filled_by(1 << size, mask => indexes.filter(i => (mask >> i) % 2 == 1))
}

// Weights go below zero, and often tie.
type Weight = Int where -2 <= it <= 4
data Book { value: Value, weight: Weight }
type Books = List<Book> where it.size <= 9

fn model_best(shelf: [Value], weights: [Int], strict: Bool) -> List<Int> {
  var winner = List<Int>()
  for picks in subsequences(shelf.size) {
    is_better =
      (picks.sum(i => weights[i]), picks.size) > (winner.sum(i => weights[i]), winner.size)
    if is_better and is_in_order(picks.map(i => shelf[i]), strict) { winner = picks }
  }

  winner
}

test "it keeps the longest chain" (shelf: Shelf, strict: Bool) {
  chain = chains.best(shelf, (a, b) => a < b, strict: strict)
  expect chain.kept == model_best(shelf, List.filled(shelf.size, 1), strict)
  expect chain.weight == chain.kept.size
}

test "it keeps the heaviest chain" (books: Books, strict: Bool) {
  weights = books.map(book => Int(book.weight))
  chain = chains.best(books, (a, b) => a.value < b.value, weights: weights, strict: strict)
  expect chain.kept == model_best(books.map(book => book.value), weights, strict)
  expect chain.weight == chain.kept.sum(i => weights[i])
  expect reshelve(books.size, chain) == chain.sorted
}

// Does what a librarian would: takes the strays off the shelf, and puts each one back as directed.
fn reshelve(size: Size, chain: Chain) -> List<Int> {
  var shelf = List.filled_by(size, i => i)
  shelf.retain(index => not chain.strays.any(stray => stray.index == index))
  for stray in chain.strays {
    at = if chain.kept.get(stray.gap) is some(next) {
      shelf.find(next) else panic("a kept item was taken off the shelf")
    } else {
      shelf.size
    }

    shelf.insert(at, stray.index)
  }

  shelf
}

test "following the directions sorts the shelf" (shelf: List<Value>, strict: Bool) {
  chain = chains.best(shelf, (a, b) => a < b, strict: strict)
  expect chain.kept.size + chain.strays.size == shelf.size
  expect chain.sorted == List.filled_by(shelf.size, i => i).sorted_by(i => shelf[i])
  expect reshelve(shelf.size, chain) == chain.sorted
}

// Each bit says whether one value comes before another, so few of these comparisons are valid.
test "a nonsensical comparison loses no item" (shelf: List<Value>, answers: u64) {
  chain = chains.best(
    shelf,
    (a, b) => a != b and (answers >> (a * 7 + b)) % 2 == 1,
  ) catch chains.BadComparison(_) {
    return
  }

  expect chain.kept.size + chain.strays.size == shelf.size
  expect reshelve(shelf.size, chain) == chain.sorted
  expect chain.sorted.sorted() == List.filled_by(shelf.size, i => i)
}
