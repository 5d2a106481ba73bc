// Compares `best` with a model that tries every subsequence.

import chains
import ./helpers { Value, indexes }
import ./librarian { reshelve }

type Shelf = List<Value> where it.size <= 9

fn is_in_order(values: [Value], strict: Bool) -> Bool {
  every i in 1..values.size {
    values[i - 1] < values[i] or (values[i - 1] == values[i] and not strict)
  }
}

// Every subsequence's indexes. Those that end sooner come first.
fn subsequences(size: Size) -> List<List<Int>> {
  List.filled_by(1 << size, mask => indexes(size).filter(i => (mask >> i) % 2 == 1))
}

// Weights go below zero, and often tie.
type Weight = Int where -2 <= it <= 4
data Book { value: Value, weight: Weight }
type Books = List<Book> where it.size <= 9

// Returns none if no chain has all the required items.
fn model_best(shelf: [Value], weights: [Int], required: [Int], strict: Bool) -> List<Int>? {
  allowed = subsequences(shelf.size).filter(picks => {
    is_in_order(picks.map(i => shelf[i]), strict) and required.all(i => picks.has(i))
  })

  var winner = copy try allowed.first()
  for picks in allowed {
    is_better =
      (picks.sum(i => weights[i]), picks.size) > (winner.sum(i => weights[i]), winner.size)
    if is_better { winner = picks }
  }

  winner
}

test "best keeps the longest chain" (shelf: Shelf, strict: Bool) {
  chain = chains.best(shelf, (a, b) => a < b, strict: strict)
  expect chain.kept == model_best(shelf, List.filled(shelf.size, 1), [], strict)
  expect chain.weight == chain.kept.size
}

// Walks along the required items from the front, until two neighbors are out of order.
fn model_conflict(shelf: [Value], required: [Int], strict: Bool) -> chains.Conflict? {
  staying = indexes(shelf.size).filter(i => required.has(i))
  for at in 1..staying.size {
    (first, second) = (staying[at - 1], staying[at])
    if not is_in_order([shelf[first], shelf[second]], strict) {
      return chains.Conflict { first, second }
    }
  }

  none
}

fn check_against_model(books: [Book], required: [Int], strict: Bool) {
  (shelf, weights) = (books.map(book => book.value), books.map(book => Int(book.weight)))
  expected = model_best(shelf, weights, required, strict)
  chain = chains.best(
    books,
    (a, b) => a.value < b.value,
    weights,
    required,
    strict,
  ) catch chains.Conflict(pair) {
    expect expected is none
    expect model_conflict(shelf, required, strict) == pair
    expect required.has(pair.first) and required.has(pair.second) and pair.first < pair.second
    expect not is_in_order([shelf[pair.first], shelf[pair.second]], strict)
    return
  }

  expect chain.kept == expected
  expect chain.weight == chain.kept.sum(i => weights[i])
  expect reshelve(shelf.size, chain) == chain.sorted
}

test "best keeps the heaviest chain" (books: Books, strict: Bool) {
  check_against_model(books, [], strict)
}

type Picks = List<u8> where it.size <= 3

test "best keeps the best chain that has the required items" (
  books: Books,
  picks: Picks,
  strict: Bool,
) {
  required = if books.is_empty() { List<Int>() } else { picks.map(pick => Int(pick) % books.size) }
  check_against_model(books, required, strict)
}

test "best agrees with the model on every list of four, whichever items are required" {
  strict = each(false, true)
  weights = each([1, 1, 1, 1], [2, -1, 0, 1], [-1, 1, 3, -2])
  for digits in 0..81 {
    books = indexes(4).map(at => Book { value: digits / 3.pow(at) % 3, weight: weights[at] })
    for required in subsequences(4) { check_against_model(books, required, strict) }
  }
}

test "following the directions sorts the shelf" (shelf: List<Value>, strict: Bool) {
  chain = chains.best(shelf, (a, b) => a < b, strict: strict)
  expect chain.kept.size + chain.strays.size == shelf.size
  expect chain.sorted == indexes(shelf.size).sorted_by(i => shelf[i])
  expect reshelve(shelf.size, chain) == chain.sorted
}
