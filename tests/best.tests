// Compares `best` with a model that tries every subsequence.

import chains

// With so few values, most lists have ties.
type Value = Int where 0 <= it <= 6
type Shelf = List<Value> where it.size <= 9

fn is_in_order(values: [Value], strict: Bool) -> Bool {
  every i in 1..values.size {
    values[i - 1] < values[i] or (values[i - 1] == values[i] and not strict)
  }
}

// Every subsequence's indexes. Those that end sooner come first.
fn subsequences(size: Size) -> List<List<Int>> {
  indexes = List.filled_by(size, i => i)
  List.filled_by(1 << size, mask => indexes.filter(i => (mask >> i) % 2 == 1))
}

fn model_best(shelf: [Value], strict: Bool) -> List<Int> {
  var winner = List<Int>()
  for picks in subsequences(shelf.size) {
    if is_in_order(picks.map(i => shelf[i]), strict) and picks.size > winner.size { winner = picks }
  }

  winner
}

test "it keeps what the model keeps" (shelf: Shelf, strict: Bool) {
  expect chains.best(shelf, (a, b) => a < b, strict: strict).kept == model_best(shelf, strict)
}
