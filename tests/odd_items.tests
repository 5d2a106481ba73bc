// Comparisons that would be valid if one or two odd items were left out, such as books whose class
// is a NaN.

import chains { BadComparison, best, piles, plan }

const nan = 0.0 / 0.0

type Book = (F64, Int)

// A book with a NaN class goes by its copy alone, so it needn't tie with any other.
fn by_parts(a: Book, b: Book) -> Bool {
  if a.0 < b.0 { return true }
  if b.0 < a.0 { return false }
  a.1 < b.1
}

// Every call has to name these two items, and the two that take required items do so even if
// those are required.
fn expect_refused<T>(items: [T], before: fn(T, T) -> Bool, first: Int, second: Int) {
  expect best(items, before) fails BadComparison { first, second }
  expect plan(items, before) fails BadComparison { first, second }
  expect piles(items, before) fails BadComparison { first, second }
  expect best(items, before, required: [first, second]) fails BadComparison { first, second }
  expect plan(items, before, required: [first, second]) fails BadComparison { first, second }
}

test "one NaN class doesn't hide that the books around it are out of order" {
  expect_refused([(900.0, 1), (nan, 2), (100.0, 3)], by_parts, 0, 2)
}

test "nor do two NaN classes side by side" {
  expect_refused([(900.0, 1), (nan, 2), (nan, 3), (100.0, 4)], by_parts, 0, 3)
}

test "nor do two NaN numbers in one bay" {
  expect_refused([(1, 5.0), (2, nan), (2, 3.0), (2, nan), (2, 1.0)], (a, b) => a < b, 2, 4)
}

test "nor does a NaN ahead of each plain number" {
  expect_refused([nan, 3.0, nan, 1.0], (a, b) => a < b, 1, 3)
}

test "a NaN class doesn't hide that an arrival goes first, and does no harm as a leaver" {
  (shelf, arrivals) = ([(900.0, 1), (nan, 2)], [(100.0, 3)])
  expect plan(shelf, by_parts, arrivals: arrivals) fails BadComparison { first: 0, second: 2 }

  work = plan(shelf, by_parts, leavers: [1], arrivals: arrivals)
  expect work.kept == [0]
  expect work.steps == [:take_off(1, 1), :put_in(2, 0)]
  expect work.sorted == [2, 0]
}
