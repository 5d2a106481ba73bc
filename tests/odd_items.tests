// Comparisons that would be valid if one or two odd items were left out, such as books whose class
// is a NaN.

import chains { BadComparison, best, piles, plan }
import random
import ./helpers { by_parts, indexes, nan }

// Every call has to name these two items, and the two that take required items do so even if
// those are required.
fn expect_refused<T>(items: [T], before: fn(T, T) -> Bool, first: Int, second: Int) {
  expect best(items, before) fails BadComparison { first, second }
  expect plan(items, before) fails BadComparison { first, second }
  expect piles(items, before) fails BadComparison { first, second }
  expect best(items, before, required: [first, second]) fails BadComparison { first, second }
  expect plan(items, before, required: [first, second]) fails BadComparison { first, second }
}

test "one NaN class doesn't hide that the books around it are out of order" {
  expect_refused([(900.0, 1), (nan, 2), (100.0, 3)], by_parts, 0, 2)
}

test "nor do two NaN classes side by side" {
  expect_refused([(900.0, 1), (nan, 2), (nan, 3), (100.0, 4)], by_parts, 0, 3)
}

test "nor do two NaN numbers in one bay" {
  expect_refused([(1, 5.0), (2, nan), (2, 3.0), (2, nan), (2, 1.0)], (a, b) => a < b, 2, 4)
}

test "nor does a NaN ahead of each plain number" {
  expect_refused([nan, 3.0, nan, 1.0], (a, b) => a < b, 1, 3)
}

test "three NaNs in a row don't hide that the numbers around them are out of order" {
  expect_refused([3.0, nan, nan, nan, 1.0], (a, b) => a < b, 0, 4)
}

test "a NaN that's alone in its bay isn't refused" {
  books = [(1, 5.0), (2, nan), (3, 1.0)]
  expect best(books, (a, b) => a < b).kept == [0, 1, 2]
  expect piles(books, (a, b) => a < b) == [[0, 1, 2]]

  work = plan(books, (a, b) => a < b)
  expect work.kept == [0, 1, 2] and work.steps.is_empty()
}

// It also goes wrong at items 2 and 4, which are found later.
test "a comparison that goes wrong in two places is always refused at the same one" {
  books = [(1, 5.0), (2, nan), (2, 3.0), (2, nan), (2, 1.0), (3, 1.0), (3, nan), (3, 2.0)]
  expect_refused(books, (a, b) => a < b, 5, 7)
}

test "a NaN class doesn't hide that an arrival goes first, and does no harm as a leaver" {
  (shelf, arrivals) = ([(900.0, 1), (nan, 2)], [(100.0, 3)])
  expect plan(shelf, by_parts, arrivals: arrivals) fails BadComparison { first: 0, second: 2 }

  work = plan(shelf, by_parts, leavers: [1], arrivals: arrivals)
  expect work.kept == [0]
  expect work.steps == [:take_off(1, 1), :put_in(2, 0)]
  expect work.sorted == [2, 0]
}

test "a label or a book with a NaN class meets the range by its copy" {
  expect plan([(100.0, 1), (200.0, 9)], by_parts, lowest: (nan, 5)).sorted == [1]
  expect plan([(nan, 1), (200.0, 9)], by_parts, lowest: (100.0, 5)).sorted == [1]
}

// How an odd item compares with another. The first two never give it away to a neighbor.
type Oddness = by_place | ties | at_random

// Its items are the numbers of these labels. An odd item's label is never read.
data OddShelf { labels: List<Int>, odd: List<(Int, Oddness)>, seed: u64 = 0 }

fn OddShelf.before(self, a: Int, b: Int) -> Bool {
  (_, oddness) =
    @odd.first_where(((item, _)) => item == a or item == b) else return @labels[a] < @labels[b]

  match oddness {
    :by_place => a < b
    :ties => false
    :at_random => {
      var rng = random.new(@seed +% u64(a * @labels.size + b))
      rng.below(2) == 0
    }
  }
}

fn OddShelf.expect_in_order(self, picks: [Int], strict: Bool) {
  labels = picks.filter(pick => not @odd.any(((item, _)) => item == pick)).map(i => @labels[i])
  expect every at in 1..labels.size {
    if strict { labels[at - 1] < labels[at] } else { labels[at - 1] <= labels[at] }
  }
}

// Each call has to refuse the comparison, or have the other items in order. For the plan, the last
// third of the items arrive.
fn OddShelf.check(self, strict: Bool, leavers: [Int] = []) {
  items = indexes(@labels.size)
  {
    chain = best(items, (a, b) => @before(a, b), strict: strict)
    @expect_in_order(chain.kept, strict)
    @expect_in_order(chain.sorted, false)
  } catch BadComparison(_) {}

  {
    for pile in piles(items, (a, b) => @before(a, b), strict) { @expect_in_order(pile, strict) }
  } catch BadComparison(_) {}

  size = items.size - items.size / 3
  work = plan(
    items[..size],
    (a, b) => @before(a, b),
    strict: strict,
    leavers: leavers.filter(item => item < size),
    arrivals: items[size..],
  ) catch BadComparison(_) {
    return
  }

  @expect_in_order(work.kept, strict)
  @expect_in_order(work.sorted, false)
}

test "one or two odd items hide nothing, wherever they stand among five" {
  (first, second) = (each(0..5), each(0..5))
  odd = [(first, each(Oddness.by_place, :ties)), (second, each(Oddness.by_place, :ties))]
  for bits in 0..32 {
    shelf = OddShelf { labels: List.filled_by(5, at => (bits >> at) % 2), odd }
    shelf.check(false)
    shelf.check(true)
  }
}

test "nor do they on a long shelf that's sorted on each side of them" (
  seed: u64,
  first: Oddness,
  second: Oddness,
  strict: Bool,
) {
  var rng = random.new(seed)
  (size, run_size) = (1 + rng.below(200), 1 + rng.below(4))
  (at, fall) = (rng.below(size), rng.below(2 + rng.below(size)))
  labels = List.filled_by(size, i => (if i < at { i + fall } else { i }) / run_size)
  odd = [(at, first), (at + rng.below(4), second)]
  OddShelf { labels, odd, seed }.check(strict, List.filled_by(rng.below(4), _ => rng.below(size)))
}
