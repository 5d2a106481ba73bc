// What the three calls do with a comparison that isn't valid. The long lists take std's sort past
// its way of sorting a few items.

import chains { BadComparison, SwappedRange, best, piles, plan }
import random
import ./helpers { Value, at_most, by_parts, indexes, nan }
import ./librarian { carry_out, reshelve }

// Every call has to name these two items, and the two that take required items do so even if
// those are required.
fn expect_refused<T>(items: [T], before: fn(T, T) -> Bool, first: Int, second: Int) {
  expect best(items, before) fails BadComparison { first, second }
  expect plan(items, before) fails BadComparison { first, second }
  expect piles(items, before) fails BadComparison { first, second }
  expect best(items, before, required: [first, second]) fails BadComparison { first, second }
  expect plan(items, before, required: [first, second]) fails BadComparison { first, second }
}

// Comparing by <=, which is only invalid on equal items.

test "<= is refused on equal items, even if one is arriving or they equal a label" {
  items = each([1, 2, 2], [5, 1, 5])
  expect best(items, at_most) fails BadComparison { .. }
  expect piles(items, at_most) fails BadComparison { .. }
  expect plan([1, 2], at_most, arrivals: [2]) fails BadComparison { .. }
  expect plan([10, 10, 15, 20, 20], at_most, lowest: 10, highest: 20) fails BadComparison { .. }
}

test "<= isn't refused if no two items are equal" {
  chain = best([5, 1, 3], at_most, strict: true)
  expect chain.kept == [1, 2] and chain.sorted == [1, 2, 0]
}

fn shuffled(size: Size, edit rng: random.Rng) -> List<Int> {
  var items = indexes(size)
  rng.shuffle(edit items)
  items
}

test "<= works as < does, until any two items are equal" (seed: u64, strict: Bool) {
  var rng = random.new(seed)
  var items = shuffled(1 + rng.below(200), edit rng)
  expect best(items, (a, b) => a <= b, strict: strict)
    == best(items, (a, b) => a < b, strict: strict)
  expect piles(items, (a, b) => a <= b, strict) == piles(items, (a, b) => a < b, strict)

  twin = rng.below(items.size)
  items.insert(rng.below(items.size + 1), twin)
  expect piles(items, (a, b) => a <= b, strict) fails BadComparison { .. }
  _ = best(items, (a, b) => a <= b, strict: strict) catch BadComparison(pair) {
    expect pair.first != pair.second and items[pair.first] == twin and items[pair.second] == twin
    return
  }

  panic("best accepted <= on equal items")
}

test "<= works as < does with a range, whose labels may equal an item or each other" (seed: u64) {
  var rng = random.new(seed)
  items = shuffled(1 + rng.below(20), edit rng)
  ends = List.filled_by(2, _ => rng.below(items.size)).sorted()
  (lowest, highest) = (each(none, some(ends[0])), each(none, some(ends[1])))
  expect plan(items, (a, b) => a <= b, lowest: lowest, highest: highest)
    == plan(items, (a, b) => a < b, lowest: lowest, highest: highest)

  twin = ends[rng.below(2)]
  expect plan(
    items + [twin],
    (a, b) => a <= b,
    lowest: lowest,
    highest: highest,
  ) fails BadComparison { .. }
}

test "under <=, an item that equals a label is inside" {
  work = plan([10, 15, 20], at_most, lowest: 10, highest: 20)
  expect work.kept == [0, 1, 2] and work.steps.is_empty()

  mixed = plan([20, 10, 21, 15, 9], at_most, lowest: 10, highest: 20)
  expect mixed.kept == [1, 3]
  expect mixed.steps == [:take_off(2, 2), :take_off(4, 3), :move(0, 0, 2)]
}

test "under <=, equal labels aren't swapped" {
  work = plan([20, 10, 21, 15, 9], at_most, lowest: 20, highest: 20)
  expect work.kept == [0]
  expect work.steps == [:take_off(1, 1), :take_off(2, 1), :take_off(3, 1), :take_off(4, 1)]
  expect plan([20, 10, 21, 15, 9], at_most, lowest: 20, highest: 10) fails SwappedRange {}
}

test "<= isn't refused on equal items that are outside the range" {
  expect plan([9, 1, 9, 2], (a, b) => a <= b, highest: 5).sorted == [1, 3]
}

// NaNs among plain numbers.

test "a NaN doesn't hide that the numbers around it are out of order" {
  readings = [3.0, nan, 1.0, 2.0]
  expect best(readings, (a, b) => a < b) fails BadComparison { .. }
  expect best(readings, (a, b) => a < b, required: [0, 2]) fails BadComparison { .. }
  expect piles(readings, (a, b) => a < b) fails BadComparison { .. }
}

test "a refusal names a NaN, or two numbers that a NaN has tied together" {
  readings = each([3.0, nan, 1.0], [1.0, nan, 3.0], [1.0, 2.0, nan])
  expect best(readings, (a, b) => a < b) fails BadComparison { first: 0, second: 2 }
  expect piles(readings, (a, b) => a < b) fails BadComparison { first: 0, second: 2 }
}

test "a NaN ahead of each number doesn't hide that they're out of order" {
  expect_refused([nan, 3.0, nan, 1.0], (a, b) => a < b, 1, 3)
}

test "three NaNs in a row don't hide that the numbers around them are out of order" {
  expect_refused([3.0, nan, nan, nan, 1.0], (a, b) => a < b, 0, 4)
}

fn all_tie(readings: [F64]) -> Bool { not readings.any(a => readings.any(b => a < b)) }

// A list of floats has to be refused if it has a NaN and two numbers that differ, and otherwise
// answered. The one exception is under "Invalid comparisons" in README.md.
fn check_readings(readings: [F64], strict: Bool) {
  numbers = readings.filter(reading => not reading.is_nan())
  is_invalid = numbers.size < readings.size and numbers.any(number => number != numbers[0])
  is_hidden = is_invalid
    and readings[0].is_nan()
    and indexes(readings.size).all(at => all_tie(readings[at..].first_items(4)))

  if is_invalid and not is_hidden {
    expect best(readings, (a, b) => a < b, strict: strict) fails BadComparison { .. }
    expect piles(readings, (a, b) => a < b, strict) fails BadComparison { .. }
  } else if not is_invalid {
    sorted = best(readings, (a, b) => a < b, strict: strict).sorted.map(i => readings[i])
    expect sorted.filter(reading => not reading.is_nan()) == numbers.sorted_by(number => number)
    expect piles(readings, (a, b) => a < b, strict).flatten().size == readings.size
  }
}

test "a NaN is refused wherever it stands in a short list" {
  size = each(0..=6)
  for digits in 0..4.pow(size) {
    check_readings(indexes(size).map(at => [nan, 1.0, 2.0, 3.0][digits / 4.pow(at) % 4]), false)
  }
}

test "NaNs are refused in a list that's nearly sorted" (seed: u64, strict: Bool) {
  var rng = random.new(seed)
  (size, run_size) = (1 + rng.below(200), 1 + rng.below(50))
  places = indexes(size).map(i => if rng.below(10) == 0 { rng.below(size) } else { i })
  var readings = places.map(place => F64(place / run_size))
  for _ in 0..rng.below(4) { readings[rng.below(size)] = nan }
  check_readings(readings, strict)
}

test "a plan's refusal names items by their original numbers" {
  expect plan([0.0, 3.0, 0.0, nan, 1.0], (a, b) => a < b, leavers: [0, 2]) fails BadComparison {
    first: 1,
    second: 4,
  }
}

test "a NaN among the arrivals is refused" {
  expect plan([1.0, 2.0], (a, b) => a < b, arrivals: [nan]) fails BadComparison {
    first: 0,
    second: 2,
  }

  expect plan([nan, 1.0, 2.0], (a, b) => a < b, leavers: [0], arrivals: [nan]) fails BadComparison {
    first: 1,
    second: 3,
  }
}

test "a NaN on the shelf is inside any range, so the comparison is refused" {
  shelf = [1.0, nan, 3.0, 9.0]
  expect plan(shelf, (a, b) => a < b, lowest: 0.0, highest: 5.0) fails BadComparison {
    first: 0,
    second: 2,
  }
}

test "a NaN label shuts no plain number out" {
  work = plan([3.0, 9.0, 1.0], (a, b) => a < b, lowest: nan, highest: 5.0)
  expect work.kept == [0]
  expect work.steps == [:take_off(1, 1), :move(2, 1, 0)]

  expect plan([3.0, 9.0, 1.0], (a, b) => a < b, lowest: nan, highest: nan)
    == plan([3.0, 9.0, 1.0], (a, b) => a < b)
}

// NaNs in one part of a sort key.

test "one NaN class doesn't hide that the books around it are out of order" {
  expect_refused([(900.0, 1), (nan, 2), (100.0, 3)], by_parts, 0, 2)
}

test "two NaN classes side by side don't hide that the books around them are out of order" {
  expect_refused([(900.0, 1), (nan, 2), (nan, 3), (100.0, 4)], by_parts, 0, 3)
}

test "two NaN numbers in one bay don't hide that its other books are out of order" {
  expect_refused([(1, 5.0), (2, nan), (2, 3.0), (2, nan), (2, 1.0)], (a, b) => a < b, 2, 4)
}

test "a NaN that's alone in its bay isn't refused" {
  books = [(1, 5.0), (2, nan), (3, 1.0)]
  expect best(books, (a, b) => a < b).kept == [0, 1, 2]
  expect piles(books, (a, b) => a < b) == [[0, 1, 2]]

  work = plan(books, (a, b) => a < b)
  expect work.kept == [0, 1, 2] and work.steps.is_empty()
}

// It also goes wrong at items 2 and 4, which are found later.
test "a comparison that goes wrong in two places is always refused at the same one" {
  books = [(1, 5.0), (2, nan), (2, 3.0), (2, nan), (2, 1.0), (3, 1.0), (3, nan), (3, 2.0)]
  expect_refused(books, (a, b) => a < b, 5, 7)
}

test "a NaN class doesn't hide that an arrival goes first, and does no harm as a leaver" {
  (shelf, arrivals) = ([(900.0, 1), (nan, 2)], [(100.0, 3)])
  expect plan(shelf, by_parts, arrivals: arrivals) fails BadComparison { first: 0, second: 2 }

  work = plan(shelf, by_parts, leavers: [1], arrivals: arrivals)
  expect work.kept == [0]
  expect work.steps == [:take_off(1, 1), :put_in(2, 0)]
  expect work.sorted == [2, 0]
}

test "a label or a book with a NaN class meets the range by its copy" {
  expect plan([(100.0, 1), (200.0, 9)], by_parts, lowest: (nan, 5)).sorted == [1]
  expect plan([(nan, 1), (200.0, 9)], by_parts, lowest: (100.0, 5)).sorted == [1]
}

// One or two odd items, without which the comparison would be valid.

// How an odd item compares with another. The first two never give it away to a neighbor.
type Oddness = by_place | ties | at_random

// Its items are the numbers of these labels. An odd item's label is never read.
data OddShelf { labels: List<Int>, odd: List<(Int, Oddness)>, seed: u64 = 0 }

fn OddShelf.before(self, a: Int, b: Int) -> Bool {
  (_, oddness) =
    @odd.first_where(((item, _)) => item == a or item == b) else return @labels[a] < @labels[b]

  match oddness {
    :by_place => a < b
    :ties => false
    :at_random => {
      var rng = random.new(@seed +% u64(a * @labels.size + b))
      rng.below(2) == 0
    }
  }
}

fn OddShelf.expect_in_order(self, picks: [Int], strict: Bool) {
  labels = picks.filter(pick => not @odd.any(((item, _)) => item == pick)).map(i => @labels[i])
  expect every at in 1..labels.size {
    if strict { labels[at - 1] < labels[at] } else { labels[at - 1] <= labels[at] }
  }
}

// Each call has to refuse the comparison, or have the other items in order. For the plan, the last
// third of the items arrive.
fn OddShelf.check(self, strict: Bool, leavers: [Int] = []) {
  items = indexes(@labels.size)
  {
    chain = best(items, (a, b) => @before(a, b), strict: strict)
    @expect_in_order(chain.kept, strict)
    @expect_in_order(chain.sorted, false)
  } catch BadComparison(_) {}

  {
    for pile in piles(items, (a, b) => @before(a, b), strict) { @expect_in_order(pile, strict) }
  } catch BadComparison(_) {}

  size = items.size - items.size / 3
  work = plan(
    items[..size],
    (a, b) => @before(a, b),
    strict: strict,
    leavers: leavers.filter(item => item < size),
    arrivals: items[size..],
  ) catch BadComparison(_) {
    return
  }

  @expect_in_order(work.kept, strict)
  @expect_in_order(work.sorted, false)
}

test "one or two odd items hide nothing, wherever they stand among five" {
  (first, second) = (each(0..5), each(0..5))
  odd = [(first, each(Oddness.by_place, :ties)), (second, each(Oddness.by_place, :ties))]
  for bits in 0..32 {
    shelf = OddShelf { labels: List.filled_by(5, at => (bits >> at) % 2), odd }
    shelf.check(false)
    shelf.check(true)
  }
}

test "one or two odd items hide nothing on a long shelf that's sorted on each side of them" (
  seed: u64,
  first: Oddness,
  second: Oddness,
  strict: Bool,
) {
  var rng = random.new(seed)
  (size, run_size) = (1 + rng.below(200), 1 + rng.below(4))
  (at, fall) = (rng.below(size), rng.below(2 + rng.below(size)))
  labels = List.filled_by(size, i => (if i < at { i + fall } else { i }) / run_size)
  odd = [(at, first), (at + rng.below(4), second)]
  OddShelf { labels, odd, seed }.check(strict, List.filled_by(rng.below(4), _ => rng.below(size)))
}

// Partial orders, and comparisons that make no sense.

test "a box isn't kept inside one that it doesn't fit" {
  boxes = [(1, 9), (5, 5), (2, 2), (3, 10), (6, 6)]
  expect best(boxes, (a, b) => a.0 < b.0 and a.1 < b.1, strict: true) fails BadComparison { .. }
}

test "small steps that each count as a tie don't hide a fall" {
  expect best([0, 58, 54, 50, 100], (a, b) => a + 5 < b) fails BadComparison { .. }
}

test "a comparison that swaps two items and then calls them equal is refused" {
  var is_first_call = true
  expect best([1, 1], (_, _) => replace(edit is_first_call, false)) fails BadComparison {
    first: 1,
    second: 0,
  }
}

// The proofs leave this out, since they take a comparison to be a table of answers.
test "a comparison that sometimes lies loses no item" (seed: u64, strict: Bool) {
  var rng = random.new(seed)
  items = List.filled_by(rng.below(100), _ => rng.below(20))
  {
    chain = best(items, (a, b) => (a < b) != (rng.below(200) == 0), strict: strict)
    expect chain.sorted.sorted() == indexes(items.size)
    expect (chain.kept + chain.strays.map(stray => stray.index)).sorted() == indexes(items.size)
  } catch BadComparison(_) {}

  dealt = piles(items, (a, b) => (a < b) != (rng.below(200) == 0), strict) catch BadComparison(_) {
    return
  }

  expect dealt.flatten().sorted() == indexes(items.size)
}

// Each bit says whether one value comes before another, so few of these comparisons are valid.
fn looks_up(answers: u64, a: Int, b: Int) -> Bool { a != b and (answers >> (a * 8 + b)) % 2 == 1 }

test "a nonsensical comparison loses no item" (shelf: List<Value>, answers: u64) {
  chain = best(shelf, (a, b) => looks_up(answers, a, b)) catch BadComparison(_) { return }
  expect chain.kept.size + chain.strays.size == shelf.size
  expect reshelve(shelf.size, chain) == chain.sorted
  expect chain.sorted.sorted() == indexes(shelf.size)
}

test "plan refuses any comparison just as best does, or else gives steps that work" (
  seed: u64,
  answers: u64,
) {
  var rng = random.new(seed)
  shelf = List.filled_by(rng.below(6), _ => rng.below(8))
  arrivals = List.filled_by(rng.below(3), _ => rng.below(8))
  leavers = indexes(shelf.size).filter(_ => rng.below(3) == 0)
  labels = shelf + arrivals
  lineup = indexes(labels.size).filter(item => not leavers.has(item))

  _ = best(lineup, (a, b) => looks_up(answers, labels[a], labels[b])) catch BadComparison(pair) {
    (first, second) = (lineup[pair.first], lineup[pair.second])
    expect plan(
      shelf,
      (a, b) => looks_up(answers, a, b),
      leavers: leavers,
      arrivals: arrivals,
    ) fails BadComparison { first, second }
    return
  }

  work = plan(shelf, (a, b) => looks_up(answers, a, b), leavers: leavers, arrivals: arrivals)
  carry_out(shelf.size, work)
  expect work.sorted.sorted() == lineup
}
