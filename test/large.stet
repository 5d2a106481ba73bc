// Runs long lists through the built package, checks the answers and prints the times. A quadratic
// step would keep it from finishing. It takes the number of items, which is a million by default.

import chains { BadComparison, Chain, Plan }
import random
import ../tests/helpers { by_parts, counted_less, indexes, less, most_comparisons_if_long, nan }

fn check(is_true: Bool, what: Str) {
  if not is_true { panic("wrong answer: {what}") }
}

// Merges the strays into their gaps, and checks that the result is the sorted list.
fn check_directions(items: [Int], chain: Chain) {
  var shelf = List<Int>(), placed = 0
  for stray in chain.strays {
    shelf.extend(chain.kept[placed..stray.gap])
    shelf.push(stray.index)
    placed = stray.gap
  }

  shelf.extend(chain.kept[placed..])
  check(chain.kept.is_sorted(), "the kept items are a subsequence")
  check(shelf == indexes(items.size).sorted_by(i => items[i]), "the shelf is sorted")
}

fn try_list(name: Str, items: [Int]) {
  start = Clock.monotonic()
  longest = chains.best(items, less)
  middle = Clock.monotonic()
  piles = chains.piles(items, (a, b) => a > b, strict: true)
  Console.print("{name}: best took {middle - start}, and piles {Clock.monotonic() - middle}")

  // These come from different algorithms, and are equal by Dilworth's theorem.
  check(longest.kept.size == piles.size, "the chain is as long as the falling piles are many")
  check_directions(items, longest)

  weights = List.filled_by(items.size, i => Int.max_value() - i % 1000)
  var comparisons = 0
  heaviest = chains.best(items, (a, b) => counted_less(a, b, edit comparisons), weights)
  check(comparisons <= most_comparisons_if_long(items.size), "it compares O(n log n) times")

  // Requiring half of the best chain can't change its weight.
  required = heaviest.kept.filter(index => index % 2 == 0)
  pinned = chains.best(items, less, weights, required)
  check(pinned.weight == heaviest.weight, "the required items cost nothing")
  check(pinned.weight == pinned.kept.sum(index => i128(weights[index])), "the weight adds up")
  check_directions(items, pinned)

  try_plan(name, items)
}

// A shelf is kept in short rows here, so that a million steps can be carried out in a few seconds.
const row_size = 4096

fn take_from(edit rows: List<List<Int>>, position: Int) -> Int {
  var at = position, row = 0
  while at >= rows[row].size {
    at -= rows[row].size
    row += 1
  }

  rows[row].remove(at)
}

fn put_at(edit rows: List<List<Int>>, position: Int, item: Int) {
  var at = position, row = 0
  while at > rows[row].size {
    at -= rows[row].size
    row += 1
  }

  rows[row].insert(at, item)
  if rows[row].size > 2 * row_size {
    rest = rows[row].split_off(row_size)
    rows.insert(row + 1, rest)
  }
}

// Carries out the steps, and returns the shelf that they leave.
fn carry_out(size: Size, work: Plan) -> List<Int> {
  var rows = indexes(size).chunks(row_size).map(row => copy row)
  for step in work.steps {
    match step {
      :take_off(item, from) => check(take_from(edit rows, from) == item, "a leaver is in its place")
      :move(item, from, to) => {
        check(take_from(edit rows, from) == item and from != to, "a stray is in its place")
        put_at(edit rows, to, item)
      }
      :put_in(item, to) => put_at(edit rows, to, item)
    }
  }

  rows.flatten()
}

// The last quarter of the items arrive, and a tenth of the others leave.
fn try_plan(name: Str, items: [Int]) {
  size = items.size - items.size / 4
  leavers = List.filled_by(size / 10, i => i * 10).reversed()
  var comparisons = 0
  start = Clock.monotonic()
  work = chains.plan(
    items[..size],
    (a, b) => counted_less(a, b, edit comparisons),
    leavers: leavers,
    arrivals: items[size..],
  )
  Console.print("{name}: plan took {Clock.monotonic() - start} for {work.steps.size} steps")

  present = indexes(items.size).filter(i => i % 10 != 0 or i / 10 >= leavers.size)
  check(work.sorted == present.sorted_by(i => items[i]), "the final order is sorted")
  check(carry_out(size, work) == work.sorted, "the steps give the final order")
  check(comparisons <= most_comparisons_if_long(items.size), "it compares O(n log n) times")
}

fn try_moving_everything(size: Size) {
  start = Clock.monotonic()
  work = chains.plan(List.filled_by(size, i => -i), less)
  Console.print("moving all but one: plan took {Clock.monotonic() - start}")

  last = size - 1
  check(work.kept == [0] and work.steps.size == last, "all but the first item move")
  for at, step in work.steps {
    check(step == :move(last - at, last, at), "the last item moves up")
  }
}

// The labels fall from `size` to 1, and the middle half of them are in the range.
fn try_range(size: Size) {
  quarter = size / 4
  shelf = List.filled_by(size, i => size - i)
  start = Clock.monotonic()
  work = chains.plan(shelf, less, lowest: quarter + 1, highest: size - quarter)
  Console.print("half outside the range: plan took {Clock.monotonic() - start}")

  (taken, moved) = (2 * quarter, size - 2 * quarter - 1)
  check(work.kept == [quarter], "the first item inside is kept")
  check(work.steps.count(step => step is :take_off(_, _)) == taken, "those outside are taken off")
  check(work.steps.count(step => step is :move(_, _, _)) == moved, "the others move")
  check(work.steps[taken] == :move(quarter + moved, moved, 0), "the last item inside moves first")
  check(work.sorted == List.filled_by(moved + 1, i => quarter + moved - i), "those inside remain")
  check(carry_out(size, work) == work.sorted, "the steps give the final order")
}

// The upper half of the classes stands ahead of the lower half, with a NaN between the two.
fn try_one_nan(size: Size) {
  half = size / 2
  var books = List.filled_by(size, i => (F64(if i < half { i + half + 1 } else { i - half }), i))
  books[half].0 = nan

  var refusals = List<BadComparison>()
  start = Clock.monotonic()
  _ = chains.best(books, by_parts) catch BadComparison(pair) { refusals.push(pair) }
  _ = chains.plan(books, by_parts) catch BadComparison(pair) { refusals.push(pair) }
  _ = chains.piles(books, by_parts) catch BadComparison(pair) { refusals.push(pair) }
  Console.print("one NaN class: the three calls took {Clock.monotonic() - start}")

  check(refusals.size == 3, "each call refuses the comparison")
  check(refusals.all(pair => pair.first < half < pair.second), "it names a book from each half")
}

fn main() {
  size = match Env.args() {
    [count] => count.to_int() else panic("the argument has to be a number")
    else => 1_000_000
  }

  var rng = random.new(1)
  try_list("rising", indexes(size))
  try_list("falling", List.filled_by(size, i => -i))
  try_list("equal", List.filled(size, 7))
  try_list("1% astray", List.filled_by(size, i => if rng.below(100) == 0 {
    rng.below(size)
  } else {
    i
  }))

  try_list("random", List.filled_by(size, _ => rng.below(size)))
  try_moving_everything(size)
  try_range(size)
  try_one_nan(size)
}
