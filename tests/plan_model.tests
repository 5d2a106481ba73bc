// Compares `plan` with a model that moves the items of a real list, one at a time.

import chains { Plan, Step }
import random
import ./helpers { indexes }
import ./librarian { carry_out }

data Job {
  shelf: List<Int>,
  weights: List<Int>?,
  required: List<Int>,
  strict: Bool,
  leavers: List<Int>,
  arrivals: List<Int>,
  lowest: Int? = none,
  highest: Int? = none,
}

// The numbers that stand for the range's labels.
const lowest_number = -1
const highest_number = -2

fn place_of(shelf: [Int], item: Int) -> Int { shelf.find(item) else panic("an item is missing") }

// The items are passed by their numbers, so that the comparison can tell if it's given a leaver.
fn Job.plan(self) -> Plan {
  chains.plan(
    indexes(@shelf.size),
    (a, b) => @label(a) < @label(b),
    @weights,
    @required,
    @strict,
    @leavers,
    @arriving(),
    @lowest.map(_ => lowest_number),
    @highest.map(_ => highest_number),
  )
}

fn Job.label(self, item: Int) -> Int {
  if @leavers.has(item) { panic("a leaver's label was read") }
  if item == lowest_number { return @lowest else panic("there's no lowest label") }
  if item == highest_number { return @highest else panic("there's no highest label") }
  if item < @shelf.size { @shelf[item] } else { @arrivals[item - @shelf.size] }
}

fn Job.arriving(self) -> List<Int> { indexes(@arrivals.size).map(at => @shelf.size + at) }

fn Job.is_going(self, item: Int) -> Bool {
  if @leavers.has(item) { return true }
  is_inside = (@lowest else Int.min_value()) <= @label(item) <= (@highest else Int.max_value())
  not is_inside and not @required.has(item)
}

fn Job.plan_by_hand(self) -> Plan {
  var shelf = indexes(@shelf.size), steps = List<Step>()
  for item in 0..@shelf.size {
    if not @is_going(item) { continue }
    from = place_of(shelf, item)
    shelf.remove(from)
    steps.push(:take_off(item, from))
  }

  weights = @weights.map(given => shelf.map(item => given[item]))
  required = @required.map(item => place_of(shelf, item))
  chain = chains.best(
    shelf.map(item => @label(item)),
    (a, b) => a < b,
    weights,
    required,
    @strict,
  ) catch chains.Conflict(pair) {
    fail chains.Conflict { first: shelf[pair.first], second: shelf[pair.second] }
  }

  kept = chain.kept.map(at => shelf[at])
  sorted = (shelf + @arriving()).sorted_by(item => (@label(item), item))
  remaining = sorted.filter(item => item < @shelf.size)
  for at, item in remaining {
    if kept.has(item) { continue }
    from = place_of(shelf, item)
    shelf.remove(from)
    to = if at == 0 { 0 } else { place_of(shelf, remaining[at - 1]) + 1 }
    shelf.insert(to, item)
    if from != to { steps.push(:move(item, from, to)) }
  }

  for item in sorted.filter(item => item >= @shelf.size) {
    to = shelf.count(other => (@label(other), other) < (@label(item), item))
    shelf.insert(to, item)
    steps.push(:put_in(item, to))
  }

  Plan { kept, weight: chain.weight, sorted, steps }
}

fn Job.check(self) {
  expected = @plan_by_hand() catch chains.Conflict { first, second } {
    expect @plan() fails chains.Conflict { first, second }
    return
  }

  work = @plan()
  expect work == expected
  carry_out(@shelf.size, work, @required)
}

// The spread runs from shelves that are all ties to shelves that have few.
fn random_job(edit rng: random.Rng, spread: u8, strict: Bool) -> Job {
  size = rng.below(60)
  shelf = List.filled_by(size, _ => rng.below(Int(spread) + 1))
  weights = if rng.below(2) == 0 { none } else { some(shelf.map(_ => rng.below(7) - 2)) }
  required = indexes(size).filter(_ => rng.below(size) == 0)
  picks = List.filled_by(rng.below(size + 1), _ => rng.below(size))
  leavers = picks.filter(item => not required.has(item))
  arrivals = List.filled_by(rng.below(20), _ => rng.below(Int(spread) + 1))
  Job { shelf, weights, required, strict, leavers, arrivals }
}

test "plan gives the steps that the model does" (seed: u64, spread: u8, strict: Bool) {
  var rng = random.new(seed)
  random_job(edit rng, spread, strict).check()
}

test "plan agrees with the model given either label, or both" (
  seed: u64,
  spread: u8,
  strict: Bool,
) {
  var rng = random.new(seed)
  job = random_job(edit rng, spread, strict)
  ends = List.filled_by(2, _ => rng.below(Int(spread) + 1)).sorted()
  Job { ..job, lowest: ends[0] }.check()
  Job { ..job, highest: ends[1] }.check()
  Job { ..job, lowest: ends[0], highest: ends[1] }.check()
}

test "plan agrees with the model on every shelf of four, whichever items leave" {
  strict = each(false, true)
  weights = each([1, 1, 1, 1], [2, -1, 0, 1], [-1, -1, -1, -1])
  for digits in 0..81 {
    shelf = [1, 3, 9, 27].map(place => digits / place % 3)
    for mask in 0..16 {
      leavers = indexes(4).filter(item => (mask >> item) % 2 == 1)
      Job { shelf, weights, required: [], strict, leavers, arrivals: [2, 0] }.check()
    }
  }
}
