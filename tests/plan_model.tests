// Compares `plan` with a model that moves the items of a real list, one at a time.

import chains { Plan, Step }
import random

data Job {
  shelf: List<Int>,
  weights: List<Int>?,
  required: List<Int>,
  strict: Bool,
  leavers: List<Int>,
}

fn numbers(size: Size) -> List<Int> { List.filled_by(size, i => i) }

fn place_of(shelf: [Int], item: Int) -> Int { shelf.find(item) else panic("an item is missing") }

// The items are passed by their numbers, so that the comparison can tell if it's given a leaver.
fn Job.plan(self) -> Plan {
  chains.plan(
    numbers(@shelf.size),
    (a, b) => @label(a) < @label(b),
    @weights,
    @required,
    @strict,
    @leavers,
  )
}

fn Job.label(self, item: Int) -> Int {
  if @leavers.has(item) { panic("a leaver's label was read") }
  @shelf[item]
}

fn Job.plan_by_hand(self) -> Plan {
  var shelf = numbers(@shelf.size), steps = List<Step>()
  for item in 0..@shelf.size {
    if not @leavers.has(item) { continue }
    from = place_of(shelf, item)
    shelf.remove(from)
    steps.push(:take_off(item, from))
  }

  weights = @weights.map(given => shelf.map(item => given[item]))
  required = @required.map(item => place_of(shelf, item))
  chain = chains.best(
    shelf.map(item => @label(item)),
    (a, b) => a < b,
    weights,
    required,
    @strict,
  ) catch chains.Conflict(pair) {
    fail chains.Conflict { first: shelf[pair.first], second: shelf[pair.second] }
  }

  kept = chain.kept.map(at => shelf[at])
  sorted = shelf.sorted_by(item => (@label(item), item))
  for at, item in sorted {
    if kept.has(item) { continue }
    from = place_of(shelf, item)
    shelf.remove(from)
    to = if at == 0 { 0 } else { place_of(shelf, sorted[at - 1]) + 1 }
    shelf.insert(to, item)
    if from != to { steps.push(:move(item, from, to)) }
  }

  Plan { kept, weight: chain.weight, sorted, steps }
}

// Does what a librarian would, who knows nothing of how the steps were chosen.
fn Job.carry_out(self, work: Plan) {
  var shelf = numbers(@shelf.size), touched = Set<Int>()
  for step in work.steps {
    expect not work.kept.has(step.item()) and not @required.has(step.item())
    expect not touched.has(step.item())
    touched.add(step.item())

    match step {
      :take_off(item, from) => { expect shelf.remove(from) == item }
      :move(item, from, to) => {
        expect shelf.remove(from) == item and from != to
        shelf.insert(to, item)
      }
    }
  }

  expect shelf == work.sorted
}

fn Job.check(self) {
  expected = @plan_by_hand() catch chains.Conflict { first, second } {
    expect @plan() fails chains.Conflict { first, second }
    return
  }

  work = @plan()
  expect work == expected
  @carry_out(work)
}

// The spread runs from shelves that are all ties to shelves that have few.
test "it gives the steps that the model does" (seed: u64, spread: u8, strict: Bool) {
  var rng = random.new(seed)
  size = rng.below(60)
  shelf = List.filled_by(size, _ => rng.below(Int(spread) + 1))
  weights = if rng.below(2) == 0 { none } else { some(shelf.map(_ => rng.below(7) - 2)) }
  required = numbers(size).filter(_ => rng.below(size) == 0)
  picks = List.filled_by(rng.below(size + 1), _ => rng.below(size))
  leavers = picks.filter(item => not required.has(item))
  Job { shelf, weights, required, strict, leavers }.check()
}
