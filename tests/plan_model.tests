// Compares `plan` with a model that moves the items of a real list, one at a time.

import chains { Plan, Step }
import random

data Job { shelf: List<Int>, weights: List<Int>?, required: List<Int>, strict: Bool }

fn numbers(size: Size) -> List<Int> { List.filled_by(size, i => i) }

fn place_of(shelf: [Int], item: Int) -> Int { shelf.find(item) else panic("an item is missing") }

fn Job.plan(self) -> Plan {
  chains.plan(@shelf, (a, b) => a < b, @weights, @required, @strict)
}

fn Job.plan_by_hand(self) -> Plan {
  chain = chains.best(@shelf, (a, b) => a < b, @weights, @required, @strict)
  sorted = numbers(@shelf.size).sorted_by(item => (@shelf[item], item))

  var shelf = numbers(@shelf.size), steps = List<Step>()
  for at, item in sorted {
    if chain.kept.has(item) { continue }
    from = place_of(shelf, item)
    shelf.remove(from)
    to = if at == 0 { 0 } else { place_of(shelf, sorted[at - 1]) + 1 }
    shelf.insert(to, item)
    if from != to { steps.push(:move(item, from, to)) }
  }

  Plan { kept: chain.kept, weight: chain.weight, sorted, steps }
}

// Does what a librarian would, who knows nothing of how the steps were chosen.
fn Job.carry_out(self, work: Plan) {
  var shelf = numbers(@shelf.size), touched = Set<Int>()
  for step in work.steps {
    expect not work.kept.has(step.item()) and not @required.has(step.item())
    expect not touched.has(step.item())
    touched.add(step.item())

    match step {
      :move(item, from, to) => {
        expect shelf.remove(from) == item and from != to
        shelf.insert(to, item)
      }
    }
  }

  expect shelf == work.sorted
}

fn Job.check(self) {
  expected = @plan_by_hand() catch chains.Conflict { first, second } {
    expect @plan() fails chains.Conflict { first, second }
    return
  }

  work = @plan()
  expect work == expected
  @carry_out(work)
}

// The spread runs from shelves that are all ties to shelves that have few.
test "it gives the steps that the model does" (seed: u64, spread: u8, strict: Bool) {
  var rng = random.new(seed)
  size = rng.below(60)
  shelf = List.filled_by(size, _ => rng.below(Int(spread) + 1))
  weights = if rng.below(2) == 0 { none } else { some(shelf.map(_ => rng.below(7) - 2)) }
  required = numbers(size).filter(_ => rng.below(size) == 0)
  Job { shelf, weights, required, strict }.check()
}
