// The cases from the ticket that asked for `plan`, and others worked out by hand.

import chains { plan }

fn less(a: Int, b: Int) -> Bool { a < b }

test "each move's positions allow for the moves before it" {
  work = plan(["Austen", "Woolf", "Bronte", "Dickens", "Achebe", "Eliot"], (a, b) => a < b)
  expect work.kept == [0, 2, 3, 5] and work.weight == 4
  expect work.steps == [:move(4, 4, 0), :move(1, 2, 5)]
  expect work.sorted == [4, 0, 2, 3, 5, 1]
}

test "a stray that hasn't been moved yet still takes up a place" {
  work = plan([40, 10, 90, 20, 30, 50, 60], less)
  expect work.kept == [1, 3, 4, 5, 6]
  expect work.steps == [:move(0, 0, 4), :move(2, 1, 6)]
  expect work.sorted == [1, 3, 4, 0, 5, 6, 2]
}

test "a stray that's already in its place has no step" {
  work = plan([1, 2, 3], less, weights: [1, -4, 1])
  expect work.kept == [0, 2] and work.steps.is_empty()
}
