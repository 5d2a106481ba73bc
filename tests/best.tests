// Cases for `best` that were worked out by hand.

import chains { BadComparison, Conflict, NoSuchItem, Stray, WrongWeightCount, best, piles, plan }
import ./helpers { less }

test "the kept items needn't be adjacent" {
  expect best([10, 80, 20, 30, 5, 40], less).kept == [0, 2, 3, 5]
}

test "an empty list has an empty chain" { expect best(List<Int>(), less).kept.is_empty() }

test "equal items are in order, unless the chain has to be strict" {
  expect best([1, 2, 2, 2, 3], less).kept == [0, 1, 2, 3, 4]
  expect best([1, 2, 2, 2, 3], less, strict: true).kept == [0, 1, 4]
}

test "of equally good chains, the one that ends soonest is kept" {
  expect best([3, 2, 1], less).kept == [0]
  expect best([2, 1, 4, 3], less).kept == [0, 2]
}

test "the comparison decides what's in order" {
  words = ["three", "a", "four", "six", "eleven", "on"]
  expect best(words, (a, b) => a.size > b.size).kept == [0, 2, 3, 5]
}

test "strays go at the front, between kept items or at the end" {
  chain = best([10, 80, 20, 30, 5, 40, 25], less)
  expect chain.kept == [0, 2, 3, 5]
  expect chain.strays
    == [Stray { index: 4, gap: 0 }, Stray { index: 6, gap: 2 }, Stray { index: 1, gap: 4 }]
  expect chain.sorted == [4, 0, 2, 6, 3, 5, 1]
}

test "strays that share a gap are listed in the order that they belong" {
  chain = best([1, 7, 8, 9, 4, 3], less)
  expect chain.strays == [Stray { index: 5, gap: 1 }, Stray { index: 4, gap: 1 }]
}

test "one heavy item outweighs a longer chain" {
  chain = best([9, 1, 2, 3], less, weights: [10, 3, 3, 3])
  expect chain.kept == [0] and chain.weight == 10
}

test "an item that weighs nothing isn't moved without need, but one that weighs less is" {
  expect best([1, 2, 3], less, weights: [0, 0, 0]).kept == [0, 1, 2]
  expect best([1, 2, 3], less, weights: [1, -1, 1]).strays == [Stray { index: 1, gap: 1 }]
  expect best([1, 2], less, weights: [-1, -1]).kept.is_empty()
}

test "the largest weights add up exactly" {
  most = Int.max_value()
  chain = best([2, 3, 4, 0, 1, 2], less, weights: [most, most, most - 1, most, most, most])
  expect chain.kept == [3, 4, 5] and chain.weight == i128(most) * 3
}

test "the lowest weights add up exactly, in a chain and in a plan" {
  weights = List.filled(3, Int.min_value())
  chain = best([1, 2, 3], less, weights, required: [0, 1, 2])
  expect chain.kept == [0, 1, 2] and chain.weight == -27670116110564327424

  work = plan([1, 2, 3], less, weights, required: [0, 1, 2])
  expect work.kept == [0, 1, 2] and work.weight == -27670116110564327424
}

test "there has to be a weight for each item" {
  expect best([1, 2], less, weights: [1]) fails WrongWeightCount { items: 2, weights: 1 }
  expect best([1, 2], less, weights: []) fails WrongWeightCount { items: 2, weights: 0 }
  expect best([1], less, weights: [1, 1]) fails WrongWeightCount { items: 1, weights: 2 }
  expect "{WrongWeightCount { items: 2, weights: 1 }}" == "got 1 weight for 2 items"
}

test "a required item stays, whatever that costs" {
  expect best([10, 80, 20, 30, 90], less, required: [1]).kept == [0, 1, 4]
  expect best([1, 2, 3], less, weights: [1, -5, 1], required: [1]).weight == -3
}

test "required items can be given in any order, and more than once" {
  expect best([10, 80, 20, 30, 90], less, required: [4, 1, 4]).kept == [0, 1, 4]
}

test "required items that contradict each other are reported as a pair" {
  expect best([10, 80, 20, 30], less, required: [3, 0, 1]) fails Conflict { first: 1, second: 3 }
  expect best([7, 7], less, required: [0, 1]).kept == [0, 1]
  expect best([7, 7], less, required: [0, 1], strict: true) fails Conflict { first: 0, second: 1 }
}

test "a required item has to exist" {
  index = each(-1, 2, Int.min_value(), Int.max_value())
  expect best([1, 2], less, required: [0, index]) fails NoSuchItem { index }
}

test "the two zeros of a float are equal, and its infinities sort to the ends" {
  readings = [0.0, -0.0, F64.infinity(), -F64.infinity()]
  chain = best(readings, (a, b) => a < b)
  expect chain.kept == [0, 1, 2] and chain.sorted == [3, 0, 1, 2]
  expect piles(readings, (a, b) => a < b) == [[0, 1, 2], [3]]

  expect best(readings, (a, b) => a < b, strict: true).kept == [0, 2]
  expect piles(readings, (a, b) => a < b, strict: true) == [[0, 2], [1], [3]]
}

test "of several conflicts, the first between neighboring required items is reported" {
  expect best([5, 6, 1, 0], less, required: [3, 2, 1, 0]) fails Conflict { first: 1, second: 2 }
}

test "a wrong argument is reported ahead of a conflict" {
  items = [2, 1, 1]
  expect best(items, (a, b) => a <= b, weights: [], required: [0, 1, 9]) fails WrongWeightCount {
    ..,
  }

  expect best(items, (a, b) => a <= b, required: [0, 1, 9]) fails NoSuchItem { .. }
  expect best(items, (a, b) => a <= b, required: [0, 1]) fails BadComparison { .. }
}

test "each failure says which items are at fault" {
  expect "{Conflict { first: 1, second: 3 }}"
    == "items 1 and 3 are both required, but aren't in order"
  expect "{NoSuchItem { index: 9 }}" == "item 9 is required, but there's no such item"
  expect "{BadComparison { first: 2, second: 1 }}".contains("items 2 and 1")
}
