// Cases for `plan` that were worked out by hand. Those on a range are in range.tests.

import chains {
  BadComparison, Conflict, NoSuchItem, NoSuchLeaver, RequiredLeaver, WrongWeightCount, plan,
}
import ./helpers { Parcel, less, nan }

test "each move's positions allow for the moves before it" {
  work = plan(["Austen", "Woolf", "Bronte", "Dickens", "Achebe", "Eliot"], (a, b) => a < b)
  expect work.kept == [0, 2, 3, 5] and work.weight == 4
  expect work.steps == [:move(4, 4, 0), :move(1, 2, 5)]
  expect work.sorted == [4, 0, 2, 3, 5, 1]
}

test "a stray that hasn't been moved yet still takes up a place" {
  work = plan([40, 10, 90, 20, 30, 50, 60], less)
  expect work.kept == [1, 3, 4, 5, 6]
  expect work.steps == [:move(0, 0, 4), :move(2, 1, 6)]
  expect work.sorted == [1, 3, 4, 0, 5, 6, 2]
}

test "a stray that's already in its place has no step" {
  work = plan([1, 2, 3], less, weights: [1, -4, 1])
  expect work.kept == [0, 2] and work.steps.is_empty()
}

test "a leaver isn't kept, however heavy it is" {
  work = plan([50, 30, 10, 20], less, weights: [9, 5, 1, 1], leavers: [0])
  expect work.kept == [1] and work.weight == 5
  expect work.steps == [:take_off(0, 0), :move(2, 1, 0), :move(3, 2, 1)]
  expect work.sorted == [2, 3, 1]
}

test "a required item goes by its original number" {
  work = plan([50, 30, 10, 20], less, weights: [9, 5, 1, 1], required: [3], leavers: [0])
  expect work.kept == [2, 3] and work.weight == 2
  expect work.steps == [:take_off(0, 0), :move(1, 0, 2)]
  expect work.sorted == [2, 3, 1]
}

test "a leaver's label can be unreadable" {
  work = plan([3.0, nan, 1.0, 2.0], (a, b) => a < b, leavers: [1])
  expect work.kept == [2, 3]
  expect work.steps == [:take_off(1, 1), :move(0, 0, 2)]
}

test "every item can leave" {
  work = plan([2, 1], less, leavers: [1, 0])
  expect work.kept.is_empty() and work.weight == 0 and work.sorted.is_empty()
  expect work.steps == [:take_off(0, 0), :take_off(1, 0)]
}

test "a conflict names items by their original numbers" {
  expect plan([9, 5, 7, 3], less, required: [1, 3], leavers: [0]) fails Conflict {
    first: 1,
    second: 3,
  }
}

test "the lowest item that's both required and leaving is reported" {
  expect plan([9, 5, 7, 3], less, required: [1, 3], leavers: [3, 1]) fails RequiredLeaver {
    index: 1,
  }

  expect plan([9, 5, 7, 3], less, required: [3, 2], leavers: [3, 0, 2]) fails RequiredLeaver {
    index: 2,
  }
}

test "the first leaver that isn't on the shelf is reported" {
  index = each(-1, 2, Int.min_value(), Int.max_value())
  expect plan([1, 2], less, leavers: [0, index, 7, -7]) fails NoSuchLeaver { index }
}

test "of several faults, the one that's first in the README's list is reported" {
  shelf = [2.0, 1.0, nan, 5.0]
  expect plan(shelf, (a, b) => a < b, weights: [1, 1, 1], required: [0, 1, 3, 8], leavers: [
    3, 9,
  ]) fails WrongWeightCount { items: 4, weights: 3 }
  expect plan(shelf, (a, b) => a < b, required: [0, 1, 3, 8], leavers: [3, 9]) fails NoSuchItem {
    index: 8,
  }

  expect plan(shelf, (a, b) => a < b, required: [0, 1, 3], leavers: [3, 9]) fails NoSuchLeaver {
    index: 9,
  }

  expect plan(shelf, (a, b) => a < b, required: [0, 1, 3], leavers: [3]) fails RequiredLeaver {
    index: 3,
  }

  expect plan(shelf, (a, b) => a < b, required: [0, 1], leavers: [3]) fails BadComparison { .. }
  expect plan(shelf, (a, b) => a < b, required: [0, 1], leavers: [3, 2]) fails Conflict {
    first: 0,
    second: 1,
  }
}

test "a leaver's failure says what's wrong with it" {
  expect "{NoSuchLeaver { index: 4 }}" == "item 4 is leaving, but isn't on the shelf"
  expect "{RequiredLeaver { index: 1 }}" == "item 1 is both required and leaving"
}

test "the leavers go first, then the strays move, and then the arrivals go in" {
  work = plan([77, 10, 40, 20, 99, 30, 35], less, leavers: [4, 0, 4], arrivals: [25, 5])
  expect work.kept == [1, 3, 5, 6]
  expect work.steps
    == [:take_off(0, 0), :take_off(4, 3), :move(2, 1, 4), :put_in(8, 0), :put_in(7, 3)]
  expect work.steps.map(step => step.item()) == [0, 4, 2, 8, 7]
  expect work.sorted == [8, 1, 3, 7, 5, 6, 2]
}

test "equal items end in the order of their numbers, even if the chain is strict" {
  work = plan([1, 2, 2, 3], less, strict: true, arrivals: [2, 2])
  expect work.kept == [0, 1, 3]
  expect work.steps == [:put_in(4, 3), :put_in(5, 4)]
  expect work.sorted == [0, 1, 2, 4, 5, 3]
}

test "a strict plan can take more steps than one that isn't strict" {
  strict = plan([3, 1, 1, 1], less, strict: true)
  expect strict.kept == [0]
  expect strict.steps == [:move(1, 1, 0), :move(2, 2, 1), :move(3, 3, 2)]

  work = plan([3, 1, 1, 1], less)
  expect work.kept == [1, 2, 3] and work.steps == [:move(0, 0, 3)]
}

test "an empty shelf can have arrivals" {
  work = plan(List<Int>(), less, arrivals: [2, 1])
  expect work.kept.is_empty() and work.weight == 0
  expect work.steps == [:put_in(1, 0), :put_in(0, 1)]
}

test "an arrival can't leave, be required or have a weight" {
  expect plan([9, 5, 7, 3], less, leavers: [4], arrivals: [6]) fails NoSuchLeaver { index: 4 }
  expect plan([9, 5, 7, 3], less, required: [4], arrivals: [6]) fails NoSuchItem { index: 4 }
  expect plan([9], less, weights: [1, 1], arrivals: [6]) fails WrongWeightCount {
    items: 1,
    weights: 2,
  }
}

test "items needn't be copyable" {
  shelf = [Parcel { grams: 3 }, Parcel { grams: 1 }]
  work = plan(shelf, (a, b) => a.grams < b.grams, arrivals: [Parcel { grams: 2 }])
  expect work.steps == [:move(1, 1, 0), :put_in(2, 1)]
}
