// Cases for a plan's range that were worked out by hand.

import chains {
  BadComparison, Conflict, NoSuchItem, NoSuchLeaver, RequiredLeaver, SwappedRange, WrongWeightCount,
  plan,
}
import ./helpers { Parcel, less, nan }

test "items outside the range are taken off" {
  work = plan([77, 10, 40, 20, 99, 30, 35], less, lowest: 10, highest: 50)
  expect work.kept == [1, 3, 5, 6]
  expect work.steps == [:take_off(0, 0), :take_off(4, 3), :move(2, 1, 4)]
  expect work.sorted == [1, 3, 5, 6, 2]
}

test "a range can have just a lowest label" {
  work = plan([5, 6, 7, 30, 20, 25], less, lowest: 20)
  expect work.kept == [4, 5]
  expect work.steps == [:take_off(0, 0), :take_off(1, 0), :take_off(2, 0), :move(3, 0, 2)]
}

test "a range can have just a highest label" {
  work = plan([5, 6, 7, 30, 20, 25], less, highest: 20)
  expect work.kept == [0, 1, 2, 4]
  expect work.steps == [:take_off(3, 3), :take_off(5, 4)]
}

test "an item that equals a label is inside, strict or not" {
  work = plan([20, 10, 21, 15, 9, 20], less, strict: each(false, true), lowest: 10, highest: 20)
  expect work.kept == [1, 3, 5]
  expect work.steps == [:take_off(2, 2), :take_off(4, 3), :move(0, 0, 2)]
}

test "the two labels can be equal" {
  work = plan([20, 10, 21, 15, 9, 20], less, lowest: 20, highest: 20)
  expect work.kept == [0, 5]
  expect work.steps == [:take_off(1, 1), :take_off(2, 1), :take_off(3, 1), :take_off(4, 1)]
}

test "leavers and items outside go together, once each, and every arrival goes in" {
  shelf = [12, 90, 14, 3, 18, 16]
  work = plan(shelf, less, leavers: [3, 2], arrivals: [60, 13], lowest: 10, highest: 20)
  expect work.kept == [0, 4]
  expect work.steps == [
    :take_off(1, 1),
    :take_off(2, 1),
    :take_off(3, 1),
    :move(5, 2, 1),
    :put_in(7, 1),
    :put_in(6, 4),
  ]
  expect work.sorted == [0, 7, 5, 4, 6]
}

test "an item outside the range has a weight, but isn't kept for it" {
  work = plan([50, 30, 10, 20], less, weights: [9, 5, 1, 1], highest: 40)
  expect work.kept == [1] and work.weight == 5
  expect work.steps == [:take_off(0, 0), :move(2, 1, 0), :move(3, 2, 1)]
  expect work.sorted == [2, 3, 1]

  expect plan([50, 30, 10, 20], less, weights: [5, 1, 1], highest: 40) fails WrongWeightCount {
    items: 4,
    weights: 3,
  }
}

test "every item can be outside" {
  work = plan([9, 5, 7, 3], less, lowest: 10, highest: 20)
  expect work.kept.is_empty() and work.sorted.is_empty()
  expect work.steps == [:take_off(0, 0), :take_off(1, 0), :take_off(2, 0), :take_off(3, 0)]
}

test "swapped labels are refused, even on an empty shelf" {
  expect plan([9, 5, 7, 3], less, lowest: 8, highest: 2) fails SwappedRange {}
  expect plan(List<Int>(), less, lowest: 8, highest: 2) fails SwappedRange {}
  expect plan([9, 5, 7, 3], (a, b) => a > b, lowest: 2, highest: 8) fails SwappedRange {}
  expect "{SwappedRange {}}" == "the highest label sorts before the lowest (are they swapped?)"
}

fn plan_swapped(weights: [Int]? = none, required: [Int] = [], leavers: [Int] = []) -> chains.Plan {
  plan([9, 5, 7, 3], less, weights, required, leavers: leavers, lowest: 8, highest: 2)
}

test "the other wrong arguments are reported ahead of swapped labels" {
  expect plan_swapped(weights: [1]) fails WrongWeightCount { items: 4, weights: 1 }
  expect plan_swapped(required: [4]) fails NoSuchItem { index: 4 }
  expect plan_swapped(leavers: [4]) fails NoSuchLeaver { index: 4 }
  expect plan_swapped(required: [1], leavers: [1]) fails RequiredLeaver { index: 1 }
}

test "swapped labels are reported ahead of the comparison and a conflict" {
  arrivals = [1.0, nan, 3.0]
  expect plan([5.0], (a, b) => a < b, arrivals: arrivals) fails BadComparison { .. }
  expect plan(
    [5.0],
    (a, b) => a < b,
    arrivals: arrivals,
    lowest: 8.0,
    highest: 2.0,
  ) fails SwappedRange {}
  expect plan_swapped(required: [0, 1]) fails SwappedRange {}
}

test "the range goes by the comparison" {
  work = plan([9, 7, 3, 5, 1], (a, b) => a > b, lowest: 7, highest: 3)
  expect work.sorted == [1, 3, 2]
}

test "a required item stays, even if it's outside the range" {
  work = plan([5, 30, 99, 20, 77], less, required: [2], lowest: 10, highest: 50)
  expect work.kept == [1, 2]
  expect work.steps == [:take_off(0, 0), :take_off(4, 3), :move(3, 2, 0)]
  expect work.sorted == [3, 1, 2]
}

test "the items that belong move around a required item outside the range" {
  work = plan([99, 10, 20, 30, 40], less, required: [0], lowest: 10, highest: 50)
  expect work.kept == [0]
  expect work.steps == [:move(1, 1, 0), :move(2, 2, 1), :move(3, 3, 2), :move(4, 4, 3)]
}

test "a required item outside the range can still conflict, and can't be a leaver" {
  expect plan([5, 99, 20], less, required: [1, 2], lowest: 10, highest: 50) fails Conflict {
    first: 1,
    second: 2,
  }

  expect plan([5, 99], less, required: [1], leavers: [1], highest: 50) fails RequiredLeaver {
    index: 1,
  }
}

test "labels can be text" {
  names = ["Woolf", "Bronte", "Achebe"]
  expect plan(names, (a, b) => a < b, lowest: "B", highest: "M").sorted == [1]

  owned: List<Text> = ["Woolf", "Bronte", "Achebe"]
  sign: Text? = "M"
  expect plan(owned, (a, b) => a < b, lowest: "B", highest: sign).sorted == [1]
}

test "a blank label is a real label" {
  shelf = ["Adams", "Clark", "Brown"]
  emptied = plan(shelf, (a, b) => a < b, lowest: "", highest: "")
  expect emptied.kept.is_empty()
  expect emptied.steps == [:take_off(0, 0), :take_off(1, 0), :take_off(2, 0)]

  work = plan(shelf, (a, b) => a < b, lowest: "")
  expect work.kept == [0, 1] and work.steps == [:move(2, 2, 1)]
}

test "a label isn't a prefix, so Mann is beyond M" {
  work = plan(["Adams", "Mann", "M", "Lee"], (a, b) => a < b, lowest: "A", highest: "M")
  expect work.kept == [0, 2]
  expect work.steps == [:take_off(1, 1), :move(3, 2, 1)]
  expect work.sorted == [0, 3, 2]
}

test "an arrival outside the range goes in, and the next plan takes it off" {
  expect plan([10, 20], less, arrivals: [60], lowest: 10, highest: 50).steps == [:put_in(2, 2)]
  expect plan([10, 20, 60], less, lowest: 10, highest: 50).steps == [:take_off(2, 2)]
}

test "labels needn't be copyable, and are only borrowed" {
  shelf = [Parcel { grams: 3 }, Parcel { grams: 1 }, Parcel { grams: 9 }]
  limit = Parcel { grams: 5 }
  work = plan(shelf, (a, b) => a.grams < b.grams, lowest: shelf[0], highest: limit)
  expect work.sorted == [0] and limit.grams == 5
}
