// Works out the steps of a plan, and the positions that each one finds on the shelf.

part proofs/steps

import ./index_lists { is_rising, lists_each_index, renumbered, rising_indexes_are_in_place }
import ./lineups { Lineup }
import ./positions { Positions }
import ./ranking { Ranking, is_by_rank }

// Positions count from 0, on the shelf as the earlier steps left it.
pub type Step =
  | take_off(item: Int, from: Int)
  // The item stands at `from`, and stands at `to` once it's put back.
  | move(item: Int, from: Int, to: Int)
  | put_in(item: Int, to: Int)

pub fn Step.item(self) -> Int {
  match self {
    :take_off(item, _) | :move(item, _, _) | :put_in(item, _) => item
  }
}

// Lists all of a plan's steps. `ranked` and `kept` have indexes into the lineup.
pub fn list(lineup: Lineup, ranked: Ranking, kept: [Int], sorted: [Int]) -> List<Step> {
  proved require ranked.ranks.size == lineup.numbers.size
  proved require is_rising(kept) and is_by_rank(kept, ranked.ranks)
  proved require every index in kept { 0 <= index < lineup.remaining.size }
  proved require sorted == renumbered(ranked.order, lineup.numbers)
  claim carried_out(range_list(0, lineup.is_going.size), result) == some(sorted)
  claim are_economical(result)
  claim every step in result {
    every index in kept { step.item() != lineup.numbers[index] }
  }

  Lineup { is_going, remaining, numbers } = lineup
  prove every item in remaining { 0 <= item < is_going.size and not is_going[item] }
  order = ranked.order.filter(index => index < remaining.size)
  proof dropping_arrivals(ranked, numbers, remaining.size, is_going.size)
  first = take_offs(is_going)
  second = moves(remaining, order, kept)
  third = put_ins(sorted, is_going.size)
  proof carrying_out_in_parts(range_list(0, is_going.size), first + second, third)
  first + second + third
}

// Takes off each item that's going, from left to right.
fn take_offs(is_going: [Bool]) -> List<Step> {
  spec shelf = range_list(0, is_going.size)

  claim carried_out(shelf, result) == some(shelf.filter(item => not is_going[item]))
  claim are_economical(result)
  claim every step in result { is_going.get(step.item()) == true }

  var steps = List<Step>()
  for item, goes in is_going {
    invariant carried_out(shelf, steps)
      == some(shelf[..item].filter(x => not is_going[x]) + shelf[item..])
    invariant shelf[..item].filter(x => not is_going[x]).size == item - steps.size
    invariant every step in steps { step.item() < item and is_going.get(step.item()) == true }

    if goes { steps.push(:take_off(item, item - steps.size)) }
  }

  steps
}

// Puts each item that isn't kept directly after the one that's ahead of it in `order`. `shelf` has
// the items' numbers, and the other two lists have indexes into it.
fn moves(shelf: [Int], order: [Int], kept: [Int]) -> List<Step> {
  proved require shelf.all_distinct(item => item)
  proved require lists_each_index(order, shelf.size)
  proved require every index in kept { 0 <= index < shelf.size }
  proved require every j in 0..order.size {
    every i in 0..j {
      if kept.has(order[i]) and kept.has(order[j]) { order[i] < order[j] }
    }
  }

  claim carried_out(shelf, result) == some(renumbered(order, shelf))
  claim are_economical(result)
  claim every step in result { step is :move(_, _, _) }
  claim every step in result {
    any index in order { step.item() == shelf[index] and not kept.has(index) }
  }

  var is_kept = List.filled(shelf.size, false)
  for index in kept { is_kept[index] = true }
  prove every index, keeps in is_kept { keeps == kept.has(index) }

  // Mark i is just ahead of where shelf[i] first stood, and the last mark is the shelf's end.
  var marks = Positions.new(shelf.size + 1), steps = List<Step>()

  // The strays that follow a kept item gather between it and the next mark, which is `target`.
  var target = 0

  // The shelf as it stands, and where each item that has had its turn is on it.
  spec var row: List<Int> = shelf
  spec var places = List<Int>()
  for at, index in order {
    invariant carried_out(shelf, steps) == some(row)
    invariant places.size == at and is_layout(shelf, order, row, marks.all, places, target)
    invariant every k in at..order.size {
      if is_kept[order[k]] { order[k] >= target }
    }

    invariant every step in steps {
      any k in 0..at { step.item() == shelf[order[k]] and not is_kept[order[k]] }
    }

    if is_kept[index] {
      spec places += [marks.all[index]]
      target = index + 1
      continue
    }

    spec old_marks = marks.all
    from = marks.get(index)
    marks.shift_from(index + 1, -1)
    to = marks.get(target)
    marks.shift_from(target, 1)
    if from != to { steps.push(:move(shelf[index], from, to)) }

    proof moving_preserves_the_layout(
      shelf, order, row, old_marks, marks.all, places, target, from, to,
    )
    spec row = moved(row, from, to)
    spec places = places_after_move(places, from, to)
  }

  proof rising_indexes_are_in_place(places)
  steps
}

// Puts in each arrival, in sorted order. All that belongs ahead of it is there by then, so it goes
// straight to its final position.
fn put_ins(sorted: [Int], first_arrival: Size) -> List<Step> {
  proved require sorted.all_distinct(item => item)
  spec shelf = sorted.filter(item => item < first_arrival)

  claim carried_out(shelf, result) == some(sorted)
  claim are_economical(result)
  claim every step in result { step is :put_in(item, _) and item >= first_arrival }

  var steps = List<Step>()
  for to, item in sorted {
    invariant carried_out(shelf, steps)
      == some(sorted[..to] + sorted[to..].filter(x => x < first_arrival))
    invariant every step in steps {
      step.item() >= first_arrival and sorted[..to].has(step.item())
    }

    if item >= first_arrival { steps.push(:put_in(item, to)) }
  }

  steps
}

// The shelf that the steps leave, or none if a step's item isn't where it says, or if one of its
// positions doesn't exist.
pub spec fn carried_out(shelf: [Int], steps: [Step]) -> List<Int>? {
  decreases steps.size

  step = steps.last() else return shelf
  row = try carried_out(shelf, steps[..steps.size - 1])
  match step {
    :take_off(item, from) => without_item(row, item, from)
    :move(item, from, to) => with_item(try without_item(row, item, from), item, to)
    :put_in(item, to) => with_item(row, item, to)
  }
}

pub spec fn without_item(row: [Int], item: Int, from: Int) -> List<Int>? {
  if row.get(from) == item { row[..from] + row[from + 1..] } else { none }
}

pub spec fn with_item(row: [Int], item: Int, to: Int) -> List<Int>? {
  if 0 <= to <= row.size { row[..to] + [item] + row[to..] } else { none }
}

// No item has two steps, and no move puts an item back where it was.
pub spec fn are_economical(steps: [Step]) -> Bool {
  steps.all_distinct(step => step.item()) and every step in steps {
    if step is :move(_, from, to) { from != to }
  }
}
