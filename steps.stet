// Works out the steps of a plan, and the positions that each one finds on the shelf.

import ./positions { Positions }

// Positions count from 0, on the shelf as the earlier steps left it.
pub type Step =
  | take_off(item: Int, from: Int)
  // The item stands at `from`, and stands at `to` once it's put back.
  | move(item: Int, from: Int, to: Int)
  | put_in(item: Int, to: Int)

pub fn Step.item(self) -> Int {
  match self {
    :take_off(item, _) | :move(item, _, _) | :put_in(item, _) => item
  }
}

// Takes off each leaver, from left to right.
pub fn take_offs(is_leaving: [Bool]) -> List<Step> {
  var steps = List<Step>()
  for item, leaves in is_leaving {
    if leaves { steps.push(:take_off(item, item - steps.size)) }
  }

  steps
}

// Puts each item that isn't kept directly after the one that's ahead of it in `order`. `shelf` has
// the items' numbers, and the other two lists have indexes into it.
pub fn moves(shelf: [Int], order: [Int], kept: [Int]) -> List<Step> {
  // Mark i is just ahead of where shelf[i] first stood, and the last mark is the shelf's end.
  var marks = Positions.new(shelf.size + 1), steps = List<Step>()

  // The strays that follow a kept item pile up between it and the next mark, which is `target`.
  var gap = 0, target = 0
  for index in order {
    if gap < kept.size and kept[gap] == index {
      gap += 1
      target = index + 1
      continue
    }

    from = marks.get(index)
    marks.shift_from(index + 1, -1)
    to = marks.get(target)
    marks.shift_from(target, 1)
    if from != to { steps.push(:move(shelf[index], from, to)) }
  }

  steps
}

// Puts in each arrival, in sorted order. All that belongs ahead of it is there by then, so it goes
// straight to its final position.
pub fn put_ins(sorted: [Int], first_arrival: Size) -> List<Step> {
  var steps = List<Step>()
  for to, item in sorted {
    if item >= first_arrival { steps.push(:put_in(item, to)) }
  }

  steps
}
