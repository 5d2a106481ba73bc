// Works out the steps of a plan, and the positions that each one finds on the shelf.

import ./positions { Positions }

// Positions count from 0, on the shelf as the earlier steps left it.
pub type Step =
  // The item stands at `from`, and stands at `to` once it's put back.
  | move(item: Int, from: Int, to: Int)

pub fn Step.item(self) -> Int {
  match self {
    :move(item, _, _) => item
  }
}

// Puts each item that isn't kept directly after the one that's ahead of it in `order`.
pub fn moves(order: [Int], kept: [Int]) -> List<Step> {
  // Mark i is just ahead of where item i first stood, and the last mark is the shelf's end.
  var marks = Positions.new(order.size + 1), steps = List<Step>()

  // The strays that follow a kept item pile up between it and the next mark, which is `target`.
  var gap = 0, target = 0
  for item in order {
    if gap < kept.size and kept[gap] == item {
      gap += 1
      target = item + 1
      continue
    }

    from = marks.get(item)
    marks.shift_from(item + 1, -1)
    to = marks.get(target)
    marks.shift_from(target, 1)
    if from != to { steps.push(:move(item, from, to)) }
  }

  steps
}
