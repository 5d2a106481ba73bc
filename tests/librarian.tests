// Follows the package's answers on a real list, knowing nothing of how they were chosen.

import chains { Chain, Plan }
import ./helpers { indexes }

// Takes the strays off the shelf, and puts each one back as directed.
pub fn reshelve(size: Size, chain: Chain) -> List<Int> {
  var shelf = indexes(size)
  shelf.retain(index => not chain.strays.any(stray => stray.index == index))
  for stray in chain.strays {
    at = if chain.kept.get(stray.gap) is some(next) {
      shelf.find(next) else panic("a kept item was taken off the shelf")
    } else {
      shelf.size
    }

    shelf.insert(at, stray.index)
  }

  shelf
}

// Takes each step in turn, and expects it to be right and the shelf to end in the final order.
pub fn carry_out(size: Size, work: Plan, required: [Int] = []) {
  var shelf = indexes(size), touched = Set<Int>()
  for step in work.steps {
    expect not work.kept.has(step.item()) and not required.has(step.item())
    expect not touched.has(step.item())
    touched.add(step.item())

    match step {
      :take_off(item, from) => { expect shelf.remove(from) == item }
      :move(item, from, to) => {
        expect shelf.remove(from) == item and from != to
        shelf.insert(to, item)
      }
      :put_in(item, to) => shelf.insert(to, item)
    }
  }

  expect shelf == work.sorted
}
