// This file is only here for its proofs. A generic function is proved for the types and closures
// that the package gives it, so these calls give it every possible comparison: one that looks its
// answers up in a table. Each item is a row's number, and rows may repeat.

import ./chains { Chain, Plan, is_valid_without }
import ./ranking { goes_wrong_at }
import ./steps { Step, are_economical, carried_out }

pub type Table = Set<(Int, Int)>

pub fn best(items: [Int], table: Table, weights: [Int]?, required: [Int], strict: Bool) -> Chain {
  claim never panics
  claim terminates

  chains.best(items, (a, b) => table.has((a, b)), weights, required, strict)
}

pub fn plan(
  items: [Int],
  table: Table,
  weights: [Int]?,
  required: [Int],
  strict: Bool,
  leavers: [Int],
  arrivals: [Int],
  lowest: Int?,
  highest: Int?,
) -> Plan {
  claim never panics
  claim terminates

  chains.plan(
    items,
    (a, b) => table.has((a, b)),
    weights,
    required,
    strict,
    leavers,
    arrivals,
    lowest,
    highest,
  )
}

pub fn piles(items: [Int], table: Table, strict: Bool) -> List<List<Int>> {
  claim never panics
  claim terminates

  chains.piles(items, (a, b) => table.has((a, b)), strict)
}

// So the claim on a BadComparison can't be met by naming two items that are merely out of order.
pub proof fn a_valid_comparison_goes_wrong_nowhere(
  items: [Int],
  table: Table,
  first: Int,
  second: Int,
) {
  require is_strict_weak_order(items, (a, b) => table.has((a, b)))
  claim not goes_wrong_at(items, (a, b) => table.has((a, b)), first, second)
}

// So the claims on odd items ask no more of the others than sorting them would.
pub proof fn sorting_the_others_is_enough(items: [Int], table: Table, odd: [Int], others: [Int]) {
  require every index, item in items { odd.has(index) or others.has(item) }
  require is_strict_weak_order(others, (a, b) => table.has((a, b)))
  claim is_valid_without(items, (a, b) => table.has((a, b)), odd)
}

// So what `plan` claims of its final order means that it only takes off shelf items that are going.
pub proof fn an_item_taken_off_is_gone(item_count: Size, work: [Step], sorted: [Int], item: Int) {
  require are_economical(work), carried_out(range_list(0, item_count), work) == some(sorted)
  claim if work.any(step => step is :take_off(taken, _) and taken == item) {
    0 <= item < item_count and not sorted.has(item)
  }

  claim if work.all(step => step.item() != item) {
    sorted.count_of(item) == Int(0 <= item < item_count)
  }

  decreases work.size

  if work.size > 0 {
    earlier = work[..work.size - 1]
    row = carried_out(range_list(0, item_count), earlier) else []
    an_item_taken_off_is_gone(item_count, earlier, row, item)
  }
}
