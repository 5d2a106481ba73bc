// This file is only here for its proofs. A generic function is proved for the types and closures
// that the package gives it, so these calls give it every possible comparison: one that looks its
// answers up in a table. Each item is a row's number, and rows may repeat.

import cost
import ./chains { Chain }

pub type Table = Set<(Int, Int)>

pub fn best(items: [Int], table: Table, weights: [Int]?, required: [Int], strict: Bool) -> Chain {
  claim never panics
  claim terminates

  chains.best(items, (a, b) => table.has((a, b)), weights, required, strict)
}

pub fn piles(items: [Int], table: Table, strict: Bool) -> List<List<Int>> {
  claim never panics
  claim terminates

  chains.piles(items, (a, b) => table.has((a, b)), strict)
}

// No list makes either call quadratic. Stet's count of steps takes a logarithm at its largest, so
// these limits look linear: 1,000 steps for each item are std's sort, and a search is up to 64.

pub fn best_of_ints(items: [Int], weights: [Int]?, required: [Int], strict: Bool) -> Chain {
  claim cost.steps() <= 1200 * (items.size + 1) + required.size

  chains.best(items, (a, b) => a < b, weights, required, strict)
}

pub fn piles_of_ints(items: [Int], strict: Bool) -> List<List<Int>> {
  claim cost.steps() <= 1200 * (items.size + 1)

  chains.piles(items, (a, b) => a < b, strict)
}
