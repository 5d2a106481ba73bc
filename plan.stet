// Turns the best chain into a work plan, with the positions that a person at the shelf would see.

part of chains

pub type Step = steps.Step

pub data Plan {
  // The items that no step touches, from first to last.
  kept: List<Int>,
  // Their total weight, or their number if no weights were given.
  weight: i128,
  // The final order. Equal items are in the order of their numbers.
  sorted: List<Int>,
  steps: List<Step>,
}

// Returns the steps that sort a shelf, and leave the items that `best` would keep. It takes
// O(n log n) time, and its arguments are as they are for `best`.
pub fn plan<T>(
  items: [T],
  before: fn(T, T) -> Bool,
  weights: [Int]? = none,
  required: [Int] = [],
  strict: Bool = false,
) -> Plan fails Conflict | NoSuchItem | WrongWeightCount | BadComparison {
  Chain { kept, weight, sorted, .. } = best(items, before, weights, required, strict)
  Plan { kept, weight, sorted, steps: steps.moves(sorted, kept) }
}
