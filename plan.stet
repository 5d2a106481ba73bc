// Turns the best chain into a work plan, with the positions that a person at the shelf would see.

part of chains

pub type Step = steps.Step

pub data Plan {
  // The items that no step touches, from first to last.
  kept: List<Int>,
  // Their total weight, or their number if no weights were given.
  weight: i128,
  // The final order, which has everything but the leavers. Equal items are in the order of their
  // numbers.
  sorted: List<Int>,
  // The leavers from left to right, then the moves and then the arrivals, both in sorted order.
  steps: List<Step>,
}

// A leaver's index isn't on the shelf.
pub data NoSuchLeaver { index: Int }

NoSuchLeaver is Shown {
  fn text(self) -> Text { "item {@index} is leaving, but isn't on the shelf" }
}

// An item can't both stay and go.
pub data RequiredLeaver { index: Int }

RequiredLeaver is Shown {
  fn text(self) -> Text { "item {@index} is both required and leaving" }
}

// Returns the steps that sort a shelf, and don't touch the items that `best` would keep if the
// leavers weren't there. It takes O(n log n) time.
//
// - `leavers` has the indexes of the items that must go, in any order. They're never compared.
// - `arrivals` has new items, which are numbered from `items.size` up. They don't affect what's
//   kept.
// - The other arguments are as they are for `best`, so the leavers have weights too.
pub fn plan<T>(
  items: [T],
  before: fn(T, T) -> Bool,
  weights: [Int]? = none,
  required: [Int] = [],
  strict: Bool = false,
  leavers: [Int] = [],
  arrivals: [T] = [],
) -> Plan
    fails Conflict | NoSuchItem | NoSuchLeaver | RequiredLeaver | WrongWeightCount | BadComparison {
  check_weight_count(weights, items.size)
  is_required = mark(required, items.size)
  is_leaving = mark(leavers, items.size) catch NoSuchItem { index } { fail NoSuchLeaver { index } }
  if leavers.filter(index => is_required[index]).min() is some(index) {
    fail RequiredLeaver { index }
  }

  // The other modules only see the remaining items followed by the arrivals, so their indexes have
  // to be looked up in `numbers`.
  remaining = List.filled_by(items.size, index => index).filter(index => not is_leaving[index])
  numbers = remaining + List.filled_by(arrivals.size, index => items.size + index)
  var compared = List<read T>()
  for number in remaining { compared.push(items[number]) }
  for arrival in arrivals { compared.push(arrival) }
  ranked = ranking.rank(compared, (a, b) => before(a, b)) catch BadComparison { first, second } {
    fail BadComparison { first: numbers[first], second: numbers[second] }
  }

  remaining_weights = weights.map(given => remaining.map(number => given[number]))
  remaining_required = remaining.map(number => is_required[number])
  task = search.Task {
    ranks: ranked.ranks[..remaining.size],
    rank_count: numbers.size,
    weights: remaining_weights,
    is_required: remaining_required,
    strict,
  }

  search.Found { kept, weight } = search.best_chain(task) catch Conflict { first, second } {
    fail Conflict { first: numbers[first], second: numbers[second] }
  }

  sorted = ranked.order.map(index => numbers[index])
  moves = steps.moves(remaining, ranked.order.filter(index => index < remaining.size), kept)
  Plan {
    kept: kept.map(index => numbers[index]),
    weight,
    sorted,
    steps: steps.take_offs(is_leaving) + moves + steps.put_ins(sorted, items.size),
  }
}
