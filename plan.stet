// Turns the best chain into a work plan, with the positions that a person at the shelf would see.

part of chains

pub type Step = steps.Step

pub data Plan {
  // The items that no step touches, from first to last.
  kept: List<Int>,
  // Their total weight, or their number if no weights were given.
  weight: i128,
  // The final order, which has everything but the leavers. Equal items are in the order of their
  // numbers.
  sorted: List<Int>,
  steps: List<Step>,
}

// A leaver's index isn't on the shelf.
pub data NoSuchLeaver { index: Int }

NoSuchLeaver is Shown {
  fn text(self) -> Text { "item {@index} is leaving, but isn't on the shelf" }
}

// An item can't both stay and go.
pub data RequiredLeaver { index: Int }

RequiredLeaver is Shown {
  fn text(self) -> Text { "item {@index} is both required and leaving" }
}

// Returns the steps that sort a shelf, and don't touch the items that `best` would keep if the
// leavers weren't there. It takes O(n log n) time.
//
// - `leavers` has the indexes of the items that must go, in any order. They're never compared.
// - The other arguments are as they are for `best`, so the leavers have weights too.
pub fn plan<T>(
  items: [T],
  before: fn(T, T) -> Bool,
  weights: [Int]? = none,
  required: [Int] = [],
  strict: Bool = false,
  leavers: [Int] = [],
) -> Plan
    fails Conflict | NoSuchItem | NoSuchLeaver | RequiredLeaver | WrongWeightCount | BadComparison {
  check_weight_count(weights, items.size)
  is_required = mark(required, items.size)
  is_leaving = mark(leavers, items.size) catch NoSuchItem { index } { fail NoSuchLeaver { index } }
  if leavers.filter(index => is_required[index]).min() is some(index) {
    fail RequiredLeaver { index }
  }

  // The other modules never see a leaver, so their indexes have to be looked up in `numbers`.
  numbers = List.filled_by(items.size, index => index).filter(index => not is_leaving[index])
  var compared = List<read T>()
  for number in numbers { compared.push(items[number]) }
  ranked = ranking.rank(compared, (a, b) => before(a, b)) catch BadComparison { first, second } {
    fail BadComparison { first: numbers[first], second: numbers[second] }
  }

  remaining_weights = weights.map(given => numbers.map(number => given[number]))
  remaining_required = numbers.map(number => is_required[number])
  task = search.Task {
    ranks: ranked.ranks,
    weights: remaining_weights,
    is_required: remaining_required,
    strict,
  }

  search.Found { kept, weight } = search.best_chain(task) catch Conflict { first, second } {
    fail Conflict { first: numbers[first], second: numbers[second] }
  }

  Plan {
    kept: kept.map(index => numbers[index]),
    weight,
    sorted: ranked.order.map(index => numbers[index]),
    steps: steps.take_offs(is_leaving) + steps.moves(numbers, ranked.order, kept),
  }
}
