// Finds the best subsequence of a list that's already in order, says where the other items belong,
// and splits a list into the fewest ordered piles.
//
// Items are always named by their index in the caller's list, so they're never copied.

pub module

import ./patience
import ./ranking
import ./search
import ./strays

pub type Stray = strays.Stray
pub type Conflict = search.Conflict
pub type BadComparison = ranking.BadComparison

pub data Chain {
  // The items that stay where they are, from first to last.
  kept: List<Int>,
  // Their total weight, or their number if no weights were given. It's too wide to overflow.
  weight: i128,
  // All the other items, in sorted order. Take them out, and put each in turn just before
  // kept[gap], or at the end if there's no such item. The list is then sorted.
  strays: List<Stray>,
  // Every item, as they stand once that's done. Equal items are in the order that they were given.
  sorted: List<Int>,
}

// There has to be one weight for each item.
pub data WrongWeightCount { items: Int, weights: Int }

WrongWeightCount is Shown {
  fn text(self) -> Text {
    "got {@weights.with_noun("weight", "weights")} for {@items.with_noun("item", "items")}"
  }
}

// A required index isn't in the list.
pub data NoSuchItem { index: Int }

NoSuchItem is Shown {
  fn text(self) -> Text { "item {@index} is required, but there's no such item" }
}

// Finds the longest subsequence that's in order, and says where the other items belong. It takes
// O(n log n) time.
//
// - `before(a, b)` says whether a sorts before b, as `a < b` does.
// - With `weights`, it finds the heaviest subsequence, and the longest of those if several tie.
// - `required` has the indexes of the items that must stay, in any order.
// - Equal items are in order, unless `strict` is true.
pub fn best<T>(
  items: [T],
  before: fn(T, T) -> Bool,
  weights: [Int]? = none,
  required: [Int] = [],
  strict: Bool = false,
) -> Chain fails Conflict | NoSuchItem | WrongWeightCount | BadComparison {
  if weights is some(given) and given.size != items.size {
    fail WrongWeightCount { items: items.size, weights: given.size }
  }

  is_required = mark(required, items.size)
  ranked = ranking.rank(items, before)
  task = search.Task { ranks: ranked.ranks, weights, is_required, strict }
  search.Found { kept, weight } = search.best_chain(task)
  Chain { kept, weight, strays: strays.find(ranked.order, kept), sorted: ranked.order }
}

// Splits a list into the fewest subsequences that are each in order, and returns their indexes. It
// takes O(n log n) time. `before` and `strict` are as they are for `best`.
pub fn piles<T>(items: [T], before: fn(T, T) -> Bool, strict: Bool = false) -> List<List<Int>>
    fails BadComparison {
  patience.deal(ranking.rank(items, before).ranks, strict)
}

// Returns whether each of the items is required.
fn mark(required: [Int], item_count: Size) -> List<Bool> fails NoSuchItem {
  var is_required = List.filled(item_count, false)
  for index in required {
    if not 0 <= index < item_count { fail NoSuchItem { index } }
    is_required[index] = true
  }

  is_required
}
