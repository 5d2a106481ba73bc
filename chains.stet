// Finds the best subsequence of a list that's already in order.
//
// Items are always named by their index in the caller's list, so they're never copied.

pub module

import ./ranking
import ./search

pub type BadComparison = ranking.BadComparison

pub data Chain {
  // The items that stay where they are, from first to last.
  kept: List<Int>,
}

// Finds the longest subsequence that's in order, in O(n log n) time.
//
// `before(a, b)` says whether a sorts before b, as `a < b` does. Equal items are in order, unless
// `strict` is true.
pub fn best<T>(items: [T], before: fn(T, T) -> Bool, strict: Bool = false) -> Chain
    fails BadComparison {
  ranked = ranking.rank(items, before)
  Chain { kept: search.best_chain(ranked.ranks, strict) }
}
