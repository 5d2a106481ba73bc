// Finds the best subsequence of a list that's already in order.
//
// Items are always named by their index in the caller's list, so they're never copied.

pub module

import ./ranking
import ./search
import ./strays

pub type Stray = strays.Stray
pub type BadComparison = ranking.BadComparison

pub data Chain {
  // The items that stay where they are, from first to last.
  kept: List<Int>,
  // All the other items, in sorted order. Take them out, and put each in turn just before
  // kept[gap], or at the end if there's no such item. The list is then sorted.
  strays: List<Stray>,
  // Every item, as they stand once that's done. Equal items are in the order that they were given.
  sorted: List<Int>,
}

// Finds the longest subsequence that's in order, and says where the other items belong. It takes
// O(n log n) time.
//
// `before(a, b)` says whether a sorts before b, as `a < b` does. Equal items are in order, unless
// `strict` is true.
pub fn best<T>(items: [T], before: fn(T, T) -> Bool, strict: Bool = false) -> Chain
    fails BadComparison {
  ranked = ranking.rank(items, before)
  kept = search.best_chain(ranked.ranks, strict)
  Chain { kept, strays: strays.find(ranked.order, kept), sorted: ranked.order }
}
