// Splits a list of ranks into the fewest piles, by patience sorting.

import ./ranking { rank_limit }

// Puts each item on the first pile whose last item it may follow, or else starts a new pile.
pub fn deal(ranks: [Int], strict: Bool) -> List<List<Int>> {
  // `tops` has the rank of each pile's last item. Those never rise from one pile to the next, which
  // allows a binary search.
  var piles = List<List<Int>>(), tops = List<Int>()
  for index, rank in ranks {
    limit = rank_limit(rank, strict)
    pile = tops.partition_point(top => top >= limit)
    if pile == piles.size {
      piles.push([index])
      tops.push(rank)
    } else {
      piles[pile].push(index)
      tops[pile] = rank
    }
  }

  piles
}
