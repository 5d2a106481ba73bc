// Splits a list of ranks into the fewest piles, by patience sorting.

import ./ranking { are_ranks, follows, is_chain, rank_limit }

// Puts each item on the first pile whose last item it may follow, or else starts a new pile.
pub fn deal(ranks: [Int], strict: Bool) -> List<List<Int>> {
  proved require are_ranks(ranks)
  claim are_chains(ranks, strict, result) and cover(result, ranks.size) and are_disjoint(result)
  claim every other: List<List<Int>> {
    if are_chains(ranks, strict, other) and cover(other, ranks.size) { result.size <= other.size }
  }

  claim is_first_fit(ranks, strict, result)

  // `tops` has the rank of each pile's last item.
  var piles = List<List<Int>>(), tops = List<Int>()

  // For each pile, a fall that ends with its last item, and has an item for each pile up to it. No
  // two items of a fall can share a pile, so the last fall shows that every pile is needed.
  spec var falls = List<List<Int>>()
  for index, rank in ranks {
    invariant tops.size == piles.size and falls.size == piles.size

    // The tops never rise from one pile to the next, which allows a binary search.
    invariant tops.sorted((a, b) => a > b)
    invariant every at, members in piles {
      every member in members { 0 <= member < index and ranks[member] <= tops[at] }
    }

    // The search passes a pile only if its last item keeps this one off it.
    invariant is_first_fit(ranks, strict, piles)
    invariant every at, members in piles {
      members.size > 0 and ranks[members[members.size - 1]] == tops[at]
    }

    invariant every at, fall in falls {
      is_fall(ranks, strict, fall)
        and fall.size == at + 1
        and every member in fall { member < index and ranks[member] >= tops[at] }
    }

    limit = rank_limit(rank, strict)
    pile = tops.partition_point(top => top >= limit)
    spec fall = (falls.get(pile - 1) else []) + [index]
    if pile == piles.size {
      piles.push([index])
      tops.push(rank)
      spec falls += [fall]
    } else {
      piles[pile].push(index)
      tops[pile] = rank
      spec falls = falls.with_item_at(pile, fall)
    }
  }

  prove every other: List<List<Int>> {
    if are_chains(ranks, strict, other) and cover(other, ranks.size) { piles.size <= other.size }
  } by {
    a_fall_needs_a_pile_for_each_item(ranks, strict, falls.last() else [], other)
  }

  piles
}

pub spec fn are_chains(ranks: [Int], strict: Bool, piles: [List<Int>]) -> Bool {
  every pile in piles { is_chain(ranks, strict, pile) }
}

// Each index below `count` is in some pile.
pub spec fn cover(piles: [List<Int>], count: Int) -> Bool {
  every index in 0..count {
    any pile in piles { pile.has(index) }
  }
}

// No index is in two piles.
pub spec fn are_disjoint(piles: [List<Int>]) -> Bool {
  every j in 0..piles.size {
    every i in 0..j {
      every index in piles[i] { not piles[j].has(index) }
    }
  }
}

// No pile is empty, and each item was kept off every earlier pile by an item that was already
// there.
pub spec fn is_first_fit(ranks: [Int], strict: Bool, piles: [List<Int>]) -> Bool {
  (every pile in piles { pile.size > 0 }) and every j in 0..piles.size {
    every i in 0..j {
      every index in piles[j] {
        any blocker in piles[i] {
          blocker < index and not follows(ranks, strict, blocker, index)
        }
      }
    }
  }
}

// A fall is a subsequence in which no item may follow another.
spec fn is_fall(ranks: [Int], strict: Bool, picks: [Int]) -> Bool {
  (every pick in picks { 0 <= pick < ranks.size }) and every j in 0..picks.size {
    every i in 0..j {
      picks[i] < picks[j] and not follows(ranks, strict, picks[i], picks[j])
    }
  }
}

spec fn pile_of(piles: [List<Int>], index: Int) -> Int {
  piles.find_where(pile => pile.has(index)) else -1
}

proof fn a_fall_needs_a_pile_for_each_item(
  ranks: [Int],
  strict: Bool,
  fall: [Int],
  piles: [List<Int>],
) {
  require is_fall(ranks, strict, fall), are_chains(ranks, strict, piles), cover(piles, ranks.size)
  claim fall.size <= piles.size

  pigeonhole_in_range(fall, index => pile_of(piles, index), 0, piles.size)
}
