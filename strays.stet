// Works out where the items that aren't kept belong.

import ./ranking { Ranking, is_by_rank, sorts_before }

// The item at `index` belongs in a gap of the chain. Gap g is just before kept[g], so gap 0 is the
// front and gap kept.size is the end.
pub data Stray { index: Int, gap: Int }

// Returns the items that aren't kept, in sorted order.
pub fn find(ranked: Ranking, kept: [Int]) -> List<Stray> {
  proved require is_by_rank(kept, ranked.ranks)
  proved require every index in kept { 0 <= index < ranked.ranks.size }
  claim reshelved(kept, result) == ranked.order
  claim kept.size + result.size == ranked.order.size

  var strays = List<Stray>(), gap = 0
  for at, index in ranked.order {
    invariant 0 <= gap <= kept.size and gap + strays.size == at
    invariant reshelved(kept[..gap], strays) == ranked.order[..at]
    invariant gap == kept.size
      or every done in 0..at { sorts_before(ranked.ranks, ranked.order[done], kept[gap]) }

    if gap < kept.size and kept[gap] == index {
      gap += 1
    } else {
      strays.push(Stray { index, gap })
    }
  }

  strays
}

// The list that comes of putting each stray in its gap, after the earlier strays that went there.
// A gap that doesn't exist, or that's ahead of an earlier stray's, loses items.
pub spec fn reshelved(kept: [Int], strays: [Stray]) -> List<Int> {
  decreases strays.size

  stray = strays.last() else return kept
  if not 0 <= stray.gap <= kept.size { return [] }
  reshelved(kept[..stray.gap], strays[..strays.size - 1]) + [stray.index] + kept[stray.gap..]
}
