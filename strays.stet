// Works out where the items that aren't kept belong.

// The item at `index` belongs in a gap of the chain. Gap g is just before kept[g], so gap 0 is the
// front and gap kept.size is the end.
pub data Stray { index: Int, gap: Int }

// Returns the items of `order` that aren't kept. `kept` has to be a subsequence of `order`.
pub fn find(order: [Int], kept: [Int]) -> List<Stray> {
  var strays = List<Stray>(), gap = 0
  for index in order {
    if gap < kept.size and kept[gap] == index {
      gap += 1
    } else {
      strays.push(Stray { index, gap })
    }
  }

  strays
}
