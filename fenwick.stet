// The layout of a Fenwick tree, in which each node stands for a range of slots that ends at its
// own.

pub spec fn covers(node: Size, slot: Int) -> Bool { first_covered(node) <= slot <= node }

// The number's lowest bits are all clear.
pub spec fn ends_in_zeros(number: Int, bits: Int) -> Bool {
  bits >= 0 and (number & ((1 << bits) - 1)) == 0
}

// The lowest slot that a node covers.
pub fn first_covered(node: Size) -> Int {
  claim 0 <= result <= node

  node & (node + 1)
}

// The next node that covers all of this one's slots. Those in between cover none of them.
pub fn next_wider(node: Size) -> Size {
  require node < 1 << 48
  claim result > node and first_covered(result) <= first_covered(node)
  claim every between: Size {
    if node < between < result { first_covered(between) > node }
  }

  node | (node + 1)
}
