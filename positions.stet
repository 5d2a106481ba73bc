// Keeps track of where things stand in a row as items are taken out and put in, in logarithmic
// time. It's a Fenwick tree of sums.

import ./fenwick { first_covered, next_wider }

// The positions of some marks, which are numbered from the left.
pub type Positions {
  // Each node has the total of the shifts that began at the marks that it covers.
  nodes: List<Int>,
}

// Each mark's position starts as its own number.
pub fn Positions.new(mark_count: Size) -> Positions {
  Positions { nodes: List.filled(mark_count, 0) }
}

pub fn Positions.get(self, mark: Size) -> Int {
  var position = Int(mark), end = mark + 1
  while end > 0 {
    position += @nodes[end - 1]
    end = first_covered(end - 1)
  }

  position
}

// Moves this mark and all the later ones to the right, or to the left if the distance is negative.
pub fn Positions.shift_from(edit self, mark: Size, distance: Int) {
  var node = mark
  while node < @nodes.size {
    @nodes[node] += distance
    node = next_wider(node)
  }
}
