// Keeps track of where things stand in a row as items are taken out and put in, in logarithmic
// time. It's a Fenwick tree of sums.

import ./fenwick { covers, ends_in_zeros, first_covered, next_wider }

// The positions of some marks, which are numbered from the left.
pub type Positions {
  // Each node has the total of the shifts that began at the marks that it covers.
  nodes: List<Int>,
  // Where each mark stands.
  pub readonly all: ProofOnly<List<Int>>,
}
  claim @all.size == @nodes.size and are_in_row(@all)
  claim every node, total in @nodes {
    total == shift_of(@all, node) - shift_of(@all, first_covered(node) - 1)
  }

// Each mark's position starts as its own number.
pub fn Positions.new(mark_count: Size) -> Positions {
  claim result.all == range_list(0, mark_count)

  Positions { nodes: List.filled(mark_count, 0), all: proof_only(range_list(0, mark_count)) }
}

pub fn Positions.get(self, mark: Size) -> Int {
  proved require mark < @all.size
  claim result == @all[mark]

  // It visits a logarithmic number of nodes.
  claim first_covered.calls.size <= (mark + 1).bit_width()

  var position = Int(mark), end = mark + 1
  spec var passes = 0
  while end > 0 {
    invariant first_covered.calls.size == passes and ends_in_zeros(end, passes)
    invariant passes <= (mark + 1).bit_width() and 0 <= end <= mark + 1
    invariant position + shift_of(@all, end - 1) == @all[mark]

    position += @nodes[end - 1]
    end = first_covered(end - 1)
    spec passes += 1
  }

  position
}

// Moves this mark and all the later ones to the right, or to the left if the distance is negative.
pub fn Positions.shift_from(edit self, mark: Size, distance: Int) {
  proved require every at in mark..@all.size { 0 <= @all[at] + distance <= @all.size }
  claim @all.size == old @all.size
  claim every at, was in old @all {
    @all[at] == if at < mark { was } else { was + distance }
  }

  // It visits a logarithmic number of nodes.
  claim next_wider.calls.size <= @all.size.bit_width()

  var node = mark
  spec var passes = 0
  while node < @nodes.size {
    invariant next_wider.calls.size == passes and ends_in_zeros(node + 1, passes)
    invariant passes <= @nodes.size.bit_width()
    invariant @nodes.size == old @nodes.size and covers(node, mark)
    invariant every at, was in old @nodes {
      @nodes[at] == if at < node and covers(at, mark) { was + distance } else { was }
    }

    @nodes[node] += distance
    node = next_wider(node)
    spec passes += 1
  }

  @all =
    proof_only(range_list(0, @all.size).map(at => @all[at] + if at < mark { 0 } else { distance }))
}

// The row has no more items than marks, which keeps every total from overflowing.
spec fn are_in_row(positions: [Int]) -> Bool {
  every position in positions { 0 <= position <= positions.size }
}

// How far a mark is from where it started.
spec fn shift_of(positions: [Int], mark: Int) -> Int { (positions.get(mark) else mark) - mark }
