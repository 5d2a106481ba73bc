// Answers the search's one question in logarithmic time: of the chains found so far, which is the
// best one that ends below a given rank? It's a Fenwick tree of maximums.

// A chain, as far as the search needs to know it. `last` is the index of its last item.
pub data Ending { weight: i128, count: Int, last: Int }

// Stands for the index of the empty chain's last item. It's before every real index.
pub const no_item = -1

pub const empty_chain = Ending { weight: 0, count: 0, last: no_item }

// A chain wins by being heavier, then by being longer, and then by ending sooner.
pub fn Ending.beats(self, other: Ending) -> Bool {
  if @weight != other.weight { return @weight > other.weight }
  if @count != other.count { return @count > other.count }
  @last < other.last
}

pub type Leaders {
  // The chain that every later one has to extend. Those that don't end after it are forgotten.
  pub readonly anchor: Ending,
  // Each node has the best chain that ends at a rank from `first_rank(node)` to `node` itself.
  nodes: List<Ending>,
}

pub fn Leaders.new(rank_count: Size) -> Leaders {
  Leaders { anchor: empty_chain, nodes: List.filled(rank_count, empty_chain) }
}

// Forgets every chain but this one, which has to end after them all. That makes each node stale
// without visiting it, so a list with many required items is no slower.
pub fn Leaders.restart_from(edit self, anchor: Ending) { @anchor = anchor }

// Records a chain whose last item has this rank.
pub fn Leaders.offer(edit self, rank: Size, ending: Ending) {
  var node = rank
  while node < @nodes.size {
    held = @nodes[node]
    if held.last <= @anchor.last or ending.beats(held) { @nodes[node] = ending }
    node = next_wider(node)
  }
}

// Returns the best of the anchor and the later chains whose rank is below the limit.
pub fn Leaders.best_below(self, limit: Size) -> Ending {
  require limit <= @nodes.size

  var best = @anchor, end = limit
  while end > 0 {
    held = @nodes[end - 1]
    if held.last > @anchor.last and held.beats(best) { best = held }
    end = first_rank(end - 1)
  }

  best
}

// The lowest rank that a node covers.
fn first_rank(node: Size) -> Size { node & (node + 1) }

// The next node that covers all of this one's ranks.
fn next_wider(node: Size) -> Size { node | (node + 1) }
