// Answers the search's one question in logarithmic time: of the chains found so far, which is the
// best one that ends below a given rank? It's a Fenwick tree of maximums.

import ./fenwick { covers, ends_in_zeros, first_covered, next_wider }

// A chain, as far as the search needs to know it. `last` is the index of its last item.
pub data Ending { weight: Total, count: Int, last: Int }

// A sum of at most 2^56 Ints. It leaves room in an i128 to add one more.
pub type Total = i128 where -(1 << 119) <= it <= 1 << 119

// Stands for the index of the empty chain's last item. It's before every real index.
pub const no_item = -1

pub const empty_chain = Ending { weight: 0, count: 0, last: no_item }

// A chain wins by being heavier, then by being longer, and then by ending sooner.
pub fn Ending.beats(self, other: Ending) -> Bool {
  if @weight != other.weight { return @weight > other.weight }
  if @count != other.count { return @count > other.count }
  @last < other.last
}

pub data Offer { rank: Size, ending: Ending }

pub type Leaders {
  // The chain that every later one has to extend. Those that don't end after it are forgotten.
  pub readonly anchor: Ending,
  // Each node has the best chain that ends at a rank from `first_covered(node)` to `node` itself.
  nodes: List<Ending>,
  // What has been offered since the anchor was set.
  pub readonly offers: ProofOnly<List<Offer>>,
}
  claim every offer in @offers { offer.ending.last > @anchor.last }
  // A node that isn't stale holds an offer.
  claim every node, held in @nodes {
    held.last <= @anchor.last
      or any offer in @offers { offer.ending == held and offer.rank <= node }
  }
  // No offer beats a node that covers its rank.
  claim every offer in @offers {
    every node, held in @nodes {
      if covers(node, offer.rank) { held.last > @anchor.last and not offer.ending.beats(held) }
    }
  }

pub spec fn Leaders.rank_count(self) -> Int { @nodes.size }

pub fn Leaders.new(rank_count: Size) -> Leaders {
  claim result.rank_count() == rank_count
  claim result.anchor == empty_chain and result.offers.is_empty()

  Leaders {
    anchor: empty_chain,
    nodes: List.filled(rank_count, empty_chain),
    offers: proof_only([]),
  }
}

// Forgets every chain but this one, which has to end after them all. That makes each node stale
// without visiting it, so a list with many required items is no slower.
pub fn Leaders.restart_from(edit self, anchor: Ending) {
  proved require anchor.last > @anchor.last
  proved require every offer in @offers { anchor.last > offer.ending.last }
  claim @rank_count() == (old self).rank_count()
  claim @anchor == anchor and @offers.is_empty()

  @anchor = anchor
  @offers = proof_only([])
}

// Records a chain whose last item has this rank.
pub fn Leaders.offer(edit self, rank: Size, ending: Ending) {
  proved require ending.last > @anchor.last
  claim @rank_count() == (old self).rank_count() and @anchor == old @anchor
  claim @offers == old @offers + [Offer { rank, ending }]

  // It visits a logarithmic number of nodes.
  claim next_wider.calls.size <= @nodes.size.bit_width()

  var node = rank
  spec var passes = 0
  while node < @nodes.size {
    // Each pass sets the node's lowest clear bit.
    invariant next_wider.calls.size == passes and ends_in_zeros(node + 1, passes)
    invariant passes <= @nodes.size.bit_width()
    invariant @nodes.size == old @nodes.size and covers(node, rank)
    invariant every at, was in old @nodes {
      is_replaced =
        at < node and covers(at, rank) and (was.last <= @anchor.last or ending.beats(was))
      @nodes[at] == if is_replaced { ending } else { was }
    }

    held = @nodes[node]
    if held.last <= @anchor.last or ending.beats(held) { @nodes[node] = ending }
    node = next_wider(node)
    spec passes += 1
  }

  @offers = proof_only(@offers + [Offer { rank, ending }])
}

// Returns the best of the anchor and the later chains whose rank is below the limit.
pub fn Leaders.best_below(self, limit: Size) -> Ending {
  require limit <= @nodes.size
  claim result == @anchor or any offer in @offers { offer.ending == result and offer.rank < limit }
  claim not @anchor.beats(result)
  claim every offer in @offers {
    if offer.rank < limit { not offer.ending.beats(result) }
  }

  // It visits a logarithmic number of nodes.
  claim first_covered.calls.size <= limit.bit_width()

  var best = @anchor, end = limit
  spec var passes = 0
  while end > 0 {
    // Each pass clears the lowest bit that's set.
    invariant first_covered.calls.size == passes and ends_in_zeros(end, passes)
    invariant passes <= limit.bit_width() and end <= limit
    invariant every offer in @offers {
      if end <= offer.rank < limit { not offer.ending.beats(best) }
    }

    held = @nodes[end - 1]
    if held.last > @anchor.last and held.beats(best) { best = held }
    end = first_covered(end - 1)
    spec passes += 1
  }

  best
}
