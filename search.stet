// Finds the best chain in a list of ranks. Each item in turn extends the best chain that it may
// follow, and the best of all is then traced back from its last item.

import ./leaders { Ending, Leaders, no_item }
import ./ranking { rank_limit }

// Returns the indexes of the best chain's items, in rising order.
pub fn best_chain(ranks: [Int], strict: Bool) -> List<Int> {
  var leaders = Leaders.new(ranks.size), previous = List.filled(ranks.size, no_item)
  for index, rank in ranks {
    start = leaders.best_below(rank_limit(rank, strict))
    previous[index] = start.last
    leaders.offer(rank, Ending { weight: start.weight + 1, count: start.count + 1, last: index })
  }

  trace_back(previous, leaders.best_below(ranks.size).last)
}

fn trace_back(previous: [Int], last: Int) -> List<Int> {
  var chain = List<Int>(), index = last
  while index != no_item {
    chain.push(index)
    index = previous[index]
  }

  chain.reverse()
  chain
}
