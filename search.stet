// Finds the best chain in a list of ranks. Each item in turn extends the best chain that it may
// follow, and the best of all is then traced back from its last item.

import ./leaders { Ending, Leaders, no_item }
import ./ranking { rank_limit }

pub data Found { kept: List<Int>, weight: i128 }

// Returns the heaviest chain, and of those the longest. With no weights, each item weighs 1.
pub fn best_chain(ranks: [Int], weights: [Int]?, strict: Bool) -> Found {
  var leaders = Leaders.new(ranks.size), previous = List.filled(ranks.size, no_item)
  for index, rank in ranks {
    start = leaders.best_below(rank_limit(rank, strict))
    previous[index] = start.last
    weight = if weights is some(given) { given[index] } else { 1 }
    leaders.offer(rank, Ending {
      weight: start.weight + weight,
      count: start.count + 1,
      last: index,
    })
  }

  winner = leaders.best_below(ranks.size)
  Found { kept: trace_back(previous, winner.last), weight: winner.weight }
}

fn trace_back(previous: [Int], last: Int) -> List<Int> {
  var chain = List<Int>(), index = last
  while index != no_item {
    chain.push(index)
    index = previous[index]
  }

  chain.reverse()
  chain
}
