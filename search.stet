// Finds the best chain in a list of ranks. Each item in turn extends the best chain that it may
// follow, and the best of all is then traced back from its last item.

import ./leaders { Ending, Leaders, no_item }
import ./ranking { rank_limit }

pub data Found { kept: List<Int>, weight: i128 }

// Two required items that can't both stay. The one at index `first` stands ahead of the one at
// `second`, which may not follow it.
pub data Conflict { first: Int, second: Int }

Conflict is Shown {
  fn text(self) -> Text {
    "items {@first} and {@second} are both required, but aren't in order"
  }
}

// Returns the heaviest chain that has the required items, and of those the longest. With no
// weights, each item weighs 1.
pub fn best_chain(ranks: [Int], weights: [Int]?, is_required: [Bool], strict: Bool) -> Found
    fails Conflict {
  var leaders = Leaders.new(ranks.size), previous = List.filled(ranks.size, no_item)
  for index, rank in ranks {
    limit = rank_limit(rank, strict)

    // Every chain from here on passes through the latest required item.
    latest_required = leaders.anchor.last
    if latest_required != no_item and ranks[latest_required] >= limit {
      if is_required[index] { fail Conflict { first: latest_required, second: index } }
      continue
    }

    start = leaders.best_below(limit)
    previous[index] = start.last
    weight = if weights is some(given) { given[index] } else { 1 }
    ending = Ending { weight: start.weight + weight, count: start.count + 1, last: index }
    if is_required[index] { leaders.restart_from(ending) } else { leaders.offer(rank, ending) }
  }

  winner = leaders.best_below(ranks.size)
  Found { kept: trace_back(previous, winner.last), weight: winner.weight }
}

fn trace_back(previous: [Int], last: Int) -> List<Int> {
  var chain = List<Int>(), index = last
  while index != no_item {
    chain.push(index)
    index = previous[index]
  }

  chain.reverse()
  chain
}
