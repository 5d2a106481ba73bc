// Finds the best chain in a list of ranks. Each item in turn extends the best chain that it may
// follow, and the best of all is then traced back from its last item.

part proofs/search

import ./leaders { Ending, Leaders, empty_chain, no_item }
import ./ranking { follows, is_chain, rank_limit }

// Every rank is below `rank_count`. With no weights, each item weighs 1.
pub data Task { ranks: [Int], rank_count: Size, weights: [Int]?, is_required: [Bool], strict: Bool }

pub data Found { kept: List<Int>, weight: i128 }

// Two required items that can't both stay. The one at index `first` stands ahead of the one at
// `second`, which may not follow it.
pub data Conflict { first: Int, second: Int }

Conflict is Shown {
  fn text(self) -> Text {
    "items {@first} and {@second} are both required, but aren't in order"
  }
}

// Returns the heaviest chain that has the required items, and of those the longest, and then the
// one that ends soonest.
pub fn best_chain(task: Task) -> Found fails Conflict {
  proved require task.is_valid()
  claim if succeeds {
    task.allows(result.kept) and result.weight == task.total(result.kept)
  }

  claim if succeeds {
    every other: List<Int> {
      if task.allows(other) { task.is_no_better(other, result.weight, result.kept.size) }
    }
  }

  claim if succeeds {
    every other: List<Int> {
      if task.allows(other)
          and task.total(other) == result.weight
          and other.size == result.kept.size {
        ends_no_later(result.kept, other)
      }
    }
  }

  claim if fails Conflict { first, second } { task.is_first_conflict(first, second) }

  Table { previous, winner, endings } = fill_table(task)
  proof traced_chain_is_allowed(task, previous, endings, winner.last)
  prove every other: List<Int> {
    if task.allows(other) { task.is_no_better(other, winner.weight, winner.count) }
  } by {
    no_chain_beats_the_winner(task, endings, winner, other)
  }

  prove every other: List<Int> {
    if task.allows(other) and task.total(other) == winner.weight and other.size == winner.count {
      ends_no_later(traced(previous, winner.last), other)
    }
  } by {
    no_tie_ends_before_the_winner(task, previous, endings, winner, other)
  }

  Found { kept: trace_back(previous, winner.last, winner.count), weight: winner.weight }
}

data Table {
  // For each item, the one before it in the best chain that ends with it.
  previous: List<Int>,
  winner: Ending,
  // For each item, that best chain, or none if a required item rules out every such chain.
  endings: ProofOnly<List<Ending?>>,
}

fn fill_table(task: Task) -> Table fails Conflict {
  proved require task.is_valid()
  claim if succeeds {
    result.endings.size == task.ranks.size
      and result.previous.size == task.ranks.size
      and are_real(task, result.previous, result.endings)
      and are_best(task, result.endings)
      and are_soonest(task, result.previous, result.endings)
      and is_winner(task, result.endings, result.winner)
  }

  claim if succeeds {
    every index, earlier in result.previous { no_item <= earlier < index }
  }

  claim if fails Conflict { first, second } { task.is_first_conflict(first, second) }

  // It goes to the tree at most twice for each item, and once more for the winner.
  claim Leaders.offer.calls.size <= task.ranks.size
  claim Leaders.best_below.calls.size <= task.ranks.size + 1

  ranks = task.ranks
  var leaders = Leaders.new(task.rank_count), previous = List.filled(ranks.size, no_item)
  spec var endings = List<Ending?>()
  for index, rank in ranks {
    invariant endings.size == index and previous.size == ranks.size
    invariant leaders.rank_count() == task.rank_count
    invariant every at, earlier in previous { no_item <= earlier < at }
    invariant is_anchor(task, endings, leaders.anchor)
    invariant task.is_free_of_conflicts(index)
    invariant are_offered(task, endings, leaders)
    invariant are_real(task, previous, endings)
    invariant are_best(task, endings)
    invariant are_soonest(task, previous, endings)
    invariant every at, entry in endings {
      if entry is some(ending) { has_room(ending, at + 1) }
    }

    limit = rank_limit(rank, task.strict)

    // Every chain from here on passes through the latest required item.
    latest_required = leaders.anchor.last
    if latest_required != no_item and ranks[latest_required] >= limit {
      if task.is_required[index] { fail Conflict { first: latest_required, second: index } }
      spec endings += [none]
      continue
    }

    start = leaders.best_below(limit)
    prove has_room(start, index)
    previous[index] = start.last
    ending = Ending {
      weight: start.weight + task.weight(index),
      count: start.count + 1,
      last: index,
    }

    spec endings += [some(ending)]
    if task.is_required[index] { leaders.restart_from(ending) } else { leaders.offer(rank, ending) }
  }

  Table { previous, winner: leaders.best_below(task.rank_count), endings: proof_only(endings) }
}

fn Task.weight(self, index: Int) -> Int {
  proved require @is_valid() and 0 <= index < @ranks.size

  if @weights is some(weights) { weights[index] } else { 1 }
}

// Lists the `count` items of the chain that ends with `last`.
fn trace_back(previous: [Int], last: Int, count: Size) -> List<Int> {
  proved require no_item <= last < previous.size and count == traced(previous, last).size
  proved require every index, earlier in previous { no_item <= earlier < index }
  claim result == traced(previous, last)

  var chain = List.filled(count, no_item), index = last
  for at in reverse 0..count {
    invariant traced(previous, index) + chain[at..] == traced(previous, last)

    chain[at] = index
    index = previous[index]
  }

  chain
}

pub spec fn Task.is_valid(self) -> Bool {
  (every rank in @ranks { 0 <= rank < @rank_count })
    and @is_required.size == @ranks.size
    and if @weights is some(weights) { weights.size == @ranks.size }
}

// The picks are a chain that has every required item.
pub spec fn Task.allows(self, picks: [Int]) -> Bool { @allows_up_to(picks, @ranks.size) }

// The same, for just the items before `end`.
pub spec fn Task.allows_up_to(self, picks: [Int], end: Int) -> Bool {
  is_chain(@ranks, @strict, picks)
    and (every pick in picks { pick < end })
    and every index, is_required in @is_required {
      if is_required and index < end { picks.has(index) }
    }
}

pub spec fn Task.total(self, picks: [Int]) -> Int { picks.sum(pick => weight_at(@weights, pick)) }

pub spec fn weight_at(weights: [Int]?, index: Int) -> Int {
  if weights is some(given) { given.get(index) else 0 } else { 1 }
}

pub spec fn Task.is_no_better(self, picks: [Int], weight: Int, count: Int) -> Bool {
  @total(picks) < weight or (@total(picks) == weight and picks.size <= count)
}

// Of two lists of one size, the first has the lower index at the last place where they differ.
pub spec fn ends_no_later(picks: [Int], other: [Int]) -> Bool {
  decreases picks.size

  last = picks.last() else return true
  other_last = other.last() else return false
  if last != other_last { return last < other_last }
  ends_no_later(picks[..picks.size - 1], other[..other.size - 1])
}

pub spec fn Task.conflicts(self, first: Int, second: Int) -> Bool {
  0 <= first < second < @is_required.size
    and @is_required[first]
    and @is_required[second]
    and not follows(@ranks, @strict, first, second)
}

pub spec fn skips_no_required(task: Task, earlier: Int, later: Int) -> Bool {
  every index, is_required in task.is_required { not (is_required and earlier < index < later) }
}

// No two required items before `end` conflict.
pub spec fn Task.is_free_of_conflicts(self, end: Int) -> Bool {
  every second in 0..end {
    every first in 0..second { not @conflicts(first, second) }
  }
}

// The two conflict, with no required item between them, and no conflict ends sooner.
pub spec fn Task.is_first_conflict(self, first: Int, second: Int) -> Bool {
  @conflicts(first, second)
    and skips_no_required(self, first, second)
    and @is_free_of_conflicts(second)
}
