// Why the search's answer is the best. `endings` has the best chain that ends with each item so
// far. Each of those is a real chain, and no step from an earlier one improves on it. By induction,
// no chain at all does. Each tie goes to the sooner step, so no chain that ties ends sooner either.

part of search

// The table's chain that ends with this item.
spec fn ending_at(endings: [Ending?], last: Int) -> Ending? {
  if last == no_item {
    empty_chain
  } else if 0 <= last < endings.size {
    endings[last]
  } else {
    none
  }
}

// A chain may go straight from one item to the other. It starts from `no_item`.
spec fn is_step(task: Task, earlier: Int, later: Int) -> Bool {
  (earlier == no_item or follows(task.ranks, task.strict, earlier, later))
    and skips_no_required(task, earlier, later)
}

spec fn is_no_better_than(weight: Int, count: Int, ending: Ending) -> Bool {
  weight < ending.weight or (weight == ending.weight and count <= ending.count)
}

// Each chain in the table is an earlier one with a step added.
spec fn are_real(task: Task, previous: [Int], endings: [Ending?]) -> Bool {
  endings.size <= previous.size and every index, entry in endings {
    if entry is some(ending) {
      ending.last == index
        and is_step(task, previous[index], index)
        and ending_at(endings, previous[index]) is some(start)
        and ending.weight == start.weight + weight_at(task.weights, index)
        and ending.count == start.count + 1
    }
  }
}

// No step from one chain in the table improves on the chain where it lands.
spec fn are_best(task: Task, endings: [Ending?]) -> Bool {
  every index, entry in endings {
    every earlier in no_item..index {
      if is_step(task, earlier, index) and ending_at(endings, earlier) is some(start) {
        entry is some(ending)
          and is_no_better_than(
            start.weight + weight_at(task.weights, index),
            start.count + 1,
            ending,
          )
      }
    }
  }
}

// Of the steps that tie for an item's best chain, the table has the one from the soonest item.
spec fn are_soonest(task: Task, previous: [Int], endings: [Ending?]) -> Bool {
  endings.size <= previous.size and every index, entry in endings {
    every earlier in no_item..index {
      if is_step(task, earlier, index)
          and ending_at(endings, earlier) is some(start)
          and entry is some(ending)
          and earlier < previous[index] {
        start.weight + weight_at(task.weights, index) != ending.weight
          or start.count + 1 != ending.count
      }
    }
  }
}

// The winner is the best of the table's chains that have no required item after them, and the
// soonest of those that tie.
spec fn is_winner(task: Task, endings: [Ending?], winner: Ending) -> Bool {
  ending_at(endings, winner.last) == winner
    and skips_no_required(task, winner.last, endings.size)
    and every last in no_item..endings.size {
      if skips_no_required(task, last, endings.size) and ending_at(endings, last) is some(ending) {
        is_no_better_than(ending.weight, ending.count, winner)
          and (last >= winner.last
            or ending.weight != winner.weight
            or ending.count != winner.count)
      }
    }
}

// The anchor is the table's chain that ends with the latest required item.
spec fn is_anchor(task: Task, endings: [Ending?], anchor: Ending) -> Bool {
  ending_at(endings, anchor.last) == anchor
    and (anchor.last == no_item or task.is_required.get(anchor.last) == true)
    and skips_no_required(task, anchor.last, endings.size)
}

// The offers are the table's chains that end after the anchor, and they all may follow it.
spec fn are_offered(task: Task, endings: [Ending?], leaders: Leaders) -> Bool {
  anchor = leaders.anchor.last
  (every offer in leaders.offers {
    ending_at(endings, offer.ending.last) == offer.ending
      and task.ranks.get(offer.ending.last) == offer.rank
      and (anchor == no_item or follows(task.ranks, task.strict, anchor, offer.ending.last))
  })
    and every index, entry in endings {
      if index > anchor and entry is some(ending) {
        any offer in leaders.offers { offer.ending == ending }
      }
    }
}

// A chain of at most `size` items is far too light to overflow an i128.
spec fn has_room(ending: Ending, size: Int) -> Bool {
  0 <= ending.count <= size and -size * (1 << 63) <= ending.weight <= size * (1 << 63)
}

// The chain that `previous` leads back along, from its last item.
spec fn traced(previous: [Int], last: Int) -> List<Int> {
  decreases last + 1

  if 0 <= last < previous.size and no_item <= previous[last] < last {
    traced(previous, previous[last]) + [last]
  } else {
    []
  }
}

proof fn traced_chain_is_allowed(task: Task, previous: [Int], endings: [Ending?], last: Int) {
  require task.is_valid(), endings.size == task.ranks.size, are_real(task, previous, endings)
  require ending_at(endings, last) is not none
  decreases last + 1

  spec chain = traced(previous, last)
  claim task.allows_up_to(chain, last + 1)
  claim (chain.last() else no_item) == last
  claim ending_at(endings, last) is some(ending)
    and ending.weight == task.total(chain)
    and ending.count == chain.size

  if last != no_item {
    traced_chain_is_allowed(task, previous, endings, previous[last])
  }
}

proof fn no_chain_beats_the_table(task: Task, endings: [Ending?], picks: [Int]) {
  require task.is_valid(), endings.size == task.ranks.size, are_best(task, endings)
  require task.allows_up_to(picks, (picks.last() else no_item) + 1)
  decreases picks.size
  claim ending_at(endings, picks.last() else no_item) is some(ending)
    and is_no_better_than(task.total(picks), picks.size, ending)

  if picks.last() is some(last) {
    rest = picks[..picks.size - 1]
    no_chain_beats_the_table(task, endings, rest)
  }
}

proof fn no_chain_beats_the_winner(task: Task, endings: [Ending?], winner: Ending, picks: [Int]) {
  require task.is_valid(), endings.size == task.ranks.size, are_best(task, endings)
  require is_winner(task, endings, winner), task.allows(picks)
  claim task.is_no_better(picks, winner.weight, winner.count)

  no_chain_beats_the_table(task, endings, picks)
}

proof fn no_tie_ends_before_the_table(
  task: Task,
  previous: [Int],
  endings: [Ending?],
  picks: [Int],
) {
  require task.is_valid(), endings.size == task.ranks.size, are_real(task, previous, endings)
  require are_best(task, endings), are_soonest(task, previous, endings)
  require task.allows_up_to(picks, (picks.last() else no_item) + 1)
  require ending_at(endings, picks.last() else no_item) is some(ending)
    and ending.weight == task.total(picks)
    and ending.count == picks.size
  decreases picks.size
  claim ends_no_later(traced(previous, picks.last() else no_item), picks)

  if picks.last() is some(last) {
    rest = picks[..picks.size - 1]
    earlier = rest.last() else no_item
    no_chain_beats_the_table(task, endings, rest)

    // The picks' last step ties with the table's, so the table's starts no later.
    prove previous[last] <= earlier
    if previous[last] == earlier { no_tie_ends_before_the_table(task, previous, endings, rest) }
  }
}

proof fn no_tie_ends_before_the_winner(
  task: Task,
  previous: [Int],
  endings: [Ending?],
  winner: Ending,
  picks: [Int],
) {
  require task.is_valid(), endings.size == task.ranks.size, are_real(task, previous, endings)
  require are_best(task, endings), are_soonest(task, previous, endings)
  require is_winner(task, endings, winner), task.allows(picks)
  require task.total(picks) == winner.weight, picks.size == winner.count
  claim ends_no_later(traced(previous, winner.last), picks)

  last = picks.last() else no_item
  no_chain_beats_the_table(task, endings, picks)
  if winner.last == last { no_tie_ends_before_the_table(task, previous, endings, picks) }
}
