type Rank = Int where 0 <= it < 21
type Step = offer(Rank) | restart
data Move { step: Step, weight: i8, count: u8 }

test "the best leader agrees with a search of every offer since the last restart" (
  moves: List<Move>,
) {
  var leaders = Leaders.new(21), anchor = empty_chain, seen = List<(Rank, Ending)>()
  for last, move in moves {
    ending = Ending { weight: move.weight, count: move.count, last }
    match move.step {
      :offer(rank) => {
        leaders.offer(rank, ending)
        seen.push((rank, ending))
      }
      :restart => {
        leaders.restart_from(ending)
        anchor = ending
        seen.clear()
      }
    }

    for limit in 0..=21 {
      var candidates: List<Ending> = [anchor]
      for (rank, earlier) in seen {
        if rank < limit { candidates.push(earlier) }
      }

      expected = candidates.max_by(each => (each.weight, each.count, -each.last))
      expect expected == leaders.best_below(limit)
    }
  }
}
