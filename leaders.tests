type Rank = Int where 0 <= it < 21
data Offer { rank: Rank, weight: i8, count: u8 }

test "it agrees with a search of every offer" (offers: List<Offer>) {
  var leaders = Leaders.new(21), seen = List<(Rank, Ending)>()
  for last, offer in offers {
    ending = Ending { weight: offer.weight, count: offer.count, last }
    leaders.offer(offer.rank, ending)
    seen.push((offer.rank, ending))

    for limit in 0..=21 {
      var candidates = [empty_chain].list()
      for (rank, earlier) in seen {
        if rank < limit { candidates.push(earlier) }
      }

      expected = candidates.max_by(each => (each.weight, each.count, -each.last))
      expect expected == leaders.best_below(limit)
    }
  }
}
