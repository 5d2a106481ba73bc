// Why the moves' positions are right. An item that's waiting for its turn stands at its own mark.
// Those that have had their turn are in order, and all stand ahead of the target.

part of steps

// `row` is the shelf as it stands, and `places` has the positions on it of the first few items of
// `order`, which have had their turn.
spec fn is_layout(
  shelf: [Int],
  order: [Int],
  row: [Int],
  marks: [Int],
  places: [Int],
  target: Int,
) -> Bool {
  lists_each_index(order, shelf.size)
    and row.size == shelf.size
    and marks.size == shelf.size + 1
    and places.size <= order.size
    and 0 <= target <= shelf.size
    and (every mark in marks { 0 <= mark <= row.size })
    and (every j in 0..marks.size {
      every i in 0..j { marks[i] <= marks[j] }
    })
    and (every k in places.size..order.size {
      marks[order[k]] < marks[order[k] + 1] and row[marks[order[k]]] == shelf[order[k]]
    })
    and (every k, place in places { 0 <= place < marks[target] and row[place] == shelf[order[k]] })
    and every j in 0..places.size {
      every i in 0..j { places[i] < places[j] }
    }
}

spec fn moved(row: [Int], from: Int, to: Int) -> List<Int> {
  claim result.size == row.size
  claim if from == to { result == row }
  claim if 0 <= from < row.size and 0 <= to < row.size {
    result[to] == row[from] and every at, item in row {
      if at != from { result[shifted(at, from, to)] == item }
    }
  }

  item = row.get(from) else return row
  with_item(row[..from] + row[from + 1..], item, to) else row
}

// Where a move leaves another item that stood at this position.
spec fn shifted(position: Int, from: Int, to: Int) -> Int {
  if from < position <= to {
    position - 1
  } else if to <= position < from {
    position + 1
  } else {
    position
  }
}

spec fn places_after_move(places: [Int], from: Int, to: Int) -> List<Int> {
  places.map(place => shifted(place, from, to)) + [to]
}

proof fn moving_preserves_the_layout(
  shelf: [Int],
  order: [Int],
  row: [Int],
  marks: [Int],
  new_marks: [Int],
  places: [Int],
  target: Int,
  from: Int,
  to: Int,
) {
  require shelf.all_distinct(item => item)
  require is_layout(shelf, order, row, marks, places, target) and places.size < order.size
  require from == marks[order[places.size]]
  require to == marks[target] - Int(target > order[places.size])
  require new_marks.size == marks.size and every i, mark in marks {
    new_marks[i] == mark - Int(i > order[places.size]) + Int(i >= target)
  }

  claim 0 <= from < row.size and 0 <= to < row.size
  claim is_layout(
    shelf,
    order,
    moved(row, from, to),
    new_marks,
    places_after_move(places, from, to),
    target,
  )
}

proof fn carrying_out_in_parts(shelf: [Int], first: [Step], rest: [Step]) {
  claim if carried_out(shelf, first) is some(row) {
    carried_out(shelf, first + rest) == carried_out(row, rest)
  }

  if rest.size > 0 { carrying_out_in_parts(shelf, first, rest[..rest.size - 1]) }
}

// The order without its arrivals is an order of the remaining items.
proof fn dropping_arrivals(ranked: Ranking, numbers: [Int], count: Int, first_arrival: Int) {
  require ranked.ranks.size == numbers.size, 0 <= count <= numbers.size
  require every at, number in numbers { (number < first_arrival) == (at < count) }

  spec rest = ranked.order.filter(index => index < count)
  claim lists_each_index(rest, count) and is_by_rank(rest, ranked.ranks)
  claim renumbered(rest, numbers[..count])
    == renumbered(ranked.order, numbers).filter(item => item < first_arrival)

  prove every index in 0..count { rest.has(index) }
  pigeonhole_in_range(rest, index => index, 0, count)
  pigeonhole_in_range(range_list(0, count), index => rest.find(index) else 0, 0, rest.size)
}
