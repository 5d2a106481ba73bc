// A plan sorts the remaining items followed by the arrivals. The ranking and the search know those
// by their indexes in that lineup, while the caller knows them by their original numbers.

import ./index_lists { is_rising, renumbered }

pub type Lineup {
  // Whether each item of the shelf is to be taken off.
  pub readonly is_going: List<Bool>,
  // The numbers of the shelf's other items.
  pub readonly remaining: List<Int>,
  // The number of each item in the lineup.
  pub readonly numbers: List<Int>,
}
  // An importer's check can't use the claims below to remove a guard in generic code.
  where every number in remaining { 0 <= number < is_going.size }
  claim @remaining == range_list(0, @is_going.size).filter(number => not @is_going[number])
  claim every number, goes in @is_going { goes != @remaining.has(number) }
  claim @remaining.size <= @numbers.size and is_rising(@numbers)
  claim @numbers[..@remaining.size] == @remaining
  claim every index in @remaining.size..@numbers.size {
    @numbers[index] == @is_going.size + index - @remaining.size
  }

pub fn Lineup.new(take is_going: List<Bool>, arrival_count: Size) -> Lineup {
  claim result.is_going == is_going
  claim result.is_going.size == is_going.size
  claim result.numbers.size == result.remaining.size + arrival_count

  remaining = unmarked(is_going)
  numbers = remaining + List.filled_by(arrival_count, index => is_going.size + index)
  Lineup { is_going, remaining, numbers }
}

pub fn Lineup.number_at(self, index: Int) -> Int {
  proved require 0 <= index < @numbers.size

  @numbers[index]
}

pub fn Lineup.numbers_at(self, indexes: [Int]) -> List<Int> {
  proved require every index in indexes { 0 <= index < @numbers.size }
  claim result == renumbered(indexes, @numbers)

  indexes.map(index => @numbers[index])
}

fn unmarked(marks: [Bool]) -> List<Int> {
  claim result == range_list(0, marks.size).filter(index => not marks[index])
  claim every index in result { 0 <= index < marks.size }

  var indexes = List<Int>()
  for index, is_marked in marks {
    if not is_marked { indexes.push(index) }
  }

  indexes
}
