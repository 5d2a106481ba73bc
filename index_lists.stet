// General definitions on lists of indexes, for the claims of the other modules.

// The list has each number from 0 up to `count` once, and nothing else.
pub spec fn lists_each_index(indexes: [Int], count: Int) -> Bool {
  indexes.size == count
    and (every index in indexes { 0 <= index < count })
    and (every index in 0..count { indexes.has(index) })
    and indexes.all_distinct(index => index)
}

pub spec fn is_rising(numbers: [Int]) -> Bool {
  every j in 0..numbers.size {
    every i in 0..j { numbers[i] < numbers[j] }
  }
}

pub spec fn renumbered(indexes: [Int], numbers: [Int]) -> List<Int> {
  indexes.map(index => numbers.get(index) else 0)
}

pub proof fn rising_indexes_are_in_place(indexes: [Int]) {
  require every index in indexes { 0 <= index < indexes.size }
  require every at in 1..indexes.size { indexes[at - 1] < indexes[at] }
  claim every at, index in indexes { index == at }
}
