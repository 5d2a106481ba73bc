// What several of the tests share. It isn't a .tests file, since test/large.stet uses it too.

pub const nan = 0.0 / 0.0

// With so few values, most lists have ties.
pub type Value = Int where 0 <= it <= 6

// An item that can't be copied.
pub unique type Parcel { pub grams: Int }

pub fn indexes(size: Size) -> List<Int> { List.filled_by(size, i => i) }

pub fn less(a: Int, b: Int) -> Bool { a < b }

pub fn at_most(a: Int, b: Int) -> Bool { a <= b }

// Compares books as (class, copy), a part at a time. A book with a NaN class goes by its copy
// alone, so it needn't tie with any other.
pub fn by_parts(a: (F64, Int), b: (F64, Int)) -> Bool {
  if a.0 < b.0 { return true }
  if b.0 < a.0 { return false }
  a.1 < b.1
}

pub fn counted_less(a: Int, b: Int, edit calls: Int) -> Bool {
  calls += 1
  a < b
}

// The limit that README.md gives for a list of any size.
pub fn most_comparisons(size: Size) -> Int { most_comparisons_if_long(size) + 4 * size }

// Only a short list needs the extra four for each item, since the sort does that by insertion, and
// its logarithm is too small to absorb the checks. A bit width is log2 rounded down, plus one.
pub fn most_comparisons_if_long(size: Size) -> Int { 3 * size * size.bit_width() }
