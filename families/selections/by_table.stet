// Selections that are few enough for every term of their indexes to be looked up.
//
// The terms are those of by_gap.stet. An item's *slack* is how many unchosen items are
// above it.
import ../../rules/binomials
import ../../rules/lists
import ../../rules/numbers { binomial }

// A larger table wouldn't stay in the processor's nearest cache.
const max_terms = 4_096

// For each number wanted from 1 up, `terms` has a row with the terms for each slack from 1 up.
pub type Terms { pub readonly size: Size, pub readonly chosen: Size, terms: List<Int> }
  claim @chosen <= @size
    and @terms.size == @chosen * (@size - @chosen)
    and are_terms(@terms, @size - @chosen)

spec fn term_at(at: Int, width: Int) -> Int {
  if width <= 0 { 0 } else { binomial(at / width + 1 + at % width, at / width + 1) }
}

spec fn are_terms(terms: [Int], width: Int) -> Bool {
  every at, term in terms { term == term_at(at, width) }
}

proof fn term_in_row(row: Int, column: Int, width: Int) {
  require row >= 0, 0 <= column < width
  claim term_at(row * width + column, width) == binomial(row + 1 + column, row + 1)
}

pub fn has_room(size: Size, chosen: Size) -> Bool {
  chosen <= size and i128(chosen) * (size - chosen + 1) <= max_terms
}

// The number of selections has to fit in an Int.
pub fn Terms.new(size: Size, chosen: Size) -> Terms {
  proved require chosen <= size
  claim result.size == size and result.chosen == chosen

  width = size - chosen
  var terms = List<Int>()
  for row in 0..chosen {
    invariant terms.size == row * width and are_terms(terms, width)

    var term = 0
    for column in 0..width {
      invariant term == binomial(row + column, row + 1)

      proof term_in_row(row, column, width)
      proof if row > 0 { term_in_row(row - 1, column, width) }
      term += if row == 0 { 1 } else { terms[terms.size - width] }
      terms.push(term)
    }
  }

  Terms { size, chosen, terms }
}

inline fn Terms.row(self, wanted: Int) -> [Int] {
  proved require 1 <= wanted <= @chosen
  claim result.size == @size - @chosen
  claim every column, term in result { term == binomial(wanted + column, wanted) }

  @terms.chunk(wanted - 1, @size - @chosen)
}

// Returns the number of selections that come after this one.
pub fn Terms.count_later(self, selection: [Int]) -> Int {
  proved require selection.size == @chosen
  claim result == binomials.count_later(@size, @chosen, selection)

  var later = 0
  for at, item in selection {
    wanted = @chosen - at
    slack = @size - wanted - item
    if slack > 0 { later += @row(wanted)[slack - 1] }
  }

  later
}

// Returns the selection that has `later` others after it.
pub simd fn Terms.with_later(self, later: Int) -> List<Int> {
  spec is_valid = 0 <= later < binomial(@size, @chosen)
  claim if is_valid { binomials.has_later(@size, @chosen, result, later) }

  var selection = List<Int>(), rest = later
  selection.reserve_exact(@chosen)
  for at in 0..@chosen {
    invariant selection.size == at
    invariant if is_valid { binomials.leads_to(@size, @chosen, later, selection, rest) }

    wanted = @chosen - at
    row = @row(wanted)

    slack = terms_within(row, rest)
    proof if is_valid { lists.rising_from_zero(selection) }

    if slack > 0 { rest -= row[slack - 1] }
    selection.push(@size - wanted - slack)
  }

  selection
}

// Returns how many of a row's terms are at most the limit.
inline fn terms_within(row: [Int], limit: Int) -> Size {
  proved require every high in 0..row.size {
    every low in 0..high { row[low] <= row[high] }
  }

  claim result <= row.size and (result == 0 or row[result - 1] <= limit)
  claim result == row.size or limit < row[result]

  // Counting a short row takes a few vector comparisons, and has no branch to mispredict.
  if row.size <= 128 {
    row.count(term => term <= limit)
  } else {
    row.partition_point(term => term <= limit)
  }
}
