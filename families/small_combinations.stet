// Selections that are few enough for every term of their indexes to be looked up.
//
// The terms are those of sparse_combinations. An item's *slack* is how many unchosen items are
// above it.

// A larger table wouldn't stay in the processor's nearest cache.
const max_terms = 4_096

// For each number wanted from 1 up, `terms` has a row with the terms for each slack from 1 up.
pub type Terms { size: Size, chosen: Size, terms: List<Int> }

pub fn has_room(size: Size, chosen: Size) -> Bool {
  chosen <= size and i128(chosen) * (size - chosen + 1) <= max_terms
}

// The number of selections has to fit in an Int.
pub fn Terms.new(size: Size, chosen: Size) -> Terms {
  width = size - chosen
  var terms = List<Int>()
  for row in 0..chosen {
    var term = 0
    for _ in 0..width {
      term += if row == 0 { 1 } else { terms[terms.size - width] }
      terms.push(term)
    }
  }

  Terms { size, chosen, terms }
}

inline fn Terms.row(self, wanted: Int) -> [Int] { @terms.chunk(wanted - 1, @size - @chosen) }

// Returns the number of selections that come after this one.
pub fn Terms.count_later(self, selection: [Int]) -> Int {
  var later = 0
  for at, item in selection {
    wanted = @chosen - at
    slack = @size - wanted - item
    if slack > 0 { later += @row(wanted)[slack - 1] }
  }

  later
}

// Returns the selection that has `later` others after it.
pub simd fn Terms.with_later(self, later: Int) -> List<Int> {
  var rest = later
  List.filled_by(@chosen, at => {
    wanted = @chosen - at
    row = @row(wanted)

    // Counting a short row takes a few vector comparisons, and has no branch to mispredict.
    slack = if row.size <= 128 {
      row.count(term => term <= rest)
    } else {
      row.partition_point(term => term <= rest)
    }

    if slack > 0 { rest -= row[slack - 1] }
    @size - wanted - slack
  })
}
