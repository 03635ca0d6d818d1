// Converts permutations, selections and groupings to and from their exact positions in order.
//
// Every arrangement is a list of numbers. A Space holds all the arrangements of one shape, in
// dictionary order, and gives them the indexes from 0 up to but not including its total.

pub module

import big { Nat }
import ./families/repeats

type Family = repeats(List<Int>)

// All the arrangements of one shape. Each is a list of `length` numbers.
pub type Space { family: Family, pub readonly length: Size, pub readonly total: Nat }

// The index isn't below the space's total.
pub data IndexOutOfRange {}

IndexOutOfRange is Shown {
  fn text(self) -> Text { "the index isn't below the total number of arrangements" }
}

// The list isn't one of the space's arrangements.
pub data NotAnArrangement {}

NotAnArrangement is Shown {
  fn text(self) -> Text { "the list isn't one of the arrangements" }
}

// The orderings of counts[0] zeros, counts[1] ones, and so on. For [2, 1], they're [0, 0, 1],
// [0, 1, 0] and [1, 0, 0].
pub fn orderings_with_repeats(counts: [Int]) -> Space {
  require counts.all(count => count >= 0)

  Space { family: :repeats(copy counts), length: counts.sum(), total: repeats.total(counts) }
}

// Returns true if the list is one of this space's arrangements.
pub fn Space.has(self, arrangement: [Int]) -> Bool {
  arrangement.size == @length and match @family {
    :repeats(counts) => repeats.has(counts, arrangement)
  }
}

// Returns the arrangement's index, which is the number of arrangements that come before it.
pub fn Space.rank(self, arrangement: [Int]) -> Nat fails NotAnArrangement {
  claim fails == not @has(arrangement)

  if not @has(arrangement) { fail NotAnArrangement {} }
  match @family {
    :repeats(counts) => repeats.rank(counts, arrangement)
  }
}

// Returns the arrangement at an index.
pub fn Space.unrank(self, index: Nat) -> List<Int> fails IndexOutOfRange {
  claim fails == (index.value() >= @total.value())

  if index.compare(@total) >= 0 { fail IndexOutOfRange {} }
  match @family {
    :repeats(counts) => repeats.unrank(counts, @total, index)
  }
}
