// The counts and indexes of selections, as binomials.
import ./numbers { binomial }
import ./shapes { Shape }
import ./starts

// The number of items above the last one that has been chosen.
pub spec fn items_above(size: Int, start: [Int]) -> Int { size - 1 - (start.last() else -1) }

pub proof fn count_is_binomial(size: Int, chosen: Int, start: [Int]) {
  require size >= 0, start.size <= chosen, Shape.selections(size, start.size).has(start)
  claim Shape.selections(size, chosen).count(start)
    == binomial(items_above(size, start), chosen - start.size)
  decreases (chosen - start.size, size + 1)

  if start.size < chosen { count_below_is_a_difference(size, chosen, start, size) }
}

proof fn count_below_is_a_difference(size: Int, chosen: Int, start: [Int], end: Int) {
  require start.size < chosen, Shape.selections(size, start.size).has(start)
  require 0 <= size - items_above(size, start) <= end <= size

  spec wanted = chosen - start.size
  claim Shape.selections(size, chosen).count_below(start, end)
    == binomial(items_above(size, start), wanted) - binomial(size - end, wanted)

  decreases (chosen - start.size, end)

  if end == size - items_above(size, start) {
    starts.nothing_between(:selections(size, chosen), start, 0, end)
  } else {
    count_below_is_a_difference(size, chosen, start, end - 1)
    count_is_binomial(size, chosen, start + [end - 1])
    numbers.binomial_shares(size - end + 1, wanted)
  }
}

// True if `b` is the next selection after `a`, and first differs from it at the pivot.
pub spec fn is_raised(size: Int, a: [Int], b: [Int], pivot: Int) -> Bool {
  a.size == b.size
    and 0 <= pivot < a.size
    and a[..pivot] == b[..pivot]
    and a[pivot] < size - a.size + pivot
    and (every at in pivot + 1..a.size { a[at] == size - a.size + at })
    and every at in pivot..a.size { b[at] == a[pivot] + 1 + at - pivot }
}

pub proof fn raised_is_next(size: Int, a: [Int], b: [Int], pivot: Int) {
  spec shape = Shape.selections(size, a.size)

  require shape.has(a), is_raised(size, a, b, pivot)

  claim shape.is_next(a, b)

  prove every at in 0..pivot { a[at] == b[at] }
  prove shape.has(b)
  starts.raising_the_pivot(shape, a, b, pivot)
}
