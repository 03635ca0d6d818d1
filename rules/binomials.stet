// The counts and indexes of selections, as binomials.
import ./numbers { binomial }
import ./shapes { Shape }
import ./starts

// The number of items above the last one that has been chosen.
pub spec fn items_above(size: Int, start: [Int]) -> Int { size - 1 - (start.last() else -1) }

pub proof fn count_is_binomial(size: Int, chosen: Int, start: [Int]) {
  require size >= 0, start.size <= chosen, Shape.selections(size, start.size).has(start)
  claim Shape.selections(size, chosen).count(start)
    == binomial(items_above(size, start), chosen - start.size)
  decreases (chosen - start.size, size + 1)

  if start.size < chosen { count_below_is_a_difference(size, chosen, start, size) }
}

proof fn count_below_is_a_difference(size: Int, chosen: Int, start: [Int], end: Int) {
  require start.size < chosen, Shape.selections(size, start.size).has(start)
  require 0 <= size - items_above(size, start) <= end <= size

  spec wanted = chosen - start.size
  claim Shape.selections(size, chosen).count_below(start, end)
    == binomial(items_above(size, start), wanted) - binomial(size - end, wanted)

  decreases (chosen - start.size, end)

  if end == size - items_above(size, start) {
    starts.nothing_between(:selections(size, chosen), start, 0, end)
  } else {
    count_below_is_a_difference(size, chosen, start, end - 1)
  }
}

// True if `b` is the next selection after `a`, and first differs from it at the pivot.
pub spec fn is_raised(size: Int, a: [Int], b: [Int], pivot: Int) -> Bool {
  a.size == b.size
    and 0 <= pivot < a.size
    and a[..pivot] == b[..pivot]
    and a[pivot] < size - a.size + pivot
    and (every at in pivot + 1..a.size { a[at] == size - a.size + at })
    and every at in pivot..a.size { b[at] == a[pivot] + 1 + at - pivot }
}

pub proof fn raised_is_next(size: Int, a: [Int], b: [Int], pivot: Int) {
  spec shape = Shape.selections(size, a.size)

  require shape.has(a), is_raised(size, a, b, pivot)

  claim shape.is_next(a, b)

  starts.raising_the_pivot(shape, a, b, pivot)
}

// Counts the selections that come after all those with this start, by the item that they first
// pass over.
pub spec fn count_later(size: Int, chosen: Int, start: [Int]) -> Int {
  claim result >= 0

  last = start.last() else return 0
  count_later(size, chosen, start[..start.size - 1])
    + binomial(size - 1 - last, chosen + 1 - start.size)
}

// Every selection comes before this start, has it, or comes after it.
pub proof fn earlier_and_later(size: Int, chosen: Int, start: [Int]) {
  require size >= 0, start.size <= chosen, Shape.selections(size, start.size).has(start)
  claim binomial(size, chosen)
    == Shape.selections(size, chosen).index_of(start)
      + binomial(items_above(size, start), chosen - start.size)
      + count_later(size, chosen, start)

  if start.last() is some(last) {
    shorter = start[..start.size - 1]
    earlier_and_later(size, chosen, shorter)
    count_below_is_a_difference(size, chosen, shorter, last)
  }
}

// True if this is the start of the selection that has `later` after it, of which `rest` have the
// same start.
pub spec fn leads_to(size: Int, chosen: Int, later: Int, start: [Int], rest: Int) -> Bool {
  Shape.selections(size, start.size).has(start)
    and count_later(size, chosen, start) + rest == later
    and 0 <= rest < binomial(items_above(size, start), chosen - start.size)
}

// The next item is the one with the largest term that fits.
pub proof fn largest_term_leads(
  size: Int,
  chosen: Int,
  later: Int,
  start: [Int],
  rest: Int,
  above: Int,
) {
  spec wanted = chosen - start.size

  require wanted >= 1, leads_to(size, chosen, later, start, rest)
  require binomial(above, wanted) <= rest < binomial(above + 1, wanted)

  claim leads_to(size, chosen, later, start + [size - 1 - above], rest - binomial(above, wanted))

  if above >= items_above(size, start) {
    numbers.binomials_rise(items_above(size, start), above, wanted)
  }
}

// True if this is the selection that has `later` others after it.
pub spec fn has_later(size: Int, chosen: Int, list: [Int], later: Int) -> Bool {
  Shape.selections(size, chosen).has(list) and count_later(size, chosen, list) == later
}
