// `index_of` numbers the arrangements in dictionary order, from 0 and with no gaps.
import ./shapes { Shape, are_below }

pub proof fn every_index_is_below_the_count(shape: Shape, list: [Int]) {
  require shape.has(list)
  claim 0 <= shape.index_of(list) < shape.count([])

  nests(shape, list, 0, list.size)
}

pub proof fn indexes_follow_dictionary_order(shape: Shape, a: [Int], b: [Int]) {
  require shape.has(a), shape.has(b)
  claim (a < b) == (shape.index_of(a) < shape.index_of(b))
  claim (a == b) == (shape.index_of(a) == shape.index_of(b))

  at = first_difference(a, b, 0)
  if at < a.size and a[at] < b[at] { comes_sooner(shape, a, b, at) }
  if at < a.size and b[at] < a[at] { comes_sooner(shape, b, a, at) }
}

pub proof fn every_index_has_an_arrangement(shape: Shape, index: Int) {
  require 0 <= index < shape.count([])
  claim shape.has(found_at(shape, [], index))
    and shape.index_of(found_at(shape, [], index)) == index

  finds(shape, [], index)
}

spec fn first_difference(a: [Int], b: [Int], from: Int) -> Int {
  require 0 <= from <= a.size, a.size == b.size
  claim from <= result <= a.size and every at in from..result { a[at] == b[at] }
  claim result == a.size or a[result] != b[result]
  decreases a.size - from

  if from < a.size and a[from] == b[from] { first_difference(a, b, from + 1) } else { from }
}

proof fn comes_sooner(shape: Shape, a: [Int], b: [Int], at: Int) {
  require shape.has(a), shape.has(b), 0 <= at < a.size, a[..at] == b[..at], a[at] < b[at]
  claim a < b and not (b < a) and shape.index_of(a) < shape.index_of(b)

  nests(shape, a, at + 1, a.size)
  counts_below_rise(shape, a[..at], a[at] + 1, b[at])
}

// How one more of a list's numbers moves its index.
pub proof fn next_number(shape: Shape, list: [Int], at: Int) {
  require 0 <= at < list.size <= shape.length(), list[at] >= 0

  spec start = list[..at]
  claim list[..at + 1] == start + [list[at]]
  claim shape.index_of(list[..at + 1]) == shape.index_of(start) + shape.count_below(start, list[at])
  claim shape.count_below(start, list[at] + 1)
    == shape.count_below(start, list[at]) + shape.count(list[..at + 1])
}

pub proof fn counts_below_rise(shape: Shape, start: [Int], low: Int, high: Int) {
  require low <= high
  claim shape.count_below(start, low) <= shape.count_below(start, high)
  decreases high - low

  if low < high { counts_below_rise(shape, start, low, high - 1) }
}

// The indexes with a longer start are among those with a shorter one.
pub proof fn nests(shape: Shape, list: [Int], short: Int, long: Int) {
  require 0 <= short <= long <= list.size <= shape.length(), are_below(list, shape.base())
  claim shape.index_of(list[..short]) <= shape.index_of(list[..long])
  claim shape.index_of(list[..long]) + shape.count(list[..long])
    <= shape.index_of(list[..short]) + shape.count(list[..short])
  decreases long

  if short < long {
    nests(shape, list, short, long - 1)
    counts_below_rise(shape, list[..long - 1], list[long - 1] + 1, shape.base())
  }
}

// Searches for the arrangement that's `offset` places after the first with this start.
spec fn found_at(shape: Shape, start: [Int], offset: Int) -> [Int] {
  decreases max(shape.length() - start.size, 0)

  if start.size >= shape.length() { return start }
  next = covering(shape, start, offset, shape.base())
  found_at(shape, start + [next], offset - shape.count_below(start, next))
}

spec fn covering(shape: Shape, start: [Int], offset: Int, end: Int) -> Int {
  claim if 0 <= offset < shape.count_below(start, end) {
    result >= 0 and 0 <= offset - shape.count_below(start, result) < shape.count(start + [result])
  }

  if end <= 0 or shape.count_below(start, end - 1) <= offset {
    end - 1
  } else {
    covering(shape, start, offset, end - 1)
  }
}

proof fn finds(shape: Shape, start: [Int], offset: Int) {
  require 0 <= offset < shape.count(start)
  claim shape.has(found_at(shape, start, offset))
  claim shape.index_of(found_at(shape, start, offset)) == shape.index_of(start) + offset
  decreases max(shape.length() - start.size, 0)

  if start.size < shape.length() {
    next = covering(shape, start, offset, shape.base())
    finds(shape, start + [next], offset - shape.count_below(start, next))
  }
}
