// Lemmas about the lists that arrangements are made of.
import ./shapes { are_below, groups_begin_in_order, groups_in, is_rising }

// How many of the list's numbers are from 0 up to `end`, counted one value at a time.
spec fn counted_below(list: [Int], end: Int) -> Int {
  if end <= 0 { 0 } else { counted_below(list, end - 1) + list.count_of(end - 1) }
}

proof fn counts_add_up(list: [Int], end: Int) {
  claim counted_below(list, end) == list.count(number => 0 <= number < end)
  decreases max(end, 0)

  if end > 0 { counts_add_up(list, end - 1) }
}

// A list that has at least these counts, and no room for more, has exactly them and nothing else.
pub proof fn counts_fill(list: [Int], counts: [Int]) {
  require list.size == counts.sum(), every kind, count in counts { list.count_of(kind) >= count }
  claim are_below(list, counts.size) and shapes.has_counts(list, counts)

  counts_add_up(list, counts.size)
}

pub proof fn rising_leaves_room(list: [Int], low: Int, high: Int) {
  require is_rising(list), 0 <= low <= high < list.size
  claim list[high] - list[low] >= high - low
  decreases high

  if low < high { rising_leaves_room(list, low, high - 1) }
}

pub proof fn rises_throughout(list: [Int]) {
  require is_rising(list)
  claim every later in 0..list.size {
    every earlier in 0..later { list[earlier] < list[later] }
  }
}

pub proof fn groups_grow(list: [Int], low: Int, high: Int) {
  require 0 <= low <= high <= list.size
  claim groups_in(list[..low]) <= groups_in(list[..high])
  claim if groups_begin_in_order(list) {
    groups_in(list[..high]) - groups_in(list[..low]) <= high - low
  }

  decreases high

  if low < high { groups_grow(list, low, high - 1) }
}

pub proof fn rising_from_zero(list: [Int]) {
  require is_rising(list), every number in list { number >= 0 }
  claim (list.last() else -1) >= list.size - 1
}
