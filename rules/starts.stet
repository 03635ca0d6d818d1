// Which numbers can come next in an arrangement. No arrangement goes on with any other.
import ./lists
import ./shapes { Shape, groups_in, is_later_twin }

pub spec fn allows(shape: Shape, start: [Int], next: Int) -> Bool {
  0 <= next < shape.base() and match shape {
    :orderings(counts) => start.count_of(next) < counts[next]
    :selections(size, chosen) => (start.last() else -1) < next <= size - chosen + start.size
    :groupings(sizes) => {
      start.count_of(next) < sizes[next] and (not is_later_twin(sizes, next) or start.has(next - 1))
    }
    :partitions(size, fewest, most) => {
      next <= groups_in(start)
        and next < most
        and max(groups_in(start), next + 1) + size - start.size - 1 >= fewest
    }
  }
}

pub proof fn arrangement_is_allowed(shape: Shape, list: [Int], at: Int) {
  require shape.has(list), 0 <= at < list.size
  claim allows(shape, list[..at], list[at])

  match shape {
    :orderings(_) | :groupings(_) => {}
    :selections(_, _) => lists.rising_leaves_room(list, at, list.size - 1)
    :partitions(_, _, _) => { lists.groups_grow(list, at + 1, list.size) }
  }
}

proof fn stays_empty(shape: Shape, start: [Int], at: Int) {
  require 0 <= at < start.size, not allows(shape, start[..at], start[at])
  claim shape.count(start) == 0
  decreases max(shape.length() - start.size, 0)

  if start.size < shape.length() {
    prove every next in 0..shape.base() { shape.count(start + [next]) == 0 } by {
      stays_empty(shape, start + [next], at)
    }

    prove every end in 0..=shape.base() { shape.count_below(start, end) == 0 }
  } else if shape.has(start) {
    arrangement_is_allowed(shape, start, at)
  }
}

pub proof fn nothing_follows(shape: Shape, start: [Int], next: Int) {
  require not allows(shape, start, next)
  claim shape.count(start + [next]) == 0

  stays_empty(shape, start + [next], start.size)
}

pub spec fn allows_none(shape: Shape, start: [Int], low: Int, end: Int) -> Bool {
  every next in low..end { not allows(shape, start, next) }
}

pub proof fn nothing_between(shape: Shape, start: [Int], low: Int, end: Int) {
  require low <= end, allows_none(shape, start, low, end)
  claim shape.count_below(start, low) == shape.count_below(start, end)
  decreases end - low

  if low < end {
    nothing_between(shape, start, low, end - 1)
    nothing_follows(shape, start, end - 1)
  }
}

// From this place on, each number is the highest that's allowed.
pub spec fn ends_highest(shape: Shape, list: [Int], from: Int) -> Bool {
  every at in max(from, 0)..list.size { allows_none(shape, list[..at], list[at] + 1, shape.base()) }
}

pub spec fn ends_lowest(shape: Shape, list: [Int], from: Int) -> Bool {
  every at in max(from, 0)..list.size { allows_none(shape, list[..at], 0, list[at]) }
}

proof fn is_last_with_start(shape: Shape, list: [Int], from: Int) {
  require shape.has(list), 0 <= from <= list.size, ends_highest(shape, list, from)
  claim shape.index_of(list) + 1 == shape.index_of(list[..from]) + shape.count(list[..from])
  decreases list.size - from

  if from < list.size {
    is_last_with_start(shape, list, from + 1)
    nothing_between(shape, list[..from], list[from] + 1, shape.base())
  }
}

proof fn is_first_with_start(shape: Shape, list: [Int], from: Int) {
  require shape.has(list), 0 <= from <= list.size, ends_lowest(shape, list, from)
  claim shape.index_of(list) == shape.index_of(list[..from])
  decreases list.size - from

  if from < list.size {
    is_first_with_start(shape, list, from + 1)
    nothing_between(shape, list[..from], 0, list[from])
  }
}

// The pivot is the last number that can be raised. To get the next arrangement, raise it by as
// little as possible, and make all that follows as low as possible.
pub proof fn raising_the_pivot(shape: Shape, a: [Int], b: [Int], pivot: Int) {
  require shape.has(a), shape.has(b), 0 <= pivot < a.size, a[..pivot] == b[..pivot]
  require a[pivot] < b[pivot], allows_none(shape, a[..pivot], a[pivot] + 1, b[pivot])
  require ends_highest(shape, a, pivot + 1), ends_lowest(shape, b, pivot + 1)
  claim shape.is_next(a, b)

  is_last_with_start(shape, a, pivot + 1)
  is_first_with_start(shape, b, pivot + 1)
  nothing_between(shape, a[..pivot], a[pivot] + 1, b[pivot])
}
