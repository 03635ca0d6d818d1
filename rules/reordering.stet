// When one ordering or grouping is the next after another.
import ./draws { waits }
import ./shapes { Shape }
import ./starts

pub spec fn is_bag(shape: Shape) -> Bool { shape is :orderings(_) | :groupings(_) }

pub spec fn falls_from(list: [Int], from: Int) -> Bool {
  every high in 0..list.size {
    every low in max(from, 0)..high { list[low] >= list[high] }
  }
}

pub spec fn rises_from(list: [Int], from: Int) -> Bool {
  every high in 0..list.size {
    every low in max(from, 0)..high { list[low] <= list[high] }
  }
}

// True if `b` is the next ordering of the numbers in `a`, and first differs from it at the pivot.
pub spec fn is_reordered(a: [Int], b: [Int], pivot: Int) -> Bool {
  a.size == b.size
    and 0 <= pivot < a.size
    and is_permutation(a, b)
    and a[..pivot] == b[..pivot]
    and a[pivot] < b[pivot]
    and falls_from(a, pivot + 1)
    and rises_from(b, pivot + 1)
    and every at in pivot + 1..a.size { not (a[pivot] < a[at] < b[pivot]) }
}

// True if this number has no twin to wait for after this start.
pub spec fn is_free(shape: Shape, start: [Int], kind: Int) -> Bool {
  not waits(shape, kind) or start.has(kind - 1)
}

pub proof fn keeps_counts(shape: Shape, a: [Int], b: [Int]) {
  require is_bag(shape), shape.has(a), is_permutation(a, b)
  claim Shape.orderings(draws.full_room(shape)).has(b)
}

pub proof fn rising_is_lowest(shape: Shape, list: [Int], from: Int) {
  require is_bag(shape), shape.has(list), from >= 0, rises_from(list, from)
  claim starts.ends_lowest(shape, list, from)
}

pub proof fn reordered_is_next(shape: Shape, a: [Int], b: [Int], pivot: Int) {
  require is_bag(shape), shape.has(a), is_reordered(a, b, pivot)
  require shape is :orderings(_) or shape.has(b)
  claim shape.is_next(a, b)

  keeps_counts(shape, a, b)

  starts.raising_the_pivot(shape, a, b, pivot)
}
