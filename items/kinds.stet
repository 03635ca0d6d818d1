// Converts between a caller's own items, some of which may be equal, and the numbers in orderings.

// Equal items are one kind, and the kinds are numbered in sorted order.
pub type Kinds<T: Owned + Ordered + Equal + Copy> {
  distinct: List<T>,
  pub readonly counts: List<Int>,  // How many items there are of each kind.
}
  claim is_rising(@distinct)  // So no two kinds are equal.

spec fn is_rising<T: Ordered>(items: [T]) -> Bool {
  every later in 0..items.size {
    every earlier in 0..later { items[earlier] < items[later] }
  }
}

// A NaN is refused, since it's equal to nothing. To order floats that may be NaNs, use their bits.
pub fn Kinds.of(items: [T]) -> Kinds<T> {
  require items.all(item => item == item)

  // Each item has a kind, and a kind counts all the items that are equal to it.
  claim every item in items { result.distinct.has(item) }
  claim result.counts.size == result.distinct.size
  claim every number, kind in result.distinct {
    result.counts[number] == items.count(item => item == kind)
  }

  var distinct = List<T>(), counts = List<Int>()
  sorted = items.sorted()
  for at, item in sorted {
    invariant is_rising(distinct) and counts.size == distinct.size
    invariant if at == 0 {
      distinct.size == 0
    } else {
      distinct.size > 0 and distinct[distinct.size - 1] == sorted[at - 1]
    }

    invariant every done in sorted[..at] { distinct.has(done) }
    invariant every number, kind in distinct {
      counts[number] == sorted[..at].count(done => done == kind)
    }

    if distinct.is_empty() or distinct[distinct.size - 1] != item {
      distinct.push(item)
      counts.push(0)
    }

    counts[counts.size - 1] += 1
  }

  Kinds { distinct, counts }
}

// Returns each item's kind, or none if one of them is of no kind here.
pub fn Kinds.numbers(self, items: [T]) -> List<Int>? {
  claim (result is not none) == every item in items { @distinct.has(item) }
  claim if result is some(found) {
    found.size == items.size and every at, number in found {
      0 <= number < @distinct.size and @distinct[number] == items[at]
    }
  }

  var numbers = List<Int>()
  for item in items {
    number = @distinct.partition_point(other => other < item)
    if number == @distinct.size or @distinct[number] != item { return none }
    numbers.push(number)
  }

  numbers
}

// Returns the item that each number stands for.
pub fn Kinds.items(self, numbers: [Int]) -> List<T> {
  require numbers.all(number => 0 <= number < @distinct.size)

  numbers.map(number => @distinct[number])
}
