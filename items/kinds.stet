// Converts between a caller's own items, some of which may be equal, and the numbers in orderings.

// Equal items are one kind, and the kinds are numbered in sorted order.
pub type Kinds<T: Owned + Ordered + Equal + Copy> {
  distinct: List<T>,
  pub readonly counts: List<Int>,  // How many items there are of each kind.
}

pub fn Kinds.of(items: [T]) -> Kinds<T> {
  var distinct = List<T>(), counts = List<Int>()
  for item in take items.sorted() {
    if distinct.is_empty() or distinct[distinct.size - 1] != item {
      distinct.push(item)
      counts.push(0)
    }

    counts[counts.size - 1] += 1
  }

  Kinds { distinct, counts }
}

// Returns each item's kind, or none if one of them is of no kind here.
pub fn Kinds.numbers(self, items: [T]) -> List<Int>? {
  var numbers = List<Int>()
  for item in items {
    number = @distinct.partition_point(other => other < item)
    if number == @distinct.size or @distinct[number] != item { return none }
    numbers.push(number)
  }

  numbers
}

// Returns the item that each number stands for.
pub fn Kinds.items(self, numbers: [Int]) -> List<T> {
  require numbers.all(number => 0 <= number < @distinct.size)

  numbers.map(number => @distinct[number])
}
