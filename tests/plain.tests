// Slow and obvious versions, written from the definitions. They call none of the package's code.
import big { Nat }
import ../test/helpers/nats { nat }

// Returns every list of `length` numbers below `base`, in dictionary order.
pub fn all_lists(length: Int, base: Int) -> List<List<Int>> {
  var lists: List<List<Int>> = [[]]
  for _ in 0..length {
    lists = lists.flat_map(start => List.filled_by(base, number => start + [number]))
  }

  lists
}

// Returns how many times each number below `kinds` appears.
pub fn tally(list: [Int], kinds: Int) -> List<Int> {
  List.filled_by(kinds, kind => list.count(number => number == kind))
}

pub fn factorial(n: Int) -> Nat {
  var product = nat(1)
  for factor in 1..=n { product = product.mul(nat(factor)) }
  product
}

pub fn quotient(a: Nat, b: Nat) -> Nat { (a.div_rem(b) else panic("division by zero")).quotient }

// Counts the arrangements that come before this one, given how many begin with any list.
pub fn rank(arrangement: [Int], count_starting_with: fn([Int]) -> Nat) -> Nat {
  var before = Nat.zero()
  for at, number in arrangement {
    for lower in 0..number {
      before = before.add(count_starting_with(arrangement[..at] + [lower]))
    }
  }

  before
}

pub fn is_ordering(counts: [Int], list: [Int]) -> Bool {
  list.size == counts.sum() and tally(list, counts.size) == counts
}

pub fn count_orderings(counts: [Int], start: [Int]) -> Nat {
  var count = factorial(counts.sum() - start.size)
  for kind, used in tally(start, counts.size) {
    if used > counts[kind] { return Nat.zero() }
    count = quotient(count, factorial(counts[kind] - used))
  }

  count
}

pub fn binomial(n: Int, k: Int) -> Nat {
  if k > n { return Nat.zero() }
  var product = nat(1)
  for taken in 0..k { product = product.mul(nat(n - taken)) }
  quotient(product, factorial(k))
}

pub fn is_selection(size: Int, list: [Int]) -> Bool {
  list.is_sorted() and Set.of(list).size == list.size and list.all(item => 0 <= item < size)
}

pub fn count_selections(size: Int, chosen: Int, start: [Int]) -> Nat {
  last = start.last() else return binomial(size, chosen)
  if start[..start.size - 1].any(item => item >= last) or last >= size { return Nat.zero() }
  binomial(size - 1 - last, chosen - start.size)
}

// Of two groups with the same size, the one with the lower number has to appear first.
fn twins_are_in_order(sizes: [Int], list: [Int]) -> Bool {
  for at, group in list {
    for earlier in 0..group {
      if sizes[earlier] == sizes[group] and not list[..at].has(earlier) { return false }
    }
  }

  true
}

pub fn is_grouping(sizes: [Int], list: [Int]) -> Bool {
  is_ordering(sizes, list) and twins_are_in_order(sizes, list)
}

// Counts the ways as if the groups had names, and divides by the ways to swap unused twins.
pub fn count_groupings(sizes: [Int], start: [Int]) -> Nat {
  if not twins_are_in_order(sizes, start) { return Nat.zero() }
  var count = count_orderings(sizes, start), unused = Map<Int, Int>()
  for group, size in sizes {
    if not start.has(group) { unused.increment(size) }
  }

  for _, twins in unused { count = quotient(count, factorial(twins)) }
  count
}

// The groups have to appear in the order 0, 1, 2 and so on.
pub fn is_partition(fewest: Int, most: Int, list: [Int]) -> Bool {
  groups = Set.of(list).keys()
  groups == List.filled_by(groups.size, group => group) and fewest <= groups.size <= most
}

// Returns the number of ways to finish a partition, by the items left and then the groups begun.
pub fn ways_to_finish(size: Int, fewest: Int, most: Int) -> List<List<Nat>> {
  var ways: List<List<Nat>> = [List.filled_by(size + 1, begun => nat(Int(fewest <= begun <= most)))]
  for left in 1..=size {
    after = ways[left - 1]
    ways.push(
      List.filled_by(after.size - 1, begun => after[begun].mul(nat(begun)).add(after[begun + 1]))
    )
  }

  ways
}
