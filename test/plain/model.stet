// Counts arrangements one choice at a time, with nothing but `big`. It calls none of the package's
// code, and is quick enough for totals with thousands of digits.
import big { Nat }
import random { Rng }
import ../helpers/nats { nat }

// A grouping's sizes are in rising order. An ordering of distinct items has counts of 1.
pub type Shape =
  | orderings(List<Int>)
  | selections(Int, Int)
  | groupings(List<Int>)
  | partitions(Int, Int, Int)

// For partitions, ways[m][j] counts the ways to place the last m items once j groups have begun.
pub type Model { pub readonly shape: Shape, pub readonly total: Nat, ways: List<List<Nat>> = [] }

pub fn minus(a: Nat, b: Nat) -> Nat { a.checked_sub(b) else panic("a count is negative") }

fn exact_quotient(a: Nat, b: Nat) -> Nat {
  division = a.div_rem(b) else panic("division by zero")
  if not division.remainder.is_zero() { panic("a count isn't whole") }
  division.quotient
}

fn falling_product(top: Int, factors: Int) -> Nat {
  decreases max(factors, 0)

  if factors > top { return nat(0) }
  if factors <= 1 {
    return nat(if factors == 0 { 1 } else { top })
  }

  half = factors / 2
  falling_product(top, half).mul(falling_product(top - half, factors - half))
}

fn factorial(n: Int) -> Nat { falling_product(n, n) }

fn binomial(n: Int, k: Int) -> Nat {
  if k > n { return nat(0) }
  fewer = min(k, n - k)
  exact_quotient(falling_product(n, fewer), factorial(fewer))
}

fn multinomial(counts: [Int]) -> Nat {
  var copies = nat(1)
  for count in counts { copies = copies.mul(factorial(count)) }
  exact_quotient(factorial(counts.sum()), copies)
}

pub fn Model.new(take shape: Shape) -> Model {
  match copy shape {
    :orderings(counts) => Model { shape, total: multinomial(counts) }
    :selections(size, chosen) => Model { shape, total: binomial(size, chosen) }
    :groupings(sizes) => {
      var total = multinomial(sizes)
      for size in Set.of(sizes) {
        total = exact_quotient(total, factorial(sizes.count(other => other == size)))
      }

      Model { shape, total }
    }
    :partitions(size, fewest, most) => {
      var ways: List<List<Nat>> = [List.filled_by(size + 1, j => nat(Int(fewest <= j <= most)))]
      for left in 1..=size {
        after = ways[left - 1]
        ways.push(List.filled_by(after.size - 1, j => after[j].mul(nat(j)).add(after[j + 1])))
      }

      Model { shape, total: ways[size][0], ways }
    }
  }
}

pub fn Model.some_index(self, edit rng: Rng) -> Nat {
  noise = Nat.from_limbs(List.filled_by(@total.limbs.size + 1, _ => rng.next()))
  (noise.div_rem(@total) else panic("the space is empty")).remainder
}

pub fn Model.has(self, list: [Int]) -> Bool {
  match @shape {
    :orderings(counts) => list.sorted() == in_order(counts)
    :selections(size, chosen) => {
      list.size == chosen
        and list == Set.of(list).keys().sorted()
        and list.all(item => 0 <= item < size)
    }
    :groupings(sizes) => {
      list.sorted() == in_order(sizes)
        and Set.of(list).keys().sorted_by(group => sizes[group]).is_sorted()
    }
    :partitions(size, fewest, most) => {
      groups = Set.of(list).keys()
      list.size == size
        and fewest <= groups.size <= most
        and groups == List.filled_by(groups.size, group => group)
    }
  }
}

fn in_order(counts: [Int]) -> List<Int> {
  List.filled_by(counts.size, kind => List.filled(counts[kind], kind)).flatten()
}

// Counts the arrangements that come before all those with this start, of which there must be one.
pub fn Model.count_before(self, start: [Int]) -> Nat {
  match @shape {
    :orderings(counts) => drawn_before(@total, counts, false, start)
    :groupings(sizes) => drawn_before(@total, sizes, true, start)
    :selections(size, chosen) => selected_before(@total, size, chosen, start)
    :partitions(size, _, _) => {
      var before = nat(0), begun = 0
      for item, group in start {
        before = before.add(@ways[size - 1 - item][begun].mul(nat(group)))
        begun = max(begun, group + 1)
      }

      before
    }
  }
}

// With m numbers left, of which w are of one kind, w/m of the lists go on with that kind. Unnamed
// groups of one size that haven't begun are all one kind, and the first of them stands for it.
fn drawn_before(total: Nat, counts: [Int], is_unnamed: Bool, start: [Int]) -> Nat {
  var room = copy counts, left = counts.sum(), count = copy total, before = nat(0)
  for kind in start {
    var weight = room[kind]
    if is_unnamed and weight == counts[kind] {
      weight *= counts[kind..].count(size => size == counts[kind])
    }

    before = before.add(exact_quotient(count.mul(nat(room[..kind].sum())), nat(left)))
    count = exact_quotient(count.mul(nat(weight)), nat(left))
    room[kind] -= 1
    left -= 1
  }

  before
}

fn selected_before(total: Nat, size: Int, chosen: Int, start: [Int]) -> Nat {
  last = start.last() else return nat(0)

  // When most gaps are short, it's quicker to write a 0 for each chosen item and a 1 for the rest.
  if size / 20 < chosen {
    var marks = List.filled(last + 1, 1)
    for item in start { marks[item] = 0 }
    return drawn_before(total, [chosen, size - chosen], false, marks)
  }

  var from_here = binomial(size - 1 - last, chosen - start.size)
  for at, item in start {
    from_here = from_here.add(binomial(size - 1 - item, chosen - at))
  }

  minus(total, from_here)
}
