// Factorials, binomials, and lemmas about them.

pub spec fn factorial(n: Int) -> Int {
  claim result >= 1

  if n <= 0 { 1 } else { factorial(n - 1) * n }
}

// The product of these numbers' factorials.
pub spec fn factorials(list: [Int]) -> Int {
  claim result >= 1

  last = list.last() else return 1
  factorials(list[..list.size - 1]) * factorial(last)
}

proof fn factorials_without(list: [Int], at: Int) {
  require 0 <= at < list.size
  claim factorials(list) == factorials(list[..at] + list[at + 1..]) * factorial(list[at])

  if at < list.size - 1 { factorials_without(list[..list.size - 1], at) }
}

pub proof fn factorials_without_zeros(list: [Int]) {
  claim factorials(list.filter(number => number > 0)) == factorials(list)

  if list.size > 0 { factorials_without_zeros(list[..list.size - 1]) }
}

pub proof fn reordered_factorials(a: [Int], b: [Int]) {
  require is_permutation(a, b)
  claim factorials(a) == factorials(b)
  decreases a.size

  if a.last() is some(last) and b.find(last) is some(at) {
    factorials_without(b, at)
    reordered_factorials(a[..a.size - 1], b[..at] + b[at + 1..])
  }
}

pub spec fn binomial(n: Int, k: Int) -> Int {
  claim result >= 0 and (result > 0) == (0 <= k <= n)
  decreases max(n, 0)

  if k < 0 or k > n { 0 } else if k == 0 { 1 } else { binomial(n - 1, k - 1) + binomial(n - 1, k) }
}

pub proof fn exact_quotient(product: Int, quotient: Int, divisor: Int) {
  require divisor >= 1, quotient * divisor == product
  claim product / divisor == quotient and product % divisor == 0
}

pub proof fn cancels(a: Int, b: Int, factor: Int) {
  require factor >= 1, a * factor == b * factor
  claim a == b
}

// Of the ways to choose k of n items, k/n take the first item, and the rest pass over it.
pub proof fn binomial_shares(n: Int, k: Int) {
  require n >= 1
  claim binomial(n, k) == binomial(n - 1, k - 1) + binomial(n - 1, k)
  claim binomial(n - 1, k - 1) * n == binomial(n, k) * k
  claim binomial(n - 1, k) * n == binomial(n, k) * (n - k)
  decreases n

  if n > 1 {
    binomial_shares(n - 1, k - 1)
    binomial_shares(n - 1, k)
  }
}

pub proof fn binomial_is_symmetric(n: Int, k: Int) {
  claim binomial(n, k) == binomial(n, n - k)
  decreases max(n, 0)

  if n >= 1 {
    binomial_is_symmetric(n - 1, k - 1)
    binomial_is_symmetric(n - 1, k)
  }
}

pub proof fn binomials_rise(low: Int, high: Int, k: Int) {
  require low <= high
  claim binomial(low, k) <= binomial(high, k)
  decreases high - low

  if low < high { binomials_rise(low, high - 1, k) }
}
