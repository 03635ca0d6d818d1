import big { Nat }
import ../test/helpers/nats { nat }

test "mul_add agrees with big" (limbs: List<u64>, factor: Factor, addend: Word) {
  var number = copy limbs
  mul_add(edit number, factor, addend)
  expect Nat.from_limbs(number) == Nat.from_limbs(limbs).mul(nat(factor)).add(nat(addend))
}

test "adding and subtracting a multiple agree with big" (a: List<u64>, b: List<u64>, factor: Word) {
  other = Nat.from_limbs(b)
  var number = copy a
  add_multiple(edit number, other.limbs, factor)
  expect number == Nat.from_limbs(a).add(other.mul(nat(factor))).limbs
  subtract_multiple(edit number, other.limbs, factor)
  expect number == Nat.from_limbs(a).limbs
}

test "a carry and a borrow run the whole length of a number" {
  var number = List.filled(3, u64.max_value())
  add_multiple(edit number, [1], 1)
  expect number == [0, 0, 0, 1]
  subtract_multiple(edit number, [1], 1)
  expect number == List.filled(3, u64.max_value())
}

// The factors share `common`, so the long number itself needn't be a multiple of the divisor.
type Half = Int where 1 <= it <= 1 << 31

test "scale agrees with big" (unit: List<u64>, common: Half, factor: Half, divisor: Half) {
  times = multiples(unit, [divisor, factor])
  var number = copy times[0].limbs
  scale(edit number, factor * common, divisor * common)
  expect number == times[1].limbs
}

test "rescale agrees with big" (unit: List<u64>, start: List<u64>, parts: [Half; 4]) {
  [common, divisor, count_factor, index_factor] = parts
  times = multiples(unit, [divisor, count_factor, index_factor])
  size = max(unit.size, start.size) + 1
  low_index = Nat.from_limbs(start).low_limbs(size)
  high_index = Nat.from_limbs(start).add(times[2]).low_limbs(size)

  direction = each(Direction.all)
  (before, after) = if direction is :add {
    (low_index, high_index)
  } else {
    (high_index, low_index)
  }

  var count = times[0].low_limbs(size), index = copy before
  rescale(
    edit count,
    count_factor * common,
    edit index,
    index_factor * common,
    divisor * common,
    direction,
  )

  expect count == times[1].low_limbs(size) and index == after
}

fn multiples(unit: [u64], factors: [Half]) -> List<Nat> {
  factors.map(factor => Nat.from_limbs(unit).mul(nat(factor)))
}

test "is_product_less agrees with big" (a: List<u64>, p: Word, b: List<u64>, q: Word) {
  order = Nat.from_limbs(a).mul(nat(p)).compare(Nat.from_limbs(b).mul(nat(q)))
  expect is_product_less(a, p, b, q) == (order < 0)
}

test "products that differ only at the bottom are told apart" (x: List<u64>, p: Factor, q: Factor) {
  a = Nat.from_limbs(x).mul(nat(q))
  b = Nat.from_limbs(x).mul(nat(p))
  expect not is_product_less(a.limbs, p, b.limbs, q)
  expect is_product_less(a.limbs, p, b.add(nat(1)).limbs, q)
  expect not is_product_less(a.add(nat(1)).limbs, p, b.limbs, q)
}

expect joined(1 << 31, 1 << 31) == max_word
expect joined(1 << 31, (1 << 31) + 1) is none
expect joined(max_word, max_word) is none

test "divide_by_odd undoes multiplication, apart from the twos" (
  limbs: List<u64>,
  factors: List<Factor>,
) {
  var number = copy limbs
  for factor in factors { mul_add(edit number, factor, 0) }
  twos = divide_by_odd(edit number, factors.map(factor => Int(factor)))
  expect Nat.from_limbs(number) == Nat.from_limbs(limbs).shl(twos)
}
