// Arithmetic between a long number and single words, in place and in one pass.
//
// A long number is a list of 64-bit limbs with the lowest first, as in a big.Nat, but it may have
// zeros at the top.
import big { limbs_value }

part proofs/words, proofs/division

// The weight of the limb at this position, which is 2^(64 at).
pub spec fn place(at: Int) -> Int { big.place_value(2 * at) }

// True if there are no zeros at the top.
pub spec fn is_trimmed(number: [u64]) -> Bool { number.size == 0 or number[number.size - 1] != 0 }

// Two bits of the word are left free, so that `is_product_less` can work in an i128.
pub const max_word = 1 << 62

pub type Word = Int where 0 <= it <= max_word
pub type Factor = Int where 1 <= it <= max_word

// Returns the product, or none if it doesn't fit in a word.
pub inline fn joined(a: Factor, b: Factor) -> Factor? {
  claim result == if a * b <= max_word { some(a * b) } else { none }

  product = i128(a) * b
  if product <= max_word { Int(product) } else { none }
}

// The product of the numbers from `top` down to but not including `end`.
pub spec fn falling(top: Int, end: Int) -> Int {
  decreases max(top - end, 0)

  if top <= end { 1 } else { top * falling(top - 1, end) }
}

// Multiplies top, top - 1 and so on, for as long as that fits in a word. Returns the product, and
// the first number that it left out, which is 0 if it got all the way down.
pub inline fn falling_batch(top: Factor) -> (Factor, Word) {
  claim result.1 < top and result.0 == falling(top, result.1)

  var product = top, next: Word = top - 1
  while next > 0 and joined(product, next) is some(longer) {
    proof falls_further(top, next)
    product = longer
    next -= 1
  }

  (product, next)
}

// Returns the low and high limbs of a * b + c.
pub inline fn wide_mul_add(a: u64, b: u64, c: u64) -> (u64, u64) {
  claim result.0 + result.1 * (1 << 64) == a * b + c

  low = a *% b +% c
  (low, a.mul_high(b) +% u64(low < c))
}

pub type Direction = add | subtract

pub spec fn Direction.signed(self, amount: Int) -> Int {
  if self is :add { amount } else { -amount }
}

// Adds or subtracts a * b + carry, and returns what's carried to, or borrowed from, the next limb.
inline fn add_to_limb(edit limb: u64, a: u64, b: u64, carry: u64, direction: Direction) -> u64 {
  claim limb + direction.signed(result * (1 << 64)) == old limb + direction.signed(a * b + carry)

  (low, high) = wide_mul_add(a, b, carry)
  before = limb
  match direction {
    :add => {
      limb = before +% low
      high +% u64(limb < low)
    }
    :subtract => {
      limb = before -% low
      high +% u64(before < low)
    }
  }
}

// Removes the zeros at the top.
pub fn trim(edit number: List<u64>) {
  claim limbs_value(number) == limbs_value(old number) and is_trimmed(number)
  claim number.size <= old number.size

  while number.last() == 0 {
    proof big.prefix_value_step(number, number.size - 1)
    number.pop()
  }
}

// Returns the highest 63 bits of the number, after passing over `shift` bits at its top.
pub fn top_bits(number: [u64], shift: Int) -> u64 {
  require 0 <= shift < 64
  claim is_top_of(result, number, shift)

  second = if number.size > 1 { number[number.size - 2] } else { 0 }
  top = ((number[number.size - 1] << shift) | ((second >> 1) >> (63 - shift))) >> 1
  proof two_limbs_give_top(number, second, shift, top)
  top
}

// Sets number to number * factor + addend.
pub fn mul_add(edit number: List<u64>, factor: Factor, addend: Word) {
  claim limbs_value(number) == limbs_value(old number) * factor + addend

  carry = mul_add_limbs(edit number, factor, addend)
  proof big.value_after_push(number, carry)
  if carry != 0 { number.push(carry) }
}

// Like mul_add, but it returns what doesn't fit in the limbs.
pub inline fn mul_add_limbs(edit limbs: [u64], factor: Factor, addend: Word) -> u64 {
  claim limbs_value(limbs) + result * place(limbs.size) == limbs_value(old limbs) * factor + addend

  var carry = u64(addend)
  for at in 0..limbs.size {
    invariant limbs_value(limbs[..at]) + carry * place(at)
      == limbs_value((old limbs)[..at]) * factor + addend

    spec before = limbs
    (limbs[at], carry) = wide_mul_add(limbs[at], u64(factor), carry)
    proof next_place(old limbs, at)
    proof next_place(limbs, at)
    prove limbs[..at] == before[..at]
  }

  carry
}

// Divides the number by a word, from the top down, and returns the remainder.
pub inline fn divide(edit limbs: [u64], divisor: Factor) -> u64 {
  claim result < divisor and limbs_value(limbs) * divisor + result == limbs_value(old limbs)

  var rest: u64 = 0
  for at in reverse 0..limbs.size {
    invariant above(limbs, at) * divisor + rest == above(old limbs, at)

    (limbs[at], rest) = rest.div_wide(limbs[at], u64(divisor))
  }

  rest
}

// Divides a long number by an odd word from the bottom up, with two multiplications for each limb
// and no division. For a number of n limbs it gives the q for which q * odd is that number modulo
// 2^(64 n). So q times some factor is right whenever the true answer is a whole number of n limbs,
// even if the division alone would leave a remainder.
type OddDivision { odd: u64, inverse: u64, borrow: u64 = 0 }
  claim @odd *% @inverse == 1

inline fn OddDivision.new(odd: u64) -> OddDivision {
  proved require odd % 2 == 1
  claim result.odd == odd and result.borrow == 0

  // This start is right in its low 5 bits, and each round of Newton's method doubles that.
  var inverse = (odd *% 3) ^ 2
  proof newton_starts(odd, inverse)
  for round in 0..4 {
    // That's at least 4, 8, 16, 32 and then 64 bits.
    invariant is_inverse(odd, inverse, round)

    proof newton_doubles(odd, inverse, round)
    inverse = inverse *% (2 -% odd *% inverse)
  }

  OddDivision { odd, inverse }
}

inline fn OddDivision.next_limb(edit self, limb: u64) -> u64 {
  claim result * @odd + old @borrow == limb + @borrow * (1 << 64)
  claim @odd == old @odd

  quotient = (limb -% @borrow) *% @inverse
  proof inverse_undoes(@odd, @inverse, limb -% @borrow)
  @borrow = quotient.mul_high(@odd) +% u64(limb < @borrow)
  quotient
}

pub spec fn product_of(factors: [Int]) -> Int {
  last = factors.last() else return 1
  product_of(factors[..factors.size - 1]) * last
}

// The same, without the factors' twos.
pub spec fn odd_product(factors: [Int]) -> Int {
  last = factors.last() else return 1
  odd_product(factors[..factors.size - 1]) * odd_factor(last)
}

pub spec fn odd_factor(factor: Int) -> Int {
  if 1 <= factor <= max_word { factor >> factor.trailing_zeros() } else { 1 }
}

// Divides the number by each divisor's odd part, as OddDivision does, and returns how many twos
// that leaves. One division's limbs wait for each other, so a pass does three divisions side by
// side.
pub fn divide_by_odd(edit number: [u64], divisors: [Int]) -> Int {
  claim (limbs_value(number) * odd_product(divisors) - limbs_value(old number)) % place(number.size)
    == 0
  claim if divisors.all(divisor => 1 <= divisor <= max_word) {
    odd_product(divisors) * two_to(result) == product_of(divisors)
  } by {
    twos_make_up_product(divisors)
  }

  for at in 0..divisors.size by 3 {
    invariant (limbs_value(number) * odd_product(divisors[..at]) - limbs_value(old number))
        % place(number.size)
      == 0

    var first = OddDivision(odd_part(divisors[at]))
    var second = OddDivision(odd_part(divisors.get(at + 1) else 1))
    var third = OddDivision(odd_part(divisors.get(at + 2) else 1))
    spec start = number
    spec a = Int(first.odd)
    spec b = Int(second.odd)
    spec c = Int(third.odd)
    for limb in 0..number.size {
      invariant number[limb..] == start[limb..]
      invariant limbs_value(number[..limb]) * (a * b * c)
        == limbs_value(start[..limb])
          + (first.borrow + a * second.borrow + a * b * third.borrow) * place(limb)

      spec before = number
      spec borrowed = first.borrow + a * second.borrow + a * b * third.borrow
      number[limb] = third.next_limb(second.next_limb(first.next_limb(number[limb])))
      prove number[limb] * (a * b * c) + borrowed
        == start[limb] + (first.borrow + a * second.borrow + a * b * third.borrow) * (1 << 64)
      proof next_place(start, limb)
      proof next_place(number, limb)
      prove number[..limb] == before[..limb]
    }

    proof three_more(divisors, at, a, b, c)
    proof divisions_join(
      limbs_value(old number),
      limbs_value(start),
      limbs_value(number),
      odd_product(divisors[..at]),
      a * b * c,
      first.borrow + a * second.borrow + a * b * third.borrow,
      place(number.size),
    )
  }

  divisors.sum(divisor => divisor.trailing_zeros())
}

inline fn odd_part(factor: Factor) -> u64 {
  claim result % 2 == 1 and result == odd_factor(factor)

  u64(factor >> factor.trailing_zeros())
}

// Returns one limb of number >> shift.
inline fn shifted_limb(number: [u64], at: Size, shift: Int) -> u64 {
  require at < number.size, 0 <= shift < 64
  claim result * two_to(shift) + low_bits(number, at, shift)
    == number[at] + low_bits(number, at + 1, shift) * (1 << 64)

  next = if at + 1 < number.size { number[at + 1] } else { 0 }
  proof shift_joins(number[at], next, shift)
  (number[at] >> shift) | ((next <<% 1) <<% (63 - shift))
}

// Adds other * factor to number.
pub fn add_multiple(edit number: List<u64>, other: [u64], factor: Word) {
  claim limbs_value(number) == limbs_value(old number) + limbs_value(other) * factor

  number.grow_to(max(number.size, other.size) + 1, 0)
  proof zeros_on_top(number, old number.size)
  accumulate(edit number, other, factor, :add)
  trim(edit number)
}

// Subtracts other * factor from number, which has to be at least that large. `other` mustn't have
// zeros at its top.
pub fn subtract_multiple(edit number: List<u64>, other: [u64], factor: Word) {
  claim limbs_value(number) == limbs_value(old number) - limbs_value(other) * factor
  claim factor == 0 or is_trimmed(number)

  if factor == 0 { return }
  accumulate(edit number, other, factor, :subtract)
  trim(edit number)
}

inline fn accumulate(edit number: [u64], other: [u64], factor: Word, direction: Direction) {
  require other.size <= number.size
  claim limbs_value(number)
    == limbs_value(old number) + direction.signed(limbs_value(other) * factor)

  var carry: u64 = 0
  for at, limb in other {
    invariant limbs_value(number) + direction.signed(carry * place(at))
      == limbs_value(old number) + direction.signed(limbs_value(other[..at]) * factor)

    spec before = number
    carry = add_to_limb(edit number[at], limb, u64(factor), carry, direction)
    proof next_place(other, at)
    proof big.value_after_store(before, at, number[at])
  }

  var at = other.size
  while carry != 0 {
    invariant limbs_value(number) + direction.signed(carry * place(at))
      == limbs_value(old number) + direction.signed(limbs_value(other) * factor)

    carry = add_to_limb(edit number[at], 0, 0, carry, direction)
    proof next_place(number, at)
    at += 1
  }
}

// Sets number to number * factor / divisor, which has to be a whole number.
pub fn scale(edit number: List<u64>, factor: Factor, divisor: Factor) {
  claim if limbs_value(old number) * factor % divisor == 0 {
    limbs_value(number) == limbs_value(old number) * factor / divisor
  }

  claim is_trimmed(number)

  // Once the common twos are gone, any that the divisor still has must divide the number.
  common_twos = (factor | divisor).trailing_zeros()
  by = u64(factor >> common_twos)
  shift = divisor.trailing_zeros() - common_twos
  var division = OddDivision(odd_part(divisor)), carry: u64 = 0
  proof big.value_after_push(number, 0)
  number.push(0)
  spec start = number
  spec var units = 0
  for at in 0..number.size {
    invariant number[at..] == start[at..] and division.odd == odd_part(divisor)
    invariant has_divided(start, at, shift, division.odd, division.borrow, units)
    invariant limbs_value(number[..at]) + carry * place(at) == units * by

    spec before = number
    spec borrow = division.borrow
    shifted = shifted_limb(number, at, shift)
    unit = division.next_limb(shifted)
    (number[at], carry) = wide_mul_add(unit, by, carry)
    proof divides_next(
      start, at, shift, division.odd, borrow, units, shifted, unit, division.borrow,
    )
    spec units += unit * place(at)
    proof next_place(number, at)
    prove number[..at] == before[..at]
  }

  prove if limbs_value(start) * factor % divisor == 0 {
    limbs_value(number) == limbs_value(start) * factor / divisor
  } by {
    quotients_are_exact(start, factor, 0, divisor, division.odd, division.borrow, units)
    spare_limb_is_enough(old number, factor, divisor)
    limbs_are(number, carry, units * by, limbs_value(start) * factor / divisor)
  }

  trim(edit number)
}

// In one pass, adds or subtracts count * index_factor / divisor to or from index, and sets count to
// count * count_factor / divisor. Both divisions have to be exact, and both results have to fit.
pub inline fn rescale(
  edit count: [u64],
  count_factor: Factor,
  edit index: [u64],
  index_factor: Word,
  divisor: Factor,
  direction: Direction,
) {
  require count.size == index.size
  spec whole = limbs_value(old count)
  spec is_exact = whole * count_factor % divisor == 0 and whole * index_factor % divisor == 0
  spec new_count = whole * count_factor / divisor
  spec new_index = limbs_value(old index) + direction.signed(whole * index_factor / divisor)
  claim if is_exact and 0 <= new_count < place(count.size) { limbs_value(count) == new_count }
  claim if is_exact and 0 <= new_index < place(count.size) { limbs_value(index) == new_index }

  // Once the common twos are gone, any that the divisor still has must divide count.
  common_twos = (count_factor | index_factor | divisor).trailing_zeros()
  count_by = u64(count_factor >> common_twos)
  index_by = u64(index_factor >> common_twos)
  shift = divisor.trailing_zeros() - common_twos
  var division = OddDivision(odd_part(divisor))

  var count_carry: u64 = 0, index_carry: u64 = 0
  spec var units = 0
  for at in 0..count.size {
    // `units` is the quotient so far, and both results are multiples of it.
    invariant has_divided(old count, at, shift, division.odd, division.borrow, units)
    invariant limbs_value(count[..at]) + count_carry * place(at) == units * count_by
    invariant limbs_value(index) + direction.signed(index_carry * place(at))
      == limbs_value(old index) + direction.signed(units * index_by)

    spec count_before = count
    spec index_before = index
    spec borrow = division.borrow
    shifted = shifted_limb(count, at, shift)
    unit = division.next_limb(shifted)
    (count[at], count_carry) = wide_mul_add(unit, count_by, count_carry)
    index_carry = add_to_limb(edit index[at], unit, index_by, index_carry, direction)
    proof divides_next(
      old count,
      at,
      shift,
      division.odd,
      borrow,
      units,
      shifted,
      unit,
      division.borrow,
    )
    spec units += unit * place(at)
    proof next_place(count, at)
    proof big.value_after_store(index_before, at, index[at])
    prove count[..at] == count_before[..at]
  }

  proof if is_exact {
    quotients_are_exact(
      old count,
      count_factor,
      index_factor,
      divisor,
      division.odd,
      division.borrow,
      units,
    )
    limbs_are(count, count_carry, units * count_by, new_count)
    negation_divides(units * index_by - whole * index_factor / divisor, place(count.size))
    limbs_are(
      index,
      direction.signed(index_carry),
      limbs_value(old index) + direction.signed(units * index_by),
      new_index,
    )
  }
}

// Returns true if a * a_factor < b * b_factor. It reads from the top, and unless the two are very
// close, it stops after a limb or two.
pub fn is_product_less(a: [u64], a_factor: Word, b: [u64], b_factor: Word) -> Bool {
  claim result == (limbs_value(a) * a_factor < limbs_value(b) * b_factor)

  var difference: i128 = 0
  for at in reverse 0..max(a.size, b.size) {
    invariant -max_word < difference < max_word
    invariant difference == above(a, at) * a_factor - above(b, at) * b_factor

    proof next_above(a, at)
    proof next_above(b, at)
    a_part = i128(a.get(at) else 0) * a_factor
    b_part = i128(b.get(at) else 0) * b_factor
    difference = difference * (1 << 64) + a_part - b_part

    // The lower limbs are worth less than one factor here, so they can't make up a larger gap.
    if difference.abs() >= max_word {
      proof tops_decide(a, a_factor, b, b_factor, at)
      proof tops_decide(b, b_factor, a, a_factor, at)
      break
    }
  }

  difference < 0
}
