// Why dividing from the bottom up gives the true quotient.
part of words

pub spec fn two_to(bits: Int) -> Int {
  claim result >= 1

  if bits <= 0 { 1 } else { 2 * two_to(bits - 1) }
}

pub proof fn two_to_sum(a: Int, b: Int) {
  require a >= 0, b >= 0
  claim two_to(a + b) == two_to(a) * two_to(b)
  decreases a

  if a > 0 { two_to_sum(a - 1, b) }
}

pub proof fn two_to_shift(bits: Int) {
  require 0 <= bits <= 64
  claim two_to(bits) == 1 << bits
  decreases bits

  if bits > 0 { two_to_shift(bits - 1) }
}

pub proof fn place_is_twos(at: Int) {
  require at >= 0
  claim place(at) == two_to(64 * at)
  decreases at

  if at > 0 {
    place_is_twos(at - 1)
    two_to_sum(64 * (at - 1), 64)
  }
}

// If a power of two divides a number times an odd one, it divides the number.
proof fn odd_cancels(number: Int, odd: Int, bits: Int, times: Int) {
  require odd >= 1, odd % 2 == 1, number * odd == times * two_to(bits)
  claim number / two_to(bits) * two_to(bits) == number
  decreases max(bits, 0)

  if bits > 0 {
    half = number / 2
    odd_cancels(half, odd, bits - 1, times)
  }
}

proof fn twos_divide(word: Word, twos: Int) {
  require 0 <= twos < 64, twos <= word.trailing_zeros()
  claim (word >> twos) * two_to(twos) == word

  two_to_shift(twos)
}

// How far the inverse is right after this many rounds, which is modulo 2^4, 2^8 and so on.
spec fn is_inverse(odd: u64, inverse: u64, rounds: Int) -> Bool {
  (odd *% inverse) % (1 << (4 << rounds.clamp(0, 4))) == 1
}

proof fn newton_starts(odd: u64, inverse: u64) {
  require odd % 2 == 1, inverse == (odd *% 3) ^ 2
  claim is_inverse(odd, inverse, 0)

  prove odd % 16 * (inverse % 16) % 16 == 1
}

proof fn newton_doubles(odd: u64, inverse: u64, rounds: Int) {
  require 0 <= rounds < 4, is_inverse(odd, inverse, rounds)
  claim is_inverse(odd, inverse *% (2 -% odd *% inverse), rounds + 1)

  near_one = odd *% inverse
  wrapping_regroups(odd, inverse, 2 -% near_one)
  modulus = 1 << (4 << rounds)
  error = Int(near_one) / modulus
  prove near_one * (2 - near_one) == 1 - error * error * (modulus * modulus)
  prove is_inverse(odd, inverse *% (2 -% near_one), rounds + 1) by { cases rounds }
}

proof fn wrapping_regroups(a: u64, b: u64, c: u64) { claim a *% (b *% c) == (a *% b) *% c }

proof fn inverse_undoes(odd: u64, inverse: u64, limb: u64) {
  require odd *% inverse == 1
  claim (limb *% inverse) *% odd == limb
}

// The bits of a limb that a shift moves to the limb below.
spec fn low_bits(number: [u64], at: Int, shift: Int) -> Int {
  if 0 <= at < number.size { number[at] % two_to(shift) } else { 0 }
}

proof fn shift_joins(limb: u64, next: u64, shift: Int) {
  require 0 <= shift < 64
  claim ((limb >> shift) | ((next <<% 1) <<% (63 - shift))) * two_to(shift) + limb % two_to(shift)
    == limb + next % two_to(shift) * (1 << 64)

  two_to_shift(shift)
  joined = (limb >> shift) | ((next <<% 1) <<% (63 - shift))
  mask = u64((1 << shift) - 1)
  prove (joined << shift) + (limb & mask) == limb + ((next & mask) << 64) by bits
}

// `units` is the quotient of the shifted limbs below `at`, apart from what it has borrowed.
spec fn has_divided(number: [u64], at: Int, shift: Int, odd: Int, borrow: Int, units: Int) -> Bool {
  0 <= at <= number.size
    and (units * odd - borrow * place(at)) * two_to(shift) + low_bits(number, 0, shift)
      == limbs_value(number[..at]) + low_bits(number, at, shift) * place(at)
}

proof fn divides_next(
  number: [u64],
  at: Int,
  shift: Int,
  odd: Int,
  borrow: Int,
  units: Int,
  shifted: Int,
  unit: Int,
  next_borrow: Int,
) {
  require at < number.size, has_divided(number, at, shift, odd, borrow, units)
  require shifted * two_to(shift) + low_bits(number, at, shift)
    == number[at] + low_bits(number, at + 1, shift) * (1 << 64)
  require unit * odd + borrow == shifted + next_borrow * (1 << 64)
  claim has_divided(number, at + 1, shift, odd, next_borrow, units + unit * place(at))

  next_place(number, at)
}

proof fn reduces(number: Int, factor: Word, divisor: Factor, common: Int) {
  require 0 <= common <= divisor.trailing_zeros(), common <= factor.trailing_zeros()
  require number * factor % divisor == 0
  claim number * (factor >> common)
    == number * factor / divisor * odd_factor(divisor) * two_to(divisor.trailing_zeros() - common)

  twos = divisor.trailing_zeros()
  twos_divide(divisor, twos)
  two_to_sum(common, twos - common)
  quotient = number * factor / divisor
  scaling_keeps_order(
    number * (factor >> common),
    quotient * odd_factor(divisor) * two_to(twos - common),
    two_to(common),
  )
}

// No bits are shifted out of a number if an odd multiple of it has that many twos.
proof fn shift_is_exact(
  number: [u64],
  shift: Int,
  odd: Int,
  borrow: Int,
  units: Int,
  by: Int,
  times: Int,
) {
  require has_divided(number, number.size, shift, odd, borrow, units)
  require shift == 0 or (by >= 1 and by % 2 == 1), limbs_value(number) * by == times * two_to(shift)
  claim (units * odd - borrow * place(number.size)) * two_to(shift) == limbs_value(number)

  if shift != 0 { odd_cancels(limbs_value(number), by, shift, times) }
}

proof fn borrow_vanishes(
  number: Int,
  size: Int,
  shift: Int,
  odd: Int,
  borrow: Int,
  units: Int,
  by: Int,
  quotient: Int,
) {
  require size >= 0, odd >= 1, odd % 2 == 1
  require (units * odd - borrow * place(size)) * two_to(shift) == number
  require number * by == quotient * odd * two_to(shift)
  claim (units * by - quotient) % place(size) == 0

  place_is_twos(size)
  odd_cancels(units * by - quotient, odd, 64 * size, borrow * by)
}

// The units times each factor have the true quotient's limbs, even if the units aren't a quotient.
proof fn quotients_are_exact(
  number: [u64],
  a: Word,
  b: Word,
  divisor: Factor,
  odd: Int,
  borrow: Int,
  units: Int,
) {
  spec common = (a | b | divisor).trailing_zeros()
  spec shift = divisor.trailing_zeros() - common
  spec whole = limbs_value(number)

  require odd == odd_factor(divisor), has_divided(number, number.size, shift, odd, borrow, units)
  require whole * a % divisor == 0, whole * b % divisor == 0

  claim (units * (a >> common) - whole * a / divisor) % place(number.size) == 0
  claim (units * (b >> common) - whole * b / divisor) % place(number.size) == 0

  prove shift >= 0 and common <= a.trailing_zeros() and common <= b.trailing_zeros() by bits
  prove shift == 0 or (a >> common) % 2 == 1 or (b >> common) % 2 == 1 by bits
  prove odd >= 1 and odd % 2 == 1
  reduces(whole, a, divisor, common)
  reduces(whole, b, divisor, common)
  if (a >> common) % 2 == 1 {
    shift_is_exact(number, shift, odd, borrow, units, a >> common, whole * a / divisor * odd)
  } else {
    shift_is_exact(number, shift, odd, borrow, units, b >> common, whole * b / divisor * odd)
  }

  borrow_vanishes(whole, number.size, shift, odd, borrow, units, a >> common, whole * a / divisor)
  borrow_vanishes(whole, number.size, shift, odd, borrow, units, b >> common, whole * b / divisor)
}

// Limbs that are right apart from what was carried out of them hold the answer, if it fits.
proof fn limbs_are(number: [u64], carry: Int, sum: Int, answer: Int) {
  require limbs_value(number) + carry * place(number.size) == sum
  require (sum - answer) % place(number.size) == 0
  claim if 0 <= answer < place(number.size) { limbs_value(number) == answer }

  big.value_upper_bound(number)
}

proof fn negation_divides(number: Int, divisor: Int) {
  require divisor >= 1, number % divisor == 0
  claim -number % divisor == 0
}

pub proof fn spare_limb_is_enough(number: [u64], factor: Factor, divisor: Factor) {
  claim 0 <= limbs_value(number) * factor / divisor < place(number.size + 1)

  big.value_upper_bound(number)
}

proof fn three_more(divisors: [Int], at: Int, a: Int, b: Int, c: Int) {
  require 0 <= at < divisors.size, a == odd_factor(divisors[at])
  require b == odd_factor(divisors.get(at + 1) else 1), c == odd_factor(divisors.get(at + 2) else 1)
  claim odd_product(divisors[..min(at + 3, divisors.size)])
    == odd_product(divisors[..at]) * (a * b * c)

  prove every end in 1..=divisors.size {
    odd_product(divisors[..end]) == odd_product(divisors[..end - 1]) * odd_factor(divisors[end - 1])
  }
}

proof fn divisions_join(
  first: Int,
  second: Int,
  third: Int,
  a: Int,
  b: Int,
  borrow: Int,
  modulus: Int,
) {
  require modulus >= 1, (second * a - first) % modulus == 0, third * b == second + borrow * modulus
  claim (third * (a * b) - first) % modulus == 0
}

proof fn twos_make_up_product(factors: [Int]) {
  require every factor in factors { 1 <= factor <= max_word }
  claim odd_product(factors) * two_to(factors.sum(factor => factor.trailing_zeros()))
    == product_of(factors)

  if factors.last() is some(last) {
    earlier = factors[..factors.size - 1]
    twos_make_up_product(earlier)
    twos_divide(last, last.trailing_zeros())
    two_to_sum(earlier.sum(factor => factor.trailing_zeros()), last.trailing_zeros())
  }
}
