import big { Integer }
import random

// Reads the digits without the module's help.
fn value(number: [F64]) -> Integer {
  var sum = Integer.from_int(0)
  for digit in reverse number {
    expect digit == digit.floor()
    sum = sum.shl(bits).add_int(digit.to_int() else panic("a digit is too large"))
  }

  sum
}

// Expects the number to be right apart from what was carried out of its top.
fn expect_value(number: [F64], expected: Integer, largest_digit: Int) {
  expect value(number).sub(expected).magnitude.low_bits(bits * number.size).is_zero()
  expect number.all(digit => digit.abs() <= F64(largest_digit))
}

const tight = max_word + 64
const loose = 1 << 50

type Style = mixed | highest | lowest

fn some_digits(size: Int, style: Style, seed: u32) -> List<F64> {
  var rng = random.new(seed)
  List.filled_by(size, _ => F64(match style {
    :mixed => rng.between(-tight, tight)
    :highest => tight - rng.below(3)
    :lowest => rng.below(3) - tight
  }))
}

test "limbs go to digits and back" (limbs: List<u64>, ones: u16) {
  all_ones = try Nat.from_u64(1).shl(ones % 1_000).checked_sub(Nat.from_u64(1))
  number = each(Nat.from_limbs(limbs), all_ones)
  digits = from_limbs(number.limbs, size_for(number.bit_length()))
  expect value(digits) == number.to_integer() and to_nat(digits) == number
  expect_value(digits, number.to_integer(), tight)
}

test "multiplying by word after word is exact" (styles: [Style; 2], seed: u32) {
  var number = some_digits(24, styles[0], seed)
  var expected = value(number)
  words = some_digits(41, styles[1], ~seed).map(digit => min(digit.abs(), F64(max_word)))
  var at_once = copy number
  multiply_by_all(edit at_once, words)
  for word in words {
    multiply(edit number, word)
    expected = expected.mul(value([word]))
    expect_value(number, expected, loose)
  }

  expect at_once == number
  other = some_digits(16, styles[1], seed)
  add(edit number, other, -1.0)
  expect_value(number, expected.sub(value(other)), tight)
}

test "add_product is exact" (sizes: [u8; 3], styles: [Style; 3], seed: u32) {
  var sum = some_digits(lanes * Int(sizes[0] % 14), styles[0], seed), long = Padded()
  factor = some_digits(Int(sizes[1] % 70), styles[1], seed ^ 1)
  short = some_digits(Int(sizes[2] % 70), styles[2], seed ^ 2)
  long.reset(factor.size)
  long.number().copy_from(factor)
  expected = value(sum).add(value(factor).mul(value(short)))
  add_product(edit sum, long, short)
  expect_value(sum, expected, tight)
}

test "skipping a product's low digits loses only their carry" (
  skipped: u8,
  style: Style,
  seed: u32,
) {
  var sum = List.filled(96, 0.0), long = Padded()
  long.reset(40)
  long.number().copy_from(some_digits(40, style, seed))
  short = some_digits(50, style, ~seed)
  add_product(edit sum, long, short, skipped % 90)
  expected = value(long.number()).mul(value(short)).shr(bits * Int(skipped % 90))
  expect (try value(sum).sub(expected).to_int()).abs() < short.size << bits
}
