import big { Integer }
import random
import sim
import tasks

// Reads the digits without the module's help.
fn value(number: [F64]) -> Integer {
  var sum = Integer.from_int(0)
  for digit in reverse number {
    expect digit == digit.floor()
    sum = sum.shl(bits).add_int(digit.to_int() else panic("a digit is too large"))
  }

  sum
}

// Expects the number to be right apart from what was carried out of its top.
fn expect_value(number: [F64], expected: Integer, largest_digit: Int) {
  expect value(number).sub(expected).magnitude.low_bits(bits * number.size).is_zero()
  expect number.all(digit => digit.abs() <= F64(largest_digit))
}

const tight = max_multiplier + 64
const loose = 1 << 50

type Style = mixed | highest | lowest

fn some_digits(size: Int, style: Style, seed: u32) -> List<F64> {
  var rng = random.new(seed)
  List.filled_by(size, _ => F64(match style {
    :mixed => rng.between(-tight, tight)
    :highest => tight - rng.below(3)
    :lowest => rng.below(3) - tight
  }))
}

test "limbs go to digits and back" (limbs: List<u64>, ones: u16) {
  all_ones = try Nat.from_u64(1).shl(ones % 1_000).checked_sub(Nat.from_u64(1))
  number = each(Nat.from_limbs(limbs), all_ones)
  digits = from_limbs(number.limbs, size_for(number.bit_length()))
  expect value(digits) == number.to_integer() and to_nat(digits) == number
  expect_value(digits, number.to_integer(), tight)
}

test "multiplying by multiplier after multiplier is exact" (styles: [Style; 2], seed: u32) {
  var number = some_digits(24, styles[0], seed)
  var expected = value(number)
  multipliers =
    some_digits(41, styles[1], ~seed).map(digit => min(digit.abs(), F64(max_multiplier)))
  var at_once = copy number
  multiply_by_all(edit at_once, multipliers)
  for multiplier in multipliers {
    multiply(edit number, multiplier)
    expected = expected.mul(value([multiplier]))
    expect_value(number, expected, loose)
  }

  expect at_once == number
  other = some_digits(16, styles[1], seed)
  add(edit number, other, -1.0)
  expect_value(number, expected.sub(value(other)), tight)
}

test "add_product is exact" (sizes: [u8; 3], styles: [Style; 3], seed: u32) {
  var sum = some_digits(lanes * Int(sizes[0] % 14), styles[0], seed), long = Padded()
  factor = some_digits(Int(sizes[1] % 70), styles[1], seed ^ 1)
  short = some_digits(Int(sizes[2] % 70), styles[2], seed ^ 2)
  long.reset(factor.size)
  long.number().copy_from(factor)
  expected = value(sum).add(value(factor).mul(value(short)))
  add_product(edit sum, long, short)
  expect_value(sum, expected, tight)
}

test "skipping a product's low digits loses only their carry" (
  skipped: u8,
  style: Style,
  seed: u32,
) {
  var sum = List.filled(96, 0.0), long = Padded()
  long.reset(40)
  long.number().copy_from(some_digits(40, style, seed))
  short = some_digits(50, style, ~seed)
  add_product(edit sum, long, short, skipped % 90)
  expected = value(long.number()).mul(value(short)).shr(bits * Int(skipped % 90))
  expect (try value(sum).sub(expected).to_int()).abs() < short.size << bits
}

test "the loosest digits stay loose, and exact" (sign: Bool, multiplier_sign: Bool, seed: u32) {
  var rng = random.new(seed)
  start = List.filled_by(16, _ => F64((loose - rng.below(3)) * (if sign { 1 } else { -1 })))
  multiplier = F64((tight - rng.below(3)) * (if multiplier_sign { 1 } else { -1 }))
  var number = copy start
  multiply(edit number, multiplier)
  expect_value(number, value(start).mul(value([multiplier])), loose)

  number = copy start
  add(edit number, start, 1.0)
  expect_value(number, value(start).mul_int(2), tight)
}

test "add_multiples is exact, with as many products as it allows" (styles: [Style; 3], seed: u32) {
  var sum = some_digits(24, styles[0], seed)
  numbers = some_digits(16 * max_products, styles[1], seed ^ 1)
  multipliers = some_digits(max_products, styles[2], seed ^ 2)
  var expected = value(sum)
  for at, multiplier in multipliers {
    expected = expected.add(value(numbers.chunk(at, 16)).mul(value([multiplier])))
  }

  add_multiples(edit sum, numbers, 16, multipliers)
  expect_value(sum, expected, tight)
}

// Gives a call one number that's just beyond its bound.
fn overstep(call: Int, large: F64) {
  var number = zero(lanes), long = Padded()
  long.reset(lanes)
  if call == 4 { long.number()[3] = large }
  match call {
    0 => multiply(edit number, large)
    1 => multiply_by_all(edit number, [1.0, large])
    2 => add_multiples(edit number, zero(lanes), lanes, [large])
    3 => add_product(edit number, long, [1.0, large])
    else => add_product(edit number, long, [1.0])
  }
}

test "a product that might be rounded is refused" {
  sim.allow_panics(1)
  (call, sign) = (each(0..5), each(1.0, -1.0))
  overstep(call, sign * F64(tight))
  expect tasks.isolated(() => overstep(call, sign * F64(tight + 1))) fails tasks.StopReport { .. }
}
