import big { Nat }

// Guesses at partitions rely on this. A count whose top digit is 1 has the least precision to
// spare.
test "a rough count is as near as a float can be, whatever its length" (noise: [u64; 4]) {
  length = each(1..=4 * digits.bits)
  count = Nat.from_limbs(noise).low_bits(length - 1).add(Nat.from_u64(1).shl(length - 1))
  rough = Rough.of(digits.from_nat(count))
  nearest = try count.to_integer().to_float()
  expect (rough.fraction.ldexp(rough.used * digits.bits) - nearest).abs() <= nearest * F64.epsilon()
}
