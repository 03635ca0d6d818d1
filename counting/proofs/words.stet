// Lemmas about limbs.
part of words

proof fn next_place(number: [u64], at: Int) {
  require 0 <= at < number.size
  claim limbs_value(number[..at + 1]) == limbs_value(number[..at]) + place(at) * number[at]
  claim place(at + 1) == place(at) * (1 << 64)
}

proof fn zeros_on_top(number: [u64], size: Int) {
  require 0 <= size <= number.size, every at in size..number.size { number[at] == 0 }
  claim limbs_value(number) == limbs_value(number[..size])
}

// The value of the limbs from this position up.
spec fn above(number: [u64], at: Int) -> Int {
  if 0 <= at < number.size { limbs_value(number[at..]) } else { 0 }
}

proof fn next_above(number: [u64], at: Int) {
  require at >= 0
  claim above(number, at) == above(number, at + 1) * (1 << 64) + (number.get(at) else 0)
}

proof fn above_is_close(number: [u64], at: Int) {
  require at >= 0
  claim above(number, at) * place(at) <= limbs_value(number) < (above(number, at) + 1) * place(at)
}

proof fn places_rise(low: Int, high: Int) {
  require 0 <= low <= high
  claim place(low) <= place(high)
  decreases high

  if low < high { places_rise(low, high - 1) }
}

proof fn tops_decide(a: [u64], a_factor: Int, b: [u64], b_factor: Int, at: Int) {
  require at >= 0, 0 <= a_factor <= max_word, 0 <= b_factor
  claim if above(b, at) * b_factor - above(a, at) * a_factor >= max_word {
    limbs_value(a) * a_factor < limbs_value(b) * b_factor
  }

  above_is_close(a, at)
  scaling_keeps_order((above(a, at) + 1) * a_factor, above(b, at) * b_factor, place(at))
}

pub proof fn trimmed_is_positive(number: [u64]) {
  require is_trimmed(number)
  claim (limbs_value(number) > 0) == (number.size > 0)
}

// A number needs a limb for each place that it reaches.
pub proof fn size_shows_value(number: big.Nat, size: Int) {
  require size >= 0
  claim (number.limbs.size <= size) == (number.value() < place(size))

  used = number.limbs.size
  if used <= size {
    big.value_upper_bound(number.limbs)
    places_rise(used, size)
  } else {
    big.prefix_value_step(number.limbs, used - 1)
    places_rise(size, used - 1)
  }
}

proof fn falls_further(top: Int, end: Int) {
  require end <= top
  claim falling(top, end - 1) == falling(top, end) * end
  decreases top - end

  if end < top { falls_further(top - 1, end) }
}

// True if this is the number * 2^(shift + 63) / place(number.size), rounded down.
pub spec fn is_top_of(top: Int, number: [u64], shift: Int) -> Bool {
  top * place(number.size)
    <= limbs_value(number) * two_to(shift) * (1 << 63)
    < (top + 1) * place(number.size)
}

proof fn two_limbs_give_top(number: [u64], second: u64, shift: Int, top: u64) {
  require 0 <= shift < 64,
    number.size >= 1,
    second == if number.size > 1 { number[number.size - 2] } else { 0 }
  require number[number.size - 1] << shift < 1 << 64
  require top == (u64(number[number.size - 1] << shift) | ((second >> 1) >> (63 - shift))) >> 1
  claim is_top_of(top, number, shift)

  highest = number[number.size - 1]
  both = highest * (1 << 64) + second
  two_to_shift(shift)
  prove top * (1 << 65) <= both << shift and (both + 1) << shift <= (top + 1) * (1 << 65)

  top_two_are_close(number, both)
  rounds_down(limbs_value(number), both, place(number.size), two_to(shift), top)
}

proof fn top_two_are_close(number: [u64], both: Int) {
  require number.size >= 1,
    both == number[number.size - 1] * (1 << 64) + (number.get(number.size - 2) else 0)
  claim both * place(number.size)
    <= limbs_value(number) * (1 << 128)
    < (both + 1) * place(number.size)

  next_place(number, number.size - 1)
  if number.size > 1 {
    next_place(number, number.size - 2)
    big.value_upper_bound(number[..number.size - 2])
  }
}

proof fn rounds_down(value: Int, both: Int, whole: Int, power: Int, top: Int) {
  require whole >= 1, power >= 1, both * whole <= value * (1 << 128) < (both + 1) * whole
  require top * (1 << 65) <= both * power, (both + 1) * power <= (top + 1) * (1 << 65)
  claim top * whole <= value * power * (1 << 63) < (top + 1) * whole

  scaling_keeps_order(both * whole, value * (1 << 128), power)
}

// Limbs above a number's value can be dropped.
pub proof fn low_limbs_are_enough(number: [u64], size: Int) {
  require 0 <= size <= number.size, limbs_value(number) < place(size)
  claim limbs_value(number[..size]) == limbs_value(number)
}
