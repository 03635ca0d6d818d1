// Lemmas about limbs.
part of words

proof fn next_place(number: [u64], at: Int) {
  require 0 <= at < number.size
  claim limbs_value(number[..at + 1]) == limbs_value(number[..at]) + place(at) * number[at]
  claim place(at + 1) == place(at) * (1 << 64)

  big.prefix_value_step(number, at)
  big.limb_place_value(at)
}

proof fn zeros_on_top(number: [u64], size: Int) {
  require 0 <= size <= number.size, every at in size..number.size { number[at] == 0 }
  claim limbs_value(number) == limbs_value(number[..size])

  big.value_of_zeros(number[size..])
  big.value_of_concat(number[..size], number[size..])
  prove number[..size] + number[size..] == number
}

// The value of the limbs from this position up.
spec fn above(number: [u64], at: Int) -> Int {
  if 0 <= at < number.size { limbs_value(number[at..]) } else { 0 }
}

proof fn next_above(number: [u64], at: Int) {
  require at >= 0
  claim above(number, at) == above(number, at + 1) * (1 << 64) + (number.get(at) else 0)

  if at < number.size { big.value_split_at_limb(number, at) }
}

proof fn above_is_close(number: [u64], at: Int) {
  require at >= 0
  claim above(number, at) * place(at) <= limbs_value(number) < (above(number, at) + 1) * place(at)

  if at < number.size {
    big.value_split_at_limb(number, at)
  } else {
    big.value_upper_bound(number)
    places_rise(number.size, at)
  }
}

proof fn places_rise(low: Int, high: Int) {
  require 0 <= low <= high
  claim place(low) <= place(high)
  decreases high

  if low < high {
    places_rise(low, high - 1)
    big.limb_place_value(high - 1)
  }
}

proof fn tops_decide(a: [u64], a_factor: Int, b: [u64], b_factor: Int, at: Int) {
  require at >= 0, 0 <= a_factor <= max_word, 0 <= b_factor
  claim if above(b, at) * b_factor - above(a, at) * a_factor >= max_word {
    limbs_value(a) * a_factor < limbs_value(b) * b_factor
  }

  above_is_close(a, at)
  above_is_close(b, at)
  scaling_keeps_order(limbs_value(a), (above(a, at) + 1) * place(at), a_factor)
  scaling_keeps_order(above(b, at) * place(at), limbs_value(b), b_factor)
  scaling_keeps_order((above(a, at) + 1) * a_factor, above(b, at) * b_factor, place(at))
}

pub proof fn trimmed_is_positive(number: [u64]) {
  require is_trimmed(number)
  claim (limbs_value(number) > 0) == (number.size > 0)

  if number.size > 0 { big.prefix_value_step(number, number.size - 1) }
}

// A number needs a limb for each place that it reaches.
pub proof fn size_shows_value(number: big.Nat, size: Int) {
  require size >= 0
  claim (number.limbs.size <= size) == (number.value() < place(size))

  used = number.limbs.size
  if used <= size {
    big.value_upper_bound(number.limbs)
    places_rise(used, size)
  } else {
    big.prefix_value_step(number.limbs, used - 1)
    places_rise(size, used - 1)
  }
}

pub proof fn small_is_one_limb(number: big.Nat) {
  claim if number.value() < 1 << 64 {
    number.limbs.size <= 1 and (number.limbs.first() else 0) == number.value()
  }

  claim if big.bit_size(number.value()) < 64 { number.value() < 1 << 64 }

  size_shows_value(number, 1)
  big.limb_place_value(0)
  prove number.bit_length() == big.bit_size(number.value())
  if number.bit_length() < 64 { big.fits_in_limbs(number.value(), number.bit_length()) }
}
