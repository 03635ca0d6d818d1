// Orderings of the distinct items 0 to size - 1.
//
// Each item is one digit of the index in the factorial base: the number of unused items below it.
import big { Nat }
import ../counting/weights { Weights }
import ../counting/words { Factor }
import ./repeats

// Returns the number whose digits these are. The first is below `size`, the next is below
// size - 1, and so on. As many digits as fit in a word go into each pass.
inline fn from_digits(size: Size, take start: List<u64>, digit_at: fn(Int) -> Int) -> Nat {
  var batch = 0, whole: Factor = 1
  for at in 0..size {
    radix = size - at
    whole = words.joined(whole, radix) else {
      words.mul_add(edit start, whole, replace(edit batch, 0))
      radix
    }

    batch = batch * radix + digit_at(at)
  }

  words.mul_add(edit start, whole, batch)
  Nat { limbs: start }
}

pub fn total(size: Size) -> Nat { from_digits(size, [1], _ => 0) }

pub fn has(size: Size, ordering: [Int]) -> Bool { repeats.has(List.filled(size, 1), ordering) }

pub fn rank(ordering: [Int]) -> Nat {
  var unused = Weights(List.filled(ordering.size, 1))
  from_digits(ordering.size, [], at => unused.add(ordering[at], -1))
}

// Dividing the index by each radix would be several times slower than multiplying. So this makes
// one long division, for the fraction (index + 1/2) / total, and then each multiplication of that
// fraction carries a batch of digits out at its top.
//
// The fraction always keeps 64 more bits than the digits that are left need. So each rounding loses
// under 2^-64 of an index, and all of them together can't use up the 1/2 that was added.
pub fn unrank(size: Size, total: Nat, index: Nat) -> List<Int> {
  limbs = total.limbs.size + 1
  middle = Nat.from_limbs(List.filled(limbs - 1, u64(0)) + [u64(1) << 63] + index.limbs)
  var fraction = (middle.div_rem(total) else panic("a factorial is 0")).quotient.low_limbs(limbs)

  var ordering = List<Int>(), unused = Weights(List.filled(size, 1)), left = size, used_bits = 0
  ordering.reserve(size)
  while left > 0 {
    var (whole, end) = words.falling_batch(left)
    var digits = Int(words.mul_add_limbs(edit fraction[used_bits / 64..], whole, 0))
    used_bits += whole.bit_width() - 1
    while left > end {
      whole /= left
      ordering.push(unused.draw(digits / whole).0)
      digits %= whole
      left -= 1
    }
  }

  ordering
}
