// Orderings of the distinct items 0 to size - 1.
//
// Each item is one digit of the index in the factorial base: the number of unused items below it.
import big { Nat }
import ../counting/weights { Weights }
import ../counting/words { Factor }
import ./repeats

// Returns the number whose digits these are. The first is below `size`, the next is below
// size - 1, and so on. As many digits as fit in a word go into each pass.
inline fn from_digits(size: Size, take start: List<u64>, digit_at: fn(Int) -> Int) -> Nat {
  var batch = 0, whole: Factor = 1
  for at in 0..size {
    radix = size - at
    whole = words.joined(whole, radix) else {
      words.mul_add(edit start, whole, replace(edit batch, 0))
      radix
    }

    batch = batch * radix + digit_at(at)
  }

  words.mul_add(edit start, whole, batch)
  Nat { limbs: start }
}

pub fn total(size: Size) -> Nat { from_digits(size, [1], _ => 0) }

pub fn has(size: Size, ordering: [Int]) -> Bool { repeats.has(List.filled(size, 1), ordering) }

pub fn rank(ordering: [Int]) -> Nat {
  var unused = Weights(List.filled(ordering.size, 1))
  from_digits(ordering.size, [], at => unused.add(ordering[at], -1))
}

pub fn unrank(size: Size, total: Nat, index: Nat) -> List<Int> {
  repeats.unrank(List.filled(size, 1), total, index)
}
