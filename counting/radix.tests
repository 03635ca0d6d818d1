import random

// A run of lowest or highest figures puts the number at the very edge of a block, where rounding
// matters most.
type Ending = mixed | lowest | highest

test "figures go to their number and back" (places: u16, extra: Size, ending: Ending, seed: u32) {
  var rng = random.new(seed)
  count = Int(places % 500)
  (first, fall) = each((count, 1), (1 + extra % 20, 0), (max(extra, 1), 0))
  radix = Radix(count, first, fall)
  run_start = rng.below(count + 1)
  figures = List.filled_by(
    count,
    place => match (if place < run_start { Ending.mixed } else { ending }) {
      :mixed => rng.below(first - place * fall)
      :lowest => 0
      :highest => first - place * fall - 1
    },
  )

  var number = Nat.zero(), total = Nat.from_u64(1)
  for place, figure in figures {
    factor = Nat.from_u64(u64(first - place * fall))
    number = number.mul(factor).add(Nat.from_u64(u64(figure)))
    total = total.mul(factor)
  }

  var found = List.filled(count, -1)
  radix.expand(number, edit found)
  expect radix.total == total and radix.value(figures) == number and found == figures
}
