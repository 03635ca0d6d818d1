import random
import ../test/helpers/nats { nat }

test "a tally is exact, even with the largest multipliers" (spread: u8, seed: u32) {
  var rng = random.new(seed), tally = Tally {}, index = nat(0), count = nat(1)
  tally.reset(1)
  tally.count[0] = 1.0
  for _ in 0..60 {
    whole = digits.max_multiplier - rng.below(1 << (spread % 48))
    weight = whole - rng.below(1 + ((whole - 1) >> rng.below(3)))
    below = whole - weight
    tally.apply(
      ChoiceBatch { below: F64(below), weight: F64(weight), whole: F64(whole) },
      F64(whole),
    )
    index = index.mul(nat(whole)).add(count.mul(nat(below)))
    count = count.mul(nat(weight))
    expect digits.to_nat(tally.index) == index and digits.to_nat(tally.count) == count
  }
}
