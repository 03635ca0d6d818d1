// Products of factorials, and the small factors in which two of them differ.
import ./digits

const small_end = 16

// The product has n! in it small[n] times, and once for each n in `large`.
pub type Factorials { small: [Int; small_end], large: List<Int> = [] }

pub fn Factorials.new() -> Factorials { Factorials { small: [0; small_end] } }

// Multiplies the product by n!, this many times.
pub inline fn Factorials.include(edit self, n: Int, times: Int = 1) {
  if n < small_end { @small[n] += times } else { @large.grow_by(times, n) }
}

// Pairing the largest with the largest leaves the fewest factors, so call this before `over`.
pub fn Factorials.sort(edit self) { @large.sort_with((a, b) => a > b) }

// Small factors, with as many in each multiplier as fit.
pub type Batched { pub readonly multipliers: List<Int> = [1] }

pub fn Batched.new() -> Batched { Batched {} }

pub inline fn Batched.include(edit self, factor: Int) {
  edit multiplier = @multipliers[@multipliers.size - 1]
  if i128(multiplier) * factor <= digits.max_multiplier {
    multiplier *= factor
  } else {
    @multipliers.push(factor)
  }
}

// Returns the base-2 logarithm of the product, rounded down. Just beside a power of two, it may be
// that of the other side.
pub fn Batched.rough_bits(self) -> Int {
  var bits = 0, product = 1.0
  for multiplier in @multipliers {
    product *= F64(multiplier)
    if product > digits.base {
      (product, bits) = (product / digits.base, bits + digits.bits)
    }
  }

  bits + digits.exponent(product)
}

pub data Ratio { above: Batched, below: Batched }

// Returns this product divided by the other, or none if that takes more than `max_multipliers`.
pub fn Factorials.over(self, other: Factorials, max_multipliers: Int) -> Ratio? {
  var ratio = Ratio { above: Batched {}, below: Batched {} }

  // `surplus` is how many more of this product's factorials reach the factor than the other's do.
  var surplus = @large.size - other.large.size
  for factor in reverse 2..small_end {
    surplus += @small[factor] - other.small[factor]
    for _ in 0..surplus { ratio.above.include(factor) }
    for _ in surplus..0 { ratio.below.include(factor) }
  }

  for at in 0..max(@large.size, other.large.size) {
    own = @large.get(at) else small_end - 1
    others = other.large.get(at) else small_end - 1
    for factor in others + 1..=own { ratio.above.include(factor) }
    for factor in own + 1..=others { ratio.below.include(factor) }
  }

  if ratio.above.multipliers.size + ratio.below.multipliers.size <= max_multipliers {
    ratio
  } else {
    none
  }
}
