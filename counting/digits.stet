// Exact multiplication of long numbers by single *multipliers*, eight digits at a time.
//
// A number here is a list of 48-bit *digits*, the lowest first, that fills whole *rows* of eight.
// Each digit is a whole number in an F64, since floats have the widest multiplication that vectors
// offer. Nothing is ever lost to rounding: one fused multiply-add gives a product's high half, and
// a second gives exactly what the first left out.
//
// Digits may be negative, and a little too large, so a carry only ever moves one place. A *tight*
// digit's size is at most 2^47 + 64, and a *loose* one's at most 2^50. Digits are tight unless a
// function says otherwise.
//
// A product beyond those bounds would be rounded, and give a wrong answer with no other sign. So
// each multiplier is tested as it's used, and so are the digits in a sum of products.
//
// Whatever is carried out of the top is dropped. So in a list as long as `size_for` says, a result
// that fits is right even if the numbers that led to it didn't.
import big { Nat }

pub const bits = 48
pub const base = F64(1 << bits)
pub const lanes = 8
const limbs_in_row = lanes * bits / 64
pub const max_multiplier = 1 << 47

const max_tight = F64(max_multiplier + 64)

// A loose digit times one of these leaves loose digits. A tight digit can serve as one. It's far
// smaller than a *word*, which is what words.stet multiplies by.
pub type Multiplier = F64 where it.abs() <= max_tight

pub type Row = [F64; lanes]

pub const lane_numbers: Row = [0.0, 1.0, 2.0, 3.0, 4.0, 5.0, 6.0, 7.0]

// Floats near this one are `base` apart, so adding it rounds a number to a multiple of `base`.
const rounder = 1.5 * F64(1 << 52) * base

// The high halves of this many products stay within reach of `rounder`, and a digit's whole sum
// stays below 2^53.
const max_products = 30

// Counting has no early exit, so it runs in vectors.
pub simd fn is_tight(number: [F64]) -> Bool {
  number.count(digit => digit.abs() <= max_tight) == number.size
}

// Returns how many digits a number of this many bits needs. With two bits to spare, only one number
// of tight digits has the right remainder.
pub fn size_for(bit_length: Int) -> Size { ((bit_length + 1) / (lanes * bits) + 1) * lanes }

// Returns how many limbs have the same bits as this many digits.
pub inline fn limbs_for(size: Size) -> Size { size / 4 * 3 }

pub inline fn size_of_limbs(limbs: Size) -> Size { limbs / 3 * 4 }

// Makes the number a zero of this many digits. A row that straddles two cache lines is much slower
// to store and load again, and the allocator aligns a list whose capacity is a power of two.
pub fn reset(edit number: List<F64>, size: Size, room_to_grow: Size = 0) {
  number.clear()
  number.reserve_exact(1 << max(size + room_to_grow - 1, 0).bit_width())
  number.grow_to(size, 0.0)
}

pub fn zero(size: Size) -> List<F64> {
  var number = List<F64>()
  reset(edit number, size)
  number
}

// Most vector units can't convert a u64, but one below 2^52 is the low bits of itself plus this.
const two_to_52 = F64(1 << 52)

inline fn to_float(number: u64) -> F64 { F64.from_bits(number | two_to_52.bits()) - two_to_52 }

// Divides the twos out of a multiplier that's above 0.
pub inline fn odd_part(multiplier: F64) -> F64 {
  pattern = (multiplier + two_to_52).bits()
  multiplier / to_float(pattern & (0 -% pattern))
}

// Converts a whole number that was kept in an F64.
pub inline fn to_int(number: F64) -> Int {
  number.to_int() else panic("a float isn't a whole number")
}

// Returns how many digits there are, apart from zeros at the top.
pub inline fn used(number: [F64]) -> Size {
  (number.find_last_where(digit => digit != 0.0) else -1) + 1
}

// Returns about number / base^top, which has to be under base / 4. The digits may be loose.
//
// It takes three digits below `top` to fill a float, since the first of them may be just 1.
pub inline fn near(number: [F64], top: Int) -> F64 {
  var lower = number.get(top - 3) else 0.0
  for place in [top - 2, top - 1] {
    lower = lower.mul_add(1.0 / base, number.get(place) else 0.0)
  }

  upper = number.get(top) else 0.0
  lower.mul_add(1.0 / base, upper - ((upper + rounder) - rounder))
}

// Returns the base-2 logarithm of a positive float, rounded down.
pub inline fn exponent(number: F64) -> Int { Int(number.bits() >> 52) - 1023 }

pub inline fn row_at(number: [F64], at: Int) -> Row {
  var row = [0.0; lanes]
  source = number[at..at + lanes]
  for lane in 0..lanes { row[lane] = source[lane] }
  row
}

pub inline fn set_row(edit number: [F64], at: Int, row: Row) {
  edit target = number[at..at + lanes]
  for lane in 0..lanes { target[lane] = row[lane] }
}

// A row of sums, each split into the part that stays in its place and the part that's carried.
pub data Halves { low: Row, high: Row }

pub inline fn Halves.new() -> Halves { Halves { low: [0.0; lanes], high: [rounder; lanes] } }

inline fn Halves.of(row: Row) -> Halves {
  var halves = Halves()
  for lane in 0..lanes {
    halves.high[lane] = row[lane] + rounder
    halves.low[lane] = row[lane] - (halves.high[lane] - rounder)
  }

  halves
}

pub inline fn Halves.of_product(row: Row, multiplier: Multiplier) -> Halves {
  var halves = Halves()
  for lane in 0..lanes {
    halves.high[lane] = row[lane].mul_add(multiplier, rounder)
    halves.low[lane] = row[lane].mul_add(multiplier, rounder - halves.high[lane])
  }

  halves
}

pub inline fn Halves.of_product_plus(row: Row, multiplier: Multiplier, added: Row) -> Halves {
  var halves = Halves()
  for lane in 0..lanes {
    halves.high[lane] = row[lane].mul_add(multiplier, added[lane]) + rounder
    halves.low[lane] = row[lane].mul_add(multiplier, rounder - halves.high[lane]) + added[lane]
  }

  halves
}

pub inline fn Halves.add_product(edit self, row: Row, multiplier: Multiplier) {
  @add_tested(row, multiplier)
}

// For a long sum, whose multipliers are quicker to test all at once beforehand.
inline fn Halves.add_tested(edit self, row: Row, multiplier: F64) {
  for lane in 0..lanes {
    high = row[lane].mul_add(multiplier, @high[lane])
    @low[lane] += row[lane].mul_add(multiplier, @high[lane] - high)
    @high[lane] = high
  }
}

// Returns the row with each carry moved up a place. `carries` links it to the row below, and starts
// as zeros.
pub inline fn Halves.carried(self, edit carries: Row) -> Row {
  var own = [0.0; lanes], row = [0.0; lanes]
  for lane in 0..lanes { own[lane] = rounder - @high[lane] }
  for lane in 0..lanes {
    row[lane] = if lane == 0 { carries[lanes - 1] } else { own[lane - 1] }
  }

  for lane in 0..lanes { row[lane] = row[lane].mul_add(-1.0 / base, @low[lane]) }
  carries = own
  row
}

// Sets the number to as much of these limbs as it has room for.
pub simd fn load(edit number: [F64], limbs: [u64]) {
  var carries = [0.0; lanes], from = 0
  for at in 0..number.size by lanes {
    var window = [u64(0); lanes]
    if from + lanes <= limbs.size {
      for lane in 0..lanes { window[lane] = limbs[from + lane] }
    } else if from < limbs.size {
      for lane in 0..limbs_in_row { window[lane] = limbs.get(from + lane) else 0 }
    }

    set_row(edit number, at, Halves.of(unpacked(window)).carried(edit carries))
    from += limbs_in_row
  }
}

// Cuts the first six limbs into digits from 0 to 2^48 - 1.
inline fn unpacked(limbs: [u64; lanes]) -> Row {
  var low = [u64(0); lanes], high = [u64(0); lanes], row = [0.0; lanes]
  for lane in 0..lanes { low[lane] = limbs[lane * bits / 64] }
  for lane in 0..lanes { high[lane] = limbs[lane * bits / 64 + 1] }
  for lane in 0..lanes {
    shift = lane * bits % 64
    digit = ((low[lane] >> shift) | ((high[lane] <<% 1) <<% (63 - shift))) & ((1 << bits) - 1)
    row[lane] = to_float(digit)
  }

  row
}

pub fn from_limbs(limbs: [u64], size: Size) -> List<F64> {
  var number = zero(size)
  load(edit number, limbs)
  number
}

pub fn from_nat(number: Nat) -> List<F64> {
  from_limbs(number.limbs, size_for(number.bit_length()))
}

// Writes three limbs for each four digits, which may be loose.
pub fn store(number: [F64], edit limbs: [u64]) {
  var carry = 0
  for group in 0..number.size / 4 {
    source = number[4 * group..4 * group + 4]
    var parts = [u64(0); 4]
    for at in 0..4 {
      carry += to_int(source[at])
      parts[at] = u64(carry & ((1 << bits) - 1))
      carry >>= bits
    }

    edit target = limbs[3 * group..3 * group + 3]
    for at in 0..3 {
      target[at] = (parts[at] >> (16 * at)) | (parts[at + 1] <<% (bits - 16 * at))
    }
  }
}

// The number mustn't be negative.
pub fn to_nat(number: [F64]) -> Nat {
  var limbs = List.filled(limbs_for(number.size), u64(0))
  store(number, edit limbs)
  while limbs.last() == 0 { limbs.pop() }
  Nat { limbs }
}

// Multiplies the number by a multiplier. Its digits may be loose, and are left loose.
pub inline fn multiply(edit number: [F64], multiplier: F64) {
  var carries = [0.0; lanes], at: Size = 0
  while at + lanes <= number.size {
    set_row(
      edit number,
      at,
      Halves.of_product(row_at(number, at), multiplier).carried(edit carries),
    )
    at += lanes
  }
}

// Multiplies by each of them, and two at a time, since a short number's pass has to wait for the
// last one's stores.
pub inline fn multiply_by_all(edit number: [F64], multipliers: [F64]) {
  for second in 1..multipliers.size by 2 {
    var first_carries = [0.0; lanes], carries = [0.0; lanes], at: Size = 0
    (first_multiplier, multiplier) = (multipliers[second - 1], multipliers[second])
    while at + lanes <= number.size {
      row = Halves.of_product(row_at(number, at), first_multiplier).carried(edit first_carries)
      set_row(edit number, at, Halves.of_product(row, multiplier).carried(edit carries))
      at += lanes
    }
  }

  if multipliers.size % 2 == 1 { multiply(edit number, multipliers[multipliers.size - 1]) }
}

// Adds sign * other, where the sign is 1 or -1. Both may start loose, and `other` may be shorter.
pub inline fn add(edit sum: [F64], other: [F64], sign: F64) {
  var carries = [0.0; lanes], at: Size = 0
  while at + lanes <= sum.size {
    var row = row_at(sum, at)
    if at + lanes <= other.size {
      added = row_at(other, at)
      for lane in 0..lanes { row[lane] = added[lane].mul_add(sign, row[lane]) }
    }

    set_row(edit sum, at, Halves.of(row).carried(edit carries))
    at += lanes
  }
}

pub inline fn tighten(edit number: [F64]) { add(edit number, [], 1.0) }

// What one row of a sum of products passes to the next: its high halves, and then the small carries
// that leave the digits tight.
type Carries { large: Row, small: Row }

inline fn Carries.new() -> Carries { Carries { large: [0.0; lanes], small: [0.0; lanes] } }

inline fn Carries.add(edit self, edit sum: [F64], at: Int, products: Halves) {
  var row = products.carried(edit @large)
  before = row_at(sum, at)
  for lane in 0..lanes { row[lane] += before[lane] }
  set_row(edit sum, at, Halves.of(row).carried(edit @small))
}

// Adds each multiplier times its own number, in one pass. The numbers are end to end, and each has
// `size` digits.
pub inline fn add_multiples(edit sum: [F64], numbers: [F64], size: Size, multipliers: [F64]) {
  require multipliers.size <= max_products,
    multipliers.all(multiplier => multiplier.abs() <= max_tight)

  var carries = Carries(), at: Size = 0
  while at + lanes <= sum.size {
    var products = Halves(), from = at
    if at < size {
      for multiplier in multipliers {
        products.add_tested(row_at(numbers, from), multiplier)
        from += size
      }
    }

    carries.add(edit sum, at, products)
    at += lanes
  }
}

// A number with a row of zeros at each end, so that it can be read at any offset.
pub type Padded { all: List<F64> = [] }

pub fn Padded.new() -> Padded { Padded {} }

// Makes it a zero of this many digits.
pub fn Padded.reset(edit self, size: Size) { reset(edit @all, size + 2 * lanes) }

pub inline fn Padded.number(self) -> edit [F64] { @all[lanes..@all.size - lanes] }

// Adds long * short. Each digit of `short` is a multiplier for `long`, and one pass serves up to
// `max_products` of them.
//
// The product's lowest `skipped` digits aren't worked out, and the sum starts above them. What they
// would have carried is lost, which is less than short.size * base.
pub fn add_product(edit sum: [F64], long: Padded, short: [F64], skipped: Int = 0) {
  require is_tight(long.all), is_tight(short)

  lowest = short.find_where(digit => digit != 0.0) else return
  end = min(used(short), skipped + sum.size)
  for first in lowest..end by max_products {
    multipliers = short[first..min(first + max_products, end)]
    add_shifted(edit sum, long.all, multipliers, DigitShift(first - skipped))
  }
}

type DigitShift = Int where -Size.largest() <= it <= Size.largest()

// Adds long * short * base^shift.
simd fn add_shifted(edit sum: [F64], padded: [F64], short: [F64], shift: DigitShift) {
  require short.size <= max_products

  var carries = Carries(), at: Size = max(shift, 0) / lanes * lanes
  while at + lanes <= sum.size {
    // Two sums are kept, since each product has to wait for the one before it in its sum.
    var even = Halves(), odd = Halves()
    start = max(0, at - shift + 2 * lanes + 1 - padded.size)
    end = min(short.size, at - shift + lanes)
    if start < end {
      multipliers = short[start..end]
      window = padded[at - shift + lanes + 1 - end..][..multipliers.size + lanes - 1]
      var from: Size = 0
      while from + 1 < multipliers.size {
        even.add_tested(row_at(window, from), multipliers[multipliers.size - 1 - from])
        odd.add_tested(row_at(window, from + 1), multipliers[multipliers.size - 2 - from])
        from += 2
      }

      if from < multipliers.size { even.add_tested(row_at(window, from), multipliers[0]) }
    }

    for lane in 0..lanes {
      even.low[lane] += odd.low[lane]
      even.high[lane] += odd.high[lane] - rounder
    }

    carries.add(edit sum, at, even)
    at += lanes
  }
}
