// Ranks and unranks long paths a *block* of choices at a time.
//
// A block's choices make one long fraction, which has many words but far fewer than the count. What
// the block adds to the index is that fraction of the count at its start.
//
// That count needn't be carried from block to block. It's m! over some factorials, and a *landmark*
// has the count that a typical path has at the same place. Nearly all paths stay close to that one,
// so their counts are a few single-word multiplications and exact divisions away from it.
import big { Nat }
import random
import ./choices { Chooser, roughness }
import ./digits { Padded, to_int }
import ./factorials { Factorials, Ratio }
import ./tallies { ChoiceBatch, Tally }
import ./words

// The block starts with `start` choices left, and ends with `end`. The count over the product of
// those numbers is unit / 2^twos, where `unit` is odd, and is a quotient in the sense of
// words.divide_by_odd. The typical path's count has `bits` bits, and loses `used_bits` in the
// block.
data Landmark {
  start: Size,
  end: Size,
  factorials: Factorials,
  count: List<F64>,
  unit: List<u64>,
  twos: Int,
  bits: Int,
  used_bits: Int,
}

// A path that's more than `max_multipliers` from a landmark is quicker to take step by step.
pub type Landmarks { all: List<Landmark>, max_multipliers: Int, size: Size }

// Longer blocks need fewer divisions, but their fractions take longer to work out. There are never
// more than about this many, so the landmarks' memory is in proportion to the total's.
const max_blocks = 100

pub fn block_words_for(choices: Size, total: Nat) -> Int {
  max(5 * total.limbs.size.isqrt(), choices * choices.bit_width() / (60 * max_blocks))
}

pub fn Landmarks.new<C: Chooser>(
  take chooser: C,
  choices: Size,
  length: Size,
  total: Nat,
  block_words: Int,
) -> Landmarks {
  require block_words >= 1

  size = digits.size_for(total.bit_length())
  var all = List<Landmark>(), count = copy total.limbs, left = choices
  var rng = random.new(0), typical = List.filled(length + 1, 0)
  while left > 0 {
    decreases left

    before = Nat.from_limbs(count)
    start = left
    factorials = sorted_factorials(chooser)
    var wholes = List<Int>()
    while left > 0 and wholes.size < block_words {
      (whole, end) = words.falling_batch(left)
      var weight = 1
      while left > end {
        weight *= to_int(chooser.choose(rng.below(left), edit typical).weight)
        left -= 1
      }

      words.scale(edit count, weight, whole)
      wholes.push(whole)
    }

    count_twos = before.trailing_zeros() else panic("a count is 0")
    var unit = before.shr(count_twos).low_limbs(digits.limbs_for(size))
    twos = words.divide_by_odd(edit unit, wholes) - count_twos
    used_bits = before.bit_length() - Nat.from_limbs(count).bit_length()
    all.push(Landmark {
      start,
      end: left,
      factorials,
      count: digits.from_nat(before),
      unit,
      twos,
      bits: before.bit_length(),
      used_bits,
    })
  }

  Landmarks { all, max_multipliers: 3 * block_words, size }
}

inline fn sorted_factorials<C: Chooser>(chooser: C) -> Factorials {
  var factorials = chooser.factorials()
  factorials.sort()
  factorials
}

// A path's count is the landmark's times `ratio`. It's below 2^bits, and not far below.
data Bearing { ratio: Ratio, bits: Int }

fn Landmark.bearing(self, factorials: Factorials, max_multipliers: Int) -> Bearing? {
  ratio = try @factorials.over(factorials, max_multipliers)
  Bearing { bits: @bits + ratio.above.rough_bits() - ratio.below.rough_bits() + 2, ratio }
}

// `fraction.index` is the numerator of the current block's fraction. The rest is scratch space.
type BlockFraction {
  fraction: Tally = Tally {},
  limbs: List<u64> = [],
  unit: Padded = Padded(),
  term: List<F64> = [],
}

fn BlockFraction.begin(edit self) {
  @fraction.reset(1)
  @fraction.count[0] = 1.0
}

// Adds sign * the number of arrangements that the block's choices passed over.
simd fn BlockFraction.add_to(
  edit self,
  edit index: [F64],
  sign: F64,
  landmark: Landmark,
  bearing: Bearing,
) {
  size = min(digits.size_for(bearing.bits), index.size)
  @limbs.clear()
  @limbs.extend(landmark.unit[..digits.limbs_for(size)])
  twos = landmark.twos + words.divide_by_odd(edit @limbs, bearing.ratio.below.multipliers)
  @unit.reset(size)
  digits.load(edit @unit.number(), @limbs)

  // The answer is a whole number, so the numerator has all the twos that are still to be divided
  // out. They're made up to whole digits, which are then zeros.
  edit numerator = @fraction.index
  digits.tighten(edit numerator)
  numerator.grow_to(
    (digits.used(numerator) + bearing.ratio.above.multipliers.size + 2).round_up(digits.lanes),
    0.0,
  )
  for multiplier in bearing.ratio.above.multipliers {
    digits.multiply(edit numerator, F64(multiplier))
  }

  zeros = twos.ceil_div(digits.bits)
  digits.multiply(edit numerator, F64(1 << (zeros * digits.bits - twos)))
  digits.tighten(edit numerator)

  digits.reset(edit @term, size)
  digits.add_product(edit @term, @unit, numerator, zeros)
  digits.add(edit index, @term, sign)
}

// Returns the arrangement's index, or none if it strays too far from the landmarks.
pub simd fn Landmarks.rank<C: Chooser + Copy>(self, start: C, arrangement: [Int]) -> Nat? {
  var chooser = copy start, index = digits.zero(@size), block = BlockFraction {}
  for landmark in @all {
    bearing = try landmark.bearing(sorted_factorials(chooser), @max_multipliers)
    block.begin()
    var batch = ChoiceBatch {}, left = F64(landmark.start)
    for _ in landmark.end..landmark.start {
      if not batch.has_room(left) {
        block.fraction.apply(batch, batch.whole)
        batch = ChoiceBatch {}
      }

      batch = batch.then(chooser.follow(arrangement), left)
      left -= 1.0
    }

    block.fraction.apply(batch, batch.whole)
    block.add_to(edit index, 1.0, landmark, bearing)
  }

  digits.to_nat(index)
}

// The tops of what's left of the index and of the count, with enough digits to last for a block.
// Their quotient says which choices to make.
type Guide { tally: Tally = Tally {}, digits_per_choice: F64 = 0.0 }

// This covers a float's precision, and a path that uses more bits in a block than the typical one.
const spare_digits = 5

inline fn Guide.begin(edit self, offset: [F64], landmark: Landmark, bearing: Bearing) {
  needed = 1.25 * F64(landmark.used_bits) / F64(digits.bits)
  @digits_per_choice = needed / F64(landmark.start - landmark.end)
  low = min(landmark.bits, bearing.bits) / digits.bits - to_int(needed) - spare_digits
  @tally.reset(max(landmark.bits, bearing.bits) - low * digits.bits)
  for at in max(-low, 0)..@tally.end {
    @tally.index[at] = offset.get(low + at) else 0.0
    @tally.count[at] = landmark.count.get(low + at) else 0.0
  }

  above = bearing.ratio.above.multipliers
  below = bearing.ratio.below.multipliers
  for at in 0..max(above.size, below.size) {
    batch = ChoiceBatch { weight: F64(above.get(at) else 1), whole: F64(below.get(at) else 1) }
    @tally.apply(batch, max(batch.weight, batch.whole))
  }

  @tally.fit_to_count()
}

inline fn Guide.apply(edit self, batch: ChoiceBatch) {
  @tally.apply(ChoiceBatch { ..batch, below: -batch.below }, batch.weight)
}

// Returns how far through the count the index is, from 0 to 1, and drops the digits that the rest
// of the block won't need.
inline fn Guide.position(edit self, choices_left: F64) -> F64 {
  top = @tally.top()
  low = top - to_int(@digits_per_choice * choices_left) - spare_digits + 1
  @tally.low = max(@tally.low, low & -digits.lanes)
  digits.near(@tally.index, top) / digits.near(@tally.count, top)
}

// A position is raised by this, which is more than rounding will take from it. So an index that's
// exactly where a choice begins is never taken for the end of the one before.
const nudge = roughness / 2.0

// Makes the choices that lead to the arrangement at `index`. It returns false if the path strays
// too far from the landmarks, if it uses far more bits in a block than is typical, or if the index
// is so near the end of a choice that it seems past it.
//
// The choices are only guessed from rounded numbers. But what they pass over is subtracted exactly,
// so if nothing is left of the index, they're right.
pub simd fn Landmarks.unrank<C: Chooser + Copy>(
  self,
  start: C,
  index: Nat,
  edit arrangement: [Int],
) -> Bool {
  var chooser = copy start, offset = digits.from_limbs(index.limbs, @size)
  var block = BlockFraction {}, guide = Guide {}
  for landmark in @all {
    bearing = landmark.bearing(sorted_factorials(chooser), @max_multipliers) else return false
    block.begin()
    guide.begin(offset, landmark, bearing)
    var left = F64(landmark.start)
    end = F64(landmark.end)
    while left > end {
      position = guide.position(left - end) + nudge
      if not (0.0 <= position <= 1.0 + roughness) { return false }

      var batch = ChoiceBatch {}
      left_before = left
      chooser.guess(position, landmark.end, edit arrangement, choice => {
        if not batch.has_room(left) {
          guide.apply(batch)
          block.fraction.apply(batch, batch.whole)
          batch = ChoiceBatch {}
        }

        batch = batch.then(choice, left)
        left -= 1.0
      })

      if left == left_before {
        part = min(to_int(position * left), to_int(left) - 1)
        batch = batch.then(chooser.choose(part, edit arrangement), left)
        left -= 1.0
      }

      guide.apply(batch)
      block.fraction.apply(batch, batch.whole)
    }

    block.add_to(edit offset, -1.0, landmark, bearing)
  }

  digits.used(offset) == 0
}
